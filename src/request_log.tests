import system { FakeDisk }

with Fs, Disk, FileInfo, FileControl = FakeDisk.new()

fn events_at(log: RequestLog, now: Moment) -> List<Event> {
  log.recover(now, 1m).map(record => record.event)
}

test "records last for as long as they matter, and a torn line is skipped" {
  log = RequestLog(".")
  now = Clock.now()
  expect events_at(log, now).is_empty()

  log.add(:request("acme"))
  log.add(:firm_pause(1h))
  io.append_lines("requests.jsonl", `{"at":"20`)
  expect events_at(log, now + 50s) == [:request("acme"), :firm_pause(1h)]
  expect events_at(log, now + 70s) == [:firm_pause(1h)]
  expect events_at(log, now + 2h).is_empty()
  expect io.read("requests.jsonl").is_empty()
}

test "a wait of any length is read back" {
  log = RequestLog(".")
  wait = each(1s, 24h * 400, forever)
  log.add(:client_pause("acme", wait))
  expect events_at(log, Clock.now()) == [:client_pause("acme", wait)]
}

test "setting the clock back a year doesn't use up a year's quota" {
  log = RequestLog(".")
  log.add(:request("acme"))
  year_ago = Clock.now() - 24h * 365
  expect events_at(log, year_ago) == [:request("acme")]
  expect events_at(log, year_ago + 1m).is_empty()
}

test "records outlast a power cut, even just after a restart has rewritten them" {
  log = RequestLog(".")
  loss = each(0..9)
  log.add(:request("acme"))
  for _ in 0..2 {
    io.sync(".")  // Any other save in the folder does this.
    Disk.restart(loss)
    expect events_at(log, Clock.now()) == [:request("acme")]
  }
}

import json
import system { FakeDisk }
import ./quota { Limit }
import ./samples

with Fs, Disk, FileInfo, FileControl = FakeDisk.new()

fn start() -> Job { start_at(Clock.now()) }

fn start_at(run_start: Moment) -> Job {
  limit = Limit { requests: 9, seconds: 60 }
  client = Client { id: "acme", deadline: Moment.epoch() }
  two_months = Plan {
    first_month: samples.month(1),
    last_month: samples.month(2),
    firm_limit: limit,
    client_limit: limit,
    clients: [client],
  }

  Job(two_months, client, "out", run_start)
}

fn latest_totals() -> List<Totals> {
  [1, 2].map(number => samples.totals(number, samples.entries(number, 3)))
}

fn Job.fetch_totals(edit self) {
  expect @ask() == :totals
  @take_totals(latest_totals())
}

fn Job.fetch_month(edit self, number: Int) {
  expect @ask() == :entries(samples.month(number), 0)
  @take_page(samples.entries(number, 3))
}

test "each start takes up from the months that are verified" {
  var job = start()
  expect job.need(page_size: 100) == :sizing
  job.fetch_totals()
  job.fetch_month(1)

  job = start()
  expect job.need(page_size: 100) == :recount(3)
  job.fetch_totals()
  expect job.need(page_size: 100) == :requests(2)
  job.fetch_month(2)
  expect job.state == :pulling
  job.fetch_totals()
  expect job.state == :complete(none)

  expect start().need(page_size: 100) == :deferred_recheck
}

test "a client isn't complete if a month goes missing from the disk" {
  var job = start()
  job.fetch_totals()
  for number in 1..=2 { job.fetch_month(number) }
  io.remove("out/months/acme/2026-01.json")
  job.fetch_totals()
  expect job.state is :stuck(_)
}

fn save_ledger() {
  var job = start()
  job.fetch_totals()
  for number in 1..=2 { job.fetch_month(number) }
  job.fetch_totals()
  expect job.state == :complete(none)
}

test "a recheck is deferred for less than ten minutes after a match, and never before it" {
  save_ledger()
  matched_at = start().matched_at else panic("a complete ledger has matched")
  for age in [0s, 10m - 1ms] {
    expect start_at(matched_at + age).need(page_size: 100) == :deferred_recheck
  }

  for age in [10m, 24h * 400, -1ms, -24h] {
    expect start_at(matched_at + age).need(page_size: 100) == :recheck
  }
}

test "a ledger counts as older if its totals are damaged, or were saved without the time" {
  save_ledger()
  contents = each("?", json.object().put("months", latest_totals()).finish())
  io.save("out/months/acme/totals-2026-01_2026-02.json", contents)
  var job = start()
  expect job.need(page_size: 100) == :recheck
  job.fetch_totals()
  expect job.state == :complete(none) and start().need(page_size: 100) == :deferred_recheck
}

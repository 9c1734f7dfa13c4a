import system { FakeDisk }

with Fs, Disk, FileInfo, FileControl = FakeDisk.new()

fn is_free(id: Str) -> Bool {
  _ = Locks.for_client("out", id) catch _ { return false }
  true
}

fn can_pull(ids: [Text]) -> Bool {
  _ = Locks.for_pull("out", ids) catch _ { return false }
  true
}

test "a pull keeps each client until it releases that one, and the quota until the last" {
  io.make_folders("out")
  var locks = Locks.for_pull("out", ["acme", "birch"])
  expect not is_free("acme") and not is_free("ACME") and is_free("cedar")

  locks.release("acme")
  expect is_free("acme") and not is_free("birch") and not can_pull(["acme"])

  locks.release("birch")
  expect can_pull(["acme", "birch"])
}

test "a pull that's refused over one client keeps none of the others" {
  io.make_folders("out")
  _locks = Locks.for_client("out", "birch")
  expect not can_pull(["acme", "birch"])
  expect can_pull(["acme", "cedar"]) and not is_free("birch")
}

test "a run that's suspended as it takes its locks holds up the others for just a second" {
  io.make_folders("out")
  _locks = Locks.for_client("out", "birch")
  _turn = take_turn("out")
  start = Clock.monotonic()
  expect is_free("acme") and Clock.monotonic() - start < 1100ms
  expect not is_free("birch")
}

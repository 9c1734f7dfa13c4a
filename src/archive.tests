import system { FakeDisk }
import ./samples

with Fs, Disk, FileInfo, FileControl = FakeDisk.new()

// January has three entries, and February has none.
fn latest_totals(revision: Int = 0) -> List<Totals> {
  [samples.totals(1, samples.entries(1, 3), revision), samples.totals(2, [])]
}

fn archive_with_january() -> Archive {
  archive = Archive("out", "acme", samples.month(1), samples.month(2))
  archive.save_totals(latest_totals())
  january = ledger.verify(latest_totals()[0], samples.entries(1, 3))
  archive.save_month(january else panic("these totals are the entries' own"))
  archive
}

test "a ledger lasts until the totals change" {
  archive = archive_with_january()
  expect not archive.has_ledger()
  expect archive.save_ledger(latest_totals())
  archive.save_totals(latest_totals())
  expect archive.has_ledger()

  archive.save_totals(latest_totals(revision: 1))
  expect not archive.save_ledger(latest_totals(revision: 1))
  expect not archive.has_ledger()
  expect archive.load_totals() == latest_totals(revision: 1)
}

test "a month that was damaged or altered on the disk is no longer verified" {
  archive = archive_with_january()
  expect archive.load_month(samples.month(1))?.entries == samples.entries(1, 3)

  file: Path = "out/months/acme/2026-01.json"
  io.save(file, io.read_text(file).replace("101", each("102", "?")))
  expect archive.load_month(samples.month(1)) is none
  expect not archive.save_ledger(latest_totals())
}

test "a month's file doesn't pass for another month's" {
  archive = archive_with_january()
  io.copy_file("out/months/acme/2026-01.json", "out/months/acme/2026-02.json")
  expect archive.load_month(samples.month(2)) is none
}

test "a power cut doesn't bring back a ledger whose totals have changed" {
  archive = archive_with_january()
  expect archive.save_ledger(latest_totals())
  archive.save_totals(latest_totals(revision: 1))
  Disk.restart(each(0..9))
  expect not archive.has_ledger()
}

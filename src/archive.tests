import system { FakeDisk }
import ./past_folders
import ./samples

with Fs, Disk, FileInfo, FileControl = FakeDisk.new()

// January has three entries, and February has none.
fn latest_totals(revision: Int = 0) -> List<Totals> {
  [samples.totals(1, samples.entries(1, 3), revision), samples.totals(2, [])]
}

fn archive_with_january() -> Archive {
  archive = Archive("out", "acme", samples.month(1), samples.month(2))
  archive.save_totals(latest_totals())
  january = ledger.verify(latest_totals()[0], samples.entries(1, 3))
  archive.save_month(january else panic("these totals are the entries' own"))
  archive
}

test "a ledger lasts until the totals change" {
  archive = archive_with_january()
  expect not archive.has_ledger()
  expect archive.save_ledger(latest_totals()) is not none
  archive.save_totals(latest_totals())
  expect archive.has_ledger()

  archive.save_totals(latest_totals(revision: 1))
  expect archive.save_ledger(latest_totals(revision: 1)) is none
  expect not archive.has_ledger()
  expect archive.load_totals()?.months == latest_totals(revision: 1)
}

test "a month that was damaged or altered on the disk is no longer verified" {
  archive = archive_with_january()
  expect archive.load_month(samples.month(1))?.entries == samples.entries(1, 3)

  file: Path = "out/months/acme/2026-01.json"
  io.save(file, io.read_text(file).replace("101", each("102", "?")))
  expect archive.load_month(samples.month(1)) is none
  expect archive.save_ledger(latest_totals()) is none
}

const january_file: Path = "out/months/acme/2026-01.json"

fn is_intact_or_gone(archive: Archive, verified: VerifiedMonth) -> Bool {
  archive.load_month(samples.month(1)) is none or archive.load_month(samples.month(1)) == verified
}

// The first flip comes alone, and then with a second, in case it has only turned the check off.
test "whichever bits of a month's file flip, it gives just what was verified, or nothing" {
  first_bit = each(0..8)
  archive = archive_with_january()
  verified = samples.verified(1, samples.entries(1, 3))
  saved = io.read(january_file)
  account_at = saved.find_bytes("Sales") else panic("that's the entries' account")
  for at in 0..saved.size {
    var damaged = copy saved
    for (place, bit) in [(at, first_bit), (account_at, 0)] {
      damaged[place] ^= u8(1 << bit)
      io.save(january_file, damaged, durable: false)
      expect is_intact_or_gone(archive, verified)
    }
  }
}

// If the checksum were worked out or written another way, every saved month would be read again.
test "a month that was saved with a checksum is still verified, and is saved byte for byte alike" {
  (client, number) = each(("acme", 1), ("acme", 2), ("birch", 1), ("cedar", 2))
  name = "out/months/{client}/2026-0{number}.json"
  (_, contents) =
    past_folders.with_checksums.first_where(file => file.0 == name) else panic("it has that month")

  // An id's case makes no difference to the checksum.
  id = each(client.lower_ascii(), client.upper_ascii())
  file: Path = "out/months/{id}/2026-0{number}.json"
  io.make_folders("out/months/{id}")
  io.save(file, contents)
  archive = Archive("out", id, samples.month(1), samples.month(2))
  month = archive.load_month(samples.month(number)) else panic("it would be read again")
  io.remove(file)
  archive.save_month(month)
  expect io.read_text(file) == contents
}

test "a month's file doesn't pass for another client's that has the same totals" {
  archive = archive_with_january()
  others = samples.entries(1, 3).map(entry => Entry { ..entry, account: "Rent" })
  Archive("out", "birch", samples.month(1), samples.month(2))
    .save_month(samples.verified(1, others))
  io.copy_file("out/months/birch/2026-01.json", january_file)
  expect archive.load_month(samples.month(1)) is none
}

test "a month's file doesn't pass for another month's" {
  archive = archive_with_january()
  io.copy_file("out/months/acme/2026-01.json", "out/months/acme/2026-02.json")
  expect archive.load_month(samples.month(2)) is none
}

test "a power cut doesn't bring back a ledger whose totals have changed" {
  archive = archive_with_january()
  expect archive.save_ledger(latest_totals()) is not none
  archive.save_totals(latest_totals(revision: 1))
  Disk.restart(each(0..9))
  expect not archive.has_ledger()
}

test "a ledger reads back exactly, whatever its cells hold" (id: Text, account: Text, memo: Text) {
  entries = [Entry { ..samples.entries(1, 1)[0], id, account, memo }]
  totals = samples.totals(1, entries)
  archive = Archive("out", "acme", samples.month(1), samples.month(1))
  archive.save_totals([totals])
  archive.save_month(ledger.verify(totals, entries) else panic("these totals are the entries' own"))
  expect archive.load_ledger() is none
  expect archive.save_ledger([totals]) is not none
  expect archive.load_ledger() is some(saved) and saved.ledger.months[0].entries == entries
}

test "a ledger doesn't read back once it, its months or its totals have been altered" {
  archive = archive_with_january()
  expect archive.save_ledger(latest_totals()) is not none
  (file, was, now) = each(
    ("ledgers/2026-01_2026-02/acme.csv", "Sales", "Rent"),
    ("ledgers/2026-01_2026-02/acme.csv", "Sales", `Sa"les`),
    ("months/acme/2026-01.json", "Sales", "Rent"),
    ("months/acme/2026-01.json", "r0", "r1"),
    ("months/acme/totals-2026-01_2026-02.json", "months", "?"),
  )
  folder: Path = "out"
  path = folder.inside(file) else panic("these files are in the folder")
  io.save(path, io.read_text(path).replace(was, now))
  expect archive.load_ledger() is none
}

// Reading and altering the program's folder, which is `out` in every scene.
import server/scenarios { Peers, read_file, write_file }
import /src/fake_service { Service }

with scenarios, Peers = Service()

pub const sign_off_file = "out/sign-offs/acme.json"

pub fn month_file(id: Str, month: Int) -> Text { "out/months/{id}/2026-0{month}.json" }

pub fn saved_ledger(id: Str) -> Text? {
  read_file("out/ledgers/2026-01_2026-0{Peers.months.size}/{id}.csv")
}

// Whether the saved ledger has just the entries that the service has now.
pub fn is_current(id: Str) -> Bool {
  var expected = "id,date,account,memo,debit,credit\r\n"
  for entry in Peers.months.flat_map(month => Peers.entries(id, month)) {
    amounts = [entry.debit_cents, entry.credit_cents].map(
      cents => "{cents / 100}.{(cents % 100).zero_pad(2)}"
    )
    expected += "{entry.id},{entry.date},{entry.account},{entry.memo},{amounts.join(",")}\r\n"
  }

  saved_ledger(id)?.replace(`"`, "") == expected
}

pub fn write_files(files: [(Text, Text)]) {
  for (path, contents) in files { write_file(path, contents) }
}

// Replaces the first `was` in the file.
pub fn edit_file(path: Str, was: Str, now: Str) {
  (before, after) = (read_file(path) else panic("there's such a file")).cut_text(was)
  write_file(path, before + now + (after else panic("the file has that text")))
}

// One client's files. Each is saved whole, so a crash leaves the old one or the new.
//
//     ledgers/PERIOD/CLIENT.csv          the complete ledger
//     months/CLIENT/2026-01.json         a verified month, with a checksum
//     months/CLIENT/totals-PERIOD.json   the latest totals, which a ledger always matches, and when
//                                        it was last found to match the service's
import csv
import io
import json { Json }
import time { YearMonth }
import xxh
import ./ledger { Entry, Ledger, Totals, VerifiedMonth }
import ./saved_file

pub type Archive {
  client: Text,
  months_folder: Path,
  totals_file: Path,
  ledgers_folder: Path,
  ledger_file: Path,
}

data SavedMonth {
  totals: Totals,
  entries: List<Entry>,
  checksum: Text? = none,  // earlier builds saved none
}

pub data SavedTotals {
  months: List<Totals>,
  matched_at: Moment? = none,       // when the ledger was last found to match the service's
  leftovers: List<Totals>? = none,  // see `has_refilled_month`
}

SavedMonth is Json { is_saved = true }
SavedTotals is Json { is_saved = true }

pub fn Archive.new(folder: Path, client: Str, first: YearMonth, last: YearMonth) -> Archive {
  period = "{first}_{last}"
  Archive {
    client,
    months_folder: "{folder}/months/{client}",
    totals_file: "{folder}/months/{client}/totals-{period}.json",
    ledgers_folder: "{folder}/ledgers/{period}",
    ledger_file: "{folder}/ledgers/{period}/{client}.csv",
  }
}

// The month is verified again, in case the file has been altered.
pub fn Archive.load_month(self, month: YearMonth) -> VerifiedMonth? {
  contents = try saved_file.read("{@months_folder}/{month.text()}.json")

  // If unknown names were skipped, damage to the checksum's would pass for an earlier build's file.
  SavedMonth { totals, entries, checksum } = json.decode_strict<SavedMonth>(contents) catch _ {
    return none
  }

  if totals.month != month { return none }
  verified = try ledger.verify(totals, entries)
  if checksum is none or checksum == @checksum_of(verified) { verified } else { none }
}

// It covers the client too, since two may have the same totals. Ids ignore case, as in a plan.
fn Archive.checksum_of(self, month: VerifiedMonth) -> Text {
  var hash = xxh.Xxh64.new()
  hash.add(@client.lower_ascii())
  hash.add(json.encode(month.totals))
  hash.add(json.encode(month.entries))
  hash.digest().hex(16)
}

pub fn Archive.save_month(self, month: VerifiedMonth) {
  saved = SavedMonth { totals: month.totals, entries: month.entries, checksum: @checksum_of(month) }
  io.make_folders(@months_folder)
  io.save("{@months_folder}/{month.totals.month.text()}.json", json.encode(saved))
}

pub fn Archive.load_totals(self) -> SavedTotals? { saved_file.load<SavedTotals>(@totals_file) }

// If the totals have changed, the ledger is no longer complete, so it's removed first.
pub fn Archive.save_totals(self, latest: [Totals]) {
  claim before io.save(_, _, _) { io.remove returned _ }

  if @load_totals() is some(saved) and saved.months == latest { return }
  io.remove(@ledger_file)
  io.make_folders(@months_folder)
  io.save(@totals_file, json.encode(SavedTotals { months: copy latest }))
}

// Records that the ledger matched the service's `latest` totals, until `save_totals` gets others.
pub fn Archive.save_matched_at(self, latest: [Totals], matched_at: Moment) {
  saved = SavedTotals { months: copy latest, matched_at, leftovers: @leftovers(latest) }
  io.save(@totals_file, json.encode(saved))
}

pub fn Archive.has_ledger(self) -> Bool { io.exists(@ledger_file) }

// Returns the ledger that it saved, or none if the saved months don't match `latest`.
pub fn Archive.save_ledger(self, latest: [Totals]) -> Ledger? {
  complete = try @assemble(latest)
  @write_ledger(complete)
  complete
}

pub data SavedLedger { ledger: Ledger, matched_at: Moment? }

// The ledger's file doesn't have each cell exactly, so the entries come from the saved months.
// Returns none unless those are still as they were, and give the rows that the file has.
pub fn Archive.load_ledger(self) -> SavedLedger? {
  totals = try @load_totals()
  if @has_refilled_month(since: totals) { return none }

  saved = try @assemble(totals.months)
  contents = try saved_file.read(@ledger_file)
  rows = csv.rows(try contents.utf8(), ',') catch _ { return none }
  expected = csv.rows(saved.to_csv(), ',') catch _ { panic("a ledger is written as valid CSV") }
  if rows == expected { SavedLedger { ledger: saved, matched_at: totals.matched_at } } else { none }
}

// Whether another plan has read entries for a month that's empty in this ledger.
//
// `assemble` can't tell, since an empty month is never read, and has no file to compare. Nor is it
// enough to find a file for it, since a month that's emptied keeps its old one: a *leftover*. So
// the leftovers are recorded whenever the ledger matches, and any other such file must be newer.
// Builds without sign-offs recorded none, and then there's no telling.
fn Archive.has_refilled_month(self, since: SavedTotals) -> Bool {
  known = since.leftovers else return false
  @leftovers(since.months).any(found => not known.has(found))
}

// The totals of whatever is saved for the months that are empty in `latest`.
fn Archive.leftovers(self, latest: [Totals]) -> List<Totals> {
  latest.filter(totals => totals.is_empty()).filter_map(totals => @load_month(totals.month)?.totals)
}

// Puts the ledger together from the saved months. Returns none if they don't match `latest`.
fn Archive.assemble(self, latest: [Totals]) -> Ledger? {
  var months = List<VerifiedMonth>()
  for totals in latest {
    month = if totals.is_empty() { ledger.verify(totals, []) } else { @load_month(totals.month) }
    months.push(try month)
  }

  ledger.complete(months, latest)
}

fn Archive.write_ledger(self, complete: Ledger) {
  io.make_folders(@ledgers_folder)
  io.save(@ledger_file, complete.to_csv())
}

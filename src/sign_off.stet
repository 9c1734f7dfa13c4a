// The months of one client's books that the firm works from. They're all in sign-offs/CLIENT.json,
// so that one save changes them all or none.
import io
import json { Json }
import time { YearMonth }
import ./changes { Comparison, MonthPair }
import ./ledger { Entry, Ledger, Totals, VerifiedMonth }

pub type SignOff { months: Map<YearMonth, VerifiedMonth> }

// Each of the ledger's months takes the place of its earlier sign-off, and the others keep theirs.
pub fn SignOff.accept(edit self, saved: Ledger) {
  claim every month: YearMonth {
    if saved.months.any(listed => listed.totals.month == month) {
      @months.get(month) is some(signed)
        and signed.totals.month == month
        and saved.months.has(signed)
    } else {
      @months.get(month) == (old @months).get(month)
    }
  }

  for month in saved.months { @months[month.totals.month] = month }
}

// Returns none if none of the ledger's months is signed off.
pub fn SignOff.compare(self, saved: Ledger) -> Comparison? {
  claim (result is none) == every month in saved.months { not @months.has(month.totals.month) }

  // Just the months that have a sign-off are compared, each with its own.
  claim if result is some(comparison) {
    comparison.months.map(pair => pair.saved)
        == saved.months.filter(month => @months.has(month.totals.month))
      and every pair in comparison.months { @months.get(pair.saved.totals.month) == pair.signed }
  }

  var months = List<MonthPair>()
  for month in saved.months {
    if @months.get(month.totals.month) is some(signed) {
      months.push(MonthPair { signed, saved: month })
    }
  }

  if months.is_empty() { none } else { Comparison { months } }
}

pub type SignOffFile { folder: Path, file: Path }

data SavedSignOff { months: List<SignedMonth> }
data SignedMonth { totals: Totals, entries: List<Entry> }

SavedSignOff is Json { is_saved = true }

pub type Unusable = unreadable(io.Error) | damaged(file: Text) | broken_link(folder: Text)

pub Unusable is Shown {
  fn text(self) -> LogLine {
    remedy: LogLine = "restore that file, or delete it and sign off again"
    match self {
      :unreadable(e) => "can't read the sign-off {e}: {remedy}"
      :damaged(file) => "the sign-off {file} is damaged: {remedy}"
      :broken_link(folder) => "{folder} is a broken link: restore the folder that it led to"
    }
  }
}

pub fn SignOffFile.new(folder: Path, client: Str) -> SignOffFile {
  SignOffFile { folder: "{folder}/sign-offs", file: "{folder}/sign-offs/{client}.json" }
}

// A sign-off can't be fetched again, so unlike the archive's files, a damaged one isn't missing.
pub fn SignOffFile.load(self) -> SignOff {
  claim never uses files except [files.read]
  claim if succeeds and result.months.is_empty() { io.exists(@file) returned false }

  // That only shows that it's missing if its folder could be reached, or has never been made.
  claim if succeeds and result.months.is_empty() {
    io.exists(@folder) returned false or io.stat(@folder) returned some(_)
  }

  contents = io.read(@file) catch e {
    if @fault_behind(e) is some(fault) { fail fault }
    return SignOff { months: Map() }
  }

  parse(contents) else fail Unusable.damaged(@file.display())
}

// Says why the file couldn't be read, or returns none if the client has never been signed off.
fn SignOffFile.fault_behind(self, read_error: io.Error) -> Unusable? {
  // A check that fails leaves the sign-off unreadable. Its own error is dropped, since it may be
  // about the folder, and the read's error names the file that the user is told to restore.
  unreadable = Unusable.unreadable(read_error)
  if read_error.reason is not :missing { return unreadable }
  match (@explain_absence() catch _ { return unreadable }) {
    :never_saved => none
    :broken_folder_link => :broken_link(@folder.display())
    :broken_file_link => unreadable
  }
}

// A link to nothing reads as missing too, whether it's the folder or the file.
type Absence = never_saved | broken_folder_link | broken_file_link

fn SignOffFile.explain_absence(self) -> Absence {
  if is_broken_link(@folder) { return :broken_folder_link }
  if io.exists(@file) { :broken_file_link } else { :never_saved }
}

// In the other order, a folder that another run made between the two would look like one.
fn is_broken_link(path: Path) -> Bool { io.exists(path) and io.stat(path) is none }

fn parse(contents: [u8]) -> SignOff? {
  saved = try json.try_decode<SavedSignOff>(try contents.utf8())
  var months = Map<YearMonth, VerifiedMonth>()
  for month in take saved.months {
    SignedMonth { totals, entries } = take month
    if months.has(totals.month) { return none }
    months[totals.month] = try ledger.verify(totals, entries)
  }

  if months.is_empty() { none } else { SignOff { months } }
}

pub fn SignOffFile.save(self, signed: SignOff) {
  claim io.save.calls.size <= 1
  claim never uses files except [io.make_folders, io.save]

  months =
    signed.months.map((_, month) => SignedMonth { totals: month.totals, entries: month.entries })
  io.make_folders(@folder)
  io.save(@file, json.encode(SavedSignOff { months }))
}

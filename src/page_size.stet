// How many entries to expect in a page, since the service may send fewer than it's asked for. One
// size serves all clients, and is saved for the next run.
import io
import json { Json }
import ./quota { Positive }
import ./saved_file

pub type PageSize {
  file: Path,
  asked: Positive,
  learned: Positive?,     // none until some run has seen a short page
  largest: Positive = 1,  // of this run's pages
  has_seen_short: Bool = false,
}

data SavedPageSize { entries: Positive }

SavedPageSize is Json { is_saved = true }

pub fn PageSize.new(folder: Path, asked: Positive) -> PageSize {
  file: Path = "{folder}/page-size.json"
  PageSize { file, asked, learned: saved_file.load<SavedPageSize>(file)?.entries }
}

// The size by which requests are reckoned.
pub fn PageSize.expected(self) -> Positive { min(@learned else @asked, @asked) }

// If the size can't be saved, this fails, but the size still holds for this run.
pub fn PageSize.note_page(edit self, entries: Size, leaves_month_unfinished: Bool) {
  if entries == 0 { return }
  @largest = max(@largest, min(entries, @asked))
  if entries < @asked and leaves_month_unfinished { @has_seen_short = true }

  // A deletion can make one page short, so it's the largest that shows what the service will send.
  goes_by_largest = @has_seen_short or (@learned is some(size) and @largest > size)
  if goes_by_largest and @learned != @largest {
    @learned = @largest
    io.save(@file, json.encode(SavedPageSize { entries: @largest }))
  }
}

import system { FakeDisk }

with Fs, Disk, FileInfo, FileControl = FakeDisk.new()

// Each call is a run on the same folder. A page is its number of entries, and whether it leaves its
// month unfinished.
fn size_after(asked: Positive, pages: [(Size, Bool)]) -> Int {
  var size = PageSize(".", asked)
  for (entries, leaves_month_unfinished) in pages {
    size.note_page(entries, leaves_month_unfinished)
  }

  size.expected()
}

test "a page that's empty, full or the last of its month isn't short" {
  expect size_after(100, [each((0, true), (0, false), (7, false), (100, true))]) == 100
}

test "from the first short page on, the size is that of the largest page, before it or after" {
  expect size_after(100, [(99, true)]) == 99
  expect size_after(100, [(100, true), (5, true)]) == 100
  expect size_after(100, [(8, false), (5, true)]) == 8
  expect size_after(100, [(5, true), (8, false), (3, true)]) == 8
}

test "no more is expected than is asked for" {
  expect size_after(100, [(150, true), (5, true)]) == 100
}

test "later runs start from the size that was learned, or from what they ask for if that's less" {
  expect size_after(100, [(10, true)]) == 10
  expect size_after(100, [(4, false)]) == 10
  expect size_after(5, [(5, true)]) == 5
  expect size_after(100, []) == 10
}

test "a larger page raises the size that was learned, and a short one may lower it" {
  expect size_after(100, [(10, true)]) == 10
  page = each((40, false), (100, true), (6, true))
  expect size_after(100, [page]) == page.0
  expect size_after(200, []) == page.0
}

test "a run that has no short page doesn't hold the next to its size" {
  expect size_after(5, [(5, true), (2, false)]) == 5
  expect size_after(100, []) == 100
}

test "a damaged size counts as none" {
  io.save("page-size.json", each("?", `{"entries": 0}`))
  expect size_after(100, []) == 100
}

import file_details
import system { FakeDisk }
import ./ledger { Entry }
import ./samples

with Fs, Disk, FileInfo, FileControl = FakeDisk.new()

const acme_path: Path = "out/sign-offs/acme.json"

fn acme() -> SignOffFile { SignOffFile("out", "acme") }

// Signs off these months, each with this many entries.
fn sign_off(numbers: [Int], count: Size) {
  var signed = acme().load()
  signed.accept(samples.ledger_of(numbers, number => samples.entries(number, count)))
  acme().save(signed)
}

test "a sign-off replaces its own months, even with empty ones, and keeps the others" {
  sign_off([1, 2], count: 3)
  sign_off([2, 3], count: 0)
  expect acme().load().months.map((month, signed) => (month.month, signed.entries))
    == [(1, samples.entries(1, 3)), (2, []), (3, [])]
  expect SignOffFile("out", "birch").load().months.is_empty()
}

test "a sign-off that's cut short anywhere isn't missing" {
  sign_off([1], count: 1)
  contents = io.read(acme_path)
  for size in 0..contents.size {
    io.save(acme_path, contents[..size])
    expect acme().load() fails :damaged(_)
  }
}

test "a sign-off that no longer adds up, repeats a month or has none isn't missing" {
  sign_off([1], count: 3)
  sign_off([2, 3], count: 0)
  contents = io.read_text(acme_path)
  altered = each(
    contents.replace("101", "102"),
    contents.replace("m1e1", "m1e0"),
    contents.replace("2026-03", "2026-02"),
    `{"months": []}`,
    "\{\}",
  )
  io.save(acme_path, altered)
  expect acme().load() fails :damaged(_)
}

test "a sign-off that can't be read isn't missing" {
  if each(true, false) {
    io.make_folders(acme_path)
  } else {
    io.make_folders("out")
    io.save("out/sign-offs", "")
  }

  expect acme().load() fails :unreadable(_)
}

// What the name sign-offs leads to, directly or through links.
type Target = folder | file | nothing | itself

test "a sign-off is only missing if sign-offs leads to a folder, or there's no such name" {
  target = each(Target.all)
  links = each(0..=2)
  names: List<Path> = ["out/sign-offs", "out/first", "out/second"]
  targets: List<Path> = ["first", "second"]
  io.make_folders("out")
  for at in 0..links { file_details.make_symlink(targets[at], names[at]) }
  match target {
    :folder => io.make_folders(names[links])
    :file => io.save(names[links], "")
    :nothing => {}
    :itself => file_details.make_symlink("sign-offs", names[links])
  }

  if target is :folder or (target is :nothing and links == 0) {
    expect acme().load().months.is_empty()
  } else {
    expect acme().load() fails Unusable(reason) and "{reason}".contains("sign-offs")
  }
}

test "a sign-off whose own file is a broken link isn't missing" {
  io.make_folders("out/sign-offs")
  file_details.make_symlink("elsewhere.json", acme_path)
  expect acme().load() fails :unreadable(_)
}

test "only the months that both have are compared, and an entry that moves is removed and added" {
  sign_off([1, 2, 3], count: 1)
  signed = acme().load()
  moved = Entry { ..samples.entries(3, 1)[0], id: "m2e0" }
  saved = samples.ledger_of([2, 3, 4], number => match number {
    2 => []
    3 => samples.entries(3, 1) + [moved]
    else => samples.entries(number, 5)
  })

  comparison = signed.compare(saved) else panic("February and March are signed off")
  expect comparison.tally() == changes.Tally { added: 1, removed: 1, edited: 0 }
  expect comparison.to_csv().split('\n').list() == [
    "change,id,date,account,memo,debit,credit",
    "removed,m2e0,2026-02-01,Sales,,1.00,0.00",
    "added,m2e0,2026-03-01,Sales,,1.00,0.00",
    "",
  ]
  expect signed.compare(samples.ledger_of([4], _ => [])) is none
}

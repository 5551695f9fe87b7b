import ./span { Span }

const page = Folio.bound(2)
const today = time.Date { year: 2027, month: 3, day: 1 }

fn puzzle() -> Puzzle { Puzzle.read("RAIN UILL *LOW *RAVE ROOM", 2) }

type Place = Int where 0 <= it < 5

test "any work comes back from JSON as it was left" (
  strokes: List<(Letter, Place, Place)>,
  swaps: List<(Place, Place)>,
) {
  var sheet = Sheet(puzzle()), progress = Progress()
  for (letter, one, other) in strokes {
    _ = sheet.paint(letter, Span.between(one, other)) catch _ {}
  }

  for (one, other) in swaps {
    _ = sheet.swap(one, other) catch _ {}
  }

  progress.save_move(page, Sheet(puzzle()), sheet, today)
  saved = json.decode<Progress>(json.encode(progress))
  expect saved.resume(page, puzzle()) == sheet
  expect saved.resume(:bound(3), puzzle()) == Sheet(puzzle())
}

test "saved work that breaks a rule, or is for other lines, gives a fresh page" {
  words = each(
    "bRAIN bLOW .UILL .RAVE .ROOM",
    "bRAIN qUILL bLOW .RAVE .ROOM",
    "bRAIN qUILL gLOW .RAVE .ROOM",
    "bRAIN bRAIN bLOW bRAVE bROOM",
    "bRAIN bRUSH bLOW bRAVE bROOM",
    "bRAIN",
  )
  var progress = Progress()
  progress.work[page.id()] =
    words.words().list().map(word => { Row { ending: word[1..], letter: Letter.read(word[..1]) } })
  expect progress.resume(page, puzzle()) == Sheet(puzzle())
}

test "a page that has been won stays won when it's begun again" {
  var sheet = Sheet(puzzle()), progress = Progress()
  sheet.swap(0, 1)
  sheet.paint(:q, Span.at(0))
  progress.save_move(page, Sheet(puzzle()), sheet, today)
  expect progress.is_begun(page) and progress.unfinished_pages().size == 15
  begun = copy sheet
  sheet.paint(:b, Span.between(1, 4))
  progress.save_move(page, begun, sheet, today)
  progress.save_move(page, sheet, Sheet(puzzle()), today)
  expect progress.initials_of(page) == [:q, :b] and not progress.is_begun(page)
  expect progress.unfinished_pages()[..2] == [:bound(1), :bound(3)]
}

test "a page is under way from its first move until it's won, and again if that's undone" {
  leaf = Folio.loose(:short, 7)
  var sheet = Sheet(puzzle()), progress = Progress()
  sheet.swap(0, 1)
  sheet.paint(:q, Span.at(0))
  progress.save_move(leaf, Sheet(puzzle()), sheet, today)
  expect progress.pages_under_way() == [leaf]
  begun = copy sheet
  sheet.paint(:b, Span.between(1, 4))
  progress.save_move(leaf, begun, sheet, today)
  expect progress.pages_under_way().is_empty()
  progress.save_move(leaf, sheet, begun, today)
  expect progress.pages_under_way() == [leaf]
}

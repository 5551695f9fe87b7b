import ./margin { sketch }

fn endings(sheet: Sheet) -> Text { sheet.lines.map(line => line.ending).join(" ") }

test "either B or G wins the page of RAIN, LOW and RAVE, and T doesn't" (letter: Letter) {
  var sheet = Sheet(Puzzle.read("RAIN LOW RAVE", 1))
  sheet.paint(letter, Span.between(0, 2))
  expect sheet.is_won() == (letter is :b | :g)
}

test "a page with a bare line isn't won, though its group is finished" {
  var sheet = Sheet(Puzzle.read("RAIN LOW RAVE", 1))
  sheet.paint(:b, Span.between(0, 1))
  expect sheet.finished_initials() == [Initial { letter: :b, span: Span.between(0, 1) }]
  expect not sheet.is_won()
}

test "a page is won with gold to spare" {
  var sheet = Sheet(Puzzle.read("RAIN LOW", 2))
  sheet.paint(:g, Span.between(0, 1))
  expect sheet.is_won() and sheet.gold_left() == 1
}

test "lines change places around an inked pair" {
  var sheet = Sheet(Puzzle.read("RAIN *LOW *RAVE UILL", 2))
  sheet.swap(0, 3)
  expect sheet.swap(0, 1) fails Refusal.inked("LOW")
  expect sheet.swap(2, 3) fails Refusal.inked("RAVE")
  expect endings(sheet) == "UILL LOW RAVE RAIN"
}

test "with no gold left, an initial can still grow or be replaced, but not be added" {
  var sheet = Sheet(Puzzle.read("RAIN LOW RAVE", 1))
  sheet.paint(:b, Span.at(0))
  expect sheet.paint(:g, Span.at(2)) fails Refusal.out_of_gold
  sheet.paint(:b, Span.at(1))
  sheet.paint(:g, Span.between(0, 1))
  expect sketch(sheet.margin) == "GG."
  sheet.scrape(:g)
  expect sheet.gold_left() == 1
}

test "a refusal says which initial is in the way" {
  var sheet = Sheet(Puzzle.read("RAIN LOW RAVE UILL ROOM", 3))
  sheet.paint(:b, Span.between(0, 2))
  expect sheet.paint(:b, Span.at(4)) fails Refusal.used_twice(:b)
  expect sheet.paint(:s, Span.at(1)) fails Refusal.cut_in_two(:b)
}

type Row = Int where 0 <= it < 5
type Ink = b | g | q
type Move = swap(Row, Row) | paint(Ink, Row, Row) | resize(Ink, Row, Row) | scrape(Ink)

fn Ink.letter(self) -> Letter { Letter.read(@name) else panic("each ink is a letter") }

// The model keeps the margin as plain bytes, and allows two runs that have different letters.
fn model_paint(before: [u8], ink: Ink, one: Row, other: Row) -> List<u8>? {
  capital = ink.name.upper_ascii()[0]
  after = List.filled_by(5, row => {
    if min(one, other) <= row <= max(one, other) { capital } else { before[row] }
  })

  var runs = List<u8>()
  for row, mark in after {
    if mark != '.' and (row == 0 or after[row - 1] != mark) { runs.push(mark) }
  }

  if runs.size <= 2 and Set.of(runs).size == runs.size { after } else { none }
}

fn model_scrape(before: [u8], ink: Ink) -> List<u8> { before.replace(ink.name.upper_ascii(), ".") }

test "every move does what a plain model does" (moves: List<Move>) {
  var sheet = Sheet(Puzzle.read("RAIN UILL *LOW *RAVE ROOM", 2))
  var order: List<Text> = ["RAIN", "UILL", "LOW", "RAVE", "ROOM"]
  var marks = List.filled(5, u8('.'))
  for move in moves {
    match move {
      :swap(one, other) => {
        _ = sheet.swap(one, other) catch _ {}
        if one is 0 | 1 | 4 and other is 0 | 1 | 4 { order.swap(one, other) }
      }
      :paint(ink, one, other) => {
        _ = sheet.paint(ink.letter(), Span.between(one, other)) catch _ {}
        marks = model_paint(marks, ink, one, other) else marks
      }
      :resize(ink, one, other) => {
        _ = sheet.resize(ink.letter(), Span.between(one, other)) catch _ {}
        marks = model_paint(model_scrape(marks, ink), ink, one, other) else marks
      }
      :scrape(ink) => {
        sheet.scrape(ink.letter())
        marks = model_scrape(marks, ink)
      }
    }

    expect endings(sheet) == order.join(" ")
    expect sketch(sheet.margin) == marks.utf8_lossy()
  }
}

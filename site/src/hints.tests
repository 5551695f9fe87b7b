import ./folio { sample_folios }
import ./puzzle { Puzzle }
import ./span { Span }

// Does what a hint says. This fails if the sheet refuses it.
fn follow(edit sheet: Sheet, hint: Hint) {
  match hint {
    :dead_end(initial) | :clash(initial) => sheet.scrape(initial.letter)
    :place(initial) => {
      if sheet.margin.letters[initial.span.top] is some(other) { sheet.scrape(other) }
      sheet.resize(initial.letter, initial.span)
    }
    :swap(one, other) => sheet.swap(one, other)
  }
}

fn follow_to_the_end(edit sheet: Sheet) {
  for _ in 0..sheet.lines.size + 2 * sheet.puzzle.allowance {
    if sheet.is_won() { return }
    follow(edit sheet, next_hint(sheet) else panic("a page that isn't won has a hint"))
  }
}

test "following the hints wins every page" {
  set_time_limit(120s)
  for folio in sample_folios() {
    var sheet = Sheet(folio.entry().puzzle)
    follow_to_the_end(edit sheet)
    expect sheet.is_won()
  }
}

type Row = Int where 0 <= it < 6

test "following the hints wins from any muddle" (
  strokes: List<(Letter, Row, Row)>,
  swaps: List<(Row, Row)>,
) {
  var sheet = Sheet(Puzzle.read("ROOM EATHER *RIDGE *IELD LADE LAME", 2))
  for (letter, one, other) in strokes {
    _ = sheet.paint(letter, Span.between(one, other)) catch _ {}
  }

  for (one, other) in swaps {
    _ = sheet.swap(one, other) catch _ {}
  }

  follow_to_the_end(edit sheet)
  expect sheet.is_won()
}

// This page can be finished with B and F, B and W, or G and F.
fn neighbors() -> Sheet { Sheet(Puzzle.read("ROOM EATHER RIDGE IELD LADE LAME", 2)) }

test "a hint tells a letter that never works from two that don't work together" {
  var sheet = neighbors()
  sheet.paint(:g, Span.at(0))
  sheet.paint(:y, Span.at(3))
  expect next_hint(sheet) == :dead_end(Initial { letter: :y, span: Span.at(3) })
  sheet.paint(:w, Span.at(3))
  expect next_hint(sheet) is some(:clash(_))
}

test "a hint builds on the letter that the player chose" {
  var sheet = neighbors()
  sheet.paint(:w, Span.between(0, 1))
  expect next_hint(sheet) == :place(Initial { letter: :b, span: Span.between(2, 5) })
}

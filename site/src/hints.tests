import random { Rng }
import ./folio { Folio, sample_folios }
import ./game { Game }
import ./puzzle { Puzzle }
import ./span { Span }

// Asks for a hint and makes the one tap that it sets up, as a player would. The tap has to do just
// what the hint said, as one move.
fn follow(edit game: Game) {
  before = game.sheet
  game.ask_for_hint()
  expect game.sheet == before and game.notice is none
  hint = game.hinted else panic("a page that isn't won has a hint")

  var lines = copy before.lines, letters = copy before.margin.letters
  match hint {
    :dead_end(initial) | :clash(initial) => {
      game.scrape()
      letters = letters.map(it => if it == initial.letter { none } else { it })
    }
    :place(initial) => {
      game.choose(initial.letter)
      letters = letters.map(it => if it == initial.letter { none } else { it })
      for row in initial.span.top..=initial.span.bottom { letters[row] = initial.letter }
    }
    :swap(one, other) => {
      game.tap_line(other)
      lines.swap(one, other)
    }
  }

  expect game.notice is none and game.hinted is none
  expect game.sheet.lines == lines and game.sheet.margin.letters == letters

  var undone = copy game
  undone.undo()
  expect undone.sheet == before
}

fn hints_win(sheet: Sheet) -> Bool {
  var game = Game(sheet)
  for _ in 0..sheet.lines.size + 2 * sheet.puzzle.allowance {
    if not game.sheet.is_won() { follow(edit game) }
  }

  game.sheet.is_won()
}

test "following the hints wins every page" {
  set_time_limit(120s)
  for folio in sample_folios() { expect hints_win(Sheet(folio.entry().puzzle)) }
}

// Most of its letters come from the page's answers, since a hint would just scrape the others away.
fn half_played(puzzle: Puzzle, edit rng: Rng) -> Sheet {
  useful = solver.answers(puzzle).flat_map(answer => answer.groups.map(group => group.letter))
  rows = puzzle.lines.size
  var sheet = Sheet(puzzle)
  for _ in 0..=rng.below(rows) {
    letters = if rng.chance(0.8) { useful[..] } else { Letter.all[..] }
    letter = letters[rng.below(letters.size)]
    _ = sheet.paint(letter, Span.between(rng.below(rows), rng.below(rows))) catch _ {}
    _ = sheet.swap(rng.below(rows), rng.below(rows)) catch _ {}
  }

  sheet
}

test "following the hints wins every page when it's half played" {
  set_time_limit(120s)
  var rng = random.new(1)
  for folio in sample_folios() {
    puzzle = folio.entry().puzzle
    for _ in 0..10 { expect hints_win(half_played(puzzle, edit rng)) }
  }
}

test "following the hints wins any page, however it's half played" (folio: Folio, seed: u32) {
  set_time_limit(120s)
  var rng = random.new(seed)
  puzzle = folio.entry().puzzle
  for _ in 0..10 { expect hints_win(half_played(puzzle, edit rng)) }
}

type Row = Int where 0 <= it < 6

test "following the hints wins from any muddle" (
  strokes: List<(Letter, Row, Row)>,
  swaps: List<(Row, Row)>,
) {
  var sheet = Sheet(Puzzle.read("ROOM EATHER *RIDGE *IELD LADE LAME", 2))
  for (letter, one, other) in strokes {
    _ = sheet.paint(letter, Span.between(one, other)) catch _ {}
  }

  for (one, other) in swaps {
    _ = sheet.swap(one, other) catch _ {}
  }

  expect hints_win(sheet)
}

// This page can be finished with B and F, B and W, or G and F.
fn neighbors() -> Sheet { Sheet(Puzzle.read("ROOM EATHER RIDGE IELD LADE LAME", 2)) }

test "a hint tells a letter that never works from two that don't work together" {
  var sheet = neighbors()
  sheet.paint(:g, Span.at(0))
  sheet.paint(:y, Span.at(3))
  expect next_hint(sheet) == :dead_end(Initial { letter: :y, span: Span.at(3) })
  sheet.paint(:w, Span.at(3))
  expect next_hint(sheet) is some(:clash(_))
}

test "a hint builds on the letter that the player chose" {
  var sheet = neighbors()
  sheet.paint(:w, Span.between(0, 1))
  expect next_hint(sheet) == :place(Initial { letter: :b, span: Span.between(2, 5) })
}

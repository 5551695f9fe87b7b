import ./book
import ./folio { sample_folios }
import ./margin { sketch }
import ./puzzle { Puzzle }
import ./wording

fn fresh_game() -> Game { Game(Sheet(Puzzle.read("RAIN UILL *LOW *RAVE ROOM", 2))) }

fn Game.paint(edit self, letter: Letter, top: Size, bottom: Size) {
  @select(:margin(Span { top, bottom }))
  @choose(letter)
}

test "two taps swap two lines, and a tap on ink between them is turned down" {
  var game = fresh_game()
  game.tap_line(0)
  game.tap_line(2)
  expect game.notice == :refused(:inked("LOW")) and game.selection == :line(0)
  game.tap_line(1)
  expect game.sheet.lines[0].ending == "UILL" and game.sheet.lines[1].ending == "RAIN"
  expect game.notice is none and game.hinted is none and game.selection == :nothing
}

test "tapping a line twice puts it down, and leaves nothing to undo" {
  var game = fresh_game()
  game.tap_line(0)
  game.tap_line(0)
  expect game.selection == :nothing and not game.can_undo()
}

test "two taps in the margin mark the rows between them, unless an initial is in the way" {
  var game = fresh_game()
  game.tap_margin(3)
  game.tap_margin(1)
  expect game.selection == :margin(Span.between(1, 3))
  game.choose(:b)
  game.tap_margin(0)
  game.tap_margin(4)
  expect game.selection == :margin(Span.at(4))
  game.tap_margin(2)
  expect game.selection == :margin(Span.between(1, 3))
  game.tap_margin(2)
  expect game.selection == :nothing
}

test "choosing the letter of a neighboring initial makes that one taller" {
  var game = fresh_game()
  game.paint(:b, 2, 3)
  game.tap_line(4)
  game.choose(:b)
  expect sketch(game.sheet.margin) == "..BBB" and game.selection == :margin(Span.between(2, 4))
  game.choose(:g)
  expect sketch(game.sheet.margin) == "..GGG"
}

test "a letter needs somewhere to go" {
  var game = fresh_game()
  game.choose(:b)
  expect game.notice == :nowhere_to_paint and game.is_untouched()
}

test "scraping and starting over can both be undone, but a refused move isn't a step" {
  var game = fresh_game()
  game.paint(:b, 2, 3)
  game.paint(:b, 0, 0)
  expect game.notice == :refused(:used_twice(:b))
  game.tap_margin(2)
  game.scrape()
  expect game.is_untouched()
  game.undo()
  game.start_over()
  expect game.is_untouched()
  game.undo()
  expect sketch(game.sheet.margin) == "..BB."
  game.undo()
  expect game.is_untouched() and not game.can_undo()
}

test "a drag from an initial pulls the end that it reaches or starts at" {
  var game = fresh_game()
  game.paint(:b, 1, 3)
  expect game.swept(2, 4) == Span.between(1, 4) and game.swept(1, 4) == Span.between(1, 4)
  expect game.swept(3, 0) == Span.between(0, 3)
  expect game.swept(1, 2) == Span.between(2, 3) and game.swept(3, 1) == Span.at(1)
  expect game.swept(2, 3) == Span.between(1, 3)
  expect game.swept(4, 0) == Span.between(0, 4)
}

test "an initial that's stretched over another takes its rows and frees its gold" {
  var game = fresh_game()
  game.paint(:b, 0, 0)
  game.paint(:g, 2, 3)
  game.sweep(0, 2)
  expect sketch(game.sheet.margin) == "BBBG."
  game.sweep(2, 3)
  expect sketch(game.sheet.margin) == "BBBB." and game.sheet.gold_left() == 1
}

test "a bare mark can be pulled by its end, as an initial can" {
  var game = fresh_game()
  game.sweep(1, 2)
  game.sweep(2, 4)
  expect game.selection == :margin(Span.between(1, 4)) and game.is_untouched()
}

test "a page with one leaf stays ready for a letter after a tap on its mark, or an undo" {
  var game = Game(Sheet(Puzzle.read("RAIN LOW RAVE", 1)))
  game.tap_margin(1)
  game.choose(:t)
  expect sketch(game.sheet.margin) == "TTT"
  game.undo()
  game.choose(:b)
  expect game.sheet.is_won() and game.selection == :nothing
}

// The T is beside line 6, and a hint has marked lines 1 to 3 for it.
fn hinted_game() -> Game {
  var game = Game(Sheet(Puzzle.read("OTION *IME *ALLOW ERVE OOSE OAST URSE", 2)))
  game.paint(:n, 3, 3)
  game.paint(:t, 5, 5)
  game.ask_for_hint()
  expect game.hinted == :place(Initial { letter: :t, span: Span.between(0, 2) })
    and game.notice is none
  game
}

test "a letter that the hint didn't name joins its own initial as usual, and ends the hint" {
  var game = hinted_game()
  game.choose(:n)
  expect sketch(game.sheet.margin) == "NNNN.T."
  game.choose(:t)
  expect game.notice == :refused(:used_twice(:t))
}

test "a hint ends when its mark is changed, even if it's then changed back" {
  var game = hinted_game()
  game.sweep(2, 1)
  game.sweep(1, 2)
  expect game.selection == :margin(Span.between(0, 2))
  game.choose(:t)
  expect game.notice == :refused(:used_twice(:t)) and sketch(game.sheet.margin) == "...N.T."
}

test "a refused tap leaves a hint's mark ready for its letter" {
  var game = hinted_game()
  game.choose(:r)
  expect game.notice == :refused(:out_of_gold)
  game.tap_line(1)
  expect game.notice == :refused(:inked("IME"))
  game.choose(:t)
  expect sketch(game.sheet.margin) == "TTTN..."
}

fn won_game() -> Game {
  var game = fresh_game()
  game.swap(0, 1)
  game.paint(:q, 0, 0)
  game.paint(:b, 1, 4)
  expect game.sheet.is_won()
  game
}

test "a won page ignores every gesture" {
  var game = won_game()
  match each(0..9) {
    0 => game.swap(0, 4)
    1 => game.sweep(4, 2)
    2 => game.tap_line(0)
    3 => game.tap_line(2)
    4 => game.tap_margin(2)
    5 => game.paint(:g, 1, 4)
    6 => game.scrape()
    7 => game.sort()
    else => game.ask_for_hint()
  }

  expect game == won_game()
}

test "Undo and Start over each unlock a won page" {
  var game = won_game()
  if each(true, false) { game.undo() } else { game.start_over() }
  game.paint(:g, 1, 2)
  expect sketch(game.sheet.margin).ends_with("GG..")
}

// Rows and letters are numbers here, and are wrapped to fit whichever page is being played.
type Gesture =
  | tap_line(u8)
  | tap_margin(u8)
  | swap(u8, u8)
  | sweep(u8, u8)
  | choose(u8)
  | follow_hint
  | ask_for_hint
  | scrape
  | sort
  | put_down
  | start_over
  | undo

fn Game.perform(edit self, gesture: Gesture) {
  rows = @sheet.lines.size
  match gesture {
    :tap_line(row) => @tap_line(Int(row) % rows)
    :tap_margin(row) => @tap_margin(Int(row) % rows)
    :swap(one, other) => @swap(Int(one) % rows, Int(other) % rows)
    :sweep(from, to) => @sweep(Int(from) % rows, Int(to) % rows)
    :choose(index) => @choose(Letter.all[Int(index) % 26])
    :follow_hint => {
      @ask_for_hint()
      match copy @hinted {
        some(:place(initial)) => @choose(initial.letter)
        some(:swap(_, other)) => @tap_line(other)
        else => @scrape()
      }
    }
    :ask_for_hint => @ask_for_hint()
    :scrape => @scrape()
    :sort => @sort()
    :put_down => @select(:nothing)
    :start_over => @start_over()
    :undo => @undo()
  }
}

type EarlyPage = Int where 0 <= it < 6

test "after any gestures, Undo goes back through every move to the fresh page" (
  page: EarlyPage,
  gestures: List<Gesture>,
) {
  var game = Game(Sheet(book.entries[page].puzzle)), sheets: List<Sheet> = [game.sheet]
  for gesture in gestures + List.filled(gestures.size, Gesture.undo) {
    game.perform(gesture)
    if gesture is :undo {
      if sheets.size > 1 { _ = sheets.pop() }
    } else if sheets.last() != game.sheet {
      sheets.push(game.sheet)
    }

    expect sheets.last() == game.sheet and game.can_undo() == (sheets.size > 1)
  }

  expect game.is_untouched()
}

// What's said once nothing is selected, which is when a wrong line is complained of.
fn advice(game: Game) -> Text {
  var idle = copy game
  idle.select(:nothing)
  wording.status(idle)
}

test "a player who only follows hints is never told to change an initial" {
  set_time_limit(120s)
  for folio in sample_folios() {
    var game = Game(Sheet(folio.entry().puzzle))
    while not game.sheet.is_won() {
      game.perform(:follow_hint)
      expect not wording.status(game).contains("change its initial")
    }
  }
}

type PageIndex = Int where 1 <= it < 8

test "the advice is shorter just where a hint was followed, and only until the next move" (
  page: PageIndex,
  steps: List<(Gesture, Bool)>,
) {
  set_time_limit(120s)
  var game = Game(Sheet(book.entries[page].puzzle))
  var asked: Hint? = none, last_row = -1
  var gestures = List<Gesture>()
  for (gesture, is_after_hint) in steps {
    if is_after_hint { gestures.push(:follow_hint) }
    gestures.push(gesture)
  }

  for gesture in gestures {
    before = copy game
    if gesture is :ask_for_hint | :follow_hint { asked = hints.next_hint(game.sheet) }
    game.perform(gesture)

    if game.sheet != before.sheet {
      last_row = match asked {
        _ if gesture is :undo | :sort => -1
        some(:place(it)) if game.sheet.margin.span_of(it.letter) == it.span => it.span.bottom
        some(:swap(one, other)) if is_swap_of(before.sheet, one, other, game.sheet) =>
          Int.max_value()
        else => -1
      }
    }

    if game.hinted is none and game.notice is not some(:refused(_)) { asked = none }

    // A new Game knows nothing of hints, so its advice can give nothing away.
    usual = advice(Game(game.sheet))
    shorter = usual.replace("Swap that line, or change its initial.", "Swap that line.")
    is_vouched_for = first_wrong_row(game.sheet) is some(row) and row <= last_row
    expect advice(game) == if is_vouched_for { shorter } else { usual }
  }
}

fn is_swap_of(before: Sheet, one: Size, other: Size, after: Sheet) -> Bool {
  var swapped = copy before
  swapped.swap(one, other) catch _ { return false }
  swapped == after
}

fn first_wrong_row(sheet: Sheet) -> Size? {
  for row, letter in sheet.margin.letters {
    if letter is not none and not sheet.reads(row) { return row }
  }

  none
}

test "a hint can be followed by a drag, and a swap from either end" {
  var game = Game(Sheet(Puzzle.read("OTION *IME *ALLOW ERVE OOSE OAST URSE", 2)))
  game.paint(:t, 1, 2)
  game.ask_for_hint()
  game.sweep(1, 0)
  expect advice(game) == "TOTION isn't in the word list. Swap that line."

  game = Game(Sheet(Puzzle.read("REAM AWN UEST UILL UILT RAGON", 2)))
  game.paint(:q, 0, 2)
  game.paint(:d, 3, 5)
  game.ask_for_hint()
  expect game.hinted == :swap(0, 3) and game.notice is none
  game.swap(3, 0)
  expect advice(game) == "QAWN isn't in the word list. Swap that line."
}

test "a sort that happens to make a hinted swap vouches for nothing" {
  var game = Game(Sheet(Puzzle.read("UILL ASTLE RAGON UEST", 3)))
  game.paint(:c, 0, 0)
  game.paint(:q, 1, 2)
  game.paint(:d, 3, 3)
  game.ask_for_hint()
  expect game.hinted == :swap(0, 1) and game.notice is none
  game.sort()
  expect game.sheet.lines[0].ending == "ASTLE" and game.is_hint_new()
  expect advice(game) == "QRAGON isn't in the word list. Swap that line, or change its initial."
}

// Undo with nothing to undo, and each letter that all the marked rows have, unless it's the hint's.
fn idle_presses(game: Game) -> List<Gesture> {
  span = match game.selection {
    :margin(marked) => marked
    :line(row) => Span.at(row)
    :nothing => panic("a hint marks what it's about")
  }

  var presses: List<Gesture> = if game.can_undo() { [] } else { [:undo] }
  for initial in game.sheet.margin.initials() {
    is_hinted = game.hinted is some(:place(it)) and it.letter == initial.letter
    if initial.span.has(span.top) and initial.span.has(span.bottom) and not is_hinted {
      presses.push(:choose(u8(Int(initial.letter))))
    }
  }

  presses
}

test "a press that changes nothing leaves any hint just as it was, ready for its one tap" (
  page: EarlyPage,
  gestures: List<Gesture>,
) {
  set_time_limit(120s)
  var game = Game(Sheet(book.entries[page].puzzle))
  for gesture in gestures + List.filled(6, Gesture.follow_hint) {
    if game.sheet.is_won() { return }

    var hinted = copy game
    hinted.ask_for_hint()
    for press in idle_presses(hinted) {
      var pressed = copy hinted
      pressed.perform(press)
      expect pressed == hinted
    }

    game.perform(gesture)
  }
}

test "once a drag has marked bare rows, making it again either way changes nothing" {
  (from, to) = (each(0..5), each(0..5))
  var game = fresh_game()
  game.sweep(from, to)
  marked = copy game
  game.sweep(from, to)
  expect game == marked
  game.sweep(to, from)
  expect game == marked
}

test "a mark shrinks if its end is pulled only part of the way, or if it has an initial in it" {
  var game = fresh_game()
  game.sweep(0, 4)
  expect game.swept(0, 3) == Span.between(3, 4) and game.swept(4, 1) == Span.between(0, 1)
  game.paint(:b, 2, 2)
  game.select(:margin(Span.between(0, 4)))
  expect game.swept(0, 4) == Span.at(4) and game.swept(4, 0) == Span.at(0)
}

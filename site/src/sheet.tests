import random { Rng }
import ./book
import ./margin { sketch }

fn endings(sheet: Sheet) -> Text { sheet.lines.map(line => line.ending).join(" ") }

test "either B or G wins the page of RAIN, LOW and RAVE, and T doesn't" (letter: Letter) {
  var sheet = Sheet(Puzzle.read("RAIN LOW RAVE", 1))
  sheet.paint(letter, Span.between(0, 2))
  expect sheet.is_won() == (letter is :b | :g)
}

test "a page with a bare line isn't won, though its group is finished" {
  var sheet = Sheet(Puzzle.read("RAIN LOW RAVE", 1))
  sheet.paint(:b, Span.between(0, 1))
  expect sheet.finished_initials() == [Initial { letter: :b, span: Span.between(0, 1) }]
  expect not sheet.is_won()
}

test "a page is won with gold to spare" {
  var sheet = Sheet(Puzzle.read("RAIN LOW", 2))
  sheet.paint(:g, Span.between(0, 1))
  expect sheet.is_won() and sheet.gold_left() == 1
}

test "lines change places around an inked pair" {
  var sheet = Sheet(Puzzle.read("RAIN *LOW *RAVE UILL", 2))
  sheet.swap(0, 3)
  expect sheet.swap(0, 1) fails Refusal.inked("LOW")
  expect sheet.swap(2, 3) fails Refusal.inked("RAVE")
  expect endings(sheet) == "UILL LOW RAVE RAIN"
}

test "with no gold left, an initial can still grow or be replaced, but not be added" {
  var sheet = Sheet(Puzzle.read("RAIN LOW RAVE", 1))
  sheet.paint(:b, Span.at(0))
  expect sheet.paint(:g, Span.at(2)) fails Refusal.out_of_gold
  sheet.paint(:b, Span.at(1))
  sheet.paint(:g, Span.between(0, 1))
  expect sketch(sheet.margin) == "GG."
  sheet.scrape(:g)
  expect sheet.gold_left() == 1
}

test "a refusal says which initial is in the way" {
  var sheet = Sheet(Puzzle.read("RAIN LOW RAVE UILL ROOM", 3))
  sheet.paint(:b, Span.between(0, 2))
  expect sheet.paint(:b, Span.at(4)) fails Refusal.used_twice(:b)
  expect sheet.paint(:s, Span.at(1)) fails Refusal.cut_in_two(:b)
}

test "an ending is sorted before a longer one that begins with it, and only once" {
  var sheet = Sheet(Puzzle.read("OWER RAIN OWL OW ARROW", 2))
  sheet.sort()
  expect endings(sheet) == "ARROW OW OWER OWL RAIN"
  expect sheet.sort() fails Refusal.already_in_order
}

test "sorting goes round ink and a gilded group, but not round a word beside an outline" {
  var sheet = Sheet(Puzzle.read("UILL ROOM RAIN *RAVE *LOW UEST AWN", 2))
  sheet.paint(:b, Span.between(1, 2))
  sheet.paint(:q, Span.between(4, 5))
  sheet.sort()
  expect endings(sheet) == "AWN ROOM RAIN RAVE LOW UEST UILL"
  expect sketch(sheet.margin) == ".BB.QQ."
}

test "a group that's only finished partway through a sort doesn't hold its lines" {
  var sheet = Sheet(Puzzle.read("UILL RAIN AWN", 1))
  sheet.paint(:b, Span.at(0))
  sheet.sort()
  expect endings(sheet) == "AWN RAIN UILL"
}

test "with one loose line or none, there's nothing to sort" {
  var sheet = Sheet(Puzzle.read(each("", "RAIN", "*RAVE *LOW", "UILL *RAVE *LOW"), 1))
  expect sheet.sort() fails Refusal.already_in_order
}

type Move =
  | swap(Size, Size)
  | paint(Letter, Size, Size)
  | resize(Letter, Size, Size)
  | scrape(Letter)
  | sort

// The model keeps a line as "RAIN" or "*LOW", and the margin as plain bytes.
data Model { order: List<Text>, marks: List<u8>, allowance: Int }

fn Model.of(puzzle: Puzzle) -> Model {
  order = puzzle.lines.map(line => if line.is_inked { "*{line.ending}" } else { line.ending })
  Model { marks: List.filled(order.size, u8('.')), order, allowance: puzzle.allowance }
}

fn runs(marks: [u8]) -> List<u8> {
  var found = List<u8>()
  for row, mark in marks {
    if mark != '.' and (row == 0 or marks[row - 1] != mark) { found.push(mark) }
  }

  found
}

fn Model.is_gilded(self, mark: u8) -> Bool {
  letter = Letter.read("{Char(mark)}") else return false
  for row, line in @order {
    if @marks[row] == mark and not lexicon.is_word(letter, line.replace("*", "")) { return false }
  }

  true
}

// Lifts off the lines that may move, and deals them back into the gaps.
fn Model.sorted_order(self) -> List<Text> {
  var gaps = List<Size>(), order = copy @order
  for row, line in @order {
    if not line.starts_with("*") and not @is_gilded(@marks[row]) { gaps.push(row) }
  }

  for index, line in gaps.map(row => @order[row]).sorted() { order[gaps[index]] = line }
  order
}

// Returns none if the move breaks a rule, or is a sort that moves nothing.
fn Model.after(self, move: Move) -> Model? {
  var next = copy self
  if move is :resize(letter, _, _) | :scrape(letter) {
    next.marks = @marks.replace(letter.capital(), ".")
  }

  if move is :paint(letter, one, other) | :resize(letter, one, other) {
    for row in min(one, other)..=max(one, other) { next.marks[row] = letter.capital()[0] }
  }

  if move is :swap(one, other) {
    if @order[one].starts_with("*") or @order[other].starts_with("*") { return none }
    next.order.swap(one, other)
  }

  if move is :sort {
    next.order = @sorted_order()
    if next.order == @order { return none }
  }

  initials = runs(next.marks)
  if initials.size <= @allowance and Set.of(initials).size == initials.size { next } else { none }
}

fn Sheet.make(edit self, move: Move) {
  match move {
    :swap(one, other) => @swap(one, other)
    :paint(letter, one, other) => @paint(letter, Span.between(one, other))
    :resize(letter, one, other) => @resize(letter, Span.between(one, other))
    :scrape(letter) => @scrape(letter)
    :sort => @sort()
  }
}

fn compare_with_model(puzzle: Puzzle, moves: [Move]) {
  var sheet = Sheet(puzzle), model = Model.of(puzzle)
  for move in moves {
    var is_refused = false
    sheet.make(move) catch _ { is_refused = true }
    expect is_refused == (model.after(move) is none)

    model = model.after(move) else model
    expect endings(sheet) == model.order.join(" ").replace("*", "")
    expect sketch(sheet.margin) == model.marks.utf8_lossy()
    expect sheet.gold_left() == model.allowance - runs(model.marks).size
  }
}

// With only three letters and five rows, generated moves often get in each other's way.
fn crowded(move: Move) -> Move {
  inks = [Letter.b, :g, :q]
  match move {
    :swap(one, other) => :swap(one % 5, other % 5)
    :paint(letter, one, other) => :paint(inks[Int(letter) % 3], one % 5, other % 5)
    :resize(letter, one, other) => :resize(inks[Int(letter) % 3], one % 5, other % 5)
    :scrape(letter) => :scrape(inks[Int(letter) % 3])
    :sort => :sort
  }
}

test "every move does what a plain model does" (moves: List<Move>) {
  compare_with_model(Puzzle.read("RAIN UILL *LOW *RAVE ROOM", 2), moves.map(crowded))
}

// Most spans are short, since a tall one wipes out the initials that would use up the gold.
fn random_move(letters: [Letter], rows: Size, edit rng: Rng) -> Move {
  letter = letters[rng.below(letters.size)]
  one = rng.below(rows)
  other = if rng.chance(0.8) { min(one + rng.below(3), rows - 1) } else { rng.below(rows) }
  match rng.below(9) {
    0 => :swap(one, rng.below(rows))
    1 => :scrape(letter)
    2 | 3 => :resize(letter, one, other)
    4 => :sort
    else => :paint(letter, one, other)
  }
}

test "the model agrees on every page of the book, with any letters and any gold" (seed: u32) {
  var rng = random.new(seed)
  for entry in book.entries {
    puzzle = Puzzle { ..entry.puzzle, allowance: rng.below(7) }
    letters = rng.sample(Letter.all, puzzle.allowance + 2)
    moves = List.filled_by(30, _ => random_move(letters, puzzle.lines.size, edit rng))
    compare_with_model(puzzle, moves)
  }
}

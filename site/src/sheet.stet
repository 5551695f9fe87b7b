// A page in the middle of being worked on, and the moves that a player can make on it.
import ./letters { Letter }
import ./lexicon
import ./margin { Initial, Margin, count_initials, is_unbroken, with_letter, without_letter }
import ./puzzle { Line, Puzzle }
import ./span { Span }

pub type Refusal =
  | inked(ending: Text)
  | used_twice(Letter)
  | cut_in_two(Letter)
  | out_of_gold
  | already_in_order

pub type Sheet {
  pub readonly puzzle: Puzzle,
  pub readonly lines: List<Line>,
  pub readonly margin: Margin,
}
  // No line is ever lost or repeated.
  claim is_permutation(@lines, @puzzle.lines)
  claim @lines.size == @puzzle.lines.size and @margin.letters.size == @lines.size
  // Inked lines never move.
  claim every row, line in @puzzle.lines {
    if line.is_inked { @lines[row] == line }
  }
  // No more gold is ever spent than the page allows.
  claim @margin.gold_used() <= @puzzle.allowance

// The only two things that the rules ask of the initials, until the words are read.
pub spec fn is_legal(letters: [Letter?], allowance: Int) -> Bool {
  count_initials(letters) <= allowance
    and every letter in Letter.all { is_unbroken(letters, letter) }
}

// Whether the reason that's given for refusing these initials is a real one.
pub spec fn is_true_of(
  refusal: Refusal,
  chosen: Letter,
  letters: [Letter?],
  allowance: Int,
) -> Bool {
  match refusal {
    :used_twice(letter) => letter == chosen and not is_unbroken(letters, letter)
    :cut_in_two(letter) => letter != chosen and not is_unbroken(letters, letter)
    :out_of_gold => count_initials(letters) > allowance
    :inked(_) | :already_in_order => false
  }
}

pub fn Sheet.new(puzzle: Puzzle) -> Sheet {
  claim result.puzzle == puzzle and result.lines == puzzle.lines
  claim every letter in result.margin.letters { letter is none }

  Sheet { puzzle: copy puzzle, lines: copy puzzle.lines, margin: Margin(puzzle.lines.size) }
}

// Two lines change places. The initials stay where they are.
pub fn Sheet.swap(edit self, one: Size, other: Size) {
  require one < @lines.size and other < @lines.size
  claim fails == (old @lines[one].is_inked or old @lines[other].is_inked)
  claim if fails { identical(self, old self) }
  claim if fails refusal {
    any row in [one, other] {
      @lines[row].is_inked and refusal == :inked(@lines[row].ending)
    }
  }

  claim if succeeds {
    @lines[one] == old @lines[other] and @lines[other] == old @lines[one]
  }

  claim every row, line in old @lines { row == one or row == other or @lines[row] == line }
  claim identical(self, Sheet { ..old self, lines: @lines })

  for row in [one, other] {
    if @lines[row].is_inked { fail Refusal.inked(@lines[row].ending) }
  }

  @lines.swap(one, other)
}

// Whether a row's line is inked, or is beside an initial that completes all its lines.
pub spec fn keeps_its_row(sheet: Sheet, row: Int) -> Bool {
  sheet.lines[row].is_inked
    or (sheet.margin.letters[row] is some(letter) and sheet.is_finished(letter))
}

// Whether these lines run from A to Z, leaving out the rows that are kept on this sheet.
pub spec fn is_in_order(lines: [Line], sheet: Sheet) -> Bool {
  every below in 0..lines.size {
    every top in 0..below {
      keeps_its_row(sheet, top)
        or keeps_its_row(sheet, below)
        or lines[top].ending <= lines[below].ending
    }
  }
}

// Puts the lines in order from A to Z, going round those that are inked or in a gilded group.
pub fn Sheet.sort(edit self) {
  spec before = old self
  claim is_in_order(@lines, before)
  claim every row, line in before.lines {
    if keeps_its_row(before, row) { @lines[row] == line }
  }

  claim fails == is_in_order(before.lines, before)
  claim if fails refusal { refusal == :already_in_order and identical(self, before) }
  claim identical(self, Sheet { ..before, lines: @lines })

  // No gilded initial loses its gold.
  claim every letter in Letter.all {
    if before.is_finished(letter) { @is_finished(letter) }
  }

  // This is settled first, since a group may become finished while the lines are moving.
  is_loose = List.filled_by(@lines.size, row => @is_loose(row))
  var lines = copy @lines
  for top in 0..lines.size {
    invariant are_least(lines, is_loose, top)
    invariant lines == @lines or not is_in_order(@lines, before)

    if not is_loose[top] { continue }
    for below in top + 1..lines.size {
      invariant are_least(lines, is_loose, top)
      invariant every row in top..below {
        if is_loose[row] { lines[top].ending <= lines[row].ending }
      }

      invariant lines == @lines or not is_in_order(@lines, before)

      if is_loose[below] and lines[below].ending < lines[top].ending { lines.swap(top, below) }
    }
  }

  if lines == @lines { fail Refusal.already_in_order }
  @lines = lines
}

// Whether each loose line in the first few rows belongs above all the loose lines below it.
spec fn are_least(lines: [Line], is_loose: [Bool], rows: Int) -> Bool {
  every top in 0..rows {
    every below in top..lines.size {
      if is_loose[top] and is_loose[below] { lines[top].ending <= lines[below].ending }
    }
  }
}

fn Sheet.is_loose(self, row: Size) -> Bool {
  is_gilded = @margin.letters[row] is some(letter) and @is_finished(letter)
  not is_gilded and not @lines[row].is_inked
}

// Puts a letter beside some rows, whether or not it makes words of them yet.
pub fn Sheet.paint(edit self, letter: Letter, span: Span) {
  require span.bottom < @lines.size
  spec wanted = with_letter(old @margin.letters, letter, span)
  claim succeeds == is_legal(wanted, @puzzle.allowance)
  claim if fails { identical(self, old self) } else { @margin.letters == wanted }
  claim if fails refusal { is_true_of(refusal, letter, wanted, @puzzle.allowance) }
  claim identical(self, Sheet { ..old self, margin: @margin })

  @margin = paid_for(@margin, letter, span, @puzzle.allowance)
}

// Makes an initial stand beside just these rows.
pub fn Sheet.resize(edit self, letter: Letter, span: Span) {
  require span.bottom < @lines.size
  spec wanted = with_letter(without_letter(old @margin.letters, letter), letter, span)
  claim succeeds == is_legal(wanted, @puzzle.allowance)
  claim if fails { identical(self, old self) } else { @margin.letters == wanted }
  claim if fails refusal { is_true_of(refusal, letter, wanted, @puzzle.allowance) }
  claim identical(self, Sheet { ..old self, margin: @margin })

  // These two follow from those above, but Game.choose takes over a minute to prove without them.
  claim if succeeds { @margin.span_of(letter) == span }
  claim never fails :used_twice(_)

  @margin = paid_for(@margin.without(letter), letter, span, @puzzle.allowance)

  // The letter's two ends settle its span.
  prove @margin.letters[span.top] == letter and @margin.letters[span.bottom] == letter
  prove @margin.span_of(letter) is some(whole) and span.has(whole.top) and span.has(whole.bottom)
}

fn paid_for(margin: Margin, letter: Letter, span: Span, allowance: Int) -> Margin {
  require span.bottom < margin.letters.size
  spec wanted = with_letter(margin.letters, letter, span)
  claim succeeds == is_legal(wanted, allowance)
  claim if succeeds { result.letters == wanted }
  claim if fails refusal { is_true_of(refusal, letter, wanted, allowance) }

  painted = margin.painted(letter, span) catch repeated {
    if repeated.letter == letter { fail Refusal.used_twice(letter) }
    fail Refusal.cut_in_two(repeated.letter)
  }

  if painted.gold_used() > allowance { fail Refusal.out_of_gold }
  painted
}

// Takes an initial off the page, which gives its gold back.
pub fn Sheet.scrape(edit self, letter: Letter) {
  claim @margin.letters == without_letter(old @margin.letters, letter)
  claim @gold_left() == old @gold_left() + Int(old @margin.letters.has(letter))
  claim identical(self, Sheet { ..old self, margin: @margin })

  @margin = @margin.without(letter)
}

pub fn Sheet.gold_left(self) -> Int {
  claim 0 <= result <= @puzzle.allowance
  claim result == @puzzle.allowance - count_initials(@margin.letters)

  @puzzle.allowance - @margin.gold_used()
}

// Whether a row has an initial, and makes a built-in word with it.
pub fn Sheet.reads(self, row: Size) -> Bool {
  letter = @margin.letters[row] else return false
  lexicon.is_word(letter, @lines[row].ending)
}

// A group is finished, and gilded, when its initial completes every line beside it.
pub fn Sheet.is_finished(self, letter: Letter) -> Bool {
  claim result == every row, line in @lines {
    if @margin.letters[row] == letter { lexicon.is_word(letter, line.ending) }
  }

  for row, beside in @margin.letters {
    if beside == letter and not @reads(row) { return false }
  }

  true
}

pub fn Sheet.finished_initials(self) -> List<Initial> {
  claim every initial: Initial {
    result.has(initial)
      == (@margin.span_of(initial.letter) == initial.span and @is_finished(initial.letter))
  }

  @margin.initials().filter(initial => @is_finished(initial.letter))
}

// The other rules hold for every Sheet, so any words at all will win.
pub fn Sheet.is_won(self) -> Bool {
  claim result == every row, line in @lines {
    any letter in Letter.all {
      @margin.letters[row] == letter and lexicon.is_word(letter, line.ending)
    }
  }

  for row in 0..@lines.size {
    if not @reads(row) { return false }
  }

  true
}

// Sets out a page by ordinary moves, so that it can't get round a rule.
import ./letters { Letter }
import ./margin { count_initials, is_unbroken, with_letter }
import ./puzzle { Puzzle }
import ./sheet { Sheet, is_legal }
import ./span { Span }

spec fn has_order(sheet: Sheet, endings: [Text]) -> Bool {
  sheet.lines.size == endings.size
    and every row, line in sheet.lines { line.ending == endings[row] }
}

spec fn are_distinct(endings: [Text]) -> Bool {
  every later in 0..endings.size {
    every earlier in 0..later { endings[earlier] != endings[later] }
  }
}

// The page with these endings and letters from the top down, or none if that breaks a rule.
pub fn replay(puzzle: Puzzle, endings: [Text], letters: [Letter?]) -> Sheet? {
  claim if result is some(sheet) {
    sheet.puzzle == puzzle and has_order(sheet, endings) and sheet.margin.letters == letters
  }

  // Moves can reach every position that the rules allow, and so every finished page.
  claim every target: Sheet {
    if target.puzzle == puzzle and has_order(target, endings) and target.margin.letters == letters {
      result == target or not are_distinct(endings)
    }
  }

  if endings.size != puzzle.lines.size or letters.size != endings.size { return none }

  var sheet = Sheet(puzzle)
  if not put_in_order(edit sheet, endings) { return none }
  paint_rows(edit sheet, letters) catch _ { return none }

  sheet
}

fn put_in_order(edit sheet: Sheet, endings: [Text]) -> Bool {
  require endings.size == sheet.lines.size
  claim sheet.puzzle == old sheet.puzzle and sheet.margin == old sheet.margin
  claim if result { has_order(sheet, endings) }
  claim every target: Sheet {
    if target.puzzle == sheet.puzzle and has_order(target, endings) and are_distinct(endings) {
      result
    }
  }

  for at, ending in endings {
    invariant every row in 0..at { sheet.lines[row].ending == endings[row] }

    prove every target: Sheet {
      if target.puzzle == sheet.puzzle and has_order(target, endings) and are_distinct(endings) {
        can_fetch(sheet, ending, at)
      }
    } by {
      next_line_is_free(sheet, target, endings, at)
    }

    from = sheet.lines.find_where(line => line.ending == ending) else return false
    if from < at { return false }
    if from > at {
      sheet.swap(from, at) catch _ { return false }
    }
  }

  true
}

// Whether a line is on the page, and is either in this row or free to be swapped into it.
spec fn can_fetch(sheet: Sheet, ending: Str, at: Int) -> Bool {
  0 <= at < sheet.lines.size
    and (any line in sheet.lines { line.ending == ending })
    and every from, line in sheet.lines {
      if line.ending == ending and from != at { not line.is_inked and not sheet.lines[at].is_inked }
    }
}

proof fn next_line_is_free(sheet: Sheet, target: Sheet, endings: [Text], at: Int) {
  require target.puzzle == sheet.puzzle and has_order(target, endings) and are_distinct(endings)
  require 0 <= at < endings.size
  claim can_fetch(sheet, endings[at], at)

  // The target has the same lines in another order, so the page has no ending twice either.
  permutation_distinct(target.lines, sheet.puzzle.lines, line => line.ending)
  prove target.lines.all_distinct(line => line.ending)
  prove every row, line in sheet.lines {
    if line.is_inked { sheet.puzzle.lines[row] == line }
  }
}

fn paint_rows(edit sheet: Sheet, letters: [Letter?]) {
  require letters.size == sheet.lines.size
  proved require every letter in sheet.margin.letters { letter is none }
  claim sheet.puzzle == old sheet.puzzle and sheet.lines == old sheet.lines
  claim if succeeds { sheet.margin.letters == letters }
  claim if is_legal(letters, sheet.puzzle.allowance) { succeeds }

  for at, beside in letters {
    invariant every row, it in sheet.margin.letters {
      it == if row < at { letters[row] } else { none }
    }

    letter = beside else continue
    proof top_is_legal(
      letters,
      with_letter(sheet.margin.letters, letter, Span.at(at)),
      at + 1,
      sheet.puzzle.allowance,
    )
    sheet.paint(letter, Span.at(at))
  }
}

// A legal margin is still legal if it's left bare from some row down.
proof fn top_is_legal(whole: [Letter?], top: [Letter?], rows: Int, allowance: Int) {
  require top.size == whole.size
  require every row, it in top {
    it == if row < rows { whole[row] } else { none }
  }

  claim if is_legal(whole, allowance) { is_legal(top, allowance) }
}

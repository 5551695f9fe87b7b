// What the browser remembers between visits.
import json { Json }
import ./folio { Folio }
import ./letters { Letter }
import ./lexicon
import ./puzzle { Puzzle }
import ./replay { replay }
import ./sheet { Sheet }

data Row is Json { ending: Text, letter: Letter? = none }

// Both maps are keyed by a page's id. A page stays in `winning_initials` even if it's begun again.
pub type Progress {
  work: Map<Text, List<Row>> = Map(),
  winning_initials: Map<Text, List<Letter>> = Map(),
}

pub Progress is Json

pub fn Progress.new() -> Progress { Progress {} }

// Saves a sheet in place of `seen`, unless another tab has changed the page since then.
pub fn Progress.record(edit self, page: Folio, seen: Sheet, sheet: Sheet) {
  // Work is never replaced by a tab that hasn't seen it.
  spec is_current = (old self).resume(page, seen.puzzle) == seen
  claim if not is_current { identical(self, old self) }

  // Work comes back as it was left, and saving one page touches no other.
  claim if is_current and sheet.lines.all_distinct(line => line.ending) {
    @resume(page, sheet.puzzle) == sheet
  }

  claim every id: Text {
    id == page.id()
      or (@work.get(id) == old @work.get(id)
        and @winning_initials.get(id) == old @winning_initials.get(id))
  }

  claim if is_current {
    @is_under_way(page) == (sheet != Sheet(sheet.puzzle) and not sheet.is_won())
  }

  // A won page is marked with the initials that won it, and stays marked until it's won again.
  claim if is_current and sheet.is_won() {
    every letter in Letter.all {
      @initials_of(page).has(letter) == sheet.margin.letters.has(letter)
    }
  }

  claim if not sheet.is_won() { identical(@winning_initials, old @winning_initials) }

  if @resume(page, seen.puzzle) != seen { return }

  if sheet == Sheet(sheet.puzzle) {
    _ = @work.swap_remove(page.id())
  } else {
    @work[page.id()] = List.filled_by(sheet.lines.size, row => {
      Row { ending: sheet.lines[row].ending, letter: sheet.margin.letters[row] }
    })
  }

  if sheet.is_won() {
    @winning_initials[page.id()] = sheet.margin.initials().map(it => it.letter)
  }
}

spec fn describes(rows: [Row], sheet: Sheet) -> Bool {
  sheet.lines.all_distinct(line => line.ending)
    and rows.size == sheet.lines.size
    and every at, row in rows {
      row.ending == sheet.lines[at].ending and row.letter == sheet.margin.letters[at]
    }
}

// The page as it was left, or a fresh one if what was saved doesn't fit it.
pub fn Progress.resume(self, page: Folio, puzzle: Puzzle) -> Sheet {
  claim result.puzzle == puzzle
  claim every left: Sheet {
    if left.puzzle == puzzle and @work.get(page.id()) is some(rows) and describes(rows, left) {
      result == left
    }
  }

  rows = @work.get(page.id()) else return Sheet(puzzle)
  replay(puzzle, rows.map(row => row.ending), rows.map(row => row.letter)) else Sheet(puzzle)
}

// This is empty if the page has never been won.
pub fn Progress.initials_of(self, page: Folio) -> List<Letter> {
  @winning_initials.get(page.id()) else []
}

pub fn Progress.is_begun(self, page: Folio) -> Bool { @work.has(page.id()) }

// This goes by the saved rows alone, since it takes a moment to compose a page.
fn Progress.is_under_way(self, page: Folio) -> Bool {
  @work.get(page.id()) is some(rows)
    and not rows.all(row => row.letter is some(letter) and lexicon.is_word(letter, row.ending))
}

// The pages that were left half done, in the order of their ids.
pub fn Progress.pages_under_way(self) -> List<Folio> {
  @work.keys().sorted().filter_map(id => Folio.read(id)).filter(page => @is_under_way(page))
}

pub fn Progress.unfinished_pages(self) -> List<Folio> {
  folio.bound_pages().filter(page => @initials_of(page).is_empty())
}

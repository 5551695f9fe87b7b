// What the browser remembers between visits.
import json { Json }
import ./folio { Folio }
import ./letters { Letter }
import ./puzzle { Puzzle }
import ./sheet { Sheet }
import ./span { Span }

data Row is Json { ending: Text, letter: Letter? = none }

// Both maps are keyed by a page's id. A page stays in `winning_initials` even if it's begun again.
pub type Progress {
  work: Map<Text, List<Row>> = Map(),
  winning_initials: Map<Text, List<Letter>> = Map(),
}

pub Progress is Json

pub fn Progress.new() -> Progress { Progress {} }

pub fn Progress.record(edit self, page: Folio, sheet: Sheet) {
  if sheet == Sheet(sheet.puzzle) {
    _ = @work.swap_remove(page.id())
  } else {
    @work[page.id()] = List.filled_by(sheet.lines.size, row => {
      Row { ending: sheet.lines[row].ending, letter: sheet.margin.letters[row] }
    })
  }

  if sheet.is_won() {
    @winning_initials[page.id()] = sheet.margin.initials().map(it => it.letter)
  }
}

// The page as it was left, or a fresh one if what was saved doesn't fit it.
pub fn Progress.resume(self, page: Folio, puzzle: Puzzle) -> Sheet {
  claim result.puzzle == puzzle

  rows = @work.get(page.id()) else return Sheet(puzzle)
  (replay(rows, puzzle) catch _ { none }) else Sheet(puzzle)
}

// Saved work is made again by ordinary moves, so it can't get round a rule.
fn replay(rows: [Row], puzzle: Puzzle) -> Sheet? {
  if rows.size != puzzle.lines.size { return none }

  var sheet = Sheet(puzzle)
  for at, row in rows {
    from = try sheet.lines.find_where(line => line.ending == row.ending)
    if from < at { return none }
    if from > at { sheet.swap(from, at) }
    if row.letter is some(letter) { sheet.paint(letter, Span.at(at)) }
  }

  sheet
}

// This is empty if the page has never been won.
pub fn Progress.initials_of(self, page: Folio) -> List<Letter> {
  @winning_initials.get(page.id()) else []
}

pub fn Progress.is_begun(self, page: Folio) -> Bool { @work.has(page.id()) }

pub fn Progress.unfinished_pages(self) -> List<Folio> {
  folio.bound_pages().filter(page => @initials_of(page).is_empty())
}

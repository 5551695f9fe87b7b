// Suggests one step toward whichever finished page is nearest to the player's own work.
import ./letters { Letter }
import ./margin { Initial }
import ./sheet { Sheet }
import ./solver { Answer }
import ./span { Span }

pub type Hint =
  // No finished page has this initial.
  | dead_end(Initial)
  // Some finished page has this initial, but none has it with all the player's others.
  | clash(Initial)
  | place(Initial)
  | swap(Size, Size)

// A finished page, as the initials that it has and the letter that each line takes.
data Goal { initials: List<Initial>, letter_of: Map<Text, Letter> }

pub fn next_hint(sheet: Sheet) -> Hint? {
  goals = solver.answers(sheet.puzzle).map(answer => Goal.of(answer, sheet))
  goal = try goals.min_by(
    it => (it.strays(sheet).size, it.missing(sheet).size, it.misplaced(sheet).size)
  )

  strays = goal.strays(sheet)
  if strays.first_where(stray => not goals.any(it => it.uses(stray.letter))) is some(stray) {
    return :dead_end(stray)
  }

  if strays.first() is some(stray) { return :clash(stray) }

  // The sheet won't refuse this. With no strays there's gold for it, and since the initials above
  // it are already right, it can't cut one in two.
  if goal.missing(sheet).first() is some(initial) { return :place(initial) }

  misplaced = goal.misplaced(sheet)
  from = try misplaced.first()
  :swap(from, try misplaced.first_where(row => goal.suits(sheet.lines[from].ending, row)))
}

// The rows from the first that it names to the last.
pub fn Hint.span(self) -> Span {
  match self {
    :dead_end(initial) | :clash(initial) | :place(initial) => initial.span
    :swap(one, other) => Span.between(one, other)
  }
}

// How many rows from the top are known to have the right initials, if this move did as the hint
// said. Hints place the initials from the top down, and only then swap lines.
pub fn Hint.rows_vouched_for(self, before: Sheet, after: Sheet) -> Size {
  match self {
    :place(it) if after.margin.span_of(it.letter) == it.span => it.span.bottom + 1
    :swap(one, other)
      if after.margin == before.margin and after.lines[one] == before.lines[other] =>
        after.lines.size
    else => 0
  }
}

fn Goal.of(answer: Answer, sheet: Sheet) -> Goal {
  var goal = Goal { initials: [], letter_of: Map() }
  for (group, span) in answer.placed() {
    goal.initials.push(Initial { letter: group.letter, span })
    for row in group.members {
      goal.letter_of[sheet.puzzle.lines[row].ending] = group.letter
    }
  }

  goal
}

fn Goal.uses(self, letter: Letter) -> Bool { @initials.any(initial => initial.letter == letter) }

fn Goal.suits(self, ending: Str, row: Size) -> Bool {
  @initials.any(initial => initial.span.has(row) and @letter_of.get(ending) == initial.letter)
}

// The player's initials whose letters the goal doesn't have.
fn Goal.strays(self, sheet: Sheet) -> List<Initial> {
  sheet.margin.initials().filter(initial => not @uses(initial.letter))
}

// The goal's initials that the player hasn't yet put beside the right rows.
fn Goal.missing(self, sheet: Sheet) -> List<Initial> {
  @initials.filter(initial => sheet.margin.span_of(initial.letter) != initial.span)
}

// The rows whose lines belong in another group.
fn Goal.misplaced(self, sheet: Sheet) -> List<Size> {
  var rows = List<Size>()
  for row, line in sheet.lines {
    if not @suits(line.ending, row) { rows.push(row) }
  }

  rows
}

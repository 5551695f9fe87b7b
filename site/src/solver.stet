// Finds every way to finish a page. It first shares the lines among initials, and then tries to
// stack those groups so that each inked line is where it has to be.
import ./letters { Letter }
import ./lexicon
import ./puzzle { Line, Puzzle }
import ./replay { replay }
import ./sheet { Sheet }
import ./span { Span }

// `members` are the rows that its lines had when the page was received.
pub data Group { letter: Letter, members: List<Size> }

// A finished page, as its groups from the top down. The order within a group doesn't matter.
pub data Answer { groups: List<Group> }

pub fn answers(puzzle: Puzzle) -> List<Answer> {
  groupings(puzzle).flat_map(groups => stackings(groups, puzzle.lines))
}

// Each group with the rows that it fills.
pub fn Answer.placed(self) -> List<(Group, Span)> {
  var placed = List<(Group, Span)>(), top = 0
  for group in @groups {
    placed.push((group, Span { top, bottom: top + group.members.size - 1 }))
    top += group.members.size
  }

  placed
}

// Plays an answer out on a fresh page, so that the rules judge it, and not just the search.
pub fn Answer.played(self, puzzle: Puzzle) -> Sheet? {
  claim if result is some(sheet) { sheet.puzzle == puzzle }

  // The inked lines keep their rows, and the loose ones fill the rest in the groups' order.
  members = @groups.flat_map(group => group.members.map(row => puzzle.lines[row]))
  var loose = members.filter(line => not line.is_inked).reversed(), endings = List<Text>()
  for line in puzzle.lines {
    endings.push(if line.is_inked { line.ending } else { (try loose.pop()).ending })
  }

  letters = @groups.flat_map(group => group.members.map(_ => some(group.letter)))
  replay(puzzle, endings, letters)
}

data Choice { row: Size, letters: List<Letter> }

// The ways to share the lines among initials that the gold can pay for, if no line were inked.
pub fn groupings(puzzle: Puzzle) -> List<List<Group>> {
  choices = List.filled_by(puzzle.lines.size, row => {
    Choice { row, letters: lexicon.letters_for(puzzle.lines[row].ending) }
  })

  // The fussiest lines go first, since they cut the search soonest.
  var groups = List<Group>(), found = List<List<Group>>()
  share(choices.sorted_by(it => it.letters.size), puzzle.allowance, edit groups, edit found)
  found
}

fn share(
  choices: [Choice],
  allowance: Int,
  edit groups: List<Group>,
  edit found: List<List<Group>>,
) {
  choice = choices.first() else return found.push(groups)
  for letter in choice.letters {
    if groups.find_where(group => group.letter == letter) is some(at) {
      groups[at].members.push(choice.row)
      share(choices[1..], allowance, edit groups, edit found)
      _ = groups[at].members.pop()
    } else if groups.size < allowance {
      groups.push(Group { letter, members: [choice.row] })
      share(choices[1..], allowance, edit groups, edit found)
      _ = groups.pop()
    }
  }
}

// The orders of these groups that leave every inked line in place.
pub fn stackings(groups: [Group], lines: [Line]) -> List<Answer> {
  var stacked = List<Group>(), found = List<Answer>()
  stack(groups, lines, edit stacked, edit found)
  found
}

fn stack(groups: [Group], lines: [Line], edit stacked: List<Group>, edit found: List<Answer>) {
  if stacked.size == groups.size { return found.push(Answer { groups: stacked }) }

  top = stacked.sum(group => group.members.size)
  for group in groups {
    if stacked.any(it => it.letter == group.letter) or not fits_at(group, top, lines) { continue }
    stacked.push(group)
    stack(groups, lines, edit stacked, edit found)
    _ = stacked.pop()
  }
}

fn fits_at(group: Group, top: Int, lines: [Line]) -> Bool {
  group.members.all(row => not lines[row].is_inked or top <= row < top + group.members.size)
}

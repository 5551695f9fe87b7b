import random

// Writes an answer as its words, in the alphabet's order within each group.
fn spelled(answer: Answer, puzzle: Puzzle) -> Text {
  words = answer.groups.flat_map(group => {
    group.members.map(row => group.letter.capital() + puzzle.lines[row].ending).sorted()
  })

  words.join(" ")
}

fn solve(text: Str, allowance: Size) -> List<Text> {
  puzzle = Puzzle.read(text, allowance)
  answers(puzzle).map(answer => spelled(answer, puzzle)).sorted()
}

test "RAIN, LOW and RAVE have two answers" {
  expect solve("RAIN LOW RAVE", 1) == ["BLOW BRAIN BRAVE", "GLOW GRAIN GRAVE"]
}

test "there's no answer when the gold is short" { expect solve("RAIN UILL", 1).is_empty() }

test "ink can rule out a grouping that the gold allows" {
  expect solve("UILL RAVE ASTLE UEST", 2).size == 2
  expect solve("UILL *RAVE *ASTLE UEST", 2).is_empty()
}

// The model tries every order of the lines with every letter on each, straight from the rules.
fn extend_page(puzzle: Puzzle, words: [Text], edit found: Set<Text>) {
  row = words.size
  if row == puzzle.lines.size { return note_if_won(words, puzzle.allowance, edit found) }

  for from, line in puzzle.lines {
    if (line.is_inked and from != row) or words.any(word => word[1..] == line.ending) { continue }
    for letter in lexicon.letters_for(line.ending) {
      extend_page(puzzle, words + [letter.capital() + line.ending], edit found)
    }
  }
}

fn note_if_won(words: [Text], allowance: Int, edit found: Set<Text>) {
  var runs = List<List<Text>>()
  for row, word in words {
    if row == 0 or words[row - 1][0] != word[0] { runs.push([]) }
    runs[runs.size - 1].push(word)
  }

  if runs.size <= allowance and Set.of(runs.map(run => run[0][0])).size == runs.size {
    found.add(runs.flat_map(run => run.sorted()).join(" "))
  }
}

// A pair at row 4 stands for a page with no ink.
type PairRow = Int where 0 <= it <= 4
type Leaves = Int where 1 <= it <= 3

test "the solver finds just what trying everything finds" (
  pair: PairRow,
  allowance: Leaves,
  order: u8,
) {
  var endings: List<Text> = ["RUSH", "LAME", "ASTLE", "RUST", "LOOD"]
  var rng = random.new(order)
  rng.shuffle(edit endings)
  lines = List.filled_by(5, row => {
    Line { ending: endings[row], is_inked: pair < 4 and (row == pair or row == pair + 1) }
  })

  puzzle = Puzzle { lines, allowance }

  var expected = Set<Text>()
  extend_page(puzzle, [], edit expected)
  found = answers(puzzle).map(answer => spelled(answer, puzzle))
  expect found.size == expected.size and found.all(answer => expected.has(answer))
  expect Set.of(found).size == found.size
}

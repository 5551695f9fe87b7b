import ./folio { Length }

const recipe = Recipe { heights: [3, 4, 3, 2], inked_pairs: 2, lone_endings: 1 }

fn is_everyday(letter: Letter, ending: Str) -> Bool {
  lexicon.families.any(family => family.ending == ending and family.everyday.has(letter))
}

test "a composed page follows its recipe, and everyday words can finish it" {
  puzzle = compose(recipe, each(0..25))
  expect puzzle.allowance == 4
  expect Set.of(puzzle.lines.map(line => line.ending)).size == 12 and puzzle.lines.size == 12
  expect puzzle.lines.count(line => lexicon.takes_one_letter(line.ending)) == 1

  ink = puzzle.lines.map(line => if line.is_inked { "x" } else { " " }).join("")
  expect ink.words().list() == ["xx", "xx"]

  expect solver.answers(Puzzle { ..puzzle, allowance: 3 }).is_empty()
  expect solver.answers(puzzle).any(answer => {
    answer.groups.all(it => it.members.all(row => is_everyday(it.letter, puzzle.lines[row].ending)))
  })
}

test "a seed gives the same page each time, and another seed gives another" {
  expect compose(recipe, 7) == compose(recipe, 7)
  expect compose(recipe, 7) != compose(recipe, 8)
}

test "a page whose lines are already grouped needs no reordering" {
  expect not needs_reordering(Puzzle.read("UILL UEST ASTLE RUST", 2))
  expect needs_reordering(Puzzle.read("UILL ASTLE UEST RUST", 2))
}

// A page is the best of a dozen drafts, so a slip that spoils a few shows up here much sooner.
test "everyday words can finish every draft, and not just the ones that are kept" (
  length: Length,
  seed: u32,
) {
  set_time_limit(120s)
  var rng = random.new(seed)
  for _ in 0..20 {
    puzzle = draft(length.recipe, edit rng) else continue
    expect not puzzle.repeats_an_ending()
    expect solver.answers(puzzle).any(answer => {
      answer.groups.all(
        it => it.members.all(row => is_everyday(it.letter, puzzle.lines[row].ending))
      )
    })
  }
}

// Makes new pages. It writes out a finished page from everyday words, inks some of it, and
// shuffles the rest, so there's always a way to win.
import random { Rng }
import ./letters { Letter }
import ./lexicon { Family }
import ./puzzle { Line, Puzzle }
import ./solver

// `heights` has the number of lines in each group of the finished page.
pub data Recipe { heights: List<Size>, inked_pairs: Size, lone_endings: Size }

const drafts_to_compare = 12

// The same seed always gives the same page. So this only draws with `below`, `sample` and
// `shuffle`, which Stet promises to keep the same between releases.
pub fn compose(recipe: Recipe, seed: Int) -> Puzzle {
  var rng = random.new(seed), drafts = List<Puzzle>()
  while drafts.size < drafts_to_compare {
    puzzle = draft(recipe, edit rng) else continue
    if needs_all_its_gold(puzzle) and needs_reordering(puzzle) { drafts.push(puzzle) }
  }

  drafts.max_by(cunning) else panic("there's at least one draft")
}

pub fn needs_all_its_gold(puzzle: Puzzle) -> Bool {
  solver.answers(Puzzle { ..puzzle, allowance: puzzle.allowance - 1 }).is_empty()
}

fn needs_reordering(puzzle: Puzzle) -> Bool {
  not solver.answers(puzzle).any(answer => {
    answer.placed().all(((group, span)) => group.members.all(row => span.has(row)))
  })
}

// A page is more interesting if its most tempting letter is a trap, if its ink rules out a grouping
// that would otherwise do, and if it has few answers.
fn cunning(puzzle: Puzzle) -> Int {
  answers = solver.answers(puzzle)
  tempting =
    Letter.all.max_by(letter => puzzle.lines.count(it => lexicon.is_word(letter, it.ending)))
  is_trap = not answers.any(answer => answer.groups.any(group => group.letter == tempting))
  ink_matters = solver.groupings(puzzle).any(it => solver.stackings(it, puzzle.lines).is_empty())
  20 * Int(is_trap) + 10 * Int(ink_matters) - answers.size
}

// Returns none if the letters that were drawn have too few words, or the ink has no room.
fn draft(recipe: Recipe, edit rng: Rng) -> Puzzle? {
  letters = draw_letters(recipe.heights.size + 1, edit rng)
  decoy = letters[recipe.heights.size]
  var groups = List<List<Text>>()
  for index, height in recipe.heights {
    taken = groups.flat_map(group => group)
    open =
      lexicon.families.filter(it => it.everyday.has(letters[index]) and not taken.has(it.ending))
    groups.push(try draw_group(open, height, decoy, index < recipe.lone_endings, edit rng))
  }

  rng.shuffle(edit groups)
  var lines = groups.flat_map(group => group).map(ending => Line { ending })
  for _ in 0..recipe.inked_pairs {
    places = places_for_a_pair(lines)
    if places.is_empty() { return none }

    top = places[rng.below(places.size)]
    lines[top].is_inked = true
    lines[top + 1].is_inked = true
  }

  shuffle_loose_lines(edit lines, edit rng)
  Puzzle { lines, allowance: recipe.heights.size }
}

// Letters come up about as often as they begin everyday words.
fn draw_letters(count: Int, edit rng: Rng) -> List<Letter> {
  var letters = List<Letter>()
  while letters.size < count {
    family = lexicon.families[rng.below(lexicon.families.size)]
    letter = family.everyday[rng.below(family.everyday.size)]
    if not letters.has(letter) { letters.push(letter) }
  }

  letters
}

// Up to half of a group's endings also take the decoy, which makes that letter look promising.
fn draw_group(
  open: [Family],
  height: Size,
  decoy: Letter,
  has_lone: Bool,
  edit rng: Rng,
) -> List<Text>? {
  shared = open.filter(it => it.everyday.size > 1)
  var chosen = rng.sample(open.filter(it => it.letters.size == 1), Int(has_lone))
  if has_lone and chosen.is_empty() { return none }

  chosen += rng.sample(shared.filter(it => it.everyday.has(decoy)), height / 2)
  chosen += rng.sample(shared.filter(it => not it.everyday.has(decoy)), height - chosen.size)
  if chosen.size < height { return none }

  rng.shuffle(edit chosen)
  chosen.map(family => family.ending)
}

// Pairs don't touch each other, so that each is seen as a pair.
fn places_for_a_pair(lines: [Line]) -> List<Size> {
  var free = List<Size>()
  for top in 0..lines.size - 1 {
    if not lines[max(top - 1, 0)..min(top + 3, lines.size)].any(it => it.is_inked) {
      free.push(top)
    }
  }

  free
}

fn shuffle_loose_lines(edit lines: List<Line>, edit rng: Rng) {
  var loose = lines.filter(line => not line.is_inked)
  rng.shuffle(edit loose)
  for edit line in lines {
    if not line.is_inked { line = loose.pop() else panic("each loose line has a place") }
  }
}

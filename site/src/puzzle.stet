// A line is a word without its first letter, in capitals. No two on a page have the same ending.
pub data Line { key ending: Text, is_inked: Bool = false }

// A page as the illuminator receives it, with the number of gold leaves that come with it.
pub data Puzzle { lines: List<Line>, allowance: Size }

// Reads endings from the top down, with a star before each inked one, as in "RAIN *LOW *RAVE".
pub fn Puzzle.read(text: Str, allowance: Size) -> Puzzle {
  lines = text.words().list().map(word => {
    Line { ending: word.strip_prefix("*") else word, is_inked: word.starts_with("*") }
  })

  Puzzle { lines, allowance }
}

pub fn Puzzle.repeats_an_ending(self) -> Bool {
  claim result == not @lines.all_distinct(line => line.ending)

  for row, line in @lines {
    if @lines[..row].any(above => above.ending == line.ending) { return true }
  }

  false
}

expect Puzzle.read("RAIN *LOW", 1).lines
  == [Line { ending: "RAIN" }, Line { ending: "LOW", is_inked: true }]

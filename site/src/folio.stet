// Names each page that can be played, for addresses and for saved work.
import time
import ./book { Entry }
import ./composer { Recipe }
import ./puzzle { Puzzle }
import ./sheet { Sheet }
import ./solver

pub table Length | label: Str | recipe: Recipe {
  short          | "Short"    | Recipe { heights: [3, 3, 2], inked_pairs: 1, lone_endings: 1 }
  middling       | "Middling" | Recipe { heights: [4, 3, 3], inked_pairs: 2, lone_endings: 1 }
  long           | "Long"     | Recipe { heights: [4, 3, 3, 3], inked_pairs: 2, lone_endings: 1 }
}

const daily_recipe = Recipe { heights: [3, 3, 3, 2], inked_pairs: 2, lone_endings: 1 }

pub const book_size = book.entries.size

pub type PageNumber = Int where 1 <= it <= book_size

pub type Folio = bound(PageNumber) | daily(time.Date) | loose(Length, seed: u32)

// Such as "3", "2027-01-08" or "long-4821".
pub fn Folio.id(self) -> Text {
  match self {
    :bound(number) => "{number}"
    :daily(date) => "{date}"
    :loose(length, seed) => "{length.name}-{seed}"
  }
}

pub fn Folio.read(id: Str) -> Folio? {
  if id.to_int() is some(number) { return :bound(try PageNumber.of(number)) }
  if time.Date.parse(id) is some(date) { return :daily(date) }

  (name, some(seed)) = id.cut('-') else return none
  :loose(try Length.from_name(name), try u32.of(try seed.to_int()))
}

// This composes the page if it isn't in the book, which takes a moment.
pub fn Folio.entry(self) -> Entry {
  claim any sheet: Sheet { sheet.puzzle == result.puzzle and sheet.is_won() }

  // Saved work and hints know a line by its ending.
  claim result.puzzle.lines.all_distinct(line => line.ending)

  entry = @unchecked_entry()
  if not is_fit_to_play(entry.puzzle) { panic("this page can't be won, or has an ending twice") }
  entry
}

fn is_fit_to_play(puzzle: Puzzle) -> Bool {
  answer = solver.answers(puzzle).first() else return false
  finished = answer.played(puzzle) else return false
  finished.is_won() and not puzzle.repeats_an_ending()
}

fn Folio.unchecked_entry(self) -> Entry {
  match self {
    :bound(number) => book.entries[number - 1]
    :daily(date) => Entry {
      title: "The Page of the Day",
      advice: "Everyone gets the same page on this date.",
      puzzle: composer.compose(daily_recipe, date.day_number()),
    }
    :loose(length, seed) => Entry {
      title: "A Loose Leaf",
      advice: "To give a friend this same page, send them its address.",
      puzzle: composer.compose(length.recipe, seed),
    }
  }
}

pub fn Folio.caption(self) -> Text {
  match self {
    :bound(number) => "Page {number} of {book_size}"
    :daily(date) => "{date}"
    :loose(length, seed) => "{length.label}, number {seed}"
  }
}

// The page after this one in the book.
pub fn Folio.next(self) -> Folio? {
  :bound(number) = self else return none
  :bound(try PageNumber.of(number + 1))
}

pub fn bound_pages() -> List<Folio> { List.filled_by(book_size, index => Folio.bound(index + 1)) }

// The margin holds the initials. It has one letter at most beside each row, so no line can belong
// to two of them.
import ./letters { Letter }
import ./span { Span }

pub data Initial { key letter: Letter, span: Span }

// Painting would have left this letter in two separate places.
pub data Repeated { letter: Letter }

pub type Margin { pub readonly letters: List<Letter?> }
  // No initial is used twice: all the rows that have one letter are next to each other.
  claim every letter in Letter.all { is_unbroken(@letters, letter) }

pub spec fn is_unbroken(letters: [Letter?], letter: Letter) -> Bool {
  every top in 0..letters.size {
    every bottom in top..letters.size {
      every row in top..bottom {
        if letters[top] == letter and letters[bottom] == letter { letters[row] == letter }
      }
    }
  }
}

// The initials that a player would count, going down the page. One begins at each row whose letter
// isn't the one above it.
pub spec fn count_initials(letters: [Letter?]) -> Int {
  last = letters.last() else return 0
  above = letters[..letters.size - 1]
  count_initials(above) + Int(last is not none and above.last() != some(last))
}

pub spec fn with_letter(letters: [Letter?], letter: Letter, span: Span) -> [Letter?] {
  range_list(0, letters.size).map(row => if span.has(row) { some(letter) } else { letters[row] })
}

pub spec fn without_letter(letters: [Letter?], letter: Letter) -> [Letter?] {
  letters.map(it => if it == letter { none } else { it })
}

pub fn Margin.new(rows: Size) -> Margin {
  claim result.letters.size == rows and every letter in result.letters { letter is none }

  Margin { letters: List.filled(rows, none) }
}

// Refuses a list in which any letter appears in two separate places.
pub fn Margin.of(take letters: List<Letter?>) -> Margin {
  claim succeeds == (every letter in Letter.all { is_unbroken(old letters, letter) })
  claim if succeeds { result.letters == old letters }
  claim if fails repeated { not is_unbroken(old letters, repeated.letter) }

  for letter in Letter.all {
    span = extent(letters, letter) else continue
    for row in span.top..=span.bottom {
      if letters[row] != letter { fail Repeated { letter } }
    }
  }

  Margin { letters }
}

// The rows from a letter's first appearance to its last.
fn extent(letters: [Letter?], letter: Letter) -> Span? {
  top = try letters.find_where(it => it == letter)
  bottom = try letters.find_last_where(it => it == letter)
  Span { top, bottom }
}

pub fn Margin.span_of(self, letter: Letter) -> Span? {
  claim (result is none) == not @letters.has(letter)
  claim if result is some(span) {
    span.bottom < @letters.size
      and every row in 0..@letters.size { span.has(row) == (@letters[row] == letter) }
  }

  extent(@letters, letter)
}

pub fn Margin.initial_at(self, row: Size) -> Initial? {
  letter = try @letters[row]
  Initial { letter, span: @span_of(letter) else panic("a letter in the margin has a span") }
}

// The initials, from the top of the page down.
pub fn Margin.initials(self) -> List<Initial> {
  // The player is charged for just the initials that are listed.
  claim result.size == @gold_used()
  claim every initial in result { @span_of(initial.letter) == initial.span }
  claim every letter in Letter.all {
    @letters.has(letter) == any initial in result { initial.letter == letter }
  }

  var initials = List<Initial>()
  for index, letter in Letter.all {
    invariant initials.size == Letter.all[..index].count(it => @letters.has(it))

    if @span_of(letter) is some(span) { initials.push(Initial { letter, span }) }
  }

  initials.sorted_by(initial => initial.span.top)
}

// An initial takes one leaf of gold, however tall it is.
pub fn Margin.gold_used(self) -> Int {
  claim result == count_initials(@letters)

  proof one_initial_for_each_letter(@letters)
  Letter.all.count(letter => @letters.has(letter))
}

proof fn one_initial_for_each_letter(letters: [Letter?]) {
  require every letter in Letter.all { is_unbroken(letters, letter) }
  claim count_initials(letters) == Letter.all.count(letter => letters.has(letter))

  last = letters.last() else return
  above = letters[..letters.size - 1]
  one_initial_for_each_letter(above)
  if last is some(new) and not above.has(new) {
    count_differs_at(Letter.all, Int(new), it => letters.has(it), it => above.has(it))
  } else {
    count_same(Letter.all, it => letters.has(it), it => above.has(it))
  }
}

// This margin with a letter beside each row of a span. The letter joins an initial of its own that
// it touches, and takes rows from any other that it covers.
pub fn Margin.painted(self, letter: Letter, span: Span) -> Margin {
  require span.bottom < @letters.size
  spec wanted = with_letter(@letters, letter, span)
  claim if fails repeated { not is_unbroken(wanted, repeated.letter) }
  claim if succeeds { result.letters == wanted }

  var letters = copy @letters
  for row in span.top..=span.bottom { letters[row] = letter }
  prove letters == wanted
  Margin.of(letters)
}

pub fn Margin.without(self, letter: Letter) -> Margin {
  claim result.letters == without_letter(@letters, letter)
  claim result.gold_used() == @gold_used() - Int(@letters.has(letter))

  letters = @letters.map(it => if it == letter { none } else { it })
  prove every other in Letter.all {
    letters.has(other) == (other != letter and @letters.has(other))
  }

  prove Letter.all.count(it => letters.has(it)) == @gold_used() - Int(@letters.has(letter)) by {
    count_differs_at(Letter.all, Int(letter), it => letters.has(it), it => @letters.has(it))
  }

  Margin { letters }
}

// A run of neighboring rows, including both ends. The first row of a page is 0.
pub data Span { top: Size, bottom: Size } where top <= bottom

pub fn Span.at(row: Size) -> Span { Span { top: row, bottom: row } }

pub fn Span.between(one: Size, other: Size) -> Span {
  Span { top: min(one, other), bottom: max(one, other) }
}

pub fn Span.has(self, row: Int) -> Bool { @top <= row <= @bottom }

pub fn Span.height(self) -> Int { @bottom - @top + 1 }

// People count lines from 1.
pub fn Span.in_words(self) -> Text {
  if @top == @bottom { "line {@top + 1}" } else { "lines {@top + 1} to {@bottom + 1}" }
}

expect Span.between(4, 2) == Span { top: 2, bottom: 4 }
expect Span.between(4, 2).height() == 3
expect Span.between(4, 2).in_words() == "lines 3 to 5" and Span.at(0).in_words() == "line 1"

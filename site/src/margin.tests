// Writes a margin with a dot for each bare row, as in "BB.G".
pub fn sketch(margin: Margin) -> Text {
  margin.letters.map(it => it.map(letter => letter.capital()) else ".").join("")
}

fn margin(text: Str) -> Margin {
  Margin.of(List.filled_by(text.size, row => Letter.read(text[row..row + 1])))
}

test "a letter joins its own initial when it touches it" {
  expect sketch(margin("BB..").painted(:b, Span.at(2))) == "BBB."
}

test "a letter can't be painted apart from its initial" {
  expect margin("BB..").painted(:b, Span.at(3)) fails Repeated { letter: :b }
}

test "an initial can be trimmed or covered, but not cut in two" {
  expect sketch(margin("BBBG").painted(:s, Span.between(2, 3))) == "BBSS"
  expect margin("BBBG").painted(:s, Span.at(1)) fails Repeated { letter: :b }
}

test "initials are listed from the top, and each takes one leaf" {
  expect margin("TTT.A").initials()
    == [Initial { letter: :t, span: Span.between(0, 2) }, Initial { letter: :a, span: Span.at(4) }]
  expect margin("TTT.A").gold_used() == 2
  expect margin("TTT.A").initial_at(1) == Initial { letter: :t, span: Span.between(0, 2) }
  expect margin("TTT.A").initial_at(3) is none
  expect margin("...").initials().is_empty() and margin("...").gold_used() == 0
}

test "scraping one initial leaves the others" {
  expect sketch(margin("TTGA").without(:t)) == "..GA"
}

import ./lexicon

fn is_everyday(answer: solver.Answer, entry: Entry) -> Bool {
  answer.groups.all(group => {
    endings = group.members.map(row => entry.puzzle.lines[row].ending)
    families = lexicon.families.filter(family => endings.has(family.ending))
    families.size == endings.size and families.all(family => family.everyday.has(group.letter))
  })
}

// The book, a fortnight of daily pages, and some loose leaves of each length.
pub fn sample_folios() -> List<Folio> {
  new_year = time.Date { year: 2027, month: 1, day: 1 }
  var folios = new_year.through(new_year.with_day(14)).map(date => Folio.daily(date))
  for number in 1..=book_size { folios.push(:bound(number)) }
  for length in Length.all {
    for seed in 0..4 { folios.push(:loose(length, u32(seed))) }
  }

  folios
}

fn check_page(folio: Folio) {
  entry = folio.entry()
  answers = solver.answers(entry.puzzle)
  expect answers.any(answer => is_everyday(answer, entry))
  expect composer.needs_all_its_gold(entry.puzzle)

  // A hint may lead to any of them.
  expect answers.all(answer => answer.played(entry.puzzle) is some(sheet) and sheet.is_won())

  ink = entry.puzzle.lines.map(line => if line.is_inked { "x" } else { " " }).join("")
  expect ink.words().list().all(run => run == "xx")
}

test "each page can be won with everyday words, and needs all its gold" {
  set_time_limit(120s)
  for folio in sample_folios() { check_page(folio) }
}

test "so can the page of any date, and any loose leaf" (
  date: time.Date,
  length: Length,
  seed: u32,
) {
  set_time_limit(120s)
  check_page(:daily(date))
  check_page(:loose(length, seed))
}

test "a page is unfit if gold, ink or a missing word stops it being won, or an ending repeats" {
  expect is_fit_to_play(Puzzle.read("UILL RAVE ASTLE UEST", 2))
  expect not is_fit_to_play(Puzzle.read("UILL RAVE ASTLE UEST", 1))
  expect not is_fit_to_play(Puzzle.read("UILL *RAVE *ASTLE UEST", 2))
  expect not is_fit_to_play(Puzzle.read("UILL ZZZ", 2))
  expect not is_fit_to_play(Puzzle.read("UILL UILL", 2))
}

test "the page that says it has one way through has just one" {
  expect Folio.bound(14).entry().advice.contains("only one way")
  expect solver.answers(Folio.bound(14).entry().puzzle).size == 1
}

test "an id reads back as the same page" (folio: Folio) { expect Folio.read(folio.id()) == folio }

test "an id that names no page is refused" {
  expect Folio.read(each("", "0", "16", "-1", "2027-02-30", "long", "long-", "long--1", "tall-4"))
    is none
}

test "only the book's pages have a next one, and not its last" {
  expect Folio.bound(1).next() == :bound(2)
  expect Folio.bound(15).next() is none and Folio.loose(:short, 1).next() is none
}

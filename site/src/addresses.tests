// An address that was sent to a friend has to go on giving the same page, and saved work has to go
// on fitting it. If one of these fails, the words, the recipes or the composer's draws have
// changed. Only write in a new answer if you mean to change pages that people already have.
import crc
import test_tabs { css }
import time
import ./folio { Folio, Length }
import ./helpers { endings, open_page }
import ./lexicon

const pinned: List<(Text, Int, Text)> = [
  ("2027-01-08", 4, "ENSE *NIGHT *NACK UNCH ILLOW IMBER LIGHT LANT *HALE *ICKET NOB"),
  ("2027-01-09", 4, "*OAT *UNCH HUBARB IFT OCKET *OISE *ARSH ARDEN OOSE ORTH OOM"),
  ("2028-02-29", 4, "ATCH OOM RYSTAL *RAZE *RID UILT HEAT *LONE *EAST REST LAY"),
  ("1969-12-31", 4, "NARL UILT RIFFIN *LIGHT *LUTTER ANNER WINE RAIN *RENCH *UEST ROWN"),
  ("9999-12-31", 4, "ETTLE ROUT *ENNEL *LAW OUNT NIGHT *RID *TONE LIGHT RUSH RILL"),
  ("short-0", 3, "RONE RAWN *ATTLE *HUMP EAF RIM ACKET ADISH"),
  ("middling-4821", 3, "NOW *ALK *AVERN WINE *HOST *LOB ETTLE IRTH NARL ENNEL"),
  ("long-999999", 4, "*ORD *IME ALLOW INDOW URTLE ANGER OOSE HEN LICK *RAIL *ANDY UDGE AGE"),
  ("long-4294967295", 4, "RIFFIN ORTH REACH *RILL *OIN ISH *ANCE *ORSE RINK ULP IMBER RAIN EAM"),
]

// This is a page test, since a friend's page is composed by JavaScript and other tests' aren't.
test "an address opens the lines, ink and gold that it always has" with test_tabs {
  set_time_limit(120s)
  for (id, gold, lines) in pinned {
    tab = open_page(id)
    inked = lines.words().list().filter_map(word => word.strip_prefix("*"))
    expect endings(tab) == lines.replace("*", "")
    expect tab.texts(css(".inked .ending")).join(" ") == inked.join(" ")
    expect tab.count(css(".leaf")) == gold
    tab.close()
  }
}

fn checksum(folios: [Folio]) -> u32 {
  pages = folios.map(page => {
    puzzle = page.entry().puzzle
    lines = puzzle.lines.map(line => if line.is_inked { "*{line.ending}" } else { line.ending })
    "{page.id()} {puzzle.allowance} {lines.join(" ")}"
  })

  crc.crc32(0, pages.join("\n"))
}

test "the book's pages haven't changed" { expect checksum(folio.bound_pages()) == 3624143747 }

test "the daily pages of 2027 haven't changed" {
  set_time_limit(120s)
  year =
    time.Date { year: 2027, month: 1, day: 1 }.through(time.Date { year: 2027, month: 12, day: 31 })
  expect checksum(year.map(date => Folio.daily(date))) == 2211592887
}

test "the first fifty loose leaves of each length haven't changed" {
  set_time_limit(120s)
  leaves = Length.all.flat_map(length => List.filled_by(50, seed => Folio.loose(length, u32(seed))))
  expect checksum(leaves) == 3020784701
}

// One more rare word can change a few pages, and none of those above.
test "the words that pages are composed from haven't changed" {
  families = lexicon.families.map(family => {
    letters =
      family.letters.map(it => if family.everyday.has(it) { it.capital() } else { "{it.name}" })
    "{letters.join("")} {family.ending}"
  })

  expect crc.crc32(0, families.join("\n")) == 119836141
}

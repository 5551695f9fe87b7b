import time
import ./folio { sample_folios }
import ./samples { kept_pages, record_entries, text_with_records }

const today = time.Date { year: 2027, month: 3, day: 1 }

const intact = json.try_decode<Progress>(text_with_records()) else panic("the sample is JSON")

// Reads the sample with one entry spoiled, as the shelf would. Every other entry has to be kept,
// unless `rivals` has a whole record for its page that has got as far, which nothing can tell from
// it.
fn expect_others_kept(entry: Str, spoiled: Str, rivals: Map<Text, Record> = Map()) {
  text = text_with_records().replace(entry, spoiled)
  found = read_intact(text, book_puzzles) else salvage(text, book_puzzles)
  for kept in kept_pages {
    expect kept.work_entry() == entry or found.work.get(kept.id) == intact.work.get(kept.id)
    if not kept.winners.is_empty() and kept.win_entry() != entry {
      expect found.winning_initials.get(kept.id) == intact.winning_initials.get(kept.id)
    }
  }

  for other in record_entries.filter(it => it != entry) {
    id = other.cut(':').0.replace(`"`, "")
    real = intact.records.get(id) else panic("the sample has each of its records")
    if rivals.get(id) is some(rival) and rival.extent() >= real.extent() {
      expect found.records.get(id) == real or found.records.get(id) == rival
    } else {
      expect found.records.get(id) == real
    }
  }

  // Once that's saved, there's nothing more to report.
  expect read_intact(json.encode(found), book_puzzles) == found
}

fn entries() -> List<Text> {
  wins = kept_pages.filter(kept => not kept.winners.is_empty())
  kept_pages.map(kept => kept.work_entry()) + wins.map(kept => kept.win_entry()) + record_entries
}

test "losing or changing any one character of an entry costs no other" {
  set_time_limit(120s)
  put = each("", `"`, "[", "]", "\{", "}", "1", "4")
  for entry in entries() {
    for at in 0..entry.size {
      expect_others_kept(entry, entry[..at] + put + entry[at + 1..])
    }
  }
}

test "nor does any text or JSON in an entry's place" (which: u8, junk: Text, value: json.Sample) {
  entry = entries()[Int(which) % entries().size]
  expect_others_kept(entry, junk, rivals: records_in(junk + "}"))
  expect_others_kept(entry, "{entry.cut(':').0}:{value.tree().json()}")
}

test "nor does giving an entry another page's id" {
  set_time_limit(120s)
  for entry in entries() {
    for kept in kept_pages {
      expect_others_kept(entry, "\"{kept.id}\"{entry[entry.find(':') else 0..]}")
    }
  }
}

test "nor does a second record for a page, with less in it" {
  stray = each(
    `"1":{"page":"1","hints":0,"had_gloss":false,"":""`,
    `"1":{"page":"1","hints":5,"had_gloss":true}`,
    `"3":{"page":"3","hints":1,"had_gloss":false}`,
  )
  for entry in entries() { expect_others_kept(entry, stray) }
}

test "damage that's still JSON is noticed, and makes up no win" {
  text = each(
    `{"work":{"4":["b"]},"winning_initials":{}}`,
    `{"work":{"4":[]}}`,
    `{"work":{"4":[{"ending":"RAIN"}]}}`,
    `{"work":{"long-5.":[{"ending":"RAIN"}]}}`,
    `{"work":null}`,
    `{"winning_initials":{"4":[]}}`,
    `{"winning_initials":{"04":["t","n"]}}`,
    `{"records":{"4":["t","n"]},"winning_initials":{}}`,
    `{"records":{"4":{"page":"3","hints":1,"had_gloss":false}}}`,
    `{"records":{"04":{"page":"04","hints":1,"had_gloss":false}}}`,
    `{"records":{"4":{"page":"4","hints":0,"had_gloss":false}}}`,
    `{"records":{"4":{"page":"4","hints":-1,"had_gloss":false,"won_on":"2027-03-01"}}}`,
    `{"records":{"4":{"page":"4","had_gloss":false,"won_on":"2027-03-01"}}}`,
    `{"records":{"4":{"page":"4","hints":0,"won_on":"2027-03-01"}}}`,
    `{"records":{"4":{"page":"4","hints":0,"had_gloss":false,"won_on":"2027-02-30"}}}`,
    `{"records":{"4":{"page":"4","hints":1,"had_gloss":false,"won_on":null}}}`,
  )
  expect read_intact(text, book_puzzles) is none and salvage(text, book_puzzles) == Progress()
}

test "a garbled name is noticed, though the JSON can be read without it" {
  text = text_with_records().replace(`"UILT","letter"`, `"UILT","lettes"`)
  expect read_intact(text, book_puzzles) is none
  expect salvage(text, book_puzzles).work.get("3")?.map(row => row.letter)
    == [:q, none, none, none, none, none]
}

test "damage outside the entries costs none of them" {
  (part, spoiled) = each(
    ("work", "worm"),
    ("records", "rewards"),
    ("winning", "whining"),
    ("]}}", "]"),
    ("]},", "]"),
  )
  text = text_with_records().replace(part, spoiled)
  expect read_intact(text, book_puzzles) is none and salvage(text, book_puzzles) == intact
}

test "a result that has lost its date isn't fixed afresh by another win" {
  text = text_with_records().replace(`"won_on":"2027-02-28"`, `"won_or":"2027-02-28"`)
  expect read_intact(text, book_puzzles) is none
  var found = salvage(text, book_puzzles)
  won = found.resume(:bound(4), Folio.bound(4).entry().puzzle)
  found.save_move(:bound(4), won, Sheet(won.puzzle), today)
  found.save_move(:bound(4), Sheet(won.puzzle), won, today)
  expect won.is_won() and found.has_won(:bound(4)) and found.result_of(:bound(4)) is none
}

fn is_believed(letters: [Letter], folio: Folio, known: Puzzles) -> Bool {
  text = json.encode(Progress.of(Map(), Map(), Map.of([folio], it => (it.id(), letters.list()))))
  is_intact = read_intact(text, known) is not none
  expect salvage(text, known).has_won(folio) == is_intact
  is_intact
}

fn spelled(letters: [Letter]) -> Text { letters.map(it => it.capital()).sorted().join("") }

// The near misses are those that the ink rules out, and those with a letter too few or too many.
test "saved initials are believed just if they win their page" {
  set_time_limit(120s)
  for folio in sample_folios() {
    fresh = folio.entry().puzzle
    known = Map.of([folio], it => (it.id(), copy fresh))
    wins = solver.answers(fresh).map(answer => answer.groups.map(group => group.letter))
    for letters in wins { expect is_believed(letters, folio, known) }

    for groups in solver.groupings(fresh) {
      letters = groups.map(group => group.letter)
      for tried in [copy letters, letters[1..] + [:x], letters + [:x], letters + letters[..1]] {
        expect is_believed(tried, folio, known) == wins.any(it => spelled(it) == spelled(tried))
      }
    }
  }
}

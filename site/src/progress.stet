// What a player has done on each page, which the browser remembers between visits.
import json { Json }
import time
import ./folio { Folio }
import ./letters { Letter }
import ./lexicon
import ./puzzle { Puzzle }
import ./record { Aid, Record }
import ./replay { replay }
import ./sheet { Sheet }

pub data Row { ending: Text, letter: Letter? = none }

pub Row is Json

// The maps are keyed by a page's id. A page stays in `winning_initials` even if it's begun again.
pub type Progress {
  pub readonly work: Map<Text, List<Row>> = Map(),
  pub readonly records: Map<Text, Record> = Map(),
  // This comes last, since `salvage` takes any list of letters after its name for a win.
  pub readonly winning_initials: Map<Text, List<Letter>> = Map(),
}
  // Nothing takes back help, or changes a result.
  claim every pub method {
    every id, before in old @records {
      @records.get(id) is some(after)
        and after.hints >= before.hints
        and (after.had_gloss or not before.had_gloss)
        and (before.won_on is none or after == before)
    }
  }
  // A page that's been won stays won, and if it has no result, it never gets one.
  claim every pub method {
    every page: Folio {
      if (old self).has_won(page) {
        @has_won(page) and @result_of(page) == (old self).result_of(page)
      }
    }
  }

pub Progress is Json { null_is_none = false }

pub fn Progress.new() -> Progress {
  claim every page: Folio { not result.has_won(page) and not result.has_seal(page) }

  Progress {}
}

// Puts together the entries that salvage.stet has kept.
pub fn Progress.of(
  take work: Map<Text, List<Row>>,
  take records: Map<Text, Record>,
  take winning_initials: Map<Text, List<Letter>>,
) -> Progress {
  Progress { work, records, winning_initials }
}

// Saves a sheet in place of `seen`, unless another tab has changed the page since then.
pub fn Progress.save_move(edit self, page: Folio, seen: Sheet, sheet: Sheet, today: time.Date) {
  // Work is never replaced by a tab that hasn't seen it.
  spec is_current = (old self).resume(page, seen.puzzle) == seen
  claim if not is_current { identical(self, old self) }

  // Work comes back as it was left, and saving one page touches no other.
  claim if is_current and sheet.lines.all_distinct(line => line.ending) {
    @resume(page, sheet.puzzle) == sheet
  }

  claim every id: Text {
    id == page.id()
      or (@work.get(id) == old @work.get(id)
        and @records.get(id) == old @records.get(id)
        and @winning_initials.get(id) == old @winning_initials.get(id))
  }

  claim if is_current {
    @is_under_way(page) == (sheet != Sheet(sheet.puzzle) and not sheet.is_won())
  }

  // A won page is marked with the initials that won it, and stays marked until it's won again.
  claim if is_current and sheet.is_won() {
    every letter in Letter.all {
      @initials_of(page).has(letter) == sheet.margin.letters.has(letter)
    }
  }

  claim if not sheet.is_won() { identical(@winning_initials, old @winning_initials) }

  // The first win fixes the help so far as the result, and no other move touches either.
  spec is_first_win = is_current and sheet.is_won() and not (old self).has_won(page)
  claim @has_won(page) == ((old self).has_won(page) or is_first_win)
  claim if is_first_win {
    before = old @records.get(page.id())
    @result_of(page) is some(after)
      and after.hints == (before?.hints else 0)
      and after.had_gloss == (before?.had_gloss else false)
      and after.won_on == today
      and @has_seal(page) == (after.hints == 0 and not after.had_gloss)
  } else {
    identical(@records, old @records)
  }

  // A day becomes on time just by a first win on or before its date, so a late one mends nothing.
  claim if page is :daily(date) {
    @is_on_time(date) == ((old self).is_on_time(date) or (is_first_win and today <= date))
  }

  if @resume(page, seen.puzzle) != seen { return }

  if sheet == Sheet(sheet.puzzle) {
    _ = @work.swap_remove(page.id())
  } else {
    @work[page.id()] = List.filled_by(sheet.lines.size, row => {
      Row { ending: sheet.lines[row].ending, letter: sheet.margin.letters[row] }
    })
  }

  if sheet.is_won() {
    if not @has_won(page) {
      @records[page.id()] = Record { ..@record_of(page), won_on: today }
    }

    @winning_initials[page.id()] = sheet.margin.initials().map(it => it.letter)
  }
}

// Help counts until the page is first won.
pub fn Progress.count_help(edit self, page: Folio, aid: Aid) {
  spec before = old @records.get(page.id())
  claim if (old self).has_won(page) {
    identical(self, old self)
  } else {
    @records.get(page.id()) is some(after)
      and after.hints == (before?.hints else 0) + Int(aid == :hint)
      and after.had_gloss == (aid == :gloss or before?.had_gloss == true)
      and after.won_on is none
  }

  // It doesn't make a page begun or won, and touches no other.
  claim identical(self, Progress { ..old self, records: @records })
  claim every id: Text { id == page.id() or @records.get(id) == old @records.get(id) }

  if @has_won(page) { return }

  var record = @record_of(page)
  match aid {
    :hint => record.hints += 1
    :gloss => record.had_gloss = true
  }

  @records[page.id()] = record
}

fn Progress.record_of(self, page: Folio) -> Record {
  @records.get(page.id()) else Record { page: page.id(), hints: 0, had_gloss: false }
}

// Damage may have taken a page's initials or its result, and either is enough.
pub fn Progress.has_won(self, page: Folio) -> Bool {
  @winning_initials.has(page.id()) or @result_of(page) is not none
}

// A page that was won before results were kept has none.
pub fn Progress.result_of(self, page: Folio) -> Record? {
  record = try @records.get(page.id())
  if record.won_on is none { none } else { record }
}

pub fn Progress.has_seal(self, page: Folio) -> Bool {
  @result_of(page) is some(record) and record.is_unaided()
}

pub fn Progress.is_on_time(self, date: time.Date) -> Bool {
  @result_of(:daily(date))?.won_on is some(won_on) and won_on <= date
}

// The numbers of the days whose pages were won on time.
pub fn Progress.days_on_time(self) -> Set<Int> {
  claim every date: time.Date { result.has(date.day_number()) == @is_on_time(date) }

  var days = Set<Int>()
  for id, _ in @records {
    invariant every date: time.Date {
      days.has(date.day_number()) == (@is_on_time(date) and not _rest.has("{date}"))
    }

    if time.Date.parse(id) is some(date) and @is_on_time(date) { days.add(date.day_number()) }
  }

  days
}

pub spec fn describes(rows: [Row], sheet: Sheet) -> Bool {
  sheet.lines.all_distinct(line => line.ending)
    and rows.size == sheet.lines.size
    and every at, row in rows {
      row.ending == sheet.lines[at].ending and row.letter == sheet.margin.letters[at]
    }
}

// The page as it was left, or a fresh one if what was saved doesn't fit it.
pub fn Progress.resume(self, page: Folio, puzzle: Puzzle) -> Sheet {
  claim result.puzzle == puzzle
  claim every left: Sheet {
    if left.puzzle == puzzle and @work.get(page.id()) is some(rows) and describes(rows, left) {
      result == left
    }
  }

  rows = @work.get(page.id()) else return Sheet(puzzle)
  set_out(rows, puzzle) else Sheet(puzzle)
}

pub fn set_out(rows: [Row], puzzle: Puzzle) -> Sheet? {
  replay(puzzle, rows.map(row => row.ending), rows.map(row => row.letter))
}

// This is empty if the page has never been won.
pub fn Progress.initials_of(self, page: Folio) -> List<Letter> {
  @winning_initials.get(page.id()) else []
}

pub fn Progress.is_begun(self, page: Folio) -> Bool { @work.has(page.id()) }

// This goes by the saved rows alone, since it takes a moment to compose a page.
fn Progress.is_under_way(self, page: Folio) -> Bool {
  @work.get(page.id()) is some(rows)
    and not rows.all(row => row.letter is some(letter) and lexicon.is_word(letter, row.ending))
}

// The pages that were left half done, in the order of their ids.
pub fn Progress.pages_under_way(self) -> List<Folio> {
  @work.keys().sorted().filter_map(id => Folio.read(id)).filter(page => @is_under_way(page))
}

pub fn Progress.unfinished_pages(self) -> List<Folio> {
  folio.bound_pages().filter(page => not @has_won(page))
}

// The pages that count as won by their initials alone, with no result or finished work to agree.
pub fn Progress.unconfirmed_wins(self) -> List<Folio> {
  @winning_initials.keys()
    .filter(id => @records.get(id)?.won_on is none)
    .filter_map(id => Folio.read(id))
    .filter(page => not @is_begun(page) or @is_under_way(page))
}

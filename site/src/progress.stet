// What the browser remembers between visits.
import json { Json }
import time
import ./folio { Folio }
import ./letters { Letter }
import ./lexicon
import ./puzzle { Puzzle }
import ./record { Aid, Record }
import ./replay { replay }
import ./salvage { lists, names, objects }
import ./sheet { Sheet }
import ./solver

data Row is Json { ending: Text, letter: Letter? = none }

// The maps are keyed by a page's id. A page stays in `winning_initials` even if it's begun again.
pub type Progress {
  work: Map<Text, List<Row>> = Map(),
  records: Map<Text, Record> = Map(),
  // This comes last, since `salvage` takes any list of letters after its name for a win.
  winning_initials: Map<Text, List<Letter>> = Map(),
}
  // Nothing takes back help, or changes a result.
  claim every pub method {
    every id, before in old @records {
      @records.get(id) is some(after)
        and after.hints >= before.hints
        and (after.had_gloss or not before.had_gloss)
        and (before.won_on is none or after == before)
    }
  }
  // A page that's been won stays won, and if it has no result, it never gets one.
  claim every pub method {
    every page: Folio {
      if (old self).has_won(page) {
        @has_won(page) and @result_of(page) == (old self).result_of(page)
      }
    }
  }

pub Progress is Json { null_is_none = false }

const field_names: List<Text> = [
  "ending", "letter", "page", "hints", "had_gloss", "won_on", "work", "records", "winning_initials",
]

pub fn Progress.new() -> Progress {
  claim every page: Folio { not result.has_won(page) and not result.has_seal(page) }

  Progress {}
}

// Saves a sheet in place of `seen`, unless another tab has changed the page since then.
pub fn Progress.record(edit self, page: Folio, seen: Sheet, sheet: Sheet, today: time.Date) {
  // Work is never replaced by a tab that hasn't seen it.
  spec is_current = (old self).resume(page, seen.puzzle) == seen
  claim if not is_current { identical(self, old self) }

  // Work comes back as it was left, and saving one page touches no other.
  claim if is_current and sheet.lines.all_distinct(line => line.ending) {
    @resume(page, sheet.puzzle) == sheet
  }

  claim every id: Text {
    id == page.id()
      or (@work.get(id) == old @work.get(id)
        and @records.get(id) == old @records.get(id)
        and @winning_initials.get(id) == old @winning_initials.get(id))
  }

  claim if is_current {
    @is_under_way(page) == (sheet != Sheet(sheet.puzzle) and not sheet.is_won())
  }

  // A won page is marked with the initials that won it, and stays marked until it's won again.
  claim if is_current and sheet.is_won() {
    every letter in Letter.all {
      @initials_of(page).has(letter) == sheet.margin.letters.has(letter)
    }
  }

  claim if not sheet.is_won() { identical(@winning_initials, old @winning_initials) }

  // The first win fixes the help so far as the result, and no other move touches either.
  spec is_first_win = is_current and sheet.is_won() and not (old self).has_won(page)
  claim @has_won(page) == ((old self).has_won(page) or is_first_win)
  claim if is_first_win {
    before = old @records.get(page.id())
    @result_of(page) is some(after)
      and after.hints == (before?.hints else 0)
      and after.had_gloss == (before?.had_gloss else false)
      and after.won_on == today
      and @has_seal(page) == (after.hints == 0 and not after.had_gloss)
  } else {
    identical(@records, old @records)
  }

  // A day becomes on time just by a first win on or before its date, so a late one mends nothing.
  claim if page is :daily(date) {
    @is_on_time(date) == ((old self).is_on_time(date) or (is_first_win and today <= date))
  }

  if @resume(page, seen.puzzle) != seen { return }

  if sheet == Sheet(sheet.puzzle) {
    _ = @work.swap_remove(page.id())
  } else {
    @work[page.id()] = List.filled_by(sheet.lines.size, row => {
      Row { ending: sheet.lines[row].ending, letter: sheet.margin.letters[row] }
    })
  }

  if sheet.is_won() {
    if not @has_won(page) {
      @records[page.id()] = Record { ..@record_of(page), won_on: today }
    }

    @winning_initials[page.id()] = sheet.margin.initials().map(it => it.letter)
  }
}

// Help counts until the page is first won.
pub fn Progress.count_help(edit self, page: Folio, aid: Aid) {
  spec before = old @records.get(page.id())
  claim if (old self).has_won(page) {
    identical(self, old self)
  } else {
    @records.get(page.id()) is some(after)
      and after.hints == (before?.hints else 0) + Int(aid == :hint)
      and after.had_gloss == (aid == :gloss or before?.had_gloss == true)
      and after.won_on is none
  }

  // It doesn't make a page begun or won, and touches no other.
  claim identical(self, Progress { ..old self, records: @records })
  claim every id: Text { id == page.id() or @records.get(id) == old @records.get(id) }

  if @has_won(page) { return }

  var record = @record_of(page)
  match aid {
    :hint => record.hints += 1
    :gloss => record.had_gloss = true
  }

  @records[page.id()] = record
}

fn Progress.record_of(self, page: Folio) -> Record {
  @records.get(page.id()) else Record { page: page.id(), hints: 0, had_gloss: false }
}

// Damage may have taken a page's initials or its result, and either is enough.
pub fn Progress.has_won(self, page: Folio) -> Bool {
  @winning_initials.has(page.id()) or @result_of(page) is not none
}

// A page that was won before results were kept has none.
pub fn Progress.result_of(self, page: Folio) -> Record? {
  record = try @records.get(page.id())
  if record.won_on is none { none } else { record }
}

pub fn Progress.has_seal(self, page: Folio) -> Bool {
  @result_of(page) is some(record) and record.is_unaided()
}

pub fn Progress.is_on_time(self, date: time.Date) -> Bool {
  @result_of(:daily(date))?.won_on is some(won_on) and won_on <= date
}

// The numbers of the days whose pages were won on time.
pub fn Progress.days_on_time(self) -> Set<Int> {
  claim every date: time.Date { result.has(date.day_number()) == @is_on_time(date) }

  var days = Set<Int>()
  for id, _ in @records {
    invariant every date: time.Date {
      days.has(date.day_number()) == (@is_on_time(date) and not _rest.has("{date}"))
    }

    if time.Date.parse(id) is some(date) and @is_on_time(date) { days.add(date.day_number()) }
  }

  days
}

spec fn describes(rows: [Row], sheet: Sheet) -> Bool {
  sheet.lines.all_distinct(line => line.ending)
    and rows.size == sheet.lines.size
    and every at, row in rows {
      row.ending == sheet.lines[at].ending and row.letter == sheet.margin.letters[at]
    }
}

// The page as it was left, or a fresh one if what was saved doesn't fit it.
pub fn Progress.resume(self, page: Folio, puzzle: Puzzle) -> Sheet {
  claim result.puzzle == puzzle
  claim every left: Sheet {
    if left.puzzle == puzzle and @work.get(page.id()) is some(rows) and describes(rows, left) {
      result == left
    }
  }

  rows = @work.get(page.id()) else return Sheet(puzzle)
  set_out(rows, puzzle) else Sheet(puzzle)
}

fn set_out(rows: [Row], puzzle: Puzzle) -> Sheet? {
  replay(puzzle, rows.map(row => row.ending), rows.map(row => row.letter))
}

// This is empty if the page has never been won.
pub fn Progress.initials_of(self, page: Folio) -> List<Letter> {
  @winning_initials.get(page.id()) else []
}

pub fn Progress.is_begun(self, page: Folio) -> Bool { @work.has(page.id()) }

// This goes by the saved rows alone, since it takes a moment to compose a page.
fn Progress.is_under_way(self, page: Folio) -> Bool {
  @work.get(page.id()) is some(rows)
    and not rows.all(row => row.letter is some(letter) and lexicon.is_word(letter, row.ending))
}

// The pages that were left half done, in the order of their ids.
pub fn Progress.pages_under_way(self) -> List<Folio> {
  @work.keys().sorted().filter_map(id => Folio.read(id)).filter(page => @is_under_way(page))
}

pub fn Progress.unfinished_pages(self) -> List<Folio> {
  folio.bound_pages().filter(page => not @has_won(page))
}

// The pages that count as won by their initials alone, with no result or finished work to agree.
pub fn Progress.unconfirmed_wins(self) -> List<Folio> {
  @winning_initials.keys()
    .filter(id => @records.get(id)?.won_on is none)
    .filter_map(id => Folio.read(id))
    .filter(page => not @is_begun(page) or @is_under_way(page))
}

// Some pages' puzzles, by id. Composing a page takes a moment, so the work and initials of any
// other page are trusted to fit it.
pub type Puzzles = Map<Text, Puzzle>

pub const book_puzzles: Puzzles = Map.of(folio.bound_pages(), it => (it.id(), it.entry().puzzle))

// Whether the rules let this page be won with just these initials.
spec fn is_a_win(letters: [Letter], puzzle: Puzzle) -> Bool {
  any sheet: Sheet {
    sheet.puzzle == puzzle
      and sheet.is_won()
      and every letter in Letter.all { letters.has(letter) == sheet.margin.letters.has(letter) }
  }
}

spec fn has_no_false_win(progress: Progress, puzzles: Puzzles) -> Bool {
  every id, letters in progress.winning_initials {
    if puzzles.get(id) is some(puzzle) { is_a_win(letters, puzzle) }
  }
}

// Reads saved text, or gives none if any of it is damaged.
pub fn read_intact(text: Str, puzzles: Puzzles) -> Progress? {
  claim if result is some(intact) { has_no_false_win(intact, puzzles) }

  progress = try json.try_decode<Progress>(text)

  // That skips a name that's been garbled. The strict reader would add a quarter to the download.
  if not names(text).all(name => field_names.has(name) or is_page_id(name)) { return none }
  if progress.sound_part(puzzles) == progress { progress } else { none }
}

// All that can still be read of damaged text. If damage has given an entry another page's id, that
// page keeps the one that suits it.
pub fn salvage(text: Str, puzzles: Puzzles) -> Progress {
  claim has_no_false_win(result, puzzles)

  var progress = Progress()
  for scrap in lists(text) {
    page = Folio.read(scrap.id) else continue
    rows = json.try_decode<List<Row>>(scrap.value) else continue
    if not progress.work.has(scrap.id) or set_out(rows, page.entry().puzzle) is not none {
      progress.work[scrap.id] = rows
    }
  }

  for scrap in lists(text.cut_text(`"winning_initials"`).1 else text) {
    page = Folio.read(scrap.id) else continue
    letters = json.try_decode<List<Letter>>(scrap.value) else continue
    if not progress.winning_initials.has(scrap.id) or could_win(letters, page.entry().puzzle) {
      progress.winning_initials[scrap.id] = letters
    }
  }

  progress.records = records_in(text)
  progress.sound_part(puzzles)
}

// If damage has left a page with two, it keeps the one that has got further.
fn records_in(text: Str) -> Map<Text, Record> {
  var records = Map<Text, Record>()
  for scrap in objects(text) {
    record = json.try_decode<Record>(scrap.value) else continue
    if record.page != scrap.id { continue }
    if records.get(scrap.id) is some(other) and other.extent() >= record.extent() { continue }
    records[scrap.id] = record
  }

  records
}

// A tab that's been open since before there were records takes them for damage. Its next move sets
// the text aside and saves one without them, so they're fetched back from there.
pub fn Progress.with_records_restored(take self, set_aside: Str) -> Progress {
  if set_aside.is_empty() or not @records.is_empty() { return self }
  Progress { ..self, records: records_in(set_aside) }.sound_part(Map())
}

fn could_win(letters: [Letter], puzzle: Puzzle) -> Bool {
  claim if result { is_a_win(letters, puzzle) }

  for answer in solver.answers(puzzle) {
    if answer.groups.size != letters.size { continue }
    if not answer.groups.all(group => letters.has(group.letter)) { continue }

    sheet = answer.played(puzzle) else continue
    if sheet.is_won() and Letter.all.all(it => letters.has(it) == sheet.margin.letters.has(it)) {
      return true
    }
  }

  false
}

// Leaves out the entries that are empty, name no page, or don't fit their page.
pub fn Progress.sound_part(self, puzzles: Puzzles) -> Progress {
  claim has_no_false_win(result, puzzles)

  // No page loses initials that could win it, or any work that could be resumed, whatever the other
  // entries hold.
  claim every id, letters in @winning_initials {
    if is_page_id(id) and not letters.is_empty() and may_win(letters, puzzles.get(id)) {
      result.winning_initials.get(id) == letters
    }
  }

  claim every id, letters in result.winning_initials { @winning_initials.get(id) == letters }

  claim every id, rows in @work {
    every left: Sheet {
      is_for_page = is_page_id(id) and (not puzzles.has(id) or puzzles.get(id) == left.puzzle)
      if is_for_page and not rows.is_empty() and describes(rows, left) {
        result.work.get(id) == rows
      }
    }
  }

  // Nor does any help or result go, if it's under its own page's id.
  claim every id, record in @records {
    has_news = record.hints > 0 or record.had_gloss or record.won_on is not none
    if is_page_id(id) and record.page == id and has_news { result.records.get(id) == record }
  }

  var sound = copy self
  sound.work.retain(
    (id, rows) => is_page_id(id) and not rows.is_empty() and may_fit(rows, puzzles.get(id))
  )
  sound.winning_initials.retain(
    (id, letters) => is_page_id(id) and not letters.is_empty() and may_win(letters, puzzles.get(id))
  )
  sound.records.retain(
    (id, record) => is_page_id(id) and record.page == id and not record.is_blank()
  )
  sound
}

fn is_page_id(id: Str) -> Bool { Folio.read(id) is some(page) and page.id() == id }

fn may_fit(rows: [Row], puzzle: read Puzzle?) -> Bool {
  claim every left: Sheet {
    if (puzzle is none or puzzle == left.puzzle) and describes(rows, left) { result }
  }

  set_out(rows, puzzle else return true) is not none
}

fn may_win(letters: [Letter], puzzle: read Puzzle?) -> Bool {
  could_win(letters, puzzle else return true)
}

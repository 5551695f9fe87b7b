// Reads saved text, finds any damage in it, and keeps all that's sound.
import format
import json
import ./folio { Folio }
import ./letters { Letter }
import ./progress { Progress, Row, describes, set_out }
import ./puzzle { Puzzle }
import ./record { Record }
import ./scraps { lists, names, objects }
import ./sheet { Sheet }
import ./solver

// These are found from the types as the page is built, so a new field can't be left out.
const field_names = field_names_in(format.layout<Progress, json.Format>.shape())

fn field_names_in(shape: format.Shape) -> List<Text> {
  match shape {
    :record(fields) => fields.flat_map(field => field_names_in(field.shape) + [copy field.name])
    :list(inner) | :optional(inner) | :checked(inner, _) | :map(_, inner, _) =>
      field_names_in(inner)
    :bool | :int | :within(_, _) | :text | :parsed(_) => []
    :cases(choices, _) if choices.all(choice => choice.values.is_empty()) => []
    else => panic("saved text has a new kind of value, whose names have to be found here")
  }
}

// Some pages' puzzles, by id. Composing a page takes a moment, so the work and initials of any
// other page are trusted to fit it.
pub type Puzzles = Map<Text, Puzzle>

pub const book_puzzles: Puzzles = Map.of(folio.bound_pages(), it => (it.id(), it.entry().puzzle))

// Whether the rules let this page be won with just these initials.
spec fn rules_allow_win(letters: [Letter], puzzle: Puzzle) -> Bool {
  any sheet: Sheet {
    sheet.puzzle == puzzle
      and sheet.is_won()
      and every letter in Letter.all { letters.has(letter) == sheet.margin.letters.has(letter) }
  }
}

spec fn has_no_false_win(progress: Progress, puzzles: Puzzles) -> Bool {
  every id, letters in progress.winning_initials {
    if puzzles.get(id) is some(puzzle) { rules_allow_win(letters, puzzle) }
  }
}

pub data Reading { progress: Progress, is_damaged: Bool }

// `saved` is none until something has been saved. `set_aside` is the first damaged text that a save
// replaced, or is empty.
pub fn read(saved: Text?, set_aside: Str, puzzles: Puzzles) -> Reading {
  claim has_no_false_win(result.progress, puzzles)

  intact = if saved is some(text) { read_intact(text, puzzles) } else { some(Progress()) }
  is_damaged = intact is none
  found = intact else salvage(saved else "", puzzles)
  Reading { progress: with_records_restored(found, set_aside), is_damaged }
}

// Reads saved text, or gives none if any of it is damaged.
pub fn read_intact(text: Str, puzzles: Puzzles) -> Progress? {
  claim if result is some(intact) { has_no_false_win(intact, puzzles) }

  progress = try json.try_decode<Progress>(text)

  // That skips a name that's been garbled. The strict reader would add a quarter to the download.
  if not names(text).all(name => field_names.has(name) or is_page_id(name)) { return none }
  if sound_part(progress, puzzles) == progress { progress } else { none }
}

// All that can still be read of damaged text. If damage has given an entry another page's id, that
// page keeps the one that suits it.
fn salvage(text: Str, puzzles: Puzzles) -> Progress {
  claim has_no_false_win(result, puzzles)

  var work = Map<Text, List<Row>>(), winning_initials = Map<Text, List<Letter>>()
  for scrap in lists(text) {
    page = Folio.read(scrap.id) else continue
    rows = json.try_decode<List<Row>>(scrap.value) else continue
    if not work.has(scrap.id) or set_out(rows, page.entry().puzzle) is not none {
      work[scrap.id] = rows
    }
  }

  for scrap in lists(text.cut_text(`"winning_initials"`).1 else text) {
    page = Folio.read(scrap.id) else continue
    letters = json.try_decode<List<Letter>>(scrap.value) else continue
    if not winning_initials.has(scrap.id) or solver_finds_win(letters, page.entry().puzzle) {
      winning_initials[scrap.id] = letters
    }
  }

  sound_part(Progress.of(work, records_in(text), winning_initials), puzzles)
}

// If damage has left a page with two, it keeps the one that has got further.
fn records_in(text: Str) -> Map<Text, Record> {
  var records = Map<Text, Record>()
  for scrap in objects(text) {
    record = json.try_decode<Record>(scrap.value) else continue
    if record.page != scrap.id { continue }
    if records.get(scrap.id) is some(other) and other.extent() >= record.extent() { continue }
    records[scrap.id] = record
  }

  records
}

// A tab that's been open since before there were records takes them for damage. Its next move sets
// the text aside and saves one without them, so they're fetched back from there.
fn with_records_restored(take progress: Progress, set_aside: Str) -> Progress {
  if set_aside.is_empty() or not progress.records.is_empty() { return progress }
  sound_part(Progress.of(progress.work, records_in(set_aside), progress.winning_initials), Map())
}

// Leaves out the entries that are empty, name no page, or don't fit their page.
pub fn sound_part(progress: Progress, puzzles: Puzzles) -> Progress {
  claim has_no_false_win(result, puzzles)

  // No page loses initials that could win it, or any work that could be resumed, whatever the other
  // entries hold.
  claim every id, letters in progress.winning_initials {
    if is_page_id(id) and not letters.is_empty() and is_believable_win(letters, puzzles.get(id)) {
      result.winning_initials.get(id) == letters
    }
  }

  claim every id, letters in result.winning_initials {
    progress.winning_initials.get(id) == letters
  }

  claim every id, rows in progress.work {
    every left: Sheet {
      is_for_page = is_page_id(id) and (not puzzles.has(id) or puzzles.get(id) == left.puzzle)
      if is_for_page and not rows.is_empty() and describes(rows, left) {
        result.work.get(id) == rows
      }
    }
  }

  // Nor does any help or result go, if it's under its own page's id.
  claim every id, record in progress.records {
    has_news = record.hints > 0 or record.had_gloss or record.won_on is not none
    if is_page_id(id) and record.page == id and has_news { result.records.get(id) == record }
  }

  var work = copy progress.work, records = copy progress.records
  var winning_initials = copy progress.winning_initials
  work.retain(
    (id, rows) => is_page_id(id)
      and not rows.is_empty()
      and is_believable_work(rows, puzzles.get(id))
  )
  winning_initials.retain(
    (id, letters) => is_page_id(id)
      and not letters.is_empty()
      and is_believable_win(letters, puzzles.get(id))
  )
  records.retain((id, record) => is_page_id(id) and record.page == id and not record.is_blank())
  Progress.of(work, records, winning_initials)
}

fn is_page_id(id: Str) -> Bool { Folio.read(id) is some(page) and page.id() == id }

// Work and initials are taken on trust until their page's puzzle is known.
fn is_believable_work(rows: [Row], puzzle: read Puzzle?) -> Bool {
  claim every left: Sheet {
    if (puzzle is none or puzzle == left.puzzle) and describes(rows, left) { result }
  }

  set_out(rows, puzzle else return true) is not none
}

fn is_believable_win(letters: [Letter], puzzle: read Puzzle?) -> Bool {
  solver_finds_win(letters, puzzle else return true)
}

// The check that stands in for `rules_allow_win`. That it misses no win is only tested.
fn solver_finds_win(letters: [Letter], puzzle: Puzzle) -> Bool {
  claim if result { rules_allow_win(letters, puzzle) }

  for answer in solver.answers(puzzle) {
    if answer.groups.size != letters.size { continue }
    if not answer.groups.all(group => letters.has(group.letter)) { continue }

    sheet = answer.played(puzzle) else continue
    if sheet.is_won() and Letter.all.all(it => letters.has(it) == sheet.margin.letters.has(it)) {
      return true
    }
  }

  false
}

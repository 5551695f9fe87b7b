// Keeps the player's progress in the browser.
import storage
import ./folio { Folio }
import ./progress { Progress }
import ./puzzle { Puzzle }
import ./record { Aid }
import ./salvage { Puzzles }
import ./sheet { Sheet }
import ./today

const storage_key = "one-golden-initial"

// The book's, and those of any other pages that this tab has opened or had to check a win on.
var puzzles = salvage.book_puzzles

// Saves go through `saved`, which first sets aside any text that it can't read. Reads go through
// `raw`, since `saved` holds on to an old value while the text is damaged or a save has failed.
live saved = storage.slot<Progress?>(storage_key, none, from_text: if_intact(_, @puzzles))
live raw = storage.slot(storage_key, "", from_text: as_it_is)
live set_aside = storage.slot("{storage_key}.unread", "", from_text: as_it_is)

fn if_intact(text: Str, known: Puzzles) -> Progress?? {
  some(some(try salvage.read_intact(text, known)))
}

fn as_it_is(text: Str) -> Text? { text }

// The text that this tab last saved, which needn't be read back unless there's more to check it by.
var written: Text? = none

live intact: Progress? = match @raw.found {
  none => Progress()
  some(text) if text == @written => @saved.value
  some(text) => salvage.read_intact(text, @puzzles)
}

pub live is_damaged = @intact is none

live stored = salvage.with_records_restored(
  @intact else salvage.salvage(@raw.value, @puzzles),
  @set_aside.value,
)

// The text that this tab last tried to replace. What couldn't be saved lasts only as long as that
// does, or saving it later would erase what has been saved since.
var replaced = ""

live unsaved: Progress? = if @saved.has_failed and @raw.value == @replaced {
  @saved.value
} else {
  none
}

pub live so_far = @unsaved else @stored

// From now on, saved work or initials that don't fit this page count as damage.
pub fn check_against(page: Folio, puzzle: Puzzle) {
  @puzzles[page.id()] = puzzle
  @written = none
}

// A false win would show in the calendar and the streak before its page was opened.
task watch_wins {
  restart on @stored

  check_wins()
}

fn check_wins() {
  for page in @stored.unconfirmed_wins() {
    if not @puzzles.has(page.id()) { check_against(page, page.entry().puzzle) }
  }
}

pub fn keep(page: Folio, seen: Sheet, sheet: Sheet) {
  change(it => it.save_move(page, seen, sheet, today.read()))
}

pub fn count_help(page: Folio, aid: Aid) { change(it => it.count_help(page, aid)) }

// A frozen tab misses writes, and mustn't save over them.
pub fn read_again() {
  @saved.read_again()
  @raw.read_again()
  @set_aside.read_again()
  check_wins()
}

fn change(make_change: fn(edit Progress)) {
  read_again()
  var next = if @is_damaged { salvage.sound_part(@so_far, @puzzles) } else { copy @so_far }
  make_change(edit next)
  if next == @so_far { return }

  // A slot doesn't save the value that it's holding, which this move may have just made again.
  if @saved.value == next { save(@so_far) }
  save(next)
}

fn save(take newest: Progress) {
  @replaced = @raw.value
  @saved.set(newest)
  @raw.read_again()
  @written = if @saved.has_failed { none } else { @raw.value }
}

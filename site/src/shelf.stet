// Keeps the player's progress in the browser, as one text that every tab shares.
//
// That text is the truth, and `so_far` is read from it. A tab also remembers its own latest save,
// with the text that it goes with. It's ignored beside any other, so nothing has to be reset.
import storage
import ./folio { Folio }
import ./progress { Progress }
import ./puzzle { Puzzle }
import ./record { Aid }
import ./salvage { Puzzles, Reading }
import ./sheet { Sheet }
import ./today

const storage_key = "one-golden-initial"

live text = storage.slot(storage_key, "", from_text: as_it_is)
live set_aside = storage.slot("{storage_key}.unread", "", from_text: as_it_is)

fn as_it_is(stored: Str) -> Text? { stored }

// The book's, and those of any other pages that this tab has opened or had to check a win on.
var puzzles = salvage.book_puzzles

live reading = salvage.read(@text.found, @set_aside.value, @puzzles)

// This changes whenever `reading` might, since puzzles are only ever added.
live basis = Basis { text: @text.value, set_aside: @set_aside.value, puzzles: @puzzles.size }

data Basis { text: Text, set_aside: Text, puzzles: Size }

type Save = written(Progress, Basis) | failed(Progress, over: Text)

var latest_save: Save? = none

live current: Reading = match @latest_save {
  // Reading a long text back would slow every move.
  some(:written(progress, basis)) if basis == @basis => Reading { progress, is_damaged: false }

  // Once the text has changed, saving this would erase what has been saved since.
  some(:failed(progress, over)) if over == @text.value => Reading {
    progress,
    is_damaged: @reading.is_damaged,
  }
  else => @reading
}

pub live so_far = @current.progress
pub live is_damaged = @current.is_damaged

// From now on, saved work or initials that don't fit this page count as damage.
pub fn check_against(page: Folio, puzzle: Puzzle) { @puzzles[page.id()] = puzzle }

// A false win would show in the calendar and the streak before its page was opened.
task watch_wins {
  restart on @so_far

  check_wins()
}

fn check_wins() {
  for page in @so_far.unconfirmed_wins() {
    if not @puzzles.has(page.id()) { check_against(page, page.entry().puzzle) }
  }
}

// A frozen tab misses writes, and mustn't save over them.
pub fn read_again() {
  @writer.read_again()
  @text.read_again()
  @set_aside.read_again()
  check_wins()
}

pub fn save_move(page: Folio, seen: Sheet, sheet: Sheet) {
  change(it => it.save_move(page, seen, sheet, today.read()))
}

pub fn count_help(page: Folio, aid: Aid) { change(it => it.count_help(page, aid)) }

fn change(make_change: fn(edit Progress)) {
  read_again()
  var next = if @is_damaged { salvage.sound_part(@so_far, @puzzles) } else { copy @so_far }
  make_change(edit next)
  if next != @so_far { @latest_save = write(next) }
}

// This slot is only for writing. It first sets aside any text that it can't read, and tells the
// player if storage is full. Its own value is out of date in both cases.
live writer = storage.slot<Progress?>(storage_key, none, from_text: if_intact(_, @puzzles))

fn if_intact(stored: Str, known: Puzzles) -> Progress?? {
  some(some(try salvage.read_intact(stored, known)))
}

fn write(take progress: Progress) -> Save {
  // A slot won't write the value that it last saw, even if damage has replaced that since. So a
  // move that puts back just what the damage took has to give it another value first.
  if @writer.value == progress { @writer.set(@so_far) }

  @writer.set(progress)
  @text.read_again()
  @set_aside.read_again()
  if @writer.has_failed { :failed(progress, @text.value) } else { :written(progress, @basis) }
}

// What the page tests share: opening a page, reading what it shows, and playing it. Lines are
// counted from 1, as the page counts them, and rows from 0, as the code does.
import test_tabs { BrowserTab, css, open_blank_tab, open_tab, wait }
import ./folio { Folio }
import ./solver

// Opening a page.

pub fn open_page(id: Str) -> BrowserTab { open_tab("/?page={id}") }

pub fn open_with(saved: Str, address: Str) -> BrowserTab {
  tab = open_blank_tab()
  store(tab, saved)
  tab.visit(address)
  tab
}

pub fn open_on_phone(id: Str) -> BrowserTab {
  tab = open_blank_tab(browser: "phone")
  tab.add_touch_screen()
  tab.resize(390, 800)
  tab.visit("/?page={id}")
  tab
}

// Its storage.

// This is written out again, so that a change to the game's own key can't go unnoticed.
pub const saved_key = "one-golden-initial"
pub const unread_key = "{saved_key}.unread"

pub fn saved_text(tab: BrowserTab) -> Text { tab.stored(:local, saved_key) else "" }

pub fn unread_text(tab: BrowserTab) -> Text? { tab.stored(:local, unread_key) }

// Writes the saved text as another tab would. A tab that's frozen doesn't hear of it.
pub fn store(tab: BrowserTab, saved: Str, is_heard: Bool = true) {
  tab.store(:local, saved_key, saved, is_heard: is_heard)
}

// What it shows.

pub fn caption(tab: BrowserTab) -> Text { tab.texts(css(".caption")).join("") }

pub fn status(tab: BrowserTab) -> Text { tab.texts(css(".status-line")).join("") }

pub fn endings(tab: BrowserTab) -> Text { tab.texts(css(".ending")).join(" ") }

pub fn row_of(tab: BrowserTab, ending: Str) -> Int {
  tab.texts(css(".ending")).find(ending) else panic("the page has no such line")
}

// The initial that each line is shown with, and a dot for a bare one, as in "TTT....".
pub fn initials(tab: BrowserTab) -> Text {
  words = tab.texts(css(".aside"))
  words.map(word => if word.is_empty() { "." } else { word[..1].upper_ascii() }).join("")
}

pub fn is_gilded(tab: BrowserTab, letter: Str) -> Bool {
  tab.count(css(".parchment .gilded[data-letter={letter}]")) == 1
}

pub fn verdict(tab: BrowserTab) -> Text { tab.texts(css(".result")).join("") }

pub fn has_seal(tab: BrowserTab) -> Bool { tab.count(css(".colophon .seal")) == 1 }

pub fn streak_shown(tab: BrowserTab, within: Str = ".colophon") -> Text {
  tab.texts(css("{within} .streak")).join("")
}

// Moves by the mouse.

pub fn tap_line(tab: BrowserTab, ending: Str) { tab.click(css(".ending", text: ending)) }

pub fn swap(tab: BrowserTab, one: Str, other: Str) {
  tap_line(tab, one)
  tap_line(tab, other)
}

pub fn paint(tab: BrowserTab, letter: Str, first_line: Int, last_line: Int) {
  tab.click("Margin of line {first_line}")
  if last_line != first_line { tab.click("Margin of line {last_line}") }
  tab.click(letter)
}

// Taps by the keyboard. A click on a row needs Chromium, which is much slower.

pub fn enter_line(tab: BrowserTab, row: Int) { tab.press_in(css("#line-{row}"), "enter") }

pub fn enter_margin(tab: BrowserTab, row: Int) { tab.press_in(css("#margin-{row}"), "enter") }

// Winning with hints.

// The one tap that a hint asks for.
pub type HintedTap = scrape | choose(letter: Text) | swap(from_row: Int, to_row: Int)

pub fn read_hint(tab: BrowserTab) -> HintedTap {
  match status(tab).replace(".", "").words().list() {
    ["Try", "swapping", one, "with", other] => :swap(row_of(tab, one), row_of(tab, other))
    ["Try", letter, "beside", ..] | ["The", letter, "should", ..] => :choose(letter.lower_ascii())
    ["The", "page", "can't", ..] | ["These", "initials", "can't", ..] => :scrape
    else => panic("the status line has no hint")
  }
}

pub fn follow_hint(tab: BrowserTab) {
  match read_hint(tab) {
    :scrape => tab.press("backspace")
    :choose(letter) => tab.press(letter)
    :swap(_, row) => enter_line(tab, row)
  }
}

pub fn win_by_hints(tab: BrowserTab) {
  while tab.is_enabled("Hint") {
    tab.press("?")
    follow_hint(tab)
  }
}

// Winning with no help. The page has to start with a bare margin.

pub fn solve(tab: BrowserTab, id: Str) {
  tab.press(solve_but_for_last_letter(tab, id))
  expect status(tab) == "Every line makes a word. The page is finished!"
}

// Plays one of the solver's answers, marks the last initial's rows, and returns its letter.
pub fn solve_but_for_last_letter(tab: BrowserTab, id: Str) -> Text {
  puzzle = Folio.read(id)?.entry().puzzle else panic("that's a page")
  goal = solver.answers(puzzle)[0].played(puzzle) else panic("an answer can be played")
  for row, line in goal.lines {
    from = row_of(tab, line.ending)
    if from != row {
      for it in [from, row] { enter_line(tab, it) }
    }
  }

  wanted = goal.margin.initials()
  for index, initial in wanted {
    enter_margin(tab, initial.span.top)

    // A second tap on the same row would clear its mark.
    if initial.span.height() > 1 { enter_margin(tab, initial.span.bottom) }
    if index < wanted.size - 1 { tab.press(initial.letter.name) }
  }

  wanted[wanted.size - 1].letter.name
}

test "solve wins each page of the book, with no help" with test_tabs {
  set_time_limit(120s)
  id = "{each(1..=folio.book_size)}"
  tab = open_page(id)
  solve(tab, id)
  expect verdict(tab) == "Unaided"
}

// The calendar.

pub fn day(date: Str) -> Text { css(".calendar a[href='?page={date}']") }

pub fn go_to_day(tab: BrowserTab, date: Str) {
  tab.click("Calendar")
  tab.click(day(date))
}

// Opens the calendar, and closes it again.
pub fn streak_in_calendar(tab: BrowserTab) -> Text {
  tab.click("Calendar")
  line = streak_shown(tab, within: ".calendar")
  tab.click("Close")
  line
}

// Wins March 1, 2 and 3 on their own days, and misses March 4. It's then March 5.
pub fn miss_a_day() -> BrowserTab {
  tab = open_page("2027-03-01")
  solve(tab, "2027-03-01")
  wait(24h)
  go_to_day(tab, "2027-03-02")
  win_by_hints(tab)
  wait(24h)
  go_to_day(tab, "2027-03-03")
  solve(tab, "2027-03-03")
  wait(24h)
  expect streak_in_calendar(tab) == "Streak: 3 days. Best: 3 days."
  wait(24h)
  tab
}

// What fits on a phone of 390 by 800, and what comes into view on a shorter one.
import random { Rng }
import test_tabs { BrowserTab, css, wait }
import ./helpers { follow_hint, open_on_phone, read_hint, row_of, solve, status, win_by_hints }

with test_tabs

fn is_on_screen(tab: BrowserTab, selector: Str) -> Bool {
  tab.bounding_boxes(css(selector)).all(box => {
    box.x >= 0.0 and box.x + box.width <= 390.0 and box.y >= 0.0 and box.y + box.height <= 800.0
  })
}

fn shows_lines_and_desk(tab: BrowserTab) -> Bool {
  desk = tab.bounding_box(css(".desk"))
  is_on_screen(tab, ".line, .desk button")
    and tab.bounding_boxes(css(".line")).all(line => line.y + line.height <= desk.y)
}

test "every line shows with the alphabet, and has room for a finger and for its gloss" {
  set_time_limit(120s)

  // The loose leaf has OWER, which takes the most letters.
  tab = open_on_phone(each("15", "14", "12", "10", "long-5", "2027-03-01"))
  expect shows_lines_and_desk(tab) and tab.count(css(".alphabet button")) == 27
  expect tab.bounding_boxes(css(".line")).all(line => line.height >= 24.0)
  tab.click("Gloss")
  expect shows_lines_and_desk(tab) and not tab.overflows_horizontally(css("html, .slip"))

  // A line of the gloss is as high as its letters are.
  slips = tab.bounding_boxes(css(".slip"))
  for row, gloss in tab.bounding_boxes(css(".gloss")) {
    expect 12.0 <= gloss.height <= slips[row].height
  }
}

test "the tools keep to one row, on a wide window and on the smallest phone" {
  tab = test_tabs.open_tab("/?page=15")
  expect tab.texts(css(".tools button")) == ["Undo", "Start over", "Sort", "Hint", "Gloss"]
  for width in [1280, 390, 375, 320] {
    tab.resize(width, 800)
    tools = tab.bounding_boxes(css(".tools button"))
    expect tools.all(tool => tool.y == tools[0].y and tool.x + tool.width <= F64(width))
    expect not tab.overflows_horizontally(css(".desk, .tools button"))
  }
}

test "the lines close up when a wide window is narrowed, and spread out again" {
  tab = test_tabs.open_tab("/?page=15")
  wide = tab.bounding_box(css("#line-13"))
  tab.resize(390, 800)
  expect shows_lines_and_desk(tab)
  tab.resize(1280, 800)
  expect tab.bounding_box(css("#line-13")) == wide
}

test "a won page fits, with the longest kind of result" {
  set_time_limit(120s)
  tab = open_on_phone(each("15", "2027-03-01"))
  tab.click("Gloss")
  win_by_hints(tab)
  expect shows_lines_and_desk(tab) and is_on_screen(tab, ".colophon *")
  expect not tab.overflows_horizontally(css("html, .colophon"))
}

test "the calendar fits, with a day's marks and with a month of six weeks" {
  set_time_limit(120s)
  tab = open_on_phone("2027-03-01")
  solve(tab, "2027-03-01")
  tab.click("See the calendar")
  arrow = tab.bounding_box("Previous month")
  for _ in 0..5 {
    expect is_on_screen(tab, "dialog, .day") and not tab.overflows_horizontally(css("dialog, .day"))
    tab.click("Previous month")
    expect tab.bounding_box("Previous month").y == arrow.y
  }

  expect tab.texts(css(".months h3")) == ["October 2026"]
  for _ in 0..2 { tab.click("Previous month") }
  expect tab.count(css("tbody tr")) == 6 and is_on_screen(tab, "dialog, .day")
}

// How far down the window the rows can be seen.
fn floor_of(tab: BrowserTab, window: (Int, Int)) -> F64 {
  (width, height) = window
  if width < 800 { min(tab.bounding_box(css(".desk")).y, F64(height)) } else { F64(height) }
}

fn rows_shown(tab: BrowserTab, window: (Int, Int) = (390, 664)) -> List<Bool> {
  floor = floor_of(tab, window)
  tab.bounding_boxes(css(".line")).map(line => line.y >= 0.0 and line.y + line.height <= floor)
}

// The desk covers this page's last lines.
fn open_on_short_phone() -> BrowserTab {
  tab = open_on_phone("15")
  tab.resize(390, 664)
  expect rows_shown(tab)[10..].all(shows => not shows)
  tab
}

fn hold_first_line_over_desk(tab: BrowserTab) {
  tab.finger_down(css("#line-0 .grip"), 8.0, 10.0)
  tab.finger_move(css(".desk"), 300.0, 30.0)
}

test "a line that's held over the desk of a short phone scrolls the last one into view" {
  tab = open_on_short_phone()
  hold_first_line_over_desk(tab)
  wait(2s)
  expect tab.texts(css("#line-13 .ending")) == ["IMPLE"] and rows_shown(tab)[13]
}

test "letting go over the desk any sooner never swaps with a line that's still hidden" {
  tab = open_on_short_phone()
  hold_first_line_over_desk(tab)
  wait(each(0ms, 50ms, 100ms, 150ms))
  tab.finger_up()
  expect rows_shown(tab)[row_of(tab, "IELD")]
}

// This uses keys, since a test's tap on the desk would first scroll the page.
test "each hint's rows show above the desk of a short phone" {
  tab = open_on_short_phone()
  for (letter, first, last) in [
    ("H", 1, 3), ("W", 4, 6), ("G", 7, 9), ("A", 10, 11), ("S", 12, 14),
  ] {
    tab.press("?")
    expect status(tab) == "Try {letter} beside lines {first} to {last}."
    expect rows_shown(tab)[first - 1..last].all(shows => shows)
    tab.press(letter.lower_ascii())
  }
}

// The desk covers rows in the first three. It's below them in the fourth, and beside them in the
// last.
const short_windows: List<(Int, Int)> = [
  (390, 664), (320, 568), (600, 520), (700, 390), (1280, 420),
]

fn scroll_at_random(tab: BrowserTab, edit rng: Rng) {
  for distance in [-2000, rng.below(500)] { tab.scroll_by(css("html"), 0.0, F64(distance)) }
}

fn marked_rows(tab: BrowserTab) -> List<Int> {
  rows = List.filled_by(14, row => Int(row))
  rows.filter(row => tab.attribute(css("#margin-{row}"), "aria-pressed") == "true")
}

test "wherever a drag is let go, in any window and however it's scrolled, it ends on a row that shows" {
  set_time_limit(5m)
  window = short_windows[each(0..5)]
  var rng = random.new(window.1), moves = 0
  tab = test_tabs.open_tab("/?page=15")
  tab.resize(window.0, window.1)
  for _ in 0..16 {
    tab.press("escape")
    scroll_at_random(tab, edit rng)
    from = rng.sample(
      List.filled_by(14, row => Int(row)).filter(row => rows_shown(tab, window: window)[row]),
      1,
    ).first() else continue
    (column, ending) = (["line", "margin"][rng.below(2)], tab.texts(css(".ending"))[from])
    tab.point_at(css("#{column}-{from}"), 20.0, 10.0)
    tab.pointer_down()
    y = F64([2, window.1 - 2, rng.below(window.1), rng.below(window.1)][rng.below(4)])
    tab.point_at(css("#{column}-{from}"), 30.0, y - tab.bounding_box(css("#line-{from}")).y)
    wait([0ms, 100ms, 1s][rng.below(3)])
    tab.pointer_up()

    ends = if column == "line" { [row_of(tab, ending)] } else { marked_rows(tab) }
    last = ends.max_by(row => (row - from).abs()) else continue
    if last == from { continue }
    box = tab.bounding_box(css("#line-{last}"))
    expect 0.0 <= box.y + box.height / 2.0 <= floor_of(tab, window)
    moves += 1
  }

  expect moves >= 4
}

test "in any window and however it's scrolled, a hint shows its rows, and scrolls only if it must" {
  set_time_limit(5m)
  window = short_windows[each(0..5)]
  var rng = random.new(window.1)
  tab = test_tabs.open_tab("/?page=15")
  tab.resize(window.0, window.1)
  for key in ["enter", "z"] { tab.press_in(css("#margin-12"), key) }
  while tab.is_enabled("Hint") {
    for _ in 0..2 {
      scroll_at_random(tab, edit rng)
      (shown, page) = (rows_shown(tab, window: window), tab.bounding_box(css(".rows")))
      tab.press("?")
      named = if read_hint(tab) is :swap(from, to) { [from, to] } else { marked_rows(tab) }
      (first, last) = (named[0], named[named.size - 1])
      fit = (floor_of(tab, window) / (page.height / 14.0)).floor().to_int_clamped(0, 14)
      expect rows_shown(tab, window: window)[first..last + 1].count(it => it)
        == min(last + 1 - first, fit)
      if shown[first] and shown[last] { expect tab.bounding_box(css(".rows")) == page }
    }

    follow_hint(tab)
  }
}

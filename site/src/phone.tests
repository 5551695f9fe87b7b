// What fits on a phone of 390 by 800.
import test_tabs { BrowserTab, css }
import ./streak { solve }
import ./visits { win }

with test_tabs

fn open_on_phone(id: Str) -> BrowserTab {
  tab = test_tabs.open_blank_tab()
  tab.add_touch_screen()
  tab.resize(390, 800)
  tab.visit("/?page={id}")
  tab
}

fn is_on_screen(tab: BrowserTab, selector: Str) -> Bool {
  tab.bounding_boxes(css(selector)).all(box => {
    box.x >= 0.0 and box.x + box.width <= 390.0 and box.y >= 0.0 and box.y + box.height <= 800.0
  })
}

fn shows_lines_and_desk(tab: BrowserTab) -> Bool {
  desk = tab.bounding_box(css(".desk"))
  is_on_screen(tab, ".line, .desk button")
    and tab.bounding_boxes(css(".line")).all(line => line.y + line.height <= desk.y)
}

test "every line shows with the alphabet, and has room for a finger and for its gloss" {
  set_time_limit(120s)

  // The loose leaf has OWER, which takes the most letters.
  tab = open_on_phone(each("15", "14", "12", "10", "long-5", "2027-03-01"))
  expect shows_lines_and_desk(tab) and tab.count(css(".alphabet button")) == 27
  expect tab.bounding_boxes(css(".line")).all(line => line.height >= 24.0)
  tab.click("Gloss")
  expect shows_lines_and_desk(tab) and not tab.overflows_horizontally(css("html, .slip"))

  // A line of the gloss is as high as its letters are.
  slips = tab.bounding_boxes(css(".slip"))
  for row, gloss in tab.bounding_boxes(css(".gloss")) {
    expect 12.0 <= gloss.height <= slips[row].height
  }
}

test "the tools keep to one row, on a wide window and on the smallest phone" {
  tab = test_tabs.open_tab("/?page=15")
  expect tab.texts(css(".tools button")) == ["Undo", "Start over", "Sort", "Hint", "Gloss"]
  for width in [1280, 390, 375, 320] {
    tab.resize(width, 800)
    tools = tab.bounding_boxes(css(".tools button"))
    expect tools.all(tool => tool.y == tools[0].y and tool.x + tool.width <= F64(width))
    expect not tab.overflows_horizontally(css(".desk, .tools button"))
  }
}

test "the lines close up when a wide window is narrowed, and spread out again" {
  tab = test_tabs.open_tab("/?page=15")
  wide = tab.bounding_box(css("#line-13"))
  tab.resize(390, 800)
  expect shows_lines_and_desk(tab)
  tab.resize(1280, 800)
  expect tab.bounding_box(css("#line-13")) == wide
}

test "a won page fits, with the longest kind of result" {
  set_time_limit(120s)
  tab = open_on_phone(each("15", "2027-03-01"))
  tab.click("Gloss")
  win(tab)
  expect shows_lines_and_desk(tab) and is_on_screen(tab, ".colophon *")
  expect not tab.overflows_horizontally(css("html, .colophon"))
}

test "the calendar fits, with a day's marks and with a month of six weeks" {
  set_time_limit(120s)
  tab = open_on_phone("2027-03-01")
  _ = solve(tab, "2027-03-01")
  tab.click("See the calendar")
  arrow = tab.bounding_box("Previous month")
  for _ in 0..5 {
    expect is_on_screen(tab, "dialog, .day") and not tab.overflows_horizontally(css("dialog, .day"))
    tab.click("Previous month")
    expect tab.bounding_box("Previous month").y == arrow.y
  }

  expect tab.texts(css(".months h3")) == ["October 2026"]
  for _ in 0..2 { tab.click("Previous month") }
  expect tab.count(css("tbody tr")) == 6 and is_on_screen(tab, "dialog, .day")
}

// The Sort button, as the player gets it.
import test_tabs { css }
import ./helpers {
  endings, has_seal, initials, is_gilded, open_page, paint, status, swap, tap_line, verdict,
}

with test_tabs

test "Sort is one move, and a second press adds no step of Undo" {
  tab = open_page("2")
  tab.click("Sort")
  expect endings(tab) == "EATHER IELD LADE LAME RIDGE ROOM" and status(tab) == "Sorted from A to Z."
  tab.click("Sort")
  expect endings(tab) == "EATHER IELD LADE LAME RIDGE ROOM"
  expect status(tab) == "The lines are already in order."
  tab.click("Undo")
  expect endings(tab) == "ROOM EATHER RIDGE IELD LADE LAME" and tab.is_disabled("Undo")
}

test "Sort goes round a gilded line, and is saved for a reload and for another tab" {
  (tab, other) = (open_page("2"), open_page("2"))
  paint(tab, "B", 3, 3)
  tab.click("Sort")
  expect status(tab) == "Sorted from A to Z." and tab.count(css(".mark")) == 0
  if each(false, true) { tab.reload() }
  for open in [tab, other] {
    expect endings(open) == "EATHER IELD RIDGE LADE LAME ROOM" and initials(open) == "..B..."
    expect is_gilded(open, "B") and open.is_visible("1 leaf of gold left")
  }
}

test "the lines of a gilded group aren't sorted among themselves" {
  tab = open_page("3")
  swap(tab, "REAM", "UILT")
  paint(tab, "Q", 1, 3)
  tab.click("Sort")
  expect endings(tab) == "UILL UILT UEST AWN RAGON REAM" and is_gilded(tab, "Q")
}

test "lines beside outlines are sorted, and a Sort that wins is unaided" {
  tab = open_page("3")
  paint(tab, "D", 1, 3)
  paint(tab, "Q", 4, 6)
  expect not is_gilded(tab, "D") and not is_gilded(tab, "Q")
  tab.click("Sort")
  expect endings(tab) == "AWN RAGON REAM UEST UILL UILT"
  expect status(tab) == "Every line makes a word. The page is finished!"
  expect verdict(tab) == "Unaided" and has_seal(tab) and tab.is_disabled("Sort")
  expect tab.is_focused("Turn the page")
  tab.click("Undo")
  expect endings(tab) == "UILL REAM UEST RAGON UILT AWN" and tab.is_enabled("Sort")
}

test "a hint outlasts a Sort that moves nothing, and isn't counted again" {
  tab = open_page("3")
  tab.click("Sort")
  tab.click("Hint")
  expect status(tab) == "Try D beside lines 1 to 3."
  tab.click("Sort")
  expect status(tab) == "The lines are already in order."
  expect tab.count(css(".margin[aria-pressed=true]")) == 3
  for line in 1..=3 {
    expect tab.attribute("Margin of line {line}", "aria-pressed") == "true"
  }

  tab.click("Hint")
  tab.click("D")
  paint(tab, "Q", 4, 6)
  expect verdict(tab) == "With 1 hint"
}

test "Sort leaves inked lines in their rows, and they needn't be in order" {
  tab = open_page("4")
  tab.click("Sort")
  expect endings(tab) == "ERVE IME ALLOW OAST OOSE OTION URSE"
  tab.click("Sort")
  expect status(tab) == "The lines are already in order."
}

test "Sort puts down a line, and clears a mark or a hint" {
  tab = open_page("3")
  match each(0..3) {
    0 => tap_line(tab, "REAM")
    1 => tab.click("Margin of line 2")
    else => tab.click("Hint")
  }

  expect tab.count(css(".rows [aria-pressed=true]")) > 0
  tab.click("Sort")
  expect tab.count(css(".rows [aria-pressed=true]")) == 0 and status(tab) == "Sorted from A to Z."
}

test "the page with one leaf is still ready for its letter after a Sort" {
  tab = open_page("1")
  tab.click("Sort")
  expect endings(tab) == "LOW RAIN RAVE" and status(tab) == "Sorted from A to Z."
  tab.click("B")
  expect verdict(tab) == "Unaided"
}

test "Sort is reached by Tab, and How to play mentions it" {
  tab = open_page("2")
  swap(tab, "ROOM", "IELD")
  tab.focus("Start over")
  tab.press("tab")
  expect tab.is_focused("Sort")
  tab.press(each("enter", "space"))
  expect status(tab) == "Sorted from A to Z."
  tab.click("How to play")
  expect tab.has_text(css("dialog"), "Sort puts the lines in order from A to Z")
}

test "a line that's sorted into the rows of an earlier swap doesn't slide as that swap did" {
  tab = open_page("2")
  swap(tab, "EATHER", "LADE")
  expect tab.count(css(".line:not([style*='--came-from: 0'])")) == 2
  tab.click("Sort")
  expect tab.count(css(".line:not([style*='--came-from: 0'])")) == 0
}

import test_tabs { css, open_tab }
import ./helpers { endings, initials, is_gilded, open_page, paint, status }

with test_tabs

test "a page can be won with the keyboard alone" {
  tab = open_page("3")
  tab.focus("Margin of line 1")
  for key in ["up", "enter", "down", "down", "enter", "q"] { tab.press(key) }
  for key in ["up", "right", "enter", "down", "down", "down", "enter"] { tab.press(key) }
  expect endings(tab) == "UILL UILT UEST RAGON REAM AWN" and is_gilded(tab, "Q")
  for key in ["left", "up", "enter", "down", "down", "enter", "shift+d"] { tab.press(key) }
  expect status(tab) == "Every line makes a word. The page is finished!"

  tab.press("x")
  expect status(tab) == "Every line makes a word. The page is finished!"
}

test "a letter can be typed before anything has the focus, but not with Ctrl" {
  tab = open_tab("/")
  tab.press("ctrl+b")
  expect not is_gilded(tab, "B")
  tab.press("b")
  expect is_gilded(tab, "B")
}

test "the keys that the help lists do what it says" {
  tab = open_page("3")
  paint(tab, "Q", 1, 1)
  tab.press("backspace")
  expect not is_gilded(tab, "Q")
  tab.press("ctrl+z")
  expect is_gilded(tab, "Q")
  tab.press("?")
  expect status(tab) == "The Q should stand beside just lines 1 to 3."
  tab.press("escape")
  expect tab.count(css(".mark")) == 0
}

test "typing a hinted letter trims its initial to the marked rows" {
  tab = open_page("3")
  paint(tab, "Q", 1, 4)
  tab.press("?")
  tab.press("q")
  expect initials(tab) == "QQQ..." and tab.is_visible("1 leaf of gold left")
}

test "typing in a dialog leaves the page alone" {
  tab = open_tab("/")
  tab.click("How to play")
  expect tab.is_visible("No letter can be an initial twice.")
  tab.press("b")
  tab.click("Close")
  expect status(tab) == "Choose a letter for lines 1 to 3."
}

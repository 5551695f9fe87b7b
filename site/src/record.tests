// Help, as the player gets it.
import test_tabs { BrowserTab, css, open_tab }
import ./app { initials, open_page, paint, status }

with test_tabs

const storage_key = "one-golden-initial"

fn saved(tab: BrowserTab) -> Text { tab.stored(:local, storage_key) else "" }

fn turn_to(tab: BrowserTab, title: Str) {
  tab.click("Contents")
  tab.click(css(".title", text: title))
}

test "help is saved at once, and doesn't make a page begun" {
  tab = open_page("3")
  tab.click("Hint")
  expect saved(tab).contains(`"3":{"page":"3","hints":1,"had_gloss":false}`)
  tab.click("Gloss")
  expect saved(tab).contains(`"3":{"page":"3","hints":1,"had_gloss":true}`)
  expect tab.is_disabled("Start over")
  tab.reload()
  tab.click("Contents")
  expect tab.count(css("a small")) == 0 and tab.count(css(".warning")) == 0
}

test "a hint counts once for as long as it lasts, whether it's asked for by button or key" {
  tab = open_page("4")
  tab.click("Hint")
  tab.press("?")
  tab.press_in(css("#line-1"), "enter")
  expect status(tab) == "IME is already inked, so it can't move."
  tab.click("Hint")
  expect saved(tab).contains(`"hints":1,`)
  for key in ["escape", "?", "t", "?", "ctrl+z", "?"] { tab.press(key) }
  expect saved(tab).contains(`"hints":4,`)
}

test "Gloss goes off when another page is opened, and isn't counted there" {
  tab = open_page("1")
  tab.click("Gloss")
  expect tab.count(css(".gloss")) == 3
  turn_to(tab, "2. Neighbors")
  expect tab.count(css(".gloss")) == 0 and tab.attribute("Gloss", "aria-pressed") == "false"
  expect not saved(tab).contains(`"2"`)
  tab.back()
  expect tab.count(css(".gloss")) == 0
}

test "a tab that slept through another's moves gets a hint for the page as it now is" {
  elsewhere = open_tab("/?page=3", browser: "elsewhere")
  for key in ["?", "q"] { elsewhere.press(key) }
  tab = open_page("3")
  tab.store(:local, storage_key, saved(elsewhere), is_heard: false)
  tab.click("Hint")
  expect initials(tab) == "QQQ..." and status(tab) == "Try D beside lines 4 to 6."
  expect saved(tab).contains(`"hints":2,`)
}

test "help in one tab leaves another's mark and Undo alone" {
  (one, other) = (open_page("3"), open_page("3"))
  paint(one, "Q", 1, 1)
  other.click("Hint")
  other.click("Gloss")
  expect one.count(css(".mark")) == 1 and one.count(css(".gloss")) == 0
  one.click("Undo")
  expect initials(one) == "......" and saved(one).contains(`"hints":1,"had_gloss":true`)
}

test "help is given while storage is full, and is saved by the first move once there's room" {
  tab = open_page("3")
  tab.set_storage_full(true)
  tab.click("Gloss")
  tab.click("Hint")
  expect tab.count(css(".gloss")) == 6 and status(tab) == "Try Q beside lines 1 to 3."
  tab.set_storage_full(false)
  tab.click("Q")
  expect saved(tab).contains(`"hints":1,"had_gloss":true`)
}

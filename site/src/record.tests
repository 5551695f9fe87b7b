// Help and results, as the player gets them.
import test_tabs { BrowserTab, css, open_tab }
import ./helpers {
  enter_line, has_seal, initials, open_page, open_with, paint, saved_text, solve, status, swap,
  tap_line, verdict,
}
import ./samples { old_wins }

with test_tabs

fn is_listed_with_seal(tab: BrowserTab, id: Str) -> Bool {
  tab.click("Contents")
  is_sealed = tab.count(css("a[href='?page={id}'] .seal")) == 1
  tab.click("Close")
  is_sealed
}

fn turn_to(tab: BrowserTab, title: Str) {
  tab.click("Contents")
  tab.click(css(".title", text: title))
}

test "help is saved at once, and doesn't make a page begun" {
  tab = open_page("3")
  tab.click("Hint")
  expect saved_text(tab).contains(`"3":{"page":"3","hints":1,"had_gloss":false}`)
  tab.click("Gloss")
  expect saved_text(tab).contains(`"3":{"page":"3","hints":1,"had_gloss":true}`)
  expect tab.is_disabled("Start over")
  tab.reload()
  tab.click("Contents")
  expect tab.count(css("a small")) == 0 and tab.count(css(".warning")) == 0
}

test "a hint counts once for as long as it lasts, whether it's asked for by button or key" {
  tab = open_page("4")
  tab.click("Hint")
  tab.press("?")
  enter_line(tab, 1)
  expect status(tab) == "IME is already inked, so it can't move."
  tab.click("Hint")
  expect saved_text(tab).contains(`"hints":1,`)
  for key in ["escape", "?", "t", "?", "ctrl+z", "?"] { tab.press(key) }
  expect saved_text(tab).contains(`"hints":4,`)
}

test "Gloss goes off when another page is opened, and isn't counted there" {
  tab = open_page("1")
  tab.click("Gloss")
  expect tab.count(css(".gloss")) == 3
  turn_to(tab, "2. Neighbors")
  expect tab.count(css(".gloss")) == 0 and tab.attribute("Gloss", "aria-pressed") == "false"
  expect not saved_text(tab).contains(`"2"`)
  tab.back()
  expect tab.count(css(".gloss")) == 0
}

test "help is given while storage is full, and is saved by the first move once there's room" {
  tab = open_page("3")
  tab.set_storage_full(true)
  tab.click("Gloss")
  tab.click("Hint")
  expect tab.count(css(".gloss")) == 6 and status(tab) == "Try Q beside lines 1 to 3."
  tab.set_storage_full(false)
  tab.click("Q")
  expect saved_text(tab).contains(`"hints":1,"had_gloss":true`)
}

test "an unaided win earns a seal, and playing again with help doesn't change it" {
  tab = open_page("1")
  tab.click("B")
  expect verdict(tab) == "Unaided" and has_seal(tab) and is_listed_with_seal(tab, "1")
  tab.click("Start over")
  expect is_listed_with_seal(tab, "1") and not is_listed_with_seal(tab, "2")
  tab.click("Hint")
  tab.click("B")
  expect verdict(tab) == "Unaided" and has_seal(tab)
}

test "hints are counted through Start over and a reload" {
  tab = open_page("3")
  tab.click("Hint")
  tab.click("Hint")
  tab.click("Q")
  tab.click("Start over")
  tab.reload()
  for letter in ["Q", "D"] {
    tab.click("Hint")
    tab.click(letter)
  }

  tab.click("Hint")
  tap_line(tab, "UILT")
  expect verdict(tab) == "With 4 hints" and not has_seal(tab) and not is_listed_with_seal(tab, "3")
}

test "the gloss is remembered though it's been turned off, and only on its own page" {
  tab = open_page("1")
  tab.click("Gloss")
  tab.click("Gloss")
  tab.reload()
  tab.click("Hint")
  tab.click("B")
  expect verdict(tab) == "With 1 hint and the gloss"
  tab.click("Gloss")
  tab.click("Turn the page")
  expect tab.attribute("Gloss", "aria-pressed") == "false"
  swap(tab, "ROOM", "IELD")
  paint(tab, "W", 1, 2)
  paint(tab, "B", 3, 6)
  expect verdict(tab) == "Unaided"
}

test "winning again without help doesn't earn a seal" {
  tab = open_page("1")
  tab.click("Gloss")
  tab.click("B")
  expect verdict(tab) == "With the gloss"
  tab.click(each("Undo", "Start over"))
  tab.reload()
  tab.click("G")
  expect verdict(tab) == "With the gloss" and not has_seal(tab)
}

test "a win from before there were results only says that it's finished, however it's won again" {
  tab = open_with(old_wins(["1", "2027-02-28"]), "/?page=1")
  if each(false, true) { tab.click("Hint") }
  tab.click("B")
  expect verdict(tab) == "Finished" and not has_seal(tab) and not is_listed_with_seal(tab, "1")
  expect tab.count(css(".warning")) == 0
}

test "work that was begun before help was counted starts with none" {
  rows = `{"ending":"LOW"},{"ending":"RAIN"},{"ending":"RAVE"}`
  tab = open_with(`{"work":{"1":[` + rows + `]},"winning_initials":{}}`, "/?page=1")
  tab.click("B")
  expect tab.texts(css(".aside")) == ["blow", "brain", "brave"] and verdict(tab) == "Unaided"
}

test "How to play says how a seal and a streak are lost" {
  tab = open_tab("/")
  tab.click("How to play")
  expect tab.has_text(
    css("dialog"),
    "One hint, or one look at the gloss, gives up that page's seal",
  )
  expect tab.has_text(css("dialog"), "A missed day ends the streak.")
}

test "a hint outlasts Ctrl+Z with nothing to undo, and isn't counted again" {
  (id, letter) = each(("1", "b"), ("3", "q"))
  tab = open_page(id)
  for key in ["?", "ctrl+z", "?", letter] { tab.press(key) }
  expect saved_text(tab).contains(`"hints":1,`)
    and initials(tab).starts_with(letter.upper_ascii().repeat(3))
  if id == "1" { expect verdict(tab) == "With 1 hint" }
}

test "a hint outlasts choosing the letter that's already there, and isn't counted again" {
  tab = open_page("3")
  paint(tab, "Z", 1, 2)
  for button in ["Hint", "Z", "Hint", "Scrape away the initial"] { tab.click(button) }
  solve(tab, "3")
  expect verdict(tab) == "With 1 hint"
}

test "a hinted win is saved as just this text" {
  tab = open_page("1")
  for button in ["Hint", "B"] { tab.click(button) }
  expect saved_text(tab)
    == `{"work":{"1":[{"ending":"RAIN","letter":"b"},{"ending":"LOW","letter":"b"},`
      + `{"ending":"RAVE","letter":"b"}]},`
      + `"records":{"1":{"page":"1","hints":1,"had_gloss":false,"won_on":"2027-03-01"}},`
      + `"winning_initials":{"1":["b"]}}`
}

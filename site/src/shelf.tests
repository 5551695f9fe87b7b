import random
import test_tabs { css, open_tab, wait }
import time
import ./folio { Length }
import ./helpers {
  caption, endings, enter_margin, initials, is_gilded, open_page, open_with, paint, saved_text,
  store, swap,
}
import ./samples { old_wins }

with test_tabs

test "work on a page is still there after a reload" {
  tab = open_page("3")
  swap(tab, "REAM", "UILT")
  paint(tab, "Q", 1, 3)
  tab.reload()
  expect endings(tab) == "UILL UILT UEST RAGON REAM AWN" and is_gilded(tab, "Q")
  expect tab.is_visible("1 leaf of gold left")
}

test "winning offers the next page, and the contents show what has been done" {
  tab = open_tab("/")
  expect not tab.is_visible("Turn the page")
  tab.click("G")
  expect tab.is_focused("Turn the page") and tab.is_disabled("Margin of line 1")
  tab.click("Turn the page")
  expect tab.address().ends_with("?page=2") and tab.is_disabled("Undo")
  swap(tab, "ROOM", "IELD")

  tab.click("Contents")
  expect tab.count(css("ol.pages a")) == 15 and tab.is_visible("1 of 15 finished")
  expect tab.attribute(css("a:has(.won)"), "href") == "?page=1"
  expect tab.attribute(css("a .won"), "aria-label") == "finished with G"
  expect tab.texts(css("a:has(small) .title")) == ["2. Neighbors"]
  tab.click(css(".title", text: "4. Already Inked"))
  expect tab.count(css("dialog")) == 0 and endings(tab) == "OTION IME ALLOW ERVE OOSE OAST URSE"
  tab.back()
  expect endings(tab) == "IELD EATHER RIDGE ROOM LADE LAME"
}

test "the book only says that it has ended once every page is won" {
  others = List.filled_by(13, index => "{index + 3}")
  tab = open_page("1")
  store(tab, old_wins(others))
  tab.click("B")
  expect not tab.is_visible("Here ends the book. You have illuminated every page.")
  tab.click("Turn the page")
  swap(tab, "ROOM", "IELD")
  paint(tab, "W", 1, 2)
  paint(tab, "B", 3, 6)
  expect tab.is_visible("Here ends the book. You have illuminated every page.")
  tab.click("Take a loose leaf")
  expect tab.is_visible("A Loose Leaf")
}

test "play goes on while storage is full, and is saved by the first move once there's room" {
  tab = open_page("3")
  paint(tab, "Q", 1, 1)
  tab.set_storage_full(true)
  paint(tab, "Q", 2, 2)
  paint(tab, "Q", 3, 3)
  paint(tab, "D", 4, 4)
  tab.click("Undo")
  expect initials(tab) == "QQQ..."
  expect tab.is_visible("Your changes couldn't be saved on this device.")
  tab.set_storage_full(false)
  paint(tab, "D", 5, 5)
  tab.reload()
  expect initials(tab) == "QQQ.D."
}

test "opening a page writes nothing, even if its saved work can't be resumed" {
  misfit = `{"work":{"3":[{"ending":"RAIN"}]}}`
  tab = open_with(misfit, "/?page=3")
  expect endings(tab) == "UILL REAM UEST RAGON UILT AWN"
  expect saved_text(tab) == misfit
}

test "a won page is still locked after a reload, until Start over" {
  tab = open_page("1")
  tab.click("B")
  tab.reload()
  tab.press("g")
  expect initials(tab) == "BBB"
  tab.click("Start over")
  tab.press("g")
  expect initials(tab) == "GGG"
}

test "a loose leaf that was left half done can be found again from the contents" {
  tab = open_tab("/")
  tab.click("Contents")
  tab.click("Short")
  paint(tab, "B", 1, 1)
  (lines, name) = (endings(tab), caption(tab))
  tab.close()

  later = open_tab("/")
  later.click("Contents")
  later.click(css("a:has(small)"))
  expect endings(later) == lines and initials(later) == "B......."
  expect caption(later) == name
}

test "a daily page that's half done is listed as set aside just when its day is over" {
  tab = open_page("2027-03-01")
  for button in ["Sort", "Contents"] { tab.click(button) }
  expect tab.texts(css("a[href='?page=2027-03-01'] > *")) == ["The Page of the Day", "begun"]
  expect not tab.is_visible("Set aside")
  tab.click("Close")
  wait(24h)
  tab.click("Contents")
  expect tab.texts(css("a[href='?page=2027-03-02'] .title")) == ["The Page of the Day"]
  expect tab.is_visible("Set aside")
  expect tab.texts(css(".pages:last-child a[href='?page=2027-03-01'] > *"))
    == ["2027-03-01", "begun"]
}

test "the contents lead to every page that has unfinished work, whatever kind it is" {
  set_time_limit(120s)
  var rng = random.new(1), pages = List<Folio>()
  for length in Length.all {
    pages.push(:bound(2 + 4 * Int(length) + rng.below(4)))
    pages.push(:daily(time.date(Clock.now() - 24h * (1 + rng.below(1000)))))
    pages.push(:loose(length, u32(rng.below(1_000_000))))
  }

  pages.push(:daily(time.date(Clock.now())))
  tab = open_tab("/")
  for page in pages {
    tab.visit("/?page={page.id()}")
    enter_margin(tab, 0)
    tab.press("x")
  }

  tab.visit("/")
  tab.click("Contents")
  for page in pages {
    expect tab.texts(css("a[href='?page={page.id()}'] small")) == ["begun"]
  }

  expect tab.count(css("a small")) == pages.size
}

test "a page can be played when nothing can be saved, even if storage is damaged too" {
  tab = test_tabs.open_blank_tab()
  if each(false, true) { store(tab, "[1, 2") }
  tab.visit("/?page=3")
  tab.set_storage_full(true)
  paint(tab, "Q", 1, 1)
  paint(tab, "D", 4, 4)
  expect initials(tab) == "Q..D.."
  tab.click("Undo")
  expect initials(tab) == "Q....."
}

import test_tabs { css, open_tab }
import ./app { endings, is_gilded, open_page, paint, swap }

with test_tabs

test "work on a page is still there after a reload" {
  tab = open_page("3")
  swap(tab, "REAM", "UILT")
  paint(tab, "Q", 1, 3)
  tab.reload()
  expect endings(tab) == "UILL UILT UEST RAGON REAM AWN" and is_gilded(tab, "Q")
  expect tab.is_visible("1 of 2 leaves of gold left")
}

test "the site opens at the first unfinished page, and stays there when that's won" {
  tab = open_tab("/")
  tab.click("B")
  expect tab.texts(css(".caption")) == ["Page 1 of 15"]
  tab.reload()
  expect tab.texts(css(".caption")) == ["Page 2 of 15"]
}

test "two tabs on different pages both keep their work" {
  (one, other) = (open_page("3"), open_page("4"))
  paint(one, "Q", 1, 1)
  paint(other, "T", 2, 3)
  paint(one, "D", 4, 4)
  one.reload()
  other.reload()
  expect is_gilded(one, "Q") and is_gilded(one, "D") and is_gilded(other, "T")
}

test "damaged storage and an unknown page both lead to the first page" {
  tab = open_page("nonsense")
  tab.store(:local, "one-golden-initial", "[1, 2")
  tab.reload()
  expect endings(tab) == "RAIN LOW RAVE"
}

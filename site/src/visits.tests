// Which page an address opens, and what the address then says.
import test_tabs { BrowserTab, css }
import ./app { open_page }

with test_tabs

fn caption(tab: BrowserTab) -> Text { tab.texts(css(".caption")).join("") }

fn warnings(tab: BrowserTab) -> List<Text> { tab.texts(css(".warning")) }

test "a broken address says which page it opened instead, until a move is made" {
  tab = open_page(each("long-5.", "16", "2027-02-30"))
  expect caption(tab) == "Page 1 of 15"
  expect warnings(tab) == ["That address names no page, so here is page 1."]
  tab.click("B")
  expect warnings(tab).is_empty()
  tab.visit("/?page=16")
  expect caption(tab) == "Page 2 of 15"
  expect warnings(tab) == ["That address names no page, so here is page 2."]
}

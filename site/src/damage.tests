// What happens when the saved text isn't as the game wrote it.
import test_tabs { BrowserTab, css }
import ./app { initials, is_gilded, paint }

with test_tabs

const storage_key = "one-golden-initial"

fn open_with(saved: Str, address: Str) -> BrowserTab {
  tab = test_tabs.open_blank_tab()
  tab.store(:local, storage_key, saved)
  tab.visit(address)
  tab
}

fn tells_of_damage(tab: BrowserTab) -> Bool { tab.is_visible("Some saved work couldn't be read.") }

fn finished(tab: BrowserTab) -> Text {
  tab.click("Contents")
  count = tab.texts(css("h3 small")).join("")
  tab.click("Close")
  count
}

test "one damaged entry costs no other page, and is mentioned until a move is saved" {
  saved = `{"work":{"3":[{"ending":"UILL","letter":"q"},{"ending":"REAM"},{"ending":"UEST"},`
    + `{"ending":"RAGON"},{"ending":"UILT"},{"ending":"AWN"}],"4":7},`
    + `"winning_initials":{"1":["b"],"2":["w","b"]}}`
  tab = open_with(saved, "/?page=3")
  expect initials(tab) == "Q....." and finished(tab) == "2 of 15 finished"
  expect tells_of_damage(tab) and tab.stored(:local, storage_key) == saved
  paint(tab, "D", 4, 4)
  expect not tells_of_damage(tab) and tab.stored(:local, "{storage_key}.unread") == saved
  tab.reload()
  expect initials(tab) == "Q..D.." and finished(tab) == "2 of 15 finished"
  expect not tells_of_damage(tab)
}

test "text that can't be read at all starts the game afresh, and says so" {
  tab = open_with("[1, 2", "/")
  expect tab.texts(css(".caption")) == ["Page 1 of 15"] and tells_of_damage(tab)
  expect tab.stored(:local, storage_key) == "[1, 2" and tab.stored_keys(:local) == [storage_key]
  tab.click("B")
  tab.reload()
  expect not tells_of_damage(tab) and tab.stored(:local, "{storage_key}.unread") == "[1, 2"
  tab.visit("/?page=1")
  expect is_gilded(tab, "B") and finished(tab) == "1 of 15 finished"
}

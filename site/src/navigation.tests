import random
import test_tabs { BrowserTab, css, open_tab }
import time
import ./helpers { caption, endings, enter_line, is_gilded, open_page, solve, store, win_by_hints }

with test_tabs

fn warnings(tab: BrowserTab) -> List<Text> { tab.texts(css(".warning")) }

test "a broken address says which page it opened instead, until a move is made" {
  tab = open_page(each("long-5.", "16", "2027-02-30"))
  expect caption(tab) == "Page 1 of 15" and tab.address() == "/?page=1"
  expect warnings(tab) == ["That address names no page, so here is page 1."]
  tab.click("B")
  expect warnings(tab).is_empty()
  tab.visit("/?page=16")
  expect caption(tab) == "Page 2 of 15"
  expect warnings(tab) == ["That address names no page, so here is page 2."]
}

test "a link opens the page that was sent with no message, or if it's been mangled, says so" {
  set_time_limit(120s)
  sent = each("7", "2027-01-08", "short-5")
  tab = open_page(sent)
  expect caption(tab) == Folio.read(sent)?.caption() and warnings(tab).is_empty()

  for (before, after) in [
    ("", "."), ("", ")"), ("", "%20"), ("", "%"), ("", "/"), ("(", ""), ("-", ""),
  ] {
    tab.visit("/?page={before}{sent}{after}")
    expect warnings(tab) == ["That address names no page, so here is page 1."]
  }

  tab.visit("/?page=")
  expect caption(tab) == "Page 1 of 15" and warnings(tab).size == 1
}

test "the bare address gets no message, even with a tag that another site has added" {
  expect warnings(open_tab(each("/", "/?from=feed", "/#top"))).is_empty()
}

test "the message outlasts all but a move or a turn of the page, and doesn't come back" {
  tab = open_page("16")
  for key in ["?", "escape", "ctrl+z", "backspace"] { tab.press(key) }
  enter_line(tab, 0)
  expect warnings(tab).size == 1

  if each(true, false) {
    enter_line(tab, 1)
    expect warnings(tab).is_empty()
    tab.press("ctrl+z")
  } else {
    tab.click("Contents")
    tab.click(css(".title", text: "2. Neighbors"))
  }

  expect warnings(tab).is_empty()
}

test "the bare address becomes the page's own, so Back and a friend both get that page" {
  tab = open_tab("/")
  expect tab.address() == "/?page=1" and warnings(tab).is_empty()
  tab.click("B")
  tab.click("Turn the page")
  tab.reload()
  tab.back()
  expect caption(tab) == "Page 1 of 15" and is_gilded(tab, "B")
  tab.visit("/")
  expect caption(tab) == "Page 2 of 15" and tab.address() == "/?page=2"
  expect caption(open_tab(tab.address(), browser: "friend")) == "Page 2 of 15"
}

test "the site opens at the first unfinished page, and stays there when that's won" {
  tab = open_tab("/")
  tab.click("B")
  expect caption(tab) == "Page 1 of 15"
  tab.reload()
  expect caption(tab) == "Page 1 of 15"
  tab.visit("/")
  expect caption(tab) == "Page 2 of 15"
}

test "damaged storage and an unknown page both lead to the first page" {
  tab = open_page("nonsense")
  store(tab, "[1, 2")
  tab.reload()
  expect endings(tab) == "RAIN LOW RAVE"
}

test "a loose leaf's address gives a friend the same page" {
  tab = open_tab("/")
  tab.click("Contents")
  tab.click("Short")
  expect tab.count(css(".ending")) == 8 and tab.is_visible("3 leaves of gold left")
  expect endings(open_tab(tab.address(), browser: "friend")) == endings(tab)
}

test "the page of the day is today's" {
  tab = test_tabs.open_blank_tab()
  tab.set_time_zone("UTC")
  tab.visit("/")
  tab.click("Contents")
  tab.click("The Page of the Day")
  expect caption(tab) == "{time.date(Clock.now())}"
  expect tab.count(css(".ending")) == 11
}

test "however a page was reached, its address gives it to a friend, and Back goes one page" {
  set_time_limit(120s)
  var rng = random.new(each(0..4)), history: List<Int> = [1], at = 0, won = Set<Int>()
  (tab, friend) = (open_tab("/"), test_tabs.open_blank_tab(browser: "friend"))
  for _ in 0..20 {
    var arrival: Int? = none
    match rng.below(7) {
      0 | 1 => {
        tab.visit(["/", "/?page=long-5.", "/?from=feed"][rng.below(3)])
        var first = 1
        while won.has(first) { first += 1 }
        arrival = first
      }
      2 => {
        win_by_hints(tab)
        won.add(history[at])
      }
      3 => if won.has(history[at]) {
        tab.click("Turn the page")
        arrival = history[at] + 1
      }
      4 => tab.reload()
      5 => if at > 0 {
        tab.back()
        at -= 1
      }
      else => if at + 1 < history.size {
        tab.forward()
        at += 1
      }
    }

    if arrival is some(number) {
      at += 1
      history.truncate(at)
      history.push(number)
    }

    friend.visit(tab.address())
    expect caption(tab) == "Page {history[at]} of 15" and caption(friend) == caption(tab)
  }
}

test "if just the last page is won, it turns to the first" {
  tab = open_page("15")
  solve(tab, "15")
  tab.click("Turn the page")
  expect caption(tab) == "Page 1 of 15" and tab.address() == "/?page=1"
}

test "a won loose leaf offers one just as long, and a won daily page a middling one" {
  (id, length, lines) = each(("long-5", "long", 13), ("2027-03-01", "middling", 10))
  tab = open_page(id)
  solve(tab, id)
  tab.click("Take a loose leaf")
  expect tab.address().starts_with("/?page={length}-") and tab.count(css(".ending")) == lines
}

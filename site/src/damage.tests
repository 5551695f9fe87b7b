// What happens when the saved text isn't as the game wrote it.
import random { Rng }
import test_tabs { BrowserTab, css, wait }
import ./folio { Folio }
import ./helpers {
  caption, enter_line, enter_margin, has_seal, initials, is_gilded, open_page, open_with, paint,
  saved_key, saved_text, solve, store, streak_shown, unread_key, unread_text, verdict, win_by_hints,
}
import ./samples { Kept, intact_text, kept_pages, old_wins, record_entries, text_with_records }
import ./scraps
import ./solver

with test_tabs

fn tells_of_damage(tab: BrowserTab) -> Bool { tab.is_visible("Some saved work couldn't be read.") }

fn finished(tab: BrowserTab) -> Text {
  tab.click("Contents")
  count = tab.texts(css("h3 small")).join("")
  tab.click("Close")
  count
}

test "one damaged entry costs no other page, and is mentioned until a move is saved" {
  saved = `{"work":{"3":[{"ending":"UILL","letter":"q"},{"ending":"REAM"},{"ending":"UEST"},`
    + `{"ending":"RAGON"},{"ending":"UILT"},{"ending":"AWN"}],"4":7},`
    + `"winning_initials":{"1":["b"],"2":["w","b"]}}`
  tab = open_with(saved, "/?page=3")
  expect initials(tab) == "Q....." and finished(tab) == "2 of 15 finished"
  expect tells_of_damage(tab) and saved_text(tab) == saved
  paint(tab, "D", 4, 4)
  expect not tells_of_damage(tab) and unread_text(tab) == saved
  tab.reload()
  expect initials(tab) == "Q..D.." and finished(tab) == "2 of 15 finished"
  expect not tells_of_damage(tab)
}

test "text that can't be read at all starts the game afresh, and says so" {
  tab = open_with("[1, 2", "/")
  expect caption(tab) == "Page 1 of 15" and tells_of_damage(tab)
  expect saved_text(tab) == "[1, 2" and tab.stored_keys(:local) == [saved_key]
  tab.click("B")
  tab.reload()
  expect not tells_of_damage(tab) and unread_text(tab) == "[1, 2"
  tab.visit("/?page=1")
  expect is_gilded(tab, "B") and finished(tab) == "1 of 15 finished"
}

test "a second damaged text is set aside under a number, and the first stays just where it was" {
  tab = open_with("[1, 2", "/?page=1")
  tab.click("T")
  store(tab, "[3, 4")
  tab.reload()
  tab.click("D")
  expect unread_text(tab) == "[1, 2" and tab.stored(:local, "{unread_key}.2") == "[3, 4"
}

fn expect_work(tab: BrowserTab, page: Kept) {
  tab.visit("/?page={page.id}")
  words = page.words.words().list()
  expect tab.texts(css(".ending")) == words.map(word => Text(word[1..]))
  expect initials(tab) == words.map(word => word[..1].upper_ascii()).join("")
}

// The contents only show the wins of the book's pages.
fn expect_win(tab: BrowserTab, page: Kept) {
  if page.winners.is_empty() or page.id.to_int() is none { return }
  tab.click("Contents")
  expect tab.attribute(css("a[href='?page={page.id}'] .won"), "aria-label")
    == "finished with {page.winners.join(", ").upper_ascii()}"
  tab.click("Close")
}

test "all that the game has saved opens as it was, with no message" {
  tab = open_with(intact_text(), "/")
  for page in kept_pages {
    expect_work(tab, page)
    expect_win(tab, page)
    expect not tells_of_damage(tab)
  }
}

// Some of these leave the whole text as JSON, and some don't.
fn spoil(entry: Str, edit rng: Rng) -> Text {
  (name, _) = entry.cut(':')
  at = 1 + rng.below(entry.size - 2)
  junk = ["7", "null", "[]", "\{}", `"b"`, "[7]", `["bb"]`, `[{"ending":"ZZZ"}]`, "[[[", `"\ud800"`]
  match rng.below(4) {
    0 => "{name}:{junk[rng.below(junk.size)]}"
    1 => entry[..at]
    2 => entry[at..].replace(":", "")
    else => entry[..at] + [`"`, "[", "]", "\\", "#"][rng.below(5)] + entry[at..]
  }
}

test "whatever befalls one page's work or win, all else is kept and the player is told once" {
  set_time_limit(5m)
  var rng = random.new(each(0..12))
  victim = kept_pages[rng.below(kept_pages.size)]
  is_win_spoiled = not victim.winners.is_empty() and rng.chance(0.4)
  entry = if is_win_spoiled { victim.win_entry() } else { victim.work_entry() }
  saved = intact_text().replace(entry, spoil(entry, edit rng))

  tab = open_with(saved, "/?page={victim.id}")
  expect tells_of_damage(tab)
  tab.click("Contents")
  tab.click(css(".title", text: "2. Neighbors"))
  expect tells_of_damage(tab) and saved_text(tab) == saved
  enter_margin(tab, 0)
  tab.press("w")
  expect not tells_of_damage(tab) and unread_text(tab) == saved

  for page in kept_pages {
    if page != victim or is_win_spoiled { expect_work(tab, page) }
    if page != victim or not is_win_spoiled { expect_win(tab, page) }
  }

  tab.visit("/?page={victim.id}")
  expect not tells_of_damage(tab)
}

test "a tab that missed a write salvages from the newest text" {
  tab = open_with("[1, 2", "/?page=2")
  store(tab, intact_text() + "#", is_heard: false)
  paint(tab, "W", 1, 1)
  for page in kept_pages[..2] { expect_work(tab, page) }
}

test "a move in one tab ends the message in the others, but not one that couldn't be saved" {
  one = open_with(intact_text() + "#", "/?page=2")
  other = test_tabs.open_tab("/?page=3")
  one.set_storage_full(true)
  paint(one, "W", 1, 1)
  expect tells_of_damage(one) and tells_of_damage(other)
  one.set_storage_full(false)
  paint(one, "W", 2, 2)
  expect not tells_of_damage(one) and not tells_of_damage(other)
  expect initials(one) == "WW...." and initials(other) == "QQ...."
}

test "work that doesn't fit a loose leaf is set aside once that leaf has been opened" {
  saved = intact_text().replace("ISDOM", "AIN")
  tab = open_with(saved, "/?page=short-5")
  expect initials(tab) == "........" and tells_of_damage(tab)
  tab.click("Contents")
  tab.click(css(".title", text: "2. Neighbors"))
  expect tells_of_damage(tab)
  paint(tab, "W", 1, 1)
  tab.back()
  expect not tells_of_damage(tab) and unread_text(tab) == saved
}

test "a move that leaves nothing to keep still replaces the damaged text" {
  saved = `{"work":{` + kept_pages[1].work_entry() + `,"4":7}}`
  tab = open_with(saved, "/?page=3")
  tab.click("Start over")
  tab.reload()
  expect initials(tab) == "......" and not tells_of_damage(tab)
  expect unread_text(tab) == saved
}

test "a result that can't be read is set aside, and leaves its page just finished for good" {
  set_time_limit(120s)
  var rng = random.new(each(0..6))
  saved = text_with_records().replace(record_entries[0], spoil(record_entries[0], edit rng))
  tab = open_with(saved, "/?page=1")
  expect tells_of_damage(tab) and verdict(tab) == "Finished" and not has_seal(tab)
  for button in ["Start over", "G"] { tab.click(button) }
  expect not tells_of_damage(tab) and unread_text(tab) == saved
  expect verdict(tab) == "Finished"
  tab.visit("/?page=4")
  expect verdict(tab) == "With 1 hint and the gloss" and not tells_of_damage(tab)
}

test "help that's saved over damaged text sets it aside, and adds to the help that could be read" {
  saved = text_with_records().replace(`"had_gloss":true}`, `"had_gloss":7}`)
  tab = open_with(saved, "/?page=3")
  expect tells_of_damage(tab)
  tab.click("Hint")
  expect not tells_of_damage(tab) and unread_text(tab) == saved
  expect saved_text(tab).contains(`"page":"3","hints":3,`)
}

test "a result outlasts damage to the initials that won it" {
  tab = open_with(text_with_records().replace(`"1":["b"]`, `"1":7`), "/?page=1")
  expect tells_of_damage(tab) and finished(tab) == "2 of 15 finished"
  for button in ["Start over", "Hint", "B"] { tab.click(button) }
  expect verdict(tab) == "Unaided" and has_seal(tab)
}

test "a move in a tab that still runs the game from before results takes no help or result back" {
  is_heard = each(true, false)
  tab = open_with(text_with_records(), "/?page=1")

  // This is what that game does with a text that has names it doesn't know.
  tab.store(:local, unread_key, text_with_records(), is_heard: is_heard)
  store(tab, intact_text(), is_heard: is_heard)
  expect verdict(tab) == "Unaided" and not tells_of_damage(tab)
  tab.click("Start over")
  expect record_entries.all(entry => saved_text(tab).contains(entry))
}

test "help that can't be saved yet is kept beside an old text and one that was set aside" {
  tab = open_with(`{"work":{},"winning_initials":{}}`, "/?page=1")
  tab.store(:local, unread_key, "[1, 2")
  tab.set_storage_full(true)
  for button in ["Hint", "B"] { tab.click(button) }
  expect verdict(tab) == "With 1 hint"
}

fn spoil_saved(tab: BrowserTab, sound: Str, spoiled: Str, is_heard: Bool = true) {
  saved = saved_text(tab)
  expect saved.contains(sound)
  store(tab, saved.replace(sound, spoiled), is_heard: is_heard)
}

fn expect_today_won_unaided(tab: BrowserTab) {
  tab.visit("/?page=2027-03-01")
  expect verdict(tab) == "Unaided" and streak_shown(tab) == "Streak: 1 day. Best: 1 day."
}

test "a move in a tab that was left open on a damaged page keeps the wins and help since" {
  set_time_limit(120s)
  first = open_page("1")
  first.click("B")
  first.visit("/?page=short-1")
  first.click("Sort")
  first.visit("/?page=1")
  spoil_saved(first, `"HEAT"`, `"XEAT"`)
  second = open_page("short-1")
  expect tells_of_damage(second)

  first.visit("/?page=2027-03-01")
  solve(first, "2027-03-01")
  first.visit("/?page=3")
  first.click("Hint")
  for row in [0, 1] { enter_line(second, row) }
  expect second.is_enabled("Undo") and not tells_of_damage(second)

  expect_today_won_unaided(first)
  first.visit("/?page=3")
  solve(first, "3")
  expect verdict(first) == "With 1 hint"
}

// Back brings a page out of the browser's cache as it was, having heard of no write meanwhile.
test "nor does a move after Back lose the win that was saved just before the damage" {
  set_time_limit(120s)
  (tab, ahead) = (open_page("1"), test_tabs.open_blank_tab(browser: "ahead"))
  tab.click("B")
  tab.visit("/?page=4")
  tab.click("Sort")
  tab.visit("/?page=2")

  store(ahead, saved_text(tab))
  ahead.visit("/?page=2027-03-01")
  solve(ahead, "2027-03-01")
  spoil_saved(ahead, `"OTION"`, `"XTION"`)
  store(tab, saved_text(ahead), is_heard: each(false, true))

  tab.click("Sort")
  expect_today_won_unaided(tab)
}

// What the saved text has for each page but these, as it's written.
fn entries_except(tab: BrowserTab, ids: [Text]) -> List<Text> {
  text = saved_text(tab)
  entries = scraps.lists(text) + scraps.objects(text).filter(it => it.value.contains(`"page"`))
  entries.filter(it => not ids.has(it.id)).map(it => "{it.id}:{it.value}").sorted()
}

fn play_at_random(tab: BrowserTab, edit rng: Rng) {
  match rng.below(5) {
    0 | 1 => if tab.is_enabled("Sort") { tab.click("Sort") }
    2 => if tab.is_enabled("Start over") { tab.click("Start over") }
    3 => for key in ["escape", "?"] { tab.press(key) }
    else => win_by_hints(tab)
  }
}

test "whatever a tab has read, missed or failed to save, it changes no other sound page's entries" {
  set_time_limit(5m)
  var rng = random.new(each(0..8)), spoiled = List<Text>()
  ids: List<Text> = ["1", "3", "4", "short-1"]
  tabs = ids.map(id => open_page(id))
  away = test_tabs.open_blank_tab(browser: "away")
  for _ in 0..30 {
    number = rng.below(ids.size)
    (tab, id) = (tabs[number], ids[number])
    before = entries_except(tab, spoiled + [id])
    match rng.below(8) {
      0 | 1 => {
        work = "\"{id}\":[\{\"ending\":\""
        if saved_text(tab).contains(work) {
          spoil_saved(tab, work, work + ["X", `"`][rng.below(2)], is_heard: rng.chance(0.5))
          spoiled.push(id)
        }
      }
      2 => {
        away.store(:local, saved_key, tab.stored(:local, saved_key))
        away.visit("/?page={id}")
        play_at_random(away, edit rng)
        tab.store(:local, saved_key, away.stored(:local, saved_key), is_heard: false)
      }
      3 => {
        tab.set_storage_full(true)
        play_at_random(tab, edit rng)
        tab.set_storage_full(false)
      }
      4 => tab.reload()
      else => play_at_random(tab, edit rng)
    }

    expect entries_except(tab, spoiled + [id]) == before
    spoiled.retain(it => is_work_spoiled(tab, it))
  }
}

fn is_work_spoiled(tab: BrowserTab, id: Str) -> Bool {
  text = saved_text(tab)
  ["X", `"`].any(mark => text.contains("\"{id}\":[\{\"ending\":\"{mark}"))
}

test "a move that puts back just what the damage took is saved" {
  tab = open_page("4")
  tab.click("Sort")
  sound = saved_text(tab)
  spoil_saved(tab, `"OTION"`, `"XTION"`)
  expect tells_of_damage(tab) and tab.is_disabled("Start over")
  tab.click("Sort")
  expect not tells_of_damage(tab) and saved_text(tab) == sound
  expect unread_text(tab)?.contains(`"XTION"`) == true
}

test "a day's initials under the next day's date are damage, and cost neither day its result" {
  set_time_limit(120s)
  tab = test_tabs.open_blank_tab()
  for date in ["2027-03-01", "2027-03-02"] {
    tab.visit("/?page={date}")
    solve(tab, date)
    wait(24h)
  }

  spoil_saved(tab, `"2027-03-02":["`, `"2027-03-03":["`)
  tab.visit(each("/?page=2027-03-03", "/?page=1"))
  expect tells_of_damage(tab)
  tab.click("Calendar")
  expect streak_shown(tab, within: ".calendar") == "Streak: 2 days. Best: 2 days."
  tab.click("March 3, untouched")
  solve(tab, "2027-03-03")
  expect verdict(tab) == "Unaided" and streak_shown(tab) == "Streak: 3 days. Best: 3 days."
  tab.visit("/?page=2027-03-02")
  expect verdict(tab) == "Unaided" and not tells_of_damage(tab)
}

test "so are one page's initials under another's number" {
  tab = open_page("1")
  tab.click("B")
  spoil_saved(tab, `"1":["b"]`, `"3":["b"]`)
  tab.visit("/?page=3")
  expect tells_of_damage(tab) and finished(tab) == "1 of 15 finished"
  solve(tab, "3")
  expect verdict(tab) == "Unaided" and finished(tab) == "2 of 15 finished"
}

test "a move in a tab that hadn't heard of a false win sets it aside" {
  tab = open_page("2")
  false_win = old_wins(["2027-02-28"]).replace("2027-02-28", "2027-03-01")
  store(tab, false_win, is_heard: false)
  tab.click("Sort")
  expect unread_text(tab) == false_win
  tab.click("Calendar")
  tab.click("March 1, untouched")
  solve(tab, "2027-03-01")
  expect verdict(tab) == "Unaided" and not tells_of_damage(tab)
}

test "a false win that came with its finished work is found when its page is opened" {
  leaf = kept_pages[3]
  saved = `{"work":{` + leaf.work_entry() + `},"winning_initials":{` + leaf.win_entry() + "}}"
  tab = open_with(saved.replace(leaf.id, "2027-03-01"), "/?page=2")
  if each(false, true) { tab.click("Sort") }
  tab.click("Calendar")
  tab.click(css("a[href='?page=2027-03-01']"))
  expect tells_of_damage(tab)
  solve(tab, "2027-03-01")
  expect verdict(tab) == "Unaided"
}

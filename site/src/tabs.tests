// One page that's open in several tabs is one piece of work. Tabs that meet damaged text are in
// damage.tests.
import random { Rng }
import test_tabs { BrowserTab, css, open_tab }
import ./helpers {
  endings, enter_line, has_seal, initials, is_gilded, open_page, paint, saved_text, status, store,
  swap, verdict, win_by_hints,
}
import ./letters { Letter }
import ./margin { sketch }
import ./span { Span }

with test_tabs

test "two tabs on different pages both keep their work" {
  (one, other) = (open_page("3"), open_page("4"))
  paint(one, "Q", 1, 1)
  paint(other, "T", 2, 3)
  paint(one, "D", 4, 4)
  one.reload()
  other.reload()
  expect is_gilded(one, "Q") and is_gilded(one, "D") and is_gilded(other, "T")
}

test "a move in a tab that was left open keeps the work that was done in another" {
  (left_open, other) = (open_page("3"), open_page("3"))
  swap(other, "REAM", "UILT")
  paint(other, "Q", 1, 3)
  paint(left_open, "D", 4, 4)
  other.reload()
  expect endings(other) == "UILL UILT UEST RAGON REAM AWN" and initials(other) == "QQQD.."
}

test "a tab that slept through another's moves catches up, and doesn't save over them" {
  elsewhere = open_tab("/?page=3", browser: "elsewhere")
  paint(elsewhere, "Q", 1, 3)
  work = saved_text(elsewhere)
  tab = open_page("3")
  store(tab, work, is_heard: false)
  paint(tab, "D", 4, 4)
  expect initials(tab) == "QQQ..." and tab.is_disabled("Undo")
  expect saved_text(tab) == work
}

test "a move on one page leaves Undo alone in a tab that's on another" {
  (one, other) = (open_page("3"), open_page("4"))
  paint(one, "Q", 1, 1)
  paint(other, "T", 2, 3)
  one.click("Undo")
  expect initials(one) == "......" and initials(other) == ".TT...."
}

test "a tab that once couldn't save doesn't erase what another has saved since" {
  (one, other) = (open_page("3"), open_page("1"))
  one.set_storage_full(true)
  one.click("Sort")
  one.set_storage_full(false)
  other.click("B")
  paint(one, "D", 1, 1)
  for tab in [one, other] { tab.reload() }
  expect initials(one) == "D....." and initials(other) == "BBB"
}

test "a tab that slept through another's moves gets a hint for the page as it now is" {
  elsewhere = open_tab("/?page=3", browser: "elsewhere")
  for key in ["?", "q"] { elsewhere.press(key) }
  tab = open_page("3")
  store(tab, saved_text(elsewhere), is_heard: false)
  tab.click("Hint")
  expect initials(tab) == "QQQ..." and status(tab) == "Try D beside lines 4 to 6."
  expect saved_text(tab).contains(`"hints":2,`)
}

test "help in one tab leaves another's mark and Undo alone" {
  (one, other) = (open_page("3"), open_page("3"))
  paint(one, "Q", 1, 1)
  other.click("Hint")
  other.click("Gloss")
  expect one.count(css(".mark")) == 1 and one.count(css(".gloss")) == 0
  one.click("Undo")
  expect initials(one) == "......" and saved_text(one).contains(`"hints":1,"had_gloss":true`)
}

test "a hint in one tab counts toward a win in another" {
  (one, other) = (open_page("1"), open_page("1"))
  one.click("Hint")
  other.click("B")
  expect verdict(one) == "With 1 hint" and verdict(other) == "With 1 hint"
}

test "a tab that slept through another's help or win takes neither back" {
  elsewhere = open_tab("/?page=1", browser: "elsewhere")
  elsewhere.click("Hint")
  if each(false, true) {
    for button in ["B", "Start over"] { elsewhere.click(button) }
  }

  tab = open_page("1")
  store(tab, saved_text(elsewhere), is_heard: false)
  tab.click("G")
  expect verdict(tab) == "With 1 hint"
}

test "a winning move that's dropped, because the tab had missed a move, fixes no result" {
  elsewhere = open_tab("/?page=1", browser: "elsewhere")
  elsewhere.click("T")
  tab = open_page("1")
  store(tab, saved_text(elsewhere), is_heard: false)
  tab.click("B")
  expect initials(tab) == "TTT"
  win_by_hints(tab)
  expect verdict(tab) == "With 2 hints"
}

type Step = swap(Size, Size) | paint(Letter, Size) | undo | start_over | reload

fn random_step(rows: Size, edit rng: Rng) -> Step {
  match rng.below(10) {
    0..=2 => :swap(rng.below(rows), rng.below(rows))
    3..=5 => :paint(Letter.all[rng.below(3)], rng.below(rows))
    6 | 7 => :undo
    8 => :start_over
    else => :reload
  }
}

fn shows(tab: BrowserTab, sheet: Sheet) -> Bool {
  endings(tab) == sheet.lines.map(line => line.ending).join(" ")
    and initials(tab) == sketch(sheet.margin)
}

test "every tab shows the moves of all of them, and can only undo its own latest ones" {
  set_time_limit(120s)
  var rng = random.new(each(0..4)), number = 0
  tabs = List.filled_by(3, _ => open_page("3"))
  var sheet = Sheet(Folio.bound(3).entry().puzzle), last_mover = 0, undoable = List<Sheet>()
  for _ in 0..40 {
    if rng.chance(0.4) { number = rng.below(tabs.size) }
    step = random_step(sheet.lines.size, edit rng)
    tab = tabs[number]
    before = copy sheet
    tab.press("escape")
    match step {
      :swap(one, other) => {
        for row in [one, other] { enter_line(tab, row) }
        sheet.swap(one, other)
      }
      :paint(letter, row) => {
        enter_line(tab, row)
        tab.click(letter.capital())
        _ = sheet.paint(letter, Span.at(row)) catch _ {}
      }
      :undo => {
        tab.press("ctrl+z")
        if number == last_mover and undoable.pop() is some(earlier) { sheet = earlier }
      }
      :start_over => {
        if tab.is_enabled("Start over") { tab.click("Start over") }
        sheet = Sheet(sheet.puzzle)
      }
      :reload => {
        tab.reload()
        if number == last_mover { undoable.clear() }
      }
    }

    if step is not :undo and sheet != before {
      if number != last_mover { undoable.clear() }
      last_mover = number
      undoable.push(before)
    }

    for open in tabs { expect shows(open, sheet) }
  }

  expect shows(open_page("3"), sheet)
}

test "whatever three tabs do, a result is all the help that any of them had before the first win" {
  set_time_limit(120s)
  var rng = random.new(each(0..6)), hints = 0, had_gloss = false, fixed: Text? = none
  var letter = "", undoable = List<Text>(), last_mover = 0, has_hint = [false, false, false]
  tabs = List.filled_by(3, _ => open_page("1"))
  for step in 0..40 {
    number = rng.below(tabs.size)
    tab = tabs[number]
    (before, is_won) = (copy letter, letter == "b")
    match rng.below(12) {
      0..=3 => {
        tab.press("?")
        if not is_won and not has_hint[number] { hints += 1 }
        has_hint[number] = not is_won
      }
      4 => if rng.chance(0.3) {
        tab.click("Gloss")
        had_gloss = true
      }
      5 | 6 => {
        tab.press("ctrl+z")
        if number == last_mover and undoable.pop() is some(earlier) { letter = earlier }
        if letter != before { has_hint.fill(false) }
        continue
      }
      7 => {
        tab.reload()
        has_hint[number] = false
        if number == last_mover { undoable.clear() }
      }
      8 | 9 => {
        if tab.is_enabled("Start over") { tab.click("Start over") }
        letter = ""
      }
      else => if not is_won {
        letter = if step > 15 { "b" } else { "x" }
        tab.press(letter)
      }
    }

    if letter != before {
      if number != last_mover { undoable.clear() }
      last_mover = number
      undoable.push(before)
      has_hint.fill(false)
    }

    if letter != "b" { continue }

    var help = List<Text>()
    if hints > 0 {
      help.push(if hints == 1 { "1 hint" } else { "{hints} hints" })
    }

    if had_gloss { help.push("the gloss") }
    expected = fixed else (if help.is_empty() { "Unaided" } else { "With {help.join(" and ")}" })
    for open in tabs {
      expect verdict(open) == expected and has_seal(open) == (expected == "Unaided")
    }

    fixed = expected
  }

  expect fixed is not none
}

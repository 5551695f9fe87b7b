import random
import test_tabs { BrowserTab, css, wait }
import ./helpers {
  endings, enter_line, initials, is_gilded, open_on_phone, open_page, paint, status, swap, verdict,
}

with test_tabs

fn line(number: Int) -> Text { css(".rows li:nth-child({number}) .line") }

fn hold_over(tab: BrowserTab, from: Str, to: Str) {
  tab.point_at(from, 20.0, 20.0)
  tab.pointer_down()
  tab.point_at(from, 30.0, 25.0)
  tab.point_at(to, 20.0, 20.0)
}

fn drag(tab: BrowserTab, from: Str, to: Str) {
  hold_over(tab, from, to)
  tab.pointer_up()
}

test "a line that's dragged onto another changes places with it, unless that one is inked" {
  tab = open_page("4")
  drag(tab, line(1), line(6))
  expect endings(tab) == "OAST IME ALLOW ERVE OOSE OTION URSE"
  expect tab.count(css("[aria-pressed=true]")) == 0
  drag(tab, line(4), line(3))
  expect status(tab) == "ALLOW is already inked, so it can't move."
  drag(tab, line(2), line(5))
  expect endings(tab) == "OAST IME ALLOW ERVE OOSE OTION URSE"
}

test "Escape calls off a drag" {
  tab = open_page("4")
  hold_over(tab, line(1), line(6))
  expect tab.count(css(".held")) == 1
  tab.press("escape")
  tab.pointer_up()
  expect endings(tab) == "OTION IME ALLOW ERVE OOSE OAST URSE" and tab.count(css(".held")) == 0
}

test "a drag along the margin marks rows, and then resizes their initial" {
  tab = open_page("4")
  drag(tab, "Margin of line 4", "Margin of line 2")
  expect status(tab) == "Choose a letter for lines 2 to 4."
  tab.click("T")
  expect not is_gilded(tab, "T")
  drag(tab, "Margin of line 4", "Margin of line 3")
  expect is_gilded(tab, "T")
  drag(tab, "Margin of line 2", "Margin of line 1")
  expect tab.texts(css(".aside")) == ["totion?", "time", "tallow", "", "", "", ""]
}

test "a drag from a bare row marks an initial that it crosses, and just that one is scraped away" {
  tab = open_page("3")
  paint(tab, "Q", 1, 2)
  paint(tab, "D", 4, 5)
  tab.press("escape")
  drag(tab, "Margin of line 3", "Margin of line 6")
  tab.click("Scrape away the initial")
  expect initials(tab) == "QQ...." and tab.is_visible("1 leaf of gold left")
}

test "an initial is drawn beside just the lines that it serves" {
  tab = open_page("4")
  paint(tab, "N", 4, 5)
  panel = tab.bounding_box(css(".gilded .ground"))
  (first, last) = (tab.bounding_box(line(4)), tab.bounding_box(line(5)))
  expect 0.0 < panel.y - first.y < 10.0
  expect 0.0 < last.y + last.height - (panel.y + panel.height) < 10.0
  expect 0.0 < first.x - (panel.x + panel.width) < 10.0
}

test "a finger can tap and sweep the margin, and drag a line by its grip" {
  tab = open_on_phone("4")
  tab.tap("Margin of line 2")
  tab.tap("Margin of line 3")
  expect status(tab) == "Choose a letter for lines 2 to 3."
  tab.finger_down("Margin of line 4", 20.0, 20.0)
  tab.finger_move("Margin of line 7", 20.0, 20.0)
  tab.finger_up()
  expect status(tab) == "Choose a letter for lines 4 to 7."

  tab.finger_down(css(".rows li:nth-child(1) .grip"), 8.0, 15.0)
  tab.finger_move(line(6), 100.0, 20.0)
  tab.finger_up()
  expect endings(tab) == "OAST IME ALLOW ERVE OOSE OTION URSE"
}

test "a press that wobbles but stays in its row is a tap" {
  tab = open_page("4")
  for target in ["Margin of line 4", "Margin of line 6"] {
    tab.point_at(target, 10.0, 20.0)
    tab.pointer_down()
    tab.point_at(target, 40.0, 24.0)
    tab.pointer_up()
  }

  expect status(tab) == "Choose a letter for lines 4 to 6."
}

test "a drag that's still held when a typed letter wins the page does nothing" {
  tab = open_page("1")
  (from, to) = each((line(1), line(3)), ("Margin of line 1", "Margin of line 2"))
  hold_over(tab, from, to)
  tab.press("b")
  expect is_gilded(tab, "B")
  tab.pointer_up()
  expect endings(tab) == "RAIN LOW RAVE" and initials(tab) == "BBB"
  expect status(tab) == "Every line makes a word. The page is finished!"
}

test "a finger's tap counts once, even if it lingers or wobbles" {
  tab = open_on_phone("4")
  tab.finger_down(line(1), 20.0, 15.0)
  wait(300ms)
  tab.finger_up()
  expect status(tab) == "Choose the line that OTION should change places with."

  tab.finger_down("Margin of line 4", 20.0, 15.0)
  tab.finger_move("Margin of line 4", 25.0, 15.0)
  tab.finger_up()
  expect status(tab) == "Choose a letter for line 4, or mark another row to make it taller."
}

type Pointer = mouse | finger

fn press(tab: BrowserTab, pointer: Pointer, target: Str, rest: Duration, slide: F64) {
  match pointer {
    :mouse => {
      tab.point_at(target, 2.0, 12.0)
      tab.pointer_down()
      wait(rest)
      tab.point_at(target, 2.0 + slide, 12.0)
      tab.pointer_up()
    }
    :finger => {
      tab.finger_down(target, 2.0, 12.0)
      wait(rest)
      if slide > 0.0 { tab.finger_move(target, 2.0 + slide, 12.0) }
      tab.finger_up()
    }
  }
}

test "a press that stays in its row does just what Enter does, however it's made" {
  set_time_limit(120s)
  var rng = random.new(each(0..3))
  (pressed, typed) = (open_on_phone("4"), open_page("4"))
  for _ in 0..25 {
    row = rng.below(7)
    (button, part) = [("margin", ""), ("line", ""), ("line", " .grip")][rng.below(3)]
    if rng.chance(0.2) {
      pressed.press_in(css("#{button}-{row}"), "enter")
    } else {
      rest = [0ms, 300ms, 900ms][rng.below(3)]
      slide = [0.0, 5.0, 12.0][rng.below(3)]
      press(
        pressed,
        if rng.chance(0.7) { :finger } else { :mouse },
        css("#{button}-{row}{part}"),
        rest,
        slide,
      )
    }

    typed.press_in(css("#{button}-{row}"), "enter")
    expect status(pressed) == status(typed) and endings(pressed) == endings(typed)
  }
}

test "Undo calls off a drag that's held, so it can't move a line that wasn't picked up" {
  tab = open_page("3")
  swap(tab, "REAM", "UILT")
  hold_over(tab, line(2), line(6))
  tab.press("ctrl+z")
  tab.pointer_up()
  expect endings(tab) == "UILL REAM UEST RAGON UILT AWN"
  expect tab.count(css(".held, [aria-pressed=true]")) == 0 and tab.is_disabled("Undo")
}

// How far a press has got when the page changes, and where it's let go.
type Hold = pressed_and_let_go | pressed_and_dragged | carried_away | carried_back

type Interruption = undo | letter | scrape | there_and_back | other_tab

fn interrupt(tab: BrowserTab, other: BrowserTab, interruption: Interruption) {
  match interruption {
    :undo => tab.press("ctrl+z")
    :letter => tab.press("x")
    :scrape => tab.press("backspace")
    :there_and_back => for key in ["x", "ctrl+z"] { tab.press(key) }
    :other_tab => for row in [0, 5] { enter_line(other, row) }
  }
}

fn move_to(tab: BrowserTab, pointer: Pointer, target: Str) {
  match pointer {
    :mouse => tab.point_at(target, 14.0, 20.0)
    :finger => tab.finger_move(target, 14.0, 20.0)
  }
}

fn state(tab: BrowserTab) -> List<Text> {
  picked = tab.count(css(".held, [aria-pressed=true]"))
  [endings(tab), initials(tab), status(tab), "{picked} picked, {tab.is_enabled("Undo")}"]
}

test "whatever changes the page after a press, letting go does nothing, and the next drag works" {
  set_time_limit(5m)
  (pointer, column) = (each(Pointer.mouse, Pointer.finger), each("line", "margin"))
  (from, to) = (css("#{column}-1"), css("#{column}-4"))
  (tab, other) = (open_on_phone("3"), test_tabs.open_tab("/?page=3", browser: "phone"))
  for interruption in Interruption.all {
    for hold in Hold.all {
      if tab.is_enabled("Start over") { tab.click("Start over") }
      paint(tab, "Q", 1, 2)
      match pointer {
        :mouse => {
          tab.point_at(from, 14.0, 20.0)
          tab.pointer_down()
        }
        :finger => tab.finger_down(from, 14.0, 20.0)
      }

      if hold is :carried_away | :carried_back {
        wait(400ms)
        move_to(tab, pointer, to)
      }

      interrupt(tab, other, interruption)
      changed = state(tab)
      expect tab.count(css(".held")) == 0
      if hold is :pressed_and_dragged { move_to(tab, pointer, to) }
      if hold is :carried_back { move_to(tab, pointer, from) }
      if pointer is :mouse { tab.pointer_up() } else { tab.finger_up() }
      expect state(tab) == changed
    }
  }

  lines = tab.texts(css(".ending"))
  drag(tab, line(1), line(2))
  expect tab.texts(css(".ending"))[..2] == [lines[1], lines[0]]
}

test "a drag along the first page's marked rows leaves them marked, either way" {
  tab = open_page("1")
  for (from, to) in [(1, 3), (3, 1)] {
    hold_over(tab, "Margin of line {from}", "Margin of line {to}")
    expect tab.count(css(".margin[aria-pressed=true]")) == 3
    tab.pointer_up()
    expect status(tab) == "Choose a letter for lines 1 to 3."
  }

  tab.click("B")
  expect status(tab) == "Every line makes a word. The page is finished!"
}

test "a drag along the rows that a hint names leaves them marked, and the hint lasts" {
  tab = open_page("3")
  for button in ["Sort", "Hint"] { tab.click(button) }
  expect status(tab) == "Try D beside lines 1 to 3."
  drag(tab, "Margin of line 1", "Margin of line 3")
  for button in ["Hint", "D"] { tab.click(button) }
  expect initials(tab) == "DDD..." and is_gilded(tab, "D")
  paint(tab, "Q", 4, 6)
  expect verdict(tab) == "With 1 hint"
}

import test_tabs { BrowserTab, css, open_tab, wait }
import ./copier { Copier }
import ./helpers { miss_a_day, open_page, open_with, solve, status }

fn copy_lines(tab: BrowserTab) -> List<Text> {
  tab.click("Copy result")
  expect status(tab) == "Copied." and tab.count(css("textarea")) == 0
  (tab.copied() else "").split('\n').list().map(line => Text(line))
}

fn is_whole_address(line: Str, id: Str) -> Bool {
  line.starts_with("http") and line.cut_text("://").1?.cut('/').1 == "?page={id}"
}

test "a result is copied as three lines, and the page says so until the next move" with test_tabs {
  tab = open_tab(each("/?page=1", "/", "/?from=feed&page=1#grain"))
  for button in ["B", "Start over", "Hint", "B"] { tab.click(button) }
  lines = copy_lines(tab)
  expect lines.size == 3 and lines[..2] == ["One Golden Initial, Page 1 of 15", "Unaided"]
  expect is_whole_address(lines[2], "1")
  for button in ["Undo", "G"] { tab.click(button) }
  expect status(tab) == "Every line makes a word. The page is finished!"

  // Other initials and other words make no difference to it.
  expect copy_lines(tab) == lines
}

test "only today's page adds the streak" with test_tabs {
  set_time_limit(120s)
  tab = miss_a_day()
  for id in ["2027-03-04", "2027-03-06", "2027-03-05"] {
    tab.visit("/?page={id}")
    solve(tab, id)
    lines = copy_lines(tab)
    boast = if id == "2027-03-05" { "Unaided. Streak: 1 day." } else { "Unaided" }
    expect lines.size == 3 and lines[..2] == ["One Golden Initial, {id}", boast]
    expect is_whole_address(lines[2], id)
  }

  wait(24h)
  expect copy_lines(tab)[1] == "Unaided"
}

test "a loose leaf's result and an old win can be copied too" with test_tabs {
  tab = open_with(`{"work":{},"winning_initials":{"1":["b"]}}`, "/?page=1")
  tab.click("B")
  expect copy_lines(tab)[1] == "Finished"
  tab.visit("/?page=short-5")
  tab.click("Gloss")
  solve(tab, "short-5")
  expect copy_lines(tab)[..2] == ["One Golden Initial, Short, number 5", "With the gloss"]
}

type RefusingCopier {}

RefusingCopier is Copier {
  fn write(self, _text: Str) -> Copier.write { :refused }
}

test "if the browser won't copy, the text is shown to be copied by hand"
    with test_tabs, Copier = RefusingCopier {} {
  tab = open_page("1")
  tab.click("B")
  tab.click("Copy result")
  lines = tab.value(css("textarea")).split('\n').list().map(line => Text(line))
  expect lines.size == 3 and lines[..2] == ["One Golden Initial, Page 1 of 15", "Unaided"]
  expect is_whole_address(lines[2], "1") and tab.is_focused(css("textarea"))
  expect status(tab) == "Every line makes a word. The page is finished!"
}

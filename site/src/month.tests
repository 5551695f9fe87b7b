import test_tabs { BrowserTab, css, open_tab, wait }
import ./helpers {
  caption, day, go_to_day, has_seal, miss_a_day, open_page, open_with, solve,
  solve_but_for_last_letter, streak_in_calendar, streak_shown, verdict,
}
import ./samples { old_wins }

test "a month's weeks have each of its days once, in order, under its own weekday" (
  month: time.YearMonth,
) {
  found = weeks(month)
  expect found.flat_map(week => week.filter_map(cell => cell))
    == month.first_day().through(month.last_day())
  for week in found {
    expect week.size == 7 and week.any(cell => cell is not none)
    for column, cell in week { expect cell is none or cell?.weekday() == column + 1 }
  }
}

fn links(tab: BrowserTab) -> Int { tab.count(css(".calendar a")) }

fn heading(tab: BrowserTab) -> Text { tab.texts(css(".months h3")).join("") }

test "the calendar opens at this month, and goes back but not beyond it" with test_tabs {
  tab = open_tab("/")
  tab.click("Calendar")
  expect heading(tab) == "March 2027" and links(tab) == 1 and tab.is_disabled("Next month")
  expect tab.texts(css("th")) == ["Mon", "Tue", "Wed", "Thu", "Fri", "Sat", "Sun"]
  expect tab.texts(css("tbody tr:first-child td:first-child a[aria-current=date]")) == ["1"]
  expect tab.name_of(day("2027-03-01")) == "March 1, untouched" and tab.count(css(".day")) == 31
  tab.click("Previous month")
  expect heading(tab) == "February 2027" and links(tab) == 28
  expect tab.count(css("[aria-current=date]")) == 0
  for _ in 0..2 { tab.click("Previous month") }
  expect heading(tab) == "December 2026"
  expect tab.texts(css("tbody tr:first-child td:nth-child(2)")) == ["1"]
  for _ in 0..3 { tab.click("Next month") }
  expect heading(tab) == "March 2027" and tab.is_focused("Previous month")
  tab.click("Previous month")
  tab.click(day("2027-02-14"))
  expect caption(tab) == "2027-02-14" and tab.count(css("dialog")) == 0
  tab.click("Calendar")
  expect heading(tab) == "March 2027"
}

test "a day is begun by a move, and not by help" with test_tabs {
  tab = open_page("2027-03-01")
  tab.click("Hint")
  tab.click("Calendar")
  expect tab.name_of(day("2027-03-01")) == "March 1, untouched"
  expect tab.count(css(".marks svg")) == 0
  tab.click("Close")
  tab.click("X")
  tab.click("Calendar")
  expect tab.name_of(day("2027-03-01")) == "March 1, begun" and tab.count(css(".marks svg")) == 1
}

test "winning a missed day later finishes it, but doesn't mend the streak" with test_tabs {
  set_time_limit(120s)
  tab = miss_a_day()
  go_to_day(tab, "2027-03-04")
  solve(tab, "2027-03-04")
  expect tab.is_focused("Take a loose leaf")
  tab.click("See the calendar")
  expect streak_shown(tab, within: ".calendar") == "Streak: 0 days. Best: 3 days."
  expect List.filled_by(5, index => tab.name_of(day("2027-03-0{index + 1}"))) == [
    "March 1, finished on time, with a wax seal",
    "March 2, finished on time",
    "March 3, finished on time, with a wax seal",
    "March 4, finished, with a wax seal",
    "March 5, untouched",
  ]
  expect tab.count(css(".day .seal")) == 3 and tab.count(css(".day .star")) == 3
  tab.click(day("2027-03-05"))
  solve(tab, "2027-03-05")
  expect verdict(tab) == "Unaided" and has_seal(tab)
  expect streak_shown(tab) == "Streak: 1 day. Best: 3 days."
}

test "a win is on time by the player's own date at the winning move" with test_tabs {
  is_late = each(false, true)
  tab = test_tabs.open_blank_tab()
  tab.set_time_zone("America/Los_Angeles")
  wait(22h + 30m)
  tab.visit("/?page=2027-03-01")
  last_letter = solve_but_for_last_letter(tab, "2027-03-01")
  if is_late { wait(1h) }
  tab.press(last_letter)
  tab.click("Calendar")
  expect tab.texts(css("[aria-current=date]")) == [if is_late { "2" } else { "1" }]
  expect tab.name_of(day("2027-03-01"))
    == "March 1, finished{if is_late { "" } else { " on time" }}, with a wax seal"
}

test "a later day can be won by its address, and counts once it has come" with test_tabs {
  tab = open_page("2027-03-02")
  solve(tab, "2027-03-02")
  expect streak_shown(tab) == "Streak: 0 days. Best: 0 days."
  tab.click("Calendar")
  expect links(tab) == 1 and tab.count(css(".later .seal")) == 1
  wait(24h)
  expect links(tab) == 2 and tab.texts(css("[aria-current=date]")) == ["2"]
  expect tab.name_of(day("2027-03-02")) == "March 2, finished on time, with a wax seal"
  expect streak_shown(tab, within: ".calendar") == "Streak: 1 day. Best: 1 day."
}

test "a tab that's left open into another month opens the calendar at that one" with test_tabs {
  tab = open_tab("/")
  expect streak_in_calendar(tab) == "Streak: 0 days. Best: 0 days."
  wait(24h * 31)
  tab.click("Calendar")
  expect heading(tab) == "April 2027" and links(tab) == 1
}

test "a day that was won before there were results is finished, but not on time" with test_tabs {
  tab = open_with(old_wins(["1", "2027-02-28"]), "/")
  expect tab.count(css(".warning")) == 0
  tab.click("Calendar")
  tab.click("Previous month")
  expect tab.name_of(day("2027-02-28")) == "February 28, finished"
  expect streak_shown(tab, within: ".calendar") == "Streak: 0 days. Best: 0 days."
}

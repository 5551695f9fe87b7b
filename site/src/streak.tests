import test_tabs { BrowserTab, css, wait }
import ./helpers { open_page, streak_shown, verdict, win_by_hints }
import ./puzzle { Puzzle }
import ./sheet { Sheet }
import ./span { Span }

fn march(day: Int) -> time.Date {
  time.Date.parse("2027-02-28")?.plus_days(day) else panic("the tests stay near 2027")
}

// Wins a day's page, and starts it over so that it can be won again.
fn win_on(edit progress: Progress, date: time.Date, today: time.Date) {
  fresh = Sheet(Puzzle.read("RAIN", 1))
  var won = copy fresh
  won.paint(:b, Span.at(0))
  progress.save_move(:daily(date), fresh, won, today)
  progress.save_move(:daily(date), won, fresh, today)
}

type Day = Int where -3 <= it <= 5

test "the streak and the best are those that a walk through the days finds" (
  wins: List<(Day, Day)>,
  today: Day,
) {
  var progress = Progress()
  for (date, won_on) in wins { win_on(edit progress, march(date), march(won_on)) }

  var run = 0, best = 0
  for day in -3..=today {
    first_win = wins.first_where(it => it.0 == day)
    if first_win is some((_, won_on)) {
      run = if won_on <= day { run + 1 } else { 0 }
    } else if day != today {
      run = 0
    }

    best = max(best, run)
  }

  expect Streak.of(progress, march(today)) == Streak { days: run, best }
}

test "a run that goes on past today is only counted up to today" {
  var progress = Progress()
  for day in [1, 2, 3, 4, 6] { win_on(edit progress, march(day), march(1)) }
  expect Streak.of(progress, march(0)) == Streak { days: 0, best: 0 }
  expect Streak.of(progress, march(2)) == Streak { days: 2, best: 2 }
  expect Streak.of(progress, march(5)) == Streak { days: 4, best: 4 }
  expect Streak.of(progress, march(6)) == Streak { days: 1, best: 4 }
  expect Streak.of(progress, march(8)) == Streak { days: 0, best: 4 }
}

test "the first and last dates of all have streaks" {
  date = time.Date.parse(each("0000-01-01", "9999-12-31")) else panic("that's a date")
  var progress = Progress()
  expect Streak.of(progress, date) == Streak { days: 0, best: 0 }
  win_on(edit progress, date, date)
  expect Streak.of(progress, date) == Streak { days: 1, best: 1 }
}

test "a won daily page shows the streak, which follows the date while it's left open"
    with test_tabs {
  tab = open_page("2027-03-01")
  expect streak_shown(tab) == ""
  win_by_hints(tab)
  expect verdict(tab).starts_with("With ") and streak_shown(tab) == "Streak: 1 day. Best: 1 day."
  wait(38h + 59m)
  expect streak_shown(tab) == "Streak: 1 day. Best: 1 day."
  wait(1m)
  expect streak_shown(tab) == "Streak: 0 days. Best: 1 day."
  tab.visit("/?page=1")
  tab.click("B")
  expect streak_shown(tab) == ""
}

// Runs of daily pages that were won on time.
import time
import ./folio { Folio }
import ./progress { Progress }

pub data Streak { days: Int, best: Int }

pub fn Streak.of(progress: Progress, today: time.Date) -> Streak {
  on_time = progress.days_on_time()
  last = if progress.has_won(:daily(today)) { today.day_number() } else { today.day_number() - 1 }
  Streak { days: run_ending(on_time, last), best: longest_run(on_time, today.day_number()) }
}

fn run_ending(days: Set<Int>, last: Int) -> Int {
  var length = 0
  while days.has(last - length) { length += 1 }
  length
}

// Each run is only counted from its end, so that a long one is counted once.
fn longest_run(days: Set<Int>, limit: Int) -> Int {
  var longest = 0
  for day in days {
    if day == limit or (day < limit and not days.has(day + 1)) {
      longest = max(longest, run_ending(days, day))
    }
  }

  longest
}

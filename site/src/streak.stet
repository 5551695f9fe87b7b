// Runs of daily pages that were won on time.
import time
import ./progress { Progress }

pub data Streak { days: Int, best: Int }

pub fn Streak.of(progress: Progress, today: time.Date) -> Streak {
  spec days = progress.days_on_time()
  spec now = today.day_number()
  claim is_whole_run(days, if progress.has_won(:daily(today)) { now } else { now - 1 }, result.days)
  claim is_longest(days, now, result.best)

  on_time = progress.days_on_time()
  last = if progress.has_won(:daily(today)) { today.day_number() } else { today.day_number() - 1 }
  Streak { days: run_ending(on_time, last), best: longest_run(on_time, today.day_number()) }
}

// Whether `length` days in a row, ending at `last`, are all among these.
spec fn is_run(days: Set<Int>, last: Int, length: Int) -> Bool {
  length >= 0 and every day in last - length + 1..=last { days.has(day) }
}

spec fn is_whole_run(days: Set<Int>, last: Int, length: Int) -> Bool {
  is_run(days, last, length) and not days.has(last - length)
}

// Some run that ends by `limit` is this long, and none is longer.
spec fn is_longest(days: Set<Int>, limit: Int, length: Int) -> Bool {
  (length == 0 or any last in days { last <= limit and is_run(days, last, length) })
    and every last in days { last > limit or not is_run(days, last, length + 1) }
}

fn run_ending(days: Set<Int>, last: Int) -> Int {
  claim is_whole_run(days, last, result)

  var length = 0
  while days.has(last - length) { length += 1 }
  length
}

// Each run is only counted from its end, so that a long one is counted once.
fn longest_run(days: Set<Int>, limit: Int) -> Int {
  claim is_longest(days, limit, result)

  var longest = 0
  for day in days {
    invariant longest == 0 or any last in days { last <= limit and is_run(days, last, longest) }
    invariant every last in days {
      _rest.has(last) or not is_end(days, limit, last) or not is_run(days, last, longest + 1)
    }

    if is_end(days, limit, day) { longest = max(longest, run_ending(days, day)) }
  }

  prove every last in days { last > limit or not is_run(days, last, longest + 1) } by {
    runs_to_an_end(days, limit, last, longest + 1)
  }

  longest
}

fn is_end(days: Set<Int>, limit: Int, day: Int) -> Bool {
  day == limit or (day < limit and not days.has(day + 1))
}

// Any run can be slid along to where its days stop.
proof fn runs_to_an_end(days: Set<Int>, limit: Int, last: Int, length: Int) {
  claim if last <= limit and length > 0 and is_run(days, last, length) {
    any end in days { is_end(days, limit, end) and is_run(days, end, length) }
  }

  if last < limit and days.has(last + 1) { runs_to_an_end(days, limit, last + 1, length) }
}

// What the calendar shows of a month.
import time
import ./progress { Progress }

pub table Standing | label: Str {
  untouched        | "untouched"
  begun            | "begun"
  finished         | "finished"
  on_time          | "finished on time"
}

pub fn Standing.of(progress: Progress, date: time.Date) -> Standing {
  if progress.is_on_time(date) { return :on_time }
  if progress.has_won(:daily(date)) { return :finished }
  if progress.is_begun(:daily(date)) { :begun } else { :untouched }
}

// Each week runs from Monday, and has none for the days of other months.
pub fn weeks(month: time.YearMonth) -> List<List<time.Date?>> {
  lead = month.first_day().weekday() - 1
  List.filled_by((lead + month.last_day().day).ceil_div(7), week => {
    List.filled_by(7, column => time.Date.of(month.year, month.month, 7 * week + column - lead + 1))
  })
}

pub fn name(month: time.Month) -> Str { time.month_names[month - 1] }

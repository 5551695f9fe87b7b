// The player's own date.
import locale
import time

// A browser that doesn't know its time zone goes by UTC.
pub fn read() -> time.Date {
  now = Clock.now()
  locale.local_date(now) else time.date(now)
}

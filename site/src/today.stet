// The player's own date.
import locale
import time

// A browser that doesn't know its time zone goes by UTC.
pub fn read() -> time.Date {
  now = Clock.now()
  locale.local_date(now) else time.date(now)
}

// Today, for a view that may be left open past midnight. It looks on every minute, since one long
// timer would stand still while the device slept.
pub helper watch() {
  pub var date = read()

  task keep_up {
    loop {
      await sleep(1m - Duration.from_ms(Clock.now().ms().floor_mod(60_000)))
      @date = read()
    }
  }
}

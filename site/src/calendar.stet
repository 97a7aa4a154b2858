// Today's date, where the browser is.
import locale
import time

pub var today: time.Date? = locale.local_date(Clock.now())

// The page may stay open for days.
task follow_the_date {
  loop {
    await sleep(1h)
    _ = read_date()
  }
}

// For a date that's about to be saved, since `today` can be an hour behind.
pub fn read_date() -> time.Date? {
  @today = locale.local_date(Clock.now())
  @today
}

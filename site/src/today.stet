import locale
import time { Date }

// The date where the observer is, which may not be the date in UTC.
pub fn local_today() -> Date { locale.local_date(Clock.now()) else time.date(Clock.now()) }

// The date that a new entry starts with. An entry for a past season starts with none.
pub fn suggest_in(year: Int) -> Date? {
  date = local_today()
  if date.year == year { date } else { none }
}

// Short ways to write test data.
import time { Date }

pub fn march(day: Int, year: Int = 2025) -> Date {
  Date.of(year, 3, day) else panic("March has no such day")
}

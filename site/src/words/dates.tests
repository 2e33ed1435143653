import ../fixtures { march }

test "a range begins the day after the visit that fell short" {
  expect range(Bracket { last_short: march(20), first_reached: march(24) }) == "Mar 21–24"
  expect range(Bracket { last_short: march(20), first_reached: march(21) }) == "Mar 21"
  expect range(Bracket { last_short: Date.of(2024, 2, 28), first_reached: march(2, 2024) })
    == "Feb 29 – Mar 2"
}

test "an open range says so" {
  expect range(Bracket { first_reached: march(24) }) == "Mar 24 or earlier"
  expect range(Bracket { last_short: march(24) }) == "Not seen by Mar 24"
  expect range(Bracket {}) == "Unknown"
  expect certainty(Bracket { last_short: march(24) }) == "Open-ended"
}

test "a range's certainty counts its days" {
  windows = [21, 22, 24].map(end => Bracket { last_short: march(20), first_reached: march(end) })
  expect windows.map(certainty) == ["Known to the day", "2-day window", "4-day window"]
}

test "the evidence names only the visits that there were" {
  expect evidence(Bracket { first_reached: march(24) })
    == "Reached by Mar 24, and no earlier visit found it short."
  expect evidence(Bracket { last_short: march(20) })
    == "Short on Mar 20, and no visit has found it reached."
  expect evidence(Bracket {}) == "No visit has settled it either way."
}

import ../fixtures { march }

test "a range begins the day after the visit that fell short" {
  expect range(:between(march(20), march(24))) == "Mar 21–24"
  expect range(:between(march(20), march(21))) == "Mar 21"
  expect range(:between(Date { year: 2024, month: 2, day: 28 }, march(2, 2024))) == "Feb 29 – Mar 2"
}

test "an open range says so" {
  expect range(:reached_by(march(24))) == "Mar 24 or earlier"
  expect range(:not_seen(march(24))) == "Not seen by Mar 24"
  expect range(:unknown) == "Unknown"
  expect certainty(:not_seen(march(24))) == "Open-ended"
}

test "a range's certainty counts its days" {
  windows = [21, 22, 24].map(end => Bracket.between(march(20), march(end)))
  expect windows.map(certainty) == ["Known to the day", "2-day window", "4-day window"]
}

test "the evidence names only the visits that there were" {
  expect evidence(:reached_by(march(24)))
    == "Reached by Mar 24, and no earlier visit found it short."
  expect evidence(:not_seen(march(20))) == "Short on Mar 20, and no visit has found it reached."
  expect evidence(:unknown) == "No visit has settled it either way."
}

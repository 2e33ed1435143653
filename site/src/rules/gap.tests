import ../fixtures { march }

test "a gap spans exactly the differences that the two ranges allow" {
  (start, width, original_width, tolerance) = (each(5..=16), each(1..=4), each(1..=4), each(0, 3))
  original = Bracket.between(march(10), march(10 + original_width))
  young = Bracket.between(march(start), march(start + width))

  var differences = List<Int>()
  for original_day in 11..=10 + original_width {
    for young_day in start + 1..=start + width { differences.push(young_day - original_day) }
  }

  apart = Gap.between(original, young)
  expect apart == Gap { least: differences.min(), most: differences.max() }
  expect (apart.fit(tolerance) == :inside) == differences.all(it => it.abs() <= tolerance)
  expect (apart.fit(tolerance) == :outside) == differences.all(it => it.abs() > tolerance)
}

test "an open range can rule a match out, but never in" {
  original = Bracket.between(march(10), march(11))
  expect Gap.between(original, :reached_by(march(11))).fit(60) == :unsure
  expect Gap.between(original, :not_seen(march(13))).fit(3) == :unsure
  expect Gap.between(original, :not_seen(march(14))).fit(3) == :outside
  expect Gap.between(original, :unknown).fit(3) == :unsure
}

import ./rules/succession

test "the example shows each way that a season can stand" {
  (original, ferry, courtyard) = (sample.trees[1], sample.trees[2], sample.trees[3])
  close = succession.compare(original.seasons, ferry.seasons, sample.protocol)
  expect close.shared.map(it => it.standing) == [:inside, :unsure, :inside, :questioned]
  early = succession.compare(original.seasons, courtyard.seasons, sample.protocol)
  expect early.shared.map(it => it.standing) == [:outside, :outside]
}

// Ids for new trees, branches, storms and prunings.

// It's the one after the highest, or the first gap if a file has used the largest Int.
pub fn unused(taken: [Int]) -> Int {
  claim never panics
  claim not taken.has(result)

  if (taken.max() else 0).checked_add(1) is some(next) { return next }

  in_order = taken.sorted()
  var gap = 1
  for at, id in in_order {
    invariant gap <= at + 1 and not in_order[..at].has(gap)

    if id == gap { gap += 1 }
  }

  gap
}

pub fn several_unused(taken: [Int], count: Size) -> List<Int> {
  claim never panics
  claim result.size == count and every id in result { not taken.has(id) }
  claim every later in 0..count {
    every earlier in 0..later { result[earlier] != result[later] }
  }

  var used: List<Int> = taken
  for _ in 0..count { used.push(unused(used)) }
  used[taken.size..]
}

expect unused([]) == 1
expect several_unused([5, 2], 2) == [6, 7]
expect several_unused([3, Int.max_value() - 1, 1], 3) == [Int.max_value(), 2, 4]

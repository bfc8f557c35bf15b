import random

test "the search finds the same issue as looking at each one" (seed: u32) {
  var rng = random.new(seed), resized = List<(Int, Words)>()
  usual = 1 + rng.below(20)
  gap = 1 + rng.below(3)
  var limits = List.filled(400, usual)

  // Large limits are rare, so that a search often has a long way to go.
  for number in 1..=rng.below(300) {
    if rng.below(gap) > 0 { continue }
    limits[number] = 1 + rng.below(if rng.below(30) == 0 { 20 } else { 5 })
    resized.push((number, limits[number]))
  }

  searched = WordLimits(usual, resized)
  for last in 0..limits.size {
    (words, first) = (1 + rng.below(21), 1 + rng.below(last + 2))
    found = limits[..last + 1].find_last_where(limit => limit >= words) else 0
    expect searched.last_big_enough(words, first, last) == if found >= first { found } else { none }
  }
}

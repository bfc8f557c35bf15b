type Early = Int where 1 <= it <= 20
type Extra = Int where 0 <= it <= 3

test "ranges answer as a plain set of instalments does" (
  ranges: List<(Early, Extra)>,
  from: Early,
) {
  var waivers = Waivers(), waived = Set<Int>()
  for (first, extra) in ranges {
    covered = List.filled_by(extra + 1, at => first + at)
    overlaps = covered.any(number => waived.has(number))
    expect waivers.has_any(first, first + extra) == overlaps
    if overlaps { continue }

    more = waivers.plus(Waiver { first, last: first + extra })
    expect more.minus(first) == waivers
    waivers = more
    waived.extend(covered)
  }

  kept = List.filled_by(50, at => at + 1).filter(number => not waived.has(number))
  for last in 1..=25 {
    expect waivers.has(last) == waived.has(last)
    expect kept.first_where(number => number >= last) == waivers.first_kept_from(last)
    expect waivers.count_kept(last) == kept.count(number => number <= last)
    expect waivers.nth_kept(last) == kept[last - 1]

    wanted = kept.filter(number => from <= number <= last)
    stretches = waivers.kept_stretches(from, last)
    expect stretches.flat_map(it => List.filled_by(it.count, at => it.first + at)) == wanted
    expect stretches.map(it => it.first) == wanted.filter(number => not wanted.has(number - 1))
  }
}

test "waivers that touch stay apart, and each is found only by its first instalment" {
  (early, late) = (Waiver { first: 1, last: 2 }, Waiver { first: 3, last: 1_000_000 })
  both = Waivers().plus(late).plus(early)
  expect both.list.value == [early, late]
  expect both.first_kept_from(1) == 1_000_001
  expect both.minus(2) is none
  expect both.minus(3) == Waivers().plus(early)
}

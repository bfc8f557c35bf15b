// Why adding up ranges agrees with counting instalments one at a time.
part of waivers

proof fn none_overlap(list: [Waiver]) {
  require every at in 1..list.size { list[at - 1].last < list[at].first }
  claim every later in 0..list.size {
    every earlier in 0..later { list[earlier].last < list[later].first }
  }

  if list.size > 0 { none_overlap(list[..list.size - 1]) }
}

spec fn waived_through(list: [Waiver], last: Int) -> Int {
  list.sum(waiver => max(min(waiver.last, last) - waiver.first + 1, 0))
}

pub proof fn rank_is_what_ranges_leave(waivers: Waivers, last: Int) {
  require last >= 0
  claim waivers.rank(last) == last - waived_through(waivers.list.value, last)

  at_most_one_covers(waivers.list.value, last)
  if last > 0 { rank_is_what_ranges_leave(waivers, last - 1) }
}

proof fn at_most_one_covers(list: [Waiver], instalment: Int) {
  require every at in 1..list.size { list[at - 1].last < list[at].first }
  claim waived_through(list, instalment) - waived_through(list, instalment - 1)
    == if list.any(waiver => waiver.covers(instalment)) { 1 } else { 0 }

  none_overlap(list)
  if list.size > 0 { at_most_one_covers(list[..list.size - 1], instalment) }
}

pub proof fn ranks_agree(one: Waivers, other: Waivers, last: Int) {
  require every instalment in 1..=last { one.covers(instalment) == other.covers(instalment) }
  claim every instalment in 0..=last { one.rank(instalment) == other.rank(instalment) }

  if last > 0 { ranks_agree(one, other, last - 1) }
}

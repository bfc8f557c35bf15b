// Why a commitment's count of runs agrees with its instalments' numbers.
part of commitment

proof fn runs_are_counted(commitment: Commitment) {
  spec next = commitment.next_instalment()
  claim commitment.waivers.rank(next - 1) == commitment.runs
  claim commitment.waivers.rank(next) == commitment.runs + 1

  waivers.rank_is_what_ranges_leave(commitment.waivers, next - 1)
}

proof fn ranks_are_in_order(given: Waivers) {
  claim every earlier: Int {
    every later: Int {
      if 0 <= earlier < later {
        given.rank(earlier) + (if given.covers(later) { 0 } else { 1 }) <= given.rank(later)
      }
    }
  }
}

// Facts about commitments that no one method can claim, and then the lemmas that the methods use.
// It's all here only to be proved, and none of it runs.
part of commitment

pub proof fn is_published_waived_or_owed(commitment: Commitment, instalment: Int) {
  require instalment >= 1,
    commitment.cadence.has(instalment),
    not commitment.is_past_end(instalment)
  claim [
    commitment.has_run(instalment),
    commitment.waivers.covers(instalment),
    commitment.owes(instalment),
  ].count_of(true) == 1
}

// A plan and its deadlines come from nothing but the calendar and the commitments, so they're
// restored too.
pub fn undoing_a_waiver_restores(commitment: Commitment, waiver: Waiver) -> ProofOnly<Bool> {
  claim result

  var changed = copy commitment
  changed.waive(waiver) catch _ { return proof_only(true) }
  was_undone = changed.undo_waiver(waiver.first) catch _ { false }
  proof_only(was_undone and identical(changed, commitment))
}

// The store's rules see to it that no saved notice ran after it expired.
pub fn putting_an_expiry_back_restores(commitment: Commitment, expires: Day) -> ProofOnly<Bool> {
  require commitment.cadence is :notice(notice) and notice.from <= expires
  proved require not (commitment.last_run is some(issue) and commitment.has_expired_by(issue.date))
  claim result

  :notice(was) = commitment.cadence else panic("only a notice expires")
  var changed = copy commitment
  changed.set_expiry(expires) catch _ { return proof_only(true) }
  changed.set_expiry(was.expires) catch _ { return proof_only(false) }
  proof_only(identical(changed, commitment))
}

// A commitment's count of runs agrees with its instalments' numbers.
proof fn runs_are_counted(commitment: Commitment) {
  spec next = commitment.next_instalment()
  claim commitment.waivers.rank(next - 1) == commitment.runs
  claim commitment.waivers.rank(next) == commitment.runs + 1

  waivers.rank_is_what_ranges_leave(commitment.waivers, next - 1)
}

proof fn ranks_are_in_order(given: Waivers) {
  claim every earlier: Int {
    every later: Int {
      if 0 <= earlier < later {
        given.rank(earlier) + (if given.covers(later) { 0 } else { 1 }) <= given.rank(later)
      }
    }
  }
}

// The changes to a commitment: new terms, a run, a waiver and its undoing, an end and a new expiry.
part of commitment

// An expected date is one writer's word, so it goes with them. What's ready is already in hand.
pub fn Commitment.change_terms(edit self, take terms: Terms) {
  if terms.writer != @terms.writer { @material.retain((_, report) => report is :ready) }
  @terms = terms
}

// No due point has moved, nothing that's published has been taken back or cut off, and nothing has
// become published unless it was owed and has run.
spec fn Commitment.keeps_history_of(self, was: Commitment) -> Bool {
  @cadence == was.cadence and every instalment: Int {
    has_just_run = @runs > was.runs and instalment == was.next_instalment() and was.owes(instalment)
    is_cut_off = @is_past_end(instalment) and not was.is_past_end(instalment)
    @has_run(instalment) == (was.has_run(instalment) or has_just_run)
      and not (@has_run(instalment) and is_cut_off)
  }
}

// Whether nothing but runs has happened to it since it was `earlier`.
pub spec fn Commitment.continues(self, earlier: Commitment) -> Bool {
  @terms == earlier.terms
    and @cadence == earlier.cadence
    and identical(@material, earlier.material)
    and @waivers == earlier.waivers
    and @ends == earlier.ends
    and @runs >= earlier.runs
}

pub fn Commitment.run_in(edit self, issue: Issue) {
  proved require @owes(@next_instalment())
  claim @keeps_history_of(old self)
  claim @continues(old self) and @runs == old @runs + 1 and @last_run == issue
  claim @next_instalment() == @waivers.after((old self).next_instalment())

  next = @waivers.first_kept_from(@next_instalment() + 1)
  proof runs_are_counted(self)
  proof waivers.rank_is_what_ranges_leave(@waivers, next - 1)
  @runs += 1
  @passed_over = next - @runs - 1
  @last_run = issue
}

// Why a change to what's owed is refused.
pub type Conflict = has_run | waived | overtaken

pub fn Commitment.waive(edit self, waiver: Waiver) {
  claim @keeps_history_of(old self)

  spec covers_run = any instalment in waiver.first..=waiver.last { (old self).has_run(instalment) }
  spec overlaps = any other in (old @waivers).list.value {
    waiver.first <= other.last and other.first <= waiver.last
  }

  claim if covers_run { fails :has_run } else if overlaps { fails :waived } else { succeeds }
  claim if fails { identical(self, old self) }
  claim if succeeds {
    every instalment: Int {
      @waivers.covers(instalment)
        == ((old @waivers).covers(instalment) or waiver.covers(instalment))
    }
  }

  Waiver { first, last, .. } = waiver
  next = @next_instalment()
  if @waivers.first_kept_from(first) <= min(last, next - 1) { fail Conflict.has_run }
  if @waivers.has_any(first, last) { fail Conflict.waived }

  proof runs_are_counted(self)
  @waivers = @waivers.plus(waiver)
  proof waivers.ranks_agree(old @waivers, @waivers, next - 1)
  proof waivers.rank_is_what_ranges_leave(@waivers, @waivers.after(next - 1) - 1)
  @passed_over = @waivers.first_kept_from(next) - @runs - 1
}

// Undoes the waiver that begins with this instalment, or returns false if none does.
pub fn Commitment.undo_waiver(edit self, first: Int) -> Bool {
  claim @keeps_history_of(old self)

  spec is_found = any waiver in (old @waivers).list.value { waiver.first == first }
  spec is_overtaken = any instalment: Int { instalment > first and (old self).has_run(instalment) }
  claim if is_found and is_overtaken { fails :overtaken } else { succeeds and result == is_found }

  rest = @waivers.minus(first) else return false
  next = @next_instalment()
  if @waivers.first_kept_from(first) < next { fail Conflict.overtaken }

  proof runs_are_counted(self)
  proof waivers.ranks_agree(@waivers, rest, min(first, next) - 1)
  proof waivers.rank_is_what_ranges_leave(rest, min(first, next) - 1)
  @waivers = rest
  @passed_over = min(first, next) - @runs - 1
  true
}

pub fn Commitment.set_end(edit self, ends: End?) {
  require if ends is some(end) { can_end(@cadence, end) }
  claim @keeps_history_of(old self)
  claim fails
    == (ends is some(end)
      and any instalment: Int { @has_run(instalment) and @is_past(end, instalment) })
  claim @ends == if succeeds { ends } else { old @ends }

  proof runs_are_counted(self)
  proof ranks_are_in_order(@waivers)
  if ends is some(end) and @runs > 0 and @last_by(end) < @waivers.nth_kept(@runs) {
    fail Conflict.has_run
  }

  @ends = ends
}

// A published issue can't change, so a notice can't expire before the one that carried it.
pub fn Commitment.set_expiry(edit self, expires: Day) {
  require @cadence is :notice(notice) and notice.from <= expires
  claim fails == (@last_run is some(issue) and expires < issue.date)
  claim if fails { identical(self, old self) }

  // It keeps no trace of the old date, so it's planned as if it had been entered with the new one.
  claim if succeeds {
    (old @cadence) is :notice(was) and identical(self, Commitment {
      ..old self,
      cadence: :notice(Notice { from: was.from, expires }),
    })
  }

  // Nothing that's published or waived is owed again, and nothing that's owed is let off.
  claim every instalment: Int {
    @has_run(instalment) == (old self).has_run(instalment)
      and @owes(instalment) == (old self).owes(instalment)
  }

  :notice(notice) = @cadence else panic("only a notice expires")
  if @last_run is some(issue) and expires < issue.date { fail Conflict.has_run }
  @cadence = :notice(Notice { from: notice.from, expires })
}

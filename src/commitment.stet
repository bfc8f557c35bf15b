// What a newsletter has promised to run, and when each instalment of that falls due.
import json { Json }
import time { Date, epoch_day }
import server/store
import ./cadence { Cadence, can_end, End, Notice }
import ./calendar { Issue }
import ./point { Point }
import ./terms { Terms }
import ./units { add_days, Day }
import ./waivers { Stretch, Waiver, Waivers }

part proofs/commitment

// What a writer has said about one instalment.
pub type Material = ready | expected(Day)
pub Material is Json

// Instalments are numbered from 1, and those that aren't waived run in order. A due point is never
// stored: it follows from the cadence and the instalment's number.
pub type Commitment {
  pub terms: Terms,
  pub readonly cadence: Cadence,
  pub readonly runs: Size = 0,
  pub readonly last_run: Issue? = none,
  pub material: Map<Int, Material> = Map(),  // by instalment, for those after the last run
  pub readonly waivers: Waivers = Waivers(),
  pub readonly ends: End? = none,

  // How many instalments before the next one are waived, which saves a plan from counting them.
  passed_over: Size = 0,
}
  claim if @ends is some(end) { can_end(@cadence, end) }
  claim not @waivers.covers(@runs + @passed_over + 1)
  claim @passed_over == @waivers.waived_through(@runs + @passed_over)

pub Commitment is store.Row

pub fn Commitment.new(take terms: Terms, take cadence: Cadence) -> Commitment {
  Commitment { terms, cadence }
}

// An expected date is one writer's word, so it goes with them. What's ready is already in hand.
pub fn Commitment.change_terms(edit self, take terms: Terms) {
  if terms.writer != @terms.writer { @material.retain((_, report) => report is :ready) }
  @terms = terms
}

// The first that's neither published nor waived, even if the commitment doesn't go that far.
pub fn Commitment.next_instalment(self) -> Int { @runs + @passed_over + 1 }

pub spec fn Commitment.has_run(self, instalment: Int) -> Bool {
  1 <= instalment < @next_instalment() and not @waivers.covers(instalment)
}

pub fn Commitment.has_run_all(self, stretch: Stretch) -> Bool {
  require stretch.count >= 1
  claim result == every instalment: Int { not stretch.covers(instalment) or @has_run(instalment) }

  last = stretch.first + stretch.count - 1
  prove stretch.covers(stretch.first) and stretch.covers(last)
  prove every waiver in @waivers.list.value {
    if stretch.first <= waiver.last and waiver.first <= last {
      stretch.covers(max(waiver.first, stretch.first))
        and not @has_run(max(waiver.first, stretch.first))
    }
  }

  stretch.first >= 1 and last < @next_instalment() and not @waivers.has_any(stretch.first, last)
}

// No due point has moved, nothing that's published has been taken back or cut off, and nothing has
// become published unless it was owed and has run.
spec fn Commitment.keeps_history_of(self, was: Commitment) -> Bool {
  @cadence == was.cadence and every instalment: Int {
    has_just_run = @runs > was.runs and instalment == was.next_instalment() and was.owes(instalment)
    is_cut_off = @is_past_end(instalment) and not was.is_past_end(instalment)
    @has_run(instalment) == (was.has_run(instalment) or has_just_run)
      and not (@has_run(instalment) and is_cut_off)
  }
}

pub spec fn Commitment.is_past(self, end: End, instalment: Int) -> Bool {
  match end {
    :runs(most) => @waivers.rank(instalment) > most
    :issue(number) => @cadence.due(instalment) > number
    :date(date) => @cadence.due(instalment) > epoch_day(date)
  }
}

pub spec fn Commitment.is_past_end(self, instalment: Int) -> Bool {
  @ends is some(end) and @is_past(end, instalment)
}

pub spec fn Commitment.wants_place(self, instalment: Int, issue: Issue) -> Bool {
  @cadence.wants_place(instalment, issue) and not @is_past_end(instalment)
}

pub spec fn Commitment.owes(self, instalment: Int) -> Bool {
  instalment >= @next_instalment()
    and not @waivers.covers(instalment)
    and @cadence.has(instalment)
    and not @is_past_end(instalment)
}

// The last instalment that this end would allow.
fn Commitment.last_by(self, end: End) -> Int {
  proved require can_end(@cadence, end)
  claim result >= 0
  claim every instalment: Int {
    if instalment >= 1 and not @waivers.covers(instalment) {
      (instalment > result) == @is_past(end, instalment)
    }
  }

  last: Int? = match end {
    :runs(most) => @waivers.nth_kept(most)
    :issue(number) => @cadence.count_through(:issue(number))
    :date(date) => @cadence.count_through(:date(date))
  }

  last else panic("an end is on its commitment's clock")
}

// It's none if the commitment goes on for ever.
fn Commitment.last_instalment(self) -> Int? {
  if @cadence is :notice(_) { 1 } else { @last_by(try @ends) }
}

pub fn Commitment.is_owed(self, instalment: Int) -> Bool {
  claim result == @owes(instalment)

  instalment >= @next_instalment()
    and not @waivers.has(instalment)
    and not (@last_instalment() is some(last) and last < instalment)
}

// How many would be owed if this were the last instalment.
pub fn Commitment.count_owed_through(self, last: Int) -> Int { @waivers.count_kept(last) - @runs }

// It's none if there's no end to them.
pub fn Commitment.count_owed(self) -> Int? { @count_owed_through(try @last_instalment()) }

// An instalment can run from its due point on, and is late after `latest`.
pub data Window { due: Point, latest: Point }

pub spec fn Commitment.latest(self, instalment: Int) -> Int {
  if @cadence is :notice(notice) { return epoch_day(notice.expires) }
  @cadence.due(instalment) + @terms.allowed_delay
}

pub spec fn Commitment.is_late(self, instalment: Int, issue: Issue) -> Bool {
  @latest(instalment) < @cadence.clock(issue)
}

pub spec fn Commitment.has_window(self, instalment: Int, due: Point, latest: Point) -> Bool {
  @cadence.reading(due) == @cadence.due(instalment)
    and @cadence.reading(latest) == @latest(instalment)
}

pub fn Commitment.window_of(self, instalment: Int) -> Window {
  claim @has_window(instalment, result.due, result.latest)

  delay = @terms.allowed_delay
  match @cadence {
    :issues(series) => {
      due = series.from + (instalment - 1) * series.every
      Window { due: :issue(due), latest: :issue(due + delay) }
    }
    :dates(rhythm) => {
      due = rhythm.date(instalment - 1)
      Window { due: :date(due), latest: :date(add_days(due, delay)) }
    }
    :notice(notice) => Window { due: :date(notice.from), latest: :date(notice.expires) }
  }
}

// The next instalment's window, or none if nothing is owed.
pub fn Commitment.window(self) -> Window? {
  claim (result is not none) == @owes(@next_instalment())
  claim if result is some(window) { @has_window(@next_instalment(), window.due, window.latest) }

  if @cadence is :notice(_) and @next_instalment() > 1 { return none }
  proof runs_are_counted(self)
  window = @window_of(@next_instalment())
  has_ended = match (@ends, window.due) {
    (some(:runs(most)), _) => @runs >= most
    (some(:issue(last)), :issue(due)) => due > last
    (some(:date(last)), :date(due)) => due > last
    else => false
  }

  if has_ended { none } else { window }
}

pub spec fn Commitment.has_expired_by(self, date: Date) -> Bool {
  @cadence is :notice(notice) and notice.expires < date
}

// Whether the next instalment wants a place in this issue. A late one still does, unless it's a
// notice.
pub fn Commitment.is_due_in(self, issue: Issue) -> Bool {
  claim result == @wants_place(@next_instalment(), issue)
  claim if @has_expired_by(issue.date) { not result }
  claim if @cadence is :issues(series) and @owes(@next_instalment()) {
    result == (issue.number >= series.from + (@next_instalment() - 1) * series.every)
  }

  claim if @cadence is :dates(rhythm) and @owes(@next_instalment()) {
    result == (issue.date >= rhythm.date(@next_instalment() - 1))
  }

  if @cadence is :notice(notice) and issue.date > notice.expires { return false }
  @window() is some(window) and window.due.is_reached_by(issue)
}

// Whether these are just the owed instalments that would be late in this issue.
pub spec fn Commitment.has_backlog(self, stretches: [Stretch], issue: Issue) -> Bool {
  every instalment: Int {
    stretches.any(stretch => stretch.covers(instalment))
      == (@owes(instalment) and @is_late(instalment, issue))
  }
}

// The owed instalments that are past their allowed delay by this issue.
pub fn Commitment.late_by(self, issue: Issue) -> List<Stretch> {
  claim @has_backlog(result, issue)

  delay = @terms.allowed_delay
  last_late = match @cadence {
    :issues(series) => (issue.number - delay - series.from).ceil_div(series.every)
    :dates(rhythm) => rhythm.count_before(add_days(issue.date, -delay))
    :notice(notice) => if notice.expires < issue.date { 1 } else { 0 }
  }

  @waivers.kept_stretches(@next_instalment(), min(last_late, @last_instalment() else last_late))
}

pub fn Commitment.is_too_soon_for(self, issue: Issue) -> Bool {
  claim result == not @terms.spacing.allows(@last_run, issue)

  last = @last_run else return false
  issue.number - last.number < @terms.spacing.issues
    or time.days_between(last.date, issue.date) < @terms.spacing.days
}

pub fn Commitment.is_ready(self) -> Bool {
  @terms.writer is none or @material.get(@next_instalment()) is some(:ready)
}

// Whether the material is in hand, or could still come in time for the issue.
pub spec fn Commitment.can_supply(self, instalment: Int, issue: Issue, today: Date) -> Bool {
  report = @material.get(instalment)
  soonest = if report is some(:expected(day)) and day > today { day } else { today }
  @terms.writer is none
    or report is some(:ready)
    or epoch_day(soonest) + @terms.lead_days <= epoch_day(issue.date)
}

// A plan counts on material that isn't ready yet, for as long as it could still meet its deadline.
pub fn Commitment.expects_material_for(self, issue: Issue, today: Date) -> Bool {
  claim result == @can_supply(@next_instalment(), issue, today)

  if @is_ready() { return true }
  deadline = @terms.deadline_for(issue)
  if @material.get(@next_instalment()) is some(:expected(day)) and day > deadline { return false }
  today <= deadline
}

pub fn Commitment.differs_only_in_material(self, other: Commitment) -> Bool {
  self == Commitment { ..other, material: @material }
}

// Whether nothing but runs has happened to it since it was `earlier`.
pub spec fn Commitment.continues(self, earlier: Commitment) -> Bool {
  @terms == earlier.terms
    and @cadence == earlier.cadence
    and identical(@material, earlier.material)
    and @waivers == earlier.waivers
    and @ends == earlier.ends
    and @runs >= earlier.runs
}

pub fn Commitment.run_in(edit self, issue: Issue) {
  proved require @owes(@next_instalment())
  claim @keeps_history_of(old self)
  claim @continues(old self) and @runs == old @runs + 1 and @last_run == issue
  claim @next_instalment() == @waivers.after((old self).next_instalment())

  next = @waivers.first_kept_from(@next_instalment() + 1)
  proof runs_are_counted(self)
  proof waivers.rank_is_what_ranges_leave(@waivers, next - 1)
  @runs += 1
  @passed_over = next - @runs - 1
  @last_run = issue
}

// Why a change to what's owed is refused.
pub type Conflict = has_run | waived | overtaken

pub fn Commitment.waive(edit self, waiver: Waiver) {
  claim @keeps_history_of(old self)

  spec covers_run = any instalment in waiver.first..=waiver.last { (old self).has_run(instalment) }
  spec overlaps = any other in (old @waivers).list.value {
    waiver.first <= other.last and other.first <= waiver.last
  }

  claim if covers_run { fails :has_run } else if overlaps { fails :waived } else { succeeds }
  claim if fails { identical(self, old self) }
  claim if succeeds {
    every instalment: Int {
      @waivers.covers(instalment)
        == ((old @waivers).covers(instalment) or waiver.covers(instalment))
    }
  }

  Waiver { first, last, .. } = waiver
  next = @next_instalment()
  if @waivers.first_kept_from(first) <= min(last, next - 1) { fail Conflict.has_run }
  if @waivers.has_any(first, last) { fail Conflict.waived }

  proof runs_are_counted(self)
  @waivers = @waivers.plus(waiver)
  proof waivers.ranks_agree(old @waivers, @waivers, next - 1)
  proof waivers.rank_is_what_ranges_leave(@waivers, @waivers.after(next - 1) - 1)
  @passed_over = @waivers.first_kept_from(next) - @runs - 1
}

// Undoes the waiver that begins with this instalment, or returns false if none does.
pub fn Commitment.undo_waiver(edit self, first: Int) -> Bool {
  claim @keeps_history_of(old self)

  spec is_found = any waiver in (old @waivers).list.value { waiver.first == first }
  spec is_overtaken = any instalment: Int { instalment > first and (old self).has_run(instalment) }
  claim if is_found and is_overtaken { fails :overtaken } else { succeeds and result == is_found }

  rest = @waivers.minus(first) else return false
  next = @next_instalment()
  if @waivers.first_kept_from(first) < next { fail Conflict.overtaken }

  proof runs_are_counted(self)
  proof waivers.ranks_agree(@waivers, rest, min(first, next) - 1)
  proof waivers.rank_is_what_ranges_leave(rest, min(first, next) - 1)
  @waivers = rest
  @passed_over = min(first, next) - @runs - 1
  true
}

pub fn Commitment.set_end(edit self, ends: End?) {
  require if ends is some(end) { can_end(@cadence, end) }
  claim @keeps_history_of(old self)
  claim fails
    == (ends is some(end)
      and any instalment: Int { @has_run(instalment) and @is_past(end, instalment) })
  claim @ends == if succeeds { ends } else { old @ends }

  proof runs_are_counted(self)
  proof ranks_are_in_order(@waivers)
  if ends is some(end) and @runs > 0 and @last_by(end) < @waivers.nth_kept(@runs) {
    fail Conflict.has_run
  }

  @ends = ends
}

// A published issue can't change, so a notice can't expire before the one that carried it.
pub fn Commitment.set_expiry(edit self, expires: Day) {
  require @cadence is :notice(notice) and notice.from <= expires
  claim fails == (@last_run is some(issue) and expires < issue.date)
  claim if fails { identical(self, old self) }

  // It keeps no trace of the old date, so it's planned as if it had been entered with the new one.
  claim if succeeds {
    (old @cadence) is :notice(was) and identical(self, Commitment {
      ..old self,
      cadence: :notice(Notice { from: was.from, expires }),
    })
  }

  // Nothing that's published or waived is owed again, and nothing that's owed is let off.
  claim every instalment: Int {
    @has_run(instalment) == (old self).has_run(instalment)
      and @owes(instalment) == (old self).owes(instalment)
  }

  :notice(notice) = @cadence else panic("only a notice expires")
  if @last_run is some(issue) and expires < issue.date { fail Conflict.has_run }
  @cadence = :notice(Notice { from: notice.from, expires })
}

pub proof fn is_published_waived_or_owed(commitment: Commitment, instalment: Int) {
  require instalment >= 1,
    commitment.cadence.has(instalment),
    not commitment.is_past_end(instalment)
  claim [
    commitment.has_run(instalment),
    commitment.waivers.covers(instalment),
    commitment.owes(instalment),
  ].count_of(true) == 1
}

// A plan and its deadlines come from nothing but the calendar and the commitments, so they're
// restored too. This is only here to be proved, and nothing calls it.
pub fn undoing_a_waiver_restores(commitment: Commitment, waiver: Waiver) -> ProofOnly<Bool> {
  claim result

  var changed = copy commitment
  changed.waive(waiver) catch _ { return proof_only(true) }
  was_undone = changed.undo_waiver(waiver.first) catch _ { false }
  proof_only(was_undone and identical(changed, commitment))
}

// This too is only here to be proved. The store's rules see to it that no saved notice ran after it
// expired.
pub fn putting_an_expiry_back_restores(commitment: Commitment, expires: Day) -> ProofOnly<Bool> {
  require commitment.cadence is :notice(notice) and notice.from <= expires
  proved require not (commitment.last_run is some(issue) and commitment.has_expired_by(issue.date))
  claim result

  :notice(was) = commitment.cadence else panic("only a notice expires")
  var changed = copy commitment
  changed.set_expiry(expires) catch _ { return proof_only(true) }
  changed.set_expiry(was.expires) catch _ { return proof_only(false) }
  proof_only(identical(changed, commitment))
}

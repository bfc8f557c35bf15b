// What a newsletter has promised to run: which instalments it still owes, and when each can run.
import json { Json }
import time { Date, epoch_day }
import server/store
import ./cadence { Cadence, can_end, End, Notice }
import ./calendar { Issue }
import ./point { Point }
import ./terms { Terms }
import ./units { add_days, Day }
import ./waivers { Stretch, Waiver, Waivers }

part commitment/material, commitment/changes, proofs/commitment

// Instalments are numbered from 1, and those that aren't waived run in order. A due point is never
// stored: it follows from the cadence and the instalment's number.
pub type Commitment {
  pub terms: Terms,
  pub readonly cadence: Cadence,
  pub readonly runs: Size = 0,
  pub readonly last_run: Issue? = none,
  pub material: Map<Int, Material> = Map(),  // by instalment, for those after the last run
  pub readonly waivers: Waivers = Waivers(),
  pub readonly ends: End? = none,

  // How many instalments before the next one are waived, which saves a plan from counting them.
  passed_over: Size = 0,
}
  claim if @ends is some(end) { can_end(@cadence, end) }
  claim not @waivers.covers(@runs + @passed_over + 1)
  claim @passed_over == @waivers.waived_through(@runs + @passed_over)

pub Commitment is store.Row

pub fn Commitment.new(take terms: Terms, take cadence: Cadence) -> Commitment {
  Commitment { terms, cadence }
}

// The first that's neither published nor waived, even if the commitment doesn't go that far.
pub fn Commitment.next_instalment(self) -> Int { @runs + @passed_over + 1 }

pub spec fn Commitment.has_run(self, instalment: Int) -> Bool {
  1 <= instalment < @next_instalment() and not @waivers.covers(instalment)
}

pub fn Commitment.has_run_all(self, stretch: Stretch) -> Bool {
  require stretch.count >= 1
  claim result == every instalment: Int { not stretch.covers(instalment) or @has_run(instalment) }

  last = stretch.first + stretch.count - 1
  prove stretch.covers(stretch.first) and stretch.covers(last)
  prove every waiver in @waivers.list.value {
    if stretch.first <= waiver.last and waiver.first <= last {
      stretch.covers(max(waiver.first, stretch.first))
        and not @has_run(max(waiver.first, stretch.first))
    }
  }

  stretch.first >= 1 and last < @next_instalment() and not @waivers.has_any(stretch.first, last)
}

pub spec fn Commitment.is_past(self, end: End, instalment: Int) -> Bool {
  match end {
    :runs(most) => @waivers.rank(instalment) > most
    :issue(number) => @cadence.due(instalment) > number
    :date(date) => @cadence.due(instalment) > epoch_day(date)
  }
}

pub spec fn Commitment.is_past_end(self, instalment: Int) -> Bool {
  @ends is some(end) and @is_past(end, instalment)
}

pub spec fn Commitment.wants_place(self, instalment: Int, issue: Issue) -> Bool {
  @cadence.wants_place(instalment, issue) and not @is_past_end(instalment)
}

pub spec fn Commitment.owes(self, instalment: Int) -> Bool {
  instalment >= @next_instalment()
    and not @waivers.covers(instalment)
    and @cadence.has(instalment)
    and not @is_past_end(instalment)
}

// The last instalment that this end would allow.
fn Commitment.last_by(self, end: End) -> Int {
  proved require can_end(@cadence, end)
  claim result >= 0
  claim every instalment: Int {
    if instalment >= 1 and not @waivers.covers(instalment) {
      (instalment > result) == @is_past(end, instalment)
    }
  }

  last: Int? = match end {
    :runs(most) => @waivers.nth_kept(most)
    :issue(number) => @cadence.count_through(:issue(number))
    :date(date) => @cadence.count_through(:date(date))
  }

  last else panic("an end is on its commitment's clock")
}

// It's none if the commitment goes on for ever.
fn Commitment.last_instalment(self) -> Int? {
  if @ends is some(end) { @last_by(end) } else { @cadence.instalment_count() }
}

// Whether the next instalment is past the last. A plan asks this several times for each commitment
// in each issue, and would take up to half as long again if it went by `last_instalment`, which has
// to count dates or walk the waivers. Both ways are proved to agree with `owes`.
fn Commitment.has_ended(self, next_due: Point) -> Bool {
  proved require @cadence.reading(next_due) == @cadence.due(@next_instalment())
  claim result == not @owes(@next_instalment())

  proof runs_are_counted(self)
  match (@ends, next_due) {
    (some(:runs(most)), _) => @runs >= most
    (some(:issue(last)), :issue(due)) => due > last
    (some(:date(last)), :date(due)) => due > last
    else => @cadence.instalment_count() is some(last) and @next_instalment() > last
  }
}

pub fn Commitment.is_owed(self, instalment: Int) -> Bool {
  claim result == @owes(instalment)

  instalment >= @next_instalment()
    and not @waivers.has(instalment)
    and not (@last_instalment() is some(last) and last < instalment)
}

// How many would be owed if this were the last instalment.
pub fn Commitment.count_owed_through(self, last: Int) -> Int { @waivers.count_kept(last) - @runs }

// It's none if there's no end to them.
pub fn Commitment.count_owed(self) -> Int? { @count_owed_through(try @last_instalment()) }

// An instalment can run from its due point on, and is late after `latest`.
pub data Window { due: Point, latest: Point }

pub spec fn Commitment.latest(self, instalment: Int) -> Int {
  if @cadence is :notice(notice) { return epoch_day(notice.expires) }
  @cadence.due(instalment) + @terms.allowed_delay
}

pub spec fn Commitment.is_late(self, instalment: Int, issue: Issue) -> Bool {
  @latest(instalment) < @cadence.clock(issue)
}

pub spec fn Commitment.has_window(self, instalment: Int, due: Point, latest: Point) -> Bool {
  @cadence.reading(due) == @cadence.due(instalment)
    and @cadence.reading(latest) == @latest(instalment)
}

pub fn Commitment.window_of(self, instalment: Int) -> Window {
  claim @has_window(instalment, result.due, result.latest)

  delay = @terms.allowed_delay
  match @cadence {
    :issues(series) => {
      due = series.from + (instalment - 1) * series.every
      Window { due: :issue(due), latest: :issue(due + delay) }
    }
    :dates(rhythm) => {
      due = rhythm.date(instalment - 1)
      Window { due: :date(due), latest: :date(add_days(due, delay)) }
    }
    :notice(notice) => Window { due: :date(notice.from), latest: :date(notice.expires) }
  }
}

// The next instalment's window, or none if nothing is owed.
pub fn Commitment.window(self) -> Window? {
  claim (result is not none) == @owes(@next_instalment())
  claim if result is some(window) { @has_window(@next_instalment(), window.due, window.latest) }

  window = @window_of(@next_instalment())
  if @has_ended(window.due) { none } else { window }
}

pub spec fn Commitment.has_expired_by(self, date: Date) -> Bool {
  @cadence is :notice(notice) and notice.expires < date
}

// Whether the next instalment wants a place in this issue. A late one still does, unless it's a
// notice.
pub fn Commitment.is_due_in(self, issue: Issue) -> Bool {
  claim result == @wants_place(@next_instalment(), issue)

  if @cadence is :notice(notice) and issue.date > notice.expires { return false }
  @window() is some(window) and window.due.is_reached_by(issue)
}

// Whether these are just the owed instalments that would be late in this issue.
pub spec fn Commitment.has_backlog(self, stretches: [Stretch], issue: Issue) -> Bool {
  every instalment: Int {
    stretches.any(stretch => stretch.covers(instalment))
      == (@owes(instalment) and @is_late(instalment, issue))
  }
}

// The owed instalments that are past their allowed delay by this issue.
pub fn Commitment.late_by(self, issue: Issue) -> List<Stretch> {
  claim @has_backlog(result, issue)

  delay = @terms.allowed_delay
  last_late = match @cadence {
    :issues(series) => (issue.number - delay - series.from).ceil_div(series.every)
    :dates(rhythm) => rhythm.count_before(add_days(issue.date, -delay))
    :notice(notice) => if notice.expires < issue.date { 1 } else { 0 }
  }

  @waivers.kept_stretches(@next_instalment(), min(last_late, @last_instalment() else last_late))
}

pub fn Commitment.is_too_soon_for(self, issue: Issue) -> Bool {
  claim result == not @terms.spacing.allows(@last_run, issue)

  last = @last_run else return false
  issue.number - last.number < @terms.spacing.issues
    or time.days_between(last.date, issue.date) < @terms.spacing.days
}

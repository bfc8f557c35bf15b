// A slow, plain model of planning, for a newsletter that comes out on Mondays. It counts in days of
// March, and calls the real code only to build that code's inputs.
import random
import ./calendar { Adjustment, Calendar }
import ./commitment { Cadence, Commitment, Spacing }
import ./rhythm { EveryDays }
import ./samples { every_issues, march, monday_calendar, notice, promise }

pub const issue_count = 6

type Kind = by_issues | by_days | notice

data Feature {
  id: Text,
  kind: Kind,
  from: Int,
  every: Int,
  delay: Int,
  words: Int,
  issues_apart: Int,
  days_apart: Int,
  lead_days: Int,
  ready_count: Int,  // the instalments that are ready
  expected_on: Int,  // for the one after those
}

pub type World {
  today: Int,
  published: List<Int>,
  adjustments: Map<Int, Adjustment>,
  features: List<Feature>,
}

// The numbers are small and round, so that ties and exact fits are common.
pub fn random_world(seed: u32) -> World {
  var rng = random.new(seed), adjustments = Map<Int, Adjustment>()
  for _ in 0..rng.below(6) {
    is_special = rng.below(2) == 0
    day = if is_special { 2 + rng.below(45) } else { 8 + 7 * rng.below(6) }
    adjustments[day] = Adjustment {
      is_special,
      is_skipped: rng.below(2) == 0,
      word_limit: 100 + 100 * rng.below(10),
    }
  }

  features = List.filled_by(rng.below(7), at => random_feature("{at}", edit rng))
  published: List<Int> = if rng.below(2) == 0 { [1] } else { [] }
  World { today: 1 + rng.below(12), published, adjustments, features }
}

fn random_feature(id: Str, edit rng: random.Rng) -> Feature {
  kind = Kind.all[rng.below(3)]
  scale = if kind is :by_issues { 4 } else { 20 }
  Feature {
    id,
    kind,
    from: 1 + rng.below(scale),
    every: 1 + rng.below(scale),
    delay: rng.below(scale),
    words: 100 + 100 * rng.below(8),
    issues_apart: rng.below(3),
    days_apart: rng.below(10),
    lead_days: rng.below(9),
    ready_count: rng.below(3),
    expected_on: rng.below(30),
  }
}

pub fn World.calendar(self) -> Calendar {
  monday_calendar(@adjustments.map((day, adjustment) => (day, adjustment)), @published, @today)
}

pub fn World.commitments(self) -> Map<Text, Commitment> {
  Map.of(@features, feature => (feature.id, feature.commitment()))
}

fn Feature.commitment(self) -> Commitment {
  cadence: Cadence = match @kind {
    :by_issues => every_issues(@every, @from)
    :by_days => :dates(:days(EveryDays { every: @every, from: march(@from) }))
    :notice => notice(@from, @from + @delay)
  }

  var made = promise(cadence, @words, @delay, Spacing { issues: @issues_apart, days: @days_apart })
  made.terms.writer = "bo"
  made.terms.lead_days = @lead_days
  for instalment in 1..=@ready_count { made.material[instalment] = :ready }
  made.material[@ready_count + 1] = :expected(march(@expected_on))
  made
}

data Slot { number: Int, day: Int, limit: Int }

// Every issue from the first, until long after any of the plan's deadlines.
fn World.slots(self) -> List<Slot> {
  var slots = List<Slot>()
  for day in 1..300 {
    adjustment = @adjustments.get(day) else Adjustment {}
    goes_out =
      day >= @today and (day % 7 == 1 or adjustment.is_special) and not adjustment.is_skipped
    if goes_out or @published.has(day) {
      slots.push(Slot { number: slots.size + 1, day, limit: adjustment.word_limit else 1000 })
    }
  }

  slots
}

// How far past the instalment's due point the slot is, on the feature's own clock.
fn Feature.lateness(self, instalment: Int, slot: Slot) -> Int {
  clock = if @kind is :by_issues { slot.number } else { slot.day }
  clock - @from - (instalment - 1) * @every
}

fn Feature.can_follow(self, runs: [Slot], slot: Slot, today: Int) -> Bool {
  arrives = if runs.size == @ready_count { max(today, @expected_on) } else { today }
  (runs.size < @ready_count or arrives + @lead_days <= slot.day)
    and runs.all(
      run => run.number + @issues_apart <= slot.number and run.day + @days_apart <= slot.day
    )
}

// Each coming issue's items, as a feature's id and an instalment.
pub fn World.running_lists(self) -> List<List<(Text, Int)>> {
  slots = @slots()
  var runs = @features.map(_ => List<Slot>()), lists = List<List<(Text, Int)>>()
  for slot in slots[@published.size..][..issue_count] {
    var queue = List<(Int, Int, Int, Int)>()
    for at, feature in @features {
      instalment = runs[at].size + 1
      lateness = feature.lateness(instalment, slot)
      is_over = feature.kind is :notice and (instalment > 1 or lateness > feature.delay)
      if lateness < 0 or is_over or not feature.can_follow(runs[at], slot, @today) { continue }

      not_late = slots.count(other => feature.lateness(instalment, other) <= feature.delay)
      not_due = slots.count(other => feature.lateness(instalment, other) < 0)
      rank = if feature.kind is :notice and not_late == slot.number { 0 } else { 1 }
      queue.push((rank, not_late, not_due, at))
    }

    var room = slot.limit, list = List<(Text, Int)>()
    for (_, _, _, at) in queue.sorted() {
      if @features[at].words > room { continue }
      room -= @features[at].words
      runs[at].push(slot)
      list.push((@features[at].id, runs[at].size))
    }

    lists.push(list)
  }

  lists
}

// The instalments that these lists don't carry in time, and for which any later issue is too late.
pub fn World.not_in_time(self, lists: [List<(Text, Int)>]) -> List<(Text, Int)> {
  slots = @slots()
  coming = slots[@published.size..]
  var missed = List<(Text, Int)>()
  for feature in @features {
    last = if feature.kind is :notice { 1 } else { 300 }
    for instalment in 1..=last {
      at = lists.find_where(list => list.has((feature.id, instalment))) else lists.size
      if feature.lateness(instalment, coming[at]) > feature.delay {
        missed.push((feature.id, instalment))
      }
    }
  }

  missed
}

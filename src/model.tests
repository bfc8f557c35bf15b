// A slow, plain model of planning, for a newsletter with a weekly rhythm. It counts in days of
// March, and uses the real code only to build that code's inputs and to hold the answers.
import random
import ./broken_promises { BrokenPromise, Reason }
import ./cadence { Cadence, End }
import ./calendar { Adjustment, Calendar, Issue }
import ./commitment { Commitment, Material }
import ./deadlines { Deadline }
import ./planner { Postponed }
import ./point { Point }
import ./rhythm { EveryDays }
import ./running_list { Item, Obstacle }
import ./samples { every_issues, march, notice, promise, weekly_on }
import ./terms { Spacing }
import ./waivers { Waiver }

pub const issue_count = 6

pub type Kind = by_issues | by_days | notice

// An issue, published or coming.
pub data Slot { number: Int, day: Int, limit: Int, is_special: Bool }

pub data Feature {
  id: Text,
  title: Text,
  kind: Kind,
  from: Int,
  every: Int,
  delay: Int,
  words: Int,
  issues_apart: Int,
  days_apart: Int,
  writer: Text?,
  lead_days: Int,
  reports: Map<Int, Material>,   // by instalment
  runs: Map<Int, Slot> = Map(),  // by instalment
  waivers: List<Waiver> = [],
  ends: End? = none,
}

pub data World {
  today: Int = 1,
  weekdays: List<Int> = [1],
  published: List<Int> = [],
  adjustments: Map<Int, Adjustment> = Map(),
  features: List<Feature> = [],
}

// The numbers are small and round, so that ties and exact fits are common. `size` limits the
// adjustments and the features, and it takes many of both for an issue's size to decide anything.
pub fn random_world(seed: u32, size: Int = 6) -> World {
  var rng = random.new(seed), adjustments = Map<Int, Adjustment>()
  for _ in 0..rng.below(size) {
    is_special = rng.below(2) == 0
    day = if is_special { 2 + rng.below(45) } else { 8 + 7 * rng.below(6) }
    adjustments[day] = Adjustment {
      is_special,
      is_skipped: rng.below(2) == 0,
      word_limit: 100 + 100 * rng.below(10),
    }
  }

  features =
    List.filled_by(rng.below(size + 1), at => random_feature(at.zero_pad(2), "bo", edit rng))
  published: List<Int> = if rng.below(2) == 0 { [1] } else { [] }
  var world = World { today: 1 + rng.below(12), published, adjustments, features }

  // Waivers and ends thin a plan out, so each world is also tried without them.
  has_waivers_and_ends = each(false, true)
  for edit feature in world.features {
    if not has_waivers_and_ends { break }

    for _ in 0..rng.below(4) { _ = feature.waive(feature.random_waiver(edit rng)) }
    _ = feature.set_end(feature.random_end(edit rng))
  }

  for slot in world.slots()[..published.size] {
    for edit feature in world.features {
      if feature.is_due(slot) and rng.below(2) == 0 { _ = feature.run(slot) }
    }
  }

  world
}

pub fn random_feature(id: Str, writer: Str, edit rng: random.Rng) -> Feature {
  kind = Kind.all[rng.below(3)]
  scale = if kind is :by_issues { 4 } else { 20 }
  reports = List.filled_by(rng.below(5), _ => (1 + rng.below(3), random_material(edit rng)))
  Feature {
    id,
    title: "Feature {id}",
    kind,
    from: 1 + rng.below(scale),
    every: 1 + rng.below(scale),
    delay: rng.below(scale),
    words: 100 + 100 * rng.below(8),
    issues_apart: rng.below(3),
    days_apart: rng.below(10),
    writer: if rng.below(4) == 0 { none } else { writer },
    lead_days: rng.below(9),
    reports: Map.of_pairs(reports),
  }
}

pub fn random_material(edit rng: random.Rng) -> Material {
  if rng.below(2) == 0 { :ready } else { :expected(march(rng.below(30))) }
}

pub fn Feature.random_waiver(self, edit rng: random.Rng) -> Waiver {
  first = 1 + rng.below(if @kind is :notice { 2 } else { @next() + 6 })
  Waiver { first, last: first + rng.below(3) }
}

pub fn Feature.random_end(self, edit rng: random.Rng) -> End? {
  reading = 1 + rng.below(@due(@next() + 4))
  match rng.below(4) {
    0 => :runs(1 + rng.below(@runs.size + 3))
    1 => :issue(reading)
    2 => :date(march(reading))
    else => none
  }
}

pub fn World.calendar(self) -> Calendar {
  by_date = Map.of_pairs(@adjustments.map((day, adjustment) => (march(day), adjustment)))
  Calendar(weekly_on(@weekdays), by_date, @published.map(march), march(@today))
}

pub fn World.commitments(self) -> Map<Text, Commitment> {
  Map.of(@features, feature => (feature.id, feature.commitment()))
}

pub fn Feature.commitment(self) -> Commitment {
  cadence: Cadence = match @kind {
    :by_issues => every_issues(@every, @from)
    :by_days => :dates(:days(EveryDays { every: @every, from: march(@from) }))
    :notice => notice(@from, @from + @delay)
  }

  delay = if @kind is :notice { 0 } else { @delay }
  var made = promise(cadence, @words, delay, Spacing { issues: @issues_apart, days: @days_apart })
  made.terms.title = @title
  made.terms.writer = @writer
  made.terms.lead_days = @lead_days
  made.material = @reports
  for waiver in @waivers {
    made.waive(waiver) catch _ { panic("the model allowed that waiver") }
  }

  for _, slot in @runs { made.run_in(slot.issue()) }
  made.set_end(@ends) catch _ { panic("the model allowed that end") }
  made
}

fn Slot.issue(self) -> Issue {
  Issue { number: @number, date: march(@day), word_limit: @limit, is_special: @is_special }
}

pub fn World.adjustment(self, day: Int) -> Adjustment { @adjustments.get(day) else Adjustment {} }

fn weekday(day: Int) -> Int { (day - 1) % 7 + 1 }

// Whether the day has a regular issue or a special edition, even one that's skipped.
pub fn World.has_issue(self, day: Int) -> Bool {
  @weekdays.has(weekday(day)) or @adjustment(day).is_special
}

fn World.is_to_come(self, day: Int) -> Bool {
  @has_issue(day) and day >= @today and @published.all(earlier => earlier < day)
}

pub fn World.skipped(self) -> List<Int> {
  @adjustments.keys().sorted().filter(day => @is_to_come(day) and @adjustment(day).is_skipped)
}

// The issues that have passed since the latest published one, and aren't skipped.
pub fn World.unrecorded(self) -> List<Slot> {
  var slots = List<Slot>()
  for day in (@published.last() else 0) + 1..@today {
    Adjustment { is_special, is_skipped, word_limit } = @adjustment(day)
    if @has_issue(day) and not is_skipped {
      slots.push(Slot { number: @published.size + 1, day, limit: word_limit else 1000, is_special })
    }
  }

  slots
}

pub fn World.change_rhythm(edit self, weekdays: List<Int>) {
  gained = weekdays.filter(on => not @weekdays.has(on))
  @adjustments.retain((day, adjustment) => {
    not (adjustment.is_special and adjustment.is_skipped and gained.has(weekday(day)))
  })

  @weekdays = weekdays
}

// Every issue from the first, until long after any of the plan's deadlines.
fn World.slots(self) -> List<Slot> {
  var slots = List<Slot>()
  for day in 1..300 {
    Adjustment { is_special, is_skipped, word_limit } = @adjustment(day)
    goes_out = @is_to_come(day) and not is_skipped
    if goes_out or @published.has(day) {
      slots.push(Slot { number: slots.size + 1, day, limit: word_limit else 1000, is_special })
    }
  }

  slots
}

pub fn World.coming(self) -> List<Slot> { copy @slots()[@published.size..] }

// The instalment's due point, on the feature's own clock.
fn Feature.due(self, instalment: Int) -> Int { @from + (instalment - 1) * @every }

fn Feature.point(self, reading: Int) -> Point {
  if @kind is :by_issues { :issue(reading) } else { :date(march(reading)) }
}

// How far past the instalment's due point the slot is.
fn Feature.lateness(self, instalment: Int, slot: Slot) -> Int {
  clock = if @kind is :by_issues { slot.number } else { slot.day }
  clock - @due(instalment)
}

pub fn Feature.is_waived(self, instalment: Int) -> Bool {
  @waivers.any(waiver => waiver.first <= instalment <= waiver.last)
}

fn Feature.is_past(self, ends: End?, instalment: Int) -> Bool {
  match ends {
    none => @kind is :notice and instalment > 1
    some(:issue(number)) => @due(instalment) > number
    some(:date(date)) => march(@due(instalment)) > date
    some(:runs(most)) => {
      var left: Int = most, last = 0
      while left > 0 {
        last += 1
        if not @is_waived(last) { left -= 1 }
      }

      instalment > last
    }
  }
}

pub fn Feature.owes(self, instalment: Int) -> Bool {
  not (@runs.has(instalment) or @is_waived(instalment) or @is_past(@ends, instalment))
}

// The first instalment that's neither published nor waived.
pub fn Feature.next(self) -> Int {
  var instalment = 1
  while @runs.has(instalment) or @is_waived(instalment) { instalment += 1 }
  instalment
}

// Returns the error's code if it's refused.
pub fn Feature.waive(edit self, waiver: Waiver) -> Text? {
  covered = List.filled_by(waiver.last - waiver.first + 1, at => waiver.first + at)
  if @kind is :notice and covered != [1] { return "bad_request" }
  if covered.any(instalment => @runs.has(instalment)) { return "has_run" }
  if covered.any(instalment => @is_waived(instalment)) { return "waived" }
  @waivers.push(waiver)
  none
}

// Returns the status.
pub fn Feature.undo_waiver(edit self, first: Int) -> Int {
  at = @waivers.find_where(waiver => waiver.first == first) else return 404
  if @runs.any((instalment, _) => instalment > first) { return 409 }
  @waivers.remove(at)
  204
}

// Returns the error's code if it's refused.
pub fn Feature.set_end(edit self, ends: End?) -> Text? {
  fits = match ends {
    none => true
    some(:runs(_)) => @kind is not :notice
    some(:issue(_)) => @kind is :by_issues
    some(:date(_)) => @kind is :by_days
  }

  if not fits { return "bad_request" }
  if @runs.any((instalment, _) => @is_past(ends, instalment)) { return "has_run" }
  @ends = ends
  none
}

// Returns the error's code if it's refused.
pub fn Feature.set_expiry(edit self, day: Int) -> Text? {
  if @kind is not :notice or day < @from { return "bad_request" }
  if @runs.any((_, slot) => slot.day > day) { return "has_run" }
  @delay = day - @from
  none
}

fn Feature.is_due(self, slot: Slot) -> Bool {
  lateness = @lateness(@next(), slot)
  has_expired = @kind is :notice and lateness > @delay
  @owes(@next()) and lateness >= 0 and not has_expired
}

fn Feature.is_ready(self, instalment: Int) -> Bool {
  @writer is none or @reports.get(instalment) is some(:ready)
}

fn Feature.is_too_soon(self, slot: Slot) -> Bool {
  @runs.any(
    (_, run) => slot.number < run.number + @issues_apart or slot.day < run.day + @days_apart
  )
}

fn Feature.obstacle(self, slot: Slot, room: Int, today: Int) -> Obstacle? {
  if @is_too_soon(slot) { return :spacing }

  deadline = slot.day - @lead_days
  comes_late = @reports.get(@next()) is some(:expected(date)) and date > march(deadline)
  if not @is_ready(@next()) and (comes_late or today > deadline) { return :material }
  if @words > room { :no_room } else { none }
}

fn Feature.run(edit self, slot: Slot) -> Item {
  instalment = @next()
  @runs[instalment] = slot
  due = @due(instalment)
  Item {
    commitment: @id,
    instalment,
    title: @title,
    words: @words,
    due: @point(due),
    latest: @point(due + @delay),
  }
}

// Why the item at this place in a list can't be published.
pub data Refusal { at: Int, code: Text }

// Publishes the issue with these features, or fails at the first that can't run in it.
pub fn World.publish(edit self, slot: Slot, ids: [Text]) -> List<Item> {
  var features = copy @features, items = List<Item>()
  for at, id in ids {
    edit feature = features.first_where(other => other.id == id)
      else fail Refusal { at, code: "not_found" }
    if not feature.is_due(slot) { fail Refusal { at, code: "not_due" } }
    if feature.is_too_soon(slot) { fail Refusal { at, code: "spacing" } }
    if not feature.is_ready(feature.next()) { fail Refusal { at, code: "material" } }
    if items.sum(item => item.words) + feature.words > slot.limit {
      fail Refusal { at, code: "no_room" }
    }

    items.push(feature.run(slot))
  }

  @features = features
  @published.push(slot.day)
  items
}

pub data Filled { issue: Issue, items: List<Item> = [], postponed: List<Postponed> = [] }

pub fn World.plan(self, count: Int = issue_count) -> List<Filled> {
  slots = @slots()
  var features = copy @features, plan = List<Filled>()
  for slot in @coming().first_items(count) {
    var queue = List<(Int, Int, Int, Int)>()
    for at, feature in features {
      if not feature.is_due(slot) { continue }

      in_time = slots.filter(other => feature.lateness(feature.next(), other) <= feature.delay)
      usable = in_time.filter(other => other.number >= slot.number and other.limit >= feature.words)
      runs_out = usable.last()?.number else in_time.size
      not_due = slots.count(other => feature.lateness(feature.next(), other) < 0)
      rank = if feature.kind is :notice and runs_out == slot.number { 0 } else { 1 }
      queue.push((rank, runs_out, not_due, at))
    }

    var filled = Filled { issue: slot.issue() }
    for (_, _, _, at) in queue.sorted() {
      edit feature = features[at]
      room = slot.limit - filled.items.sum(item => item.words)
      if feature.obstacle(slot, room, @today) is some(reason) {
        instalment = feature.next()
        due = feature.point(feature.due(instalment))
        filled.postponed.push(Postponed { commitment: feature.id, instalment, due, reason })
      } else {
        filled.items.push(feature.run(slot))
      }
    }

    plan.push(filled)
  }

  plan
}

// Which of the plan's issues carries the instalment.
fn Feature.place_in(self, plan: [Filled], instalment: Int) -> Int? {
  plan.find_where(filled => {
    filled.items.any(item => item.commitment == @id and item.instalment == instalment)
  })
}

// The instalments that the plan doesn't carry in time, and for which any later issue is too late.
// They're in the order of their features.
pub fn World.broken_promises(self) -> List<BrokenPromise> {
  (plan, coming) = (@plan(), @coming())
  var broken = List<BrokenPromise>()
  for feature in @features {
    var left_out = List<BrokenPromise>()
    for instalment in 1..=300 {
      if not feature.owes(instalment) { continue }

      place = feature.place_in(plan, instalment)
      slot = coming[place else plan.size]
      if feature.lateness(instalment, slot) <= feature.delay { continue }

      missed = BrokenPromise {
        commitment: feature.id,
        title: feature.title,
        instalment,
        due: feature.point(feature.due(instalment)),
        latest: feature.point(feature.due(instalment) + feature.delay),
        outcome: if feature.kind is :notice { :expires } else { :not_planned },
        reason: feature.why_late(instalment, coming, plan),
      }

      if place is not none {
        broken.push(BrokenPromise { ..missed, outcome: :runs_late, runs_on: march(slot.day) })
      } else if left_out.last() is some(entry) and entry.instalment + entry.count == instalment {
        left_out[left_out.size - 1].count += 1
      } else {
        left_out.push(missed)
      }
    }

    broken.append(left_out)
  }

  broken
}

fn Feature.why_late(self, instalment: Int, coming: [Slot], plan: [Filled]) -> Reason {
  last_chance =
    coming.find_last_where(slot => 0 <= @lateness(instalment, slot) <= @delay) else return :no_issue
  held = plan[last_chance].postponed.first_where(
    entry => entry.commitment == @id and entry.instalment == instalment
  ) else return :backlog
  Reason.from_name(held.reason.name) else panic("only what's due is postponed")
}

// Those that fall by the last issue in view, in the order of their features. No feature has over 8
// lead days, and there's at most one issue a day, so 8 more issues are as good as 120.
pub fn World.deadlines(self) -> List<Deadline> {
  (plan, coming) = (@plan(issue_count + 8), @coming())
  var owed = List<Deadline>()
  for feature in @features {
    writer = feature.writer else continue
    for instalment in 1..=300 {
      slot = coming[feature.place_in(plan, instalment) else continue]
      deadline = slot.day - feature.lead_days
      if feature.is_ready(instalment) or deadline > coming[issue_count - 1].day { continue }

      owed.push(Deadline {
        deadline: march(deadline),
        writer,
        commitment: feature.id,
        title: feature.title,
        instalment,
        words: feature.words,
        runs_on: march(slot.day),
        material: feature.reports.get(instalment),
      })
    }
  }

  owed
}

// Takes the real server and the plain model through the same weeks of editing. That covers what the
// planner's proofs don't: saving each edit, loading the planner's inputs and sending its answers.
import json
import random { Rng }
import server/scenarios { Reply, TestClient, day, kill, start, wait }
import ./broken_promises { BrokenPromise }
import ./cadence { Cadence, End }
import ./calendar { Adjustment }
import ./deadlines { Deadline }
import ./model { Slot, World, issue_count }
import ./samples { march, weekly_on }
import ./scenes { id_of, log_in, ready, sign_up, start_newsletter, with_server }
import ./waivers { Waiver }

type Step =
  | enter
  | withdraw
  | change_terms
  | report
  | waive
  | undo_waiver
  | set_end
  | set_expiry
  | adjust_issue
  | add_special
  | change_rhythm
  | publish_plan
  | publish_chosen
  | hand_in_and_publish
  | record_past
  | wait
  | restart

// One newsletter, on the server and in the model.
type Desk {
  editor: TestClient,
  path: Text,
  world: World = World {},
  gone: List<Text> = ["nonsense"],
  rng: Rng,
}

test "the server agrees with a plain model after every edit" (seed: u32) with scenarios {
  set_time_limit(120s)
  compare_after_each(Step.all, seed)
}

// Among all the other steps, a rhythm would seldom meet a cancelled special edition.
test "the server agrees with a plain model as the rhythm changes" (seed: u32) with scenarios {
  set_time_limit(120s)
  compare_after_each([:add_special, :adjust_issue, :adjust_issue, :change_rhythm], seed)
}

test "the server agrees with a plain model as what's owed changes" (seed: u32) with scenarios {
  set_time_limit(120s)
  compare_after_each([:waive, :waive, :undo_waiver, :set_end, :report, :hand_in_and_publish], seed)
}

test "the server agrees with a plain model as notices are corrected" (seed: u32) with scenarios {
  set_time_limit(120s)
  compare_after_each([:set_expiry, :set_expiry, :enter, :report, :hand_in_and_publish], seed)
}

test "the server agrees with a plain model as issues pass unrecorded" (seed: u32) with scenarios {
  set_time_limit(120s)
  compare_after_each(
    [:wait, :wait, :add_special, :adjust_issue, :change_rhythm, :record_past, :publish_chosen],
    seed,
  )
}

test "the server agrees with a plain model on why a list is refused" (seed: u32) with scenarios {
  set_time_limit(120s)
  compare_after_each(
    [
      :publish_chosen,
      :publish_chosen,
      :hand_in_and_publish,
      :report,
      :change_terms,
      :enter,
      :withdraw,
    ],
    seed,
  )
}

fn compare_after_each(steps: [Step], seed: u32) {
  with_server(() => {
    ann = sign_up("ann")
    var desk = Desk { editor: ann, path: start_newsletter(ann), rng: random.new(seed) }
    for _ in 0..4 { desk.enter() }
    for _ in 0..30 {
      desk.take_step(steps[desk.rng.below(steps.size)])
      desk.compare()
    }
  })
}

fn Desk.compare(self) {
  plan = @editor.get("{@path}/plan?issues={issue_count}")
  expect plan.int_at("issues.size") == issue_count
  for at, filled in @world.plan() {
    expect plan.int_at("issues.{at}.number") == filled.issue.number
    expect plan.text_at("issues.{at}.date") == "{filled.issue.date}"
    expect plan.int_at("issues.{at}.word_limit") == filled.issue.word_limit
    expect plan.json_at("issues.{at}.is_special") == "{filled.issue.is_special}"
    expect plan.int_at("issues.{at}.words") == filled.items.sum(item => item.words)
    expect plan.json_at("issues.{at}.items") == json.encode(filled.items)
    expect plan.json_at("issues.{at}.postponed") == json.encode(filled.postponed)
  }

  expect @editor.get("{@path}/issues").json_at("skipped")
    == json.encode(@world.skipped().map(march))

  // Ids sort in the order in which they were made, which is the model's order.
  broken = json.decode<List<BrokenPromise>>(plan.json_at("broken_promises"))
  expect broken.sorted_by(entry => entry.commitment[..]) == @world.broken_promises()

  reply = @editor.get("{@path}/deadlines?issues={issue_count}")
  owed = json.decode<List<Deadline>>(reply.json_at("deadlines"))
  expect owed.sorted_by(entry => entry.commitment[..]) == @world.deadlines()
  @compare_commitments()
}

data Numbered { instalment: Int }

data Progress is json.Json {
  cadence: Cadence,
  ends: End?,
  waivers: List<Waiver>,
  runs: Int,
  owed: Int?,
  next: Numbered?,
  reported: List<Numbered>,
}

fn Desk.compare_commitments(self) {
  listed = @editor.get("{@path}/commitments").json_at("commitments")
  expect json.decode<List<Progress>>(listed) == @world.features.map(feature => {
    owed = List
      .filled_by(300, at => Numbered { instalment: at + 1 })
      .filter(it => feature.owes(it.instalment))
    Progress {
      cadence: feature.commitment().cadence,
      ends: feature.ends,
      waivers: feature.waivers.sorted_by(waiver => waiver.first),
      runs: feature.runs.size,
      owed: if feature.kind is :notice or feature.ends is not none { owed.size } else { none },
      next: owed.first(),
      reported: owed.filter(it => feature.reports.has(it.instalment)),
    }
  })
}

fn Desk.take_step(edit self, step: Step) {
  at = @rng.below(@world.features.size)
  match step {
    :enter => @enter()
    :withdraw => if @world.features.size > 1 { @withdraw(at) }
    :change_terms => @change_terms(at)
    :report => @report(at)
    :waive => @waive(at)
    :undo_waiver => @undo_waiver(at)
    :set_end => @set_end(at)
    :set_expiry => @set_expiry(at)
    :adjust_issue => @adjust_issue()
    :add_special => @add_special()
    :change_rhythm => @change_rhythm()
    :publish_plan => @publish(@world.coming()[0], none)
    :publish_chosen => @publish(@world.coming()[0], @choose_from(at))
    :record_past => if @rng.choice(@world.unrecorded()) is some(slot) {
      @publish(slot, @choose_from(at))
    }
    :hand_in_and_publish => @hand_in_and_publish()
    :wait => {
      days = 1 + @rng.below(7)
      wait(day * days)
      @world.today += days
      @editor = log_in("ann")  // A session lasts only a month.
    }
    :restart => {
      kill()
      start([])
    }
  }
}

fn Desk.path_of(self, at: Int) -> Text { "{@path}/commitments/{@world.features[at].id}" }

fn Desk.enter(edit self) {
  var feature = model.random_feature("{@rng.below(1000)}", id_of(@editor), edit @rng)
  commitment = feature.commitment()
  terms = json.encode(commitment.terms).trim_suffix("}")
  body = terms + `,"cadence":` + json.encode(commitment.cadence) + "}"
  feature.id = @editor.post("{@path}/commitments", body).text_at("id")
  feature.reports.clear()
  @world.features.push(feature)
}

fn Desk.withdraw(edit self, at: Int) {
  expect @editor.delete(@path_of(at)).status() == 204
  @gone.push(@world.features.remove(at).id)
}

fn Desk.change_terms(edit self, at: Int) {
  edit feature = @world.features[at]
  feature.words = 100 + 100 * @rng.below(8)
  feature.issues_apart = @rng.below(3)
  feature.lead_days = @rng.below(9)
  if feature.kind is not :notice { feature.delay = @rng.below(4) }
  body = json.encode(feature.commitment().terms)
  expect @editor.patch(@path_of(at), body).status() == 200
}

fn Desk.report(edit self, at: Int) {
  path = @path_of(at)
  edit feature = @world.features[at]
  instalment = feature.next() + @rng.below(2)
  material = model.random_material(edit @rng)
  body = json.object().put("material", material).finish()
  status = @editor.put("{path}/instalments/{instalment}", body).status()
  if feature.writer is none or feature.is_waived(instalment) {
    expect status == 409
  } else if not feature.owes(instalment) {
    expect status == 404
  } else {
    expect status == 200
    feature.reports[instalment] = material
  }
}

fn Desk.waive(edit self, at: Int) {
  waiver = @world.features[at].random_waiver(edit @rng)
  reply = @editor.post("{@path_of(at)}/waivers", json.encode(waiver))
  expect error_in(reply) == @world.features[at].waive(waiver)
}

fn error_in(reply: Reply) -> Text? {
  if reply.status() < 300 { none } else { reply.text_at("error") }
}

fn Desk.undo_waiver(edit self, at: Int) {
  firsts: List<Int> =
    @world.features[at].waivers.map(waiver => Int(waiver.first)) + [1 + @rng.below(6)]
  first = firsts[@rng.below(firsts.size)]
  status = @editor.delete("{@path_of(at)}/waivers/{first}").status()
  expect status == @world.features[at].undo_waiver(first)
}

fn Desk.set_end(edit self, at: Int) {
  ends = @world.features[at].random_end(edit @rng)
  reply = @editor.patch(@path_of(at), `{"ends":` + json.encode(ends) + "}")
  expect error_in(reply) == @world.features[at].set_end(ends)
}

// Half of the dates are close to the feature's first, where they're likeliest to be refused.
fn Desk.set_expiry(edit self, at: Int) {
  chosen = @world.features[at].from - 1 + @rng.below(if @rng.below(2) == 0 { 5 } else { 60 })
  reply = @editor.patch(@path_of(at), json.object().put("expires", "{march(chosen)}").finish())
  expect error_in(reply) == @world.features[at].set_expiry(chosen)
}

// Skips, restores or resizes an issue that's coming or was adjusted before.
fn Desk.adjust_issue(edit self) {
  days = @world.coming()[..issue_count].map(slot => slot.day) + @world.adjustments.keys()
  chosen = days[@rng.below(days.size)]
  (is_skipped, word_limit) = (@rng.below(2) == 0, 100 + 100 * @rng.below(10))
  body = json.object().put("is_skipped", is_skipped).put("word_limit", word_limit).finish()
  is_open = @world.published.all(earlier => earlier < chosen)
  status = @editor.patch("{@path}/issues/{march(chosen)}", body).status()
  expect status == if not is_open { 409 } else if @world.has_issue(chosen) { 200 } else { 404 }
  if status == 200 {
    @world.adjustments[chosen] = Adjustment { ..@world.adjustment(chosen), is_skipped, word_limit }
  }
}

fn Desk.add_special(edit self) {
  chosen = @world.today + @rng.below(30)
  is_free = not @world.has_issue(chosen) and @world.published.all(earlier => earlier < chosen)
  body = json.object().put("date", "{march(chosen)}").finish()
  expect @editor.post("{@path}/issues", body).status() == if is_free { 201 } else { 409 }
  if is_free { @world.adjustments[chosen] = Adjustment { is_special: true } }
}

fn Desk.change_rhythm(edit self) {
  weekdays = Set.of(List.filled_by(1 + @rng.below(3), _ => 1 + @rng.below(7))).keys().sorted()
  body = json.object().put("rhythm", weekly_on(weekdays).rhythm).finish()
  expect @editor.patch(@path, body).status() == 200
  @world.change_rhythm(weekdays)
}

// Otherwise most plans would be refused for their material, and few instalments would run.
fn Desk.hand_in_and_publish(edit self) {
  for edit feature in @world.features {
    next = feature.next()
    if feature.writer is none or not feature.owes(next) { continue }

    expect @editor.put("{@path}/commitments/{feature.id}/instalments/{next}", ready).status() == 200
    feature.reports[next] = :ready
  }

  @publish(@world.coming()[0], none)
}

// Now and then, one of the ids was withdrawn or never entered.
fn Desk.choose_from(edit self, at: Int) -> List<Text> {
  var ids = @world.features[at..].first_items(@rng.below(3)).map(it => it.id)
  if @rng.below(4) == 0 {
    ids.insert(@rng.below(ids.size + 1), @gone[@rng.below(@gone.size)])
  }

  ids
}

fn Desk.publish(edit self, slot: Slot, chosen: List<Text>?) {
  skip_unrecorded = @rng.below(2) == 0
  var body = json.object().put("date", "{march(slot.day)}")
  if skip_unrecorded { body = body.put("skip_unrecorded", true) }
  if chosen is some(ids) { body = body.put("commitments", ids) }
  reply = @editor.post("{@path}/published", body.finish())

  passed_over = @world.unrecorded().filter(other => other.day < slot.day)
  if not skip_unrecorded and passed_over.first() is some(missed) {
    expect reply.status() == 409 and reply.text_at("error") == "unrecorded"
    expect reply.text_at("message").contains("{march(missed.day)}")
    return
  }

  ids = chosen else @world.plan()[0].items.map(item => item.commitment)
  items = @world.publish(slot, ids) catch refusal {
    expect reply.status() == if refusal.code == "not_found" { 404 } else { 409 }
    expect reply.text_at("error") == refusal.code
    expect reply.text_at("field") == "commitments[{refusal.at}]"
    return
  }

  expect reply.status() == 201
  expect @editor.get("{@path}/published").json_at("issues.0") == reply.body
  expect reply.json_at("items") == json.encode(items)
  expect reply.int_at("number") == slot.number
  expect reply.int_at("word_limit") == slot.limit
}

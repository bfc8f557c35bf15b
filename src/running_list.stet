// What one issue carries. Planning and publishing both build it with `add`, so neither can overfill
// an issue or run an instalment that isn't due.
import json { Json }
import server/store
import ./calendar { Issue }
import ./commitment { Commitment }
import ./point { Point }
import ./units { Title, Words }

// One instalment of a commitment, in the issue that carries it.
pub data Item is Json {
  commitment: Text,
  instalment: Int,
  title: Title,
  words: Words,
  due: Point,
  latest: Point,
}

pub spec fn Item.is_instalment_of(self, commitment: Commitment) -> Bool {
  @title == commitment.terms.title
    and @words == commitment.terms.words
    and commitment.has_window(@instalment, @due, @latest)
}

pub type RunningList {
  pub readonly issue: Issue,
  pub readonly items: List<Item> = [],
  pub readonly words: Size = 0,
}
  claim @words == @items.sum(item => item.words)
  claim @words <= @issue.word_limit

pub RunningList is store.Row

pub fn RunningList.new(issue: Issue) -> RunningList { RunningList { issue } }

// Why a commitment's next instalment can't go in an issue.
pub type Obstacle = not_due | spacing | material | no_room
pub Obstacle is Json

spec fn obstacle(list: RunningList, commitment: Commitment, has_material: Bool) -> Obstacle? {
  instalment = commitment.next_instalment()
  if not commitment.wants_place(instalment, list.issue) { return :not_due }
  if not commitment.terms.spacing.allows(commitment.last_run, list.issue) { return :spacing }
  if not has_material { return :material }
  if list.words + commitment.terms.words > list.issue.word_limit { :no_room } else { none }
}

// Runs the commitment's next instalment in this issue, or returns what stops that. The caller says
// whether it has its material, since a plan counts on some that can't yet be published.
pub fn RunningList.add(
  edit self,
  id: Str,
  edit commitment: Commitment,
  has_material: Bool,
) -> Obstacle? {
  // It refuses exactly if an obstacle applies, and gives the first that does.
  claim result == obstacle(old self, old commitment, has_material)

  // This follows from `obstacle`, but states the harm in its own words, in case that's wrong.
  claim if (old commitment).has_expired_by(@issue.date) { result is some(:not_due) }

  claim @issue == old @issue
  claim if result is not none {
    identical(commitment, old commitment) and identical(self, old self)
  }

  claim if result is none {
    @items.last() is some(item)
      and @items == old @items + [item]
      and item.commitment == id
      and item.instalment == (old commitment).next_instalment()
      and item.is_instalment_of(old commitment)
      and (old commitment).owes(item.instalment)
      and commitment.next_instalment() == commitment.waivers.after(item.instalment)
      and commitment.runs == (old commitment).runs + 1
      and commitment.continues(old commitment)
      and commitment.last_run == @issue
  }

  if not commitment.is_due_in(@issue) { return :not_due }
  if commitment.is_too_soon_for(@issue) { return :spacing }
  if not has_material { return :material }
  words = commitment.terms.words
  if @words + words > @issue.word_limit { return :no_room }

  window = commitment.window() else panic("what's due has a window")
  @items.push(Item {
    commitment: id,
    instalment: commitment.next_instalment(),
    title: commitment.terms.title,
    words,
    due: window.due,
    latest: window.latest,
  })

  @words += words
  commitment.run_in(@issue)
  none
}

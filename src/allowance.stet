// Limits how fast a newsletter's history grows. One small request can publish 1,000 items, and
// every newsletter's are kept in the same memory.
import error
import server/store

pub data Allowance { items_per_day: Int }

// The items that a newsletter has published in the 24 hours from `since`.
pub type Tally { since: Moment = Moment.epoch(), items: Size = 0 }
pub Tally is store.Row

pub fn Tally.new() -> Tally { Tally {} }

// A clock that's set back begins a new day, so that it can't hold up publishing for longer.
fn Tally.is_current(self, now: Moment) -> Bool { @since <= now and now - @since < 24h }

pub fn Tally.items_at(self, now: Moment) -> Size {
  if @is_current(now) { @items } else { 0 }
}

// This is the only way to raise a tally, and a rule of the store has every new issue raise one.
pub fn Tally.plus(self, items: Size, now: Moment, allowance: Allowance) -> Tally {
  claim succeeds == (@items_at(now) + items <= allowance.items_per_day)
  claim if succeeds { result.items_at(now) == @items_at(now) + items }

  since = if @is_current(now) { @since } else { now }
  total = @items_at(now) + items
  if total > allowance.items_per_day {
    refusal = error.new(
      429,
      "a newsletter can publish at most {allowance.items_per_day} items in a day",
      code: "too_many",
    )
    fail error.with_retry_after(refusal, since + 24h - now)
  }

  Tally { since, items: total }
}

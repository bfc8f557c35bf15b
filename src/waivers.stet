// The instalments that a commitment is excused from. They're kept as ranges, so nothing here takes
// longer for a waiver that covers more of them.
import json { Json }
import server/store
import ./units { Title }

part proofs/waivers

// No cadence has more instalments than this by the year 2999 or issue 1,000,000.
pub type Waivable = Int where 1 <= it <= 1_000_000

pub data Waiver is Json { first: Waivable, last: Waivable, note: Title? = none } where first <= last

pub spec fn Waiver.covers(self, instalment: Int) -> Bool { @first <= instalment <= @last }

// A plan copies every commitment, and `Frozen` saves it from copying their notes.
pub type Waivers { pub readonly list: Frozen<List<Waiver>> = Frozen.of([]) }
  claim every at in 1..@list.size { @list[at - 1].last < @list[at].first }

pub Waivers is store.Row

pub fn Waivers.new() -> Waivers { Waivers {} }

pub spec fn Waivers.covers(self, instalment: Int) -> Bool {
  any waiver in @list.value { waiver.covers(instalment) }
}

pub spec fn Waivers.waived_through(self, last: Int) -> Int { waived_through(@list.value, last) }

// How many of the instalments from 1 through this one aren't waived. If it isn't waived itself,
// that says which run it is.
pub spec fn Waivers.rank(self, instalment: Int) -> Int {
  opaque

  if instalment <= 0 { return 0 }
  @rank(instalment - 1) + if @covers(instalment) { 0 } else { 1 }
}

// The first instalment after this one that isn't waived.
pub spec fn Waivers.after(self, instalment: Int) -> Int {
  opaque

  decreases 1_000_000 - instalment
  claim result > instalment and not @covers(result)
  claim every passed in instalment + 1..result { @covers(passed) }
  claim if instalment >= 0 { @rank(result) == @rank(instalment) + 1 }

  if @covers(instalment + 1) { @after(instalment + 1) } else { instalment + 1 }
}

// The position of the first waiver that doesn't end before this instalment.
fn Waivers.position_of(self, instalment: Int) -> Size {
  claim result <= @list.size
  claim every at, waiver in @list.value { (at < result) == (waiver.last < instalment) }

  @list.partition_point(waiver => waiver.last < instalment)
}

pub fn Waivers.has_any(self, first: Int, last: Int) -> Bool {
  claim result == any waiver in @list.value { first <= waiver.last and waiver.first <= last }

  @list.get(@position_of(first)) is some(waiver) and waiver.first <= last
}

pub fn Waivers.has(self, instalment: Int) -> Bool {
  claim result == @covers(instalment)

  @has_any(instalment, instalment)
}

pub fn Waivers.plus(self, take waiver: Waiver) -> Waivers {
  require not @has_any(waiver.first, waiver.last)
  claim every instalment: Int {
    result.covers(instalment) == (@covers(instalment) or (old waiver).covers(instalment))
  }

  var list = copy @list.value
  list.insert(@position_of(waiver.first), waiver)
  Waivers { list: Frozen.of(list) }
}

// Leaves out the waiver that begins with this instalment, or returns none if none does.
pub fn Waivers.minus(self, first: Int) -> Waivers? {
  claim (result is not none) == any waiver in @list.value { waiver.first == first }
  claim every waiver in @list.value {
    if waiver.first == first and result is some(rest) {
      every instalment: Int {
        rest.covers(instalment) == (@covers(instalment) and not waiver.covers(instalment))
      }
    }
  }

  proof none_overlap(@list.value)
  at = try @list.find_where(waiver => waiver.first == first)
  var list = copy @list.value
  list.remove(at)
  Waivers { list: Frozen.of(list) }
}

// The first instalment, from this one on, that isn't waived.
pub fn Waivers.first_kept_from(self, instalment: Int) -> Int {
  claim result == @after(instalment - 1)

  var kept = instalment
  for at in @position_of(instalment)..@list.size {
    invariant every other, waiver in @list.value { (other < at) == (waiver.last < kept) }

    waiver = @list[at]
    if waiver.first > kept { break }
    kept = waiver.last + 1
  }

  kept
}

// How many of the instalments from 1 through `last` aren't waived.
pub fn Waivers.count_kept(self, last: Int) -> Int {
  require last >= 0
  claim result == @rank(last)

  proof rank_is_what_ranges_leave(self, last)
  last - @list.sum(waiver => max(min(waiver.last, last) - waiver.first + 1, 0))
}

// The instalment that a commitment's run with this number carries.
pub fn Waivers.nth_kept(self, run: Int) -> Int {
  require run >= 1
  claim result >= 1 and @rank(result) == run and not @covers(result)

  proof none_overlap(@list.value)
  var kept = run
  for at, waiver in @list.value {
    invariant every last: Int {
      if last >= kept { waived_through(@list[..at], last) == kept - run }
    }

    if waiver.first > kept {
      prove waived_through(@list[at..], kept) == 0
      break
    }

    kept += waiver.last - waiver.first + 1
  }

  proof rank_is_what_ranges_leave(self, kept)
  kept
}

// Instalments in a row.
pub data Stretch { first: Int, count: Int }

pub spec fn Stretch.covers(self, instalment: Int) -> Bool { @first <= instalment < @first + @count }

// The instalments from `first` through `last` that aren't waived.
pub fn Waivers.kept_stretches(self, first: Int, last: Int) -> List<Stretch> {
  claim every stretch in result { stretch.count >= 1 }
  claim every instalment: Int {
    result.any(stretch => stretch.covers(instalment))
      == (first <= instalment <= last and not @covers(instalment))
  }

  var stretches = List<Stretch>(), start = first
  for at in @position_of(first)..@list.size {
    invariant start >= first
    invariant every other, waiver in @list.value { (other < at) == (waiver.last < start) }
    invariant every instalment: Int {
      stretches.any(stretch => stretch.covers(instalment))
        == (first <= instalment <= min(last, start - 1) and not @covers(instalment))
    }

    waiver = @list[at]
    if waiver.first > last { break }
    if start < waiver.first {
      stretches.push(Stretch { first: start, count: waiver.first - start })
    }

    start = waiver.last + 1
  }

  if start <= last {
    stretches.push(Stretch { first: start, count: last - start + 1 })
  }

  stretches
}

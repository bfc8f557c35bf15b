// The word limits of issues by their numbers, however far ahead. A plan may search them 60,000
// times, and a notice may last for centuries, so a search can't go an issue at a time.
import ./units { Words }

// Issues in a row that have the same limit. They begin after the previous stretch's `last`.
data Stretch { last: Int, word_limit: Words }

// For each stretch, the largest limit among the `span` stretches that end with it.
data Level { span: Size, largest: List<Words> }

// The levels' spans are 1, 2, 4 and so on, and together they reach across all the stretches.
pub type WordLimits { stretches: List<Stretch>, levels: List<Level> }

// `resized` has the number and the limit of each issue that has its own, in order.
pub fn WordLimits.new(usual: Words, resized: [(Int, Words)]) -> WordLimits {
  var stretches = List<Stretch>(), next = 1
  for (number, word_limit) in resized {
    if number > next {
      stretches.push(Stretch { last: number - 1, word_limit: usual })
    }

    stretches.push(Stretch { last: number, word_limit })
    next = number + 1
  }

  stretches.push(Stretch { last: Int.max_value(), word_limit: usual })

  var levels = List<Level>()
  var level = Level { span: 1, largest: stretches.map(stretch => stretch.word_limit) }
  while level.span <= stretches.size {
    levels.push(level)
    level = level.doubled()
  }

  WordLimits { stretches, levels }
}

fn Level.doubled(self) -> Level {
  var largest = copy @largest
  for at in @span..largest.size { largest[at] = max(@largest[at], @largest[at - @span]) }
  Level { span: 2 * @span, largest }
}

// The number of the last issue from `first` through `last` whose limit is at least `words`.
pub fn WordLimits.last_big_enough(self, words: Int, first: Int, last: Int) -> Int? {
  var at = @stretches.partition_point(stretch => stretch.last < last)
  for level in reverse @levels {
    if level.largest[at] < words { at -= level.span }
    if at < 0 { return none }
  }

  found = min(@stretches[at].last, last)
  if found >= first { found } else { none }
}

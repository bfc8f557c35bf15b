// Which issues come out when. An issue's number is the issue-based clock, and its date is the
// date-based one. A skipped issue gets no number, so it moves only the second.
import json { Json }
import time { Date }
import ./newsletter { Newsletter }
import ./rhythm { Rhythm }
import ./units { add_days, Words }
import ./word_limits { WordLimits }

// How the editors have changed one date from what the newsletter's settings give it.
pub data Adjustment {
  is_special: Bool = false,
  is_skipped: Bool = false,
  word_limit: Words? = none,
}

pub fn Adjustment.is_cancelled_special(self) -> Bool { @is_special and @is_skipped }

pub data Issue is Json { number: Int, date: Date, word_limit: Words, is_special: Bool }

pub type Calendar {
  pub readonly today: Date,
  pub readonly published: List<Date>,  // in order, so issue 1 is first
  rhythm: Rhythm,
  word_limit: Words,
  adjustments: Map<Date, Adjustment>,
  start: Date,          // the first day on which an issue is still to come
  added: List<Date>,    // coming issues that are off the rhythm, in order
  dropped: List<Date>,  // the rhythm's dates from `start` on that are skipped, in order
}
  claim @start >= @today

pub fn Calendar.new(
  newsletter: Newsletter,
  take adjustments: Map<Date, Adjustment>,
  take published: List<Date>,
  today: Date,
) -> Calendar {
  claim result.today == today and result.published == old published
  claim every date: Date {
    result.adjustment(date) == ((old adjustments).get(date) else Adjustment {})
  }

  claim every date: Date {
    result.limit_on(date) == ((old adjustments).get(date)?.word_limit else newsletter.word_limit)
  }

  claim every date: Date {
    result.has_issue_coming(date)
      == (date >= today
        and not ((old published).last() is some(last) and date <= last)
        and goes_out(newsletter.rhythm, (old adjustments).get(date), date))
  }

  Newsletter { rhythm, word_limit, .. } = newsletter
  start = if published.last() is some(last) and last >= today { add_days(last, 1) } else { today }
  var added = List<Date>(), dropped = List<Date>()
  for date, adjustment in adjustments {
    if date < start { continue }
    if rhythm.has(date) {
      if adjustment.is_skipped { dropped.push(date) }
    } else if adjustment.is_special and not adjustment.is_skipped {
      added.push(date)
    }
  }

  added.sort()
  dropped.sort()
  Calendar { today, published, rhythm, word_limit, adjustments, start, added, dropped }
}

spec fn goes_out(rhythm: Rhythm, adjustment: Adjustment?, date: Date) -> Bool {
  (rhythm.falls_on(date) or adjustment?.is_special == true) and adjustment?.is_skipped != true
}

pub spec fn Calendar.has_issue_coming(self, date: Date) -> Bool {
  date >= @start and goes_out(@rhythm, @adjustments.get(date), date)
}

// Whether the date has passed with an issue that isn't skipped, and that can still be recorded.
pub spec fn Calendar.has_issue_unrecorded(self, date: Date) -> Bool {
  date < @today
    and not (@published.last() is some(last) and date <= last)
    and goes_out(@rhythm, @adjustments.get(date), date)
}

pub spec fn Calendar.limit_on(self, date: Date) -> Int {
  @adjustments.get(date)?.word_limit else @word_limit
}

pub fn Calendar.adjustment(self, date: Date) -> Adjustment {
  @adjustments.get(date) else Adjustment {}
}

// Whether this date has a regular issue or a special edition, even one that's skipped.
pub fn Calendar.is_scheduled(self, date: Date) -> Bool {
  claim result == (@rhythm.falls_on(date) or @adjustments.get(date)?.is_special == true)

  @rhythm.has(date) or @adjustment(date).is_special
}

// Nothing on or before the date of the latest published issue can change.
pub fn Calendar.is_closed(self, date: Date) -> Bool {
  @published.last() is some(last) and date <= last
}

// The next issues that will go out. One whose date has passed unpublished is as good as skipped.
pub fn Calendar.coming(self, count: Size) -> List<Issue> {
  claim result.size == count
  claim every at, issue in result { issue.number == @published.size + at + 1 }
  claim every issue in result { issue.word_limit == @limit_on(issue.date) }

  // They're in order, and none is past, skipped, made up or passed over.
  claim every at in 1..result.size { result[at - 1].date < result[at].date }
  claim every issue in result { @has_issue_coming(issue.date) }
  claim every date: Date {
    if @has_issue_coming(date) and result.last() is some(last) and date <= last.date {
      result.any(issue => issue.date == date)
    }
  }

  var issues = List<Issue>(), date = @start
  while issues.size < count {
    invariant date >= @start
    invariant every issue in issues { issue.date < date and @has_issue_coming(issue.date) }
    invariant every earlier: Date {
      if earlier < date and @has_issue_coming(earlier) {
        issues.any(issue => issue.date == earlier)
      }
    }

    if @is_scheduled(date) and not @adjustment(date).is_skipped {
      issues.push(@issue(@published.size + issues.size + 1, date))
    }

    date = add_days(date, 1)
  }

  issues
}

// The date of the earliest issue that has passed, isn't skipped, and can still be recorded.
pub fn Calendar.first_unrecorded(self) -> Date? {
  claim if result is some(first) { @has_issue_unrecorded(first) }
  claim every date: Date {
    if @has_issue_unrecorded(date) { result is some(first) and first <= date }
  }

  var date = @rhythm.start()
  if @adjustments.keys().min() is some(adjusted) { date = min(date, adjusted) }
  if @published.last() is some(last) { date = add_days(last, 1) }
  while date < @today {
    invariant not @is_closed(date)
    invariant every earlier: Date {
      if earlier < date { not @has_issue_unrecorded(earlier) }
    }

    if @is_scheduled(date) and not @adjustment(date).is_skipped { return date }
    date = add_days(date, 1)
  }

  none
}

pub fn Calendar.issue(self, number: Int, date: Date) -> Issue {
  Adjustment { is_special, word_limit, .. } = @adjustment(date)
  Issue { number, date, word_limit: word_limit else @word_limit, is_special }
}

// The dates still to come whose issues are skipped.
pub fn Calendar.skipped(self) -> List<Date> {
  @adjustments.keys()
    .filter(date => date >= @start and @is_scheduled(date) and @adjustment(date).is_skipped)
    .sorted()
}

// The number of the last issue, published or coming, on or before this date. It's 0 if there's
// none.
pub fn Calendar.last_number_by(self, date: Date) -> Int {
  if date < @start { return count_through(@published, date) }
  regular = @rhythm.count_through(date) - @rhythm.count_before(@start)
  @published.size + regular + count_through(@added, date) - count_through(@dropped, date)
}

// The limits of all the coming issues. One that's set for a date with no such issue has no effect.
pub fn Calendar.word_limits(self) -> WordLimits {
  resized = @adjustments.filter_map((date, adjustment) => {
    word_limit = try adjustment.word_limit
    if date < @start or adjustment.is_skipped or not @is_scheduled(date) { return none }
    (@last_number_by(date), word_limit)
  })

  WordLimits(@word_limit, resized.sorted())
}

fn count_through(dates: [Date], last: Date) -> Int { dates.partition_point(date => date <= last) }

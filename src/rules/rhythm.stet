// The rule about changing a newsletter's rhythm.
part of state

// A regular issue that a change brings to a special edition's date isn't skipped on its account.
fn inherits_no_cancellation(before: State, after: State) -> Bool {
  claim result or any id: Text {
    before.rhythm(id) is some(was) and after.rhythm(id) is some(now) and any date: Date {
      after.adjustment(id, date).is_cancelled_special()
        and now.falls_on(date)
        and not was.falls_on(date)
    }
  }

  all_edits(before.newsletters, after.newsletters, (id, was, now) => {
    after.cancelled_specials(id).all(date => was.rhythm.has(date) or not now.rhythm.has(date))
  })
}

fn State.cancelled_specials(self, newsletter_id: Str) -> List<Date> {
  claim every date in result { @adjustment(newsletter_id, date).is_cancelled_special() }

  rows = @adjustments.all().under(newsletter_id).to_list()
  prove every (key, row) in rows {
    key.0 == newsletter_id and identical(@adjustments.row(key), some(row))
  }

  rows.filter(((_, row)) => open(row).is_cancelled_special()).map(((key, _)) => key.1)
}

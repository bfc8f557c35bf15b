// The list of the store's rules. The other files in this folder say what each one tests.
part of state

pub State is saved_state.Stored {
  keeps_members = true

  // This runs after every change. If a rule is broken, nothing is saved. One that has a
  // `proved require` is also proved for every route and job, and for that it can't be in a helper.
  fn rules(before: State, after: State, edit tx: Tx) {
    kept_true_owners =
      tx.keeps_rule("a row belongs to the newsletter in its key", has_true_owners(before, after))
    proved require kept_true_owners

    kept_permissions =
      tx.keeps_rule("only its editors change a newsletter", is_permitted(before, after, tx.user_id))
    proved require kept_permissions

    kept_history = tx.keeps_rule("a published issue never changes", keeps_history(before, after))
    proved require kept_history

    // These hold for any other change too, but would slow the removal of a batch of issues.
    if adds_an_issue(before, after) {
      kept_calendar = tx.keeps_rule(
        "a published issue isn't skipped, and has its date's word limit",
        follows_calendar(before, after),
      )
      proved require kept_calendar

      kept_next_number =
        tx.keeps_rule("a published issue takes the next number", takes_next_number(before, after))
      proved require kept_next_number

      kept_using_up = tx.keeps_rule(
        "an issue carries only next owed instalments, and uses them up",
        uses_up_instalments(before, after),
      )
      proved require kept_using_up

      kept_no_expired_notice = tx.keeps_rule(
        "a published issue has no expired notice",
        has_no_expired_notice(before, after),
      )
      proved require kept_no_expired_notice

      kept_tally = tx.keeps_rule(
        "published items count against the day's allowance",
        is_tallied(before, after, tx.now),
      )
      proved require kept_tally

      tx.guard_rule("issues are published in date order", is_in_date_order(before, after))
    }

    kept_due_points = tx.keeps_rule("no due point moves", keeps_due_points(before, after))
    proved require kept_due_points

    kept_count_of_runs = tx.keeps_rule(
      "an instalment runs only in a published issue",
      counts_only_published_runs(before, after),
    )
    proved require kept_count_of_runs

    kept_published_instalments = tx.keeps_rule(
      "a published instalment is never waived or owed again",
      keeps_published_instalments(before, after),
    )
    proved require kept_published_instalments

    kept_expiry_after_run = tx.keeps_rule(
      "a notice isn't made to expire before the issue that carried it",
      keeps_expiry_after_run(before, after),
    )
    proved require kept_expiry_after_run

    kept_no_cancellation = tx.keeps_rule(
      "a new rhythm's issues inherit no cancellation",
      inherits_no_cancellation(before, after),
    )
    proved require kept_no_cancellation

    guard_other_rules(before, after, edit tx)
  }
}

// None of these is proved.
fn guard_other_rules(before: State, after: State, edit tx: Tx) {
  tx.guard_rule("a new writer inherits no delay", passes_on_no_delay(before, after))
  tx.guard_rule("issues are removed a batch at a time", removes_one_batch_at_most(before, after))
  guard_quotas(before, after, edit tx)
  tx.guard_rule(
    "an editor stays",
    keeps_an_editor(before, after, tx.members),
    message: "A newsletter needs an editor.",
  )
}

# Notes

## Open questions
- **Does a special edition count as an issue?** Here it does. It takes a number, advances issue-based clocks and may carry anything that's due.
- **When is the next instalment due after a late one?** Here, where it always was, so a sponsor still gets every slot. Missed instalments are made up oldest first, and the spacing rule keeps them apart. There's no way to waive one, short of withdrawing the commitment.
- **What gives way when space is short?** Here a notice in its last possible issue goes first, since anything else can still run late. Sponsors have no priority over columns.

## What must always hold
1. No issue is planned or published with more words than its limit.
2. An expired notice is never in a plan, nor in an issue dated after it expired.
3. A skipped issue advances date-based clocks, and leaves issue-based clocks alone.
4. A postponed item keeps its original due point until it actually runs.
5. No promise is broken silently: whatever the plan can't run in time is reported.
6. A published issue never changes, and no instalment runs twice.
7. Only a newsletter's people see it. Only its editors change it, except that a writer reports on their own material.

## Other rules
- Any editor who knows a member's id can add them, and then sees their name. Ids can't be guessed, and anyone can leave, except a newsletter's last editor.
- Closing an account deletes each newsletter that it leaves without an editor.
- There's at most one issue a day. To move one, skip it and add a special edition. To cancel a special edition, skip it.
- An issue whose date passes unpublished, in the newsletter's time zone, is treated as skipped.
- Skips, limits and special editions stay on their dates when the newsletter's rhythm changes.
- Nothing runs before it's due, and a commitment has at most one instalment in an issue. So one that's due on a date with no issue needs an allowed delay that reaches the next.
- Issues are filled one at a time, with no search for the best packing, so a promise may be reported that another arrangement would have kept.
- A commitment may start in the past, and then owes every instalment since. An expired notice is reported until it's withdrawn.
- The next issue may be published ahead of its date. One that passed unpublished may be recorded later, as of its own date, until a later one is published. Publishing can't be undone.
- A commitment keeps its writer when they leave, and waits for material until an editor reports it or changes the writer.

# Notes

## Open questions
None.

## What must always hold
1. No issue is planned or published with more words than its limit.
2. An expired notice is never in a plan, nor in an issue dated after it expired. That goes by its corrected date too.
3. A skipped issue advances date-based clocks, and leaves issue-based clocks alone.
4. An instalment keeps its number and its original due point, whatever is postponed, waived or ended.
5. No promise is broken silently: whatever is owed, and the plan can't run in time, is reported.
6. Each instalment up to a commitment's end is exactly one of published, waived and owed. Only an owed one can run, and a published issue never changes, so none runs twice.
7. Only a newsletter's people see it. Only its editors change it, except that anyone can leave, and a writer reports on their own material.
8. An instalment never gives up its place on account of a later issue that is too small for it.
9. Cancelling a special edition never skips a regular issue that a later change of rhythm brings to its date.
10. Undoing a waiver, with nothing else changed, gives back the same plan and deadlines.
11. A notice that hasn't run, and whose expiry is corrected, is planned just as if it had been entered with the new date. Putting any notice's date back, with nothing else changed, gives back the same plan and deadlines.
12. Leaving or stepping down never deletes a newsletter, whatever the timing.
13. Every deadline for the next 120 issues that falls by the last issue in view is listed, and no other is.
14. Publishing never passes over an unrecorded issue unless the editor asked for that.

## Other rules

### People
- A member's id can't be guessed.
- A closed account stops counting as an editor at once, so the one who remains can't leave or step down.
- A commitment keeps its writer when they leave, and waits for material until an editor reports it or changes the writer.
- A deleted newsletter is out of reach at once, and its published issues are cleared away in the background.
- Once a member loses a newsletter, a repeat of any of their earlier writes under its idempotency key gets 409, and isn't done again.

### The calendar
- A special edition counts as an issue. It takes a number, advances issue-based clocks and may carry anything that's due.
- There's at most one issue a day. To move one, skip it and add a special edition.
- To cancel a special edition, skip it. If the rhythm has its date by then, that skips the regular issue too, until the rhythm leaves that date and returns.
- A skip or a limit whose date loses its issue is kept, and applies again if the rhythm returns to that date. Meanwhile it isn't listed and can't be undone, though a special edition on that date replaces it. It counts toward the 1,000 until a later issue is published.
- A plan treats an issue whose date passes unpublished, in the newsletter's time zone, as skipped.

### Planning
- Nothing runs before it's due, and a commitment has at most one instalment in an issue. So one that's due on a date with no issue needs an allowed delay that reaches the next.
- Missed instalments are made up oldest first, as far apart as their spacing asks. So one skip makes a weekly's weekly sponsor late in every later issue, until an editor waives an instalment or a special edition lets it catch up.
- Issues are filled one at a time, with no search for the best packing, so a promise may be reported that another arrangement would have kept.
- A commitment may start in the past, and then owes every instalment since.
- An expired notice is reported until it's waived, withdrawn or corrected to a date that it can meet.

### Publishing
- The next issue may be published ahead of its date. One that passed unpublished is recorded as of its own date. Publishing can't be undone.
- Publishing with no list takes the plan as it then stands, which may not be the one that the editor last saw.
- A past issue is held to today's word limit, unless it has its own.
- Unrecorded issues go by the rhythm as it is now, back to its `from` date. So a new rhythm's past dates count, and the old one's don't, though one of those can be added as a special edition and recorded.

### Waivers and ends
- A pause waives only what's due in it, so an overdue instalment may run during a pause.
- A notice is due on its `from` date, so a pause waives it only if it includes that day.
- A point in a cadence, a pause or an end is an issue from 1 to 1,000,000 or a date in the years 2000 to 2999.
- An end may come before the first instalment, and then nothing is owed. A commitment that owes nothing counts toward the 1,000 until it's withdrawn.
- Waivers that are overtaken or past the end count toward the 200, and reports that are left out of `reported` count toward the 1,000. A change of writer drops the expected dates among those too.

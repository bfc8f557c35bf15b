# Reviews

## 2027-01-08, at 273644a
I found no wrong plan, lost data, leak or panic. There are three small bugs.

### Tried, on the built server
- 21,000 random edits in 300 newsletters, dated around today, with 67 kills. After each, the plan, the broken promises, the deadlines, `owed` and `reported` matched a separate model of README.md's rules.
- The edges of `expires`, odd JSON and text, extreme numbers and dates, and time zones.
- A contributor, an outsider and a caller with no token, and another newsletter's ids and page cursor.
- A correction racing two publications, 100 times. Six kills among 960 retried writes, which lost and doubled nothing. A second server on the same data, which was refused.
- The daily allowance across a restart, and 1,000 commitments with all of their waivers and reports. Those took 3.4 s to plan, 0.6 s to publish and 0.1 s to delete.

### Bugs, worst first
Unless said otherwise, a newsletter has 1,000 words and is weekly on Mondays from 2030-04-01, and dates are in April 2030.

1. **Publishing doesn't say which listed item was withdrawn.** Enter two commitments that are due on the 1st, withdraw the second, and publish the 1st with both ids listed. README.md says that `field` names an item that can't be published, so it should be `commitments[1]`. The reply is 404 `{"error":"not_found","message":"it wasn't found"}`, with no field. That's just what an editor who had lost the newsletter would get.
2. **A notice that has run is refused for lack of material.** Enter a notice with a writer, from the 2nd to the 10th. Report it ready, publish the 8th, correct it to the 30th, and publish the 15th with it listed. That should get 409 `not_due`, as in the ticket's case 5, since its material came and nothing is owed. It gets 409 `material`, "has no material ready", and reporting it ready again gets 409 `has_run`.
3. **The largest plan is bigger than README.md says.** In a daily from 2900-01-01, enter 1,000 commitments of one word, daily from 2000-01-01, each with 200 quotation marks as its title. In each, waive instalments 100,002, 100,004 and so on, 200 in all. README.md promises "up to 150 MB", and `plan?issues=60` is 189 MB. It's served in full, so only the figure is wrong.

### For the owner to decide
README.md or NOTES.md allows each of these, but it could hurt a user. I saw them all.

- **Forgetting to record an issue can't be mended once the next is published.** A weekly and its sponsor start on 2027-01-04, and nobody records that issue. On the 8th, it's in neither `issues` nor `skipped`. Publishing the 11th succeeds, as issue 1 with the sponsor's first ad, and the 4th then gets `date_closed`. The numbers are one short for good. Should publishing ask before it passes over such an issue?
- **One mistaken publication can close the calendar.** Mistype the rhythm's year as 2300, and publish its first issue. After the rhythm is corrected, the next issue is still in 2300. Should there be an undo, or a limit on how far ahead one may publish?
- **The last editor deletes a newsletter by closing their account,** with no warning, even if it has contributors and published issues. Merely leaving it gets 409.
- **The plan counts on a writer who has left.** Their column is still planned, with a deadline in their name and nothing broken, though they can no longer see it or report.
- **A notice can expire when everything would have fitted.** Enter notices of 500, 400, 600 and 500 words, each from the 1st to the 8th. The last is reported as `expires`, though 500 + 500 and 400 + 600 fit.
- **A notice that can never fit isn't a broken promise until the plan reaches its expiry.** One of 1,200 words that expires on June 30 is missing from the default plan's `broken_promises`.
- **A published notice can't be corrected to before its issue.** One that ran on the 8th gets 409 `has_run` for the 7th, which the ticket allows. This is the open question in NOTES.md.

## 2027-01-08, again, at c91443c
I looked where the review above didn't. There's one new bug, a narrow race that deletes a newsletter. I found no wrong plan, leak or panic.

### Tried, on the built server
- Data written by 5cab121 and by c51fbcf, with 30 newsletters each. It read the same after the upgrade, and took waivers, ends, corrections and publications. The older builds then refused it, and left it whole.
- Each data file removed, cut short, zeroed or with a bit flipped, after a stop and after a kill. The server either lost nothing or refused to start, apart from the last gap below. A folder reached by a link worked, and one replaced while in use got 503 for writes.
- Full memory, at a limit of 128 MB. Logging in, reading, removing and restarting worked, and deleting a newsletter gave room back. Forty plans of 70 MB at once were all served within 2 GB.
- 1,010 editors racing for a newsletter's 1,000 places, and then all leaving. A member's 100 newsletters. 20,000 published issues, read back by pages after a kill. Kills just after deleting a newsletter and closing an account.
- A real midnight in a newsletter's zone, and then recording the day before. Reused idempotency keys, repeats of a 525 KB reply, nested nulls in a PATCH, and README.md's example.

### Bugs, worst first
1. **The last editor can leave just after another closes their account, and that deletes the newsletter.** Give a newsletter two editors, Ann and Bo, a contributor and a published issue. Ann sends `DELETE /me`, and as soon as she has her 204, Bo removes himself by `DELETE N/people/:member`. That should get 409, "A newsletter needs an editor", since NOTES.md says that the last editor can't leave. It got 204 in 20 tries of 20, and the newsletter was then deleted with its history, though nobody had asked for that. Making himself a contributor deletes it too, even once `N/people` shows him as the only editor. It takes close timing: he got 409 after 20 ms, or after 60 ms if Ann was in 100 newsletters.
2. **Bug 2 above has more cases.** In a weekly from 2030-04-01, publish the 1st with a notice that expired on March 5, or a column that starts in issue 5. If it has a writer who hasn't reported, it gets 409 `material`. It should get `not_due`, since no material would let it run.

### For the owner to decide
Neither README.md nor NOTES.md rules these out, but each could hurt a user. I saw them all.

- **A writer's deadline can pass without ever being listed.** In a daily, on 2027-01-07, enter a notice for the 17th alone, with a writer and 10 lead days. It's needed that very day, but `deadlines` is empty, since it covers 8 issues. The next day it's too late, and the notice `expires` for `material`. `?issues=60` would have shown it, but not with 60 lead days. A weekly misses one with 59 lead days by default. Should the list go by the deadline's date, and not by its issue's?
- **One commitment's backlog can shut another out for a year.** In a weekly of 1,000 words from 2030-04-01, enter a weekly ad of 500 words, and a weekly column of 600 whose start is mistyped as 2029-04-02. The ad first runs on 2031-03-31. That's reported, and a waiver would mend it.
- **Publishing "as planned" can record a list that the editor never saw.** Today's plan has a sponsor, and postpones a column whose deadline has passed. Only one fits, and the column was entered first. Its writer then reports it ready, and the editor publishes with no list. The issue is recorded for good with the column, and the sponsor is still owed. Listing the ids avoids that.
- **A paused series can run during its pause.** Skip 2030-04-01, and pause a weekly ad from the 8th through the 22nd. The ad that was due on the 1st is planned for the 8th, and its writer has a deadline in their break.
- **A past issue is held to today's word limit.** One of 900 words went out on 2027-01-04, and the newsletter was cut from 1,000 words to 800 before anyone recorded it. Recording it gets 409 `no_room`.
- **Closing an account can need a password that README.md doesn't mention.** Half an hour after signing up, a bare `DELETE /me` gets 403 "the password is wrong". It works with `{password}`.
- **A journal that's cut short after a kill is accepted.** With `state.1` cut to a tenth, the server starts without the rest of the data, and logs only that it removed 42 bytes. After a clean stop, it refuses to start. That's the library's way, but README.md says nothing of backups.

# Reviews

## 2027-01-08, at 273644a
I found no wrong plan, lost data, leak or panic. There are three small bugs.

### Tried, on the built server
- 21,000 random edits in 300 newsletters, dated around today, with 67 kills. After each, the plan, the broken promises, the deadlines, `owed` and `reported` matched a separate model of README.md's rules.
- The edges of `expires`, odd JSON and text, extreme numbers and dates, and time zones.
- A contributor, an outsider and a caller with no token, and another newsletter's ids and page cursor.
- A correction racing two publications, 100 times. Six kills among 960 retried writes, which lost and doubled nothing. A second server on the same data, which was refused.
- The daily allowance across a restart, and 1,000 commitments with all of their waivers and reports. Those took 3.4 s to plan, 0.6 s to publish and 0.1 s to delete.

### Bugs, worst first
Unless said otherwise, a newsletter has 1,000 words and is weekly on Mondays from 2030-04-01, and dates are in April 2030.

1. **Publishing doesn't say which listed item was withdrawn.** Enter two commitments that are due on the 1st, withdraw the second, and publish the 1st with both ids listed. README.md says that `field` names an item that can't be published, so it should be `commitments[1]`. The reply is 404 `{"error":"not_found","message":"it wasn't found"}`, with no field. That's just what an editor who had lost the newsletter would get.
2. **A notice that has run is refused for lack of material.** Enter a notice with a writer, from the 2nd to the 10th. Report it ready, publish the 8th, correct it to the 30th, and publish the 15th with it listed. That should get 409 `not_due`, as in the ticket's case 5, since its material came and nothing is owed. It gets 409 `material`, "has no material ready", and reporting it ready again gets 409 `has_run`.
3. **The largest plan is bigger than README.md says.** In a daily from 2900-01-01, enter 1,000 commitments of one word, daily from 2000-01-01, each with 200 quotation marks as its title. In each, waive instalments 100,002, 100,004 and so on, 200 in all. README.md promises "up to 150 MB", and `plan?issues=60` is 189 MB. It's served in full, so only the figure is wrong.

### For the owner to decide
README.md or NOTES.md allows each of these, but it could hurt a user. I saw them all.

- **Forgetting to record an issue can't be mended once the next is published.** A weekly and its sponsor start on 2027-01-04, and nobody records that issue. On the 8th, it's in neither `issues` nor `skipped`. Publishing the 11th succeeds, as issue 1 with the sponsor's first ad, and the 4th then gets `date_closed`. The numbers are one short for good. Should publishing ask before it passes over such an issue?
- **One mistaken publication can close the calendar.** Mistype the rhythm's year as 2300, and publish its first issue. After the rhythm is corrected, the next issue is still in 2300. Should there be an undo, or a limit on how far ahead one may publish?
- **The last editor deletes a newsletter by closing their account,** with no warning, even if it has contributors and published issues. Merely leaving it gets 409.
- **The plan counts on a writer who has left.** Their column is still planned, with a deadline in their name and nothing broken, though they can no longer see it or report.
- **A notice can expire when everything would have fitted.** Enter notices of 500, 400, 600 and 500 words, each from the 1st to the 8th. The last is reported as `expires`, though 500 + 500 and 400 + 600 fit.
- **A notice that can never fit isn't a broken promise until the plan reaches its expiry.** One of 1,200 words that expires on June 30 is missing from the default plan's `broken_promises`.
- **A published notice can't be corrected to before its issue.** One that ran on the 8th gets 409 `has_run` for the 7th, which the ticket allows. This is the open question in NOTES.md.

# Newsletter Features Falling Due

An HTTP service that plans a newsletter's coming issues. Editors enter commitments, such as a column every third issue, a sponsor twice a month or an event notice, and writers say when their material is ready. The service returns running lists, writers' deadlines and the promises that no longer fit. It works the plan out afresh each time, so a skipped issue, a special edition or a waived instalment shows at once.

**The server is meant for a network of trusted people.** Anyone who can reach it may sign up, and an editor may add a member without their agreement. So a stranger who could reach it could:
- Make any number of accounts and newsletters, and fill its memory, after which nobody can add anything. The quotas allow about 8 GB for each newsletter.
- Add any member whose id they've seen to their own newsletters. That shows them the member's name, and can use up the member's 100 places, so that they can't start or join another newsletter until they leave one.
- Slow it down for everyone, by asking for many large plans at once.

## Running it

    stet build
    tmp/main

It listens on `HOST` and `PORT` (127.0.0.1:8080), and keeps its data in the folder `DATA` (data/). In another shell:

```sh
field() { sed "s/.*\"$1\":\"\([^\"]*\)\".*/\1/"; }
TOKEN=$(curl -s 127.0.0.1:8080/join --json '{"name":"ann","password":"a long password"}' | field token)
api() { to=$1; shift; curl -s -w '\n' -H "Authorization: Bearer $TOKEN" "127.0.0.1:8080$to" "$@"; }

N=/newsletters/$(api /newsletters --json '{"name":"The Weekly","word_limit":1000,
  "rhythm":{"weekly":{"on":[1],"from":"2030-04-01"}}}' | field id)
api $N/commitments --json '{"title":"Garden","words":600,
  "cadence":{"issues":{"every":3,"from":3}}}'
api $N/commitments --json '{"title":"Sponsor","words":200,"allowed_delay":7,"spacing":{"days":7},
  "cadence":{"dates":{"monthly":{"on":[1,15],"from":"2030-04-01"}}}}'
api $N/commitments --json '{"title":"Book fair","words":300,
  "cadence":{"notice":{"from":"2030-04-05","expires":"2030-04-10"}}}'

# Skip April 8. Garden moves to the 22nd, the sponsor stays on the 15th, and the fair is reported.
api $N/issues/2030-04-08 -X PATCH --json '{"is_skipped":true}'
api "$N/plan?issues=3"

# A special edition saves the fair.
api $N/issues --json '{"date":"2030-04-10"}'
api "$N/plan?issues=3"

api $N/published --json '{"date":"2030-04-01"}'
```

## Routes

`N` stands for `/newsletters/:id`, and `?` marks an optional field. All of a newsletter's people can read it. Only its editors can change it, except that anyone can leave, and a writer can report on their own material.

| Route | Does |
|-|-|
| `POST /join`, `POST /login` | Takes `{name, password}`, and returns a member's `id` and a bearer `token` |
| `GET /me`, `DELETE /me`, `POST /logout` | Shows or closes the account, or ends the session |
| `POST`, `GET /newsletters` | Starts one from `{name, rhythm, word_limit, time_zone?}`, or lists yours. The zone is UTC by default |
| `GET`, `PATCH`, `DELETE N` | Shows, changes or deletes it |
| `GET N/people`; `PUT`, `DELETE N/people/:member` | Lists its people, gives a member's id a `{role}` of `editor` or `contributor`, or removes them |
| `GET N/issues` | Lists the coming issues, and the skipped dates |
| `POST N/issues` | Adds a special edition: `{date, word_limit?}` |
| `PATCH N/issues/:date` | Skips, restores or resizes an issue: `{is_skipped?, word_limit?}` |
| `POST`, `GET N/commitments` | Enters `{title, words, cadence, ends?, allowed_delay?, spacing?, writer?, lead_days?}`, or lists them |
| `GET`, `PATCH`, `DELETE N/commitments/:c` | Shows it, changes anything but its cadence, corrects a notice's `expires`, or withdraws it |
| `POST N/commitments/:c/waivers` | Waives instalments `{first, last?}`, or pauses `{from, through}`, each with a `note?` |
| `DELETE N/commitments/:c/waivers/:first` | Undoes the waiver that begins with that instalment |
| `PUT N/commitments/:c/instalments/:number` | Reports `{"material":"ready"}` or `{"material":{"expected":DATE}}`. Instalments count from 1 |
| `GET N/plan` | Returns each coming issue's `items` and what's `postponed`, and the `broken_promises` |
| `GET N/deadlines` | Lists what writers have to hand in by the date of the last issue in view, soonest first |
| `POST N/published` | Records that the issue of `{date, skip_unrecorded?}` went out as planned, or with a list of `commitments` ids |
| `GET N/published` | Lists published issues, newest first. For more, pass the reply's `next` as `?from=` |

The issues, the plan and the deadlines have 8 issues in view, or up to `?issues=60`. A deadline that falls by the last of those is listed even if it's for a later issue, up to 120 issues ahead. In a tie, the earlier issue's comes first.

An error is `{error, message, field?}`. If an item can't be published, the field names the first such, and `commitments[2]` is the third that was listed, or with no list, the third of that issue's planned `items`. An id that's withdrawn, unknown or another newsletter's gets 404 `not_found`. Any other gets 409 with the first of these that applies: `not_due` (which includes having expired, or having nothing owed), `spacing`, `material` and `no_room`.

An issue is **unrecorded** if its date has passed, it isn't skipped, and it's after the latest published one, if there is one. Publishing a later issue gets 409 `unrecorded`, whose message gives the earliest such date. That's checked straight after `out_of_order`. Record that issue or skip it, or send `"skip_unrecorded":true` to pass over them all, after which they can't be recorded.

## Commitments

A **rhythm** is `{"days":{"every":14,"from":DATE}}`, `{"weekly":{"on":[2,5],"from":DATE}}` (1 is Monday) or `{"monthly":{"on":[1,15],"from":DATE}}` (31 is any month's last day).

When a newsletter's rhythm changes, its skips, word limits and special editions stay on their dates. The exception is a cancelled special edition on a date that the new rhythm has and the old one didn't. That's forgotten, with its word limit, and the date has an ordinary regular issue.

A **cadence** is `{"issues":{"every":3,"from":NUMBER}}`, `{"dates":RHYTHM}` or `{"notice":{"from":DATE,"expires":DATE}}`. Issues are numbered from 1, and a skipped one gets no number. A notice runs once, and may still run on the day that it expires.

- `allowed_delay` is how long an instalment may wait before it's late, in its cadence's issues or days. It's 0 by default.
- `spacing` is `{issues?, days?}`, the least distance from one run to the next.
- `writer` is a member's id, and their deadline is `lead_days` before the issue. A plan counts on their material until the deadline passes, or they say that it's expected later. Only material that's ready can be published. With no writer, it's always ready. Changing the writer drops their expected dates, and keeps what's ready.

To **correct a notice's expiry**, PATCH it with `{"expires":DATE}`, alone or with other fields. That works even once it's expired, waived or published. It keeps its `from` date, its report, its waiver and its place in the order of entry, and a published issue keeps the old date. A date before `from` or outside the years 2000 to 2999, a `null` or a recurring commitment gets 400. A date before the issue that carried it gets 409 `has_run`.

Each issue is offered to what's due in this order: notices whose time runs out in it, then whatever runs out of time soonest, then what has waited longest, then what was entered first. Time is counted in issues here, so two dates between the same issues are a tie. What doesn't fit is postponed.

An instalment's time runs out in the last issue, from the one being filled on, that's both in time for it and has a word limit of at least its words. That issue may be past the end of the plan, and its other items, spacing and material aren't looked at. If there's no such issue, as for something that's already late, it's the last one that's in time.

A broken promise's `outcome` is `runs_late`, `expires` or `not_planned`, and its `count` is how many instalments in a row it stands for, so a waiver splits it in two. Its `reason` is `no_room`, `spacing`, `material`, `backlog` (an earlier instalment was ahead of it) or `no_issue` (no coming issue is in time).

A plan reports only promises for which the first issue after it would be too late, so look further ahead to see later ones.

## Waiving, pausing and ending

An instalment is **owed** unless it's published, waived or past the end. Only owed ones are planned, postponed, published, given deadlines or reported as broken. No instalment's number or due point ever changes, and spacing counts from the last real run. A commitment shows its `ends`, its `waivers`, its `runs` so far, its `next` owed instalment and, if it has an end or is a notice, how many are still `owed`.

A **point** is `{"issue":NUMBER}` or `{"date":DATE}`, on the commitment's own clock.

A **waiver** covers instalments that are overdue or still to come. A pause waives each one that's due between two points, inclusive. It gets 400 if it covers none, or reaches one that the cadence lacks or that's due after the year 2999 or issue 1,000,000. It gets 409 `has_run` if it covers a published instalment, or else `waived` if it overlaps another waiver. Once a later instalment is published, undoing it gets 409 `overtaken`.

A recurring commitment's `ends` is `{"runs":6}`, so that each waived instalment is made good at the end, or a point, which ends it with the last instalment due by then. What's owed may still run late, after that point. An end that would cut off a published instalment gets 409 `has_run`, and `null` removes an end.

A writer may report on the next 100 owed instalments, and gets 409 `waived` for a waived one. A report is left out of `reported` while its instalment isn't owed, and is dropped once a later one is published.

## Limits

A newsletter can have 1,000 people, 1,000 commitments, 1,000 unpublished issues that are skipped, resized or added, and 20,000 published ones. A member can be in 100 newsletters. A commitment can hold 200 waivers and 1,000 reports. With all of those, a plan is up to 190 MB, the list of commitments 140 MB and the deadlines 75 MB, so each may use 1 GiB of memory.

A newsletter can publish 10,000 items in a day, which is 24 hours from the first issue that counts toward it. Past that it gets 429, with a `Retry-After`. To enter a long history at once, start the server with a higher `ITEMS_PER_DAY`. All data is kept in memory, at up to 400 bytes for each published item.

## What's proved, checked and tested

The proofs cover calls that return, and trust the library's store and sign-in. Two things are only tested, for all of the rules below:
- That a route acts on just what was sent, and sends back the right answer or error. That includes every 400.
- That changing a commitment's terms or end, or reporting on it, keeps its `last_run`. The rules about spacing and about correcting an expiry go by that.

**Proved of every plan**
- It has each coming issue in order, with that date's word limit, and no skipped or past one. The issues are numbered without gaps, whatever is skipped.
- No issue has more words than its limit, or a notice that has expired by its date.
- Whether an issue-based item is due depends on the issue's number and not its date. For one that recurs by dates, or a notice, it's the reverse.
- In each issue, a commitment's next owed instalment is either run or listed as postponed if it's due, and is neither if it isn't.
- It runs only if its spacing and its material allow. It's postponed only for a reason that's true, so `no_room` means that it wouldn't fit in the finished issue. Which of two items gets the room is only tested.
- Only owed instalments run. They run in order, and each one that's run or postponed is shown with its original due point.
- An instalment is among the broken promises exactly if it's owed and the plan runs it late, or leaves it out when the first issue after the plan would be too late. The rest of that report, such as its outcome, its reason and how it's grouped, is only tested.
- Each planned instalment that waits for its writer has a deadline, `lead_days` before its issue. Just those that fall by a given date are listed, soonest first and then by issue. None has passed or is before the day that the writer expects to make.
- The plan that's made for the deadlines stops short of 120 issues only if none of the rest could have one by that date. That the date is the last issue in view's, and that planning all 120 would give the same list, is only tested.

Those are about the planner's answers. It's also proved that the commitments, skips, special editions and word limits that are loaded for it are the saved ones. That it's given the saved rhythm, the published dates, today's date and the commitments' order of entry is only tested.

**Proved of every route and job,** and also checked on each change to the data
- A published issue never changes, and goes only when its newsletter is deleted.
- A new one takes the next number, isn't skipped, keeps to its date's word limit and has no expired notice.
- It carries only next owed instalments, each once, and uses them up. Nothing else adds to a commitment's runs.
- No instalment's due point changes, and a published instalment is never waived or owed again.
- A notice's expiry is never moved to before its `last_run`.
- Every published item is counted against the day's allowance. That the right limit applies, and that a day lasts 24 hours, is only tested.
- A change of rhythm leaves no cancelled special edition on a date that it adds.
- Only editors change a newsletter, except that anyone can leave, and a writer can report on their own material.

**Proved of the code that publishes,** which a new route could go around
- Each item is due, keeps its spacing, and has its material ready if it has a writer. That the items are the ones that were planned or listed is only tested.
- The check on an item gives the first obstacle that applies. That what's ready is never blamed for its material, and that the reply has that obstacle and names that item, is only tested.
- The check on the date accepts only one that has an issue, is after the latest published one, and passes over no coming issue. Nor does it pass over an unrecorded one, unless it's asked to. That the route gives it the saved rhythm, the published dates, today's date and `skip_unrecorded` is only tested.

**Proved of the code that waives, undoes and ends**
- Each instalment up to the end is exactly one of published, waived and owed. Waiving, undoing and ending never change which are published, or put a published one past the end.
- A pause's range has just the instalments that are due between its points, and a waiver waives just its range.
- A valid waiver, undo or end is refused exactly when `has_run`, `waived` or `overtaken` applies, apart from the quota of waivers.
- Undoing a waiver straight away succeeds, and leaves the commitment exactly as it was.

**Proved of the code that corrects an expiry**
- It changes the date and nothing else, so the planner can't tell the notice from one that was entered with that date. What was published or owed still is.
- A valid date is refused exactly if it's before the notice's `last_run`, and then nothing changes.
- Putting the date back straight away succeeds, and leaves the commitment exactly as it was.

**Proved of the code that forgets cancelled special editions**
- It removes just those on dates that the new rhythm adds, and leaves every other skip, limit and special edition as it was. That the route removes nothing else is only tested.

**Proved about who sees what**
- A route can read a newsletter's settings, its commitments and what's in its issues only for one of its people.
- That check refuses an outsider in the same way whether or not the newsletter exists.

That an outsider learns nothing else, such as who its people are or the dates of its issues, is only tested.

**Only checked on each change,** which is refused otherwise
- The quotas, and that a newsletter keeps an editor. An editor can leave or step down only if another has an account that's still open.
- Issues are published in date order, and a new writer inherits no expected date.
- One change removes at most 50 of a deleted newsletter's issues.

**Only tested**
- The order of urgency, and the details of broken promises. A plain model gives whole plans, reports and deadlines to compare with, both for the planner and for the server as it's edited and restarted.
- The number shown as `owed`, which instalments a writer may report on, and which reports are shown or dropped.
- That nothing gives up its place for a later issue that's too small for it, on drawn plans.
- That only closing an account deletes a newsletter for want of an editor.
- That a valid request is accepted, that all of a deleted newsletter's rows go, and that a repeated request shows nothing to someone who has lost the newsletter.
- Today's date in a time zone, the routes and their JSON, and what survives races, crashes and disk faults.

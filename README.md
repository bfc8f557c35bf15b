# Newsletter Features Falling Due

This is an HTTP service that plans a newsletter's coming issues. Editors enter commitments, such as a column every third issue, a sponsor twice a month or an event notice, and writers say when their material is ready. The service returns running lists, writers' deadlines and the promises that no longer fit. It works the plan out afresh each time, so a skipped issue, a special edition or a waived instalment shows at once.

## Planning a newsletter

Build the server and start it:

    stet build
    tmp/main

Then run this in another shell. It needs curl 7.82 or later, and a server on which Ann and Bo haven't yet signed up.

```sh
# `api TOKEN PATH …` calls the server, and `field NAME` picks a text field out of a reply.
api() { token=$1 to=$2; shift 2; curl -s -w '\n' -H "Authorization: Bearer $token" "127.0.0.1:8080$to" "$@"; }
field() { sed "s/.*\"$1\":\"\([^\"]*\)\".*/\1/"; }

# Ann starts a newsletter that comes out on Mondays, and adds Bo as a contributor.
ANN=$(curl -s 127.0.0.1:8080/join --json '{"name":"ann","password":"a long password"}' | field token)
BO=$(curl -s 127.0.0.1:8080/join --json '{"name":"bo","password":"another password"}' | field token)
BO_ID=$(api $BO /me | field id)
N=/newsletters/$(api $ANN /newsletters --json '{"name":"The Weekly","word_limit":1000,
  "rhythm":{"weekly":{"on":[1],"from":"2030-04-01"}}}' | field id)
api $ANN $N/people/$BO_ID -X PUT --json '{"role":"contributor"}'

# She promises Bo's column in every third issue, a sponsor twice a month and a notice.
GARDEN=$N/commitments/$(api $ANN $N/commitments --json '{"title":"Garden","words":600,
  "writer":"'$BO_ID'","lead_days":3,"cadence":{"issues":{"every":3,"from":1}}}' | field id)
api $ANN $N/commitments --json '{"title":"Sponsor","words":500,"allowed_delay":7,
  "cadence":{"dates":{"monthly":{"on":[1,15],"from":"2030-04-01"}}}}'
api $ANN $N/commitments --json '{"title":"Book fair","words":300,
  "cadence":{"notice":{"from":"2030-04-02","expires":"2030-04-05"}}}'

# She looks at the plan. Bo looks up his deadline, and reports that his column is ready.
api $ANN "$N/plan?issues=2"
api $BO "$N/deadlines?issues=2"
api $BO $GARDEN/instalments/1 -X PUT --json '{"material":"ready"}'

# She moves the second issue to April 4. It then carries the fair too, and no promise is broken.
api $ANN $N/issues/2030-04-08 -X PATCH --json '{"is_skipped":true}'
api $ANN $N/issues --json '{"date":"2030-04-04"}'
api $ANN "$N/plan?issues=2"

# She records that the first issue went out as planned.
api $ANN $N/published --json '{"date":"2030-04-01"}'
```

This is the first of those plans, without its ids and a few other fields:

```json
{
  "issues": [
    {"number": 1, "date": "2030-04-01", "word_limit": 1000, "words": 600,
     "items": [{"title": "Garden", "instalment": 1, "due": {"issue": 1}, "latest": {"issue": 1}}],
     "postponed": [{"instalment": 1, "due": {"date": "2030-04-01"}, "reason": "no_room"}]},
    {"number": 2, "date": "2030-04-08", "word_limit": 1000, "words": 500,
     "items": [{"title": "Sponsor", "instalment": 1, "due": {"date": "2030-04-01"}, "latest": {"date": "2030-04-08"}}],
     "postponed": []}
  ],
  "broken_promises": [{"title": "Book fair", "instalment": 1, "outcome": "expires", "reason": "no_issue"}]
}
```

Each time that a commitment falls due is an **instalment**, which can run from its `due` point on, and is late after `latest`. Garden and the sponsor are both due in the first issue, and only one fits. The sponsor can wait a week, so it's postponed, and runs on April 8 with its original due point. No issue comes out between April 2 and 5, so the fair is a broken promise until Ann adds one.

Bo's deadline is three days before the issue that carries his column:

```json
{"deadlines": [{"deadline": "2030-03-29", "title": "Garden", "instalment": 1, "words": 600, "runs_on": "2030-04-01"}]}
```

## Looking after the server

The server listens on `HOST` and `PORT` (127.0.0.1:8080), and keeps its data in the folder `DATA` (data/). `GET /healthz` needs no token, and answers 200 while the server is up.

**The data folder needs backups.** Each change is on the disk before its reply is sent, but the server can't notice all later damage. If its journal is cut short after it was killed, it can accept what's left, and start without the rest of the data. To take a backup, stop the server and copy the folder.

**The server is meant for a network of trusted people.** Anyone who can reach it may sign up, and an editor may add a member without their agreement. So a stranger who could reach it could:
- Make any number of accounts and newsletters, and fill its memory, after which nobody can add anything. The quotas allow about 8 GB for each newsletter.
- Add any member whose id they've seen to their own newsletters. That shows them the member's name, and can use up the member's 100 places, so that they can't start or join another newsletter until they leave one.
- Slow it down for everyone, by asking for many large plans at once.

## Routes

`N` stands for `/newsletters/:id`, and `?` marks an optional field. All of a newsletter's people can read it. Only its editors can change it, except that anyone can leave, and a writer can report on their own material.

| Route | Does |
|-|-|
| `POST /join`, `POST /login` | Takes `{name, password}`, and returns a member's `id` and a bearer `token` |
| `GET /me`, `POST /logout` | Shows the account, or ends the session |
| `DELETE /me` | Closes the account, and **deletes each newsletter that it leaves without an editor**. From ten minutes after logging in, it needs `{password}` |
| `POST`, `GET /newsletters` | Starts one from `{name, rhythm, word_limit, time_zone?}`, or lists yours. The zone is UTC by default |
| `GET`, `PATCH`, `DELETE N` | Shows, changes or deletes it |
| `GET N/people`; `PUT`, `DELETE N/people/:member` | Lists its people, gives a member's id a `{role}` of `editor` or `contributor`, or removes them |
| `GET N/issues` | Lists the coming issues, and the skipped dates |
| `POST N/issues` | Adds a special edition: `{date, word_limit?}` |
| `PATCH N/issues/:date` | Skips, restores or resizes an issue: `{is_skipped?, word_limit?}` |
| `POST`, `GET N/commitments` | Enters `{title, words, cadence, ends?, allowed_delay?, spacing?, writer?, lead_days?}`, or lists them |
| `GET`, `PATCH`, `DELETE N/commitments/:c` | Shows it, changes anything but its cadence, corrects a notice's `expires`, or withdraws it |
| `POST N/commitments/:c/waivers` | Waives instalments `{first, last?}`, or pauses `{from, through}`, each with a `note?` |
| `DELETE N/commitments/:c/waivers/:first` | Undoes the waiver that begins with that instalment |
| `PUT N/commitments/:c/instalments/:number` | Reports `{"material":"ready"}` or `{"material":{"expected":DATE}}`. Instalments count from 1 |
| `GET N/plan` | Returns each coming issue's `items` and what's `postponed`, and the `broken_promises` |
| `GET N/deadlines` | Lists what writers have to hand in by the date of the last issue in view, soonest first |
| `POST N/published` | Records that the issue of `{date, skip_unrecorded?}` went out as planned, or with a list of `commitments` ids |
| `GET N/published` | Lists published issues, newest first, 20 at a time or `?limit=` from 1 to 50. For more, pass the reply's `next` as `?from=` |

The issues, the plan and the deadlines have 8 issues in view, or up to `?issues=60`. A deadline that falls by the last of those is listed even if it's for a later issue, up to 120 issues ahead. In a tie, the earlier issue's comes first.

### Errors

An error is `{error, message, field?}`. A request that makes no sense gets 400, and one that a contributor may not make gets 403. To an outsider, a newsletter doesn't exist, so they get 404. A full quota gets 409, and so does a last editor who tries to leave or step down. These errors have codes of their own:

| Status | `error` | Means that |
|-|-|-|
| 409 | `date_closed` | An issue was published on or after that date, so it can't be published, changed or given a special edition |
| 409 | `date_taken` | The special edition's date already has an issue, even if that's skipped |
| 409 | `skipped` | The issue is skipped, and has to be restored before it's published |
| 409 | `out_of_order` | An earlier issue is still to come, and has to be published or skipped first |
| 409 | `unrecorded` | An earlier issue has passed, and nobody has recorded or skipped it |
| 409 | `no_plan` | The issue's date has passed, so recording it needs a list of `commitments` |
| 409 | `not_due` | The item isn't due in that issue, has expired or has nothing owed |
| 409 | `spacing` | The item ran too recently |
| 409 | `material` | The item's material isn't ready |
| 409 | `no_room` | The item would take the issue over its word limit |
| 409 | `no_writer` | The commitment has no writer, so there's nothing to report |
| 409 | `has_run` | The report, waiver, end or expiry conflicts with a published instalment |
| 409 | `waived` | The instalment is already waived |
| 409 | `overtaken` | The waiver can't be undone, since a later instalment is published |
| 429 | `too_many` | The issue would take the newsletter over its day's allowance of items |

If an item can't be published, the field names the first such, and `commitments[2]` is the third that was listed, or with no list, the third of that issue's planned `items`. An id that's withdrawn, unknown or another newsletter's gets 404 `not_found`. Any other gets the first that applies of `not_due`, `spacing`, `material` and `no_room`.

An issue is **unrecorded** if its date has passed, it isn't skipped, and it's after the latest published one, if there is one. Publishing a later issue gets `unrecorded`, whose message gives the earliest such date. That's checked straight after `out_of_order`. Record that issue or skip it, or send `"skip_unrecorded":true` to pass over them all, after which they can't be recorded.

## Commitments

A **rhythm** is `{"days":{"every":14,"from":DATE}}`, `{"weekly":{"on":[2,5],"from":DATE}}` (1 is Monday) or `{"monthly":{"on":[1,15],"from":DATE}}` (31 is any month's last day).

When a newsletter's rhythm changes, its skips, word limits and special editions stay on their dates. The exception is a cancelled special edition on a date that the new rhythm has and the old one didn't. That's forgotten, with its word limit, and the date has an ordinary regular issue.

A **cadence** is `{"issues":{"every":3,"from":NUMBER}}`, `{"dates":RHYTHM}` or `{"notice":{"from":DATE,"expires":DATE}}`. Issues are numbered from 1, and a skipped one gets no number. A notice runs once, and may still run on the day that it expires.

- `allowed_delay` is how long an instalment may wait before it's late, in its cadence's issues or days. It's 0 by default.
- `spacing` is `{issues?, days?}`, the least distance from one run to the next.
- `writer` is a member's id, and their deadline is `lead_days` before the issue. A plan counts on their material until the deadline passes, or they say that it's expected later. Only material that's ready can be published. With no writer, it's always ready. Changing the writer drops their expected dates, and keeps what's ready.

To **correct a notice's expiry**, PATCH it with `{"expires":DATE}`, alone or with other fields. That works even once it's expired, waived or published. It keeps its `from` date, its report, its waiver and its place in the order of entry, and a published issue keeps the old date. A date before `from` or outside the years 2000 to 2999, a `null` or a recurring commitment gets 400. A date before the issue that carried it gets 409 `has_run`.

Each issue is offered to what's due in this order: notices whose time runs out in it, then whatever runs out of time soonest, then what has waited longest, then what was entered first. Time is counted in issues here, so two dates between the same issues are a tie. What doesn't fit is postponed.

An instalment's time runs out in the last issue, from the one being filled on, that's both in time for it and has a word limit of at least its words. That issue may be past the end of the plan, and its other items, spacing and material aren't looked at. If there's no such issue, as for something that's already late, it's the last one that's in time.

A broken promise's `outcome` is `runs_late`, `expires` or `not_planned`, and its `count` is how many instalments in a row it stands for, so a waiver splits it in two. Its `reason` is `no_room`, `spacing`, `material`, `backlog` (an earlier instalment was ahead of it) or `no_issue` (no coming issue is in time).

A plan reports only promises for which the first issue after it would be too late, so look further ahead to see later ones.

## Waiving, pausing and ending

An instalment is **owed** unless it's published, waived or past the end. Only owed ones are planned, postponed, published, given deadlines or reported as broken. No instalment's number or due point ever changes, and spacing counts from the last real run. A commitment shows its `ends`, its `waivers`, its `runs` so far, its `next` owed instalment and, if it has an end or is a notice, how many are still `owed`.

A **point** is `{"issue":NUMBER}` or `{"date":DATE}`, on the commitment's own clock.

A **waiver** covers instalments that are overdue or still to come. A pause waives each one that's due between two points, inclusive. It gets 400 if it covers none, or reaches one that the cadence lacks or that's due after the year 2999 or issue 1,000,000. It gets 409 `has_run` if it covers a published instalment, or else `waived` if it overlaps another waiver. Once a later instalment is published, undoing it gets 409 `overtaken`.

A recurring commitment's `ends` is `{"runs":6}`, so that each waived instalment is made good at the end, or a point, which ends it with the last instalment due by then. What's owed may still run late, after that point. An end that would cut off a published instalment gets 409 `has_run`, and `null` removes an end.

A writer may report on the next 100 owed instalments, and gets 409 `waived` for a waived one. A report is left out of `reported` while its instalment isn't owed, and is dropped once a later one is published.

## Limits

A newsletter can have 1,000 people, 1,000 commitments, 1,000 unpublished issues that are skipped, resized or added, and 20,000 published ones. A member can be in 100 newsletters. A commitment can hold 200 waivers and 1,000 reports. With all of those, a plan is up to 190 MB, the list of commitments 140 MB and the deadlines 75 MB, so each may use 1 GiB of memory.

A newsletter can publish 10,000 items in a day, which is 24 hours from the first issue that counts toward it. Past that it gets 429, with a `Retry-After`. To enter a long history at once, start the server with a higher `ITEMS_PER_DAY`. All data is kept in memory, at up to 400 bytes for each published item.

## What's proved, and what's only tested

What's proved of "any route" or "no route" covers every route and background job, and is also checked on each change to the data, which is refused if it fails. What's proved of a plan covers the planner's answer, for whatever it's given. The other proofs cover the code that does one job, such as publishing or waiving, which a new route could go around.

The proofs cover calls that return, and trust the library's store and sign-in. For every rule below, these things are only tested:
- A route accepts a valid request, acts on just what was sent, and sends back the right answer or error.
- Planning and publishing are given the saved rhythm, the published dates, today's date in the newsletter's time zone and the commitments' order of entry. It's proved that the commitments, skips, special editions and word limits that are loaded are the saved ones.
- Changing a commitment's terms or end, or reporting on it, keeps its `last_run`, which spacing and expiries go by.
- What was saved survives races, crashes and disk faults.

The main test compares whole plans, broken promises and deadlines with a plain model, both for the planner alone and for the server as it's edited and restarted.

### An issue fits its limit, and has nothing stale
- **Proved:** No plan has an issue with more words than its date's limit, or with a notice that has expired by its date, and no route can publish one.
- **Proved:** An item is planned or published only if it's due and keeps its spacing. It's planned only if its material can come in time, and published only if that's ready.
- **Only tested:** The most urgent item gets the room, and nothing gives up its place for a later issue that's too small for it.

### Skipping an issue moves only the clock that counts days
- **Proved:** A plan has each coming issue in order, and no skipped or past one. They're numbered without gaps.
- **Proved:** Whether an issue-based item is due depends on the issue's number and not its date. For one that recurs by dates, or a notice, it's the reverse.
- **Proved:** When the rhythm changes, the code that forgets cancelled special editions removes just those on the dates that it adds.
- **Only tested:** A change of rhythm removes nothing else, and the store refuses one that leaves such an edition behind.

### Nothing that's owed is forgotten
- **Proved:** In each issue of a plan, a commitment's next owed instalment is either run or listed as postponed if it's due, and is neither if it isn't. It's postponed only for a reason that's true, so `no_room` means that it wouldn't fit in the finished issue.
- **Proved:** A plan runs only owed instalments, in order, and shows each with its original due point. No route changes a due point.
- **Proved:** An instalment is among the broken promises exactly if it's owed and the plan runs it late, or leaves it out when the first issue after the plan would be too late.
- **Only tested:** A broken promise has the right outcome, reason and grouping, and a commitment shows the right number as `owed`.

### Writers get deadlines that they can meet
- **Proved:** Each planned instalment that waits for its writer has a deadline, `lead_days` before its issue. Just those that fall by a given date are listed, soonest first and then by issue. None has passed, or is before the day that the writer expects to make.
- **Proved:** The plan that's made for the deadlines stops short of 120 issues only if none of the rest could have one by that date.
- **Only tested:** That date is the last issue in view's, and planning all 120 would give the same list. A writer can report on the right instalments, and the right reports are shown or dropped.
- **Only checked on each change:** A new writer inherits no expected date.

### What went out is recorded once, and for good
- **Proved:** No route changes a published issue, or removes one unless its newsletter is deleted.
- **Proved:** An issue that any route publishes takes the next number, and isn't skipped. It carries only next owed instalments, each once, and uses them up. Nothing else adds to a commitment's runs, and a published instalment is never waived or owed again.
- **Proved:** Publishing accepts only a date that has an issue, is after the latest published one, and passes over no coming issue. Nor does it pass over an unrecorded one, unless it's asked to. The check on an item gives the first obstacle that applies.
- **Only tested:** The published items are the ones that were planned or listed. A refusal names the right item and its obstacle, and never blames material that's ready.
- **Only checked on each change:** Issues are published in date order, whatever the route.

### A waiver, an end or a new expiry changes just what was asked
- **Proved:** Each instalment up to the end is exactly one of published, waived and owed. Waiving, undoing and ending never change which are published, or put a published one past the end.
- **Proved:** A pause's range has just the instalments that are due between its points, and a waiver waives just its range.
- **Proved:** A valid waiver, undo or end is refused exactly when `has_run`, `waived` or `overtaken` applies, apart from the quota of waivers.
- **Proved:** Correcting an expiry changes that date and nothing else, so the planner can't tell the notice from one that was entered with it. A valid date is refused exactly if it's before the notice's `last_run`, and no route can move it to before that.
- **Proved:** Undoing a waiver straight away, or putting an expiry straight back, succeeds and leaves the commitment exactly as it was. For an expiry, that assumes that the notice didn't run after its old date, which the rules above prevent.

### Only a newsletter's people see it, and only its editors change it
- **Proved:** A route can read a newsletter's settings, its commitments and what's in its issues only for one of its people. That check refuses an outsider in the same way whether or not the newsletter exists.
- **Proved:** On any route, only editors change a newsletter, except that anyone can leave, and a writer can report on their own material.
- **Only tested:** An outsider learns nothing else, such as who its people are or the dates of its issues. A repeated request shows nothing to someone who has lost the newsletter.

### A newsletter lasts until it's deleted, and keeps to its limits
- **Proved:** Any route that publishes counts each item against the day's allowance.
- **Only tested:** The right allowance applies, and a day lasts 24 hours. Only closing an account deletes a newsletter for want of an editor, and all of a deleted newsletter's rows go.
- **Only checked on each change:** The quotas hold, and an editor can leave or step down only if another has an account that's still open. One change removes at most 50 of a deleted newsletter's issues.

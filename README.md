# Translation Pace Checkpoints

An HTTP service that works backward from a translation job's deadline to daily word targets. It
reports who is behind, when each of the client's answers is needed, and how much extension their
silence or added text has earned. A question pauses only the passages that it's about.

## Running it

    stet build
    tmp/main

It listens on `HOST` and `PORT` (127.0.0.1:8080), and keeps its data in the folder `DATA` (data/).
To serve it under a name, list that in `HOSTS`.

**Run it where only the agency's people can reach it.** Anyone who can reach the service can join,
and one account can fill its memory, after which nobody can add data.

To try it, in another shell:

```sh
url=127.0.0.1:8080
field() { python3 -c "import json, sys; print(json.load(sys.stdin)['$1'])"; }
join() { curl -s $url/join --json '{"name": "'$1'", "password": "a long password"}'; }
token=$(join meg | field token); tom=$(join tom | field id); rae=$(join rae | field id)
api() { curl -s -w '\n' -H "Authorization: Bearer $token" "$@"; }

job=$url/jobs/$(api $url/jobs --json '{"title": "Manual", "deadline": "2027-03-12"}' | field id)
api -X PUT $job/people/$tom --json '{"name": "Tom", "role": "translator", "daily_words": 2000}'
api -X PUT $job/people/$rae --json '{"name": "Rae", "role": "reviewer", "daily_words": 6000}'
passage=$(api $job/passages --json '{"title": "Safety", "translator": "'$tom'", "reviewer": "'$rae'",
  "source": {"words": 9000, "repeated_words": 4000, "discount_percent": 75}}' | field id)
api -X POST $job/start
api "$job/checkpoints?limit=3"

api -X PUT $job/passages/$passage/translated --json '{"revision": 1, "words": 1500}'
api $job/questions --json '{"text": "Metric units?", "passages": ["'$passage'"]}'
api $job/report
```

## Routes

Whoever creates a job is its manager. Everyone on a job can read it and ask questions, and reports
their own progress. All other writes are for its managers, who can also report for anyone.

| Route | Body, or what it does |
|-|-|
| `POST /join`, `/login` | `name`, `password`. Returns the member's `id` and a `token` |
| `POST /logout`, `GET /healthz` | |
| `GET`, `POST /jobs` | `title`, `deadline`, and optionally a `calendar` |
| `GET`, `PATCH`, `DELETE /jobs/:job` | Any of `title`, `deadline` and `holidays` |

| Below `/jobs/:job` | Body, or what it does |
|-|-|
| `GET /people`; `PUT`, `DELETE /people/:member` | `name`, `role` (`manager`, `translator` or `reviewer`), and `daily_words` for the last two |
| `PUT /people/:member/days` | `from`, `words`, and optionally `to` and `weekdays`. See below |
| `GET`, `POST /passages` | `title`, `source`, `translator`, `reviewer` |
| `GET`, `PATCH`, `DELETE /passages/:id` | Any of `title`, `translator` and `reviewer` |
| `POST /passages/:id/revisions` | A new `source`, which reopens the passage |
| `PUT /passages/:id/translated`, `/passages/:id/reviewed` | `revision`, and the total `words` done so far |
| `GET`, `POST /questions` | `text`, and the ids of its `passages` |
| `POST /questions/:id/answer` | `text` |
| `POST /start` | Fixes the agreed text and deadline, and sets the pace |
| `POST /replan` | Spreads the work that's left over the time that's left |
| `GET /checkpoints`, `/report` | See below |

A `calendar` has `time_zone` (`"UTC"`), `weekdays` (`"mon"` to `"fri"`), `opens` (`"09:00"`),
`closes` (`"17:00"`) and `holidays` (a list of dates). A list takes `limit` and `from`, and returns
`items` and `next`, which is the following page's `from`. An error has `error` and `message`.

Progress is in plain words. Capacities and targets are in *weighted* words, after the discount.

A person's **days** are the dates on which their capacity is `words`, in place of `daily_words`. That's
0 for a day off, and null clears them. A request covers `from` through `to`, or just the `weekdays`
among them, and `/people` lists each person's `days`. It gets 409 for a manager (`no_capacity`), if
`from` has closed (`day_closed`), or if it would leave over 1,000 dates (`too_many_days`). The schedule
goes by the capacity on the dates when the work would be done, and the extension never does.

A **checkpoint** is the close of a working day. For each person it has that day's `capacity`, the
`words` still to do that day, the `target_total` that keeps a steady pace, and the `minimum_total` that
leaves no time spare. A day off asks for nothing, and any shortfall is due on the next day they work.
A day's words count in any of that person's unblocked passages, whether or not a question is open.

Each person's entry also lists their `other_jobs` that have started and ask them for words on that
date, each in its own time zone. Those have the job's `id` and `title`, and the `words` from its own
checkpoints, with the most first and ties by `id`. `words_in_all_jobs` adds them to the entry's `words`.
**Both cover only the jobs that you're on too,** and neither changes any job's plan. A page that would
list over 400,000 in all can run out of memory and get 507, so ask again with a lower `limit`.

The **report** has:
- `status`: `done`, `late` (the schedule misses the deadline even at full capacity), `at_risk`
  (someone is behind, or an answer is urgent) or `on_track`
- `earliest_finish`: at full capacity from now, if every question were answered
- `words`: how many are waiting, blocked, translated and reviewed
- `is_stalled`: whether all the work that's left is blocked
- `behind`: who is short of their last checkpoint
- `answers_needed`: when the schedule needs each open question's answer, soonest first. One
  `is_overdue` once its `needed_by` is past, and `is_urgent` from one working day before that
- `extension`: the working time that silence and added text have earned, and the deadline it gives

A question, an answer, a revision, a new passage, a handover or a translation reaching its reviewer
gives nobody a new or larger lag, and the words that it brings count against someone no faster than
their capacity. A client's change doesn't wipe someone's own lag, so long as they have that many words
to work on. If a question hides it, the answer brings it back.

A change to the deadline, the holidays, or anyone's `daily_words` or days leaves everyone's
`below_target` as it was, and raises no `below_minimum`. Deleting a passage can only lower them. From
then on a lag grows no faster than each day's capacity, and stands still through a day off. So a later
deadline forgives no lag, but a replan does.

If the job still fits after one of those changes, an answer, a revision or a new passage, the
checkpoints spread the work over the days left, and ask nobody for more than a day's capacity plus
their own lag. If it doesn't, it's `late`, and they show what the deadline demands.

When a started job's passage is revised or deleted, the weighted words that were translated in it,
rounded down, are *discarded work*. `added_weighted_words` is the job's weighted words now, plus all
its discarded work, less its weighted words at the start, and never below zero.

Not every order of passages is searched. The finish is the earliest of four:
1. The order entered.
2. The order that the checkpoints follow.
3. That order, with the passages that are blocked now last.
4. A *fallback*, which is the order that was shortest just before the last question or answer, or the
   last change to the second. New passages come last in it. So neither a question nor an answer makes
   the finish later.

Answer times come from the first that fits the deadline of the third, the second and the fourth, or
else from the shortest of them. So an answer may be asked for sooner than the best order needs, and
another question may bring its time forward, though not into the past unless the job is `late`.

**The checkpoints follow the order entered whenever it fits** with any blocked passages last. That's
decided at each answer, and whenever else the work is spread. So if the order entered fits when the
last question is answered, a team that follows the checkpoints in that order finishes by the deadline,
and is `late` at no close.

**If only another order fits,** the checkpoints follow that one, and no reply shows it. It's an order
that they followed while a question was open, with that question's passages last. So finish the other
passages before you go back to those. Whoever does their day's words still isn't behind, and a job
that isn't `late` can still be finished on time. But a team that works in the order entered can go
`late` with nobody behind, so watch `status` and `earliest_finish`.

## What's proved, and what isn't

The proofs trust sign-in and the store, and say nothing of a request that panics. Below, a passage is
*held* while one of its job's unanswered questions names it.

Proved of every route that saves, including any that's added later:
- Only someone on a job changes it.
- A job starts with nothing earned. What was agreed then never changes, and counted silence is never
  taken back.
- Before a started job's calendar, passages or questions change, the client's silence is counted. The
  job earns the working time since the last count if work was left and all of it was held, and
  otherwise nothing. Counts only move forward in time.
- A passage's source changes only with a new revision, which clears its progress and changes no
  other passage.
- When a started job's passage is revised or deleted, the job's discarded work grows by exactly the
  weighted words that were translated there. It never shrinks.
- A question keeps the passages that it names, and its answer is final.
- A passage is never saved with its translator as its reviewer.

Proved of reading a job:
- Only someone on a job can read what's in it. The check gives anyone else the same refusal, whether
  or not the job exists.
- When a job is loaded for a report or for checkpoints, each of its passages is there once, and is
  rightly marked as held or not.
- The report's four word counts are never negative, and add up to the job's words. A passage's own
  count has blocked words only if it's held.
- The full-capacity schedule books each passage's remaining work once, for its own translator and
  reviewer. Each task has the time that their capacity needs, to the millisecond. For someone with
  days, that goes by their *roster*, which is their capacity through working time. Review follows
  translation and ends by the deadline, and nobody has two translations or two reviews at once.
- A job is `done` exactly when every word is reviewed. Otherwise it's `late` exactly when that
  schedule would have had to begin already, in each of the orders above that it has. If it's neither,
  it's `at_risk` exactly when the report lists someone as behind or an answer as urgent.
- A listed answer is overdue exactly when its `needed_by` is past, and urgent exactly when that's past
  or at most one working day away.
- Nobody's `below_target` or `below_minimum` is more than the weighted words that they could work on
  now.
- A checkpoint's `minimum_total` is at least the words that are done, and at most its `target_total`.
- A checkpoint's `words` and `capacity` are 0 for someone who has its date set as a day off.
- A job that's in `other_jobs` has started, has the reader on it, and isn't the one being read. It's
  there once, for more than 0 words, and the list is in order. `words_in_all_jobs` is the entry's
  `words` plus theirs, and adding these two fields changes none of the entry's others.
- The report's extension is the counted silence, any working time since then in which all the work
  left was held, and the starting team's time for `added_weighted_words`. Those minutes are added to
  the deadline that was agreed. Nobody's days are part of that sum, or of a team's capacity.

Only tested:
- Working time: how hours, holidays and time zones turn into it, and back into dates. The proofs
  about silence, the extension, urgency and lateness all take that as given.
- That a roster matches its person's days, that neither total rises on a day off, and that a job with
  days asks no reviewer for words before they're due to be translated.
- The words and the team's capacity that a start records, that only a revision or a deletion adds
  discarded work, and an extension's `working_days`.
- That the report puts each word in the right one of its four counts.
- That the four orders are as described, and that a schedule is no longer than working in its order
  takes. Another order may be shorter.
- The daily targets beyond the bounds above: that they add up to the work that isn't blocked, and how
  it's spread.
- Who is listed as behind, and by how much. That includes all of what a change, a question, an answer
  or a day off does to a lag, and that a day's words count in any passage. The fourth bug of each
  review in REVIEWS.md is a case where a lag is still wrongly lost or hidden.
- That `other_jobs` misses none of the reader's jobs, that each figure there is the one in that job's
  own checkpoints, and that work on one job leaves another's own figures alone.
- When answers are needed, that meeting the checkpoints keeps those times, and that the report lists
  every open question.
- The report's `earliest_finish`, that no question or answer makes it later, and that the checkpoints
  then meet the deadline.
- That each route accepts a valid request, saves what was asked and sends what was worked out, and
  which passages show as held in their list. A plain model checks the words and the extension.
- What each role may do, that no other reply gives a job away, and that data survives crashes and
  retries.

Checked at run time: overflow, and the quotas. Those are 1,000 jobs for each creator, and 200 people,
5,000 passages and 2,000 questions for each job. A passage has up to a million words, a question up to
100 passages, and a person up to 1,000 dates.

# Translation Pace Checkpoints

A translation agency often learns too late that a large job is behind. This HTTP service works
backward from a job's deadline, and gives each translator and reviewer a number of words for each
day. It tells the manager who is behind, whether the job can still finish on time, and when each of
the client's answers is needed. It also works out how much extension the client's silence or added
text has earned.

## The terms it uses

- A **passage** is a piece of the text. It has one translator and one reviewer.
- **Weighted words** are a passage's words after the discount for repeated text. If 4,000 of 9,000
  words are repeats at 75% off, the passage has 6,000 weighted words. People report their progress in
  plain words, but capacities, targets and lags are all in weighted words.
- A person's **capacity** is the weighted words that they can do for this job in a working day.
- A **checkpoint** is the close of a working day, with what each person should have done by then.
- A **lag** is how many weighted words someone is short of their last checkpoint. Someone who has a
  lag is *behind*.
- A passage is **blocked** while a question to the client about it is unanswered. Work on the other
  passages goes on.

## Starting the service

    stet build
    tmp/main

It listens on `HOST` and `PORT` (127.0.0.1:8080), and keeps its data in the folder `DATA` (data/).
To serve it under a name, list that in `HOSTS`.

**Run it where only the agency's people can reach it.** Anyone who can reach the service can join,
and one account can fill its memory, after which nobody can add data.

## A job from its start to its report

Run these steps in another shell, against a service that has no members yet. They need curl and
Python 3. The replies shown are from Friday, 8 January 2027. On another day, you'll get the same
word counts with other dates and ids.

### 1. Sign up

Meg will manage the job, Tom will translate it, and Rae will review it.

```sh
url=127.0.0.1:8080
field() { python3 -c "import json, sys; print(json.load(sys.stdin)['$1'])"; }
day() { python3 -c "import time; print(time.strftime('%F', time.gmtime(time.time() + $1 * 86400)))"; }
join() { curl -s $url/join --json '{"name": "'$1'", "password": "a long password"}'; }
token=$(join meg | field token); tom=$(join tom | field id); rae=$(join rae | field id)
api() { curl -s -w '\n' -H "Authorization: Bearer $token" "$@"; }
```

### 2. Enter the job, and start it

This job is due in two weeks. Today is given as a holiday, so it has ten whole working days. Enter
all of the agreed passages before you start it, since any that come later count as added text.

```sh
job=$url/jobs/$(api $url/jobs --json '{"title": "Manual", "deadline": "'$(day 14)'",
  "calendar": {"holidays": ["'$(day 0)'"]}}' | field id)
api -X PUT $job/people/$tom --json '{"name": "Tom", "role": "translator", "daily_words": 2000}'
api -X PUT $job/people/$rae --json '{"name": "Rae", "role": "reviewer", "daily_words": 6000}'

add() { api $job/passages --json '{"title": "'$1'", "source": '"$2"',
  "translator": "'$tom'", "reviewer": "'$rae'"}' | field id; }
safety=$(add Safety '{"words": 9000, "repeated_words": 4000, "discount_percent": 75}')
parts=$(add Parts '{"words": 6000}')
api -X POST $job/start
```

### 3. Read the first checkpoint

```sh
api "$job/checkpoints?limit=1"
```

```json
{"items": [{"date": "2027-01-11", "people": [
   {"id": "m0664…", "name": "Tom", "role": "translator", "capacity": 2000, "words": 1400,
    "target_total": 1400, "minimum_total": 0, "other_jobs": [], "words_in_all_jobs": 1400},
   {"id": "m0664…", "name": "Rae", "role": "reviewer", "capacity": 6000, "words": 0,
    "target_total": 0, "minimum_total": 0, "other_jobs": [], "words_in_all_jobs": 0}]}],
 "next": "2027-01-12"}
```

The job needs seven of its ten days, and the spare time is spread over all of them. So Tom is asked
for 1,400 words on Monday, though he could do 2,000. Rae has nothing to review yet.

- `words` is what that person still has to do that day. They can do them in any of their passages
  that isn't blocked. Whatever they leave is added to the next day that they work.
- `target_total` is all that they should have done by that evening, to keep a steady pace.
- `minimum_total` is the least that they can have done by then, if the job is to finish on time with
  everyone at full capacity. Tom's is 0, because the job can still spare a day.
- `other_jobs` lists what your other jobs ask of them on that date, and `words_in_all_jobs` adds
  that to `words`.

### 4. Report progress, and ask the client a question

Progress is the total that's been done in a passage so far. People can report their own, and here Meg
reports Tom's.

```sh
api -X PUT $job/passages/$safety/translated --json '{"revision": 1, "words": 1500}'
question=$(api $job/questions --json '{"text": "Metric units?", "passages": ["'$parts'"]}' | field id)
```

### 5. Read the report

```sh
api $job/report
```

```json
{"status": "on_track", "deadline": "2027-01-22", "earliest_finish": "2027-01-19T13:00:00.000Z",
 "words": {"waiting": 7500, "blocked": 6000, "translated": 1500, "reviewed": 0},
 "is_stalled": false,
 "behind": [],
 "answers_needed": [{"question": "0664…", "needed_by": "2027-01-19T09:00:00.000Z",
                     "is_urgent": false, "is_overdue": false}],
 "extension": {"silence_minutes": 0, "added_weighted_words": 0, "added_text_minutes": 0,
               "working_days": 0.00, "original_deadline": "2027-01-22",
               "earned_deadline": "2027-01-22T17:00:00.000Z"}}
```

This job is on track, and Meg has until the morning of 19 January to get the client's answer.

- `status` is the first thing to read. It's `done` once every word is reviewed, and `late` if the
  schedule misses the deadline even at full capacity. Otherwise it's `at_risk` if someone is behind
  or an answer is urgent, and `on_track` if not.
- `earliest_finish` is when the job would be done at full capacity from now, if every question were
  answered.
- `words` counts each plain word once, by where it stands. `is_stalled` is true if all the work
  that's left is blocked.
- `behind` lists each person who has a lag. Their `below_target` is that lag, and their
  `below_minimum` is how far they're short of their minimum. Tom's 1,500 plain words are 1,000
  weighted words, so if he does no more by Monday's close, he'll be listed with 400 and 0.
- `answers_needed` says when the schedule needs each open question's answer, soonest first. An answer
  `is_overdue` once its `needed_by` is past, and `is_urgent` from one working day before that.
- `extension` has the working time that the client's silence and added text have earned, and the
  deadline that it gives. Silence only counts while the job is stalled. The job's own deadline stays
  until a manager moves it.

### 6. Record the answer

That unblocks the passage. Rae reports her progress at `/reviewed`, as Tom does at `/translated`.

```sh
api $job/questions/$question/answer --json '{"text": "Yes."}'
```

## When a job changes

**No change puts anyone behind.** A question, an answer, a revision, a new passage, a handover or a
translation that reaches its reviewer gives nobody a new or larger lag. Nor does a deletion, or a
change to the deadline, the holidays, or anyone's `daily_words` or days off. That goes for
`below_minimum` too. From then on, a lag grows no faster than that person's capacity, so it doesn't
grow on their day off.

**A later deadline forgives no lag, but a replan does.** A change to the deadline, the holidays or a
capacity leaves each `below_target` as it was, and a deletion can lower it. An answer or new text
doesn't wipe someone's lag either, so long as they have that many words to work on. A question can hide
a lag that they already had, and its answer then brings that back. `POST /replan` wipes every lag, and
spreads the work that's left over the time that's left.

**The checkpoints follow the change.** After an answer, new text, a deletion, or a new deadline,
holiday or capacity, they spread the work over the days left. If the job still fits, they ask nobody
for more than a day's capacity plus their own lag. If it doesn't, the job is `late`, and they show
what the deadline demands.

**Revising a passage reopens that passage alone.** When a started job's passage is revised or deleted,
the weighted words that were translated in it, rounded down, are *discarded work*. The report's
`added_weighted_words` is the job's weighted words now, plus all its discarded work, less its weighted
words at the start. It's never below zero.

## Known limits

- A reviewer's progress can wipe a translator's lag, even on the translator's day off.
- A question about a colleague's finished passage can hide someone's lag until it's answered.
- Handing someone's passages to a colleague and straight back wipes their lag.
- A job can go `late` with nobody behind, because a checkpoint doesn't say which passage to do first.
  So watch `status` and `earliest_finish` as well as `behind`.
- Passages are much slower to enter after the start than before it, since each one has the whole job
  planned again. In one trial, 5,000 took about three minutes after the start, and five seconds before.
- If a mistaken report makes a job look stalled, correcting it doesn't take back the extension.
- Any manager who has your member id can put you on their job, and only they can take you off. That
  job then shows in your `other_jobs`.

## Routes

Whoever creates a job is its manager. Everyone on a job can read it and ask questions, and reports
their own progress. All other writes are for its managers, who can also report for anyone.

| Route | Body, or what it does |
|-|-|
| `POST /join`, `/login` | `name`, `password`. Returns the member's `id` and a `token` |
| `POST /logout` | Ends the session |
| `GET /healthz` | Answers while the service is running |
| `GET`, `POST /jobs` | `title`, `deadline`, and optionally a `calendar` |
| `GET`, `PATCH`, `DELETE /jobs/:job` | Any of `title`, `deadline` and `holidays` |

| Below `/jobs/:job` | Body, or what it does |
|-|-|
| `GET /people`; `PUT`, `DELETE /people/:member` | `name`, `role` (`manager`, `translator` or `reviewer`), and `daily_words` for the last two |
| `PUT /people/:member/days` | `from`, `words`, and optionally `to` and `weekdays` |
| `GET`, `POST /passages` | `title`, `source`, `translator`, `reviewer` |
| `GET`, `PATCH`, `DELETE /passages/:id` | Any of `title`, `translator` and `reviewer` |
| `POST /passages/:id/revisions` | A new `source`, which reopens the passage |
| `PUT /passages/:id/translated`, `/passages/:id/reviewed` | `revision`, and the total `words` done so far |
| `GET`, `POST /questions` | `text`, and the ids of its `passages` |
| `POST /questions/:id/answer` | `text` |
| `POST /start` | Fixes the agreed text and deadline, and sets the pace |
| `POST /replan` | Spreads the work that's left over the time that's left |
| `GET /checkpoints`, `/report` | Steps 3 and 5 show these |

A `calendar` has `time_zone` (`"UTC"`), `weekdays` (`"mon"` to `"fri"`), `opens` (`"09:00"`),
`closes` (`"17:00"`) and `holidays` (a list of dates). A list takes `limit` and `from`, and returns
`items` and `next`, which is the following page's `from`. An error has `error` and `message`.

### Days off, short days and long days

A person's **days** are the dates on which their capacity is `words`, in place of `daily_words`. That's
0 for a day off, and null clears them. A request covers `from` through `to`, or just the `weekdays`
among them, and `/people` lists each person's `days`. It gets 409 for a manager (`no_capacity`), if
`from` has closed (`day_closed`), or if it would leave over 1,000 dates (`too_many_days`). The schedule
goes by the capacity on the dates when the work would be done, and the extension never does.

### People who are on several jobs

A person's `other_jobs` are those that have started and ask them for words on that date, each in its
own time zone. Each has the job's `id` and `title`, and the `words` from its own checkpoints. The one
with the most comes first, and ties go by `id`. **They're only the jobs that you're on too,** so
`words_in_all_jobs` can be too low, and nothing shows that. A page that would list over 400,000 in all
can run out of memory and get 507, so ask again with a lower `limit`.

## The order of passages

Work through the passages in the order that they were entered, and skip any that are blocked. **The
checkpoints follow that order whenever it fits the deadline.** That's decided at each answer, and
whenever else the work is spread.

If only another order fits, the checkpoints follow that one, and no reply shows it. It's an order
that they followed while a question was open, with that question's passages last. So finish the other
passages before you go back to those. Whoever does their day's words still isn't behind, but a team
that keeps to the order entered can then go `late`.

The service doesn't search every order. `earliest_finish` is the earliest that these four give:
1. The order entered.
2. The order that the checkpoints follow.
3. That order, with the passages that are blocked now last.
4. A *fallback*, which is the order that was quickest just before the last question or answer, or
   the last change to the second order. New passages come last in it.

Answer times come from the third order if it fits the deadline, or else the second, or else the
fourth. If none fits, they come from the shortest. So an answer may be asked for sooner than the best
order needs, and another question or answer may bring its time forward.

## What's proved, and what's only tested

The proofs trust sign-in and the store, and say nothing of a request that panics.

These are proved of every route that saves, including any that's added later:
- Only someone on a job changes it.
- A job starts with nothing earned. What was agreed then never changes, and counted silence is never
  taken back.
- Before a started job's calendar, passages or questions change, the client's silence is counted. The
  job earns the working time since the last count if work was left and all of it was blocked, and
  otherwise nothing. Counts only move forward in time.
- A passage's source changes only with a new revision, which clears its progress and changes no
  other passage.
- When a started job's passage is revised or deleted, the job's discarded work grows by exactly the
  weighted words that were translated there. It never shrinks.
- A question keeps the passages that it names, and its answer is final.
- A passage is never saved with its translator as its reviewer.

These are proved of reading a job:
- Only someone on a job can read what's in it. The check gives anyone else the same refusal, whether
  or not the job exists.
- When a job is loaded for a report or for checkpoints, each of its passages is there once, and is
  rightly marked as blocked or not.
- The report's four word counts are never negative, and add up to the job's words. A passage's own
  count has blocked words only if an unanswered question names it.
- The full-capacity schedule books each passage's remaining work once, for its own translator and
  reviewer. Each task has the time that their capacity needs, to the millisecond. For someone with
  days, that goes by their *roster*, which is their capacity through working time. Review follows
  translation and ends by the deadline, and nobody has two translations or two reviews at once.
- A job is `done` exactly when every word is reviewed. Otherwise it's `late` exactly when that
  schedule would have had to begin already, in each of the orders above that it has. If it's neither,
  it's `at_risk` exactly when the report lists someone as behind or an answer as urgent.
- A listed answer is overdue exactly when its `needed_by` is past, and urgent exactly when that's past
  or at most one working day away.
- Nobody's `below_target` or `below_minimum` is more than the weighted words that they could work on
  now.
- A checkpoint's `minimum_total` is at least the words that are done, and at most its `target_total`.
- A checkpoint's `words` and `capacity` are 0 for someone who has its date set as a day off.
- A job that's in `other_jobs` has started, has the reader on it, and isn't the one being read. It's
  there once, for more than 0 words, and the list is in order. `words_in_all_jobs` is the entry's
  `words` plus theirs, and adding these two fields changes none of the entry's others.
- The report's extension is the counted silence, any working time since then in which all the work
  left was blocked, and the starting team's time for `added_weighted_words`. Those minutes are added to
  the deadline that was agreed. Nobody's days are part of that sum, or of a team's capacity.

These are only tested:
- Working time: how hours, holidays and time zones turn into it, and back into dates. The proofs
  about silence, the extension, urgency and lateness all take that as given.
- That a roster matches its person's days, that neither total rises on a day off, and that a job with
  days asks no reviewer for words before they're due to be translated.
- The words and the team's capacity that a start records, that only a revision or a deletion adds
  discarded work, and an extension's `working_days`.
- That the report puts each word in the right one of its four counts.
- That the four orders are as described, and that a schedule is no longer than working in its order
  takes. Another order may be shorter.
- The daily targets beyond the bounds above: that they add up to the work that isn't blocked, and how
  it's spread.
- Who is listed as behind, and by how much. That includes all of what a change, a question, an answer
  or a day off does to a lag, and that a day's words count in any passage. The known limits above
  include cases where a lag is still wrongly lost or hidden.
- That `other_jobs` misses none of the reader's jobs, that each figure there is the one in that job's
  own checkpoints, and that work on one job leaves another's own figures alone.
- When answers are needed, that meeting the checkpoints keeps those times, and that the report lists
  every open question.
- The report's `earliest_finish`, that no question or answer makes it later, and that the checkpoints
  then meet the deadline.
- That each route accepts a valid request, saves what was asked and sends what was worked out, and
  which passages show as blocked in their list. A plain model checks the words and the extension.
- What each role may do, that no other reply gives a job away, and that data survives crashes and
  retries.

Overflow and the quotas are checked at run time. A member can create 1,000 jobs, and a job can have 200
people, 5,000 passages and 2,000 questions. A passage has up to a million words, a question up to 100
passages, and a person up to 1,000 dates.

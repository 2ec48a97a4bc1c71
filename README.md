# Translation Pace Checkpoints

An HTTP service that works backward from a translation job's deadline to daily word targets. It
reports who is behind, when each of the client's answers is needed, and how much extension their
silence or added text has earned. A question pauses only the passages that it's about.

## Running it

    stet build
    tmp/main

It listens on `HOST` and `PORT` (127.0.0.1:8080), and keeps its data in the folder `DATA` (data/).
To serve it under a name, list that in `HOSTS`. Then, in another shell:

```sh
url=127.0.0.1:8080
field() { python3 -c "import json, sys; print(json.load(sys.stdin)['$1'])"; }
join() { curl -s $url/join --json '{"name": "'$1'", "password": "a long password"}'; }
token=$(join meg | field token); tom=$(join tom | field id); rae=$(join rae | field id)
api() { curl -s -w '\n' -H "Authorization: Bearer $token" "$@"; }

job=$url/jobs/$(api $url/jobs --json '{"title": "Manual", "deadline": "2027-03-12"}' | field id)
api -X PUT $job/people/$tom --json '{"name": "Tom", "role": "translator", "daily_words": 2000}'
api -X PUT $job/people/$rae --json '{"name": "Rae", "role": "reviewer", "daily_words": 6000}'
passage=$(api $job/passages --json '{"title": "Safety", "translator": "'$tom'", "reviewer": "'$rae'",
  "source": {"words": 9000, "repeated_words": 4000, "discount_percent": 75}}' | field id)
api -X POST $job/start
api "$job/checkpoints?limit=3"

api -X PUT $job/passages/$passage/translated --json '{"revision": 1, "words": 1500}'
api $job/questions --json '{"text": "Metric units?", "passages": ["'$passage'"]}'
api $job/report
```

## Routes

Whoever creates a job is its manager. Everyone on a job can read it and ask questions, and reports
their own progress. All other writes are for its managers, who can also report for anyone.

| Route | Body, or what it does |
|-|-|
| `POST /join`, `/login` | `name`, `password`. Returns the member's `id` and a `token` |
| `POST /logout`, `GET /healthz` | |
| `GET`, `POST /jobs` | `title`, `deadline`, and optionally a `calendar` |
| `GET`, `PATCH`, `DELETE /jobs/:job` | Any of `title`, `deadline` and `holidays` |

| Below `/jobs/:job` | Body, or what it does |
|-|-|
| `GET /people`; `PUT`, `DELETE /people/:member` | `name`, `role` (`manager`, `translator` or `reviewer`), and `daily_words` for the last two |
| `GET`, `POST /passages` | `title`, `source`, `translator`, `reviewer` |
| `GET`, `PATCH`, `DELETE /passages/:id` | Any of `title`, `translator` and `reviewer` |
| `POST /passages/:id/revisions` | A new `source`, which reopens the passage |
| `PUT /passages/:id/translated`, `/passages/:id/reviewed` | `revision`, and the total `words` done so far |
| `GET`, `POST /questions` | `text`, and the ids of its `passages` |
| `POST /questions/:id/answer` | `text` |
| `POST /start` | Fixes the agreed text and deadline, and sets the pace |
| `POST /replan` | Spreads the work that's left over the time that's left |
| `GET /checkpoints`, `/report` | See below |

A `calendar` has `time_zone` (`"UTC"`), `weekdays` (`"mon"` to `"fri"`), `opens` (`"09:00"`),
`closes` (`"17:00"`) and `holidays` (a list of dates). A list takes `limit` and `from`, and returns
`items` and `next`, which is the following page's `from`. An error has `error` and `message`.

Progress is in plain words. Capacities and targets are in *weighted* words, after the discount.

A **checkpoint** is the close of a working day. For each person it has the `words` still to do that
day, the `target_total` that keeps a steady pace, and the `minimum_total` that leaves no time spare.

The **report** has:
- `status`: `done`, `late` (full capacity won't meet the deadline), `at_risk` (someone is behind, or
  an answer is overdue) or `on_track`
- `earliest_finish`: at full capacity from now, if every question were answered
- `words`: how many are waiting, blocked, translated and reviewed
- `is_stalled`: whether all the work that's left is blocked
- `behind`: who missed their last checkpoint, and by how much
- `answers_needed`: the last moment for each open question's answer, most urgent first
- `extension`: the working time that silence and added text have earned, and the deadline it gives

## What's proved, and what isn't

Proved:
- The report's four word counts are never negative, and add up to the words of the passages that
  were loaded. A passage has blocked words only if it's held.
- A count of silence adds nothing if some passage could be worked on, or if none is held up, and it
  only moves forward in time. Added text earns nothing unless the job has grown.
- Reopening a passage clears its progress, and changes no other passage.
- In the full-capacity schedule, each task has all the time that it takes, review follows translation
  and ends by the deadline, and nobody has two translations or two reviews at once.
- Someone is behind only if they have unblocked words that are ready for them.
- Only someone on a job can read its rows or change them. That trusts sign-in and the store.

Only tested: which passages a question holds, that silence is counted before each change, working
time and the size of an extension, turning passages and capacities into the schedule's tasks, the
daily targets and the size of a lag, when answers are needed, the status, what each role may do, and
that data survives crashes and retries.

Checked at run time: overflow, and the quotas. Those are 1,000 jobs for each creator, and 200 people,
5,000 passages and 2,000 questions for each job. A passage has up to a million words, and a question
up to 100 passages.

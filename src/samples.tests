// Jobs and steps for the tests that need no server.
import random
import time { Date }
import ./adjust
import ./calendar { Calendar, WorkClock }
import ./checkpoints
import ./crew { Dates, DayCapacity, Role, Seat }
import ./pace { Tempo }
import ./passage { Passage, SomeWords, Source, Stage, Work }
import ./report { Report }
import ./snapshot { OpenQuestion, Snapshot }
import ./roster

// A day of March 2027, which begins on a Monday.
pub fn march(day: Int) -> Date { Date.of(2027, 3, day) else panic("March has that day") }

pub fn march_at(day: Int, hour: Int) -> Moment { march(day).start_of_day() + 1h * hour }

// A job that starts on the morning of March 1. Tom translates 1,000 words a day, and Rae reviews
// 2,000.
pub fn started_job(due: Int, sizes: [SomeWords]) -> Snapshot {
  var job = Snapshot {
    now: march_at(1, 9),
    clock: WorkClock(Calendar {}),
    deadline: march(due),
    baseline: none,
    tempo: none,
    head_starts: Map(),
    settled_at: none,
    fixed_order: none,
    fallback: none,
    allowances: Map(),
    day_totals: Map(),
    seats: Map(),
    rosters: Map(),
    works: [],
    open_questions: [],
  }

  job.seats["tom"] = Seat { name: "Tom", role: :translator, daily_words: 1_000 }
  job.seats["rae"] = Seat { name: "Rae", role: :reviewer, daily_words: 2_000 }
  for i, words in sizes {
    job.works.push(Work {
      id: "{i}",
      passage: Passage("", Source { words }, "tom", "rae"),
      is_held: false,
    })
  }

  job.tempo = Tempo(job)
  job
}

// Gives someone this capacity on some dates, without adjusting the job's plan.
pub fn put_days(edit job: Snapshot, id: Str, from: Date, to: Date, words: DayCapacity?) {
  seat = job.seats.get(id) else panic("they're on the job")
  job.seats[id] = seat.with_days(Dates { from, to }, words) else panic("those are few dates")
  job.rosters = roster.of_team(job.seats, job.clock, job.deadline)
}

pub fn who_is_behind(job: Snapshot) -> List<(Text, Int, Int)> {
  Report(job).behind.map(it => (it.id, it.below_target, it.below_minimum))
}

pub fn ask(edit job: Snapshot, id: Str, about: [Int]) {
  for index in about { job.works[index].is_held = true }
  job.open_questions.push(OpenQuestion {
    id,
    passages: about.map(index => job.works[index].id),
    asked_at: job.now,
  })
}

// Does up to this many of a person's words, taking those that are ready in order.
pub fn work_as(edit job: Snapshot, id: Str, words: Int) {
  var left = words
  for edit work in job.works {
    for stage in Stage.all {
      share = min(left, work.ready_for(id, stage))
      if share == 0 { continue }
      work.record(stage, 1, work.passage.words_done(stage) + share)
      left -= share
    }
  }
}

// A job of up to 30 passages, shared among two translators and two reviewers.
pub fn shared_job(seed: Int) -> Snapshot {
  var rng = random.new(seed)
  sizes = List.filled_by(1 + rng.below(30), _ => SomeWords(1 + rng.below(3_000)))
  var job = started_job(10 + rng.below(22), sizes)
  job.seats = Map()
  for role in [Role.translator, Role.reviewer] {
    for i in 0..2 {
      job.seats["{role} {i}"] = Seat { name: "", role, daily_words: 500 + rng.below(3_000) }
    }
  }

  for edit work in job.works {
    work.passage.translator = "translator {rng.below(2)}"
    work.passage.reviewer = "reviewer {rng.below(2)}"
  }

  job.tempo = Tempo(job)
  job
}

// The same team with a few passages, in round numbers. Their order matters more, and times tie.
pub fn small_job(seed: Int) -> Snapshot {
  var job = shared_job(seed), rng = random.new(seed)
  for _, edit seat in job.seats {
    seat = Seat { ..seat, daily_words: 500 * (2 + rng.below(7)) }
  }

  (translators, reviewers) = (1 + rng.below(2), 1 + rng.below(2))
  job.works = List.filled_by(2 + rng.below(4), i => {
    source = Source { words: SomeWords([500, 1_000, 2_000, 4_000, 6_000, 8_000][rng.below(6)]) }
    people = ("translator {rng.below(translators)}", "reviewer {rng.below(reviewers)}")
    Work { id: "{i}", passage: Passage("", source, people.0, people.1), is_held: false }
  })

  job.tempo = Tempo(job)
  job
}

// Everyone looks up their words at this hour of the next working day, and does them by its close.
pub fn work_a_day(edit job: Snapshot, hour: Int = 9) {
  job.now = checkpoints.upcoming(job, none, 1)[0].date.start_of_day() + 1h * hour
  today = checkpoints.upcoming(job, none, 1)[0]
  for target in today.people { work_as(edit job, target.id, target.words) }
  job.now = today.date.start_of_day() + 17h
}

// Answers the oldest open question, or a later one.
pub fn answer(edit job: Snapshot, index: Int = 0) {
  before = job
  id = job.open_questions.remove(index).id
  for edit work in job.works {
    work.is_held = job.open_questions.any(question => question.passages.has(work.id))
  }

  adjust.follow(edit job, before, :answer(id))
}

// Starts the job afresh, with its deadline this many days after the one on which it could finish.
pub fn leave_spare_days(edit job: Snapshot, days: Int) {
  finish = job.clock.time_at(Report(job).earliest_finish else panic("work is left"))
  job.deadline = job.clock.date_of(finish / job.clock.day_length + days) else panic("it has a date")
  job.rosters = roster.of_team(job.seats, job.clock, job.deadline)
  job.tempo = Tempo(job)
}

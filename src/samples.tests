// A job and the steps in it, for the tests that need no server. drawn.tests builds on them.
import time { Date }
import ./adjust
import ./calendar { Calendar, WorkClock }
import ./checkpoints { Target }
import ./crew { Dates, DayCapacity, Seat }
import ./pace { Tempo }
import ./passage { Passage, SomeWords, Source, Stage, Work }
import ./report { Report }
import ./snapshot { OpenQuestion, Snapshot }
import ./roster

// A day of March 2027, which begins on a Monday.
pub fn march(day: Int) -> Date { Date.of(2027, 3, day) else panic("March has that day") }

pub fn march_at(day: Int, hour: Int) -> Moment { march(day).start_of_day() + 1h * hour }

// A job that starts on the morning of March 1. Tom translates 1,000 words a day, and Rae reviews
// 2,000.
pub fn started_job(due: Int, sizes: [SomeWords]) -> Snapshot {
  var job = Snapshot {
    now: march_at(1, 9),
    clock: WorkClock(Calendar {}),
    deadline: march(due),
    baseline: none,
    tempo: none,
    head_starts: Map(),
    settled_at: none,
    fixed_order: none,
    fallback: none,
    allowances: Map(),
    day_totals: Map(),
    seats: Map(),
    rosters: Map(),
    works: [],
    open_questions: [],
  }

  job.seats["tom"] = Seat { name: "Tom", role: :translator, daily_words: 1_000 }
  job.seats["rae"] = Seat { name: "Rae", role: :reviewer, daily_words: 2_000 }
  for i, words in sizes {
    job.works.push(Work {
      id: "{i}",
      passage: Passage("", Source { words }, "tom", "rae"),
      is_held: false,
    })
  }

  job.tempo = Tempo(job)
  job
}

pub fn who_is_behind(job: Snapshot) -> List<(Text, Int, Int)> {
  Report(job).behind.map(it => (it.id, it.below_target, it.below_minimum))
}

pub fn todays_targets(job: Snapshot) -> List<Target> {
  checkpoints.upcoming(job, none, 1)[0].people
}

// Sets the clock to this hour of the day that has the first checkpoint.
pub fn begin_day(edit job: Snapshot, hour: Int = 9) {
  job.now = checkpoints.upcoming(job, none, 1)[0].date.start_of_day() + 1h * hour
}

pub fn pass_to_next_close(edit job: Snapshot) {
  job.now = job.clock.end_moment(job.last_close() + job.clock.day_length) else panic("it's soon")
}

// A step that's taken `by_route` adjusts the job's plan, as the server does. One that's taken
// `directly` only changes the facts, which shows what the schedule alone makes of them.
pub type Way = by_route | directly

// Gives someone this capacity on some dates.
pub fn set_days(edit job: Snapshot, way: Way, id: Str, from: Date, to: Date, words: DayCapacity?) {
  before = job
  seat = before.seats.get(id) else panic("they're on the job")
  job.seats[id] = seat.with_days(Dates { from, to }, words) else panic("those are few dates")
  job.rosters = roster.of_team(job.seats, job.clock, job.deadline)
  if way is :by_route { adjust.follow(edit job, before, :days) }
}

pub fn ask(edit job: Snapshot, way: Way, id: Str, about: [Int]) {
  before = job
  for index in about { job.works[index].is_held = true }
  job.open_questions.push(OpenQuestion {
    id,
    passages: about.map(index => job.works[index].id),
    asked_at: job.now,
  })

  if way is :by_route { adjust.follow(edit job, before, :question(id)) }
}

// Answers the oldest open question, or a later one. That's always by its route.
pub fn answer(edit job: Snapshot, index: Int = 0) {
  before = job
  id = job.open_questions.remove(index).id
  for edit work in job.works {
    work.is_held = job.open_questions.any(question => question.passages.has(work.id))
  }

  adjust.follow(edit job, before, :answer(id))
}

// The positions of the job's passages.
pub fn entered_order(job: Snapshot) -> List<Int> { List.filled_by(job.works.size, i => i) }

// Does up to this many more of a person's words. It takes those that are ready in the order of
// `queue`, or else as they were entered.
pub fn do_words(edit job: Snapshot, way: Way, id: Str, words: Int, queue: List<Int>? = none) {
  var left = words
  for i in queue else entered_order(job) {
    for stage in Stage.all {
      work = job.works[i]
      share = min(left, work.ready_for(id, stage))
      if share == 0 { continue }
      total = work.passage.words_done(stage) + share
      if way is :by_route { adjust.prepare_report(edit job, work, stage, total) }
      job.works[i].record(stage, work.passage.revision, total)
      left -= share
    }
  }
}

// Everyone looks up today's words and does those that are ready, and the day closes.
pub fn work_a_day(
  edit job: Snapshot,
  way: Way,
  queue: List<Int>? = none,
  is_within_capacity: Bool = false,
) {
  for target in todays_targets(job) {
    words = if is_within_capacity { min(target.words, target.capacity) } else { target.words }
    do_words(edit job, way, target.id, words, queue)
  }

  pass_to_next_close(edit job)
}

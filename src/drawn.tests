// Jobs that are drawn from a seed, and the drawn steps that make their histories. Every step here
// adjusts the job's plan as its route does.
import random { Rng }
import time { Date }
import ./adjust { Change }
import ./calendar { Calendar, WorkClock }
import ./crew { DayCapacity, Role, Seat }
import ./pace { Tempo }
import ./passage { Passage, SomeWords, Source, Work }
import ./planning
import ./report { Report }
import ./roster
import ./samples { answer, ask, do_words, entered_order, march, set_days, started_job, work_a_day }
import ./snapshot { Snapshot }

// A job of up to 30 passages, shared among two translators and two reviewers.
pub fn shared_job(seed: Int) -> Snapshot {
  var rng = random.new(seed)
  sizes = List.filled_by(1 + rng.below(30), _ => SomeWords(1 + rng.below(3_000)))
  var job = started_job(10 + rng.below(22), sizes)
  job.seats = Map()
  for role in [Role.translator, Role.reviewer] {
    for i in 0..2 {
      job.seats["{role} {i}"] = Seat { name: "", role, daily_words: 500 + rng.below(3_000) }
    }
  }

  for edit work in job.works {
    work.passage.translator = "translator {rng.below(2)}"
    work.passage.reviewer = "reviewer {rng.below(2)}"
  }

  job.tempo = Tempo(job)
  job
}

// The same team with a few passages, in round numbers. Their order matters more, and times tie.
fn small_job(seed: Int) -> Snapshot {
  var job = shared_job(seed), rng = random.new(seed)
  for _, edit seat in job.seats {
    seat = Seat { ..seat, daily_words: 500 * (2 + rng.below(7)) }
  }

  (translators, reviewers) = (1 + rng.below(2), 1 + rng.below(2))
  job.works = List.filled_by(2 + rng.below(4), i => {
    source = Source { words: SomeWords([500, 1_000, 2_000, 4_000, 6_000, 8_000][rng.below(6)]) }
    people = ("translator {rng.below(translators)}", "reviewer {rng.below(reviewers)}")
    Work { id: "{i}", passage: Passage("", source, people.0, people.1), is_held: false }
  })

  job.tempo = Tempo(job)
  job
}

// Starts the job afresh, with its deadline this many days after the one on which it could finish.
pub fn leave_spare_days(edit job: Snapshot, days: Int) {
  finish = job.clock.time_at(Report(job).earliest_finish else panic("work is left"))
  job.deadline = job.clock.date_of(finish / job.clock.day_length + days) else panic("it has a date")
  job.rosters = roster.of_team(job.seats, job.clock, job.deadline)
  job.tempo = Tempo(job)
}

pub type Kind = eventful | with_days | tight

pub fn drawn_job(kind: Kind, seed: Int) -> Snapshot {
  match kind {
    :eventful => eventful_job(seed)
    :with_days => job_with_days(seed)
    :tight => tight_job(seed)
  }
}

// A job that fitted at its start, after a few days of questions, changes and uneven work.
pub fn eventful_job(seed: Int) -> Snapshot {
  var job = shared_job(seed), rng = random.new(-seed)
  leave_spare_days(edit job, rng.below(15))
  for _ in 0..rng.below(16) {
    job.now += 1h * rng.below(24)
    if rng.below(5) == 0 { ask_about_some(edit job, edit rng) }
    happen(edit job, if rng.below(2) == 0 { :worked } else { Event.all[rng.below(4)] }, edit rng)
  }

  job.now += 1h * rng.below(24)
  job
}

// An eventful job in which people have days too. In a third of them, the terms change as well.
pub fn job_with_days(seed: Int) -> Snapshot {
  var job = shared_job(seed), rng = random.new(-seed)
  while not job.has_days() or rng.below(3) > 0 { set_some_days(edit job, edit rng) }
  leave_spare_days(edit job, rng.below(20))
  adjust.replan(edit job)
  for _ in 0..rng.below(16) {
    job.now += 1h * rng.below(24)
    if rng.below(8) == 0 { ask_about_some(edit job, edit rng) }
    if rng.below(4) == 0 { set_some_days(edit job, edit rng) }
    if seed % 3 == 1 and rng.below(3) == 0 { amend(edit job, mild[rng.below(3)], edit rng) }
    if rng.below(4) == 0 { work_a_day(edit job, :by_route, expected_order(job)) }
    happen(edit job, if rng.below(2) == 0 { :worked } else { Event.all[rng.below(4)] }, edit rng)
  }

  job.now += 1h * rng.below(24)
  job
}

// A small job with little time to spare, after a few questions, changes and days of uneven work.
fn tight_job(seed: Int) -> Snapshot {
  var job = small_job(seed), rng = random.new(-seed)
  if seed % 4 == 3 { set_some_days(edit job, edit rng) }
  leave_spare_days(edit job, rng.below(5))
  adjust.replan(edit job)
  for _ in 0..rng.below(12) {
    match rng.below(11) {
      0..=2 => ask_about_one(edit job, edit rng)
      3 | 4 => work_a_day(edit job, :by_route, is_within_capacity: true)
      9 => do_words_anywhere(edit job, anyone(job, edit rng), rng.below(3_000), edit rng)
      5 => job.now += 1h * rng.below(24)
      6 => happen(edit job, :answered, edit rng)
      7 => amend(edit job, mild[rng.below(3)], edit rng)
      8 => amend(edit job, drastic[rng.below(4)], edit rng)
      else => happen(edit job, Event.all[rng.below(4)], edit rng)
    }
  }

  job
}

// The passages in the order that the checkpoints follow. In another, one could reach its reviewer
// after their last working day.
pub fn planned_order(job: Snapshot) -> List<Int> {
  planning.Plans(job).blocked_last.reversed().map(it => {
    job.works.find_where(work => work.id == it.passage) else panic("it's one of the job's")
  })
}

// The order that a team has to keep to, which is the one entered unless another is fixed.
pub fn expected_order(job: Snapshot) -> List<Int> {
  if job.fixed_order is none { entered_order(job) } else { planned_order(job) }
}

fn anyone(job: Snapshot, edit rng: Rng) -> Text { job.seats.keys()[rng.below(4)] }

pub fn ask_about_one(edit job: Snapshot, edit rng: Rng) {
  ask(edit job, :by_route, "{rng.below(1_000_000_000)}", [rng.below(job.works.size)])
}

pub fn ask_about_some(edit job: Snapshot, edit rng: Rng) {
  about = List.filled_by(1 + rng.below(4), _ => rng.below(job.works.size))
  ask(edit job, :by_route, "{rng.below(1_000_000_000)}", about)
}

// Takes the passages in any order.
pub fn do_words_anywhere(edit job: Snapshot, id: Str, words: Int, edit rng: Rng) {
  var queue = entered_order(job)
  rng.shuffle(edit queue)
  do_words(edit job, :by_route, id, words, queue)
}

pub type Event = answered | added | revised | worked

pub fn happen(edit job: Snapshot, event: Event, edit rng: Rng) {
  match event {
    :answered => if not job.open_questions.is_empty() {
      answer(edit job, rng.below(job.open_questions.size))
    }
    :added => add_passage(edit job, edit rng)
    :revised => revise(edit job, edit rng)
    :worked => do_words(edit job, :by_route, anyone(job, edit rng), rng.below(4_000))
  }
}

fn add_passage(edit job: Snapshot, edit rng: Rng) {
  source = Source { words: SomeWords(1 + rng.below(4_000)) }
  passage = Passage("", source, "translator {rng.below(2)}", "reviewer {rng.below(2)}")
  before = job
  job.works.push(Work { id: "{job.works.size} of {source.words} words", passage, is_held: false })
  adjust.follow(edit job, before, :new_text)
}

fn revise(edit job: Snapshot, edit rng: Rng) {
  (before, index) = (job, rng.below(job.works.size))
  job.works[index].passage.revise(Source { words: SomeWords(1 + rng.below(4_000)) })
  adjust.follow(edit job, before, :new_text)
}

// Sets or clears a few of someone's days, soon or near the deadline.
pub fn set_some_days(edit job: Snapshot, edit rng: Rng) {
  today = job.last_close() / job.clock.day_length
  days_left = max(job.time_left() / job.clock.day_length, 0)
  first = today + [0, rng.below(days_left + 2), max(days_left - rng.below(3), 0)][rng.below(3)]
  from = job.clock.date_of(first) else panic("it's soon")
  to = job.clock.date_of(first + rng.below(5)) else panic("it's soon")
  words = [0, 0, rng.below(1_000), rng.below(10_000), -1][rng.below(5)]
  set_days(edit job, :by_route, anyone(job, edit rng), from, to, DayCapacity.of(words))
}

// A manager's change.
pub type Amendment =
  | deadline
  | holidays  // They can be past, or today.
  | capacity
  | deletion
  | nearby_deadline
  | nearby_capacity
  | reviewer

// The first may be far too large, and the second leave a job much as it was.
pub const drastic = [Amendment.deadline, :holidays, :capacity, :deletion]
const mild = [Amendment.nearby_deadline, :nearby_capacity, :reviewer]

pub fn amend(edit job: Snapshot, amendment: Amendment, edit rng: Rng) {
  before = job
  change: Change = match amendment {
    :deadline => move_deadline(edit job, rng.below(30) - 12)
    :nearby_deadline => move_deadline(edit job, rng.below(9) - 3)
    :capacity => set_capacity(edit job, anyone(before, edit rng), 250 * (1 + rng.below(24)))
    :nearby_capacity => set_capacity(edit job, anyone(before, edit rng), 500 + rng.below(3_000))
    :holidays => {
      holidays = List.filled_by(rng.below(5), _ => march(1 + rng.below(1 + rng.below(31))))
      job.clock = WorkClock(Calendar { holidays })
      :terms
    }
    :deletion => {
      if job.works.size > 1 { _ = job.works.remove(rng.below(job.works.size)) }
      :deletion
    }
    :reviewer => {
      job.works[rng.below(before.works.size)].passage.reviewer = "reviewer {rng.below(2)}"
      :new_reviewer
    }
  }

  job.rosters = roster.of_team(job.seats, job.clock, job.deadline)
  adjust.follow(edit job, before, change)
}

// These two make the edit, and return the change that's still to be followed.
fn move_deadline(edit job: Snapshot, days: Int) -> Change {
  job.deadline = Date.from_day_number(job.deadline.day_number() + days)
  :terms
}

fn set_capacity(edit job: Snapshot, id: Str, daily_words: Int) -> Change {
  edit seat = job.seats.get(id) else panic("they're on the job")
  seat = Seat { ..seat, daily_words }
  if seat.role is :translator { :translator_capacity } else { :terms }
}

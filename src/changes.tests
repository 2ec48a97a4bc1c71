// What a change to a job does to its report and its checkpoints, in drawn jobs.
import random
import time
import ./checkpoints
import ./crew { Seat }
import ./drawn {
  amend, ask_about_one, ask_about_some, do_words_anywhere, drastic, drawn_job, Event, eventful_job,
  expected_order, happen, job_with_days, Kind, leave_spare_days, planned_order, set_some_days,
  shared_job,
}
import ./pace { Tempo }
import ./passage { Passage, Source }
import ./planning
import ./report { Report }
import ./samples {
  answer, ask, begin_day, do_words, march, march_at, pass_to_next_close, set_days, started_job,
  todays_targets, who_is_behind, work_a_day,
}
import ./schedule
import ./snapshot { Snapshot }

// Everyone's `below_target` and `below_minimum`.
fn lags(job: Snapshot) -> Map<Text, (Int, Int)> {
  var found = Map.of(job.seats.keys(), id => (id, (0, 0)))
  for (id, below_target, below_minimum) in who_is_behind(job) {
    found[id] = (below_target, below_minimum)
  }

  found
}

fn lag_in(all: Map<Text, (Int, Int)>, id: Str) -> (Int, Int) {
  all.get(id) else panic("it has all")
}

fn ready(job: Snapshot, id: Str) -> Int {
  job.works.sum(work => work.ready_for(id, :translation) + work.ready_for(id, :review))
}

fn words_done(job: Snapshot, id: Str) -> Int { job.done_by(id) else panic("they aren't a manager") }

fn capacity(job: Snapshot, id: Str) -> Int {
  job.seats.get(id)?.daily_words else panic("they aren't a manager")
}

fn earliest_finish(job: Snapshot) -> Moment { Report(job).earliest_finish else job.now }

fn overdue(shown: Report) -> List<Text> {
  shown.answers_needed.filter(it => it.is_overdue).map(it => it.question)
}

// An eventful job just after a change by the client. It's none if there was none, or the job is
// late.
fn fits_after(seed: Int, event: Event) -> Snapshot? {
  var job = eventful_job(seed), rng = random.new(seed)
  if event is :answered and job.open_questions.is_empty() { return none }
  happen(edit job, event, edit rng)
  if Report(job).status is :late { none } else { job }
}

type Occasion = replan | days | answer | new_text

// A job with days, just after its work has been spread. It's none if it wasn't, or the job is late.
fn spread_around_days(seed: Int, occasion: Occasion) -> Snapshot? {
  var job = job_with_days(seed), rng = random.new(seed)
  match occasion {
    :replan => adjust.replan(edit job)
    :days => set_some_days(edit job, edit rng)
    :answer => if job.open_questions.is_empty() { return none } else { answer(edit job) }
    :new_text => happen(edit job, if seed % 2 == 0 { :added } else { :revised }, edit rng)
  }

  if Report(job).status is :late or not job.has_days() { none } else { job }
}

// A job just after a manager's change. It's none if the job is then late.
fn fits_once_amended(kind: Kind, seed: Int) -> Snapshot? {
  var job = drawn_job(kind, seed), rng = random.new(seed)
  amend(edit job, drastic[rng.below(4)], edit rng)
  if Report(job).status is :late { none } else { job }
}

fn expect_within_capacity(job: Snapshot) {
  var unpaid = lags(job)
  for checkpoint in checkpoints.upcoming(job, none, 199) {
    for target in checkpoint.people.filter(it => it.capacity > 0) {
      expect 0 <= target.words <= target.capacity + lag_in(unpaid, target.id).0 + 1
      unpaid[target.id] = (0, 0)
    }
  }
}

// No lag is larger than it was `before`, and none then grows faster than each day's capacity.
fn expect_no_new_lags(take job: Snapshot, before: Snapshot) {
  var most = lags(before)
  for id, lag in lags(job) {
    expect lag.0 <= lag_in(most, id).0 and lag.1 <= lag_in(most, id).1
  }

  for _ in 0..3 {
    for target in todays_targets(job) {
      was = lag_in(most, target.id)
      most[target.id] = (was.0 + target.capacity, was.1 + target.capacity)
    }

    pass_to_next_close(edit job)
    for id, lag in lags(job) {
      expect lag.0 <= lag_in(most, id).0 + 1 and lag.1 <= lag_in(most, id).1 + 1
    }
  }
}

// The most words that a reviewer is asked for ahead of their translation, if the translators do
// just their checkpoints' words, in the schedule's order.
fn most_asked_too_soon(take job: Snapshot) -> Int {
  queue = planned_order(job)
  var most = 0
  for checkpoint in checkpoints.upcoming(job, none, 199) {
    for target in checkpoint.people.filter(it => it.role is :translator) {
      do_words(edit job, :by_route, target.id, target.words, queue)
    }

    for target in checkpoint.people.filter(it => it.role is :reviewer) {
      done = job.done_by(target.id) else panic("they review")
      most = max(most, target.target_total - done - ready(job, target.id))
    }
  }

  most
}

test "no answer makes a job finish later, and its checkpoints then meet the deadline" {
  seed = each(0..400)
  var job = shared_job(seed), rng = random.new(-seed)
  for _ in 0..3 { ask_about_some(edit job, edit rng) }
  leave_spare_days(edit job, 0)
  while not job.open_questions.is_empty() {
    if rng.below(3) == 0 {
      begin_day(edit job)
      work_a_day(edit job, :directly)
    }

    if rng.below(3) == 0 { ask_about_some(edit job, edit rng) }
    (was_late, finish) = (Report(job).status is :late, earliest_finish(job))
    answer(edit job, rng.below(job.open_questions.size))
    expect earliest_finish(job) <= finish
    expect was_late or Report(job).status is not :late
  }

  if Report(job).status is :late { return }
  while job.time_left() > 0 {
    begin_day(edit job)
    work_a_day(edit job, :directly)
    expect who_is_behind(job) == []
  }

  expect Report(job).status == :done
}

test "new words give nobody a larger lag, and a client's change wipes none" {
  (seed, event) = (each(0..300), each(Event.added, :revised, :worked))
  var job = drawn_job(each(Kind.eventful, :with_days), seed), rng = random.new(seed)
  before = lags(job)
  happen(edit job, event, edit rng)
  for id, (below_target, below_minimum) in lags(job) {
    was = lag_in(before, id)
    expect below_target <= was.0 and below_minimum <= was.1
    if event is not :worked { expect below_target == min(was.0, ready(job, id)) }
  }
}

test "questions and their answers leave each lag as it was" {
  // In job 1,162, a reviewer's hidden lag is on words that were revised before the answer.
  (seed, is_stall) = (each(List.filled_by(300, i => i) + [1_162]), each(false, true))
  var job = drawn_job(each(Kind.eventful, :with_days), seed), rng = random.new(seed)
  while not job.open_questions.is_empty() { answer(edit job) }
  before = lags(job)
  for _ in 0..3 { ask_about_some(edit job, edit rng) }
  if is_stall {
    ask(edit job, :by_route, "all", List.filled_by(job.works.size, i => i))
    job.now += 1h * rng.below(200)
  }

  while not job.open_questions.is_empty() {
    happen(edit job, :answered, edit rng)
    for id, lag in lags(job) {
      expect lag.0 <= lag_in(before, id).0 and lag.1 <= lag_in(before, id).1
    }
  }

  for id, lag in lags(job) { expect lag.0 == lag_in(before, id).0 }
}

test "a reviewer's hidden lag on words that are revised doesn't come back with a later answer" {
  var job = started_job(5, [1_000, 1_000])
  do_words(edit job, :by_route, "tom", 1_000)
  job.now = march_at(5, 9)
  expect lag_in(lags(job), "rae").0 == 1_000
  ask(edit job, :by_route, "first", [0])
  before = job
  job.works[0].passage.revise(Source { words: 1_000 })
  adjust.follow(edit job, before, :new_text)
  answer(edit job)

  do_words(edit job, :by_route, "tom", 1_000)
  ask(edit job, :by_route, "second", [0])
  answer(edit job)
  expect lag_in(lags(job), "rae").0 == 0
}

test "words count against someone no faster than they could do them" {
  (seed, event) = (each(0..300), each(Event.all))
  var job = eventful_job(seed), rng = random.new(seed)
  before = job
  happen(edit job, event, edit rng)
  (at_event, since) = (lags(job), job.clock.time_at(job.now))
  for _ in 0..2 {
    pass_to_next_close(edit job)
    for id, (below_target, _) in lags(job) {
      // Someone who had words already could have worked on them earlier that day.
      had_words = ready(before, id) > 0 or not before.open_questions.is_empty()
      time = job.last_close() - if had_words { before.last_close() } else { since }
      could_do = (capacity(job, id) * time).ceil_div(job.clock.day_length)
      expect below_target <= lag_in(at_event, id).0 + could_do + 1
    }
  }
}

test "if a client's change fits, nobody is asked for more than their capacity and their own lag" {
  // In jobs 992 and 2,330 other words take the place of blocked ones, and in 2,749 a reviewer's lag
  // is revised away.
  seed = each(List.filled_by(300, i => i) + [992, 2_330, 2_749])
  expect_within_capacity(fits_after(seed, each(Event.answered, :added, :revised)) else return)
}

test "jobs 992, 2,330 and 2,749 draw the cases that they're named for" {
  for seed in [992, 2_330] {
    job = fits_after(seed, :added) else panic("it fits")
    expect job.seats.any((id, _) => {
      ready(job, id) > 0 and job.works.any(work => work.is_held and work.passage.translator == id)
    })
  }

  revised = fits_after(2_749, :revised) else panic("it fits")
  expect lag_in(lags(eventful_job(2_749)), "reviewer 0").0 > 0
  expect lag_in(lags(revised), "reviewer 0").0 == 0
}

test "after a client's change, a translator who does nothing is behind by that day's words" {
  var job = fits_after(each(0..300), each(Event.answered, :added, :revised)) else return
  if not job.open_questions.is_empty() { return }  // Those can raise a checkpoint and not a lag.
  today = checkpoints.upcoming(job, none, 1)[0]
  pass_to_next_close(edit job)
  for target in today.people.filter(it => it.role is :translator) {
    expect target.words - lag_in(lags(job), target.id).0 is 0 | 1
  }
}

test "after a client's change, a team that does each day's words is never behind, and ends on time" {
  var job = fits_after(each(0..300), each(Event.answered, :added, :revised)) else return
  while not job.open_questions.is_empty() { answer(edit job) }
  while job.time_left() > 0 {
    work_a_day(edit job, :by_route)

    // A task's length is rounded to the millisecond, which can move its last word across a close.
    expect who_is_behind(job).all(it => it.1 == 1)
  }

  expect Report(job).status == :done
}

test "a hidden lag that has been made up with other words doesn't come back" {
  var job = started_job(12, [2_000, 2_000])
  job.works[0].record(:translation, 1, 1_000)
  job.seats["rae"] = Seat { name: "Rae", role: :reviewer, daily_words: 500 }
  job.tempo = Tempo(job)
  job.now = march_at(3, 17)
  expect lag_in(lags(job), "rae").0 > 0
  ask(edit job, :by_route, "q", [0])
  for id in ["tom", "rae"] { do_words(edit job, :by_route, id, 2_000) }
  answer(edit job)
  expect lag_in(lags(job), "rae").0 == 0
}

test "words that are added for one translator leave another's checkpoints alone" {
  var job = started_job(19, [4_000, 4_000])
  job.seats["una"] = Seat { name: "Una", role: :translator, daily_words: 1_000 }
  job.seats["sam"] = Seat { name: "Sam", role: :reviewer, daily_words: 2_000 }
  job.works[1].passage = Passage("", Source { words: 4_000 }, "una", "sam")
  job.tempo = Tempo(job)
  job.now = march_at(2, 17)
  before = job
  job.works[1].passage.revise(Source { words: 7_000 })
  adjust.follow(edit job, before, :new_text)

  expect lags(job) == lags(before) and lag_in(lags(job), "tom").0 == 800
  expect checkpoints.upcoming(job, none, 99).map(it => it.people[..2].map(each => each.words))
    == checkpoints.upcoming(before, none, 99).map(it => it.people[..2].map(each => each.words))
}

test "days leave each lag as it was, and it then grows no faster than each day's capacity" {
  seed = each(0..300)
  var job = drawn_job(each(Kind.eventful, :with_days), seed)
  var rng = random.new(seed), before = lags(job)
  set_some_days(edit job, edit rng)
  for id, lag in lags(job) {
    expect lag.0 == lag_in(before, id).0 and lag.1 <= lag_in(before, id).1
  }

  for _ in 0..4 {
    today = checkpoints.upcoming(job, none, 1)[0]
    pass_to_next_close(edit job)
    for target in today.people {
      expect lag_in(lags(job), target.id).0 <= lag_in(before, target.id).0 + target.capacity + 1
    }

    before = lags(job)
  }
}

test "a day off asks for nothing and raises no lag, whatever the others do" {
  (seed, others_work) = (each(0..300), each(false, true))
  var job = job_with_days(seed), rng = random.new(seed)
  for _ in 0..8 {
    (days, before) = (checkpoints.upcoming(job, none, 2), lags(job))
    for target in days[0].people.filter(it => others_work and it.capacity > 0) {
      do_words(edit job, :by_route, target.id, rng.below(2 * target.capacity))
    }

    pass_to_next_close(edit job)
    for i, target in days[0].people {
      if days.get(1)?.people[i] is some(next) and next.capacity == 0 {
        expect (next.words, next.target_total, next.minimum_total)
          == (0, target.target_total, target.minimum_total)
      }

      if target.capacity > 0 { continue }
      expect target.words == 0 and job.done_by(target.id) == target.target_total
      (lag, was) = (lag_in(lags(job), target.id), lag_in(before, target.id))
      expect lag.0 <= was.0 and lag.1 <= was.1
      if not others_work { expect lag.0 == was.0 }
    }
  }
}

test "once work is spread, nobody is asked for more than a day's capacity and their own lag" {
  expect_within_capacity(spread_around_days(each(0..300), each(Occasion.all)) else return)
}

test "once work is spread around days, a team that follows it is never behind, and ends on time" {
  var job = spread_around_days(each(0..200), each(Occasion.all)) else return
  while not job.open_questions.is_empty() { answer(edit job) }
  while job.time_left() > 0 {
    working = todays_targets(job).filter(it => it.capacity > 0)
    work_a_day(edit job, :by_route, expected_order(job))
    for target in working { expect lag_in(lags(job), target.id).0 <= 1 }
  }

  expect Report(job).status == :done
}

test "no answer makes a job with days finish later" {
  seed = each(0..300)
  var job = job_with_days(seed), rng = random.new(seed)
  for _ in 0..2 { ask_about_some(edit job, edit rng) }
  while not job.open_questions.is_empty() {
    finish = earliest_finish(job)
    happen(edit job, :answered, edit rng)
    expect earliest_finish(job) <= finish
  }
}

test "long days spread the work of a job that wouldn't fit without them" {
  var job = started_job(5, [2_000; 4])
  before = job
  for id in ["tom", "rae"] { set_days(edit job, :directly, id, march(1), march(5), 8_000) }

  adjust.follow(edit job, before, :days)
  expect checkpoints.upcoming(job, none, 9).map(it => it.people[0].words)
    == [2_000, 2_000, 2_000, 2_000, 0]
}

test "once work is spread around days, no reviewer is asked for words that aren't yet due" {
  // Jobs 224, 1,089 and 2,481 only fit with their blocked passages in their turn.
  seed = each(List.filled_by(300, i => i) + [1_089, 2_481])
  job = spread_around_days(seed, each(Occasion.all)) else return
  expect most_asked_too_soon(job) <= 1
}

test "jobs 224, 1,089 and 2,481 draw the case that they're named for" {
  (seed, occasion) = each((224, Occasion.replan), (1_089, :new_text), (2_481, :replan))
  job = spread_around_days(seed, occasion) else panic("it fits")
  plans = planning.Plans(job)
  expect schedule.length(plans.in_order) <= job.time_left() < schedule.length(plans.blocked_last)
}

test "a reviewer who has to wait out a translator's days off still owes their own lag" {
  var job = started_job(31, [1_000; 4])
  job.seats["rae"] = Seat { name: "Rae", role: :reviewer, daily_words: 1_000 }
  job.tempo = Tempo(job)
  do_words(edit job, :by_route, "tom", 1_000)
  job.now = march_at(9, 9)
  before = job
  set_days(edit job, :by_route, "tom", march(9), march(19), 0)

  lag = lag_in(lags(job), "rae").0
  expect lag == 305 and lags(job) == lags(before) and most_asked_too_soon(job) == 0
  expect checkpoints.upcoming(job, none, 3).map(it => it.people[1].words) == [lag, 0, 0]
  do_words(edit job, :by_route, "rae", 100)
  job.now = march_at(19, 9)
  expect lag_in(lags(job), "rae").0 == lag - 100
}

test "with days, nobody is behind by more than they left of their day's words" {
  seed = each(0..300)
  var job = job_with_days(seed), rng = random.new(seed)
  for _ in 0..8 {
    working = todays_targets(job).filter(it => it.capacity > 0)
    for target in working {
      words = [0, target.words / 2, target.words, target.words + rng.below(2_000)][rng.below(4)]
      do_words(edit job, :by_route, target.id, words)
    }

    // A report changes how tasks are rounded to the millisecond, which can move a word.
    pass_to_next_close(edit job)
    for target in working {
      undone = target.target_total - (job.done_by(target.id) else panic("they have a target"))
      expect lag_in(lags(job), target.id).0 <= max(undone, 0) + 1
    }
  }
}

test "the words asked on any dates are those of the job's own checkpoints" {
  seed = each(0..300)
  var job = drawn_job(each(Kind.eventful, :with_days), seed), rng = random.new(seed)
  for id in job.seats.keys() {
    // They do all that's ready.
    if rng.below(4) == 0 { do_words(edit job, :by_route, id, 100_000) }
  }

  job.now += 24h * [0, rng.below(30)][rng.below(2)]  // That may be past the deadline.
  members = Set.of(job.seats.keys().filter(_ => rng.below(2) == 0))
  dates = List
    .filled_by(90, i => time.Date.from_day_number(march(1).day_number() + i))
    .filter(_ => rng.below(4) > 0)

  asked = checkpoints.words_asked(job, members, dates)
  own = checkpoints.upcoming(job, none, 200)
  for id, _ in job.seats {
    for date in dates {
      target = own.first_where(it => it.date == date)?.people.first_where(it => it.id == id)
      expected = if members.has(id) { target?.words else 0 } else { 0 }
      expect (asked.get(id)?.get(date) else 0) == expected
    }
  }
}

test "a question gives nobody a larger lag, however many are open" {
  seed = each(0..200)
  var job = drawn_job(each(Kind.all), seed), rng = random.new(seed)
  for _ in 0..3 {
    before = job
    ask_about_one(edit job, edit rng)
    expect_no_new_lags(job, before)
  }
}

test "neither a question nor an answer makes a job finish later, or an answer overdue" {
  seed = each(0..200)
  var job = drawn_job(each(Kind.all), seed), rng = random.new(seed), was = Report(job)
  for _ in 0..6 {
    if rng.below(3) == 0 {
      happen(edit job, :answered, edit rng)
    } else {
      ask_about_one(edit job, edit rng)
    }

    now = Report(job)
    expect (now.earliest_finish else job.now) <= (was.earliest_finish else job.now)
    if was.status is not :late {
      expect now.status is not :late and overdue(now).all(id => overdue(was).has(id))
    }

    was = now
  }
}

test "if the order entered fits at the last answer, a team that follows it is never late" {
  seed = each(0..200)
  var job = drawn_job(each(Kind.all), seed), rng = random.new(seed)
  ask_about_one(edit job, edit rng)
  for _ in 0..rng.below(3) { work_a_day(edit job, :by_route, is_within_capacity: true) }
  while not job.open_questions.is_empty() { happen(edit job, :answered, edit rng) }
  if schedule.length(planning.forecast(job)) > job.time_left() { return }
  while job.time_left() > 0 {
    work_a_day(edit job, :by_route, is_within_capacity: true)
    expect Report(job).status is not :late
  }

  expect Report(job).status == :done
}

test "new terms or a deletion give nobody a larger lag, and only a deletion a smaller one" {
  seed = each(0..200)
  var job = drawn_job(each(Kind.all), seed), rng = random.new(seed)
  for _ in 0..3 {
    (before, amendment) = (job, drastic[rng.below(4)])
    amend(edit job, amendment, edit rng)
    expect_no_new_lags(job, before)
    if amendment is not :deletion {
      expect lags(job).map((_, lag) => lag.0) == lags(before).map((_, lag) => lag.0)
    }
  }
}

test "a lag that's hidden while the terms change comes back whole" {
  // In eventful job 678, today is made a holiday after it has opened.
  (seed, kind) = (each(List.filled_by(100, i => i) + [678]), each(Kind.all))
  var job = drawn_job(kind, seed), rng = random.new(seed)
  while not job.open_questions.is_empty() { answer(edit job) }
  before = lags(job)
  for _ in 0..2 { ask_about_some(edit job, edit rng) }
  was_open = job.time_now() > job.last_close()
  for _ in 0..2 { amend(edit job, drastic[rng.below(3)], edit rng) }
  if seed == 678 and kind is :eventful { expect was_open and job.time_now() == job.last_close() }
  while not job.open_questions.is_empty() { happen(edit job, :answered, edit rng) }
  for id, lag in lags(job) { expect lag.0 == lag_in(before, id).0 }
}

test "if new terms fit, nobody is asked for more than they can do and their own lag" {
  job = fits_once_amended(each(Kind.all), each(0..200)) else return
  expect_within_capacity(job)
  expect most_asked_too_soon(job) <= 1
}

test "if new terms fit, work doesn't pause, and a team that follows it ends on time" {
  var job = fits_once_amended(each(Kind.all), each(0..200)) else return
  if not job.open_questions.is_empty() or Report(job).status is :done { return }

  // With days, the person who sets the pace may be off, or waiting for someone who is. Without
  // them, they may have done today's words already.
  soon = checkpoints.upcoming(job, none, 2)
  expect job.has_days() or soon.any(day => day.people.any(it => it.words > 0))
  while job.time_left() > 0 { work_a_day(edit job, :by_route, expected_order(job)) }
  expect Report(job).status == :done
}

test "a day's words count in any of that person's unblocked passages" {
  seed = each(0..200)
  var job = drawn_job(each(Kind.all), seed), rng = random.new(seed)
  for _ in 0..4 {
    asked = todays_targets(job)
    for i, target in asked {
      (words, done) = (todays_targets(job)[i].words, words_done(job, target.id))
      do_words_anywhere(edit job, target.id, target.words, edit rng)
      expect todays_targets(job)[i].words <= max(words - (words_done(job, target.id) - done), 0)
    }

    // A reviewer's words may not all have been ready.
    pass_to_next_close(edit job)
    that_evening = lags(job)
    for target in asked.filter(it => it.capacity > 0) {
      expect lag_in(that_evening, target.id).0 <= target.target_total - words_done(job, target.id)
    }
  }
}

test "a day's words count in any passage even if they're reported after the close" {
  seed = each(0..200)
  var job = drawn_job(each(Kind.all), seed), rng = random.new(seed)
  asked = todays_targets(job).filter(it => it.capacity > 0)
  pass_to_next_close(edit job)
  for target in asked {
    do_words_anywhere(edit job, target.id, target.words, edit rng)
  }

  for target in asked {
    expect lag_in(lags(job), target.id).0 <= target.target_total - words_done(job, target.id)
  }
}

import random
import ./checkpoints
import ./crew { Seat }
import ./drawn { leave_spare_days, shared_job }
import ./passage { SomeWords, Stage }
import ./samples {
  ask, begin_day, do_words, march_at, started_job, todays_targets, who_is_behind, work_a_day,
}

test "an idle job is at risk days before it's late" {
  var job = started_job(5, [1_000, 1_000])
  expect Report(job).earliest_finish == march_at(3, 13)
  job.now = march_at(1, 16)
  expect Report(job).status == :on_track
  job.now = march_at(1, 17)
  expect who_is_behind(job) == [("tom", 500, 0)]

  job.now = march_at(3, 13)
  expect Report(job).status == :at_risk
  job.now += 1ms
  expect Report(job).status == :late
  job.now = march_at(4, 9)
  expect who_is_behind(job) == [("tom", 1_500, 500)]
}

test "a reviewer is only behind on words that have reached them, and aren't blocked" {
  var job = started_job(5, [1_000, 1_000])
  job.now = march_at(5, 9)
  job.works[0].record(:translation, 1, 300)
  expect who_is_behind(job) == [("tom", 1_700, 1_200), ("rae", 300, 0)]
  job.works[0].is_held = true
  expect who_is_behind(job) == [("tom", 1_000, 1_000)]
  job.works[1].is_held = true
  expect who_is_behind(job) == [] and Report(job).is_stalled
}

test "even past the deadline, a lag is no more than the words that are ready" {
  var job = started_job(5, [1_000, 1_000])
  job.now = march_at(8, 9)
  job.works[0].record(:translation, 1, 999)
  job.works[1].record(:translation, 1, 300)
  expect who_is_behind(job) == [("rae", 1_299, 1_299), ("tom", 701, 701)]
  job.works[1].is_held = true
  expect who_is_behind(job) == [("rae", 999, 999), ("tom", 1, 1)]
}

test "an impossible deadline is late at once, and nobody is blamed before a checkpoint" {
  job = started_job(1, [5_000])
  expect Report(job).status == :late and who_is_behind(job) == []
}

test "a job that would outlast the calendar is late, with no finish" {
  job = started_job(1, List.filled(3_000, SomeWords(1_000_000)))
  expect Report(job).status == :late and Report(job).earliest_finish is none
}

fn answer_times(job: Snapshot) -> List<(Text, Moment?)> {
  Report(job).answers_needed.map(it => (it.question, it.needed_by))
}

test "an answer is needed in time to translate and review its passages after the others" {
  var job = started_job(12, [1_000, 1_000, 1_000, 1_000])
  job.works[3].record(:translation, 1, 1_000)
  job.works[3].record(:review, 1, 1_000)
  ask(edit job, :directly, "finished", [3])
  ask(edit job, :directly, "one", [1])
  ask(edit job, :directly, "two", [1, 0])
  expect answer_times(job)
    == [("two", march_at(10, 13)), ("one", march_at(11, 13)), ("finished", none)]
}

test "an answer at the time that it's needed keeps the deadline, and a later one doesn't" {
  var job = started_job(5, [1_000])
  job.works[0].record(:translation, 1, each(0, 400, 1_000))
  ask(edit job, :directly, "q", [0])
  job.now = answer_times(job)[0].1 else panic("it holds words up")
  expect Report(job).status == :at_risk and not Report(job).answers_needed[0].is_overdue
  job.now += 1ms
  expect Report(job).status == :late and Report(job).answers_needed[0].is_overdue
}

// The forecast is in whole milliseconds, so only in the first is an answer overdue but not late.
test "an overdue answer puts a job at risk, though nobody is behind" {
  var job = started_job(5, [1_000])
  ask(edit job, :directly, "q", [0])
  job.now = march_at(4, 13) + 1us
  expect Report(job).answers_needed[0].is_overdue and who_is_behind(job) == []
  expect Report(job).status == :at_risk
}

test "a question that holds up no words is never urgent" {
  var job = started_job(1, [100, 100])
  for stage in Stage.all { job.works[0].record(stage, 1, 100) }
  ask(edit job, :directly, "q", [0])
  expect Report(job).status == :on_track and not Report(job).answers_needed[0].is_urgent
}

test "an answer is needed early if there's no room for its passage at the end" {
  var job = started_job(5, [5_000, 3_000])
  job.works[0].record(:translation, 1, 5_000)
  ask(edit job, :directly, "q", [0])
  expect answer_times(job) == [("q", march_at(2, 9))]
}

test "an answer is never needed before it was asked for" {
  var job = started_job(1, [1_000_000])
  job.now = march_at(1, 12)
  ask(edit job, :directly, "q", [0])
  expect answer_times(job) == [("q", job.now)]
}

type PassageSize = Int where 1 <= it <= 1_500

test "a team that does each day's words is never behind, and ends on time" (
  sizes: List<PassageSize>,
) {
  var job = started_job(31, sizes.first_items(10).map(size => SomeWords(size)))
  for checkpoint in checkpoints.upcoming(job, none, 99) {
    for target in checkpoint.people {
      do_words(edit job, :directly, target.id, target.words)
      expect job.done_by(target.id) == target.target_total  // All of them were ready.
    }

    job.now = march_at(checkpoint.date.day, 17)
    expect Report(job).status is :on_track | :done
  }

  expect Report(job).status == :done
}

type Percent = Int where 0 <= it <= 100
type Day = Int where 1 <= it <= 31

test "a question never puts anyone further behind" (
  rows: List<(PassageSize, Percent, Bool)>,
  due: Day,
  today: Day,
) {
  var job = started_job(due, rows.map(row => SomeWords(row.0)))
  job.now = march_at(today, 12)
  for i, (size, done, _) in rows { job.works[i].record(:translation, 1, size * done / 100) }
  unasked = Report(job).behind

  for i, (_, _, is_asked) in rows {
    if is_asked { ask(edit job, :directly, "{i}", [i]) }
  }

  for late in Report(job).behind {
    expect unasked.any(it => it.id == late.id and it.below_target >= late.below_target)
  }
}

test "a larger team that does each morning's words is on track each evening" {
  var job = shared_job(each(0..300))
  if Report(job).status is :late { return }
  for date in checkpoints.upcoming(job, none, 99).map(it => it.date) {
    work_a_day(edit job, :directly)
    expect job.now == march_at(date.day, 17)
    expect who_is_behind(job) == []
    expect Report(job).status is :on_track | :done
  }

  expect Report(job).status == :done
}

test "nobody is behind by more than they left of their day's words, whatever the others do" {
  (seed, has_questions) = (each(0..300), each(false, true))
  var job = shared_job(seed), rng = random.new(-seed)
  for date in checkpoints.upcoming(job, none, 99).map(it => it.date) {
    if has_questions and rng.below(3) == 0 {
      ask(edit job, :directly, "{date}", [rng.below(job.works.size)])
    }

    var left_undone = Map<Text, Int>()
    for target in todays_targets(job) {
      words = [0, target.words / 2, target.words, target.words + rng.below(2_000)][rng.below(4)]
      do_words(edit job, :directly, target.id, words)
      left_undone[target.id] = target.words - words
    }

    job.now = march_at(date.day, 17)
    for (id, below_target, _) in who_is_behind(job) {
      expect below_target <= (left_undone.get(id) else panic("everyone has a target"))
    }
  }
}

test "a translator who does some of their words is behind by the rest" {
  var job = shared_job(each(0..100))
  job.now = march_at(each(1, 5, 9), 9)
  target = todays_targets(job)[0]

  // They stop short of finishing a passage, which could move their others later.
  first = job.works.first_where(work => work.passage.translator == target.id) else return
  words = min(target.words / 2, first.passage.source.words - 1)
  do_words(edit job, :directly, target.id, words)
  job.now += 8h
  lag = who_is_behind(job).first_where(it => it.0 == target.id).map(it => it.1) else 0
  expect lag == target.words - words
}

// The job isn't late, nobody is behind and no answer is overdue, though one may be urgent.
fn is_keeping_up(job: Snapshot) -> Bool {
  Report { status, behind, answers_needed, .. } = Report(job)
  status == (if answers_needed.any(it => it.is_urgent) { Status.at_risk } else { Status.on_track })
    and behind.is_empty()
    and not answers_needed.any(it => it.is_overdue)
}

test "the checkpoints clear the other work in time for a long blocked passage" {
  var job = started_job(22, [SomeWords(4_000)] + List.filled(10, SomeWords(1_000)))
  ask(edit job, :directly, "q", [0])
  expect answer_times(job) == [("q", march_at(15, 9))]
  hour = each(9, 10)
  for _ in 0..10 {
    begin_day(edit job, hour)
    work_a_day(edit job, :directly)
  }

  expect job.now == march_at(12, 17) and is_keeping_up(job)
  expect answer_times(job) == [("q", march_at(15, 9))]
}

test "a job isn't late while it fits with its blocked passages last" {
  var job = started_job(11, [2_000, 4_000])
  ask(edit job, :directly, "q", [0])
  for _ in 0..2 {
    begin_day(edit job)
    work_a_day(edit job, :directly)
  }

  expect answer_times(job) == [("q", march_at(9, 9))]
  expect Report(job).status == :on_track
  expect Report(job).earliest_finish is some(finish) and finish <= march_at(11, 17)
}

test "while a team meets its checkpoints, it keeps up, and no answer is needed any sooner" {
  (seed, hour) = (each(0..300), each(9, 14))
  var job = shared_job(seed), rng = random.new(-seed)
  leave_spare_days(edit job, rng.below(3))
  for i in 0..=rng.below(3) { ask(edit job, :directly, "{i}", [rng.below(job.works.size)]) }

  loop {
    told = Map.of(answer_times(job), ((id, due)) => (id, due else panic("it holds words up")))
    begin_day(edit job, hour)
    work_a_day(edit job, :directly)
    if told.any((_, due) => due < job.now) { break }

    expect is_keeping_up(job)
    for (id, due) in answer_times(job) {
      expect due is some(new) and told.get(id) is some(was) and new >= was
    }
  }
}

test "words done in place of blocked ones meet a checkpoint, while review is the slower stage" {
  var job = started_job(16, [1_000, 2_000, 2_000])
  job.seats["rae"] = Seat { name: "Rae", role: :reviewer, daily_words: 500 }
  job.tempo = Tempo(job)
  ask(edit job, :directly, "q", [0])
  expect who_is_behind(Snapshot { ..job, now: march_at(1, 17) }) == [("tom", 917, 0)]
  work_a_day(edit job, :directly)
  expect job.works[1].passage.translated == 1_000 and who_is_behind(job) == []
}

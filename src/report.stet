// The report on a job: whether it's late, who is behind, when answers are needed, and what
// extension it has earned.
import json { Json }
import time { Date }
import ./allowance
import ./crew { Role }
import ./extension { Baseline }
import ./load { Load }
import ./pace { Tempo }
import ./passage { Tally, Work }
import ./planning { Plans }
import ./schedule
import ./snapshot { Snapshot }

pub type Status = on_track | at_risk | late | done

// `earliest_finish` is at full capacity from now, with every question answered. It's none once the
// job is done, or if it would be after the year 9999.
pub data Report {
  status: Status,
  deadline: Date,
  earliest_finish: Moment?,
  words: Tally,
  is_stalled: Bool,
  behind: List<Lag>,
  answers_needed: List<AnswerNeeded>,
  extension: Extension?,
}

pub Report is Json { writes_null = true }

pub fn Report.new(job: Snapshot) -> Report {
  claim result.words.counts_once(job.works.sum(work => work.passage.source.words))
  claim every found in result.behind { found.is_fair(job.works) }
  claim if job.baseline is some(baseline) {
    result.extension is some(given) and given.is_earned(job, baseline)
  } else {
    result.extension is none
  }

  // It's done just when every word is reviewed.
  claim (result.status is :done) == job.works.all(work => not extension.is_unfinished(work))

  // A job that's on track has no warning, and one that's at risk has one.
  spec has_warning =
    not result.behind.is_empty() or result.answers_needed.any(answer => answer.is_urgent)
  claim if result.status is :on_track { not has_warning }
  claim if result.status is :at_risk { has_warning }
  claim every answer in result.answers_needed { answer.is_flagged_right(job) }

  // While a job is on track, there's over a working day in which to chase any answer.
  claim if result.status is :on_track {
    every answer in result.answers_needed {
      if answer.needed_by is some(due) {
        due >= job.now
          and job.clock.time_at(due) - job.clock.time_at(job.now) > job.clock.day_length
      }
    }
  }

  // An unfinished job is late just when each of the schedules that are tried would have had to
  // begin already.
  claim if result.status is not :done {
    (result.status is :late)
      == (planning.forecast(job).any(booking => booking.translation.start > job.time_left())
        and Plans(job).in_order.any(booking => booking.translation.start > job.time_left())
        and Plans(job).blocked_last.any(booking => booking.translation.start > job.time_left())
        and if Plans(job).fallback is some(bookings) {
          bookings.any(booking => booking.translation.start > job.time_left())
        })
  }

  plans = Plans(job)
  needed = plans.time_to_finish(job)
  is_finished = schedule.length(plans.in_order) == 0
  proof planning.no_time_is_needed_once_done(job, plans.in_order)
  behind = lags(job, plans)
  answers_needed = needed_answers(job, plans)
  is_keeping_up = behind.is_empty() and not answers_needed.any(answer => answer.is_urgent)
  Report {
    status: status_of(is_finished, needed <= job.time_left(), is_keeping_up),
    deadline: job.deadline,
    earliest_finish: if is_finished {
      none
    } else {
      job.clock.end_moment(job.clock.time_at(job.now) + needed)
    },
    words: passage.tally(job.works),
    is_stalled: extension.is_stalled(job.works),
    behind,
    answers_needed,
    extension: job.baseline.map(baseline => earned(job, baseline)),
  }
}

table status_of(is_finished: Bool, can_finish: Bool, is_keeping_up: Bool) -> Status {
  true | _     | _     => :done
  _    | false | _     => :late
  _    | _     | false => :at_risk
  _    | _     | _     => :on_track
}

// How many weighted words someone is short of their last checkpoint.
pub data Lag { id: Text, name: Text, role: Role, below_target: Int, below_minimum: Int }

fn lags(job: Snapshot, plans: Plans) -> List<Lag> {
  claim every found in result { found.is_fair(job.works) }

  tempo = job.tempo else return []
  if not job.has_had_close(tempo) { return [] }

  load.of_team(job, plans)
    .filter_map(load => lag(job, load, tempo))
    .sorted_by(each => -each.below_target)
}

fn lag(job: Snapshot, load: Load, tempo: Tempo) -> Lag? {
  claim if result is some(found) {
    found.id == load.member and job.works.any(work => can_work_on(load, work))
  }

  claim if result is some(found) { found.is_fair(job.works) }

  ready = passage.ready_words(job.works, load.member, load.stage)
  short = allowance.shortfall(job, load, tempo).at_most(ready)
  if short.target <= 0 { return none }

  Lag {
    id: load.member,
    name: load.name,
    role: load.stage.role,
    below_target: short.target,
    below_minimum: short.minimum,
  }
}

// Neither part of a lag is more than the words that its person could work on now.
spec fn Lag.is_fair(self, works: [Work]) -> Bool {
  @below_target > 0
    and 0 <= @below_minimum <= @below_target <= works.sum(work => workable_words(work, @id, @role))
}

// In weighted words. A reviewer can't work on what's still to be translated.
spec fn workable_words(work: Work, member: Str, role: Role) -> Int {
  text = work.passage
  match role {
    _ if work.is_held => 0
    :translator if text.translator == member => text.work_left(:translation)
    :reviewer if text.reviewer == member => text.work_left(:review) - text.work_left(:translation)
    else => 0
  }
}

spec fn can_work_on(load: Load, work: Work) -> Bool {
  text = work.passage
  not work.is_held and match load.stage {
    :translation => text.translator == load.member and text.translated < text.source.words
    :review => text.reviewer == load.member and text.reviewed < text.translated
  }
}

// `needed_by` is none if the question holds up no words.
pub data AnswerNeeded { question: Text, needed_by: Moment?, is_urgent: Bool, is_overdue: Bool }
pub AnswerNeeded is Json { writes_null = true }

// It's overdue once its time is past, and urgent from a working day before that.
spec fn AnswerNeeded.is_flagged_right(self, job: Snapshot) -> Bool {
  due = @needed_by else return not @is_urgent and not @is_overdue
  time_left = job.clock.time_at(due) - job.clock.time_at(job.now)
  @is_overdue == (due < job.now)
    and @is_urgent == (@is_overdue or time_left <= job.clock.day_length)
}

// Returns the most urgent first.
fn needed_answers(job: Snapshot, plans: Plans) -> List<AnswerNeeded> {
  claim every answer in result { answer.is_flagged_right(job) }

  starts = plans.latest_starts(job)
  urgent_until = job.clock.time_at(job.now) + job.clock.day_length
  answers = job.open_questions.map(question => {
    needed_by = question.passages.filter_map(id => starts.get(id)).min().map(start => {
      // The client can't have owed an answer before being asked.
      if start < job.clock.time_at(question.asked_at) { return question.asked_at }
      job.clock.start_moment(start) else panic("a time from a question to a deadline has a date")
    })

    AnswerNeeded {
      question: question.id,
      needed_by,
      is_urgent: needed_by is some(due)
        and (due < job.now or job.clock.time_at(due) <= urgent_until),
      is_overdue: needed_by is some(due) and due < job.now,
    }
  })

  answers.sorted_by(answer => (answer.needed_by is none, answer.needed_by else job.now))
}

pub type Days = Decimal(2)

// Minutes are of working time, and are rounded down. `working_days` is their total.
pub data Extension {
  silence_minutes: Int,
  added_weighted_words: Int,
  added_text_minutes: Int,
  working_days: Days,
  original_deadline: Date,
  earned_deadline: Moment?,
}

pub Extension is Json { writes_null = true }

fn earned(job: Snapshot, baseline: Baseline) -> Extension {
  claim result.is_earned(job, baseline)

  var silence = copy baseline.silence
  silence.count_to(job.now, job.works, job.clock)
  silence_minutes = silence.earned / 1m.ms()
  size = passage.weighted_words(job.works)
  added_text_minutes = baseline.time_for_added(size, job.clock.day_length) / 1m.ms()
  total = (silence_minutes + added_text_minutes) * 1m.ms()

  Extension {
    silence_minutes,
    added_weighted_words: baseline.added_words(size),
    added_text_minutes,
    working_days: Days.units(
      total.mul_div(100, job.clock.day_length, :floor) else panic("the quotas bound it")
    ),
    original_deadline: baseline.deadline,
    earned_deadline: job.clock.end_moment(job.clock.close_of(baseline.deadline) + total),
  }
}

// The silence that has been counted, any stall since then, and the time for the job's growth and
// discarded work. Their total is added to the deadline that was agreed, and not to today's.
spec fn Extension.is_earned(self, job: Snapshot, agreed: Baseline) -> Bool {
  opaque
  (clock, since) = (job.clock, agreed.silence.counted_to)
  stall = if job.now > since and extension.is_stalled(job.works) {
    clock.between(since, job.now)
  } else {
    0
  }

  size = job.works.sum(work => work.passage.source.weighted_words())
  growth = size + agreed.discarded_words - agreed.weighted_words
  total = (@silence_minutes + @added_text_minutes) * 60_000

  @silence_minutes == (agreed.silence.earned + stall) / 60_000
    and @added_weighted_words == max(growth, 0)
    and @added_text_minutes
      == @added_weighted_words * clock.day_length / agreed.daily_words / 60_000
    and @original_deadline == agreed.deadline
    and Int.min_value() <= clock.close_of(agreed.deadline) + total <= Int.max_value()
    and @earned_deadline == clock.end_moment(clock.close_of(agreed.deadline) + total)
}

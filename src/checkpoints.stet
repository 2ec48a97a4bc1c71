// What each person should have done by the close of each working day that's left.
import json { Json }
import time { Date }
import ./allowance
import ./calendar { WorkTime }
import ./crew { Role }
import ./day_total
import ./load { Load }
import ./pace { Tempo }
import ./passage { Stage }
import ./planning { Plans }
import ./snapshot { Snapshot }

pub data Checkpoint { date: Date, people: List<Target> }
pub Checkpoint is Json

// In weighted words. `words` is what's still to do that day, and the totals include work done.
pub data Target {
  id: Text,
  name: Text,
  role: Role,
  capacity: Int,
  words: Int,
  target_total: Int,
  minimum_total: Int,
}

// Returns up to `limit` checkpoints. Once the deadline has passed there's one, with all that's
// left.
pub fn upcoming(job: Snapshot, from: Date?, limit: Int) -> List<Checkpoint> {
  claim every checkpoint in result {
    checkpoint.people.all(target => target.counts_work_done(job))
  }

  // Nobody is asked for words on their day off.
  claim every checkpoint in result {
    every target in checkpoint.people {
      if is_day_off(job, target.id, checkpoint.date) { target.words == 0 and target.capacity == 0 }
    }
  }

  (today, end) = days_left(job)
  first = max(from.map(date => job.clock.day_from(date)) else today, today)

  tempo = tempo_shown(job)
  loads = load.of_team(job, Plans(job))
  var checkpoints = List<Checkpoint>()
  for day in first..min(end, first + limit) {
    date = job.clock.date_of(day) else panic("a day from now to a deadline has a date")
    hours = Hours(job, today, day)
    people = loads.map(load => target_on(job, load, tempo, date, hours))
    checkpoints.push(Checkpoint { date, people })
  }

  checkpoints
}

// Weighted words, by member id and then by date.
pub type WordsAsked = Map<Text, Map<Date, Int>>

// The `words` that the job's checkpoints give these people on these dates. Where it has no figure,
// they give none, or 0.
pub fn words_asked(job: Snapshot, members: Set<Text>, dates: [Date]) -> WordsAsked {
  (today, end) = days_left(job)
  days = dates.filter_map(date => {
    day = job.clock.day_from(date)
    if job.clock.works_on(date) and today <= day < end {
      (date, Hours(job, today, day))
    } else {
      none
    }
  })

  // Most of an agency's jobs are finished, and those needn't be scheduled.
  has_work = job.works.any(work => {
    Stage.all.any(stage => {
      work.passage.work_left(stage) > 0 and members.has(work.passage.person(stage))
    })
  })

  if days.is_empty() or not has_work { return WordsAsked() }

  tempo = tempo_shown(job)
  loads = load.of_members(job, Plans(job), member => members.has(member))
  Map.of(loads, load => {
    words = Map.of(days, ((date, hours)) => (date, target_on(job, load, tempo, date, hours).words))
    (load.member, words)
  })
}

// The first working day that has a checkpoint, and the one after the last.
fn days_left(job: Snapshot) -> (Int, Int) {
  today = job.time_now() / job.clock.day_length
  (today, max(job.clock.close_of(job.deadline) / job.clock.day_length, today + 1))
}

// A job that hasn't started is shown as if it started now.
fn tempo_shown(job: Snapshot) -> Tempo { job.tempo else Tempo(job) }

fn target_on(job: Snapshot, load: Load, usual: Tempo, date: Date, hours: Hours) -> Target {
  Target(
    load,
    allowance.tempo_for(job, load.member, usual),
    allowance.kept_due(job, load),
    day_total.left_today(job, load),
    job.capacity_on(load.member, date),
    hours,
  )
}

// When today opens and closes, and when a checkpoint's day does.
data Hours { today: WorkTime, tonight: WorkTime, opening: WorkTime, close: WorkTime }

fn Hours.new(job: Snapshot, today: Int, day: Int) -> Hours {
  length = job.clock.day_length
  Hours {
    today: today * length,
    tonight: (today + 1) * length,
    opening: day * length,
    close: (day + 1) * length,
  }
}

fn Target.new(
  load: Load,
  tempo: Tempo,
  kept: Int,
  left_today: Size?,
  capacity: Int,
  hours: Hours,
) -> Target {
  claim result.id == load.member and result.role == load.stage.role
  claim load.done <= result.minimum_total <= result.target_total
  claim result.capacity == capacity and (capacity > 0 or result.words == 0)

  // Nothing is due before the first day that they work, so any shortfall falls on that day.
  has_worked = load.can_work(hours.today, hours.opening)
  (earlier, earlier_minimum) = if has_worked {
    due_by(load, tempo, kept, left_today, hours, hours.opening)
  } else {
    (0, 0)
  }

  (target, minimum) = if capacity > 0 {
    due_by(load, tempo, kept, left_today, hours, hours.close)
  } else {
    (earlier, earlier_minimum)
  }

  Target {
    id: load.member,
    name: load.name,
    role: load.stage.role,
    capacity,
    words: target - earlier,
    target_total: load.done + target,
    minimum_total: load.done + minimum,
  }
}

// The further words that the target and the minimum need by this time. Any beyond those that are
// left of today's wait for the next day that's worked.
fn due_by(
  load: Load,
  tempo: Tempo,
  kept: Int,
  left_today: Size?,
  hours: Hours,
  time: WorkTime,
) -> (Int, Int) {
  claim 0 <= result.1 <= result.0

  minimum = load.minimum_by(time)
  target = max(max(load.owed_by(time, tempo), minimum), kept)
  if left_today is some(most) and not load.can_work(hours.tonight, time) {
    return (min(target, most), min(minimum, most))
  }

  (target, minimum)
}

// Neither total is less than the words that are done, and whoever meets the target meets the
// minimum.
spec fn Target.counts_work_done(self, job: Snapshot) -> Bool {
  stage = if @role is :translator { Stage.translation } else { Stage.review }
  load.words_done(job.works, @id, stage) <= @minimum_total <= @target_total
}

spec fn is_day_off(job: Snapshot, member: Str, date: Date) -> Bool {
  job.seats.get(member) is some(seat) and seat.days.get(date) == 0
}

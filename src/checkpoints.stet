// What each person should have done by the close of each working day that's left.
import json { Json }
import time { Date }
import ./calendar { WorkTime }
import ./crew { Role }
import ./load { Load }
import ./owed { Account, Owed }
import ./pace { Tempo }
import ./passage { Stage }
import ./planning { Plans }
import ./snapshot { Snapshot }

pub data Checkpoint { date: Date, people: List<Target> }
pub Checkpoint is Json

// In weighted words. `words` is what's still to do that day, and the totals include work done.
pub data Target {
  id: Text,
  name: Text,
  role: Role,
  capacity: Int,
  words: Int,
  target_total: Int,
  minimum_total: Int,
}

// Returns up to `limit` checkpoints. Once the deadline has passed there's one, with all that's
// left.
pub fn upcoming(job: Snapshot, from: Date?, limit: Int) -> List<Checkpoint> {
  claim every checkpoint in result {
    checkpoint.people.all(target => target.counts_work_done(job))
  }

  // Nobody is asked for words on their day off.
  claim every checkpoint in result {
    every target in checkpoint.people {
      if is_day_off(job, target.id, checkpoint.date) { target.words == 0 and target.capacity == 0 }
    }
  }

  (today, end) = days_left(job)
  first = max(from.map(date => job.clock.day_from(date)) else today, today)

  tempo = tempo_shown(job)
  loads = load.of_team(job, Plans(job))
  var checkpoints = List<Checkpoint>()
  for day in first..min(end, first + limit) {
    date = job.clock.date_of(day) else panic("a day from now to a deadline has a date")
    hours = Hours(job, today, day)
    people = loads.map(load => Target(job, load, tempo, date, hours))
    checkpoints.push(Checkpoint { date, people })
  }

  checkpoints
}

// Weighted words, by member id and then by date.
pub type WordsAsked = Map<Text, Map<Date, Int>>

// The `words` that the job's checkpoints give these people on these dates. Where it has no figure,
// they give none, or 0.
pub fn words_asked(job: Snapshot, members: Set<Text>, dates: [Date]) -> WordsAsked {
  (today, end) = days_left(job)
  days = dates.filter_map(date => {
    day = job.clock.day_from(date)
    if job.clock.works_on(date) and today <= day < end {
      (date, Hours(job, today, day))
    } else {
      none
    }
  })

  // Most of an agency's jobs are finished, and those needn't be scheduled.
  has_work = job.works.any(work => {
    Stage.all.any(stage => {
      work.passage.work_left(stage) > 0 and members.has(work.passage.person(stage))
    })
  })

  if days.is_empty() or not has_work { return WordsAsked() }

  tempo = tempo_shown(job)
  loads = load.of_members(job, Plans(job), member => members.has(member))
  Map.of(loads, load => {
    words = Map.of(days, ((date, hours)) => (date, Target(job, load, tempo, date, hours).words))
    (load.member, words)
  })
}

// The first working day that has a checkpoint, and the one after the last.
fn days_left(job: Snapshot) -> (Int, Int) {
  today = job.time_now() / job.clock.day_length
  (today, max(job.clock.close_of(job.deadline) / job.clock.day_length, today + 1))
}

// A job that hasn't started is shown as if it started now.
fn tempo_shown(job: Snapshot) -> Tempo { job.tempo else Tempo(job) }

// When today opens and closes, and when a checkpoint's day does.
data Hours { today: WorkTime, tonight: WorkTime, opening: WorkTime, close: WorkTime }

fn Hours.new(job: Snapshot, today: Int, day: Int) -> Hours {
  length = job.clock.day_length
  Hours {
    today: today * length,
    tonight: (today + 1) * length,
    opening: day * length,
    close: (day + 1) * length,
  }
}

fn Target.new(job: Snapshot, load: Load, usual: Tempo, date: Date, hours: Hours) -> Target {
  claim result.id == load.member and result.role == load.stage.role
  claim load.done <= result.minimum_total <= result.target_total
  claim result.capacity == job.capacity_on(load.member, date)
    and (result.capacity > 0 or result.words == 0)

  (account, capacity) = (Account(job, load, usual), job.capacity_on(load.member, date))

  // Nothing is due before the first day that they work, so any shortfall falls on that day.
  has_worked = load.can_work(hours.today, hours.opening)
  earlier = if has_worked { account.checkpoint_by(hours.opening, hours.tonight) } else { Owed {} }
  by_close = if capacity > 0 { account.checkpoint_by(hours.close, hours.tonight) } else { earlier }
  Target {
    id: load.member,
    name: load.name,
    role: load.stage.role,
    capacity,
    words: by_close.target - earlier.target,
    target_total: load.done + by_close.target,
    minimum_total: load.done + by_close.minimum,
  }
}

// Neither total is less than the words that are done, and whoever meets the target meets the
// minimum.
spec fn Target.counts_work_done(self, job: Snapshot) -> Bool {
  stage = if @role is :translator { Stage.translation } else { Stage.review }
  load.words_done(job.works, @id, stage) <= @minimum_total <= @target_total
}

spec fn is_day_off(job: Snapshot, member: Str, date: Date) -> Bool {
  job.seats.get(member) is some(seat) and seat.days.get(date) == 0
}

// A whole job at one moment, as the plain values that reports are worked out from.
import time { Date }
import ./allowance { Allowances }
import ./calendar { WorkClock, WorkTime }
import ./crew { Seat }
import ./day_total { DayTotals }
import ./extension { Baseline }
import ./order { HeadStarts, Order }
import ./pace { Tempo }
import ./passage { Stage, Work }
import ./roster { Roster, Rosters }

pub data OpenQuestion { id: Text, passages: List<Text>, asked_at: Moment }

pub data Snapshot {
  now: Moment,
  clock: WorkClock,
  deadline: Date,
  baseline: Baseline?,
  tempo: Tempo?,
  head_starts: HeadStarts,
  settled_at: Moment?,  // When the head starts were taken.
  fixed_order: Order?,  // The order that the checkpoints follow in place of the one entered.
  fallback: Order?,     // An earlier order, which may be quicker.
  allowances: Allowances,
  day_totals: DayTotals,
  seats: Map<Text, Seat>,
  rosters: Rosters,
  works: List<Work>,
  open_questions: List<OpenQuestion>,
}

pub fn Snapshot.time_now(self) -> WorkTime { @clock.time_at(@now) }

// The working time until the deadline, which is negative once work has gone on past it.
pub fn Snapshot.time_left(self) -> Int { @clock.close_of(@deadline) - @clock.time_at(@now) }

// Whether anyone's days have any effect.
pub fn Snapshot.has_days(self) -> Bool { not @rosters.is_empty() }

pub fn Snapshot.roster_of(self, member: Str) -> Frozen<Roster> {
  if @rosters.get(member) is some(days) { return days }
  usual = @seats.get(member)?.daily_words else panic("only a manager has no capacity")
  Frozen.of(Roster(usual, @clock.day_length))
}

pub fn Snapshot.capacity_on(self, member: Str, date: Date) -> Int {
  seat = @seats.get(member) else panic("they're on the job")
  if seat.days.get(date) is some(words) { return words }
  seat.daily_words else panic("only a manager has no capacity")
}

// The words that someone can do between two times. It's counted from the start of a day, so that
// rounding loses nothing however often a limit is brought up to date.
pub fn Snapshot.capacity_between(self, member: Str, from: WorkTime, to: WorkTime) -> Int {
  if to <= from { return 0 }
  if @rosters.get(member) is some(days) {
    deadline = @clock.close_of(@deadline)
    return days.words_between(deadline - from, deadline - to)
  }

  daily_words = @seats.get(member)?.daily_words else panic("only a manager has no capacity")
  day = @clock.day_length
  (to / day - from / day) * daily_words
    + to % day * daily_words / day
    - from % day * daily_words / day
}

// Whether it has any order besides the one entered.
pub fn Snapshot.has_other_order(self) -> Bool { @fixed_order is not none or @fallback is not none }

// The weighted words that are done in this person's passages. It's none unless they're a translator
// or a reviewer on the job.
pub fn Snapshot.done_by(self, member: Str) -> Int? {
  role = try @seats.get(member)?.role
  stage = try Stage.all.first_where(each => each.role == role)
  var done = 0
  for work in @works {
    if work.passage.person(stage) == member {
      done += work.passage.source.weighted_words() - work.passage.work_left(stage)
    }
  }

  done
}

pub fn Snapshot.last_close(self) -> WorkTime {
  @clock.time_at(@now) / @clock.day_length * @clock.day_length
}

pub fn Snapshot.next_close(self) -> WorkTime { @last_close() + @clock.day_length }

// Whether a working day has closed since the job's tempo was set, even one that's now a holiday.
pub fn Snapshot.has_had_close(self, usual: Tempo) -> Bool {
  @last_close() > @clock.time_at(usual.set_at) or @allowances.any((_, own) => own.has_had_close)
}

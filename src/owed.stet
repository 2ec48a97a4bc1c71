// What a person owes by a given time. Three things go into that: their tempo, any words that are
// kept due, and the total that was fixed for their day. They're put together only here.
//
// `asked_by` has the first two, and is what a day's total is fixed at. A checkpoint and a lag are
// then each limited by that total, and a lag also leaves out what only a question has added.
import ./allowance
import ./calendar { WorkTime }
import ./day_total
import ./load { Load }
import ./pace { Tempo }
import ./snapshot { Snapshot }

// Further weighted words: those that keep up a tempo, and those that the deadline needs even at
// full capacity.
pub data Owed { target: Int = 0, minimum: Int = 0 }

pub spec fn Owed.is_in_order(self) -> Bool { 0 <= @minimum <= @target }

pub fn Owed.at_most(self, words: Int) -> Owed {
  Owed { target: min(@target, words), minimum: min(@minimum, words) }
}

// All that decides what one person owes.
pub type Account {
  load: read Load,
  tempo: Tempo,
  has_own_tempo: Bool,
  kept: Int,
  left_today: Size?,
}

pub fn Account.new(job: Snapshot, load: Load, usual: Tempo) -> Account {
  own_tempo = job.allowances.get(load.member)?.tempo
  Account {
    load,
    tempo: own_tempo else usual,
    has_own_tempo: own_tempo is not none,
    kept: allowance.kept_due(job, load),
    left_today: day_total.left_today(job, load),
  }
}

// The time that a lag is measured at. A tempo says nothing of the time before it was set, so until
// the next close it gives the lag that it began with.
pub fn Account.last_reckoning(self, job: Snapshot) -> WorkTime {
  max(job.last_close(), job.clock.time_at(@tempo.set_at))
}

// What the plan asks for, whatever total has been fixed for the day.
pub fn Account.asked_by(self, time: WorkTime) -> Owed {
  claim result.is_in_order()

  scheduled = @load.due_by(time, @tempo)
  Owed { ..scheduled, target: max(scheduled.target, @kept) }
}

// What a checkpoint asks for. Any words beyond those that are left of today's wait for the next day
// that's worked after `tonight`.
pub fn Account.checkpoint_by(self, time: WorkTime, tonight: WorkTime) -> Owed {
  claim result.is_in_order()

  asked = @asked_by(time)
  most = @left_today else return asked
  if @load.can_work(tonight, time) { asked } else { asked.at_most(most) }
}

// What's overdue at a time that has passed, before any limit on their lag. Unlike a checkpoint's
// words, those beyond the day's total count from the next day, no faster than their capacity.
pub fn Account.overdue_at(self, job: Snapshot, time: WorkTime) -> Owed {
  claim result.is_in_order()

  var overdue = @load.shortfall_at(time, @tempo)

  // A person's own tempo was fitted to their lag, so all that it asks of them counts. Words are
  // only ever kept due beside such a tempo.
  if @has_own_tempo {
    overdue.target = max(overdue.target, max(@load.at_tempo_by(time, @tempo), @kept))
  }

  most = day_total.most_by(job, @load.member, time) else return overdue
  overdue.at_most(max(most - @load.done, 0))
}

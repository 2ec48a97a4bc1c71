// Tempos, which spread a job's spare time over its days, and how they're fitted to the work.
import ./calendar { WorkTime }
import ./load { Load }
import ./planning
import ./roster { Roster }
import ./schedule { Lead }
import ./snapshot { Snapshot }

// The working time that the job needed at everyone's `daily_words`, and the time that it had.
// Targets stretch the schedule by that ratio, so that spare time is spread over the job and not all
// spent first. It's saved, since a ratio that was worked out afresh each day would excuse any lag.
pub data Tempo { set_at: Moment, needed: Int, available: Int }

pub fn Tempo.new(job: Snapshot) -> Tempo {
  needed = schedule.length(planning.if_settled_now(Snapshot { ..job, rosters: Map() }))
  Tempo { set_at: job.now, needed, available: job.time_left() }
}

// The point in the full-capacity schedule that a team at this tempo has reached.
pub fn Tempo.stretch(self, lead: Lead) -> Lead {
  claim result <= lead              // So a target is never later than the schedule.
  claim if lead > 0 { result > 0 }  // And the schedule's end isn't due before the deadline.

  if lead <= 0 or not @has_spare_time() { return lead }
  lead.mul_div(@needed, @available, :ceiling) else panic("a share of a lead fits")
}

pub fn Tempo.has_spare_time(self) -> Bool { 0 < @needed < @available }

// The same for someone who may have days. The ratio is then a share of the capacity that they have
// left, so their place in the schedule stands still while they're off.
pub fn Tempo.stretch_for(self, days: Frozen<Roster>?, lead: Lead) -> Lead {
  claim result <= lead

  own = days else return @stretch(lead)
  if lead <= 0 or not @has_spare_time() { return lead }
  spare = own.effort_between(lead, 0) * (@available - @needed) / @available
  min(own.earliest_end(lead, spare), lead)
}

// This tempo as of now, put back as far as it must be, or can be, for only this many words to be
// due by `time`.
pub fn Tempo.put_back(self, job: Snapshot, load: Load, words: Int, time: WorkTime) -> Tempo {
  if load.at_tempo_by(time, self) <= words { return Tempo { ..self, set_at: job.now } }

  fitted = @as_of(job)
  needed = first_lead(fitted.needed, fitted.available, lead => {
    load.at_tempo_by(time, Tempo { ..fitted, needed: lead }) <= words
  })

  Tempo { ..fitted, needed }
}

// This tempo as of now, brought forward if that's needed for this many words to stay due.
pub fn Tempo.brought_forward(self, job: Snapshot, load: Load, words: Int) -> Tempo {
  (now, fitted) = (job.time_now(), @as_of(job))
  if fitted.needed <= 0 or load.at_tempo_by(now, self) >= words {
    return Tempo { ..self, set_at: job.now }
  }

  too_late = first_lead(2, fitted.needed, lead => {
    load.at_tempo_by(now, Tempo { ..fitted, needed: lead }) < words
  })

  Tempo { ..fitted, needed: too_late - 1 }
}

// The job's own tempo, unless the work that's left can be spread more thinly, as long days or a
// later deadline may allow, with no more than each member's `lag` due now.
pub fn thinnest(job: Snapshot, loads: [Load], usual: Tempo, lag: fn(Str) -> Int) -> Tempo {
  (now, fitted) = (job.time_now(), usual.as_of(job))
  if fitted.needed <= 0 or loads.all(each => each.left == 0) { return fitted }

  needed = first_lead(1, fitted.needed, lead => {
    loads.all(each => each.due_in_order(now, Tempo { ..fitted, needed: lead }) <= lag(each.member))
  })

  Tempo { ..fitted, needed }
}

// The one of these that spreads the work more thinly.
pub fn roomier(job: Snapshot, a: Tempo, b: Tempo) -> Tempo {
  if a.stretch(job.time_left()) <= b.stretch(job.time_left()) { a } else { b }
}

// The same ratio, stated in the time that's left.
fn Tempo.as_of(self, job: Snapshot) -> Tempo {
  Tempo { set_at: job.now, needed: @stretch(job.time_left()), available: job.time_left() }
}

// The smallest lead from `from` that passes a test which larger ones pass too, or else `to`.
fn first_lead(from: Lead, to: Lead, passes: fn(Lead) -> Bool) -> Lead {
  var low = from, high = to
  while low < high {
    middle = low + (high - low) / 2
    if passes(middle) { high = middle } else { low = middle + 1 }
  }

  low
}

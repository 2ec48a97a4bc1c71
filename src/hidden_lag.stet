// A lag on blocked words isn't shown, since nobody can work on them. It's set aside when a question
// is asked, and comes back with the answer.
part of allowance

// A lag that questions are hiding. `surplus` is how far the person's whole lag was above what the
// job's own tempo would give, which is as far above it as it may stay.
pub data Hidden { lag: Standing, questions: Set<Text>, is_answered: Bool = false, surplus: Int = 0 }

// The lag that this person was last limited to, with any that questions hide.
pub fn whole_lag(job: Snapshot, member: Str) -> Int {
  own = job.allowances.get(member) else return 0
  max(own.limit.target_now, 0) + (own.hidden?.lag.target_now else 0)
}

// Sets aside the part of the lag that this question hides.
pub fn Allowance.hide(edit self, job: Snapshot, load: Load, usual: Tempo, question: Str) {
  lost = @limit.combine(due(job, load, usual), (had, has) => max(had - has, 0))
  if lost == Standing {} { return }

  var hidden = @hidden else Hidden { lag: Standing {}, questions: Set() }
  hidden.lag = hidden.lag.combine(lost, (a, b) => a + b)
  hidden.questions.add(question)
  @hidden = hidden
  @limit = @limit.combine(lost, (a, b) => a - b)
}

// Brings back a lag that this question hid, as far as there are words to work on. The rest comes
// back with whichever answer frees more of them.
pub fn Allowance.bring_back(edit self, job: Snapshot, load: Load, was: Load, question: Str) {
  var hidden = @hidden else return
  if hidden.questions.has(question) or (hidden.is_answered and load.ready > was.ready) {
    room = @limit.combine(Standing.all(load.ready), (lag, ready) => max(ready - lag, 0))
    back = hidden.lag.combine(room, min)
    @limit = @limit.combine(back, (a, b) => a + b)
    @limit_today(job, load.member)
    @limit.target_now = max(@limit.target_now, @limit.target)  // Today may now be a holiday.
    hidden.lag = hidden.lag.combine(back, (a, b) => a - b)
    hidden.is_answered = true
  }

  // With nothing blocked, what's left was on words that have since been revised or deleted.
  is_over = hidden.is_answered and (not load.has_blocked or hidden.lag == Standing {})
  @hidden = if is_over { none } else { hidden }
}

// Blocked words can't be reported, so the part of a day that a question cut short isn't owed.
fn Hidden.drop_part_day(edit self) {
  closed = Owed {
    target: min(@lag.target, @lag.target_now),
    minimum: min(@lag.minimum, @lag.minimum_now),
  }

  @lag = Standing(closed, closed)
}

// A hidden lag can be made up with other words, or show again as a lag on those.
fn Allowance.make_up_hidden(edit self, job: Snapshot, load: Load, usual: Tempo) {
  excess = @excess(job, load, usual)
  if edit @hidden is some(hidden) and excess > hidden.surplus {
    made_up = min(excess - hidden.surplus, hidden.lag.target)
    hidden.lag.target -= made_up
    hidden.lag.target_now = max(hidden.lag.target_now - made_up, 0)
  }
}

// Keeps a hidden lag from being taken as made up because of the change that has just been made.
pub fn Allowance.keep_hidden(edit self, job: Snapshot, load: Load, usual: Tempo) {
  excess = @excess(job, load, usual)
  if edit @hidden is some(hidden) { hidden.surplus = excess }
}

// How far their whole lag is above what the job's own tempo would give, with nothing blocked.
fn Allowance.excess(self, job: Snapshot, load: Load, usual: Tempo) -> Int {
  whole = max(@limit.target, 0) + (@hidden?.lag.target else 0)

  // The job's knows nothing of days, or of time that new terms have given.
  own = @tempo else usual
  tempo = if job.has_days() { own } else { pace.roomier(job, own, usual) }
  max(whole - max(load.due_in_order(job.last_close(), tempo), @kept else 0), 0)
}

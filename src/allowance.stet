// The most that a person can be called behind. The schedule doesn't know when words reached them
// or were first asked of them, so each change fixes a limit at the lag that they had. From then on
// it rises with their capacity, and falls with the words that they do.
import ./calendar { WorkTime }
import ./load { Load }
import ./owed { Account, Owed }
import ./pace { Tempo }
import ./passage { Stage }
import ./snapshot { Snapshot }

// What someone owes at two times: at the last close, which is what's reported, and with the share
// of today that has passed. Its fields are spelled out because that's how they're saved.
pub data Standing { target: Int = 0, minimum: Int = 0, target_now: Int = 0, minimum_now: Int = 0 }

fn Standing.new(at_close: Owed, now: Owed) -> Standing {
  Standing {
    target: at_close.target,
    minimum: at_close.minimum,
    target_now: now.target,
    minimum_now: now.minimum,
  }
}

fn Standing.at_close(self) -> Owed { Owed { target: @target, minimum: @minimum } }

fn Standing.all(words: Int) -> Standing {
  Standing { target: words, minimum: words, target_now: words, minimum_now: words }
}

fn Standing.combine(self, other: Standing, f: fn(Int, Int) -> Int) -> Standing {
  Standing {
    target: f(@target, other.target),
    minimum: f(@minimum, other.minimum),
    target_now: f(@target_now, other.target_now),
    minimum_now: f(@minimum_now, other.minimum_now),
  }
}

// A lag that questions are hiding. `surplus` is how far the person's whole lag was above what the
// job's own tempo would give, which is as far above it as it may stay.
pub data Hidden { lag: Standing, questions: Set<Text>, is_answered: Bool = false, surplus: Int = 0 }

// `limit` is as of `set_at`, when they had done `done`. It's negative for someone who has been
// working faster than their capacity. `tempo` takes the place of the job's, for this person.
// `kept` is the words that stay due, though that tempo was put back to wait for a translator. A
// reviewer who `skips_blocked` isn't asked for other words in place of their blocked ones.
// `has_had_close` is whether a working day had closed since the start or the last replan.
pub data Allowance {
  set_at: Moment,
  done: Int,
  limit: Standing,
  hidden: Hidden? = none,
  tempo: Tempo? = none,
  kept: Int? = none,
  skips_blocked: Bool = false,
  has_had_close: Bool = false,
}

// By member id. Someone who has none is held to the schedule alone.
pub type Allowances = Map<Text, Allowance>

pub fn tempo_for(job: Snapshot, member: Str, usual: Tempo) -> Tempo {
  job.allowances.get(member)?.tempo else usual
}

// The lag that this person was last held at, with any that questions hide.
pub fn whole_lag(job: Snapshot, member: Str) -> Int {
  own = job.allowances.get(member) else return 0
  max(own.limit.target_now, 0) + (own.hidden?.lag.target_now else 0)
}

// The further words that are due from this person, whatever their tempo asks.
pub fn kept_due(job: Snapshot, load: Load) -> Int {
  own = job.allowances.get(load.member) else return 0
  kept = own.kept else return 0
  min(kept - (load.done - own.done), load.ready)
}

// Keeps their lag due, as far as these words go.
pub fn Allowance.keep_due(edit self, words: Int) {
  @kept = max(@kept else 0, min(words, @limit.target_now))
}

// How far this person is below their target and their minimum, before blocked words are left out.
pub fn shortfall(job: Snapshot, load: Load, usual: Tempo) -> Owed {
  claim result.is_in_order()

  overdue = overdue_at_close(job, Account(job, load, usual), usual)
  own = job.allowances.get(load.member) else return overdue
  most = own.limit_now(job, load.member, load.done).at_close()
  target = min(overdue.target, max(most.target, 0))
  Owed { target, minimum: min(target, min(overdue.minimum, max(most.minimum, 0))) }
}

// Whether a working day has closed since the job's tempo was set, even one that's now a holiday.
pub fn has_had_close(job: Snapshot, usual: Tempo) -> Bool {
  job.last_close() > job.clock.time_at(usual.set_at)
    or job.allowances.any((_, own) => own.has_had_close)
}

// Nobody has a lag until a working day has closed.
fn overdue_at_close(job: Snapshot, account: Account, usual: Tempo) -> Owed {
  claim result.is_in_order()

  if not has_had_close(job, usual) { return Owed {} }
  account.overdue_at(job, account.last_reckoning(job))
}

// The lag that this person would have with no limit, of the words that are ready for them.
fn due(job: Snapshot, load: Load, usual: Tempo) -> Standing {
  account = Account(job, load, usual)
  at_close = overdue_at_close(job, account, usual).at_most(load.ready)
  Standing(at_close, account.overdue_at(job, job.time_now()).at_most(load.ready))
}

// The words that someone can do between two times. It's counted from the start of a day, so that
// rounding loses nothing however often a limit is brought up to date.
pub fn capacity_between(job: Snapshot, member: Str, from: WorkTime, to: WorkTime) -> Int {
  if to <= from { return 0 }
  if job.rosters.get(member) is some(days) {
    deadline = job.clock.close_of(job.deadline)
    return days.words_between(deadline - from, deadline - to)
  }

  daily_words = job.seats.get(member)?.daily_words else panic("only a manager has no capacity")
  day = job.clock.day_length
  (to / day - from / day) * daily_words
    + to % day * daily_words / day
    - from % day * daily_words / day
}

fn Allowance.limit_now(self, job: Snapshot, member: Str, done: Int) -> Standing {
  since = job.clock.time_at(@set_at)
  var limit = @limit
  if job.last_close() > since {
    by_close = capacity_between(job, member, since, job.last_close())
    limit.target = @limit.target_now + by_close
    limit.minimum = @limit.minimum_now + by_close
  }

  by_now = capacity_between(job, member, since, job.time_now())
  limit.target_now += by_now
  limit.minimum_now += by_now
  limit.combine(Standing.all(done - @done), (a, b) => a - b)
}

// The same allowance, stated as of now.
fn Allowance.advance(edit self, job: Snapshot, member: Str, done: Int) {
  // Blocked words can't be reported, so the part of a day that a question cut short isn't owed.
  if edit @hidden is some(hidden) and job.last_close() > job.clock.time_at(@set_at) {
    target = min(hidden.lag.target, hidden.lag.target_now)
    minimum = min(hidden.lag.minimum, hidden.lag.minimum_now)
    hidden.lag = Standing { target, minimum, target_now: target, minimum_now: minimum }
  }

  @limit = @limit_now(job, member, done)
  @kept = @kept.map(words => words - (done - @done))
  @set_at = max(@set_at, job.now)
  @done = done
}

// The job's allowances, restated so that a change to whose words are whose, to a capacity or to the
// calendar only counts from now.
pub fn carried_over(job: Snapshot, before: Snapshot) -> Allowances {
  var carried = Allowances()
  for member, was in before.allowances {
    var own = copy was
    own.advance(before, member, before.done_by(member) else continue)
    own.done = job.done_by(member) else continue
    own.kept = own.kept.map(words => min(words, passage.ready_words(job.works, member, :review)))
    carried[member] = own
  }

  carried
}

pub fn Allowance.lower_to_ready(edit self, ready: Int) { @lower_to(Standing.all(ready)) }

// Lowers the limit to `most`. Someone who owes nothing keeps no credit, which could hide a later
// lag.
fn Allowance.lower_to(edit self, most: Standing) {
  @limit = @limit.combine(most, min)
  if most.target_now == 0 { @drop_credit() }
  if most.minimum_now == 0 { @limit = Standing { ..@limit, minimum: 0, minimum_now: 0 } }
}

pub fn Allowance.drop_credit(edit self) { @limit = @limit.combine(Standing {}, max) }

// Before more of a translation reaches this reviewer, limits their lag to the words that they had.
pub fn limit_to_ready(edit job: Snapshot, reviewer: Str) {
  done = job.done_by(reviewer) else panic("unfinished work has someone to do it")
  ready = Standing.all(passage.ready_words(job.works, reviewer, Stage.review))
  var own = copy job.allowances.get(reviewer) else Allowance { set_at: job.now, done, limit: ready }
  own.advance(job, reviewer, done)
  own.lower_to(ready)
  job.allowances[reviewer] = own
}

// A person's allowance once it has been carried over, limited to the lag that they had `before`.
pub fn held_at(job: Snapshot, load: Load, before: Snapshot, was: Load, usual: Tempo) -> Allowance {
  had = due(before, was, usual)
  var own = job.allowances.get(load.member)
    else Allowance { set_at: job.now, done: load.done, limit: had }
  own.lower_to(had)
  own.limit_today(before, load.member)
  own.has_had_close = has_had_close(before, usual)

  // A hidden lag can be made up with other words, or show again as a lag on those.
  excess = own.excess(before, was, usual)
  if edit own.hidden is some(hidden) and excess > hidden.surplus {
    made_up = min(excess - hidden.surplus, hidden.lag.target)
    hidden.lag.target -= made_up
    hidden.lag.target_now = max(hidden.lag.target_now - made_up, 0)
  }

  own
}

// Today can't have added more to a lag than there has been time to do.
pub fn Allowance.limit_today(edit self, job: Snapshot, member: Str) {
  today = capacity_between(job, member, job.last_close(), job.time_now())
  @limit.target_now = min(@limit.target_now, @limit.target + today)
  @limit.minimum_now = min(@limit.minimum_now, @limit.minimum + today)
}

// How far their whole lag is above what the job's own tempo would give, with nothing blocked.
fn Allowance.excess(self, job: Snapshot, load: Load, usual: Tempo) -> Int {
  whole = max(@limit.target, 0) + (@hidden?.lag.target else 0)

  // The job's knows nothing of days, or of time that new terms have given.
  own = @tempo else usual
  tempo = if job.has_days() { own } else { pace.roomier(job, own, usual) }
  max(whole - max(load.due_in_order(job.last_close(), tempo), @kept else 0), 0)
}

// Keeps a hidden lag from being taken as made up because of the change that has just been made.
pub fn Allowance.keep_hidden(edit self, job: Snapshot, load: Load, usual: Tempo) {
  excess = @excess(job, load, usual)
  if edit @hidden is some(hidden) { hidden.surplus = excess }
}

// Sets aside the part of the lag that this question hides.
pub fn Allowance.hide(edit self, job: Snapshot, load: Load, usual: Tempo, question: Str) {
  lost = @limit.combine(due(job, load, usual), (had, has) => max(had - has, 0))
  if lost == Standing {} { return }

  var hidden = @hidden else Hidden { lag: Standing {}, questions: Set() }
  hidden.lag = hidden.lag.combine(lost, (a, b) => a + b)
  hidden.questions.add(question)
  @hidden = hidden
  @limit = @limit.combine(lost, (a, b) => a - b)
}

// Brings back a lag that this question hid, as far as there are words to work on. The rest comes
// back with whichever answer frees more of them.
pub fn Allowance.bring_back(edit self, job: Snapshot, load: Load, was: Load, question: Str) {
  var hidden = @hidden else return
  if hidden.questions.has(question) or (hidden.is_answered and load.ready > was.ready) {
    room = @limit.combine(Standing.all(load.ready), (lag, ready) => max(ready - lag, 0))
    back = hidden.lag.combine(room, min)
    @limit = @limit.combine(back, (a, b) => a + b)
    @limit_today(job, load.member)
    @limit.target_now = max(@limit.target_now, @limit.target)  // Today may now be a holiday.
    hidden.lag = hidden.lag.combine(back, (a, b) => a - b)
    hidden.is_answered = true
  }

  // With nothing blocked, what's left was on words that have since been revised or deleted.
  is_over = hidden.is_answered and (not load.has_blocked or hidden.lag == Standing {})
  @hidden = if is_over { none } else { hidden }
}

// After a replan nobody owes anything, but the time that they lost still isn't held against them.
pub fn wiped(job: Snapshot) -> Allowances {
  var fresh = Allowances()
  for member, _ in job.allowances {
    done = job.done_by(member) else continue
    fresh[member] = Allowance { set_at: job.now, done, limit: Standing {} }
  }

  fresh
}

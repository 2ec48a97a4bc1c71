// What the changes to a job have left each person with: a limit on their lag (lag_limit.stet), any
// lag that questions hide (hidden_lag.stet), and a pace of their own (spread.stet). A change sets
// all three from the same count of their words, so they're saved and carried over together.
part lag_limit, hidden_lag

import ./load { Load }
import ./owed { Account, Owed }
import ./pace { Tempo }
import ./passage { Stage }
import ./snapshot { Snapshot }

pub data Allowance {
  // The rest is as of this time, when they had done this many words.
  set_at: Moment,
  done: Int,

  // Their lag.
  limit: Standing,  // It's negative for someone who has been working faster than their capacity.
  hidden: Hidden? = none,

  // Their own pace.
  tempo: Tempo? = none,  // It takes the place of the job's.
  kept: Int? = none,  // Words that stay due, though that tempo was put back for a translator.
  skips_blocked: Bool = false,  // A reviewer isn't asked for other words in place of blocked ones.

  // This is about the whole job, so read it through `Snapshot.has_had_close`. Saved jobs have it
  // here, in each allowance that a change has restated.
  has_had_close: Bool = false,
}

// By member id. Someone who has none goes by the job's tempo, with no limit on their lag.
pub type Allowances = Map<Text, Allowance>

// For someone who owes nothing as of now.
pub fn Allowance.new(job: Snapshot, done: Int, tempo: Tempo? = none) -> Allowance {
  Allowance { set_at: job.now, done, limit: Standing {}, tempo }
}

// A copy of this person's allowance, once a change has given everyone one.
pub fn of(job: Snapshot, member: Str) -> Allowance {
  job.allowances.get(member) else panic("each lag has a limit")
}

pub fn tempo_for(job: Snapshot, member: Str, usual: Tempo) -> Tempo {
  job.allowances.get(member)?.tempo else usual
}

// The further words that are due from this person, whatever their tempo asks.
pub fn kept_due(job: Snapshot, load: Load) -> Int {
  own = job.allowances.get(load.member) else return 0
  kept = own.kept else return 0
  min(kept - (load.done - own.done), load.ready)
}

// Keeps their lag due, as far as these words go.
pub fn Allowance.keep_due(edit self, words: Int) {
  @kept = max(@kept else 0, min(words, @limit.target_now))
}

// The same allowance, stated as of now.
fn Allowance.advance(edit self, job: Snapshot, member: Str, done: Int) {
  if edit @hidden is some(hidden) and job.last_close() > job.clock.time_at(@set_at) {
    hidden.drop_part_day()
  }

  @limit = @limit_now(job, member, done)
  @kept = @kept.map(words => words - (done - @done))
  @set_at = max(@set_at, job.now)
  @done = done
}

// The job's allowances, restated so that a change to whose words are whose, to a capacity or to the
// calendar only counts from now.
pub fn carried_over(job: Snapshot, before: Snapshot) -> Allowances {
  var carried = Allowances()
  for member, was in before.allowances {
    var own = copy was
    own.advance(before, member, before.done_by(member) else continue)
    own.done = job.done_by(member) else continue
    own.kept = own.kept.map(words => min(words, passage.ready_words(job.works, member, :review)))
    carried[member] = own
  }

  carried
}

// After a replan nobody owes anything, but the time that they lost still doesn't count against
// them.
pub fn wiped(job: Snapshot) -> Allowances {
  var fresh = Allowances()
  for member, _ in job.allowances {
    done = job.done_by(member) else continue
    fresh[member] = Allowance(job, done)
  }

  fresh
}

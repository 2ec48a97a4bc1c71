// The most that a person can be called behind. The schedule doesn't know when words reached them
// or were first asked of them, so each change fixes a limit at the lag that they had. From then on
// it rises with their capacity, and falls with the words that they do.
part of allowance

// What someone owes at two times: at the last close, which is what's reported, and with the share
// of today that has passed. Its fields are spelled out because that's how they're saved.
pub data Standing { target: Int = 0, minimum: Int = 0, target_now: Int = 0, minimum_now: Int = 0 }

fn Standing.new(at_close: Owed, now: Owed) -> Standing {
  Standing {
    target: at_close.target,
    minimum: at_close.minimum,
    target_now: now.target,
    minimum_now: now.minimum,
  }
}

fn Standing.at_close(self) -> Owed { Owed { target: @target, minimum: @minimum } }

fn Standing.all(words: Int) -> Standing {
  Standing { target: words, minimum: words, target_now: words, minimum_now: words }
}

fn Standing.combine(self, other: Standing, f: fn(Int, Int) -> Int) -> Standing {
  Standing {
    target: f(@target, other.target),
    minimum: f(@minimum, other.minimum),
    target_now: f(@target_now, other.target_now),
    minimum_now: f(@minimum_now, other.minimum_now),
  }
}

// How far this person is below their target and their minimum, before blocked words are left out.
pub fn shortfall(job: Snapshot, load: Load, usual: Tempo) -> Owed {
  claim result.is_in_order()

  overdue = overdue_at_close(job, Account(job, load, usual), usual)
  own = job.allowances.get(load.member) else return overdue
  most = own.limit_now(job, load.member, load.done).at_close()
  target = min(overdue.target, max(most.target, 0))
  Owed { target, minimum: min(target, min(overdue.minimum, max(most.minimum, 0))) }
}

// Nobody has a lag until a working day has closed.
fn overdue_at_close(job: Snapshot, account: Account, usual: Tempo) -> Owed {
  claim result.is_in_order()

  if not job.has_had_close(usual) { return Owed {} }
  account.overdue_at(job, account.last_reckoning(job))
}

// The lag that this person would have with no limit, of the words that are ready for them.
fn due(job: Snapshot, load: Load, usual: Tempo) -> Standing {
  account = Account(job, load, usual)
  at_close = overdue_at_close(job, account, usual).at_most(load.ready)
  Standing(at_close, account.overdue_at(job, job.time_now()).at_most(load.ready))
}

fn Allowance.limit_now(self, job: Snapshot, member: Str, done: Int) -> Standing {
  since = job.clock.time_at(@set_at)
  var limit = @limit
  if job.last_close() > since {
    by_close = job.capacity_between(member, since, job.last_close())
    limit.target = @limit.target_now + by_close
    limit.minimum = @limit.minimum_now + by_close
  }

  by_now = job.capacity_between(member, since, job.time_now())
  limit.target_now += by_now
  limit.minimum_now += by_now
  limit.combine(Standing.all(done - @done), (a, b) => a - b)
}

// A person's allowance once it has been carried over, limited to the lag that they had `before`.
pub fn limited_to_lag(
  job: Snapshot,
  load: Load,
  before: Snapshot,
  was: Load,
  usual: Tempo,
) -> Allowance {
  had = due(before, was, usual)
  var own = job.allowances.get(load.member)
    else Allowance { set_at: job.now, done: load.done, limit: had }
  own.lower_to(had)
  own.limit_today(before, load.member)
  own.has_had_close = before.has_had_close(usual)
  own.make_up_hidden(before, was, usual)
  own
}

// Today can't have added more to a lag than there has been time to do.
pub fn Allowance.limit_today(edit self, job: Snapshot, member: Str) {
  today = job.capacity_between(member, job.last_close(), job.time_now())
  @limit.target_now = min(@limit.target_now, @limit.target + today)
  @limit.minimum_now = min(@limit.minimum_now, @limit.minimum + today)
}

pub fn Allowance.lower_to_ready(edit self, ready: Int) { @lower_to(Standing.all(ready)) }

// Lowers the limit to `most`. Someone who owes nothing keeps no credit, which could hide a later
// lag.
fn Allowance.lower_to(edit self, most: Standing) {
  @limit = @limit.combine(most, min)
  if most.target_now == 0 { @drop_credit() }
  if most.minimum_now == 0 { @limit = Standing { ..@limit, minimum: 0, minimum_now: 0 } }
}

pub fn Allowance.drop_credit(edit self) { @limit = @limit.combine(Standing {}, max) }

// Before more of a translation reaches this reviewer, limits their lag to the words that they had.
pub fn limit_to_ready(edit job: Snapshot, reviewer: Str) {
  done = job.done_by(reviewer) else panic("unfinished work has someone to do it")
  ready = Standing.all(passage.ready_words(job.works, reviewer, Stage.review))
  var own = copy job.allowances.get(reviewer) else Allowance { set_at: job.now, done, limit: ready }
  own.advance(job, reviewer, done)
  own.lower_to(ready)
  job.allowances[reviewer] = own
}

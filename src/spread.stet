// The ways to spread people's work over the days that are left, by giving them tempos of their own.
// Each takes the translators first, since a reviewer's tempo depends on theirs.
import ./adjust { Shift }
import ./allowance { Allowance }
import ./calendar { WorkTime }
import ./day_total
import ./load { Load }
import ./order
import ./pace { Tempo }
import ./snapshot { Snapshot }

// Spreads the work of just those whom the change has relieved of some.
pub fn where_relieved(edit job: Snapshot, shift: Shift) {
  (usual, can_spread) = (shift.usual, has_room(job, shift))
  for i, load in shift.loads {
    if not is_relieved(job, shift, i) { continue }

    var own = allowance.of(job, load.member)
    own.kept = none
    own.tempo = if job.has_days() { pace.roomier(job, own.tempo else usual, usual) } else { none }
    if can_spread { put_off(edit own, job, load, usual, job.time_now()) }
    job.allowances[load.member] = own
  }
}

// Spreads everyone's work, starting from the tempo that each has. In a job with days, that's eased
// to the thinnest that the whole team can share.
pub fn at_own_tempos(edit job: Snapshot, shift: Shift) {
  (usual, can_spread) = (shift.usual, has_room(job, shift))
  thinnest = if job.has_days() { pace.thinnest(job, shift.loads, usual, _ => 0) } else { none }
  for i, load in shift.loads {
    var own = allowance.of(job, load.member)
    own.kept = none
    if thinnest is some(tempo) {
      own.tempo = pace.roomier(job, own.tempo else usual, tempo)
    } else if is_relieved(job, shift, i) {
      own.tempo = none
    }

    if can_spread { put_off(edit own, job, load, usual, job.time_now()) }
    keep_lag_due(edit own, job, load, usual)
    job.allowances[load.member] = own
  }
}

// Spreads everyone's work, whatever tempos they had, and even if the job is late.
pub fn afresh(edit job: Snapshot, shift: Shift) {
  tempo = pace.thinnest(job, shift.loads, shift.usual, _ => 0)
  for load in shift.loads {
    start_over(edit job, load, shift.usual, tempo, job.time_now())
  }
}

// The same for what's left beyond each lag, so that one person's lag doesn't put off their
// colleagues' work.
pub fn beyond_lags(edit job: Snapshot, shift: Shift) {
  tempo = pace.thinnest(job, shift.loads, shift.usual, member => allowance.whole_lag(job, member))
  for i, load in shift.loads {
    // Otherwise even a later deadline could ask for more today.
    is_done_today = day_total.left_today(shift.before, shift.old_loads[i]) == 0
    from = if is_done_today { job.next_close() } else { job.time_now() }
    start_over(edit job, load, shift.usual, tempo, from)
  }
}

// At the start or a replan of a job with days, gives everyone a limit and a tempo of their own.
pub fn with_no_lags(edit job: Snapshot, loads: [Load], usual: Tempo) {
  tempo = pace.thinnest(job, loads, usual, _ => 0)
  for load in loads {
    var own = Allowance(job, load.done, tempo)
    put_off(edit own, job, load, usual, job.time_now())
    job.allowances[load.member] = own
  }
}

// If the whole team's work has been spread more thinly than the job's own tempo would, so is a new
// person's. Otherwise their reviewer would be asked for words long before they were.
pub fn for_newcomers(edit job: Snapshot) {
  usual = job.tempo else return
  tempos = job.allowances.map((_, own) => own.tempo else usual)
  tempo = tempos.max_by(each => each.stretch(job.time_left())) else return
  if tempo.stretch(job.time_left()) >= usual.stretch(job.time_left()) { return }
  for member in job.seats.keys().filter(id => not job.allowances.has(id)) {
    done = job.done_by(member) else continue
    job.allowances[member] = Allowance(job, done, tempo)
  }
}

// Whether to spread the work at all. The job's own tempo knows nothing of days, so with those it
// could ask for too much even in a late job.
fn has_room(job: Snapshot, shift: Shift) -> Bool {
  job.has_days() or order.nearly_fits(job, shift.plans.length())
}

// Whether someone with a tempo of their own now has less due at the job's. Work that's taken away
// first goes to restoring that.
fn is_relieved(job: Snapshot, shift: Shift, index: Int) -> Bool {
  (load, was, usual) = (shift.loads[index], shift.old_loads[index], shift.usual)
  job.allowances.get(load.member)?.tempo is not none
    and load.due_in_order(job.time_now(), usual) < was.due_in_order(shift.before.time_now(), usual)
}

fn start_over(edit job: Snapshot, load: Load, usual: Tempo, tempo: Tempo, from: WorkTime) {
  var own = allowance.of(job, load.member)
  own.kept = none
  own.tempo = tempo
  put_off(edit own, job, load, usual, from)
  keep_lag_due(edit own, job, load, usual)
  job.allowances[load.member] = own
}

// Puts off all that's due from this person but their own lag, over the time after `from`.
fn put_off(edit own: Allowance, job: Snapshot, load: Load, usual: Tempo, from: WorkTime) {
  own.drop_credit()

  // A reviewer isn't asked to get ahead of their translators.
  current = own.tempo else usual
  awaited = job.works.filter(work => {
    work.passage.reviewer == load.member and work.passage.work_left(:translation) > 0
  })

  tempos = [current] + awaited.map(work => allowance.tempo_for(job, work.passage.translator, usual))
  latest = tempos.max_by(tempo => tempo.stretch(job.time_left())) else panic("it has their own")
  eased = latest.put_back(job, load, own.limit.target_now, from)
  if eased.stretch(job.time_left()) > current.stretch(job.time_left()) { own.tempo = eased }
}

// Brings their tempo forward if it no longer asks for their own lag.
fn keep_lag_due(edit own: Allowance, job: Snapshot, load: Load, usual: Tempo) {
  own.tempo = (own.tempo else usual).brought_forward(job, load, own.limit.target_now)
}

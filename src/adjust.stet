// How a job's plan follows a change to the job.
import ./allowance { Allowance, Standing }
import ./order
import ./pace { Load, Plans, Tempo }
import ./snapshot { Snapshot }
import ./supply

// `new_text` is a revision or a new passage, and `handover` gives a passage to someone else.
// `terms` is a change that brings nobody any words: to the calendar, the deadline or a seat, or a
// deletion. `days` sets or clears someone's days.
pub type Change = question(Text) | answer(Text) | new_text | handover | terms | days

fn Change.is_from_client(self) -> Bool { self is :answer(_) | :new_text }

// `job` is the job just after the change.
pub fn follow(edit job: Snapshot, before: Snapshot, change: Change) {
  job.allowances = allowance.carried_over(job, before)
  if change is :terms and not job.has_days() and job.allowances.all((_, own) => own.tempo is none) {
    return
  }

  old_plans = Plans(before)
  if change is :question(_) | :answer(_) { job.fallback = order.shortest(before, old_plans) }
  plans = plan_after(edit job, change)
  usual = job.tempo else return
  is_refitted = change.is_from_client() or change is :days
  if is_refitted {
    for _, edit own in job.allowances { own.skips_blocked = false }
  }

  loads = translators_first(job, plans)

  // The job's own tempo knows nothing of days, so even in a late job it could ask for too much.
  has_days = job.has_days() or change is :days
  can_spread = has_days or order.fits(job, plans.length())
  base = if has_days and is_refitted { pace.tempo_with_days(job, loads, usual) } else { usual }

  old_loads = Map.of(pace.loads(before, old_plans), load => (load.member, load))
  for load in loads {
    was = old_loads.get(load.member) else continue
    var own = allowance.held_at(job, load, before, was, usual)

    // Time that's given, or work that's taken away, first goes to restoring the job's own tempo.
    is_relieved = own.tempo is not none
      and (load.due_in_order(job.time_now(), usual) < was.due_in_order(before.time_now(), usual)
        or (has_days and job.time_left() > before.time_left()))
    match change {
      :question(id) => own.hide(job, load, usual, id)
      :answer(id) => own.bring_back(job, load, was, id)
      :terms => if not is_relieved and not is_spared(job, load) { continue }
      :days => own.limit_today(job, load.member)
      :new_text | :handover => own.lower_to_ready(load.ready)
    }

    if is_relieved or is_refitted {
      own.kept = none
      if change is :days {
        own.tempo = base
      } else if has_days {
        own.tempo = pace.roomier(job, own.tempo else usual, base)
      } else if is_relieved {
        own.tempo = none
      }

      if can_spread { spread(edit own, job, load, usual) }
    }

    if is_refitted {
      own.tempo = load.tempo_that_keeps(own.limit.target_now, own.tempo else usual, job)
    }

    if change is not :handover | :terms { own.keep_hidden(job, load, usual) }
    job.allowances[load.member] = own
  }

  if has_days and change is not :question(_) {
    supply.hold_reviewers_back(edit job, plans, loads, usual)
  }
}

fn plan_after(edit job: Snapshot, change: Change) -> Plans {
  if not change.is_from_client() and change is not :days { return Plans(job) }
  if change is :answer(_) or job.has_other_order() { order.choose(edit job) }
  has_days = job.has_days() or change is :days
  if has_days { order.plan_around_days(edit job) } else { order.plan_to_fit(edit job) }
}

// A reviewer's tempo depends on their translators'.
fn translators_first(job: Snapshot, plans: Plans) -> List<Load> {
  pace.loads(job, plans).sorted_by(each => each.stage is :review)
}

// Whether new terms have to leave this person's lag no larger. Either it's their day off, or the
// terms have just given someone's days an effect, as dropping a holiday can.
fn is_spared(job: Snapshot, load: Load) -> Bool {
  is_off = not load.can_work(job.last_close(), job.last_close() + job.clock.day_length)
  is_off or (job.has_days() and not job.allowances.has(load.member))
}

// Puts off all that's due from this person but their own lag, over the days that are left.
fn spread(edit own: Allowance, job: Snapshot, load: Load, usual: Tempo) {
  own.drop_credit()

  // A reviewer isn't asked to get ahead of their translators.
  current = own.tempo else usual
  awaited = job.works.filter(work => {
    work.passage.reviewer == load.member and work.passage.work_left(:translation) > 0
  })

  tempos = [current] + awaited.map(work => allowance.tempo_for(job, work.passage.translator, usual))
  latest = tempos.max_by(tempo => tempo.stretch(job.time_left())) else panic("it has their own")
  eased = load.tempo_that_asks(own.limit.target_now, latest, job)
  if eased.stretch(job.time_left()) > current.stretch(job.time_left()) { own.tempo = eased }
}

// Spreads the work that's left over the time that's left.
pub fn replan(edit job: Snapshot) {
  order.settle(edit job)
  usual = Tempo(job)
  job.tempo = usual
  job.allowances = allowance.wiped(job)
  if not job.has_days() { return }

  // With days, everyone has a limit and a tempo of their own.
  plans = Plans(job)
  loads = translators_first(job, plans)
  tempo = pace.tempo_with_days(job, loads, usual)
  for load in loads {
    var own = Allowance { set_at: job.now, done: load.done, limit: Standing {}, tempo }
    spread(edit own, job, load, usual)
    job.allowances[load.member] = own
  }

  supply.hold_reviewers_back(edit job, plans, loads, usual)
}

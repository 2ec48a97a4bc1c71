// How a job's plan follows a change to the job.
import ./allowance { Allowance }
import ./calendar { WorkTime }
import ./day_total
import ./load { Load }
import ./order
import ./pace { Tempo }
import ./passage { Stage, Work }
import ./planning { Plans }
import ./snapshot { Snapshot }
import ./supply

// `new_text` is a revision or a new passage, and `handover` gives a passage to someone else.
// `terms` changes the deadline, the holidays or someone's `daily_words`, and `days` sets or clears
// their days. `seat` is a new person or role, which moves no work.
pub type Change =
  | question(Text)
  | answer(Text)
  | new_text
  | deletion
  | handover
  | terms
  | days
  | seat

// Whether the work is spread over the days left after it.
fn Change.is_refitted(self) -> Bool { self is not :question(_) | :handover | :seat }

// Whether that's done afresh, whatever tempos people had.
fn Change.resets_tempos(self) -> Bool { self is :deletion | :terms | :days }

// `job` is the job just after the change.
pub fn follow(edit job: Snapshot, before: Snapshot, change: Change) {
  job.allowances = allowance.carried_over(job, before)
  if change is :seat {
    job.day_totals.retain((id, _) => job.seats.get(id)?.role == before.seats.get(id)?.role)
    return welcome(edit job)
  }

  job.day_totals.clear()  // Each lag is about to be limited, and today's words may change.
  old_plans = Plans(before)
  if change is :question(_) | :answer(_) { job.fallback = order.fallback_for(before, old_plans) }
  plans = plan_after(edit job, change)
  usual = job.tempo else return
  if change.is_refitted() {
    for _, edit own in job.allowances { own.skips_blocked = false }
  }

  loads = translators_first(job, plans)
  by_member = Map.of(load.of_team(before, old_plans), load => (load.member, load))
  old_loads = loads.map(load => by_member.get(load.member) else panic("only a seat adds a person"))
  for i, load in loads {
    limit_lag(edit job, load, before, old_loads[i], usual, change)
  }

  // The job's own tempo knows nothing of days or new terms, so even in a late job it could ask for
  // too much.
  is_outdated = job.has_days() or change.resets_tempos()
  can_spread = is_outdated or order.nearly_fits(job, plans.length())
  base = if is_outdated { base_tempo(job, loads, usual, change) } else { usual }
  had_reviewer_waiting = job.allowances.any((_, own) => (own.kept else 0) > 0)
  for i, load in loads {
    was = old_loads[i]
    var own = copy job.allowances.get(load.member) else panic("each lag has a limit")

    // Work that's taken away first goes to restoring the job's own tempo.
    is_relieved = own.tempo is not none
      and load.due_in_order(job.time_now(), usual) < was.due_in_order(before.time_now(), usual)
    if is_relieved or change.is_refitted() {
      own.kept = none
      if change.resets_tempos() {
        own.tempo = base
      } else if is_outdated {
        own.tempo = pace.roomier(job, own.tempo else usual, base)
      } else if is_relieved {
        own.tempo = none
      }

      // Otherwise even a later deadline could ask for more today.
      is_done_today = change is :terms | :deletion and day_total.left_today(before, was) == 0
      from = if is_done_today { job.next_close() } else { job.time_now() }
      if can_spread { spread(edit own, job, load, usual, from) }
    }

    if change.is_refitted() {
      own.tempo = (own.tempo else usual).brought_forward(job, load, own.limit.target_now)
    }

    if change is not :handover { own.keep_hidden(job, load, usual) }
    job.allowances[load.member] = own
  }

  if (is_outdated or had_reviewer_waiting) and change is not :question(_) {
    supply.slow_reviewers(edit job, plans, loads, usual)
  }
}

fn plan_after(edit job: Snapshot, change: Change) -> Plans {
  if not change.is_refitted() { return Plans(job) }
  if change is :answer(_) | :terms | :deletion or job.has_other_order() {
    order.prefer_entered(edit job)
  }

  has_days = job.has_days() or change is :days
  if has_days { order.reorder_around_days(edit job) } else { order.reorder_if_late(edit job) }
}

// Limits this person's lag to what the change leaves of it.
fn limit_lag(
  edit job: Snapshot,
  load: Load,
  before: Snapshot,
  was: Load,
  usual: Tempo,
  change: Change,
) {
  var own = allowance.limited_to_lag(job, load, before, was, usual)
  match change {
    :question(id) => own.hide(job, load, usual, id)
    :answer(id) => own.bring_back(job, load, was, id)
    :terms | :days | :seat => own.limit_today(job, load.member)
    :new_text | :handover => own.lower_to_ready(load.ready)
    :deletion => {
      // The job's own tempo comes back, and the lag is then no more than what's left would give.
      own.tempo = pace.roomier(job, own.tempo else usual, usual)
      job.allowances[load.member] = own
      own = allowance.limited_to_lag(job, load, job, load, usual)
    }
  }

  job.allowances[load.member] = own
}

// The tempo that people's own are fitted from. New terms spread what's left beyond each lag, so
// that one person's lag doesn't put off their colleagues' work.
fn base_tempo(job: Snapshot, loads: [Load], usual: Tempo, change: Change) -> Tempo {
  if not change.is_refitted() { return usual }
  pace.thinnest(job, loads, usual, member => {
    if change is :terms | :deletion { allowance.whole_lag(job, member) } else { 0 }
  })
}

// If the whole team's work has been spread more thinly than the job's own tempo would, so is a new
// person's. Otherwise their reviewer would be asked for words long before they were.
fn welcome(edit job: Snapshot) {
  usual = job.tempo else return
  tempos = job.allowances.map((_, own) => own.tempo else usual)
  tempo = tempos.max_by(each => each.stretch(job.time_left())) else return
  if tempo.stretch(job.time_left()) >= usual.stretch(job.time_left()) { return }
  for member in job.seats.keys().filter(id => not job.allowances.has(id)) {
    done = job.done_by(member) else continue
    job.allowances[member] = Allowance(job, done, tempo)
  }
}

// A reviewer's tempo depends on their translators'.
fn translators_first(job: Snapshot, plans: Plans) -> List<Load> {
  load.of_team(job, plans).sorted_by(each => each.stage is :review)
}

// Puts off all that's due from this person but their own lag, over the time after `from`.
fn spread(edit own: Allowance, job: Snapshot, load: Load, usual: Tempo, from: WorkTime) {
  own.drop_credit()

  // A reviewer isn't asked to get ahead of their translators.
  current = own.tempo else usual
  awaited = job.works.filter(work => {
    work.passage.reviewer == load.member and work.passage.work_left(:translation) > 0
  })

  tempos = [current] + awaited.map(work => allowance.tempo_for(job, work.passage.translator, usual))
  latest = tempos.max_by(tempo => tempo.stretch(job.time_left())) else panic("it has their own")
  eased = latest.put_back(job, load, own.limit.target_now, from)
  if eased.stretch(job.time_left()) > current.stretch(job.time_left()) { own.tempo = eased }
}

// Call this before a passage's running total for a stage is set to `words`.
pub fn prepare_report(edit job: Snapshot, work: Work, stage: Stage, words: Int) {
  usual = job.tempo else return
  text = work.passage
  if words < text.words_done(stage) {
    day_total.release_colleagues(edit job, text.person(stage))
  } else if words > text.words_done(stage) {
    // Fixing a total schedules the whole job, and words in their turn can't call for a lower one.
    member = text.person(stage)
    if day_total.fixed_today(job, member) is none or not order.is_in_turn(job, work, stage) {
      day_total.fix(edit job, member, usual)
    }

    if stage is :translation { allowance.limit_to_ready(edit job, text.reviewer) }
  }
}

// Spreads the work that's left over the time that's left.
pub fn replan(edit job: Snapshot) {
  order.reorder_afresh(edit job)
  usual = Tempo(job)
  job.tempo = usual
  job.allowances = allowance.wiped(job)
  job.day_totals.clear()
  if not job.has_days() { return }

  // With days, everyone has a limit and a tempo of their own.
  plans = Plans(job)
  loads = translators_first(job, plans)
  tempo = pace.thinnest(job, loads, usual, _ => 0)
  for load in loads {
    var own = Allowance(job, load.done, tempo)
    spread(edit own, job, load, usual, job.time_now())
    job.allowances[load.member] = own
  }

  supply.slow_reviewers(edit job, plans, loads, usual)
}

// How a job's plan follows a change to the job. Each kind of change has a function that lists its
// steps. They see to the order of passages, then limit each lag, and then spread the work.
import ./allowance
import ./day_total
import ./load { Load }
import ./order
import ./pace { Tempo }
import ./passage { Stage, Work }
import ./planning { Plans }
import ./snapshot { Snapshot }
import ./spread
import ./supply

pub type Change =
  | question(Text)
  | answer(Text)
  | new_text  // A revision or a new passage.
  | deletion
  | new_translator  // A passage is handed over. It may have a new reviewer as well.
  | new_reviewer
  | translator_capacity  // A translator's `daily_words`.
  | terms                // The deadline, the holidays or a reviewer's `daily_words`.
  | days                 // Someone's days are set or cleared.
  | seat                 // A new person or role, which moves no work.

// `job` is the job just after the change.
pub fn follow(edit job: Snapshot, before: Snapshot, change: Change) {
  job.allowances = allowance.carried_over(job, before)
  match change {
    :question(id) => after_question(edit job, Past(before), id)
    :answer(id) => after_answer(edit job, Past(before), id)
    :new_text => after_new_text(edit job, Past(before))
    :deletion => after_deletion(edit job, Past(before))
    :new_translator => {
      order.reorder_afresh(edit job)
      after_handover(edit job, Past(before))
    }
    :new_reviewer => after_handover(edit job, Past(before))
    :translator_capacity => {
      order.reorder_afresh(edit job)
      after_new_terms(edit job, Past(before))
    }
    :terms => after_new_terms(edit job, Past(before))
    :days => after_new_days(edit job, Past(before))
    :seat => after_new_seat(edit job, before)
  }
}

fn after_question(edit job: Snapshot, past: Past, id: Str) {
  job.fallback = order.fallback_for(past.job, past.plans)
  shift = compare(job, Plans(job), past) else return
  limit_lags(edit job, shift, :hide(id))
  spread.where_relieved(edit job, shift)
  keep_hidden_lags(edit job, shift)
}

fn after_answer(edit job: Snapshot, past: Past, id: Str) {
  job.fallback = order.fallback_for(past.job, past.plans)
  order.prefer_entered(edit job)
  shift = refit(edit job, past) else return
  limit_lags(edit job, shift, :bring_back(id))
  spread.at_own_tempos(edit job, shift)
  keep_hidden_lags(edit job, shift)
  slow_reviewers_if_needed(edit job, shift)
}

fn after_new_text(edit job: Snapshot, past: Past) {
  if job.has_other_order() { order.prefer_entered(edit job) }
  shift = refit(edit job, past) else return
  limit_lags(edit job, shift, :lower_to_ready)
  spread.at_own_tempos(edit job, shift)
  keep_hidden_lags(edit job, shift)
  slow_reviewers_if_needed(edit job, shift)
}

fn after_deletion(edit job: Snapshot, past: Past) {
  order.prefer_entered(edit job)
  shift = refit(edit job, past) else return
  limit_lags(edit job, shift, :lower_to_work_left)
  spread.beyond_lags(edit job, shift)
  keep_hidden_lags(edit job, shift)
  supply.slow_reviewers(edit job, shift.plans, shift.loads, shift.usual)
}

fn after_handover(edit job: Snapshot, past: Past) {
  shift = compare(job, Plans(job), past) else return
  limit_lags(edit job, shift, :lower_to_ready)
  spread.where_relieved(edit job, shift)
  slow_reviewers_if_needed(edit job, shift)
}

fn after_new_terms(edit job: Snapshot, past: Past) {
  order.prefer_entered(edit job)
  shift = refit(edit job, past) else return
  limit_lags(edit job, shift, :limit_today)
  spread.beyond_lags(edit job, shift)
  keep_hidden_lags(edit job, shift)
  supply.slow_reviewers(edit job, shift.plans, shift.loads, shift.usual)
}

fn after_new_days(edit job: Snapshot, past: Past) {
  if job.has_other_order() { order.prefer_entered(edit job) }
  shift = refit(edit job, past, has_new_days: true) else return
  limit_lags(edit job, shift, :limit_today)
  spread.afresh(edit job, shift)
  keep_hidden_lags(edit job, shift)
  supply.slow_reviewers(edit job, shift.plans, shift.loads, shift.usual)
}

fn after_new_seat(edit job: Snapshot, before: Snapshot) {
  job.day_totals.retain((id, _) => job.seats.get(id)?.role == before.seats.get(id)?.role)
  spread.for_newcomers(edit job)
}

// Starts the job, or spreads the work that's left over the time that's left.
pub fn replan(edit job: Snapshot) {
  order.reorder_afresh(edit job)
  usual = Tempo(job)
  job.tempo = usual
  job.allowances = allowance.wiped(job)
  job.day_totals.clear()
  if not job.has_days() { return }

  plans = Plans(job)
  loads = translators_first(job, plans)
  spread.with_no_lags(edit job, loads, usual)
  supply.slow_reviewers(edit job, plans, loads, usual)
}

// Call this before a passage's running total for a stage is set to `words`.
pub fn prepare_report(edit job: Snapshot, work: Work, stage: Stage, words: Int) {
  usual = job.tempo else return
  text = work.passage
  if words < text.words_done(stage) {
    day_total.release_colleagues(edit job, text.person(stage))
  } else if words > text.words_done(stage) {
    // Fixing a total schedules the whole job, and words in their turn can't call for a lower one.
    member = text.person(stage)
    if day_total.fixed_today(job, member) is none or not order.is_in_turn(job, work, stage) {
      day_total.fix(edit job, member, usual)
    }

    if stage is :translation { allowance.limit_to_ready(edit job, text.reviewer) }
  }
}

// The job just before a change.
data Past { job: read Snapshot, plans: Plans }

fn Past.new(job: Snapshot) -> Past { Past { job, plans: Plans(job) } }

// How a change has shifted a started job's work. `usual` is the job's own tempo, and `old_loads`
// has the same people as `loads`, in the same order.
pub data Shift {
  before: read Snapshot,
  plans: Plans,
  usual: Tempo,
  loads: List<Load>,
  old_loads: List<Load>,
  had_reviewer_waiting: Bool,
}

// It's none until the job has started, since nobody has a lag or a tempo before that.
fn compare(job: Snapshot, take plans: Plans, past: Past) -> Shift? {
  from past

  usual = try job.tempo
  loads = translators_first(job, plans)
  by_member = Map.of(load.of_team(past.job, past.plans), load => (load.member, load))
  old_loads = loads.map(load => by_member.get(load.member) else panic("only a seat adds a person"))
  had_reviewer_waiting = job.allowances.any((_, own) => (own.kept else 0) > 0)
  Shift { before: past.job, plans, usual, loads, old_loads, had_reviewer_waiting }
}

// The same for a change that spreads everyone's work, which first needs an order that fits.
// `has_new_days` covers a job whose last days have just been cleared.
fn refit(edit job: Snapshot, past: Past, has_new_days: Bool = false) -> Shift? {
  from past

  plans = if job.has_days() or has_new_days {
    order.reorder_around_days(edit job)
  } else {
    order.reorder_if_late(edit job)
  }

  // Slowing the reviewers decides this again.
  for _, edit own in job.allowances { own.skips_blocked = false }
  compare(job, plans, past)
}

// A reviewer's tempo depends on their translators'.
fn translators_first(job: Snapshot, plans: Plans) -> List<Load> {
  load.of_team(job, plans).sorted_by(each => each.stage is :review)
}

// What else happens to a lag, once it has been limited to what it was before the change.
type LagStep = hide(Text) | bring_back(Text) | limit_today | lower_to_ready | lower_to_work_left

fn limit_lags(edit job: Snapshot, shift: Shift, step: LagStep) {
  job.day_totals.clear()  // The limits take their place, and today's words may change.
  usual = shift.usual
  for i, load in shift.loads {
    was = shift.old_loads[i]
    var own = allowance.limited_to_lag(job, load, shift.before, was, usual)
    match step {
      :hide(question) => own.hide(job, load, usual, question)
      :bring_back(question) => own.bring_back(job, load, was, question)
      :limit_today => own.limit_today(job, load.member)
      :lower_to_ready => own.lower_to_ready(load.ready)
      :lower_to_work_left => {
        // The job's own tempo comes back, and the lag is then no more than what's left would give.
        own.tempo = pace.roomier(job, own.tempo else usual, usual)
        job.allowances[load.member] = own
        own = allowance.limited_to_lag(job, load, job, load, usual)
      }
    }

    job.allowances[load.member] = own
  }
}

fn keep_hidden_lags(edit job: Snapshot, shift: Shift) {
  for load in shift.loads {
    var own = allowance.of(job, load.member)
    own.keep_hidden(job, load, shift.usual)
    job.allowances[load.member] = own
  }
}

// Otherwise reviewers share their translators' tempos, which is enough.
fn slow_reviewers_if_needed(edit job: Snapshot, shift: Shift) {
  if job.has_days() or shift.had_reviewer_waiting {
    supply.slow_reviewers(edit job, shift.plans, shift.loads, shift.usual)
  }
}

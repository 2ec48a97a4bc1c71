// The steps that changes to a job share.
import server/private_rows { Private }
import server/saved_state { Tx }
import ./access { Action, Viewer }
import ./adjust { Change }
import ./calendar { WorkClock }
import ./order { Order, Places }
import ./passage { Passage, Stage, Work }
import ./snapshot { Snapshot }
import ./state { opened, stall_shows_in_works, State }

// Checks the caller's role, and counts the client's silence up to now. That has to come before any
// edit, since nothing else records how the passages and the calendar stood in the meantime.
pub fn begin(edit state: State, tx: Tx, job_id: Str, action: Action) -> Viewer {
  spec reader = private_rows.read_as(job_id)
  claim if succeeds {
    result.job_id() == job_id
      and state.jobs.differs_only_at(old state.jobs, job_id)
      and opened((old state.jobs).row(job_id), job_id) is some(was)
      and opened(state.jobs.row(job_id), job_id) is some(counted)
      and if was.baseline is some(agreed) {
        counted.baseline is some(kept)
          and kept.keeps(agreed)
          and (old state).counts_to(reader, tx.now, kept.silence)
      } else {
        counted.baseline is none
      }
  }

  viewer = access.writer_for(state, tx, job_id, action)
  var job = viewer.job(state)
  if edit job.baseline is some(baseline) {
    works = viewer.works(state)
    proof stall_shows_in_works(state, reader, works)
    baseline.silence.count_to(tx.now, works, WorkClock(job.calendar))
    state.save_job(job_id, job)
  }

  viewer
}

// Keeps what was translated in a passage that's being revised or deleted in the job's extension.
pub fn discard(edit state: State, viewer: Viewer, text: Passage) {
  var job = viewer.job(state)
  if edit job.baseline is some(baseline) {
    baseline.discarded_words += text.work_translated()
    state.save_job(viewer.job_id(), job)
  }
}

// Adjusts the job's plan to the edit that has been made since the state was as it is in `before`.
pub fn follow(edit state: State, viewer: Viewer, before: State, now: Moment, change: Change) {
  if viewer.job(state).tempo is none {
    // Until the start only the order can change, so most edits needn't load the job.
    match change {
      :question(_) | :answer(_) => {}
      :new_translator | :translator_capacity => {
        _ = adjust_plan(edit state, viewer, now, job => order.reorder_afresh(edit job))
        return
      }
      :new_text | :deletion | :new_reviewer | :terms | :days | :seat => return
    }
  }

  was = viewer.snapshot(before, now)
  _ = adjust_plan(edit state, viewer, now, job => adjust.follow(edit job, was, change))
}

// Sets the job's tempo from the work and the time that are left, and wipes every lag.
pub fn replan(edit state: State, viewer: Viewer, now: Moment) {
  var row = viewer.job(state)
  row.tempo = adjust_plan(edit state, viewer, now, job => adjust.replan(edit job)).tempo
  state.save_job(viewer.job_id(), row)
}

// Call this before a passage's running total for a stage is saved as `words`.
pub fn prepare_report(
  edit state: State,
  viewer: Viewer,
  now: Moment,
  was: Work,
  stage: Stage,
  words: Int,
) {
  if viewer.job(state).tempo is none { return }
  _ = adjust_plan(
    edit state,
    viewer,
    now,
    job => adjust.prepare_report(edit job, was, stage, words),
  )
}

// Adjusts the job's plan as it stands now, and saves the parts of it that have their own tables.
fn adjust_plan(
  edit state: State,
  viewer: Viewer,
  now: Moment,
  alter: fn(edit Snapshot),
) -> Snapshot {
  var job = viewer.snapshot(state, now)
  (head_starts, fixed_order, allowances) = (job.head_starts, job.fixed_order, job.allowances)
  (settled_at, fallback, day_totals) = (job.settled_at, job.fallback, job.day_totals)
  alter(edit job)

  id = viewer.job_id()
  if job.head_starts != head_starts { state.head_starts.put(id, Private(id, job.head_starts)) }
  if job.fixed_order != fixed_order { state.places.put(id, order_row(id, job.fixed_order)) }
  if job.fallback != fallback { state.fallbacks.put(id, order_row(id, job.fallback)) }
  if job.allowances != allowances { state.allowances.put(id, Private(id, job.allowances)) }
  if job.day_totals != day_totals { state.day_totals.put(id, Private(id, job.day_totals)) }
  if job.settled_at != settled_at { state.settled_at.put(id, Private(id, now)) }
  job
}

fn order_row(job_id: Str, saved: Order?) -> Private<Places> { Private(job_id, saved else Places()) }

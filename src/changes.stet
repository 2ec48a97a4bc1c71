// The first step of every change to a job.
import server/private_rows { Private }
import server/saved_state { Tx }
import ./access { Action, Viewer }
import ./calendar { WorkClock }
import ./state { State }

// Checks the caller's role, and counts the client's silence up to now. That has to come before any
// edit, since nothing else records how the passages and the calendar stood in the meantime.
pub fn begin(edit state: State, tx: Tx, job_id: Str, action: Action) -> Viewer {
  viewer = access.writer_for(state, tx, job_id, action)
  var job = viewer.job(state)
  if edit job.baseline is some(baseline) {
    baseline.silence.count_to(tx.now, viewer.works(state), WorkClock(job.calendar))
    state.jobs.put(job_id, Private(job_id, job))
  }

  viewer
}

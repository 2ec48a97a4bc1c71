// How a job's plan follows a change to the job.
import ./order
import ./pace { Plans, Tempo }
import ./snapshot { Snapshot }

// `job` is the job just after the answer.
pub fn to_answer(edit job: Snapshot, before: Snapshot) {
  job.places = order.kept_for_answer(before, Plans(before))
  _ = order.plan_to_fit(edit job)
}

// Spreads the work that's left over the time that's left.
pub fn replan(edit job: Snapshot) {
  order.settle(edit job)
  job.tempo = Tempo(job)
}

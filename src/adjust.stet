// How a job's plan follows a change to the job.
import ./allowance
import ./order
import ./pace { Plans, Tempo }
import ./snapshot { Snapshot }

// `new_text` is a revision or a new passage, and `handover` gives a passage to someone else.
// `terms` is a change that brings nobody any words: to the calendar, the deadline or a seat, or a
// deletion.
pub type Change = question(Text) | answer(Text) | new_text | handover | terms

fn Change.is_from_client(self) -> Bool { self is :answer(_) | :new_text }

// `job` is the job just after the change.
pub fn follow(edit job: Snapshot, before: Snapshot, change: Change) {
  job.allowances = allowance.carried_over(job, before)
  if change is :terms { return }

  old_plans = Plans(before)
  if change is :answer(_) { job.places = order.kept_for_answer(before, old_plans) }
  plans = if change.is_from_client() { order.plan_to_fit(edit job) } else { Plans(job) }
  usual = job.tempo else return

  old_loads = Map.of(pace.loads(before, old_plans), load => (load.member, load))
  for load in pace.loads(job, plans) {
    was = old_loads.get(load.member) else continue
    var own = allowance.held_at(job, load, before, was, usual)
    match change {
      :question(id) => if not own.hide(job, load, usual, id) { continue }
      :answer(id) => own.bring_back(job, load, was, id)
      :new_text | :handover | :terms => {}
    }

    if change.is_from_client() {
      own.tempo = load.tempo_that_keeps(own.limit.target_now, own.tempo else usual, job)
    }

    if change is not :handover | :terms { own.keep_hidden(job, load, usual) }
    job.allowances[load.member] = own
  }
}

// Spreads the work that's left over the time that's left.
pub fn replan(edit job: Snapshot) {
  order.settle(edit job)
  job.tempo = Tempo(job)
  job.allowances = allowance.wiped(job)
}

// What a change to a job does to its report and its checkpoints, in drawn jobs.
import random { Rng }
import ./report { Report }
import ./samples { answer, ask, leave_spare_days, shared_job, who_is_behind, work_a_day }
import ./snapshot { Snapshot }

fn ask_about_some(edit job: Snapshot, edit rng: Rng) {
  about = List.filled_by(1 + rng.below(4), _ => rng.below(job.works.size))
  ask(edit job, "{rng.below(1_000_000_000)}", about)
}

fn earliest_finish(job: Snapshot) -> Moment { Report(job).earliest_finish else job.now }

test "no answer makes a job finish later, and its checkpoints then meet the deadline" {
  seed = each(0..400)
  var job = shared_job(seed), rng = random.new(-seed)
  for _ in 0..3 { ask_about_some(edit job, edit rng) }
  leave_spare_days(edit job, 0)
  while not job.open_questions.is_empty() {
    if rng.below(3) == 0 { work_a_day(edit job) }
    if rng.below(3) == 0 { ask_about_some(edit job, edit rng) }
    (was_late, finish) = (Report(job).status is :late, earliest_finish(job))
    answer(edit job, rng.below(job.open_questions.size))
    expect earliest_finish(job) <= finish
    expect was_late or Report(job).status is not :late
  }

  if Report(job).status is :late { return }
  while job.time_left() > 0 {
    work_a_day(edit job)
    expect who_is_behind(job) == []
  }

  expect Report(job).status == :done
}

import ./checkpoints
import ./passage { SomeWords, Stage }
import ./samples { march_at, started_job }

fn who_is_behind(job: Snapshot) -> List<(Text, Int, Int)> {
  Report(job).behind.map(it => (it.id, it.below_target, it.below_minimum))
}

test "an idle job is at risk days before it's late" {
  var job = started_job(5, [1_000, 1_000])
  expect Report(job).earliest_finish == march_at(3, 13)
  job.now = march_at(1, 16)
  expect Report(job).status == :on_track
  job.now = march_at(1, 17)
  expect who_is_behind(job) == [("tom", 500, 0)]

  job.now = march_at(3, 13)
  expect Report(job).status == :at_risk
  job.now += 1ms
  expect Report(job).status == :late
  job.now = march_at(4, 9)
  expect who_is_behind(job) == [("tom", 1_500, 500)]
}

test "a reviewer is only behind on words that have reached them, and aren't blocked" {
  var job = started_job(5, [1_000, 1_000])
  job.now = march_at(5, 9)
  job.works[0].record(:translation, 1, 300)
  expect who_is_behind(job) == [("tom", 1_700, 1_200), ("rae", 300, 0)]
  job.works[0].is_held = true
  expect who_is_behind(job) == [("tom", 1_000, 1_000)]
  job.works[1].is_held = true
  expect who_is_behind(job) == [] and Report(job).is_stalled
}

test "an impossible deadline is late at once, and nobody is blamed before a checkpoint" {
  job = started_job(1, [5_000])
  expect Report(job).status == :late and who_is_behind(job) == []
}

test "a job that would outlast the calendar is late, with no finish" {
  job = started_job(1, List.filled(3_000, SomeWords(1_000_000)))
  expect Report(job).status == :late and Report(job).earliest_finish is none
}

// Does this many more words of a stage, taking the passages in order.
fn work_through(edit job: Snapshot, stage: Stage, words: Int) {
  var left = words
  for edit work in job.works {
    share = min(left, work.passage.work_left(stage))
    work.record(stage, 1, work.passage.words_done(stage) + share)
    left -= share
  }
}

type PassageSize = Int where 1 <= it <= 1_500

test "a team that does each day's words is never behind, and ends on time" (
  sizes: List<PassageSize>,
) {
  var job = started_job(31, sizes.first_items(10).map(size => SomeWords(size)))
  for checkpoint in checkpoints.upcoming(job, none, 99) {
    work_through(edit job, :translation, checkpoint.people[0].words)
    work_through(edit job, :review, checkpoint.people[1].words)
    job.now = march_at(checkpoint.date.day, 17)
    expect Report(job).status is :on_track | :done
  }

  expect Report(job).status == :done
}

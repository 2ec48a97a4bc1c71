// The report on a job: where its words stand, and what extension it has earned.
import json { Json }
import time { Date }
import ./extension { Baseline }
import ./passage { Tally }
import ./snapshot { Snapshot }

pub data Report { words: Tally, is_stalled: Bool, extension: Extension? }
pub Report is Json { writes_null = true }

pub fn Report.new(job: Snapshot) -> Report {
  Report {
    words: passage.tally(job.works),
    is_stalled: extension.is_stalled(job.works),
    extension: job.baseline.map(baseline => earned(job, baseline)),
  }
}

pub type Days = Decimal(2)

// Minutes are of working time, and are rounded down. `working_days` is their total.
pub data Extension {
  silence_minutes: Int,
  added_weighted_words: Int,
  added_text_minutes: Int,
  working_days: Days,
  original_deadline: Date,
  earned_deadline: Moment?,
}

pub Extension is Json { writes_null = true }

fn earned(job: Snapshot, baseline: Baseline) -> Extension {
  var silence = copy baseline.silence
  silence.count_to(job.now, job.works, job.clock)
  silence_minutes = silence.earned / 1m.ms()
  size = passage.weighted_words(job.works)
  added_text_minutes = baseline.time_for_added(size, job.clock.day_length) / 1m.ms()
  total = (silence_minutes + added_text_minutes) * 1m.ms()

  Extension {
    silence_minutes,
    added_weighted_words: baseline.added_words(size),
    added_text_minutes,
    working_days: Days.units(
      total.mul_div(100, job.clock.day_length, :floor) else panic("the quotas bound it")
    ),
    original_deadline: baseline.deadline,
    earned_deadline: job.clock.end_moment(job.clock.close_of(baseline.deadline) + total),
  }
}

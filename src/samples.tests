// Jobs for the tests that need no server.
import time { Date }
import ./calendar { Calendar, WorkClock }
import ./crew { Seat }
import ./pace { Tempo }
import ./passage { Passage, SomeWords, Source, Work }
import ./snapshot { Snapshot }

// A day of March 2027, which begins on a Monday.
pub fn march(day: Int) -> Date { Date.of(2027, 3, day) else panic("March has that day") }

pub fn march_at(day: Int, hour: Int) -> Moment { march(day).start_of_day() + 1h * hour }

// A job that starts on the morning of March 1. Tom translates 1,000 words a day, and Rae reviews
// 2,000.
pub fn started_job(due: Int, sizes: [SomeWords]) -> Snapshot {
  var job = Snapshot {
    now: march_at(1, 9),
    clock: WorkClock(Calendar {}),
    deadline: march(due),
    baseline: none,
    tempo: none,
    head_starts: Map(),
    seats: Map(),
    works: [],
    open_questions: [],
  }

  job.seats["tom"] = Seat { name: "Tom", role: :translator, daily_words: 1_000 }
  job.seats["rae"] = Seat { name: "Rae", role: :reviewer, daily_words: 2_000 }
  for i, words in sizes {
    job.works.push(Work {
      id: "{i}",
      passage: Passage("", Source { words }, "tom", "rae"),
      is_held: false,
    })
  }

  job.tempo = Tempo(job)
  job
}

import ./calendar
import ./crew { Seat }
import ./passage { Percent, Source, Stage }
import ./samples { march, march_at, set_days, started_job }

fn column(job: Snapshot, id: Str, field: fn(Target) -> Int) -> List<Int> {
  upcoming(job, none, 99).flat_map(day => day.people.filter(it => it.id == id)).map(it => field(it))
}

fn daily_words(job: Snapshot, id: Str) -> List<Int> { column(job, id, it => it.words) }

test "targets spread the spare time, and minimums use none of it" {
  job = started_job(5, [1_000, 1_000])  // It takes two and a half of its five days.
  expect daily_words(job, "tom") == [500, 500, 500, 500, 0]
  expect daily_words(job, "rae") == [0, 0, 0, 1_000, 1_000]
  expect column(job, "tom", it => it.minimum_total) == [0, 0, 500, 1_500, 2_000]
  expect column(job, "rae", it => it.minimum_total) == [0, 0, 0, 0, 2_000]
}

test "a shortfall is added to today's words, and the totals stay where they were" {
  var job = started_job(5, [1_000, 1_000])
  job.works[0].record(:translation, 1, 300)
  job.now = march_at(2, 12)
  expect daily_words(job, "tom") == [700, 500, 500, 0]
  expect column(job, "tom", it => it.target_total) == [1_000, 1_500, 2_000, 2_000]
  expect column(job, "tom", it => it.minimum_total) == [300, 500, 1_500, 2_000]
}

test "other words take the place of a blocked passage's" {
  var job = started_job(5, [1_000, 1_000])
  job.works[each(0, 1)].is_held = true
  expect daily_words(job, "tom") == [500, 500, 0, 0, 0]
}

test "words done in place of blocked ones count, even if review is the slower stage" {
  var job = started_job(12, [2_000, 2_000])
  job.seats["rae"] = Seat { name: "Rae", role: :reviewer, daily_words: 500 }
  job.tempo = Tempo(job)
  job.works[0].is_held = true
  job.works[1].record(:translation, 1, 1_000)
  expect daily_words(job, "tom")[..3] == [0, 1_000, 0]
}

test "repeated text is discounted" {
  var job = started_job(5, [1])
  job.works[0].passage.revise(Source { words: 3_000, repeated_words: 2_000, discount_percent: 50 })
  job.tempo = none
  expect daily_words(job, "tom") == [600, 600, 600, 200, 0]  // It takes three days of five.
}

test "what can't fit before the deadline is due at once" {
  var job = started_job(2, [2_000, 2_000])
  expect daily_words(job, "tom") == [4_000, 0]
  job.now = march_at(6, 12)
  expect upcoming(job, none, 99).map(it => it.date) == [march(8)]
  expect daily_words(job, "rae") == [4_000]
}

expect upcoming(started_job(14, [1]), march(5), 2).map(it => it.date) == [march(5), march(8)]

type PassageSize = Int where 1 <= it <= 1_500

test "a job that fits has targets within capacity, which add up to it" (drawn: List<PassageSize>) {
  sizes = drawn.first_items(10)  // Ten of them fit in March's 23 working days.
  job = started_job(31, sizes.map(size => passage.SomeWords(size)))
  for (id, capacity) in [("tom", 1_000), ("rae", 2_000)] {
    expect daily_words(job, id).sum() == sizes.sum(size => Int(size))
    expect daily_words(job, id).all(words => 0 <= words <= capacity)
    expect column(job, id, it => it.target_total - it.minimum_total).all(margin => margin >= 0)
  }
}

data Drawn {
  words: PassageSize,
  discount: Percent,
  translated: Percent,
  reviewed: Percent,
  is_held: Bool,
}

type Day = Int where 1 <= it <= 31

test "the days add up to just the words that aren't blocked" (
  rows: List<Drawn>,
  due: Day,
  today: Day,
) {
  var job = started_job(due, rows.map(row => passage.SomeWords(row.words)))
  job.now = march_at(today, 12)
  for i, row in rows {
    edit work = job.works[i]
    work.passage.revise(Source {
      words: row.words,
      repeated_words: row.words / 2,
      discount_percent: row.discount,
    })

    work.record(:translation, 2, row.words * row.translated / 100)
    work.record(:review, 2, work.passage.translated * row.reviewed / 100)
    work.is_held = row.is_held
  }

  for (id, stage) in [("tom", Stage.translation), ("rae", Stage.review)] {
    free = job.works.filter(work => not work.is_held).sum(work => work.passage.work_left(stage))
    blocked = job.works.filter(work => work.is_held).sum(work => work.passage.work_left(stage))
    expect daily_words(job, id).sum() == free and daily_words(job, id).all(words => words >= 0)

    total = passage.weighted_words(job.works) - blocked
    expect column(job, id, it => it.target_total).last() == total
    expect column(job, id, it => it.minimum_total).last() == total
  }
}

test "a passage that's reopened after a finished job was replanned isn't all due at once" {
  var job = started_job(5, [2_000])
  for stage in Stage.all { job.works[0].record(stage, 1, 2_000) }
  job.tempo = Tempo(job)
  job.works[0].passage.revise(Source { words: 2_000 })
  expect daily_words(job, "tom") == [0, 0, 1_000, 1_000, 0]
}

test "a day's words are in proportion to its capacity" {
  var job = started_job(5, [1_000, 1_000])
  for (day, words) in [(1, 500), (2, 0), (3, 2_500)] {
    set_days(edit job, :directly, "tom", march(day), march(day), crew.DayCapacity(words))
  }

  expect column(job, "tom", it => it.capacity) == [500, 0, 2_500, 1_000, 1_000]
  expect daily_words(job, "tom") == [250, 0, 1_250, 500, 0]
}

test "in a late job, a shortfall waits for the next day that its person works" {
  var job = started_job(4, [2_000, 2_000])
  job.works[0].record(:translation, 1, 300)
  set_days(edit job, :directly, "tom", march(1), march(2), 0)
  expect daily_words(job, "tom") == [0, 0, 3_700, 0]
  expect column(job, "tom", it => it.target_total) == [300, 300, 4_000, 4_000]
  expect column(job, "tom", it => it.minimum_total) == [300, 300, 4_000, 4_000]
  expect upcoming(job, march(3), 1)[0] == upcoming(job, none, 3)[2]

  set_days(edit job, :directly, "tom", march(8), march(8), 0)
  job.now = march_at(8, 9)
  expect daily_words(job, "tom") == [0]
  job.now = march_at(9, 9)
  expect daily_words(job, "tom") == [3_700]
}

test "words are asked only on the dates that have a checkpoint" {
  var job = started_job(5, [1_000, 1_000])
  job.clock = calendar.WorkClock(calendar.Calendar { holidays: [march(3)] })
  (tom, dates) = (Set.of([Text("tom")]), List.filled_by(9, i => march(i + 1)))
  asked = words_asked(job, tom, dates)
  expect asked.keys() == ["tom"]
  expect asked.get("tom")?.keys() == [march(1), march(2), march(4), march(5)]

  job.now = march_at(6, 12)  // It's Saturday, so all that's left is due on Monday.
  expect words_asked(job, tom, dates).get("tom") == Map.of_pairs([(march(8), 2_000)])
}

fn work_on(source: Source) -> Work {
  Work { id: "p", passage: Passage("Intro", source, "tom", "rae"), is_held: false }
}

expect Source { words: 1_000, repeated_words: 400, discount_percent: 75 }.weighted_words() == 700
expect Source { words: 10, repeated_words: 3, discount_percent: 50 }.weighted_words() == 9
expect Source { words: 10, repeated_words: 10, discount_percent: 100 }.weighted_words() == 1

test "progress moves words along, and a hold blocks all that aren't reviewed" {
  var work = work_on(Source { words: 1_000, repeated_words: 400, discount_percent: 75 })
  work.record(:translation, 1, 500)
  work.record(:review, 1, 200)
  expect work.tally() == Tally { waiting: 500, translated: 300, reviewed: 200 }
  expect work.passage.work_left(:translation) == 350
  expect work.passage.work_left(:review) == 560

  work.is_held = true
  expect work.record(:translation, 1, 600) fails :held
  expect tally([work, work_on(Source { words: 7 })])
    == Tally { waiting: 7, blocked: 800, reviewed: 200 }
}

test "review never gets ahead of translation, nor translation of the text" {
  var work = work_on(Source { words: 100 })
  expect work.record(:translation, 1, 101) fails :beyond_passage
  work.record(:translation, 1, 60)
  expect work.record(:review, 1, 61) fails :ahead_of_translation
  work.record(:review, 1, 50)
  expect work.record(:translation, 1, 49) fails :ahead_of_translation
  work.record(:translation, 1, 50)
}

test "a report on the old text doesn't count for a revised passage" {
  var work = work_on(Source { words: 100 })
  work.record(:translation, 1, 100)
  work.passage.revise(Source { words: 120 })
  expect work.record(:translation, 1, 100) fails :old_revision
  expect work.tally() == Tally { waiting: 120 }
}

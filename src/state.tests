// These tests break each rule in `State.rules` on purpose. The routes never do, so nothing else
// would notice if a rule were weakened or removed.

import ./passage { Source }

// Returns the rule that `user_id` would break by making this edit to a State that has Ann's job.
fn broken_rule(user_id: Str, make_edit: fn(edit State)) -> Text? {
  var before = State {}
  add_job(edit before, "job")
  var after = copy before, tx = saved_state.fake_tx(user_id, Moment.epoch())
  make_edit(edit after)
  saved_state.run_rules(before, after, edit tx)
  tx.broken_rule.map(rule => "{rule.text()}")
}

fn add_job(edit state: State, id: Str) {
  job = Job {
    title: "Manual",
    creator: "ann",
    deadline: Date.from_day_number(0),
    calendar: Calendar {},
  }

  state.jobs.put(id, Private(id, job))
  add_manager(edit state, id, "ann")
  add_passage(edit state, id, "first")
  add_question(edit state, id, "why")
}

fn add_question(edit state: State, job: Str, id: Str) {
  question = Question { text: "?", passages: ["first"], asked_by: "ann", asked_at: Moment.epoch() }
  state.questions.put((job, id), Private(job, question))
}

fn add_passage(edit state: State, job: Str, id: Str) {
  state.passages.put((job, id), Private(job, Passage("Intro", Source { words: 9 }, "tom", "rae")))
}

fn add_manager(edit state: State, job: Str, name: Str) {
  state.seats.put((job, name), Private(job, Seat { name, role: :manager, daily_words: none }))
}

test "a member keeps at most 1,000 jobs" {
  expect broken_rule("ann", state => for i in 1..1_000 { add_job(edit state, "{i}") }) is none
  expect broken_rule("ann", state => for i in 0..1_000 { add_job(edit state, "{i}") })
    == "You can keep at most 1,000 jobs."
}

test "only a job's people change it" {
  rule = "only a job's people change it"
  expect broken_rule("ann", state => add_manager(edit state, "job", "bo")) is none
  expect broken_rule("bo", state => add_manager(edit state, "job", "bo")) == rule
  expect broken_rule("bo", state => state.jobs.remove("job")) == rule
  expect broken_rule("bo", state => add_passage(edit state, "job", "new")) == rule
  expect broken_rule("bo", state => add_question(edit state, "job", "new")) == rule
}

test "a job has at most 200 people" {
  added = each(199, 200)
  broken = broken_rule("ann", state => for i in 0..added { add_manager(edit state, "job", "{i}") })
  expect (broken is none) == (added == 199)
}

test "removing a job removes its rows, and no others" {
  var state = State {}
  for id in ["a", "ab"] { add_job(edit state, id) }
  state.remove_job("a")
  expect state.jobs.all().keys() == ["ab"]
  expect state.seats.all().keys() == [("ab", "ann")]
  expect state.passages.all().keys() == [("ab", "first")]
  expect state.questions.all().keys() == [("ab", "why")]
}

test "a job has at most 5,000 passages" {
  added = each(4_999, 5_000)
  broken = broken_rule("ann", state => for i in 0..added { add_passage(edit state, "job", "{i}") })
  expect (broken is none) == (added == 4_999)
}

test "a job has at most 2,000 questions" {
  added = each(1_999, 2_000)
  broken = broken_rule("ann", state => for i in 0..added { add_question(edit state, "job", "{i}") })
  expect (broken is none) == (added == 1_999)
}

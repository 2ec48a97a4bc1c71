// These tests break each rule in `State.rules` on purpose. The routes never do, so nothing else
// would notice if a rule were weakened or removed.

import ./calendar { WorkClock }
import ./extension { Silence }
import ./passage { Source, Work }
import ./samples { march, march_at }

// Returns the rule that `user_id` would break by making this edit to a State that has Ann's job.
fn broken_rule(user_id: Str, make_edit: fn(edit State)) -> Text? {
  var before = State {}
  add_job(edit before, "job")
  broken_from(before, user_id, march_at(1, 9), make_edit)
}

fn broken_from(before: State, user_id: Str, now: Moment, make_edit: fn(edit State)) -> Text? {
  var after = copy before, tx = saved_state.fake_tx(user_id, now)
  make_edit(edit after)
  saved_state.run_rules(before, after, edit tx)
  tx.broken_rule.map(rule => "{rule.text()}")
}

fn add_job(edit state: State, id: Str) {
  job = Job {
    title: "Manual",
    creator: "ann",
    deadline: Date.from_day_number(0),
    calendar: Calendar {},
  }

  state.jobs.put(id, Private(id, job))
  add_manager(edit state, id, "ann")
  add_passage(edit state, id, "first")
  add_question(edit state, id, "why")
  state.head_starts.put(id, Private(id, HeadStarts()))
  state.settled_at.put(id, Private(id, Moment.epoch()))
  state.places.put(id, Private(id, Places()))
  state.fallbacks.put(id, Private(id, Places()))
  state.allowances.put(id, Private(id, Allowances()))
  state.day_totals.put(id, Private(id, DayTotals()))
}

fn add_question(edit state: State, job: Str, id: Str) {
  question = Question { text: "?", passages: ["first"], asked_by: "ann", asked_at: Moment.epoch() }
  state.questions.put((job, id), Private(job, question))
}

fn add_passage(edit state: State, job: Str, id: Str) {
  state.passages.put((job, id), Private(job, Passage("Intro", Source { words: 9 }, "tom", "rae")))
}

fn add_manager(edit state: State, job: Str, name: Str) {
  state.seats.put((job, name), Private(job, Seat { name, role: :manager, daily_words: none }))
}

test "a member keeps at most 1,000 jobs" {
  expect broken_rule("ann", state => for i in 1..1_000 { add_job(edit state, "{i}") }) is none
  expect broken_rule("ann", state => for i in 0..1_000 { add_job(edit state, "{i}") })
    == "You can keep at most 1,000 jobs."
}

test "only a job's people change it" {
  rule = "only a job's people change it"
  expect broken_rule("ann", state => add_manager(edit state, "job", "bo")) is none
  expect broken_rule("bo", state => add_manager(edit state, "job", "bo")) == rule
  expect broken_rule("bo", state => state.jobs.remove("job")) == rule
  expect broken_rule("bo", state => state.head_starts.remove("job")) == rule
  expect broken_rule("bo", state => state.settled_at.remove("job")) == rule
  expect broken_rule("bo", state => state.places.remove("job")) == rule
  expect broken_rule("bo", state => state.fallbacks.remove("job")) == rule
  expect broken_rule("bo", state => state.allowances.remove("job")) == rule
  expect broken_rule("bo", state => state.day_totals.remove("job")) == rule
  expect broken_rule("bo", state => add_passage(edit state, "job", "new")) == rule
  expect broken_rule("bo", state => add_question(edit state, "job", "new")) == rule
}

test "a job has at most 200 people" {
  added = each(199, 200)
  broken = broken_rule("ann", state => for i in 0..added { add_manager(edit state, "job", "{i}") })
  expect (broken is none) == (added == 199)
}

test "removing a job removes its rows, and no others" {
  var state = State {}
  for id in ["a", "ab"] { add_job(edit state, id) }
  state.remove_job("a")
  expect state.jobs.all().keys() == ["ab"]
  expect state.head_starts.all().keys() == ["ab"]
  expect state.places.all().keys() == ["ab"]
  expect state.fallbacks.all().keys() == ["ab"]
  expect state.allowances.all().keys() == ["ab"]
  expect state.day_totals.all().keys() == ["ab"]
  expect state.seats.all().keys() == [("ab", "ann")]
  expect state.passages.all().keys() == [("ab", "first")]
  expect state.questions.all().keys() == [("ab", "why")]
}

test "a job has at most 5,000 passages" {
  added = each(4_999, 5_000)
  broken = broken_rule("ann", state => for i in 0..added { add_passage(edit state, "job", "{i}") })
  expect (broken is none) == (added == 4_999)
}

test "a job has at most 2,000 questions" {
  added = each(1_999, 2_000)
  broken = broken_rule("ann", state => for i in 0..added { add_question(edit state, "job", "{i}") })
  expect (broken is none) == (added == 1_999)
}

fn edit_job(edit state: State, change: fn(edit Job)) {
  stored = state.jobs.get("job") else panic("Ann has a job")
  var job: Job = stored.read(private_rows.read_as("job")) else panic("it owns its row")
  change(edit job)
  state.jobs.put("job", Private("job", job))
}

// The silence of a job that has stood still between these hours of March 1.
fn stall(from: Int, to: Int) -> Silence {
  held = Work { id: "first", passage: Passage("", Source { words: 9 }, "", ""), is_held: true }
  var silence = Silence(march_at(1, from))
  silence.count_to(march_at(1, to), [held], WorkClock(Calendar {}))
  silence
}

fn agreed(silence: Silence) -> Baseline {
  Baseline {
    started_at: march_at(1, 9),
    deadline: Date.from_day_number(0),
    weighted_words: 9,
    daily_words: 100,
    silence,
  }
}

fn set_baseline(edit state: State, baseline: Baseline?) {
  edit_job(edit state, job => job.baseline = baseline)
}

// Ann's job at 11:00, when it has stood still since it started at 9:00.
fn stalled_job() -> State {
  var state = State {}
  add_job(edit state, "job")
  set_baseline(edit state, agreed(stall(9, 11)))
  state
}

test "a job starts now, with its own deadline and nothing earned" {
  fair = agreed(stall(9, 9))
  expect broken_rule("ann", state => set_baseline(edit state, fair)) is none
  unfair = each(
    agreed(stall(9, 10)),
    agreed(stall(8, 8)),
    Baseline { ..fair, started_at: march_at(1, 8) },
    Baseline { ..fair, deadline: march(2) },
    Baseline { ..fair, discarded_words: 1 },
  )
  expect broken_rule("ann", state => set_baseline(edit state, unfair))
    == "what was agreed and earned is kept"
}

test "nothing rewrites what was agreed, or takes back what was earned" {
  kept = agreed(stall(9, 11))
  rewritten: List<Baseline?> = [
    none,
    agreed(stall(11, 11)),
    agreed(stall(9, 10)),
    Baseline { ..kept, started_at: march_at(1, 11) },
    Baseline { ..kept, deadline: march(2) },
    Baseline { ..kept, weighted_words: 10 },
    Baseline { ..kept, daily_words: 1 },
  ]
  for baseline in rewritten {
    expect broken_from(
      stalled_job(),
      "ann",
      march_at(1, 11),
      state => set_baseline(edit state, baseline),
    ) == "what was agreed and earned is kept"
  }

  expect broken_from(stalled_job(), "ann", march_at(1, 12), state => state.remove_job("job"))
    is none
}

test "a started job doesn't change until its silence is counted" {
  (is_counted, edited) = (each(false, true), each(0..3))
  broken = broken_from(stalled_job(), "ann", march_at(1, 12), state => {
    if is_counted { set_baseline(edit state, agreed(stall(9, 12))) }
    match edited {
      0 => add_passage(edit state, "job", "new")
      1 => add_question(edit state, "job", "new")
      else => edit_job(edit state, job => job.calendar.holidays = [march(1)])
    }
  })

  expect broken == if is_counted { none } else { "silence is counted up to each change" }
}

test "new text reopens its passage, and no other" {
  var before = State {}
  add_job(edit before, "job")
  add_passage(edit before, "job", "second")
  fresh = Passage("Intro", Source { words: 20 }, "tom", "rae")
  var revised = copy fresh
  revised.revise(fresh.source)
  var begun = Work { id: "first", passage: revised, is_held: false }
  begun.record(:translation, 2, 5)

  (saved, also_second, is_fair) = each(
    (revised, false, true),
    (revised, true, false),
    (fresh, false, false),
    (begun.passage, false, false),
  )
  broken = broken_from(before, "ann", march_at(1, 9), state => {
    state.passages.put(("job", "first"), Private("job", saved))
    if also_second { state.passages.put(("job", "second"), Private("job", saved)) }
  })

  expect broken == if is_fair { none } else { "new text reopens its passage alone" }
}

test "a started job counts what was translated in a passage that's revised or deleted" {
  var work = Work {
    id: "first",
    passage: Passage("", Source { words: 9 }, "a", "b"),
    is_held: false,
  }

  work.record(:translation, 1, 5)
  var before = stalled_job()
  before.passages.put(("job", "first"), Private("job", work.passage))
  work.passage.revise(Source { words: 9 })

  (is_deleted, discarded_words) = (each(false, true), each(0, 4, 5, 6))
  broken = broken_from(before, "ann", march_at(1, 11), state => {
    set_baseline(edit state, Baseline { ..agreed(stall(9, 11)), discarded_words })
    state.passages.put(("job", "first"), Private("job", work.passage))
    if is_deleted { state.passages.remove(("job", "first")) }
  })

  rule = "translated text that goes is counted as discarded"
  expect broken == if discarded_words == 5 { none } else { rule }
}

test "discarded work is never taken back" {
  var before = stalled_job()
  kept = agreed(stall(9, 11))
  set_baseline(edit before, Baseline { ..kept, discarded_words: 1 })
  expect broken_from(before, "ann", march_at(1, 11), state => set_baseline(edit state, kept))
    == "what was agreed and earned is kept"
}

fn save_question(edit state: State, about: PassageIds, answer: Answer?) {
  question = Question {
    text: "?",
    passages: about,
    asked_by: "ann",
    asked_at: Moment.epoch(),
    answer,
  }

  state.questions.put(("job", "why"), Private("job", question))
}

test "a question holds the same passages until it's answered, and that's final" {
  rule = "a question keeps its passages and its answer"
  yes = Answer { text: "Yes.", at: Moment.epoch() }
  expect broken_rule("ann", state => save_question(edit state, ["first"], yes)) is none
  expect broken_rule("ann", state => save_question(edit state, ["first", "second"], none)) == rule
  expect broken_rule("ann", state => state.questions.remove(("job", "why"))) == rule

  var answered = State {}
  add_job(edit answered, "job")
  save_question(edit answered, ["first"], yes)
  expect broken_from(answered, "ann", yes.at, state => save_question(edit state, ["first"], none))
    == rule
}

test "a passage's translator isn't its reviewer" {
  own = Private("job", Passage("Intro", Source { words: 9 }, "tom", "tom"))
  expect broken_rule("ann", state => state.passages.put(("job", "first"), own))
    == "a passage's translator isn't its reviewer"
}

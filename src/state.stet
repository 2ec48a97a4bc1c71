// The stored data, and the rules that every change to it has to pass.
part state_terms

import time { Date }
import server/private_rows { Private, Reader }
import server/saved_state { Tx }
import server/store
import ./allowance { Allowances }
import ./calendar { Calendar, WorkClock }
import ./crew { Seat }
import ./day_total { DayTotals }
import ./extension { Baseline, Silence }
import ./order { HeadStarts, Places }
import ./pace { Tempo }
import ./passage { Passage, Work }

pub type Title = Text where 1 <= it.size <= 200

// A job has a baseline and a tempo once it has started.
pub data Job {
  title: Title,
  creator: Text,
  deadline: Date,
  calendar: Calendar,
  baseline: Baseline? = none,
  tempo: Tempo? = none,
}

pub type Message = Text where 1 <= it.size <= 4_000
pub type PassageIds = List<Text> where 1 <= it.size <= 100

pub data Answer { text: Message, at: Moment }

pub data Question {
  text: Message,
  passages: PassageIds,
  asked_by: Text,
  asked_at: Moment,
  answer: Answer? = none,
}

pub data JobIndexes { creator: store.Index<Text> }

pub JobIndexes is store.Indexes<Text, Private<Job>> {
  fn add_keys(edit self, _id: Text, stored: Private<Job>) {
    creator = stored.read_for_index(@creator).creator
    @creator.add(creator)
  }
}

pub data SeatIndexes { member: store.Index<Text> }

pub SeatIndexes is store.Indexes<(Text, Text), Private<Seat>> {
  fn add_keys(edit self, key: (Text, Text), _stored: Private<Seat>) { @member.add(key.1) }
}

// Each job's unanswered questions. These alone say which passages are held.
pub data QuestionIndexes { unanswered: store.Index<Text> }

pub QuestionIndexes is store.Indexes<(Text, Text), Private<Question>> {
  fn add_keys(edit self, key: (Text, Text), stored: Private<Question>) {
    if stored.read_for_index(@unanswered).answer is none { @unanswered.add(key.0) }
  }
}

// A private row's owner is the id of its job, which its key begins with too. A seat's key ends with
// its member's id.
pub type State {
  pub jobs: store.Table<Text, Private<Job>, store.InMemory, JobIndexes> = store.Table(),
  pub seats: store.Table<(Text, Text), Private<Seat>, store.InMemory, SeatIndexes> = store.Table(),
  pub passages: store.Table<(Text, Text), Private<Passage>> = store.Table(),
  pub questions: store.Table<(Text, Text), Private<Question>, store.InMemory, QuestionIndexes> =
    store.Table(),

  // These are apart from their job's row, since they can be large, and each change rewrites that.
  pub head_starts: store.Table<Text, Private<HeadStarts>> = store.Table(),
  pub settled_at: store.Table<Text, Private<Moment>> = store.Table(),
  pub places: store.Table<Text, Private<Places>> = store.Table(),
  pub fallbacks: store.Table<Text, Private<Places>> = store.Table(),
  pub allowances: store.Table<Text, Private<Allowances>> = store.Table(),
  pub day_totals: store.Table<Text, Private<DayTotals>> = store.Table(),
}

pub State is store.Tables

pub const database = saved_state.Database<State>.new()

pub fn State.job(self, reader: Reader) -> Job? {
  claim identical(result, opened(@jobs.row(reader.owner), reader.owner))

  stored = try @jobs.get(reader.owner)
  stored.read(reader)
}

fn State.passage(self, reader: Reader, id: Str) -> Passage? {
  claim identical(result, opened(@passages.row((reader.owner, id)), reader.owner))

  stored = try @passages.get((reader.owner, id))
  stored.read(reader)
}

pub fn State.save_job(edit self, id: Str, job: Job) {
  claim identical(opened(@jobs.row(id), id), some(job))
  claim @jobs.differs_only_at(old @jobs, id)

  @jobs.put(id, Private(id, job))
}

pub fn State.remove_job(edit self, job: Str) {
  // A new table won't compile until it's listed here.
  State {
    jobs: _,
    seats: _,
    passages: _,
    questions: _,
    head_starts: _,
    settled_at: _,
    places: _,
    fallbacks: _,
    allowances: _,
    day_totals: _,
  } = self

  @jobs.remove(job)
  @head_starts.remove(job)
  @settled_at.remove(job)
  @places.remove(job)
  @fallbacks.remove(job)
  @allowances.remove(job)
  @day_totals.remove(job)
  _ = @seats.remove_range(:under(job))
  _ = @passages.remove_range(:under(job))
  _ = @questions.remove_range(:under(job))
}

// Anyone may create a job, and from then on it takes a seat to change it.
fn State.lets_in(self, member: Str, job: Str) -> Bool {
  not @jobs.has(job) or @seats.has((job, member))
}

fn Job.starts_at(self, now: Moment) -> Bool {
  @baseline is some(new)
    and new.started_at == now
    and new.deadline == @deadline
    and new.silence.earned == 0
    and new.discarded_words == 0
    and new.silence.counted_to == now
}

fn State.has_counted(self, reader: Reader, now: Moment) -> Bool {
  baseline = @job(reader)?.baseline else return true
  baseline.silence.counted_to >= now
}

pub State is saved_state.Stored {
  keeps_members = true

  fn rules(before: State, after: State, edit tx: Tx) {
    // A new table won't compile until it's listed here.
    State {
      jobs,
      seats,
      passages,
      questions,
      head_starts,
      settled_at,
      places,
      fallbacks,
      allowances,
      day_totals,
    } = after

    only_crew = jobs.all_changes(before.jobs, (job, _, _) => before.lets_in(tx.user_id, job))
      and seats.all_changes(before.seats, ((job, _), _, _) => before.lets_in(tx.user_id, job))
      and passages.all_changes(before.passages, ((job, _), _, _) => before.lets_in(tx.user_id, job))
      and questions.all_changes(
        before.questions,
        ((job, _), _, _) => before.lets_in(tx.user_id, job),
      )
      and head_starts.all_changes(
        before.head_starts,
        (job, _, _) => before.lets_in(tx.user_id, job),
      )
      and settled_at.all_changes(before.settled_at, (job, _, _) => before.lets_in(tx.user_id, job))
      and places.all_changes(before.places, (job, _, _) => before.lets_in(tx.user_id, job))
      and fallbacks.all_changes(before.fallbacks, (job, _, _) => before.lets_in(tx.user_id, job))
      and allowances.all_changes(before.allowances, (job, _, _) => before.lets_in(tx.user_id, job))
      and day_totals.all_changes(before.day_totals, (job, _, _) => before.lets_in(tx.user_id, job))
    kept_only_crew = tx.keeps_rule("only a job's people change it", only_crew)
    proved require kept_only_crew

    baseline_stands = jobs.all_changes(before.jobs, (id, _, row) => {
      reader = private_rows.read_as(id)
      job = after.job(reader) else return row is none
      agreed =
        before.job(reader)?.baseline else return job.baseline is none or job.starts_at(tx.now)
      job.baseline is some(baseline) and baseline.keeps(agreed)
    })

    kept_baseline = tx.keeps_rule("what was agreed and earned is kept", baseline_stands)
    proved require kept_baseline

    is_counted = jobs.all_changes(
      before.jobs,
      (job, _, _) => after.has_counted(private_rows.read_as(job), tx.now),
    )
      and passages.all_changes(
        before.passages,
        ((job, _), _, _) => after.has_counted(private_rows.read_as(job), tx.now),
      )
      and questions.all_changes(
        before.questions,
        ((job, _), _, _) => after.has_counted(private_rows.read_as(job), tx.now),
      )
    kept_counted = tx.keeps_rule("silence is counted up to each change", is_counted)
    proved require kept_counted

    // The count goes by the rows as they were before the change. Testing that would read them all.
    if not tx.skips_proof {
      proved require after.counts_fairly(before, tx.now)
    }

    reopens_alone = passages.all_changes(before.passages, (key, old_row, new_row) => {
      if old_row is none or new_row is none { return true }
      reader = private_rows.read_as(key.0)
      was = before.passage(reader, key.1) else return false
      saved = after.passage(reader, key.1) else return false
      if saved.revision == was.revision { return saved.source == was.source }
      saved.revision > was.revision
        and saved.translated == 0
        and passages.all_changes(before.passages, (other, _, _) => other == key)
    })

    kept_reopens_alone = tx.keeps_rule("new text reopens its passage alone", reopens_alone)
    proved require kept_reopens_alone

    keeps_work = passages.all_changes(before.passages, (key, _, _) => {
      reader = private_rows.read_as(key.0)
      was = before.passage(reader, key.1) else return true
      if after.passage(reader, key.1)?.revision == was.revision { return true }
      earlier = before.job(reader)?.baseline else return true
      baseline = after.job(reader)?.baseline else return true
      baseline.discarded_words == earlier.discarded_words + was.work_translated()
        and passages.all_changes(before.passages, (other, _, _) => other == key)
    })

    kept_work = tx.keeps_rule("translated text that goes is counted as discarded", keeps_work)
    proved require kept_work

    has_two_people = passages.all_changes(before.passages, ((job, id), _, _) => {
      saved = after.passage(private_rows.read_as(job), id) else return true
      saved.translator != saved.reviewer
    })

    kept_two_people = tx.keeps_rule("a passage's translator isn't its reviewer", has_two_people)
    proved require kept_two_people

    question_stands = questions.all_changes(before.questions, ((job, _), old_row, new_row) => {
      old_stored = old_row else return true
      new_stored = new_row else return not jobs.has(job)
      reader = private_rows.read_as(job)
      was = old_stored.read(reader) else return false
      was.answer is none
        and new_stored.read(reader) is some(saved)
        and saved.passages == was.passages
    })

    kept_question = tx.keeps_rule("a question keeps its passages and its answer", question_stands)
    proved require kept_question

    few_seats = seats.all_changes(before.seats, ((job, _), _, _) => seats.count_under(job) <= 200)
    tx.guard_rule("seat quota", few_seats, message: "A job can have at most 200 people.")

    few_passages =
      passages.all_changes(before.passages, ((job, _), _, _) => passages.count_under(job) <= 5_000)
    tx.guard_rule("passage quota", few_passages, message: "A job can have at most 5,000 passages.")

    few_questions = questions.all_changes(
      before.questions,
      ((job, _), _, _) => questions.count_under(job) <= 2_000,
    )
    tx.guard_rule(
      "question quota",
      few_questions,
      message: "A job can have at most 2,000 questions.",
    )

    few_jobs = jobs.count_by(it => it.creator, tx.user_id) <= 1_000
    tx.guard_rule("job quota", few_jobs, message: "You can keep at most 1,000 jobs.")
  }
}

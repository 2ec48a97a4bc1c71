// The terms in which claims speak of the stored rows. They use no index, and none of the code that
// loads a job.
part of state

// What a row holds, if it exists and belongs to this job.
pub spec fn opened<T: Copy>(row: Private<T>?, job: Str) -> T? {
  stored = try row
  if stored.owner == job { stored.read(private_rows.read_as(stored.owner)) } else { none }
}

pub spec fn State.asks_about(self, job: Str, question: Text, passage_id: Str) -> Bool {
  opened(@questions.row((job, question)), job) is some(asked)
    and asked.answer is none
    and asked.passages.has(passage_id)
}

// A passage is held just while one of its own job's unanswered questions names it.
pub spec fn State.holds(self, job: Str, passage_id: Str) -> Bool {
  any question: Text { @asks_about(job, question, passage_id) }
}

pub spec fn State.has_work(self, job: Str, work: Work) -> Bool {
  identical(opened(@passages.row((job, work.id)), job), some(work.passage))
    and work.is_held == @holds(job, work.id)
}

// These are the job's passages, each of them once.
pub spec fn State.has_just(self, job: Str, works: [Work]) -> Bool {
  (every work in works { @has_work(job, work) })
    and (every id: Text {
      if @passages.has((job, id)) { works.any(work => work.id == id) }
    })
    and every j in 0..works.size {
      every i in 0..j { works[i].id != works[j].id }
    }
}

// Some work is left, and all of it is waiting for an answer. A term that `State.rules` uses can't
// take a Str, which in a proof may be too long for a key. So this takes a Reader, and spells out
// `holds`.
pub spec fn State.stands_still(self, reader: Reader) -> Bool {
  opaque
  job = reader.owner
  is_work_left = any id: Text { has_work_left(opened(@passages.row((job, id)), job)) }
  is_work_left and every id: Text {
    if has_work_left(opened(@passages.row((job, id)), job)) {
      any question: Text {
        opened(@questions.row((job, question)), job) is some(asked)
          and asked.answer is none
          and asked.passages.has(id)
      }
    }
  }
}

spec fn has_work_left(row: Passage?) -> Bool {
  row is some(text) and text.reviewed < text.source.words
}

pub proof fn stall_shows_in_works(state: State, reader: Reader, works: [Work]) {
  require state.has_just(reader.owner, works)
  claim extension.is_stalled(works) == state.stands_still(reader)
}

// Whether this is the job's stored silence, brought up to now. It has gained the working time since
// its last count if the job stands still, and otherwise nothing.
pub spec fn State.counts_to(self, reader: Reader, now: Moment, counted: Silence) -> Bool {
  opaque
  job = opened(@jobs.row(reader.owner), reader.owner) else return false
  was = job.baseline?.silence else return false
  if counted.counted_to != max(now, was.counted_to) { return false }
  if now <= was.counted_to or not @stands_still(reader) { return counted.earned == was.earned }
  if WorkClock(job.calendar) returns clock and clock.between(was.counted_to, now) returns stall {
    counted.earned == was.earned + stall
  }
}

// A change either leaves a job's silence alone, or brings it up to now.
spec fn State.counts_fairly(self, before: State, now: Moment) -> Bool {
  every job: Text {
    if opened(before.jobs.row(job), job)?.baseline?.silence is some(was)
        and opened(@jobs.row(job), job)?.baseline?.silence is some(counted) {
      identical(counted, was) or before.counts_to(private_rows.read_as(job), now, counted)
    }
  }
}

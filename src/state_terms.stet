// The terms in which claims speak of the stored rows. They use no index, and none of the code that
// loads a job.
part of state

// What a row holds, if it exists and belongs to this job.
pub spec fn opened<T: Copy>(row: Private<T>?, job: Str) -> T? {
  stored = try row
  stored.read(private_rows.read_as(job))
}

pub spec fn State.asks_about(self, job: Str, question: Text, passage_id: Str) -> Bool {
  opened(@questions.row((job, question)), job) is some(asked)
    and asked.answer is none
    and asked.passages.has(passage_id)
}

// A passage is held just while one of its own job's unanswered questions names it.
pub spec fn State.holds(self, job: Str, passage_id: Str) -> Bool {
  any question: Text { @asks_about(job, question, passage_id) }
}

pub spec fn State.has_work(self, job: Str, work: Work) -> Bool {
  opened(@passages.row((job, work.id)), job) == work.passage
    and work.is_held == @holds(job, work.id)
}

// These are the job's passages, each of them once.
pub spec fn State.has_just(self, job: Str, works: [Work]) -> Bool {
  (every work in works { @has_work(job, work) })
    and (every id: Text {
      if @passages.has((job, id)) { works.any(work => work.id == id) }
    })
    and every j in 0..works.size {
      every i in 0..j { works[i].id != works[j].id }
    }
}

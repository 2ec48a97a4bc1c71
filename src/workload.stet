// Adds to a job's checkpoints what its people's other jobs ask of them on the same dates.
import format { Flat }
import json { Json }
import time { Date }
import ./checkpoints { Checkpoint, Target, WordsAsked }

// What one of the other jobs asks.
pub data Demand { title: Text, words: WordsAsked }

// By job id.
pub type Demands = Map<Text, Demand>

pub data Day { date: Date, people: List<Workload> }
pub Day is Json

pub data Workload { target: Flat<Target>, other_jobs: List<OtherJob>, words_in_all_jobs: Int }
pub data OtherJob { id: Text, title: Text, words: Int }

pub fn Day.new(checkpoint: Checkpoint, others: Demands) -> Day {
  // The checkpoint's own figures stay as they are.
  claim result.date == checkpoint.date
  claim result.people.map(person => person.target.value) == checkpoint.people
  claim every person in result.people { person.lists_just(others, result.date) }
  claim every person in result.people { person.counts_each_job_once() and person.is_in_order() }

  date = checkpoint.date
  Day { date, people: checkpoint.people.map(target => Workload(target, date, others)) }
}

fn Workload.new(target: Target, date: Date, others: Demands) -> Workload {
  claim result.target.value == target
  claim result.lists_just(others, date)
  claim result.counts_each_job_once() and result.is_in_order()

  var other_jobs = others.filter_map((id, demand) => {
    words = try demand.words.get(target.id)?.get(date)
    if words > 0 { OtherJob { id, title: demand.title, words } } else { none }
  })

  other_jobs.sort_by(job => (-job.words, job.id[..]))
  words_in_all_jobs = target.words + other_jobs.sum(job => job.words)
  Workload { target: Flat(target), other_jobs, words_in_all_jobs }
}

spec fn Demand.words_for(self, member: Str, date: Date) -> Int {
  @words.get(member)?.get(date) else 0
}

// A job is listed just if it asks this person for words on that date, and with those words.
spec fn Workload.lists_just(self, others: Demands, date: Date) -> Bool {
  member = @target.value.id
  (every job in @other_jobs {
    others.get(job.id) is some(demand)
      and job.title == demand.title
      and job.words == demand.words_for(member, date)
      and job.words > 0
  })
    and every id, demand in others {
      if demand.words_for(member, date) > 0 { @other_jobs.any(job => job.id == id) }
    }
}

spec fn Workload.counts_each_job_once(self) -> Bool {
  @words_in_all_jobs == @target.value.words + @other_jobs.sum(job => job.words)
    and every j, later in @other_jobs {
      every i in 0..j { @other_jobs[i].id != later.id }
    }
}

spec fn Workload.is_in_order(self) -> Bool {
  every j, later in @other_jobs {
    every i in 0..j {
      @other_jobs[i].words > later.words
        or (@other_jobs[i].words == later.words and @other_jobs[i].id <= later.id)
    }
  }
}

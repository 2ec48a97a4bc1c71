// Adds to a job's checkpoints what its people's other jobs ask of them on the same dates.
import format { Flat }
import json { Json }
import time { Date }
import ./checkpoints { Checkpoint, Target, WordsAsked }

// What one of the other jobs asks.
pub data Demand { title: Text, words: WordsAsked }

// By job id.
pub type Demands = Map<Text, Demand>

pub data Day { date: Date, people: List<Workload> }
pub Day is Json

pub data Workload { target: Flat<Target>, other_jobs: List<OtherJob>, words_in_all_jobs: Int }
pub data OtherJob { id: Text, title: Text, words: Int }

pub fn Day.new(checkpoint: Checkpoint, others: Demands) -> Day {
  date = checkpoint.date
  Day { date, people: checkpoint.people.map(target => Workload(target, date, others)) }
}

fn Workload.new(target: Target, date: Date, others: Demands) -> Workload {
  var other_jobs = others.filter_map((id, demand) => {
    words = try demand.words.get(target.id)?.get(date)
    if words > 0 { OtherJob { id, title: demand.title, words } } else { none }
  })

  other_jobs.sort_by(job => (-job.words, job.id[..]))
  words_in_all_jobs = target.words + other_jobs.sum(job => job.words)
  Workload { target: Flat(target), other_jobs, words_in_all_jobs }
}

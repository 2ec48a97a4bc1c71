// The stored data, and the rules that every change to it has to pass.
import time { Date }
import server/private_rows { Private }
import server/saved_state { Tx }
import server/store
import ./calendar { Calendar }

pub type Title = Text where 1 <= it.size <= 200

pub data Job { title: Title, creator: Text, deadline: Date, calendar: Calendar }

pub data JobIndexes { creator: store.Index<Text> }

pub JobIndexes is store.Indexes<Text, Private<Job>> {
  fn add_keys(edit self, _id: Text, stored: Private<Job>) {
    creator = stored.read_for_index(@creator).creator
    @creator.add(creator)
  }
}

// A private row's owner is the id of its job.
pub type State {
  pub jobs: store.Table<Text, Private<Job>, store.InMemory, JobIndexes> = store.Table(),
}

pub State is store.Tables

pub const database = saved_state.Database<State>.new()

pub State is saved_state.Stored {
  keeps_members = true

  fn rules(_before: State, after: State, edit tx: Tx) {
    State { jobs } = after  // A new table won't compile until it's listed here.

    few_jobs = jobs.count_by(it => it.creator, tx.user_id) <= 1_000
    tx.guard_rule("job quota", few_jobs, message: "You can keep at most 1,000 jobs.")
  }
}

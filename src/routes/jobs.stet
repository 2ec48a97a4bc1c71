// The routes for a job as a whole.
import error
import json { Json }
import time { Date }
import server/http { Created, Reply, Request, Response, SignedIn }
import server/private_rows { Private }
import server/verbs { Verbs }
import ../calendar { Calendar }
import ../crew { Seat }
import ../state { database, Job, Title }

pub fn add_routes(edit router: http.Router<Text>) { router.write("POST /jobs", create) }

data NewJob is Json { title: Title, deadline: Date, calendar: Calendar = Calendar {} }
data JobView is Json { id: Text, title: Text, deadline: Date, calendar: Calendar }

fn create(caller: SignedIn<Text>, request: Request, new: NewJob) -> Response {
  database.write(request, caller, (state, tx) => {
    id = tx.new_id()
    job = Job {
      title: new.title,
      creator: tx.user_id,
      deadline: new.deadline,
      calendar: new.calendar,
    }

    state.jobs.insert(id, Private(id, job))
    name = error.found(tx.members.get(tx.user_id)).name
    seat = Seat { name, role: :manager, daily_words: none }
    state.seats.insert((id, tx.user_id), Private(id, seat))
    Created(JobView { id, title: job.title, deadline: job.deadline, calendar: job.calendar })
      .respond()
  })
}

// The routes for a job as a whole.
import json { Json }
import time { Date }
import server/http { Created, Reply, Request, Response, SignedIn }
import server/private_rows { Private }
import server/verbs { Verbs }
import ../state { database, Job, Title }

pub fn add_routes(edit router: http.Router<Text>) { router.write("POST /jobs", create) }

data NewJob is Json { title: Title, deadline: Date }
data JobView is Json { id: Text, title: Text, deadline: Date }

fn create(caller: SignedIn<Text>, request: Request, new: NewJob) -> Response {
  database.write(request, caller, (state, tx) => {
    id = tx.new_id()
    job = Job { title: new.title, creator: tx.user_id, deadline: new.deadline }
    state.jobs.insert(id, Private(id, job))
    Created(JobView { id, title: job.title, deadline: job.deadline }).respond()
  })
}

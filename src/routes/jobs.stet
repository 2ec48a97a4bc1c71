// The routes for a job as a whole.
import error
import json { Json }
import time { Date }
import server/http { Created, Reply, Request, Response, SignedIn }
import server/private_rows { Private }
import server/verbs { Verbs }
import ../access
import ../calendar { Calendar, Holidays }
import ../crew { Seat }
import ../state { database, Job, Title }
import ./paging { Page, Wanted }

pub fn add_routes(edit router: http.Router<Text>) {
  router.read("GET /jobs", list)
  router.write("POST /jobs", create)
  router.read("GET /jobs/:job", show)
  router.write("PATCH /jobs/:job", change)
  router.write("DELETE /jobs/:job", delete)
}

data JobView is Json { id: Text, title: Text, deadline: Date, calendar: Calendar }

fn view(id: Str, job: Job) -> JobView {
  JobView { id, title: job.title, deadline: job.deadline, calendar: job.calendar }
}

fn list(caller: SignedIn<Text>, request: Request, wanted: Wanted) -> Page<JobView> {
  database.read(request, state => {
    seats = state.seats.all_with_key(it => it.member, caller.id)
    page = seats.page(wanted.from, wanted.limit, ((job, _), _) => {
      view(job, access.viewer_for(state, caller, job).job(state))
    })

    Page { items: page.items, next: page.next }
  })
}

data NewJob is Json { title: Title, deadline: Date, calendar: Calendar = Calendar {} }

fn create(caller: SignedIn<Text>, request: Request, new: NewJob) -> Response {
  NewJob { title, deadline, calendar } = new
  database.write(request, caller, (state, tx) => {
    id = tx.new_id()
    job = Job { title, creator: tx.user_id, deadline, calendar }
    state.jobs.insert(id, Private(id, job))
    name = error.found(tx.members.get(tx.user_id)).name
    seat = Seat { name, role: :manager, daily_words: none }
    state.seats.insert((id, tx.user_id), Private(id, seat))
    Created(view(id, job)).respond()
  })
}

fn show(caller: SignedIn<Text>, request: Request, job: Str) -> JobView {
  database.read(request, state => view(job, access.viewer_for(state, caller, job).job(state)))
}

data Editable is Json { title: Title, deadline: Date, holidays: Holidays }

fn change(
  caller: SignedIn<Text>,
  request: Request,
  job: Str,
  patch: http.Patch<Editable>,
) -> Response {
  database.write(request, caller, (state, tx) => {
    var row = access.writer_for(state, tx, job, :manage).job(state)
    current = Editable { title: row.title, deadline: row.deadline, holidays: row.calendar.holidays }
    edited = patch.applied_to(current)
    row.title = edited.title
    row.deadline = edited.deadline
    row.calendar.holidays = edited.holidays
    state.jobs.put(job, Private(job, row))
    http.json_of(200, view(job, row))
  })
}

fn delete(caller: SignedIn<Text>, request: Request, job: Str) -> Response {
  database.write(request, caller, (state, tx) => {
    _ = access.writer_for(state, tx, job, :manage)
    state.remove_job(job)
    http.empty(204)
  })
}

// The routes for a job as a whole.
import error
import json { Json }
import time { Date }
import server/http { Created, Reply, Request, Response, SignedIn }
import server/private_rows { Private }
import server/verbs { Verbs }
import ../access
import ../calendar { Calendar, Holidays }
import ../changes
import ../crew { Seat }
import ../extension { Baseline, Silence }
import ../passage
import ../state { database, Job, Title }
import ./paging { Page, Wanted }

pub fn add_routes(edit router: http.Router<Text>) {
  router.read("GET /jobs", list)
  router.write("POST /jobs", create)
  router.read("GET /jobs/:job", show)
  router.write("PATCH /jobs/:job", change)
  router.write("DELETE /jobs/:job", delete)
  router.write("POST /jobs/:job/start", start)
  router.write("POST /jobs/:job/replan", replan)
}

data JobView { id: Text, title: Text, deadline: Date, calendar: Calendar, started_at: Moment? }
JobView is Json { writes_null = true }

fn view(id: Str, job: Job) -> JobView {
  started_at = job.baseline?.started_at
  JobView { id, title: job.title, deadline: job.deadline, calendar: job.calendar, started_at }
}

fn list(caller: SignedIn<Text>, request: Request, wanted: Wanted) -> Page<JobView> {
  database.read(request, state => {
    seats = state.seats.all_with_key(it => it.member, caller.id)
    page = seats.page(wanted.from, wanted.limit, ((job, _), _) => {
      view(job, access.viewer_for(state, caller, job).job(state))
    })

    Page { items: page.items, next: page.next }
  })
}

data NewJob is Json { title: Title, deadline: Date, calendar: Calendar = Calendar {} }

fn create(caller: SignedIn<Text>, request: Request, new: NewJob) -> Response {
  NewJob { title, deadline, calendar } = new
  database.write(request, caller, (state, tx) => {
    id = tx.new_id()
    job = Job { title, creator: tx.user_id, deadline, calendar }
    state.jobs.insert(id, Private(id, job))
    name = error.found(tx.members.get(tx.user_id)).name
    seat = Seat { name, role: :manager, daily_words: none }
    state.seats.insert((id, tx.user_id), Private(id, seat))
    Created(view(id, job)).respond()
  })
}

fn show(caller: SignedIn<Text>, request: Request, job: Str) -> JobView {
  database.read(request, state => view(job, access.viewer_for(state, caller, job).job(state)))
}

data Editable is Json { title: Title, deadline: Date, holidays: Holidays }

fn change(
  caller: SignedIn<Text>,
  request: Request,
  job: Str,
  patch: http.Patch<Editable>,
) -> Response {
  database.write(request, caller, (state, tx) => {
    viewer = changes.begin(edit state, tx, job, :manage)
    var row = viewer.job(state)
    current = Editable { title: row.title, deadline: row.deadline, holidays: row.calendar.holidays }
    edited = patch.applied_to(current)
    is_rescheduled = edited.deadline != current.deadline or edited.holidays != current.holidays
    before = copy state
    row.title = edited.title
    row.deadline = edited.deadline
    row.calendar.holidays = edited.holidays
    state.save_job(job, row)
    if is_rescheduled { changes.follow(edit state, viewer, before, tx.now, :terms) }
    http.json_of(200, view(job, row))
  })
}

fn delete(caller: SignedIn<Text>, request: Request, job: Str) -> Response {
  database.write(request, caller, (state, tx) => {
    _ = changes.begin(edit state, tx, job, :manage)
    state.remove_job(job)
    http.empty(204)
  })
}

// Fixes what was agreed with the client, which extensions are measured from.
fn start(caller: SignedIn<Text>, request: Request, job: Str) -> Response {
  database.write(request, caller, (state, tx) => {
    viewer = changes.begin(edit state, tx, job, :manage)
    var row = viewer.job(state)
    if row.baseline is not none {
      fail error.conflict("it has already started", code: "started")
    }

    weighted_words = passage.weighted_words(viewer.works(state))
    if weighted_words == 0 {
      fail error.conflict("enter the agreed passages first", code: "empty")
    }

    daily_words = extension.team_capacity(viewer.seats(state).values())
      else fail error.conflict("a job needs a translator and a reviewer", code: "unstaffed")

    row.baseline = Baseline {
      started_at: tx.now,
      deadline: row.deadline,
      weighted_words,
      daily_words,
      silence: Silence(tx.now),
    }

    state.save_job(job, row)
    changes.replan(edit state, viewer, tx.now)
    http.json_of(200, view(job, row))
  })
}

// Spreads the work that's left over the time that's left.
fn replan(caller: SignedIn<Text>, request: Request, job: Str) -> Response {
  database.write(request, caller, (state, tx) => {
    viewer = changes.begin(edit state, tx, job, :manage)
    if viewer.job(state).baseline is none {
      fail error.conflict("it hasn't started", code: "not_started")
    }

    changes.replan(edit state, viewer, tx.now)
    http.empty(204)
  })
}

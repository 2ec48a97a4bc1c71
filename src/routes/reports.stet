// The routes that say how a job is going.
import server/http { Request, SignedIn }
import server/verbs { Verbs }
import ../access { Viewer }
import ../calendar { WorkClock }
import ../report { Report }
import ../snapshot { Snapshot }
import ../state { database, State }

pub fn add_routes(edit router: http.Router<Text>) {
  router.read("GET /jobs/:job/report", show_report)
}

fn show_report(caller: SignedIn<Text>, request: Request, job: Str) -> Report {
  now = Clock.now()
  database.read(request, state => Report(load(state, access.viewer_for(state, caller, job), now)))
}

fn load(state: State, viewer: Viewer, now: Moment) -> Snapshot {
  job = viewer.job(state)
  Snapshot {
    now,
    clock: WorkClock(job.calendar),
    deadline: job.deadline,
    baseline: job.baseline,
    seats: viewer.seats(state),
    works: viewer.works(state),
  }
}

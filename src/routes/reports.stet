// The routes that say how a job is going.
import time { Date }
import server/http { Request, SignedIn }
import server/verbs { Verbs }
import ../access
import ../adjust
import ../checkpoints { Checkpoint }
import ../report { Report }
import ../state { database }
import ./paging { Page, PageSize }

pub fn add_routes(edit router: http.Router<Text>) {
  router.read("GET /jobs/:job/report", show_report)
  router.read("GET /jobs/:job/checkpoints", list_checkpoints)
}

fn show_report(caller: SignedIn<Text>, request: Request, job: Str) -> Report {
  now = Clock.now()
  database.read(
    request,
    state => Report(access.viewer_for(state, caller, job).snapshot(state, now)),
  )
}

data WantedDays is http.Query { from: Date?, limit: PageSize = 50 }

fn list_checkpoints(
  caller: SignedIn<Text>,
  request: Request,
  job: Str,
  wanted: WantedDays,
) -> Page<Checkpoint> {
  now = Clock.now()
  database.read(request, state => {
    var snapshot = access.viewer_for(state, caller, job).snapshot(state, now)

    // A job that hasn't started is shown with the tempos that its start would give its people.
    if snapshot.tempo is none and snapshot.has_days() { adjust.replan(edit snapshot) }
    var items = checkpoints.upcoming(snapshot, wanted.from, wanted.limit + 1)
    next = items.get(wanted.limit).map(checkpoint => "{checkpoint.date}")
    items.truncate(wanted.limit)
    Page { items, next }
  })
}

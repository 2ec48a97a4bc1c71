// The routes that say how a job is going.
import time { Date }
import server/http { Request, SignedIn }
import server/verbs { Verbs }
import ../access
import ../adjust
import ../checkpoints { Checkpoint }
import ../report { Report }
import ../state { database, opened, State }
import ../workload { Day, Demand, Demands }
import ./paging { Page, PageSize }

pub fn add_routes(edit router: http.Router<Text>) {
  router.read("GET /jobs/:job/report", show_report)
  router.read("GET /jobs/:job/checkpoints", list_checkpoints)
}

fn show_report(caller: SignedIn<Text>, request: Request, job: Str) -> Report {
  now = Clock.now()
  database.read(
    request,
    state => Report(access.viewer_for(state, caller, job).snapshot(state, now)),
  )
}

data WantedDays is http.Query { from: Date?, limit: PageSize = 50 }

fn list_checkpoints(
  caller: SignedIn<Text>,
  request: Request,
  job: Str,
  wanted: WantedDays,
) -> Page<Day> {
  now = Clock.now()
  database.read(request, state => {
    var snapshot = access.viewer_for(state, caller, job).snapshot(state, now)

    // A job that hasn't started is shown with the order and the tempos that its start would give.
    if snapshot.tempo is none { adjust.replan(edit snapshot) }
    var items = checkpoints.upcoming(snapshot, wanted.from, wanted.limit + 1)
    next = items.get(wanted.limit).map(checkpoint => "{checkpoint.date}")
    items.truncate(wanted.limit)
    others = other_demands(state, caller, job, items, now)
    Page { items: items.map(checkpoint => Day(checkpoint, others)), next }
  })
}

// What the other started jobs ask of a page's people on its dates. Only a job's own people can see
// it, so these are just the jobs that the caller is on.
fn other_demands(
  state: State,
  caller: SignedIn<Text>,
  job: Str,
  page: [Checkpoint],
  now: Moment,
) -> Demands {
  claim if succeeds {
    every id, demand in result {
      id != job
        and state.seats.has((id, caller.id))
        and opened(state.jobs.row(id), id) is some(other)
        and other.baseline is not none
        and other.title == demand.title
    }
  }

  first = page.first() else return Demands()
  members = Set.of(first.people.map(target => target.id))
  dates = page.map(checkpoint => checkpoint.date)

  var others = Demands()
  for (id, _) in state.seats.all_with_key(it => it.member, caller.id).keys() {
    if id == job or not members.any(member => state.seats.has((id, member))) { continue }
    viewer = access.viewer_for(state, caller, id)
    other = viewer.job(state)
    if other.baseline is none { continue }
    words = checkpoints.words_asked(viewer.snapshot(state, now), members, dates)
    if not words.is_empty() { others[id] = Demand { title: other.title, words } }
  }

  others
}

// The routes for a job's people, their roles and their daily capacities.
import error
import json { Json }
import time { Date }
import server/http { Request, Response, SignedIn }
import server/private_rows { Private }
import server/verbs { Verbs }
import ../access { Viewer }
import ../adjust { Change }
import ../calendar { Weekdays, WorkClock }
import ../changes
import ../crew { Capacity, Dates, DayCapacity, Days, Role, Seat }
import ../passage { Stage }
import ../roster
import ../state { database, State, Title }
import ./paging { Page, Wanted }

pub fn add_routes(edit router: http.Router<Text>) {
  router.read("GET /jobs/:job/people", list)
  router.write("PUT /jobs/:job/people/:member", set_seat)
  router.write("DELETE /jobs/:job/people/:member", remove)
  router.write("PUT /jobs/:job/people/:member/days", set_days)
}

data PersonView is Json { id: Text, name: Text, role: Role, daily_words: Int?, days: List<DayView> }
data DayView { date: Date, words: Int }

fn view(id: Str, seat: Seat) -> PersonView {
  days = seat.days.map((date, words) => DayView { date, words }).sorted_by(day => day.date)
  PersonView { id, name: seat.name, role: seat.role, daily_words: seat.daily_words, days }
}

fn list(caller: SignedIn<Text>, request: Request, job: Str, wanted: Wanted) -> Page<PersonView> {
  database.read(request, state => {
    viewer = access.viewer_for(state, caller, job)
    rows = state.seats.all().under(job)
    page = rows.page(wanted.from, wanted.limit, ((_, id), row) => view(id, viewer.open(row)))
    Page { items: page.items, next: page.next }
  })
}

// The manager gives the name, so that a member's id doesn't reveal the name that they sign in with.
data NewSeat is Json { name: Title, role: Role, daily_words: Capacity? }

fn set_seat(
  caller: SignedIn<Text>,
  request: Request,
  job: Str,
  member: Str,
  new: NewSeat,
) -> Response {
  error.check(
    (new.role is :manager) == (new.daily_words is none),
    "translators and reviewers need daily_words, and managers have none",
  )

  database.write(request, caller, (state, tx) => {
    viewer = changes.begin(edit state, tx, job, :manage)
    if tx.members.get(member) is none { fail error.not_found() }
    was = state.seats.get(viewer.key(member)).map(row => viewer.open(row))
    days = if new.role is :manager { Days() } else { was?.days else Days() }
    seat = Seat { name: new.name, role: new.role, daily_words: new.daily_words, days }
    before = copy state
    state.seats.put(viewer.key(member), Private(job, seat))
    check_staffed(state, viewer)
    if change_of_seat(was, seat) is some(change) {
      changes.follow(edit state, viewer, before, tx.now, change)
    }

    http.json_of(200, view(member, seat))
  })
}

// It's none if only their name can have changed.
fn change_of_seat(was: Seat?, seat: Seat) -> Change? {
  earlier = was else return :seat
  if earlier == Seat { ..seat, name: earlier.name } { return none }
  if earlier.daily_words == seat.daily_words { return :seat }
  match earlier.role {
    :manager => :seat
    :translator => :translator_capacity
    :reviewer => :terms
  }
}

// `words` has to be sent, and null clears the dates.
data NewDays is Json { from: Date, to: Date?, weekdays: Weekdays?, words: DayCapacity?? }

fn set_days(
  caller: SignedIn<Text>,
  request: Request,
  job: Str,
  member: Str,
  new: NewDays,
) -> Response {
  words = error.check_field("words", new.words, "is needed")
  dates = Dates { from: new.from, to: new.to else new.from, weekdays: new.weekdays }
  error.check(dates.from <= dates.to, "`to` can't be before `from`")

  database.write(request, caller, (state, tx) => {
    viewer = changes.begin(edit state, tx, job, :manage)
    was = viewer.open(error.found(state.seats.get(viewer.key(member))))
    if was.role is :manager {
      fail error.conflict("a manager has no capacity", code: "no_capacity")
    }

    clock = WorkClock(viewer.job(state).calendar)
    if clock.has_closed(dates.from, tx.now) {
      fail error.conflict("the first of those days has closed", code: "day_closed")
    }

    seat = was.with_days(dates, words)
      else fail error.conflict("a person can have at most 1,000 dates", code: "too_many_days")
    has_effect = roster.unusual_days(seat, clock) != roster.unusual_days(was, clock)
    before = copy state
    state.seats.put(viewer.key(member), Private(job, seat))
    if has_effect { changes.follow(edit state, viewer, before, tx.now, :days) }
    http.json_of(200, view(member, seat))
  })
}

fn remove(caller: SignedIn<Text>, request: Request, job: Str, member: Str) -> Response {
  database.write(request, caller, (state, tx) => {
    viewer = changes.begin(edit state, tx, job, :manage)
    if not state.seats.has(viewer.key(member)) { fail error.not_found() }
    state.seats.remove(viewer.key(member))
    check_staffed(state, viewer)
    tx.withhold_stored_responses(member)
    http.empty(204)
  })
}

// Fails if a change of seats has left the job without someone that it needs.
fn check_staffed(state: State, viewer: Viewer) {
  seats = viewer.seats(state)
  if not seats.any((_, seat) => seat.role is :manager) {
    fail error.conflict("a job needs a manager", code: "last_manager")
  }

  for work in viewer.works(state) {
    for stage in Stage.all {
      if work.passage.work_left(stage) > 0
          and seats.get(work.passage.person(stage))?.role != stage.role {
        fail error.conflict(
          "give their unfinished passages to someone else first",
          code: "unstaffed",
        )
      }
    }
  }
}

// Who may do what. Everyone on a job can read all of it, and their role says what they can change.
import error
import server/http
import server/private_rows { Private, Reader }
import server/saved_state { Tx }
import ./calendar { WorkClock }
import ./crew { Role, Seat }
import ./order { Order }
import ./passage { Passage, Stage, Work }
import ./roster
import ./snapshot { OpenQuestion, Snapshot }
import ./state { Job, opened, Question, State }

// Someone who has a seat on a job. It's the only way for a handler to look inside that job's rows.
pub check Viewer { reader: Reader, member: Text, role: Role }

// To anyone without a seat, a job doesn't exist.
pub fn viewer_for(state: State, caller: http.SignedIn<Text>, job: Str) -> Viewer {
  claim if succeeds { state.seats.has((result.reader.owner, caller.id)) }
  claim if not state.seats.has((job, caller.id)) {
    fails refusal and identical(refusal, error.not_found())
  }

  seated(state, private_rows.read_as(job), caller.id)
}

// The same inside a change, for someone whose role allows the action.
pub fn writer_for(state: State, tx: Tx, job: Str, action: Action) -> Viewer {
  claim if succeeds { state.seats.has((result.reader.owner, tx.user_id)) }
  claim if not state.seats.has((job, tx.user_id)) {
    fails refusal and identical(refusal, error.not_found())
  }

  viewer = seated(state, private_rows.read_as(job), tx.user_id)
  if not may(viewer.role, action) { fail error.forbidden("your role doesn't allow that") }
  viewer
}

fn seated(state: State, take reader: Reader, member: Str) -> Viewer {
  stored = error.found(state.seats.get((reader.owner, member)))
  role = error.found(stored.read(reader)?.role)
  Viewer { reader, member, role }
}

pub type Action = manage | take_part

table may(role: Role, action: Action) -> Bool {
  :manager | _          => true
  _        | :manage    => false
  _        | :take_part => true
}

// People report their own work, and a manager can report anyone's.
pub fn Viewer.permit_report(self, work: Work, stage: Stage) {
  is_theirs = @role == stage.role and @member == work.passage.person(stage)
  if not is_theirs and @role is not :manager { fail error.forbidden("that's someone else's work") }
}

pub fn Viewer.job_id(self) -> Str { @reader.owner }

pub fn Viewer.key(self, id: Str) -> (Text, Text) { (@job_id(), id) }

pub fn Viewer.open<T: Copy>(self, stored: Private<T>) -> T {
  claim identical(opened(stored, @job_id()), some(result))

  stored.read(@reader) else panic("a row that's found under a job belongs to it")
}

pub fn Viewer.job(self, state: State) -> Job {
  claim identical(opened(state.jobs.row(@job_id()), @job_id()), some(result))

  state.job(@reader) else panic("a seat's job exists")
}

// The job's people, by member id.
pub fn Viewer.seats(self, state: State) -> Map<Text, Seat> {
  Map.of(state.seats.all().under(@job_id()).to_list(), (((_, id), row)) => (id, @open(row)))
}

fn Viewer.open_questions(self, state: State) -> List<OpenQuestion> {
  claim every open in result {
    opened(state.questions.row(@key(open.id)), @job_id()) is some(asked)
      and asked.answer is none
      and asked.passages == open.passages
  }

  claim every id: Text {
    if opened(state.questions.row(@key(id)), @job_id()) is some(asked) and asked.answer is none {
      result.any(open => open.id == id)
    }
  }

  keys = state.questions.all_with_key(it => it.unanswered, @job_id()).keys()
  prove every key in keys { key.0 == @job_id() }
  prove every key in keys {
    if opened(state.questions.row(key), @job_id()) is some(asked) { asked.answer is none }
  }

  prove every id: Text {
    if opened(state.questions.row(@key(id)), @job_id()) is some(asked) and asked.answer is none {
      keys.has(@key(id))
    }
  }

  keys.map(key => {
    Question { passages, asked_at, .. } =
      @open(state.questions.get(key) else panic("an index lists rows that exist"))
    OpenQuestion { id: key.1, passages, asked_at }
  })
}

// The ids of the passages that are waiting for an answer.
pub fn Viewer.held(self, state: State) -> Set<Text> {
  claim every id: Text { result.has(id) == state.holds(@job_id(), id) }

  var ids = Set<Text>()
  for question in @open_questions(state) { ids.extend(question.passages) }
  ids
}

// Whether all of these passages are waiting for an answer. It reads no more questions than it must.
pub fn Viewer.holds_all(self, state: State, ids: [Text]) -> Bool {
  var free = Set.of(ids)
  for key in state.questions.all_with_key(it => it.unanswered, @job_id()).keys() {
    question = @open(state.questions.get(key) else panic("an index lists rows that exist"))
    for id in question.passages { _ = free.swap_remove(id) }
    if free.is_empty() { break }
  }

  free.is_empty()
}

pub fn Viewer.work(self, state: State, id: Str) -> Work {
  claim if succeeds { result.id == id and state.has_work(@job_id(), result) }

  @to_work(id, error.found(state.passages.get(@key(id))), @held(state))
}

// The job's passages, in the order that they were entered.
pub fn Viewer.works(self, state: State) -> List<Work> {
  claim state.has_just(@job_id(), result)

  held = @held(state)
  rows = state.passages.all().under(@job_id()).to_list()
  prove every row in rows { row.0.0 == @job_id() }
  prove every j in 0..rows.size {
    every i in 0..j { rows[i].0 != rows[j].0 }
  }

  prove every id: Text {
    if state.passages.has(@key(id)) { rows.any(row => row.0 == @key(id)) }
  }

  rows.map((((_, id), stored)) => @to_work(id, stored, held))
}

pub fn Viewer.to_work(self, id: Str, stored: Private<Passage>, held: Set<Text>) -> Work {
  Work { id, passage: @open(stored), is_held: held.has(id) }
}

pub fn Viewer.snapshot(self, state: State, now: Moment) -> Snapshot {
  claim state.has_just(@job_id(), result.works)
  claim opened(state.jobs.row(@job_id()), @job_id()) is some(job)
    and result.baseline == job.baseline
    and result.deadline == job.deadline
    and identical(result.clock, WorkClock(job.calendar))
    and result.now == now

  Job { calendar, deadline, baseline, tempo, .. } = @job(state)
  (clock, seats) = (WorkClock(calendar), @seats(state))
  rosters = roster.of_team(seats, clock, deadline)
  Snapshot {
    now,
    clock,
    deadline,
    baseline,
    tempo,
    head_starts: state.head_starts.get(@job_id()).map(row => @open(row)) else Map(),
    settled_at: state.settled_at.get(@job_id()).map(row => @open(row)),
    fixed_order: Order.of(state.places.get(@job_id()).map(row => @open(row)) else Map()),
    fallback: Order.of(state.fallbacks.get(@job_id()).map(row => @open(row)) else Map()),
    allowances: state.allowances.get(@job_id()).map(row => @open(row)) else Map(),
    day_totals: state.day_totals.get(@job_id()).map(row => @open(row)) else Map(),
    seats,
    rosters,
    works: @works(state),
    open_questions: @open_questions(state),
  }
}

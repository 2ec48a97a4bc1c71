// Who may do what. Everyone on a job can read all of it, and their role says what they can change.
import error
import server/http
import server/private_rows { Private, Reader }
import server/saved_state { Tx }
import ./calendar { WorkClock }
import ./crew { Role, Seat }
import ./passage { Passage, Stage, Work }
import ./snapshot { OpenQuestion, Snapshot }
import ./state { Job, opened, Question, State }

// Someone who has a seat on a job. It's the only way for a handler to look inside that job's rows.
pub check Viewer { reader: Reader, member: Text, role: Role }

// To anyone without a seat, a job doesn't exist.
pub fn viewer_for(state: State, caller: http.SignedIn<Text>, job: Str) -> Viewer {
  claim if succeeds { state.seats.has((result.reader.owner, caller.id)) }

  seated(state, private_rows.read_as(job), caller.id)
}

// The same inside a change, for someone whose role allows the action.
pub fn writer_for(state: State, tx: Tx, job: Str, action: Action) -> Viewer {
  claim if succeeds { state.seats.has((result.reader.owner, tx.user_id)) }

  viewer = seated(state, private_rows.read_as(job), tx.user_id)
  if not may(viewer.role, action) { fail error.forbidden("your role doesn't allow that") }
  viewer
}

fn seated(state: State, take reader: Reader, member: Str) -> Viewer {
  stored = error.found(state.seats.get((reader.owner, member)))
  role = error.found(stored.read(reader)?.role)
  Viewer { reader, member, role }
}

pub type Action = manage | take_part

table may(role: Role, action: Action) -> Bool {
  :manager | _          => true
  _        | :manage    => false
  _        | :take_part => true
}

// People report their own work, and a manager can report anyone's.
pub fn Viewer.permit_report(self, work: Work, stage: Stage) {
  is_theirs = @role == stage.role and @member == work.passage.person(stage)
  if not is_theirs and @role is not :manager { fail error.forbidden("that's someone else's work") }
}

pub fn Viewer.job_id(self) -> Str { @reader.owner }

pub fn Viewer.key(self, id: Str) -> (Text, Text) { (@job_id(), id) }

pub fn Viewer.open<T: Copy>(self, stored: Private<T>) -> T {
  stored.read(@reader) else panic("a row that's found under a job belongs to it")
}

pub fn Viewer.job(self, state: State) -> Job {
  claim identical(opened(state.jobs.row(@job_id()), @job_id()), some(result))

  state.job(@reader) else panic("a seat's job exists")
}

// The job's people, by member id.
pub fn Viewer.seats(self, state: State) -> Map<Text, Seat> {
  Map.of(state.seats.all().under(@job_id()).to_list(), (((_, id), row)) => (id, @open(row)))
}

fn Viewer.open_questions(self, state: State) -> List<OpenQuestion> {
  var found = List<OpenQuestion>()
  for row in state.questions.all_with_key(it => it.unanswered, @job_id()) {
    Question { passages, asked_at, .. } = @open(row.value())
    found.push(OpenQuestion { id: row.key().1, passages, asked_at })
  }

  found
}

// The ids of the passages that are waiting for an answer.
pub fn Viewer.held(self, state: State) -> Set<Text> {
  var ids = Set<Text>()
  for question in @open_questions(state) { ids.extend(question.passages) }
  ids
}

pub fn Viewer.work(self, state: State, id: Str) -> Work {
  @to_work(id, error.found(state.passages.get(@key(id))), @held(state))
}

// The job's passages, in the order that they were entered.
pub fn Viewer.works(self, state: State) -> List<Work> {
  held = @held(state)
  state.passages.all().under(@job_id()).map(row => @to_work(row.key().1, row.value(), held))
}

pub fn Viewer.to_work(self, id: Str, stored: Private<Passage>, held: Set<Text>) -> Work {
  Work { id, passage: @open(stored), is_held: held.has(id) }
}

pub fn Viewer.snapshot(self, state: State, now: Moment) -> Snapshot {
  Job { calendar, deadline, baseline, tempo, .. } = @job(state)
  Snapshot {
    now,
    clock: WorkClock(calendar),
    deadline,
    baseline,
    tempo,
    seats: @seats(state),
    works: @works(state),
    open_questions: @open_questions(state),
  }
}

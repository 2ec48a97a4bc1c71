// The routes for questions to the client. Anyone on a job can ask, and a manager records the
// answer.
import error
import json { Json }
import server/http { Created, Reply, Request, Response, SignedIn }
import server/private_rows { Private }
import server/verbs { Verbs }
import ../access { Viewer }
import ../changes
import ../state { Answer, database, Message, opened, PassageIds, Question, State }
import ./paging { Page, Wanted }

pub fn add_routes(edit router: http.Router<Text>) {
  router.read("GET /jobs/:job/questions", list)
  router.write("POST /jobs/:job/questions", ask)
  router.write("POST /jobs/:job/questions/:id/answer", record_answer)
}

data QuestionView {
  id: Text,
  text: Text,
  passages: List<Text>,
  asked_by: Text,
  asked_at: Moment,
  answer: Answer?,
}

QuestionView is Json { writes_null = true }

fn view(id: Str, question: Question) -> QuestionView {
  Question { text, passages, asked_by, asked_at, answer } = question
  QuestionView { id, text, passages, asked_by, asked_at, answer }
}

fn list(caller: SignedIn<Text>, request: Request, job: Str, wanted: Wanted) -> Page<QuestionView> {
  database.read(request, state => {
    viewer = access.viewer_for(state, caller, job)
    rows = state.questions.all().under(job)
    page = rows.page(wanted.from, wanted.limit, ((_, id), row) => view(id, viewer.open(row)))
    Page { items: page.items, next: page.next }
  })
}

data NewQuestion is Json { text: Message, passages: PassageIds }

fn ask(caller: SignedIn<Text>, request: Request, job: Str, new: NewQuestion) -> Response {
  NewQuestion { text, passages } = new
  database.write(request, caller, (state, tx) => {
    viewer = changes.begin(edit state, tx, job, :take_part)
    error.check(
      passages.all(id => state.passages.has(viewer.key(id))),
      "this job has no such passage",
    )

    before = copy state
    question_id = tx.new_id()
    question = Question { text, passages, asked_by: tx.user_id, asked_at: tx.now }
    state.questions.insert(viewer.key(question_id), Private(job, question))
    if not viewer.holds_all(before, passages) {  // Otherwise it blocks nothing new.
      changes.follow(edit state, viewer, before, tx.now, :question(question_id))
    }

    Created(view(question_id, question)).respond()
  })
}

data NewAnswer is Json { text: Message }

fn record_answer(
  caller: SignedIn<Text>,
  request: Request,
  job: Str,
  id: Str,
  new: NewAnswer,
) -> Response {
  database.write(request, caller, (state, tx) => {
    viewer = changes.begin(edit state, tx, job, :manage)
    before = copy state
    question = save_answer(edit state, viewer, id, Answer { text: new.text, at: tx.now })
    changes.follow(edit state, viewer, before, tx.now, :answer(id))
    http.json_of(200, view(id, question))
  })
}

fn save_answer(edit state: State, viewer: Viewer, id: Str, answer: Answer) -> Question {
  claim if succeeds {
    state.questions.differs_only_at(old state.questions, viewer.key(id))
      and opened((old state.questions).row(viewer.key(id)), viewer.job_id()) is some(was)
      and opened(state.questions.row(viewer.key(id)), viewer.job_id()) is some(saved)
      and was.answer is none
      and saved.passages == was.passages
  }

  var question = viewer.open(error.found(state.questions.get(viewer.key(id))))
  if question.answer is not none {
    fail error.conflict("it already has an answer", code: "answered")
  }

  question.answer = answer
  state.questions.put(viewer.key(id), Private(viewer.job_id(), question))
  question
}

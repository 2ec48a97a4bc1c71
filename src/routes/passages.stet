// The routes for a job's passages.
import error
import json { Json }
import server/http { Created, Reply, Request, Response, SignedIn }
import server/private_rows { Private }
import server/verbs { Verbs }
import ../access { Viewer }
import ../adjust { Change }
import ../changes
import ../passage { Passage, Refusal, Source, Stage, Tally, Words, Work }
import ../state { database, opened, State, Title }
import ./paging { Page, Wanted }

pub fn add_routes(edit router: http.Router<Text>) {
  router.read("GET /jobs/:job/passages", list)
  router.write("POST /jobs/:job/passages", create)
  router.read("GET /jobs/:job/passages/:id", show)
  router.write("PATCH /jobs/:job/passages/:id", change)
  router.write("DELETE /jobs/:job/passages/:id", delete)
  router.write("POST /jobs/:job/passages/:id/revisions", revise)
  router.write("PUT /jobs/:job/passages/:id/translated", report_translated)
  router.write("PUT /jobs/:job/passages/:id/reviewed", report_reviewed)
}

data PassageView is Json {
  id: Text,
  title: Text,
  translator: Text,
  reviewer: Text,
  revision: Int,
  source: Source,
  weighted_words: Int,
  words_translated: Int,
  words_reviewed: Int,
  tally: Tally,
}

fn view(work: Work) -> PassageView {
  Passage { title, translator, reviewer, revision, source, translated, reviewed } = work.passage
  PassageView {
    id: work.id,
    title,
    translator,
    reviewer,
    revision,
    source,
    weighted_words: source.weighted_words(),
    words_translated: translated,
    words_reviewed: reviewed,
    tally: work.tally(),
  }
}

fn list(caller: SignedIn<Text>, request: Request, job: Str, wanted: Wanted) -> Page<PassageView> {
  database.read(request, state => {
    viewer = access.viewer_for(state, caller, job)
    rows = state.passages.all().under(job)
    held = viewer.held(state)
    page = rows.page(wanted.from, wanted.limit, ((_, id), row) => {
      view(viewer.to_work(id, row, held))
    })

    Page { items: page.items, next: page.next }
  })
}

data NewPassage is Json { title: Title, source: Source, translator: Text, reviewer: Text }

fn create(caller: SignedIn<Text>, request: Request, job: Str, new: NewPassage) -> Response {
  database.write(request, caller, (state, tx) => {
    viewer = changes.begin(edit state, tx, job, :manage)
    entered = Passage(new.title, new.source, new.translator, new.reviewer)
    work = Work { id: tx.new_id(), passage: entered, is_held: false }
    if state.passages.has(viewer.key(work.id)) { panic("a new id isn't in use") }
    before = copy state
    save(edit state, viewer, work)
    changes.follow(edit state, viewer, before, tx.now, :new_text)
    Created(view(work)).respond()
  })
}

fn show(caller: SignedIn<Text>, request: Request, job: Str, id: Str) -> PassageView {
  database.read(request, state => view(access.viewer_for(state, caller, job).work(state, id)))
}

// These leave the text as it is, so changing them reopens nothing.
data Editable is Json { title: Title, translator: Text, reviewer: Text }

fn change(
  caller: SignedIn<Text>,
  request: Request,
  job: Str,
  id: Str,
  patch: http.Patch<Editable>,
) -> Response {
  database.write(request, caller, (state, tx) => {
    viewer = changes.begin(edit state, tx, job, :manage)
    var work = viewer.work(state, id)
    Passage { title, translator, reviewer, .. } = work.passage
    edited = patch.applied_to(Editable { title, translator, reviewer })
    has_new_translator = edited.translator != translator
    has_new_reviewer = edited.reviewer != reviewer
    if has_new_translator { check_seated(state, viewer, edited.translator, :translation) }
    if has_new_reviewer { check_seated(state, viewer, edited.reviewer, :review) }

    before = copy state
    work.passage.title = edited.title
    work.passage.translator = edited.translator
    work.passage.reviewer = edited.reviewer
    save(edit state, viewer, work)
    if has_new_translator or has_new_reviewer {
      handover = if has_new_translator { Change.new_translator } else { Change.new_reviewer }
      changes.follow(edit state, viewer, before, tx.now, handover)
    }

    http.json_of(200, view(work))
  })
}

fn delete(caller: SignedIn<Text>, request: Request, job: Str, id: Str) -> Response {
  database.write(request, caller, (state, tx) => {
    viewer = changes.begin(edit state, tx, job, :manage)
    before = copy state
    changes.discard(edit state, viewer, viewer.work(state, id).passage)
    state.passages.remove(viewer.key(id))
    changes.follow(edit state, viewer, before, tx.now, :deletion)
    http.empty(204)
  })
}

data NewRevision is Json { source: Source }

fn revise(
  caller: SignedIn<Text>,
  request: Request,
  job: Str,
  id: Str,
  new: NewRevision,
) -> Response {
  database.write(request, caller, (state, tx) => {
    viewer = changes.begin(edit state, tx, job, :manage)
    before = copy state
    work = reopen(edit state, viewer, id, new.source)
    changes.follow(edit state, viewer, before, tx.now, :new_text)
    Created(view(work)).respond()
  })
}

fn reopen(edit state: State, viewer: Viewer, id: Str, source: Source) -> Work {
  // The passage is saved with all of its words to do again, and no other passage changes.
  claim if succeeds {
    result.passage.source == source
      and result.passage.translated == 0
      and result.passage.reviewed == 0
      and state.passages.row(viewer.key(id)) == Private(viewer.job_id(), result.passage)
      and state.passages.differs_only_at(old state.passages, viewer.key(id))
  }

  var work = viewer.work(state, id)
  changes.discard(edit state, viewer, work.passage)
  work.passage.revise(source)
  save(edit state, viewer, work)
  work
}

// `words` is a running total, so a report that's sent twice counts once.
data Progress is Json { revision: Int, words: Words }

fn report_translated(
  caller: SignedIn<Text>,
  request: Request,
  job: Str,
  id: Str,
  progress: Progress,
) -> Response {
  database.write(request, caller, (state, tx) => {
    viewer = changes.begin(edit state, tx, job, :take_part)
    report(edit state, viewer, tx.now, id, :translation, progress)
  })
}

fn report_reviewed(
  caller: SignedIn<Text>,
  request: Request,
  job: Str,
  id: Str,
  progress: Progress,
) -> Response {
  database.write(request, caller, (state, tx) => {
    viewer = changes.begin(edit state, tx, job, :take_part)
    report(edit state, viewer, tx.now, id, :review, progress)
  })
}

fn report(
  edit state: State,
  viewer: Viewer,
  now: Moment,
  id: Str,
  stage: Stage,
  progress: Progress,
) -> Response {
  var work = viewer.work(state, id)
  viewer.permit_report(work, stage)
  was = work
  work.record(stage, progress.revision, progress.words) catch refusal { fail explain(refusal) }
  changes.prepare_report(edit state, viewer, now, was, stage, progress.words)
  save(edit state, viewer, work)
  http.json_of(200, view(work))
}

fn explain(refusal: Refusal) -> error.Error {
  match refusal {
    :held => error.conflict("the passage is waiting for the client's answer", code: "blocked")
    :old_revision => error.conflict("that isn't the passage's revision", code: "wrong_revision")
    :beyond_passage => error.conflict("the passage has fewer words", code: "beyond_passage")
    :ahead_of_translation =>
      error.conflict("more words would be reviewed than translated", code: "ahead_of_translation")
  }
}

// Work that's left always has someone to do it, since a schedule needs their capacity.
fn save(edit state: State, viewer: Viewer, work: Work) {
  claim if succeeds {
    identical(opened(state.passages.row(viewer.key(work.id)), viewer.job_id()), some(work.passage))
      and state.passages.differs_only_at(old state.passages, viewer.key(work.id))
  }

  for stage in Stage.all {
    if work.passage.work_left(stage) > 0 {
      check_seated(state, viewer, work.passage.person(stage), stage)
    }
  }

  if work.passage.translator == work.passage.reviewer {
    fail error.conflict("someone else has to review the passage", code: "own_review")
  }

  state.passages.put(viewer.key(work.id), Private(viewer.job_id(), work.passage))
}

fn check_seated(state: State, viewer: Viewer, member: Str, stage: Stage) {
  if viewer.seats(state).get(member)?.role != stage.role {
    fail error.conflict("the passage needs a {stage.role} who is on this job", code: "unstaffed")
  }
}

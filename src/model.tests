// A plain model of a started job, written from SPEC.md and NOTES.md with none of the server's code.
// Its time passes an hour at a time.
import time { Date }
import server/scenarios { power_loss, start, wait }
import ./scenes/steps { Team, progress }

// Picks a passage or a question. There are few, so that steps often meet.
pub type Pick = Int where 0 <= it <= 2
pub type Hundreds = Int where 1 <= it <= 3
pub type Hours = Int where 1 <= it <= 20

pub type Step =
  | add(Hundreds)
  | revise(Pick, Hundreds)
  | remove(Pick)
  | translate(Pick, Hundreds)
  | review(Pick, Hundreds)
  | finish(Pick)
  | ask(Pick, Pick)
  | answer(Pick)
  | replan
  | move_deadline
  | slow_down
  | set_days(Pick, Pick)
  | crash
  | pass(Hours)

data Part { id: Text, words: Int, revision: Int = 1, translated: Int = 0, reviewed: Int = 0 }
data Asked { id: Text, about: List<Text> }

pub type Model {
  team: Team,
  parts: List<Part> = [],
  unanswered: List<Asked> = [],
  hour: Int = 9,  // It's counted from midnight on the first Monday.
  silent_hours: Int = 0,
  discarded: Int = 0,
}

const agreed_words = 300

// The job starts with two passages, and a question about the first.
pub fn Model.new() -> Model {
  var model = Model { team: Team() }
  for step in [Step.add(1), :add(2), :ask(0, 0)] { model.take_step(step) }
  model.team.start()
  model
}

// Takes the step both here and on the server.
pub fn Model.take_step(edit self, step: Step) {
  match step {
    :add(size) => @parts.push(Part { id: @team.add_passage(100 * size), words: 100 * size })
    :revise(at, size) => if at < @parts.size {
      Part { id, revision, translated, .. } = @parts[at]
      @discarded += translated
      expect @team.revise(id, 100 * size).status() == 201
      @parts[at] = Part { id, words: 100 * size, revision: revision + 1 }
    }
    :remove(at) => if at < @parts.size {
      expect @team.call("DELETE", "/passages/{@parts[at].id}").status() == 204
      @discarded += @parts.remove(at).translated
    }
    :translate(at, size) => @report(at, "translated", 100 * size)
    :review(at, size) => @report(at, "reviewed", 100 * size)
    :finish(at) => if at < @parts.size {
      for stage in ["translated", "reviewed"] { @report(at, stage, @parts[at].words) }
    }
    :ask(first, second) => {
      about: List<Text> = [first, second].filter_map(at => @parts.get(at)?.id)
      if not about.is_empty() { @unanswered.push(Asked { id: @team.ask(about), about }) }
    }
    :answer(at) => if at < @unanswered.size {
      expect @team.answer(@unanswered[at].id).status() == 200
      _ = @unanswered.remove(at)
    }
    :replan => expect @team.call("POST", "/replan").status() == 204
    :move_deadline => @team.move_deadline(Date.of(2027, 4, 2) else panic("April has that day"))
    :slow_down => expect @team.seat(@team.translator, "translator", 50).status() == 200
    :set_days(size, length) => {
      tomorrow = @hour / 24 + 2
      @team.set_days(@team.translator, tomorrow, tomorrow + length, 700 * size)
    }
    :crash => {
      power_loss()
      start([])
    }
    :pass(hours) => {
      wait(1h * hours)
      for _ in 0..hours {
        is_worked = @hour / 24 % 7 < 5 and 9 <= @hour % 24 < 17
        if is_worked and @is_stalled() { @silent_hours += 1 }
        @hour += 1
      }
    }
  }
}

fn Model.report(edit self, at: Pick, stage: Str, words: Int) {
  var part = copy (@parts.get(at) else return)
  if stage == "translated" { part.translated = words } else { part.reviewed = words }
  is_allowed = not @holds(part) and part.reviewed <= part.translated <= part.words
  reply = @team.call("PUT", "/passages/{part.id}/{stage}", progress(words, part.revision))
  expect reply.status() == if is_allowed { 200 } else { 409 }
  if is_allowed { @parts[at] = part }
}

fn Model.holds(self, part: Part) -> Bool { @unanswered.any(asked => asked.about.has(part.id)) }

fn Model.is_stalled(self) -> Bool {
  unfinished = @parts.filter(part => part.reviewed < part.words)
  not unfinished.is_empty() and unfinished.all(part => @holds(part))
}

fn Model.standing(self, part: Part, word: Int) -> Str {
  if word < part.reviewed { return "reviewed" }
  if @holds(part) { return "blocked" }
  if word < part.translated { "translated" } else { "waiting" }
}

pub fn Model.expect_server_agrees(self) {
  (report, listed) = (@team.report(), @team.get("/passages"))
  expect listed.int_at("items.size") == @parts.size
  for standing in ["waiting", "blocked", "translated", "reviewed"] {
    counts = @parts.map(part => {
      hundreds = List.filled_by(part.words / 100, i => 100 * i)
      100 * hundreds.count(word => @standing(part, word) == standing)
    })

    expect report.int_at("words.{standing}") == counts.sum()
    for i, count in counts { expect listed.int_at("items.{i}.tally.{standing}") == count }
  }

  expect report.json_at("is_stalled") == "{@is_stalled()}"
  expect report.int_at("answers_needed.size") == @unanswered.size
  expect (report.text_at("status") == "done") == @parts.all(part => part.reviewed == part.words)

  // Steps come just after the hour, so a stall that ends at closing time is a moment short.
  expect 60 * @silent_hours - report.int_at("extension.silence_minutes") is 0 | 1

  // The team that started the job does 1,000 words in eight hours.
  growth = max(@parts.sum(part => part.words) + @discarded - agreed_words, 0)
  expect report.int_at("extension.added_text_minutes") == growth * 8 * 60 / 1_000
  expect report.text_at("extension.original_deadline") == "2027-03-12"
}

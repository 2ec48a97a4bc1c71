// Steps that the scenario tests share. A scene begins on Monday 2027-03-01, just after 09:00 UTC.
import json
import time { Date }
import server/scenarios { Reply, TestClient, anonymous, as_user, day, wait }
import ../samples { march }

pub data User { id: Text, name: Text, client: TestClient }

pub fn join(name: Str) -> User {
  reply = anonymous().post("/join", "name={name}&password={name}+password", :form)
  User { id: reply.text_at("id"), name, client: as_user(name).with_login(reply) }
}

pub fn sign_up(name: Str) -> TestClient { join(name).client }

pub fn wait_until(moment: Moment) { wait(moment - Clock.now()) }

// A job, and the first three people on it.
pub data Team { path: Text, manager: User, translator: User, reviewer: User }

// Three new members, with a job that's due in ten working days.
pub fn Team.new(name: Str = "acme", translates: Int = 1_000, reviews: Int = 4_000) -> Team {
  people = Team {
    path: "",
    manager: join("{name}manager"),
    translator: join("{name}translator"),
    reviewer: join("{name}reviewer"),
  }

  people.new_job("{name} manual", translates: translates, reviews: reviews)
}

// Seats the same people on a new job, which is due on a day of March.
pub fn Team.new_job(
  self,
  title: Str,
  due: Int = 12,
  zone: Str = "UTC",
  translates: Int = usual_translation,
  reviews: Int = usual_review,
) -> Team {
  job = json.object()
    .put("title", title)
    .put("deadline", "{march(due)}")
    .object("calendar", json.object().put("time_zone", zone))
  team = Team { ..self, path: "/jobs/{@manager.client.post("/jobs", job.finish()).text_at("id")}" }
  expect team.seat(@translator, "translator", translates).status() == 200
  expect team.seat(@reviewer, "reviewer", reviews).status() == 200
  team
}

// The usual job needs eight and a half of its ten days, so its translator is asked for 2,125 a day.
const usual_translation = 2_500
const usual_review = 8_000
pub const usual_sizes = [4_000; 5]

// The usual job before its start, or one like it, and the ids of its passages.
pub fn usual_job(
  sizes: [Int] = usual_sizes,
  translates: Int = usual_translation,
  reviews: Int = usual_review,
) -> (Team, List<Text>) {
  team = Team(translates: translates, reviews: reviews)
  (team, team.add_passages(sizes))
}

// The usual job, due on March 26 and on pace, on the morning of Thursday, March 4.
pub fn on_pace_for_three_days() -> Team {
  (team, ids) = usual_job()
  team.move_deadline(march(26))
  team.start()
  wait(2 * day + 8h)
  expect team.translate(ids[0], 3_200).status() == 200
  wait(16h)
  team
}

// Sends a request as the manager, to a path below the job's.
pub fn Team.call(self, method: Str, path: Str, body: Str = "") -> Reply {
  @manager.client.call(method, @path + path, body)
}

pub fn Team.get(self, path: Str) -> Reply { @manager.client.get(@path + path) }

pub fn Team.seat(self, user: User, role: Str, daily_words: Int) -> Reply {
  seat =
    json.object().put("name", user.name).put("role", role).put("daily_words", daily_words).finish()
  @call("PUT", "/people/{user.id}", seat)
}

pub fn Team.move_deadline(self, date: Date) {
  expect @call("PATCH", "", json.object().put("deadline", "{date}").finish()).status() == 200
}

pub fn Team.set_holidays(self, dates: [Date]) {
  holidays = dates.map(date => "{date}")
  expect @call("PATCH", "", json.object().put("holidays", holidays).finish()).status() == 200
}

// Sets someone's capacity from one day of March through another. None clears it.
pub fn Team.set_days(self, user: User, from: Int, to: Int, words: Int?) {
  days = json.object()
    .put("from", "2027-03-{from.zero_pad(2)}")
    .put("to", "2027-03-{to.zero_pad(2)}")
    .put("words", words)
  expect @send_days(user, days.finish()).status() == 200
}

pub fn Team.send_days(self, user: User, body: Str) -> Reply {
  @call("PUT", "/people/{user.id}/days", body)
}

// Returns the new passage's id.
pub fn Team.add_passage(self, words: Int) -> Text {
  passage = json.object()
    .put("title", "a passage for {@translator.name}")
    .object("source", json.object().put("words", words))
    .put("translator", @translator.id)
    .put("reviewer", @reviewer.id)
  @call("POST", "/passages", passage.finish()).text_at("id")
}

pub fn Team.add_passages(self, sizes: [Int]) -> List<Text> {
  sizes.map(words => @add_passage(words))
}

pub fn Team.revise(self, id: Str, words: Int, repeated: Int = 0, discount: Int = 0) -> Reply {
  source = json.object()
    .put("words", words)
    .put("repeated_words", repeated)
    .put("discount_percent", discount)
  @call("POST", "/passages/{id}/revisions", json.object().object("source", source).finish())
}

pub fn Team.reassign(self, id: Str, translator: User) -> Reply {
  @call("PATCH", "/passages/{id}", json.object().put("translator", translator.id).finish())
}

pub fn progress(words: Int, revision: Int = 1) -> Text {
  json.object().put("revision", revision).put("words", words).finish()
}

pub fn Team.translate(self, id: Str, words: Int) -> Reply {
  @translator.client.put("{@path}/passages/{id}/translated", progress(words))
}

pub fn Team.review(self, id: Str, words: Int) -> Reply {
  @reviewer.client.put("{@path}/passages/{id}/reviewed", progress(words))
}

pub fn Team.finish(self, id: Str, words: Int) {
  expect @translate(id, words).status() == 200
  expect @review(id, words).status() == 200
}

// Has the manager report up to this many more of a person's words, taking these passages in order.
// Returns how many weren't ready.
pub fn Team.work_through(self, person: User, ids: [Text], words: Int) -> Int {
  var left = words
  for id in ids {
    text = @get("/passages/{id}")
    (stage, ready) = if text.text_at("translator") == person.id {
      ("translated", "waiting")
    } else {
      expect text.text_at("reviewer") == person.id
      ("reviewed", "translated")
    }

    share = min(left, text.int_at("tally.{ready}"))
    if share == 0 { continue }
    total = text.int_at("words_{stage}") + share
    expect @call("PUT", "/passages/{id}/{stage}", progress(total)).status() == 200
    left -= share
  }

  left
}

// Both do today's words, as far as their capacity allows. Returns how many weren't ready.
pub fn Team.follow_checkpoint(self, ids: [Text]) -> Int {
  page = @get("/checkpoints?limit=1")
  var unready = 0
  for person in [@translator, @reviewer] {
    entry = first_entry(page, person)
    words = min(page.int_at("{entry}.words"), page.int_at("{entry}.capacity"))
    unready += @work_through(person, ids, words)
  }

  unready
}

// Returns the new question's id.
pub fn Team.ask(self, passages: List<Text>) -> Text {
  question = json.object().put("text", "{@translator.name} asks").put("passages", passages)
  @translator.client.post("{@path}/questions", question.finish()).text_at("id")
}

pub fn Team.answer(self, id: Str) -> Reply {
  @call("POST", "/questions/{id}/answer", `{"text":"Yes."}`)
}

pub fn Team.start(self) { expect @call("POST", "/start").status() == 200 }

pub fn Team.report(self) -> Reply { @get("/report") }

// The role of each person who is behind, and how far they're below their target.
pub fn Team.lags(self) -> List<(Text, Int)> {
  report = @report()
  List.filled_by(report.int_at("behind.size"), i => {
    (report.text_at("behind.{i}.role"), report.int_at("behind.{i}.below_target"))
  })
}

// The job's status and earliest finish, to the minute.
pub fn Team.outlook(self) -> Text {
  report = @report()
  "{report.text_at("status")} {report.text_at("earliest_finish")[5..16]}"
}

// The job's status, and whether its first answer is urgent and overdue.
pub fn Team.urgency(self) -> Text {
  report = @report()
  flags = ["is_urgent", "is_overdue"].map(flag => report.json_at("answers_needed.0.{flag}"))
  "{report.text_at("status")} {flags.join(" ")}"
}

// The weighted words that have been added, and the minutes that they've earned.
pub fn Team.added_text(self) -> (Int, Int) {
  report = @report()
  (report.int_at("extension.added_weighted_words"), report.int_at("extension.added_text_minutes"))
}

// One field of a person's entry in each checkpoint.
pub fn Team.column(self, person: User, field: Str) -> List<Int> {
  column_in(@get("/checkpoints"), person, field)
}

pub fn column_in(page: Reply, person: User, field: Str) -> List<Int> {
  checkpoints = json.parse(page.body)
  var column = List<Int>()
  for checkpoint in checkpoints.at("items").items() {
    for entry in checkpoint.at("people").items() {
      if entry.at("id").text() == person.id { column.push(entry.at(field).int()) }
    }
  }

  expect column.size == page.int_at("items.size")
  column
}

// The path to a person's entry in a page's first checkpoint.
pub fn first_entry(page: Reply, person: User) -> Text {
  entries = List.filled_by(page.int_at("items.0.people.size"), i => "items.0.people.{i}")
  entries.first_where(entry => page.text_at("{entry}.id") == person.id)
    else panic("they have a checkpoint")
}

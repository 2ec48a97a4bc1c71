// Steps that the scenario tests share. A scene begins on Monday 2027-03-01, just after 09:00 UTC.
import json
import server/scenarios { Reply, TestClient, anonymous, as_user }

pub data User { id: Text, name: Text, client: TestClient }

pub fn join(name: Str) -> User {
  reply = anonymous().post("/join", "name={name}&password={name}+password", :form)
  User { id: reply.text_at("id"), name, client: as_user(name).with_login(reply) }
}

pub fn sign_up(name: Str) -> TestClient { join(name).client }

// A job that's due in ten working days, with a translator who does 1,000 words a day, and a
// reviewer who does 4,000.
pub data Team { path: Text, manager: User, translator: User, reviewer: User }

pub fn Team.new(name: Str = "acme") -> Team {
  manager = join("{name}manager")
  job = json.object().put("title", "{name} manual").put("deadline", "2027-03-12").finish()
  path = "/jobs/{manager.client.post("/jobs", job).text_at("id")}"
  team = Team {
    path,
    manager,
    translator: join("{name}translator"),
    reviewer: join("{name}reviewer"),
  }

  expect team.seat(team.translator, "translator", 1_000).status() == 200
  expect team.seat(team.reviewer, "reviewer", 4_000).status() == 200
  team
}

// Sends a request as the manager, to a path below the job's.
pub fn Team.call(self, method: Str, path: Str, body: Str = "") -> Reply {
  @manager.client.call(method, @path + path, body)
}

pub fn Team.get(self, path: Str) -> Reply { @manager.client.get(@path + path) }

pub fn Team.seat(self, user: User, role: Str, daily_words: Int) -> Reply {
  seat =
    json.object().put("name", user.name).put("role", role).put("daily_words", daily_words).finish()
  @call("PUT", "/people/{user.id}", seat)
}

// Sets someone's capacity from one day of March through another. None clears it.
pub fn Team.set_days(self, user: User, from: Int, to: Int, words: Int?) {
  days = json.object()
    .put("from", "2027-03-{from.zero_pad(2)}")
    .put("to", "2027-03-{to.zero_pad(2)}")
    .put("words", words)
  expect @send_days(user, days.finish()).status() == 200
}

pub fn Team.send_days(self, user: User, body: Str) -> Reply {
  @call("PUT", "/people/{user.id}/days", body)
}

// Returns the new passage's id.
pub fn Team.add_passage(self, words: Int) -> Text {
  passage = json.object()
    .put("title", "a passage for {@translator.name}")
    .object("source", json.object().put("words", words))
    .put("translator", @translator.id)
    .put("reviewer", @reviewer.id)
  @call("POST", "/passages", passage.finish()).text_at("id")
}

pub fn Team.revise(self, id: Str, words: Int, repeated: Int = 0, discount: Int = 0) -> Reply {
  source = json.object()
    .put("words", words)
    .put("repeated_words", repeated)
    .put("discount_percent", discount)
  @call("POST", "/passages/{id}/revisions", json.object().object("source", source).finish())
}

pub fn Team.reassign(self, id: Str, translator: User) -> Reply {
  @call("PATCH", "/passages/{id}", json.object().put("translator", translator.id).finish())
}

pub fn progress(words: Int, revision: Int = 1) -> Text {
  json.object().put("revision", revision).put("words", words).finish()
}

pub fn Team.translate(self, id: Str, words: Int) -> Reply {
  @translator.client.put("{@path}/passages/{id}/translated", progress(words))
}

pub fn Team.review(self, id: Str, words: Int) -> Reply {
  @reviewer.client.put("{@path}/passages/{id}/reviewed", progress(words))
}

pub fn Team.finish(self, id: Str, words: Int) {
  expect @translate(id, words).status() == 200
  expect @review(id, words).status() == 200
}

// Returns the new question's id.
pub fn Team.ask(self, passages: List<Text>) -> Text {
  question = json.object().put("text", "{@translator.name} asks").put("passages", passages)
  @translator.client.post("{@path}/questions", question.finish()).text_at("id")
}

pub fn Team.answer(self, id: Str) -> Reply {
  @call("POST", "/questions/{id}/answer", `{"text":"Yes."}`)
}

pub fn Team.start(self) { expect @call("POST", "/start").status() == 200 }

pub fn Team.report(self) -> Reply { @get("/report") }

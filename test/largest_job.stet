// Gives the built server a job with as many passages and questions as it allows, kills it, and
// checks what it reports after a restart, after the client's changes, with the most days, and
// beside the most other jobs.
import exec
import json
import settings
import web

fn start_server() -> exec.Child {
  program = settings.program("PROGRAM") else panic("PROGRAM isn't set")
  options = exec.Start { output: :pipe, error: :inherit, overrides: exec.any_environment() }
  :started(server) = exec.start(program, options) else panic("the server didn't start")
  if Exec.stream(server, :output)?.next() is none { panic("the server never said that it's ready") }
  server
}

fn send(api: web.Client, method: Str, path: Url, body: Str = "") -> json.Doc {
  request = web.Request { method, body: :bytes("application/json", body) }
  json.parse(api.request(path, request).body)
}

fn join(api: web.Client, name: Str) -> json.Doc {
  send(
    api,
    "POST",
    "/join",
    json.object().put("name", name).put("password", "a long password").finish(),
  )
}

// Returns the member id of a new person in this role.
fn hire(api: web.Client, job: Str, role: Str) -> Text {
  id = join(api, role).at("id").text()
  seat = json.object().put("name", role).put("role", role).put("daily_words", 1_000_000)
  _ = send(api, "PUT", "/jobs/{job}/people/{id}", seat.finish())
  id
}

// Adds 5,000 passages of a million words, and asks about 4,000 of them. Returns another's id.
fn fill(api: web.Client, job: Str) -> Text {
  passage = json.object()
    .put("title", "t".repeat(200))
    .object("source", json.object().put("words", 1_000_000))
    .put("translator", hire(api, job, "translator"))
    .put("reviewer", hire(api, job, "reviewer"))
    .finish()
  ids = List.filled_by(
    5_000,
    _ => send(api, "POST", "/jobs/{job}/passages", passage).at("id").text(),
  )

  for i in 0..2_000 {
    first = i % 40 * 100
    question =
      json.object().put("text", "q".repeat(4_000)).put("passages", copy ids[first..first + 100])
    _ = send(api, "POST", "/jobs/{job}/questions", question.finish())
  }

  ids[4_999]
}

// Makes the changes that replan the whole job. One of them discards 1,000 translated words.
fn change(api: web.Client, job: Str, question: Str, passage: Str) {
  _ = send(api, "POST", "/jobs/{job}/questions/{question}/answer", `{"text":"Yes."}`)
  _ = send(api, "PUT", "/jobs/{job}/passages/{passage}/translated", `{"revision":1,"words":1000}`)
  _ = send(api, "POST", "/jobs/{job}/passages/{passage}/revisions", `{"source":{"words":1000000}}`)
  _ = send(api, "PATCH", "/jobs/{job}", `{"deadline":"2999-12-31"}`)
}

// Gives the translator and the reviewer a thousand short days each.
fn set_days(api: web.Client, job: Str) {
  people = json.parse(api.get("/jobs/{job}/people").body)
  for person in people.at("items").items() {
    if person.at("role").text() == "manager" { continue }
    days = `{"from":"2997-04-06","to":"2999-12-31","words":1}`
    reply = send(api, "PUT", "/jobs/{job}/people/{person.at("id").text()}/days", days)
    if reply.at("days").items().count() != 1_000 { panic("days are lost") }
  }

  page = json.parse(api.get("/jobs/{job}/checkpoints?from=2998-01-01&limit=200").body)
  for checkpoint in page.at("items").items() {
    for target in checkpoint.at("people").items() {
      if target.at("capacity").int() != 1 { panic("a short day is missing") }
      if target.at("words").int() > 2 { panic("a short day asks for too much") }
    }
  }
}

// Gives the translator and the reviewer a new job that asks for a few words each day.
fn add_job(api: web.Client, translator: Str, reviewer: Str) -> Text {
  job = send(api, "POST", "/jobs", `{"title":"Leaflet","deadline":"2999-12-31"}`).at("id").text()
  for (id, role, words) in [(translator, "translator", 100), (reviewer, "reviewer", 1_000_000)] {
    seat = json.object().put("name", role).put("role", role).put("daily_words", words)
    _ = send(api, "PUT", "/jobs/{job}/people/{id}", seat.finish())
  }

  passage = json.object()
    .put("title", "All")
    .object("source", json.object().put("words", 1_000_000))
    .put("translator", translator)
    .put("reviewer", reviewer)
  _ = send(api, "POST", "/jobs/{job}/passages", passage.finish())
  _ = send(api, "POST", "/jobs/{job}/start")
  job
}

// The translator's `words`, `words_in_all_jobs` and number of other jobs, on each of 200 dates.
fn workloads(api: web.Client, job: Str) -> List<(Int, Int, Int)> {
  page = json.parse(api.get("/jobs/{job}/checkpoints?from=2100-01-01&limit=200").body)
  var days = List<(Int, Int, Int)>()
  for checkpoint in page.at("items").items() {
    for entry in checkpoint.at("people").items() {
      if entry.at("role").text() != "translator" { continue }
      others = entry.at("other_jobs").items().count()
      days.push((entry.at("words").int(), entry.at("words_in_all_jobs").int(), others))
    }
  }

  days
}

// Adds as many jobs as the manager may have. The total has to be the same from either side.
fn share_people(api: web.Client, job: Str, passage: Str) {
  people = json.parse(api.get("/jobs/{job}/passages/{passage}").body)
  (translator, reviewer) = (people.at("translator").text(), people.at("reviewer").text())
  others = List.filled_by(999, _ => add_job(api, translator, reviewer))
  (large, small) = (workloads(api, job), workloads(api, others[0]))
  if large.size != 200 { panic("checkpoints are missing") }
  for i, (words, total, count) in large {
    if words == 0 { panic("the large job asks for nothing") }
    if count != 999 or small[i].2 != 999 { panic("other jobs are missing") }
    if total != small[i].1 or total < words + 999 { panic("a total is wrong") }
  }
}

fn main() {
  url = settings.url("URL") else panic("URL isn't set")
  var api = web.Client { site: web.site(url) }, server = start_server()
  api.auth = web.bearer_from_secret(join(api, "manager").at("token").text(), url)
  job = send(api, "POST", "/jobs", `{"title":"Archive","deadline":"9999-12-31"}`).at("id").text()
  unblocked = fill(api, job)
  _ = send(api, "POST", "/jobs/{job}/start")

  _ = exec.stop(server, :kill, 0s)
  server = start_server()
  report = json.parse(api.get("/jobs/{job}/report").body)
  if report.at("words").at("blocked").int() != 4_000_000_000 { panic("blocked words are lost") }
  if report.at("words").at("waiting").int() != 1_000_000_000 { panic("waiting words are lost") }
  if report.at("answers_needed").items().count() != 2_000 { panic("questions are lost") }

  page = json.parse(api.get("/jobs/{job}/checkpoints?limit=200").body)
  if page.at("items").items().count() != 200 { panic("checkpoints are missing") }

  change(api, job, report.at("answers_needed").item(0).at("question").text(), unblocked)
  changed = json.parse(api.get("/jobs/{job}/report").body)
  if changed.at("extension").at("added_weighted_words").int() != 1_000 {
    panic("discarded work is lost")
  }

  set_days(api, job)
  share_people(api, job, unblocked)
  _ = api.request("/jobs/{job}", web.Request { method: "DELETE" })
  if exec.stop(server, :term, 10s) is not :exited(0) { panic("the server didn't stop cleanly") }
}

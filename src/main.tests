// These tests run the real server on a simulated network, disk and clock, and cover it as a whole.
// Those in scenes/ do the same for one subject each.
import json
import tasks
import server/access_test { Customer }
import server/request_search
import server/scenarios { Reply, anonymous }
import server/two_worlds
import ./model { Model, Step }
import ./scenes/steps { Team, join }

with scenarios

pub fn with_server(scenario: fn()) { scenarios.run(main, scenario) }

type Steps = List<Step> where it.size <= 24

fn follow_model(steps: [Step]) {
  with_server(() => {
    var job = Model()
    for step in steps {
      job.take_step(step)
      job.take_step(:pass(1))
      job.expect_server_agrees()
    }
  })
}

fn ask_with_key(team: Team, passage_id: Text) -> Reply {
  about: List<Text> = [passage_id]
  question = json.object().put("text", "Which term?").put("passages", about).finish()
  team.translator.client.with_header("idempotency-key", passage_id)
    .post("{team.path}/questions", question)
}

// The last two tests find each route by themselves, starting from the requests that this sends.
fn set_up_customer(name: Str) -> Customer {
  team = Team(name)
  expect team.answer(team.ask([team.add_passage(2)])).status() == 200
  _ = team.ask([team.add_passage(2)])
  team.finish(team.add_passage(2), 1)
  expect team.revise(team.add_passage(2), 3).status() == 201
  team.set_days(team.translator, 3, 4, 0)
  team.start()
  spare = join("{name}spare")
  expect team.call("PUT", "/people/{spare.id}", `{"name":"Bo","role":"manager"}`).status() == 200

  (manager, translator, reviewer) =
    (team.manager.client, team.translator.client, team.reviewer.client)
  writes = "POST PUT PATCH DELETE /jobs/:job/* except /jobs/:job/questions /jobs/:job/passages/:id"
  Customer {
    people: [manager, translator, reviewer],
    refused: [(translator, "{writes}/translated"), (reviewer, "{writes}/reviewed")],
    leavers: [(spare.client, manager.new_request("DELETE", "{team.path}/people/{spare.id}", ""))],
  }
}

test "the words and the extension agree with a plain model" (steps: Steps) {
  set_time_limit(5m)
  follow_model(steps)
}

// Generated steps seldom keep a job stalled for this long.
test "each kind of change agrees with the model, in a stall that spans a weekend" {
  change = each(
    Step.add(1),
    :revise(1, 3),
    :remove(0),
    :translate(0, 1),
    :review(1, 1),
    :ask(0, 1),
    :answer(0),
    :replan,
    :move_deadline,
    :slow_down,
    :set_days(0, 2),
    :crash,
  )
  days = List.filled(4, Step.pass(20))
  follow_model([Step.finish(1)] + days + [change] + days)
}

test "whatever fails, an acknowledged question holds its passage, and a retry asks it once" {
  with_server(() => {
    team = Team()
    ids = [team.add_passage(100), team.add_passage(100)]
    team.start()
    replies = simulate(() => tasks.map_index(2, i => ask_with_key(team, ids[i])))
    for i, reply in replies {
      if reply.end is :status(201) {
        expect team.get("/passages/{ids[i]}").int_at("tally.blocked") == 100
      }
    }

    for id in ids { expect ask_with_key(team, id).status() == 201 }
    expect team.get("/questions").int_at("items.size") == 2
    expect team.report().int_at("words.blocked") == 200
  })
}

test "nobody else can tell that a job exists, even if they share its translator" {
  set_time_limit(5m)
  two_worlds.run(with_server, worlds => {
    (team, rival) = (Team(), Team("rival"))
    expect rival.seat(team.translator, "translator", 1_000).status() == 200
    _ = rival.ask([rival.add_passage(100)])
    rival.start()
    outsiders = [rival.manager.client, team.reviewer.client, anonymous()]
    _ = worlds.secretly(owner: team.manager.client, outsiders, () => {
      reply = team.manager.client.post("/jobs", `{"title":"Merger","deadline":"2027-03-05"}`)
      hidden = Team { ..team, path: "/jobs/{reply.text_at("id")}", reviewer: rival.reviewer }
      expect hidden.seat(hidden.translator, "translator", 1_000).status() == 200
      expect hidden.seat(hidden.reviewer, "reviewer", 1_000).status() == 200
      _ = hidden.ask([hidden.add_passage(200)])
      hidden.start()
      reply
    })

    worlds.also_get(["/jobs?limit=1"])
  })
}

test "each route keeps jobs and roles apart" {
  set_time_limit(5m)

  // Freelancers work for several agencies, so any manager who has a member's id may seat them.
  // Someone who leaves one job still lists those that they created.
  access_test.run(with_server, set_up_customer, [
    :shared_input("PUT /jobs/:job/people/:member", "member"),
    :outlives_removal("GET /jobs"),
  ])
}

test "no sequence of requests breaks a rule" (seed: request_search.Seed) {
  request_search.run(with_server, seed, set_up_customer)
}

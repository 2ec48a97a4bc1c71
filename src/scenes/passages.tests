// Passages, who they're given to, and reports of progress on them.
import json
import tasks
import server/scenarios
import ../main { with_server }
import ./steps { Team, join, progress }

with scenarios

test "a manager enters, revises and removes a passage" {
  with_server(() => {
    team = Team()
    path = "/passages/{team.add_passage(100)}"
    revision = `{"source":{"words":200,"repeated_words":100,"discount_percent":70}}`
    expect team.call("POST", "{path}/revisions", revision).int_at("revision") == 2
    expect team.call("POST", "{path}/revisions", revision.replace("200", "99")).status() == 400
    expect team.get("/passages").int_at("items.0.weighted_words") == 130
    expect team.call("DELETE", path).status() == 204
    expect team.get(path).status() == 404
  })
}

test "changing a passage reopens that passage alone" {
  with_server(() => {
    team = Team()
    (first, second) = (team.add_passage(100), team.add_passage(200))
    team.finish(first, 100)
    team.finish(second, 200)
    expect team.revise(first, 150).int_at("tally.waiting") == 150
    expect team.translate(first, 100).text_at("error") == "wrong_revision"
    expect team.call("PATCH", "/passages/{second}", `{"title":"End"}`).int_at("tally.reviewed")
      == 200
  })
}

test "unfinished work always has someone to do it" {
  with_server(() => {
    (team, bo) = (Team(), join("bo"))
    id = team.add_passage(100)
    expect team.call("DELETE", "/people/{team.translator.id}").text_at("error") == "unstaffed"
    expect team.seat(team.translator, "reviewer", 100).text_at("error") == "unstaffed"
    expect team.reassign(id, bo).text_at("error") == "unstaffed"
    expect team.reassign(id, team.reviewer).text_at("error") == "unstaffed"

    expect team.seat(bo, "translator", 500).status() == 200
    expect team.reassign(id, bo).int_at("revision") == 1
    expect team.call("DELETE", "/people/{team.translator.id}").status() == 204
  })
}

test "a translator who becomes a reviewer isn't given their own passage" {
  with_server(() => {
    team = Team()
    id = team.add_passage(100)
    expect team.translate(id, 100).status() == 200
    expect team.seat(team.translator, "reviewer", 1_000).status() == 200
    themselves = json.object().put("reviewer", team.translator.id).finish()
    expect team.call("PATCH", "/passages/{id}", themselves).status() == 409
    expect team.review(id, 100).status() == 200
  })
}

test "a passage whose translator has left needs another before it's reopened" {
  with_server(() => {
    (team, bo) = (Team(), join("bo"))
    id = team.add_passage(100)
    team.finish(id, 100)
    expect team.call("DELETE", "/people/{team.translator.id}").status() == 204
    expect team.revise(id, 100).text_at("error") == "unstaffed"
    expect team.call("PUT", "/passages/{id}/reviewed", progress(0)).status() == 200
    expect team.call("PUT", "/passages/{id}/translated", progress(0)).text_at("error")
      == "unstaffed"
    expect team.seat(bo, "translator", 500).status() == 200
    expect team.reassign(id, bo).status() == 200
    expect team.revise(id, 100).status() == 201
  })
}

test "people report their own progress, and a manager anyone's" {
  with_server(() => {
    (team, bo) = (Team(), join("bo"))
    expect team.seat(bo, "translator", 500).status() == 200
    id = team.add_passage(100)
    path = "{team.path}/passages/{id}/translated"
    expect bo.client.put(path, progress(10)).status() == 403
    expect team.manager.client.put(path, progress(10)).int_at("tally.waiting") == 90

    for _ in 0..2 {
      expect team.translate(id, 60).int_at("tally.translated") == 60
    }

    expect team.translate(id, 101).text_at("error") == "beyond_passage"
    expect team.review(id, 61).text_at("error") == "ahead_of_translation"
    expect team.review(id, 20).json_at("tally")
      == `{"waiting":40,"blocked":0,"translated":40,"reviewed":20}`
  })
}

test "a report that races a revision never counts for the new text" {
  with_server(() => {
    team = Team()
    id = team.add_passage(100)
    _ = simulate(only: [], () => {
      tasks.map_index(2, i => if i == 0 { team.translate(id, 100) } else { team.revise(id, 120) })
    })

    expect team.get("/passages/{id}").int_at("tally.waiting") == 120
  })
}

// These tests run the real server on a simulated network, disk and clock.
import json
import tasks
import server/access_test { Customer }
import server/request_search
import server/scenarios { Reply, anonymous, day, move_clock, power_loss, start, wait }
import server/two_worlds
import ./model { Model, Step }
import ./samples { march, march_at }
import ./scenes {
  Team, User, column_in, first_entry, join, on_pace_for_three_days, progress, sign_up, usual_job,
  usual_sizes, wait_until,
}

with scenarios

fn with_server(scenario: fn()) { scenarios.run(main, scenario) }

test "a member creates a job, and a guest can't" {
  with_server(() => {
    (ann, job) = (sign_up("ann"), `{"title":"Manual","deadline":"2027-03-12"}`)
    expect ann.post("/jobs", job).text_at("deadline") == "2027-03-12"
    expect ann.post("/jobs", job.replace("03-12", "02-30")).status() == 400
    expect anonymous().post("/jobs", job).status() == 401
  })
}

test "a calendar needs a real zone and some working time" {
  with_server(() => {
    ann = sign_up("ann")
    for (calendar, status) in [
      (`{"time_zone":"Asia/Tokyo","weekdays":["sun"],"opens":"08:30"}`, 201),
      (`{"time_zone":"Mars/Olympus"}`, 400),
      (`{"weekdays":[]}`, 400),
      (`{"opens":"17:00"}`, 400),
    ] {
      job = `{"title":"Manual","deadline":"2027-03-12","calendar":` + calendar + "}"
      expect ann.post("/jobs", job).status() == status
    }
  })
}

test "only a manager changes the people, and someone who's removed sees nothing" {
  with_server(() => {
    team = Team()
    people = "{team.path}/people"
    expect team.reviewer.client.get(people).int_at("items.size") == 3
    expect team.reviewer.client.delete("{people}/{team.translator.id}").status() == 403
    expect team.seat(team.reviewer, "reviewer", 0).status() == 400
    expect team.call("PUT", "/people/{team.reviewer.id}", `{"name":"Bo","role":"reviewer"}`)
        .status()
      == 400
    expect team.call("PUT", "/people/nobody", `{"name":"Bo","role":"manager"}`).status() == 404

    expect team.call("DELETE", "/people/{team.reviewer.id}").status() == 204
    expect team.reviewer.client.get(people).status() == 404
    expect team.reviewer.client.get("/jobs").int_at("items.size") == 0
  })
}

test "a job always has a manager" {
  with_server(() => {
    team = Team()
    expect team.call("DELETE", "/people/{team.manager.id}").text_at("error") == "last_manager"
    expect team.seat(team.manager, "reviewer", 100).text_at("error") == "last_manager"
    expect team.call("PUT", "/people/{join("bo").id}", `{"name":"Bo","role":"manager"}`).status()
      == 200
    expect team.call("DELETE", "/people/{team.manager.id}").status() == 204
  })
}

test "a job is listed for its people, and a manager can change or delete it" {
  with_server(() => {
    team = Team()
    expect team.call("PATCH", "", `{"deadline":"2027-03-19"}`).text_at("title") == "acme manual"
    expect team.reviewer.client.get("/jobs").text_at("items.0.deadline") == "2027-03-19"
    expect sign_up("bo").get("/jobs").int_at("items.size") == 0

    expect team.call("DELETE", "").status() == 204
    expect team.get("").status() == 404
    expect team.reviewer.client.get("/jobs").int_at("items.size") == 0
  })
}

test "a manager enters, revises and removes a passage" {
  with_server(() => {
    team = Team()
    path = "/passages/{team.add_passage(100)}"
    revision = `{"source":{"words":200,"repeated_words":100,"discount_percent":70}}`
    expect team.call("POST", "{path}/revisions", revision).int_at("revision") == 2
    expect team.call("POST", "{path}/revisions", revision.replace("200", "99")).status() == 400
    expect team.get("/passages").int_at("items.0.weighted_words") == 130
    expect team.call("DELETE", path).status() == 204
    expect team.get(path).status() == 404
  })
}

test "unfinished work always has someone to do it" {
  with_server(() => {
    (team, bo) = (Team(), join("bo"))
    id = team.add_passage(100)
    expect team.call("DELETE", "/people/{team.translator.id}").text_at("error") == "unstaffed"
    expect team.seat(team.translator, "reviewer", 100).text_at("error") == "unstaffed"
    expect team.reassign(id, bo).text_at("error") == "unstaffed"
    expect team.reassign(id, team.reviewer).text_at("error") == "unstaffed"

    expect team.seat(bo, "translator", 500).status() == 200
    expect team.reassign(id, bo).int_at("revision") == 1
    expect team.call("DELETE", "/people/{team.translator.id}").status() == 204
  })
}

test "a translator who becomes a reviewer isn't given their own passage" {
  with_server(() => {
    team = Team()
    id = team.add_passage(100)
    expect team.translate(id, 100).status() == 200
    expect team.seat(team.translator, "reviewer", 1_000).status() == 200
    themselves = json.object().put("reviewer", team.translator.id).finish()
    expect team.call("PATCH", "/passages/{id}", themselves).status() == 409
    expect team.review(id, 100).status() == 200
  })
}

test "people report their own progress, and a manager anyone's" {
  with_server(() => {
    (team, bo) = (Team(), join("bo"))
    expect team.seat(bo, "translator", 500).status() == 200
    id = team.add_passage(100)
    path = "{team.path}/passages/{id}/translated"
    expect bo.client.put(path, progress(10)).status() == 403
    expect team.manager.client.put(path, progress(10)).int_at("tally.waiting") == 90

    for _ in 0..2 {
      expect team.translate(id, 60).int_at("tally.translated") == 60
    }

    expect team.translate(id, 101).text_at("error") == "beyond_passage"
    expect team.review(id, 61).text_at("error") == "ahead_of_translation"
    expect team.review(id, 20).json_at("tally")
      == `{"waiting":40,"blocked":0,"translated":40,"reviewed":20}`
  })
}

test "changing a passage reopens that passage alone" {
  with_server(() => {
    team = Team()
    (first, second) = (team.add_passage(100), team.add_passage(200))
    team.finish(first, 100)
    team.finish(second, 200)
    expect team.revise(first, 150).int_at("tally.waiting") == 150
    expect team.translate(first, 100).text_at("error") == "wrong_revision"
    expect team.call("PATCH", "/passages/{second}", `{"title":"End"}`).int_at("tally.reviewed")
      == 200
  })
}

test "a passage whose translator has left needs another before it's reopened" {
  with_server(() => {
    (team, bo) = (Team(), join("bo"))
    id = team.add_passage(100)
    team.finish(id, 100)
    expect team.call("DELETE", "/people/{team.translator.id}").status() == 204
    expect team.revise(id, 100).text_at("error") == "unstaffed"
    expect team.call("PUT", "/passages/{id}/reviewed", progress(0)).status() == 200
    expect team.call("PUT", "/passages/{id}/translated", progress(0)).text_at("error")
      == "unstaffed"
    expect team.seat(bo, "translator", 500).status() == 200
    expect team.reassign(id, bo).status() == 200
    expect team.revise(id, 100).status() == 201
  })
}

test "a report that races a revision never counts for the new text" {
  with_server(() => {
    team = Team()
    id = team.add_passage(100)
    _ = simulate(only: [], () => {
      tasks.map_index(2, i => if i == 0 { team.translate(id, 100) } else { team.revise(id, 120) })
    })

    expect team.get("/passages/{id}").int_at("tally.waiting") == 120
  })
}

test "a question pauses only its passages, until every question about them is answered" {
  with_server(() => {
    team = Team()
    (asked, other) = (team.add_passage(100), team.add_passage(200))
    expect team.translate(asked, 40).status() == 200
    (first, second) = (team.ask([asked]), team.ask([asked, asked]))
    expect team.get("/passages/{asked}").int_at("tally.blocked") == 100
    expect team.get("/passages").int_at("items.0.tally.blocked") == 100
    expect team.review(asked, 40).text_at("error") == "blocked"
    expect team.translate(other, 50).int_at("tally.blocked") == 0

    expect team.report().text_at("answers_needed.1.needed_by") == "2027-03-12T16:19:12.000Z"
    expect team.answer(first).status() == 200
    expect team.translate(asked, 50).text_at("error") == "blocked"
    expect team.report().int_at("answers_needed.size") == 1
    expect team.answer(second).status() == 200
    expect team.get("/passages/{asked}").int_at("tally.translated") == 40
    expect team.get("/questions").text_at("items.1.answer.text") == "Yes."
    expect team.call("POST", "/questions", `{"text":"?","passages":["x"]}`).status() == 400
  })
}

test "when two answers arrive together, only one is recorded" {
  with_server(() => {
    team = Team()
    id = team.ask([team.add_passage(100)])
    statuses = simulate(only: [], () => tasks.map_index(2, _ => team.answer(id).status()))
    expect statuses.sorted() == [200, 409]
  })
}

test "silence earns only the time when nothing else could be done" {
  with_server(() => {
    team = Team()
    (asked, other) = (team.add_passage(100), team.add_passage(200))
    team.start()
    first = team.ask([asked])
    wait(1h)
    expect team.translate(other, 200).status() == 200
    wait(1h)  // The reviewer still has work.
    expect team.review(other, 200).status() == 200
    expect team.report().int_at("extension.silence_minutes") == 0

    wait(1h)
    second = team.ask([asked])
    wait(1h)  // Two questions earn this hour once.
    expect team.report().int_at("extension.silence_minutes") == 120
    expect team.answer(first).status() == 200
    wait(30m)
    expect team.answer(second).status() == 200
    wait(1h)
    expect team.report().text_at("extension.earned_deadline") == "2027-03-15T11:30:00.000Z"
  })
}

test "silence is earned in working time from the start, and a later holiday takes none back" {
  with_server(() => {
    team = Team()
    _ = team.ask([team.add_passage(100)])
    wait(4 * day + 1h)
    expect team.report().json_at("extension") == "null"
    team.start()
    expect team.call("POST", "/start").text_at("error") == "started"
    wait(3 * day)  // It's Monday.
    team.set_holidays([march(5)])
    expect team.report().int_at("extension.silence_minutes") == 8 * 60

    _ = team.add_passage(100)  // New work ends the stall.
    wait(day)
    expect team.report().int_at("extension.silence_minutes") == 8 * 60
  })
}

test "added text earns the time that the original team needs for it" {
  with_server(() => {
    team = Team()
    expect team.call("POST", "/start").text_at("error") == "empty"
    agreed = team.add_passage(3_000)
    team.start()
    expect team.revise(agreed, 3_000).status() == 201
    expect team.report().text_at("extension.earned_deadline") == "2027-03-12T17:00:00.000Z"

    added = team.add_passage(1_000)
    longer = `{"source":{"words":4000,"repeated_words":1000,"discount_percent":50}}`
    expect team.call("POST", "/passages/{agreed}/revisions", longer).status() == 201

    // Neither a slower team nor a deadline that has been moved earns any more.
    expect team.seat(team.translator, "translator", 10).status() == 200
    team.move_deadline(march(16))
    earned = team.report()
    expect earned.int_at("extension.added_weighted_words") == 1_500
    expect earned.json_at("extension.working_days") == "1.50"
    expect earned.text_at("extension.earned_deadline") == "2027-03-16T13:00:00.000Z"

    expect team.call("DELETE", "/passages/{added}").status() == 204
    expect team.report().int_at("extension.added_text_minutes") == 4 * 60
    expect team.revise(agreed, 10).status() == 201
    expect team.report().int_at("extension.added_text_minutes") == 0
  })
}

test "where review is the slower stage, added text is timed by it" {
  with_server(() => {
    team = Team(reviews: 100)
    expect team.seat(join("bo"), "reviewer", 100).status() == 200
    _ = team.add_passage(100)
    team.start()
    _ = team.add_passage(100)
    expect team.report().int_at("extension.added_text_minutes") == 4 * 60
  })
}

test "a client's change doesn't take translated words off the extension" {
  (change, earned) = each(
    ("extend", (3_700, 710)),
    ("rewrite", (8_000, 1_536)),
    ("delete", (3_000, 576)),
    ("delete untouched", (0, 0)),
  )
  with_server(() => {
    (team, ids) = usual_job([5_000; 4])
    team.start()
    team.finish(ids[0], 5_000)
    _ = team.add_passage(3_000)
    expect team.added_text() == (3_000, 576)

    match change {
      "extend" => expect team.revise(ids[0], 5_200, repeated: 5_000, discount: 90).status() == 201
      "rewrite" => for _ in 0..2 { expect team.revise(ids[0], 5_000).status() == 201 }
      "delete" => expect team.call("DELETE", "/passages/{ids[0]}").status() == 204
      else => expect team.call("DELETE", "/passages/{ids[1]}").status() == 204
    }

    power_loss()
    start([])
    expect team.added_text() == earned
  })
}

test "discarded work is weighted and rounded down, and only counts after the start" {
  is_started = each(true, false)
  with_server(() => {
    (team, ids) = usual_job([1_000])
    expect team.revise(ids[0], 1_000, repeated: 500, discount: 50).status() == 201
    if is_started { team.start() }
    expect team.call("PUT", "/passages/{ids[0]}/translated", progress(333, 2)).status() == 200
    expect team.revise(ids[0], 1_000, repeated: 500, discount: 50).status() == 201
    if not is_started { team.start() }

    expect team.added_text() == if is_started { (249, 47) } else { (0, 0) }
    expect team.report().json_at("words")
      == `{"waiting":1000,"blocked":0,"translated":0,"reviewed":0}`
  })
}

test "an answer is urgent for a working day before it's overdue" {
  (deadline, urgent_on, needed_on) = each((12, 1, 2), (18, 5, 8))
  with_server(() => {
    (team, ids) = usual_job()
    team.move_deadline(march(deadline))
    team.start()
    _ = team.ask(ids)
    expect team.report().text_at("answers_needed.0.needed_by")
      == "2027-03-0{needed_on}T13:00:00.000Z"

    wait_until(march_at(urgent_on, 13) - 1m)
    expect team.report().text_at("status") == "on_track"
    wait(1m)
    expect team.report().text_at("status") == "at_risk"
    expect team.urgency() == "at_risk true false"
    wait_until(march_at(needed_on, 13) + 1m)
    expect team.urgency() == "late true true"
  })
}

test "a prompt answer doesn't make a job late, whether or not it has started" {
  is_started = each(true, false)
  with_server(() => {
    team = Team(translates: 2_000)
    (first, _) = (team.add_passage(4_000), team.add_passage(11_000))
    if is_started { team.start() }
    question = team.ask([first])
    expect team.report().text_at("status") == "on_track"
    expect team.report().text_at("earliest_finish").starts_with("2027-03-12T11:00:0")

    expect team.answer(question).status() == 200
    power_loss()
    start([])
    for step in ["/start", "/replan"] {
      expect team.report().text_at("status") == "on_track"
      expect team.report().text_at("earliest_finish").starts_with("2027-03-12T11:00:0")
      expect team.column(team.translator, "words")[0] <= 2_000
      _ = team.call("POST", step)
    }

    expect team.report().text_at("status") == "on_track"
  })
}

test "an order that was kept for an answer goes once a handover makes it the longer one" {
  with_server(() => {
    (team, una) = (Team(translates: 2_000), join("una"))
    expect team.seat(una, "translator", 2_000).status() == 200
    (first, _) = (team.add_passage(4_000), team.add_passage(11_000))
    team.start()
    expect team.answer(team.ask([first])).status() == 200
    expect team.reassign(first, una).status() == 200

    // Una's passage is reviewed first again, so Tom has until 2.75 days before the deadline.
    expect team.column(team.translator, "minimum_total")[6] == 10_500
  })
}

// A job whose five passages were all blocked at its start, just after the answer on Thursday.
fn answered_after_a_stall() -> (Team, List<Text>) {
  (team, ids) = usual_job()
  team.start()
  question = team.ask(ids)
  wait(3 * day)
  expect team.answer(question).status() == 200
  (team, ids)
}

test "nobody is behind for a stall, then or later" {
  with_server(() => {
    (team, ids) = answered_after_a_stall()
    expect team.report().text_at("status") == "late"
    expect team.report().int_at("extension.silence_minutes") == 1_440
    expect team.lags() == []

    expect team.translate(ids[0], 2_500).status() == 200
    wait(day)
    expect team.lags() == []
    power_loss()
    start([])
    expect team.lags() == []
  })
}

test "being excused for a stall doesn't hide an idle day after it" {
  with_server(() => {
    (team, _) = answered_after_a_stall()
    team.move_deadline(march(17))
    wait(day)
    expect team.lags() == [("translator", 2_125)]
  })
}

test "an answer brings back the lag that its question hid, and no more" {
  with_server(() => {
    (team, ids) = usual_job()
    team.start()
    wait(day)
    expect team.lags() == [("translator", 2_125)]
    question = team.ask(ids)
    expect team.lags() == []
    wait(2 * day)
    expect team.answer(question).status() == 200
    expect team.lags() == [("translator", 2_125)]
  })
}

test "a manager's later change doesn't charge a stall to the team" {
  change = each("replan", "delete", "capacity", "deadline", "holiday")
  with_server(() => {
    (team, ids) = answered_after_a_stall()
    expect team.translate(ids[0], 2_500).status() == 200
    wait(8h)
    match change {
      "replan" => expect team.call("POST", "/replan").status() == 204
      "delete" => expect team.call("DELETE", "/passages/{ids[0]}").status() == 204
      "capacity" => expect team.seat(team.translator, "translator", 2_600).status() == 200
      "deadline" => team.move_deadline(march(10))
      else => team.set_holidays([march(4), march(9)])
    }

    expect team.lags() == []
    expect team.translate(ids[1], 2_000).status() == 200
    wait(day)
    expect team.lags() == [("translator", if change == "capacity" { 600 } else { 500 })]
  })
}

test "only the answer brings back a hidden lag, and it survives a restart" {
  with_server(() => {
    (team, ids) = usual_job()
    team.start()
    earlier = team.ask([ids[4]])
    wait(day)
    question = team.ask(ids[..4])
    expect team.revise(ids[0], 4_100).status() == 201
    _ = team.add_passage(1_000)
    expect team.answer(earlier).status() == 200
    expect team.lags() == []

    power_loss()
    start([])
    expect team.answer(question).status() == 200
    expect team.lags() == [("translator", 2_125)]
  })
}

test "changes late in the day don't excuse the rest of it" {
  with_server(() => {
    (team, ids) = usual_job()
    team.start()
    wait(7h)
    expect team.answer(team.ask(ids)).status() == 200
    expect team.revise(ids[4], 4_000).status() == 201
    expect team.lags() == []
    wait(1h)
    expect team.lags() is [("translator", 2_124..=2_126)]
  })
}

test "an answer, a new passage and a report that arrive together put nobody behind" {
  with_server(() => {
    (team, ids) = usual_job([4_000; 2])
    team.start()
    expect team.translate(ids[0], 3_000).status() == 200
    question = team.ask([ids[1]])
    wait(3 * day)
    simulate(only: [], () => {
      _ = tasks.map_index(3, i => match i {
        0 => expect team.answer(question).status() == 200
        1 => expect team.translate(ids[0], 4_000).status() == 200
        else => expect team.revise(ids[1], 9_000).status() == 201
      })
    })

    expect team.lags() == []
  })
}

test "added words put nobody behind" {
  with_server(() => {
    team = on_pace_for_three_days()
    _ = team.add_passage(4_000)
    expect team.report().text_at("status") == "on_track" and team.lags() == []
  })
}

test "added words are spread over the days that are left" {
  with_server(() => {
    team = on_pace_for_three_days()
    _ = team.add_passage(4_000)
    power_loss()
    start([])
    words = team.column(team.translator, "words")
    expect words.sum() == 20_800 and words.size == 17
    expect words[..16].all(it => it is 1_297 | 1_298)  // The last day is mostly for review.
  })
}

test "once the deadline has moved by the length of a stall, the old pace is back" {
  with_server(() => {
    (team, ids) = usual_job()
    team.start()
    question = team.ask(ids)
    wait(day)
    expect team.answer(question).status() == 200
    expect team.column(team.translator, "words")[0] is 2_361 | 2_362
    team.move_deadline(march(15))
    wait(day)
    expect team.lags() == [("translator", 2_125)]
  })
}

test "a late translation counts against its reviewer only from when it arrives" {
  with_server(() => {
    (team, ids) = usual_job()
    team.start()
    wait(10 * day)
    for id in ids { expect team.translate(id, 4_000).status() == 200 }
    expect team.lags() == []
    wait(day)
    expect team.lags() == [("reviewer", 8_000)]
  })
}

test "a passage that's handed over doesn't put its new translator behind" {
  with_server(() => {
    ((team, ids), una) = (usual_job([20_000]), join("una"))
    expect team.seat(una, "translator", 2_500).status() == 200
    team.start()
    wait(2 * day)
    expect team.reassign(ids[0], una).status() == 200
    expect team.lags() == []
    wait(day)
    expect team.lags() == [("translator", 2_500)]
  })
}

test "a missed day is owed on the next, until a manager replans" {
  with_server(() => {
    team = Team()
    _ = team.add_passage(4_000)  // It takes five of its ten days, and one of those is review.
    expect team.call("POST", "/replan").text_at("error") == "not_started"
    team.start()
    page = team.get("/checkpoints?limit=5")
    expect column_in(page, team.translator, "words")[0] == 500
    expect page.text_at("next") == "2027-03-08"
    expect team.get("/checkpoints?limit=5&from=2027-03-08").json_at("next") == "null"

    wait(2 * day)
    expect team.column(team.translator, "words")[0] == 1_500
    expect team.report().int_at("behind.0.below_target") == 1_000
    expect team.call("POST", "/replan").status() == 204
    expect team.report().text_at("status") == "on_track"
    expect team.column(team.translator, "words")[0] == 625
  })
}

// A started job in which the team's translator and Una each have 2,000 words. Review takes eight of
// its ten days, so the passage that's reviewed first has to be begun at once.
fn share_a_slow_reviewer(una: User) -> (Team, Text) {
  team = Team(reviews: 500)
  expect team.seat(una, "translator", 1_000).status() == 200
  _ = team.add_passage(2_000)
  unas = team.add_passage(2_000)
  expect team.reassign(unas, una).status() == 200
  team.start()
  (team, unas)
}

test "a translator who works ahead isn't blamed in place of an idle one" {
  with_server(() => {
    una = join("una")
    (team, unas) = share_a_slow_reviewer(una)
    expect team.column(team.translator, "words")[0] == 1_000 and team.column(una, "words")[0] == 0
    expect team.call("PUT", "/passages/{unas}/translated", progress(100)).status() == 200
    wait(8h)
    expect team.report().text_at("behind.0.name") == team.translator.name
    expect team.report().int_at("behind.0.below_target") == 1_000
    expect team.report().int_at("behind.size") == 1
  })
}

test "the order of reviews stands until a manager replans, or changes who translates or how fast" {
  change = each("replan", "reassign", "capacity")
  with_server(() => {
    una = join("una")
    (team, unas) = share_a_slow_reviewer(una)
    expect team.call("PUT", "/passages/{unas}/translated", progress(100)).status() == 200
    added = team.add_passage(1)
    expect team.call("PATCH", "/passages/{added}", `{"title":"End"}`).status() == 200
    expect team.seat(una, "translator", 1_000).status() == 200
    expect team.column(una, "words")[0] == 0

    _ = match change {
      "replan" => team.call("POST", "/replan")
      "reassign" => team.reassign(added, una)
      else => team.seat(team.translator, "translator", 1_001)
    }

    power_loss()
    start([])
    expect team.translate(team.get("/passages").text_at("items.0.id"), 500).status() == 200
    expect team.column(team.translator, "words")[0] == 0
  })
}

test "a replan keeps the extension that has been earned" {
  with_server(() => {
    team = Team()
    id = team.add_passage(100)
    team.start()
    _ = team.ask([id])
    wait(2h)
    _ = team.add_passage(500)
    team.move_deadline(march(19))
    earned = team.report()
    expect earned.text_at("extension.earned_deadline") == "2027-03-15T15:00:00.000Z"

    expect team.call("POST", "/replan").status() == 204
    expect team.report().json_at("extension") == earned.json_at("extension")
  })
}

test "a stall is counted through an outage, and not again if the clock is set back" {
  with_server(() => {
    team = Team()
    id = team.add_passage(100)
    team.start()
    _ = team.ask([id])
    power_loss()
    wait(3h)
    start([])
    _ = team.ask([id])
    move_clock(-2h)
    _ = team.ask([id])
    wait(2h)
    expect team.report().int_at("extension.silence_minutes") == 3 * 60
  })
}

// The translator's `days`, as JSON.
fn listed_days(team: Team) -> Text {
  people = team.get("/people")
  for i in 0..people.int_at("items.size") {
    if people.text_at("items.{i}.id") == team.translator.id {
      return people.json_at("items.{i}.days")
    }
  }

  panic("the translator is on the job")
}

test "days are set and cleared by range and weekday, and listed in order" {
  with_server(() => {
    team = Team()
    team.set_days(team.translator, 15, 15, 0)
    some_days = `{"from":"2027-03-01","to":"2027-03-12","weekdays":["fri","sat"],"words":1000}`
    reply = team.send_days(team.translator, some_days)
    expect reply.int_at("daily_words") == 1_000 and reply.json_at("days") == listed_days(team)
    expect listed_days(team)
      == `[{"date":"2027-03-05","words":1000},{"date":"2027-03-06","words":1000},`
        + `{"date":"2027-03-12","words":1000},{"date":"2027-03-15","words":0}]`

    fridays = `{"from":"2027-03-01","to":"9999-12-31","weekdays":["fri"],"words":null}`
    expect team.send_days(team.translator, fridays).json_at("days")
      == `[{"date":"2027-03-06","words":1000},{"date":"2027-03-15","words":0}]`
  })
}

test "days belong to one job, and last until their person leaves it or manages it" {
  method = each("DELETE", "PUT")
  with_server(() => {
    team = Team()
    other = Team { ..Team("other"), translator: team.translator }
    expect other.seat(team.translator, "translator", 1_000).status() == 200
    team.set_days(team.translator, 3, 3, 0)
    expect listed_days(other) == "[]"
    expect team.seat(User { ..team.translator, name: "Thomas" }, "reviewer", 3_000).json_at("days")
      == `[{"date":"2027-03-03","words":0}]`

    body = if method == "PUT" { `{"name":"Tom","role":"manager"}` } else { "" }
    expect team.call(method, "/people/{team.translator.id}", body).status() < 300
    expect team.seat(team.translator, "translator", 1_000).json_at("days") == "[]"
  })
}

test "days that are refused change nothing" {
  with_server(() => {
    team = Team()
    (tom, off) = (team.translator, `{"from":"2027-03-03","words":0}`)
    expect tom.client.put("{team.path}/people/{tom.id}/days", off).status() == 403
    expect team.send_days(join("bo"), off).status() == 404
    expect team.send_days(team.manager, off).text_at("error") == "no_capacity"
    for body in [
      `{"from":"2027-03-03"}`,
      `{"words":0}`,
      `{"from":"2027-03-03","words":-1}`,
      `{"from":"2027-03-03","words":1000001}`,
      `{"from":"2027-03-03","to":"2027-03-02","words":0}`,
      `{"from":"2027-03-03","weekdays":[],"words":0}`,
    ] {
      expect team.send_days(tom, body).status() == 400
    }

    expect team.send_days(tom, `{"from":"2027-04-01","to":"9999-12-31","words":0}`).status() == 409
    expect listed_days(team) == "[]"

    for _ in 0..2 {
      most = `{"from":"2027-04-01","to":"2029-12-25","words":0}`
      expect team.send_days(tom, most).int_at("days.size") == 1_000
    }

    full = listed_days(team)
    expect team.send_days(tom, `{"from":"2029-12-26","words":0}`).status() == 409
    expect listed_days(team) == full
  })
}

test "a date can be set until its closing time, whether or not it's worked" {
  (today, from) = each((2, "2027-03-02"), (6, "2027-03-06"))
  with_server(() => {
    team = Team()
    wait_until(march_at(today, 17) - 1m)
    team.set_days(team.translator, today, today, 500)
    set = listed_days(team)
    wait_until(march_at(today, 17))
    days = json.object().put("from", from).put("to", "2027-03-09").put("words", 0).finish()
    reply = team.send_days(team.translator, days)
    expect reply.status() == 409 and reply.text_at("error") == "day_closed"
    expect listed_days(team) == set
  })
}

test "the finish goes by the capacity on the dates when the work would be done" {
  cases: List<(List<(Text, Int, Int, Int)>, Text)> = [
    ([], "on_track 03-11T13:00"),
    ([("tom", 3, 5, 0)], "late 03-16T13:00"),
    ([("tom", 3, 3, 0)], "on_track 03-12T13:00"),
    ([("tom", 5, 6, 1_000), ("tom", 12, 12, 1_000)], "on_track 03-12T09:48"),
    ([("tom", 12, 31, 0)], "on_track 03-11T13:00"),
    ([("rae", 11, 12, 0)], "late 03-15T13:00"),
    ([("rae", 11, 12, 0), ("tom", 1, 1, 5_000)], "on_track 03-10T13:00"),
    ([("rae", 1, 1, 0)], "on_track 03-11T13:00"),
  ]
  (days, expected) = each(cases)
  with_server(() => {
    (team, _) = usual_job()
    for (who, from, to, words) in days {
      team.set_days(if who == "tom" { team.translator } else { team.reviewer }, from, to, words)
    }

    team.start()
    expect team.outlook() == expected and team.lags() == []
  })
}

test "an answer is needed sooner if a later day is short, or off" {
  (words, needed_by, flags) = each(
    (2_500, "2027-03-02T13:00:00.000Z", "on_track false false"),
    (1_500, "2027-03-02T09:48:00.000Z", "on_track false false"),
    (0, "2027-03-01T13:00:00.000Z", "at_risk true false"),
  )
  with_server(() => {
    (team, ids) = usual_job()
    team.set_days(team.translator, 9, 9, words)
    team.start()
    _ = team.ask(ids)
    expect team.report().text_at("answers_needed.0.needed_by") == needed_by
    expect team.urgency() == flags
  })
}

test "a reviewer doesn't wait for a translator who is off, while another has work for them" {
  with_server(() => {
    ((team, ids), una) = (usual_job([2_500, 5_000], reviews: 1_000), join("una"))
    expect team.seat(una, "translator", 2_500).status() == 200
    expect team.reassign(ids[1], una).status() == 200
    team.set_days(team.translator, 1, 5, 0)
    team.start()
    expect team.outlook() == "on_track 03-12T13:00"
  })
}

test "days off don't change what a stall or added text earns" {
  (asked, silence_minutes) = each((5, 1_440), (4, 0))
  with_server(() => {
    (team, ids) = usual_job()
    team.set_days(team.translator, 1, 2, 0)
    team.start()
    question = team.ask(ids[..asked])
    for _ in 0..3 {
      expect team.report().json_at("is_stalled") == "{asked == 5}"
      wait(day)
    }

    expect team.answer(question).status() == 200
    _ = team.add_passage(3_000)
    expect team.report().int_at("extension.silence_minutes") == silence_minutes
    expect team.added_text() == (3_000, 576)
  })
}

test "days off make a job late at once, and clearing them brings its old plan back" {
  with_server(() => {
    (team, _) = usual_job()
    team.set_days(team.translator, 3, 5, 0)
    team.start()
    expect team.column(team.translator, "words")[2..5] == [0, 0, 0]
    expect team.column(team.translator, "capacity")[1..6] == [2_500, 0, 0, 0, 2_500]

    team.set_days(team.translator, 3, 5, none)
    expect listed_days(team) == "[]" and team.outlook() == "on_track 03-11T13:00"
    expect team.column(team.translator, "words")[..9].all(it => it is 2_124..=2_126)
  })
}

test "work is spread around a day off, and a team that follows it ends on time" {
  with_server(() => {
    (team, ids) = usual_job()
    team.set_days(team.translator, 3, 3, 0)
    preview = team.column(team.translator, "words")
    team.start()
    expect team.column(team.translator, "minimum_total")
      == [1_250, 3_750, 3_750, 6_250, 8_750, 11_250, 13_750, 16_250, 18_750, 20_000]
    words = team.column(team.translator, "words")
    expect words == preview and words.sum() == 20_000 and words[2] == 0
    expect words.all(it => it <= 2_362)

    (translated, reviewed) =
      (team.column(team.translator, "target_total"), team.column(team.reviewer, "target_total"))
    for i, date in [1, 2, 3, 4, 5, 8, 9, 10, 11, 12] {
      for n, id in ids {
        expect team.translate(id, (translated[i] - 4_000 * n).clamp(0, 4_000)).status() == 200
        expect team.review(id, (reviewed[i] - 4_000 * n).clamp(0, 4_000)).status() == 200
      }

      wait_until(march_at(date, 17))
      expect team.lags() == []
    }

    expect team.report().text_at("status") == "done"
  })
}

test "a reviewer who is off at the end has their work due before they go" {
  with_server(() => {
    (team, _) = usual_job()
    team.set_days(team.reviewer, 11, 12, 0)
    team.set_days(team.translator, 1, 1, 5_000)
    team.start()
    expect team.column(team.reviewer, "target_total")[7..] == [20_000; 3]
  })
}

test "a new capacity leaves the dates that have their own, and a Saturday gets no checkpoint" {
  with_server(() => {
    (team, _) = usual_job()
    team.set_days(team.translator, 5, 6, 1_000)
    team.start()
    expect team.get("/checkpoints").text_at("items.5.date") == "2027-03-08"
    expect team.seat(team.translator, "translator", 3_000).int_at("days.size") == 2
    expect team.column(team.translator, "capacity")[3..6] == [3_000, 1_000, 3_000]
  })
}

test "a day off on a holiday has no effect until the holiday is dropped" {
  with_server(() => {
    (team, _) = usual_job()
    team.set_holidays([march(3)])
    team.start()
    wait(8h)
    (report, page) = (team.report().body, team.get("/checkpoints").body)
    team.set_days(team.translator, 3, 3, 0)
    expect team.report().body == report and team.get("/checkpoints").body == page

    team.set_holidays([])
    expect team.outlook() == "late 03-15T13:00" and team.column(team.translator, "words")[1] == 0
  })
}

test "a lag stands still through days off, and is due on the day back" {
  with_server(() => {
    (team, _) = usual_job()
    team.move_deadline(march(26))
    team.start()
    wait_until(march_at(2, 11))
    expect team.lags() == [("translator", 1_063)]
    team.set_days(team.translator, 2, 3, 0)
    expect team.lags() == [("translator", 1_063)]
      and team.column(team.translator, "words")[..2] == [0, 0]

    wait_until(march_at(4, 9))
    power_loss()
    start([])
    expect team.lags() == [("translator", 1_063)]
    expect team.column(team.translator, "words")[..2] is [2_250..=2_251, 1_187..=1_188]
    wait(day)
    expect team.lags() is [("translator", 2_250..=2_251)]
  })
}

test "a new deadline raises no lag on a day off, or by adding days when the reviewer is off" {
  is_off = each(true, false)
  with_server(() => {
    team = on_pace_for_three_days()
    if is_off {
      team.set_days(team.translator, 5, 5, 0)
    } else {
      team.set_days(team.reviewer, 29, 31, 0)
    }

    wait(day)
    [toms] = team.lags() else panic("only Tom has had words due")
    team.move_deadline(march(if is_off { 12 } else { 31 }))
    expect team.lags().has(toms)
    if is_off {
      wait(day)
      expect team.lags().has(toms)
    }
  })
}

test "days that are set together are all kept, and put nobody behind" {
  with_server(() => {
    team = on_pace_for_three_days()
    simulate(only: [], () => {
      _ = tasks.map_index(4, i => match i {
        0 | 1 => team.set_days(team.translator, 8 + i, 8 + i, 0)
        2 => team.set_days(team.reviewer, 24, 26, 0)
        else => _ = team.add_passage(1_000)
      })
    })

    expect team.lags() == []
      and team.column(team.translator, "capacity")[1..5] == [2_500, 0, 0, 2_500]
  })
}

test "a second question doesn't put someone behind who did all that was asked" {
  follows = each(true, false)
  with_server(() => {
    (team, ids) = usual_job([4_000, 4_000, 8_000], reviews: 4_000)
    team.start()
    _ = team.ask([ids[1]])
    expect team.follow_checkpoint(ids) == 0
    wait_until(march_at(2, 9))
    _ = team.ask([ids[2]])
    expect team.lags() == []

    if follows { _ = team.follow_checkpoint(ids) }
    wait_until(march_at(3, 9))
    if follows {
      expect team.lags() == []
    } else {
      expect team.lags() is [("translator", 1..=2_500)]
    }
  })
}

// Each open question, and when its answer is needed, to the minute.
fn answer_times(team: Team) -> List<(Text, Text)> {
  report = team.report()
  List.filled_by(report.int_at("answers_needed.size"), i => {
    due = report.text_at("answers_needed.{i}.needed_by")
    (report.text_at("answers_needed.{i}.question"), Text(due[5..16]))
  })
}

test "a second question leaves the finish and the first answer's time, whichever is answered first" {
  answered = each([0, 1], [1, 0])
  with_server(() => {
    (team, ids) = usual_job([8_000, 4_000], translates: 3_000, reviews: 2_000)
    team.start()
    first = team.ask([ids[0]])
    wait_until(march_at(2, 16))
    expect team.translate(ids[1], 3_200).status() == 200
    wait_until(march_at(3, 9))
    expect team.outlook() == "on_track 03-11T16:28"
    expect answer_times(team) == [(first, "03-04T11:40")]

    second = team.ask([ids[1]])
    power_loss()
    start([])
    expect team.outlook() == "on_track 03-11T16:28"
    expect answer_times(team) == [(second, "03-04T09:32"), (first, "03-04T11:40")]
    for index in answered {
      expect team.answer([first, second][index]).status() == 200
      expect team.outlook() == "on_track 03-11T16:28"
    }
  })
}

test "a second question doesn't make a job finish later before it has started" {
  with_server(() => {
    team = Team(translates: 2_000)
    (short, long) = (team.add_passage(4_000), team.add_passage(11_000))
    _ = team.ask([short])
    expect team.outlook() == "on_track 03-12T11:00"
    _ = team.ask([long])
    expect team.outlook() == "at_risk 03-12T11:00"  // Its answer is needed today.
  })
}

test "after a prompt answer, a team that follows its checkpoints ends on time" {
  head_start = each(100, 0)
  with_server(() => {
    (team, ids) = usual_job([8_000, 4_000], translates: 3_000, reviews: 2_000)
    team.start()
    expect team.translate(ids[0], head_start).status() == 200
    expect team.answer(team.ask([ids[0]])).status() == 200
    for date in [1, 2, 3, 4, 5, 8, 9, 10, 11, 12] {
      if date > 1 { wait_until(march_at(date, 9)) }
      expect team.follow_checkpoint(ids) == 0
      wait_until(march_at(date, 17))
      expect team.report().text_at("status") == if date < 12 { "on_track" } else { "done" }
    }
  })
}

test "an earlier deadline puts nobody behind, whether or not the job still fits" {
  still_fits = each(true, false)
  with_server(() => {
    (team, ids) = usual_job()
    team.move_deadline(march(26))
    team.start()
    wait_until(march_at(5, 16))
    team.finish(ids[0], 4_000)
    expect team.translate(ids[1], 1_400).status() == 200
    wait_until(march_at(8, 9))
    team.move_deadline(march(if still_fits { 17 } else { 12 }))
    expect team.lags() == []
    if still_fits {
      expect team.report().text_at("status") == "on_track"
      expect team.column(team.translator, "words").sum() == 14_600
        and team.column(team.translator, "words").all(it => it <= 2_500)
    } else {
      expect team.report().text_at("status") == "late"
      expect team.column(team.translator, "minimum_total")[0] == 11_250
      expect team.translate(ids[1], 3_900).status() == 200
      wait_until(march_at(9, 9))
      expect team.lags() == []
    }
  })
}

test "a later deadline spreads the work, even for someone who joins afterward" {
  with_server(() => {
    (team, ids) = usual_job()
    team.start()
    team.move_deadline(march(26))
    expect team.column(team.translator, "words")[0] == 1_063

    una = join("una")
    expect team.seat(una, "translator", 2_500).status() == 200
    for id in ids { expect team.reassign(id, una).status() == 200 }
    expect team.column(una, "words")[0] == 1_063
  })
}

test "a later deadline forgives no lag, and moving it back adds none" {
  with_server(() => {
    (team, _) = usual_job()
    team.start()
    wait_until(march_at(2, 9))
    expect team.lags() == [("translator", 2_125)]
    team.move_deadline(march(26))
    power_loss()
    start([])
    expect team.lags() == [("translator", 2_125)]
    team.move_deadline(march(12))
    expect team.lags() == [("translator", 2_125)]
      and team.column(team.translator, "words")[0] is 2_126..=4_625
    expect team.call("POST", "/replan").status() == 204 and team.lags() == []
  })
}

test "a lag outlasts a holiday on the only day that has closed" {
  with_server(() => {
    (team, _) = usual_job()
    team.start()
    wait_until(march_at(2, 9))
    team.set_holidays([march(1)])
    expect team.lags() == [("translator", 2_125)]
  })
}

test "a slip that's undone at once leaves no lag, and the same words" {
  slip = each("earlier", "later", "capacity", "holiday")
  with_server(() => {
    (team, ids) = usual_job([4_000])
    team.start()
    _ = team.add_passage(4_000)
    expect team.translate(ids[0], 925).status() == 200
    wait_until(march_at(2, 9))
    for is_undone in [false, true] {
      match slip {
        "earlier" => team.move_deadline(march(if is_undone { 12 } else { 10 }))
        "later" => team.move_deadline(march(if is_undone { 12 } else { 19 }))
        "capacity" => {
          words = if is_undone { 2_500 } else { 250 }
          expect team.seat(team.translator, "translator", words).status() == 200
        }
        else => if is_undone { team.set_holidays([]) } else { team.set_holidays([march(11)]) }
      }

      expect team.lags() == []
    }

    expect team.column(team.translator, "words")[0] == 925
  })
}

test "a deleted passage puts nobody behind" {
  with_server(() => {
    (team, ids) = usual_job([500, 4_000, 6_000], translates: 2_000, reviews: 2_000)
    ann = join("ann")
    expect team.seat(ann, "translator", 1_250).status() == 200
    expect team.reassign(ids[1], ann).status() == 200
    team.start()
    expect team.column(team.translator, "words")[0] == 0 and team.column(ann, "words")[0] == 1_025
    expect team.work_through(ann, [ids[1]], 1_025) == 0

    wait_until(march_at(2, 9))
    expect team.call("DELETE", "/passages/{ids[0]}").status() == 204
    expect team.lags() == [] and team.report().text_at("status") == "on_track"
    expect team.column(team.translator, "words").all(it => it <= 2_000)
  })
}

test "a deleted passage's words come off a lag" {
  with_server(() => {
    (team, ids) = usual_job([1_000, 3_000, 4_000, 4_000, 4_000, 4_000])
    team.start()
    wait_until(march_at(2, 9))
    expect team.call("DELETE", "/passages/{ids[0]}").status() == 204
    expect team.lags() == [("translator", 1_125)]
  })
}

test "a question, a new deadline and a report that arrive together put nobody behind" {
  with_server(() => {
    (team, ids) = usual_job([4_000, 4_000, 8_000], reviews: 4_000)
    team.start()
    _ = team.ask([ids[1]])
    expect team.follow_checkpoint(ids) == 0
    wait_until(march_at(2, 9))
    simulate(only: [], () => {
      _ = tasks.map_index(3, i => match i {
        0 => _ = team.ask([ids[2]])
        1 => team.move_deadline(march(10))
        else => expect team.translate(ids[0], 3_100).status() == 200
      })
    })

    expect team.lags() == []
  })
}

test "with a question open, a day's words count in either unblocked passage" {
  // In the second job, a slow reviewer needs the first passage well before the last.
  (reviews, sizes) = each((4_000, [500, 1_000, 8_000]), (1_250, [2_000, 4_000, 2_000]))
  first = each(0, 2)
  with_server(() => {
    (team, ids) = usual_job(sizes, translates: 2_000, reviews: reviews)
    team.start()
    expect team.answer(team.ask([ids[0]])).status() == 200
    _ = team.ask([ids[1]])
    words = team.column(team.translator, "words")[0]
    expect words > 0 and team.work_through(team.translator, ids[first..], words) == 0
    power_loss()
    start([])
    expect team.column(team.translator, "words")[0] == 0
    wait_until(march_at(1, 17))
    expect team.lags() == []
  })
}

test "a deadline that still fits asks no more that day of someone who has done their words" {
  deadline = each(19, 31)
  with_server(() => {
    (team, ids) = usual_job()
    team.move_deadline(march(26))
    team.start()
    wait_until(march_at(1, 13))
    expect team.follow_checkpoint(ids) == 0
    team.move_deadline(march(deadline))
    expect team.column(team.translator, "words")[..2] is [0, 1..=2_500]
    wait_until(march_at(1, 17))
    expect team.lags() == []
  })
}

fn Team.started_job(self, title: Str, due: Int = 12, zone: Str = "UTC") -> Team {
  other = @new_job(title, due, zone)
  _ = other.add_passages(usual_sizes)
  other.start()
  other
}

// Meg's started job, Manual, which Tom translates and Rae reviews.
fn manual_job() -> Team {
  Team {
    path: "",
    manager: join("meg"),
    translator: join("tom"),
    reviewer: join("rae"),
  }.started_job("Manual")
}

// Someone's entry for a day of March, as its manager sees it, in the form of a sum. It has to be
// the same in the first page as in a page of its own.
fn Team.workload(self, person: User, date: Int) -> Text {
  alone = workloads(@get("/checkpoints?from={march(date)}&limit=1"), person)
  expect alone.keys() == ["{march(date)}"]
  sum = alone.values()[0]
  expect workloads(@get("/checkpoints"), person).get("{march(date)}") == sum
  sum
}

// Each of someone's entries in a page, by date.
fn workloads(page: Reply, person: User) -> Map<Text, Text> {
  var sums = Map<Text, Text>()
  for checkpoint in json.parse(page.body).at("items").items() {
    for entry in checkpoint.at("people").items() {
      if entry.at("id").text() != person.id { continue }
      var sum = "{entry.at("words").int()}"
      for job in entry.at("other_jobs").items() {
        sum += " + {job.at("title").text()} {job.at("words").int()}"
      }

      sums[checkpoint.at("date").text()] = "{sum} = {entry.at("words_in_all_jobs").int()}"
    }
  }

  sums
}

fn Team.has_no_other_jobs(self) -> Bool {
  [@translator, @reviewer].all(person => {
    workloads(@get("/checkpoints"), person).values()
      == @column(person, "words").map(words => "{words} = {words}")
  })
}

test "two jobs that share their people each show what the other asks" {
  with_server(() => {
    manual = manual_job()
    (website, tom, rae) = (manual.started_job("Website"), manual.translator, manual.reviewer)
    for (team, other, title) in [(manual, website, "Website"), (website, manual, "Manual")] {
      listed =
        json.object().put("id", other.get("").text_at("id")).put("title", title).put("words", 2_125)
      page = team.get("/checkpoints")
      expect page.json_at("{first_entry(page, tom)}.other_jobs.0") == listed.finish()
      expect team.workload(tom, 1) == "2125 + {title} 2125 = 4250"
      expect team.workload(tom, 12) == "875 + {title} 875 = 1750"
      expect team.workload(rae, 1) == "0 = 0"
      expect team.workload(rae, 10) == "6400 + {title} 6400 = 12800"
      expect team.report().text_at("status") == "on_track"
    }
  })
}

test "another job counts once it has started, though the one that's read needn't have" {
  with_server(() => {
    manual = manual_job()
    website = manual.new_job("Website")
    _ = website.add_passages(usual_sizes)
    expect manual.has_no_other_jobs()
    expect website.workload(manual.translator, 1) == "2125 + Manual 2125 = 4250"
  })
}

test "other jobs are listed by the most words, and then by id" {
  with_server(() => {
    manual = manual_job()
    (website, leaflet) = (manual.started_job("Website"), manual.started_job("Leaflet", due: 26))
    tom = manual.translator
    expect manual.workload(tom, 1) == "2125 + Website 2125 + Leaflet 1063 = 5313"
    expect manual.workload(tom, 12) == "875 + Leaflet 1062 + Website 875 = 2812"
    expect manual.path < website.path
    expect leaflet.workload(tom, 1) == "1063 + Manual 2125 + Website 2125 = 5313"
    expect leaflet.workload(tom, 15) == "1063 = 1063"
  })
}

test "another job's figure follows its progress, its questions and its deletion" {
  is_deleted = each(true, false)
  with_server(() => {
    manual = manual_job()
    (website, tom) = (manual.new_job("Website"), manual.translator)
    ids = website.add_passages(usual_sizes)
    website.start()
    expect website.translate(ids[0], 1_000).status() == 200
    expect manual.workload(tom, 1) == "2125 + Website 1125 = 3250"
    expect website.translate(ids[0], 2_125).status() == 200
    expect manual.workload(tom, 1) == "2125 = 2125"
    expect manual.workload(tom, 2) == "2125 + Website 2125 = 4250"

    if is_deleted {
      expect website.call("DELETE", "").status() == 204
    } else {
      _ = website.ask(ids)
    }

    expect manual.has_no_other_jobs()
  })
}

test "a day off on one job leaves the other's words for that day" {
  with_server(() => {
    manual = manual_job()
    (website, tom) = (manual.new_job("Website"), manual.translator)
    _ = website.add_passages(usual_sizes)
    website.set_days(tom, 3, 3, 0)
    website.start()
    expect manual.workload(tom, 3) == "2125 = 2125"

    // That's 2,361 and a ninth, rounded up.
    expect website.column(website.translator, "words")[0] == 2_362
    expect manual.workload(tom, 1) == "2125 + Website 2362 = 4487"
    expect website.workload(tom, 3) == "0 + Manual 2125 = 2125"
    expect website.column(website.translator, "capacity")[2] == 0
  })
}

test "a person is the same member, whatever their name or role on the other job" {
  with_server(() => {
    manual = manual_job()
    (tom, rae) = (manual.translator, manual.reviewer)
    _ = Team { ..manual, translator: rae, reviewer: User { ..tom, name: "Thomas" } }.started_job(
      "Website"
    )
    expect manual.workload(rae, 1) == "0 + Website 2125 = 2125"
    expect manual.workload(tom, 10) == "2125 + Website 6400 = 8525"

    // A namesake is someone else, and a manager is asked for nothing.
    leaflet =
      Team { ..manual, translator: User { ..join("una"), name: tom.name } }.started_job("Leaflet")
    expect leaflet.call("PUT", "/people/{tom.id}", `{"name":"Tom","role":"manager"}`).status()
      == 200
    expect manual.workload(tom, 1) == "2125 = 2125"
  })
}

test "dates are matched as written, each in its own job's time zone" {
  with_server(() => {
    manual = manual_job()
    _ = manual.started_job("Website", zone: "Asia/Tokyo")
    expect manual.workload(manual.translator, 1) == "2125 = 2125"
    expect manual.workload(manual.translator, 2) == "2125 + Website 2362 = 4487"
  })
}

test "a job that's past its deadline counts on its one checkpoint's date alone" {
  with_server(() => {
    manual = manual_job()
    website = manual.started_job("Website", due: 1)
    wait_until(march_at(2, 9))
    expect manual.workload(manual.translator, 2) == "4250 + Website 20000 = 24250"
    expect manual.workload(manual.translator, 3) == "2125 = 2125"

    wait_until(march_at(2, 18))  // In working hours, the finish moves between any two reads.
    report = manual.report().body
    expect website.call("DELETE", "").status() == 204
    expect manual.report().body == report
  })
}

test "a page's figures are from one moment, while people report on the other job" {
  with_server(() => {
    manual = manual_job()
    (website, tom) = (manual.new_job("Website"), manual.translator)
    ids = website.add_passages(usual_sizes)
    website.start()
    replies = simulate(only: [], () => {
      tasks.map_index(3, i => {
        if i < 2 { website.translate(ids[i], 2_000) } else { manual.get("/checkpoints") }
      })
    })

    days = workloads(replies[2], tom).values()[..2].join(", ")
    expect days is "2125 + Website 2125 = 4250, 2125 + Website 2125 = 4250"
      | "2125 + Website 125 = 2250, 2125 + Website 2125 = 4250"
      | "2125 = 2125, 2125 + Website 250 = 2375"
    expect manual.workload(tom, 2) == "2125 + Website 250 = 2375"
  })
}

// All of a job's own figures.
fn own_figures(team: Team) -> (Text, List<List<Int>>) {
  fields: List<Text> = ["capacity", "words", "target_total", "minimum_total"]
  people: List<User> = [team.translator, team.reviewer]
  (team.report().body, fields.flat_map(field => people.map(person => team.column(person, field))))
}

test "work on one job changes none of another's own figures" {
  with_server(() => {
    manual = manual_job()
    _ = manual.add_passage(1_000)
    wait(8h)
    expect manual.lags().size == 1
    figures = own_figures(manual)

    website = manual.new_job("Website")
    ids = website.add_passages(usual_sizes)
    website.start()
    expect own_figures(manual) == figures
    website.finish(ids[0], 4_000)
    website.set_days(manual.translator, 2, 4, 0)
    expect website.answer(website.ask(ids)).status() == 200
    expect website.revise(ids[0], 9_000).status() == 201
    expect website.call("POST", "/replan").status() == 204
    expect own_figures(manual) == figures
  })
}

test "a reader is shown just the other jobs that they're on" {
  with_server(() => {
    manual = manual_job()
    (meg, tom, rae) = (manual.manager, manual.translator, manual.reviewer)
    path = "{manual.path}/checkpoints"
    alone = meg.client.get(path).body
    merger = Team { ..manual, manager: join("max"), reviewer: join("una") }.started_job("Merger")
    expect meg.client.get(path).body == alone and rae.client.get(path).body == alone
    expect workloads(tom.client.get(path), tom).values()[0] == "2125 + Merger 2125 = 4250"

    expect merger.seat(meg, "reviewer", 1).status() == 200
    expect manual.workload(tom, 1) == "2125 + Merger 2125 = 4250"
    expect merger.call("DELETE", "/people/{meg.id}").status() == 204
    expect meg.client.get(path).body == alone
  })
}

type Steps = List<Step> where it.size <= 24

test "the words and the extension agree with a plain model" (steps: Steps) {
  set_time_limit(5m)
  follow_model(steps)
}

// Generated steps seldom keep a job stalled for this long.
test "each kind of change agrees with the model, in a stall that spans a weekend" {
  change = each(
    Step.add(1),
    :revise(1, 3),
    :remove(0),
    :translate(0, 1),
    :review(1, 1),
    :ask(0, 1),
    :answer(0),
    :replan,
    :move_deadline,
    :slow_down,
    :set_days(0, 2),
    :crash,
  )
  days = List.filled(4, Step.pass(20))
  follow_model([Step.finish(1)] + days + [change] + days)
}

fn follow_model(steps: [Step]) {
  with_server(() => {
    var job = Model()
    for step in steps {
      job.take_step(step)
      job.take_step(:pass(1))
      job.expect_server_agrees()
    }
  })
}

fn ask_with_key(team: Team, passage_id: Text) -> Reply {
  about: List<Text> = [passage_id]
  question = json.object().put("text", "Which term?").put("passages", about).finish()
  team.translator.client.with_header("idempotency-key", passage_id)
    .post("{team.path}/questions", question)
}

test "whatever fails, an acknowledged question holds its passage, and a retry asks it once" {
  with_server(() => {
    team = Team()
    ids = [team.add_passage(100), team.add_passage(100)]
    team.start()
    replies = simulate(() => tasks.map_index(2, i => ask_with_key(team, ids[i])))
    for i, reply in replies {
      if reply.end is :status(201) {
        expect team.get("/passages/{ids[i]}").int_at("tally.blocked") == 100
      }
    }

    for id in ids { expect ask_with_key(team, id).status() == 201 }
    expect team.get("/questions").int_at("items.size") == 2
    expect team.report().int_at("words.blocked") == 200
  })
}

test "a session ends at logout, and logging in begins another" {
  with_server(() => {
    ann = sign_up("ann")
    expect ann.post("/logout", "").status() == 204
    expect ann.get("/jobs").status() == 401
    login = anonymous().post("/login", `{"name":"ann","password":"ann password"}`)
    expect scenarios.as_user("ann").with_login(login).get("/jobs").status() == 200
  })
}

test "nobody else can tell that a job exists, even if they share its translator" {
  set_time_limit(5m)
  two_worlds.run(with_server, worlds => {
    (team, rival) = (Team(), Team("rival"))
    expect rival.seat(team.translator, "translator", 1_000).status() == 200
    _ = rival.ask([rival.add_passage(100)])
    rival.start()
    outsiders = [rival.manager.client, team.reviewer.client, anonymous()]
    _ = worlds.secretly(owner: team.manager.client, outsiders, () => {
      reply = team.manager.client.post("/jobs", `{"title":"Merger","deadline":"2027-03-05"}`)
      hidden = Team { ..team, path: "/jobs/{reply.text_at("id")}", reviewer: rival.reviewer }
      expect hidden.seat(hidden.translator, "translator", 1_000).status() == 200
      expect hidden.seat(hidden.reviewer, "reviewer", 1_000).status() == 200
      _ = hidden.ask([hidden.add_passage(200)])
      hidden.start()
      reply
    })

    worlds.also_get(["/jobs?limit=1"])
  })
}

// The next two tests find each route by themselves, starting from the requests that this sends.
fn set_up_customer(name: Str) -> Customer {
  team = Team(name)
  expect team.answer(team.ask([team.add_passage(2)])).status() == 200
  _ = team.ask([team.add_passage(2)])
  team.finish(team.add_passage(2), 1)
  expect team.revise(team.add_passage(2), 3).status() == 201
  team.set_days(team.translator, 3, 4, 0)
  team.start()
  spare = join("{name}spare")
  expect team.call("PUT", "/people/{spare.id}", `{"name":"Bo","role":"manager"}`).status() == 200

  (manager, translator, reviewer) =
    (team.manager.client, team.translator.client, team.reviewer.client)
  writes = "POST PUT PATCH DELETE /jobs/:job/* except /jobs/:job/questions /jobs/:job/passages/:id"
  Customer {
    people: [manager, translator, reviewer],
    refused: [(translator, "{writes}/translated"), (reviewer, "{writes}/reviewed")],
    leavers: [(spare.client, manager.new_request("DELETE", "{team.path}/people/{spare.id}", ""))],
  }
}

test "each route keeps jobs and roles apart" {
  set_time_limit(5m)

  // Freelancers work for several agencies, so any manager who has a member's id may seat them.
  // Someone who leaves one job still lists those that they created.
  access_test.run(with_server, set_up_customer, [
    :shared_input("PUT /jobs/:job/people/:member", "member"),
    :outlives_removal("GET /jobs"),
  ])
}

test "no sequence of requests breaks a rule" (seed: request_search.Seed) {
  request_search.run(with_server, seed, set_up_customer)
}

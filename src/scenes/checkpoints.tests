// What the checkpoints ask for, and how a change spreads the work.
import json
import server/scenarios { day, power_loss, start, wait }
import ../main { with_server }
import ../samples { march, march_at }
import ./steps { Team, column_in, join, on_pace_for_three_days, usual_job, wait_until }

with scenarios

test "a missed day is owed on the next, until a manager replans" {
  with_server(() => {
    team = Team()
    _ = team.add_passage(4_000)  // It takes five of its ten days, and one of those is review.
    expect team.call("POST", "/replan").text_at("error") == "not_started"
    team.start()
    page = team.get("/checkpoints?limit=5")
    expect column_in(page, team.translator, "words")[0] == 500
    expect page.text_at("next") == "2027-03-08"
    expect team.get("/checkpoints?limit=5&from=2027-03-08").json_at("next") == "null"

    wait(2 * day)
    expect team.column(team.translator, "words")[0] == 1_500
    expect team.report().int_at("behind.0.below_target") == 1_000
    expect team.call("POST", "/replan").status() == 204
    expect team.report().text_at("status") == "on_track"
    expect team.column(team.translator, "words")[0] == 625
  })
}

test "with a question open, a day's words count in either unblocked passage" {
  // In the second job, a slow reviewer needs the first passage well before the last.
  (reviews, sizes) = each((4_000, [500, 1_000, 8_000]), (1_250, [2_000, 4_000, 2_000]))
  first = each(0, 2)
  with_server(() => {
    (team, ids) = usual_job(sizes, translates: 2_000, reviews: reviews)
    team.start()
    expect team.answer(team.ask([ids[0]])).status() == 200
    _ = team.ask([ids[1]])
    words = team.column(team.translator, "words")[0]
    expect words > 0 and team.work_through(team.translator, ids[first..], words) == 0
    power_loss()
    start([])
    expect team.column(team.translator, "words")[0] == 0
    wait_until(march_at(1, 17))
    expect team.lags() == []
  })
}

test "words that the schedule needed first are asked for on the next day" {
  with_server(() => {
    ((team, ids), bob) = (usual_job([4_000, 8_000]), join("bob"))
    expect team.seat(bob, "reviewer", 550).status() == 200
    to_bob = json.object().put("reviewer", bob.id).finish()
    expect team.call("PATCH", "/passages/{ids[0]}", to_bob).status() == 200
    team.start()
    words = team.column(team.translator, "words")
    expect words[..2] is [2_218, 1_782] | [2_219, 1_781]  // It starts a moment after 09:00.

    expect team.translate(ids[1], words[0]).status() == 200
    expect team.column(team.translator, "words")[..2] == [0, 2_182]
    wait_until(march_at(1, 17))
    expect team.report().text_at("status") == "on_track" and team.lags() == []
  })
}

test "a colleague's correction can ask more that day of someone who has done their words" {
  with_server(() => {
    (team, ids) = usual_job([4_000; 2], translates: 2_000, reviews: 2_000)
    team.start()
    team.finish(ids[1], 4_000)
    wait_until(march_at(5, 9))
    expect team.translate(ids[0], 500).status() == 200
    expect team.column(team.translator, "words")[0] == 0

    expect team.review(ids[1], 0).status() == 200
    expect team.column(team.translator, "words")[0] == 1_500
    expect team.lags().all(((role, _)) => role != "translator")
  })
}

test "added words are spread over the days that are left" {
  with_server(() => {
    team = on_pace_for_three_days()
    _ = team.add_passage(4_000)
    power_loss()
    start([])
    words = team.column(team.translator, "words")
    expect words.sum() == 20_800 and words.size == 17
    expect words[..16].all(it => it is 1_297 | 1_298)  // The last day is mostly for review.
  })
}

test "a later deadline spreads the work, even for someone who joins afterward" {
  with_server(() => {
    (team, ids) = usual_job()
    team.start()
    team.move_deadline(march(26))
    expect team.column(team.translator, "words")[0] == 1_063

    una = join("una")
    expect team.seat(una, "translator", 2_500).status() == 200
    for id in ids { expect team.reassign(id, una).status() == 200 }
    expect team.column(una, "words")[0] == 1_063
  })
}

test "a deadline that still fits asks no more that day of someone who has done their words" {
  deadline = each(19, 31)
  with_server(() => {
    (team, ids) = usual_job()
    team.move_deadline(march(26))
    team.start()
    wait_until(march_at(1, 13))
    expect team.follow_checkpoint(ids) == 0
    team.move_deadline(march(deadline))
    expect team.column(team.translator, "words")[..2] is [0, 1..=2_500]
    wait_until(march_at(1, 17))
    expect team.lags() == []
  })
}

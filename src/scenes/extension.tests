// The extension that the client's silence and added text earn.
import server/scenarios { day, move_clock, power_loss, start, wait }
import ../main { with_server }
import ../samples { march }
import ./steps { Team, join, progress, usual_job }

with scenarios

test "silence earns only the time when nothing else could be done" {
  with_server(() => {
    team = Team()
    (asked, other) = (team.add_passage(100), team.add_passage(200))
    team.start()
    first = team.ask([asked])
    wait(1h)
    expect team.translate(other, 200).status() == 200
    wait(1h)  // The reviewer still has work.
    expect team.review(other, 200).status() == 200
    expect team.report().int_at("extension.silence_minutes") == 0

    wait(1h)
    second = team.ask([asked])
    wait(1h)  // Two questions earn this hour once.
    expect team.report().int_at("extension.silence_minutes") == 120
    expect team.answer(first).status() == 200
    wait(30m)
    expect team.answer(second).status() == 200
    wait(1h)
    expect team.report().text_at("extension.earned_deadline") == "2027-03-15T11:30:00.000Z"
  })
}

test "silence is earned in working time from the start, and a later holiday takes none back" {
  with_server(() => {
    team = Team()
    _ = team.ask([team.add_passage(100)])
    wait(4 * day + 1h)
    expect team.report().json_at("extension") == "null"
    team.start()
    expect team.call("POST", "/start").text_at("error") == "started"
    wait(3 * day)  // It's Monday.
    team.set_holidays([march(5)])
    expect team.report().int_at("extension.silence_minutes") == 8 * 60

    _ = team.add_passage(100)  // New work ends the stall.
    wait(day)
    expect team.report().int_at("extension.silence_minutes") == 8 * 60
  })
}

test "a stall is counted through an outage, and not again if the clock is set back" {
  with_server(() => {
    team = Team()
    id = team.add_passage(100)
    team.start()
    _ = team.ask([id])
    power_loss()
    wait(3h)
    start([])
    _ = team.ask([id])
    move_clock(-2h)
    _ = team.ask([id])
    wait(2h)
    expect team.report().int_at("extension.silence_minutes") == 3 * 60
  })
}

test "added text earns the time that the original team needs for it" {
  with_server(() => {
    team = Team()
    expect team.call("POST", "/start").text_at("error") == "empty"
    agreed = team.add_passage(3_000)
    team.start()
    expect team.revise(agreed, 3_000).status() == 201
    expect team.report().text_at("extension.earned_deadline") == "2027-03-12T17:00:00.000Z"

    added = team.add_passage(1_000)
    longer = `{"source":{"words":4000,"repeated_words":1000,"discount_percent":50}}`
    expect team.call("POST", "/passages/{agreed}/revisions", longer).status() == 201

    // Neither a slower team nor a deadline that has been moved earns any more.
    expect team.seat(team.translator, "translator", 10).status() == 200
    team.move_deadline(march(16))
    earned = team.report()
    expect earned.int_at("extension.added_weighted_words") == 1_500
    expect earned.json_at("extension.working_days") == "1.50"
    expect earned.text_at("extension.earned_deadline") == "2027-03-16T13:00:00.000Z"

    expect team.call("DELETE", "/passages/{added}").status() == 204
    expect team.report().int_at("extension.added_text_minutes") == 4 * 60
    expect team.revise(agreed, 10).status() == 201
    expect team.report().int_at("extension.added_text_minutes") == 0
  })
}

test "where review is the slower stage, added text is timed by it" {
  with_server(() => {
    team = Team(reviews: 100)
    expect team.seat(join("bo"), "reviewer", 100).status() == 200
    _ = team.add_passage(100)
    team.start()
    _ = team.add_passage(100)
    expect team.report().int_at("extension.added_text_minutes") == 4 * 60
  })
}

test "a client's change doesn't take translated words off the extension" {
  (change, earned) = each(
    ("extend", (3_700, 710)),
    ("rewrite", (8_000, 1_536)),
    ("delete", (3_000, 576)),
    ("delete untouched", (0, 0)),
  )
  with_server(() => {
    (team, ids) = usual_job([5_000; 4])
    team.start()
    team.finish(ids[0], 5_000)
    _ = team.add_passage(3_000)
    expect team.added_text() == (3_000, 576)

    match change {
      "extend" => expect team.revise(ids[0], 5_200, repeated: 5_000, discount: 90).status() == 201
      "rewrite" => for _ in 0..2 { expect team.revise(ids[0], 5_000).status() == 201 }
      "delete" => expect team.call("DELETE", "/passages/{ids[0]}").status() == 204
      else => expect team.call("DELETE", "/passages/{ids[1]}").status() == 204
    }

    power_loss()
    start([])
    expect team.added_text() == earned
  })
}

test "discarded work is weighted and rounded down, and only counts after the start" {
  is_started = each(true, false)
  with_server(() => {
    (team, ids) = usual_job([1_000])
    expect team.revise(ids[0], 1_000, repeated: 500, discount: 50).status() == 201
    if is_started { team.start() }
    expect team.call("PUT", "/passages/{ids[0]}/translated", progress(333, 2)).status() == 200
    expect team.revise(ids[0], 1_000, repeated: 500, discount: 50).status() == 201
    if not is_started { team.start() }

    expect team.added_text() == if is_started { (249, 47) } else { (0, 0) }
    expect team.report().json_at("words")
      == `{"waiting":1000,"blocked":0,"translated":0,"reviewed":0}`
  })
}

test "a replan keeps the extension that has been earned" {
  with_server(() => {
    team = Team()
    id = team.add_passage(100)
    team.start()
    _ = team.ask([id])
    wait(2h)
    _ = team.add_passage(500)
    team.move_deadline(march(19))
    earned = team.report()
    expect earned.text_at("extension.earned_deadline") == "2027-03-15T15:00:00.000Z"

    expect team.call("POST", "/replan").status() == 204
    expect team.report().json_at("extension") == earned.json_at("extension")
  })
}

test "days off don't change what a stall or added text earns" {
  (asked, silence_minutes) = each((5, 1_440), (4, 0))
  with_server(() => {
    (team, ids) = usual_job()
    team.set_days(team.translator, 1, 2, 0)
    team.start()
    question = team.ask(ids[..asked])
    for _ in 0..3 {
      expect team.report().json_at("is_stalled") == "{asked == 5}"
      wait(day)
    }

    expect team.answer(question).status() == 200
    _ = team.add_passage(3_000)
    expect team.report().int_at("extension.silence_minutes") == silence_minutes
    expect team.added_text() == (3_000, 576)
  })
}

// People's days off, short days and long days.
import json
import server/scenarios { wait }
import ../main { with_server }
import ../samples { march, march_at }
import ./steps { Team, User, join, usual_job, wait_until }

with scenarios

// The translator's `days`, as JSON.
fn listed_days(team: Team) -> Text {
  people = team.get("/people")
  for i in 0..people.int_at("items.size") {
    if people.text_at("items.{i}.id") == team.translator.id {
      return people.json_at("items.{i}.days")
    }
  }

  panic("the translator is on the job")
}

test "days are set and cleared by range and weekday, and listed in order" {
  with_server(() => {
    team = Team()
    team.set_days(team.translator, 15, 15, 0)
    some_days = `{"from":"2027-03-01","to":"2027-03-12","weekdays":["fri","sat"],"words":1000}`
    reply = team.send_days(team.translator, some_days)
    expect reply.int_at("daily_words") == 1_000 and reply.json_at("days") == listed_days(team)
    expect listed_days(team)
      == `[{"date":"2027-03-05","words":1000},{"date":"2027-03-06","words":1000},`
        + `{"date":"2027-03-12","words":1000},{"date":"2027-03-15","words":0}]`

    fridays = `{"from":"2027-03-01","to":"9999-12-31","weekdays":["fri"],"words":null}`
    expect team.send_days(team.translator, fridays).json_at("days")
      == `[{"date":"2027-03-06","words":1000},{"date":"2027-03-15","words":0}]`
  })
}

test "days belong to one job, and last until their person leaves it or manages it" {
  method = each("DELETE", "PUT")
  with_server(() => {
    team = Team()
    other = Team { ..Team("other"), translator: team.translator }
    expect other.seat(team.translator, "translator", 1_000).status() == 200
    team.set_days(team.translator, 3, 3, 0)
    expect listed_days(other) == "[]"
    expect team.seat(User { ..team.translator, name: "Thomas" }, "reviewer", 3_000).json_at("days")
      == `[{"date":"2027-03-03","words":0}]`

    body = if method == "PUT" { `{"name":"Tom","role":"manager"}` } else { "" }
    expect team.call(method, "/people/{team.translator.id}", body).status() < 300
    expect team.seat(team.translator, "translator", 1_000).json_at("days") == "[]"
  })
}

test "days that are refused change nothing" {
  with_server(() => {
    team = Team()
    (tom, off) = (team.translator, `{"from":"2027-03-03","words":0}`)
    expect tom.client.put("{team.path}/people/{tom.id}/days", off).status() == 403
    expect team.send_days(join("bo"), off).status() == 404
    expect team.send_days(team.manager, off).text_at("error") == "no_capacity"
    for body in [
      `{"from":"2027-03-03"}`,
      `{"words":0}`,
      `{"from":"2027-03-03","words":-1}`,
      `{"from":"2027-03-03","words":1000001}`,
      `{"from":"2027-03-03","to":"2027-03-02","words":0}`,
      `{"from":"2027-03-03","weekdays":[],"words":0}`,
    ] {
      expect team.send_days(tom, body).status() == 400
    }

    expect team.send_days(tom, `{"from":"2027-04-01","to":"9999-12-31","words":0}`).status() == 409
    expect listed_days(team) == "[]"

    for _ in 0..2 {
      most = `{"from":"2027-04-01","to":"2029-12-25","words":0}`
      expect team.send_days(tom, most).int_at("days.size") == 1_000
    }

    full = listed_days(team)
    expect team.send_days(tom, `{"from":"2029-12-26","words":0}`).status() == 409
    expect listed_days(team) == full
  })
}

test "a date can be set until its closing time, whether or not it's worked" {
  (today, from) = each((2, "2027-03-02"), (6, "2027-03-06"))
  with_server(() => {
    team = Team()
    wait_until(march_at(today, 17) - 1m)
    team.set_days(team.translator, today, today, 500)
    set = listed_days(team)
    wait_until(march_at(today, 17))
    days = json.object().put("from", from).put("to", "2027-03-09").put("words", 0).finish()
    reply = team.send_days(team.translator, days)
    expect reply.status() == 409 and reply.text_at("error") == "day_closed"
    expect listed_days(team) == set
  })
}

test "the finish goes by the capacity on the dates when the work would be done" {
  cases: List<(List<(Text, Int, Int, Int)>, Text)> = [
    ([], "on_track 03-11T13:00"),
    ([("tom", 3, 5, 0)], "late 03-16T13:00"),
    ([("tom", 3, 3, 0)], "on_track 03-12T13:00"),
    ([("tom", 5, 6, 1_000), ("tom", 12, 12, 1_000)], "on_track 03-12T09:48"),
    ([("tom", 12, 31, 0)], "on_track 03-11T13:00"),
    ([("rae", 11, 12, 0)], "late 03-15T13:00"),
    ([("rae", 11, 12, 0), ("tom", 1, 1, 5_000)], "on_track 03-10T13:00"),
    ([("rae", 1, 1, 0)], "on_track 03-11T13:00"),
  ]
  (days, expected) = each(cases)
  with_server(() => {
    (team, _) = usual_job()
    for (who, from, to, words) in days {
      team.set_days(if who == "tom" { team.translator } else { team.reviewer }, from, to, words)
    }

    team.start()
    expect team.outlook() == expected and team.lags() == []
  })
}

test "days off make a job late at once, and clearing them brings its old plan back" {
  with_server(() => {
    (team, _) = usual_job()
    team.set_days(team.translator, 3, 5, 0)
    team.start()
    expect team.column(team.translator, "words")[2..5] == [0, 0, 0]
    expect team.column(team.translator, "capacity")[1..6] == [2_500, 0, 0, 0, 2_500]

    team.set_days(team.translator, 3, 5, none)
    expect listed_days(team) == "[]" and team.outlook() == "on_track 03-11T13:00"
    expect team.column(team.translator, "words")[..9].all(it => it is 2_124..=2_126)
  })
}

test "work is spread around a day off, and a team that follows it ends on time" {
  with_server(() => {
    (team, ids) = usual_job()
    team.set_days(team.translator, 3, 3, 0)
    preview = team.column(team.translator, "words")
    team.start()
    expect team.column(team.translator, "minimum_total")
      == [1_250, 3_750, 3_750, 6_250, 8_750, 11_250, 13_750, 16_250, 18_750, 20_000]
    words = team.column(team.translator, "words")
    expect words == preview and words.sum() == 20_000 and words[2] == 0
    expect words.all(it => it <= 2_362)

    (translated, reviewed) =
      (team.column(team.translator, "target_total"), team.column(team.reviewer, "target_total"))
    for i, date in [1, 2, 3, 4, 5, 8, 9, 10, 11, 12] {
      for n, id in ids {
        expect team.translate(id, (translated[i] - 4_000 * n).clamp(0, 4_000)).status() == 200
        expect team.review(id, (reviewed[i] - 4_000 * n).clamp(0, 4_000)).status() == 200
      }

      wait_until(march_at(date, 17))
      expect team.lags() == []
    }

    expect team.report().text_at("status") == "done"
  })
}

test "a reviewer who is off at the end has their work due before they go" {
  with_server(() => {
    (team, _) = usual_job()
    team.set_days(team.reviewer, 11, 12, 0)
    team.set_days(team.translator, 1, 1, 5_000)
    team.start()
    expect team.column(team.reviewer, "target_total")[7..] == [20_000; 3]
  })
}

test "a new capacity leaves the dates that have their own, and a Saturday gets no checkpoint" {
  with_server(() => {
    (team, _) = usual_job()
    team.set_days(team.translator, 5, 6, 1_000)
    team.start()
    expect team.get("/checkpoints").text_at("items.5.date") == "2027-03-08"
    expect team.seat(team.translator, "translator", 3_000).int_at("days.size") == 2
    expect team.column(team.translator, "capacity")[3..6] == [3_000, 1_000, 3_000]
  })
}

test "a day off on a holiday has no effect until the holiday is dropped" {
  with_server(() => {
    (team, _) = usual_job()
    team.set_holidays([march(3)])
    team.start()
    wait(8h)
    (report, page) = (team.report().body, team.get("/checkpoints").body)
    team.set_days(team.translator, 3, 3, 0)
    expect team.report().body == report and team.get("/checkpoints").body == page

    team.set_holidays([])
    expect team.outlook() == "late 03-15T13:00" and team.column(team.translator, "words")[1] == 0
  })
}

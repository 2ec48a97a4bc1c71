// Who is behind and by how much, through each kind of change to a job.
import json
import tasks
import server/scenarios { day, power_loss, start, wait }
import ../main { with_server }
import ../samples { march, march_at }
import ./steps {
  Team, User, column_in, first_entry, join, on_pace_for_three_days, usual_job, wait_until,
}

with scenarios

// A job whose five passages were all blocked at its start, just after the answer on Thursday.
fn answered_after_a_stall() -> (Team, List<Text>) {
  (team, ids) = usual_job()
  team.start()
  question = team.ask(ids)
  wait(3 * day)
  expect team.answer(question).status() == 200
  (team, ids)
}

// The `below_target` and `below_minimum` of the only person who is behind.
fn only_lag(team: Team, person: User) -> (Int, Int) {
  report = team.report()
  expect report.int_at("behind.size") == 1 and report.text_at("behind.0.id") == person.id
  (report.int_at("behind.0.below_target"), report.int_at("behind.0.below_minimum"))
}

// Stalls and questions.

test "nobody is behind for a stall, then or later" {
  with_server(() => {
    (team, ids) = answered_after_a_stall()
    expect team.report().text_at("status") == "late"
    expect team.report().int_at("extension.silence_minutes") == 1_440
    expect team.lags() == []

    expect team.translate(ids[0], 2_500).status() == 200
    wait(day)
    expect team.lags() == []
    power_loss()
    start([])
    expect team.lags() == []
  })
}

test "being excused for a stall doesn't hide an idle day after it" {
  with_server(() => {
    (team, _) = answered_after_a_stall()
    team.move_deadline(march(17))
    wait(day)
    expect team.lags() == [("translator", 2_125)]
  })
}

test "a manager's later change doesn't charge a stall to the team" {
  change = each("replan", "delete", "capacity", "deadline", "holiday")
  with_server(() => {
    (team, ids) = answered_after_a_stall()
    expect team.translate(ids[0], 2_500).status() == 200
    wait(8h)
    match change {
      "replan" => expect team.call("POST", "/replan").status() == 204
      "delete" => expect team.call("DELETE", "/passages/{ids[0]}").status() == 204
      "capacity" => expect team.seat(team.translator, "translator", 2_600).status() == 200
      "deadline" => team.move_deadline(march(10))
      else => team.set_holidays([march(4), march(9)])
    }

    expect team.lags() == []
    expect team.translate(ids[1], 2_000).status() == 200
    wait(day)
    expect team.lags() == [("translator", if change == "capacity" { 600 } else { 500 })]
  })
}

test "once the deadline has moved by the length of a stall, the old pace is back" {
  with_server(() => {
    (team, ids) = usual_job()
    team.start()
    question = team.ask(ids)
    wait(day)
    expect team.answer(question).status() == 200
    expect team.column(team.translator, "words")[0] is 2_361 | 2_362
    team.move_deadline(march(15))
    wait(day)
    expect team.lags() == [("translator", 2_125)]
  })
}

test "an answer brings back the lag that its question hid, and no more" {
  with_server(() => {
    (team, ids) = usual_job()
    team.start()
    wait(day)
    expect team.lags() == [("translator", 2_125)]
    question = team.ask(ids)
    expect team.lags() == []
    wait(2 * day)
    expect team.answer(question).status() == 200
    expect team.lags() == [("translator", 2_125)]
  })
}

test "only the answer brings back a hidden lag, and it survives a restart" {
  with_server(() => {
    (team, ids) = usual_job()
    team.start()
    earlier = team.ask([ids[4]])
    wait(day)
    question = team.ask(ids[..4])
    expect team.revise(ids[0], 4_100).status() == 201
    _ = team.add_passage(1_000)
    expect team.answer(earlier).status() == 200
    expect team.lags() == []

    power_loss()
    start([])
    expect team.answer(question).status() == 200
    expect team.lags() == [("translator", 2_125)]
  })
}

test "a lag that two questions hide comes back with the second answer" {
  with_server(() => {
    (team, ids) = usual_job()
    team.start()
    wait_until(march_at(2, 9))
    expect team.lags() == [("translator", 2_125)]
    (first, second) = (team.ask(ids), team.ask(ids))
    expect team.lags() == []
    expect team.answer(first).status() == 200 and team.lags() == []
    expect team.answer(second).status() == 200 and team.lags() == [("translator", 2_125)]
    expect team.column(team.translator, "words")[0] == 4_250
  })
}

test "a replan wipes a hidden lag too" {
  with_server(() => {
    (team, ids) = usual_job()
    team.start()
    wait_until(march_at(2, 9))
    question = team.ask(ids)
    expect team.call("POST", "/replan").status() == 204
    expect team.answer(question).status() == 200
    expect team.report().text_at("status") == "on_track" and team.lags() == []
    expect team.column(team.translator, "words")[0] == 2_362
  })
}

test "a second question doesn't put someone behind who did all that was asked" {
  follows = each(true, false)
  with_server(() => {
    (team, ids) = usual_job([4_000, 4_000, 8_000], reviews: 4_000)
    team.start()
    _ = team.ask([ids[1]])
    expect team.follow_checkpoint(ids) == 0
    wait_until(march_at(2, 9))
    _ = team.ask([ids[2]])
    expect team.lags() == []

    if follows { _ = team.follow_checkpoint(ids) }
    wait_until(march_at(3, 9))
    if follows {
      expect team.lags() == []
    } else {
      expect team.lags() is [("translator", 1..=2_500)]
    }
  })
}

test "changes late in the day don't excuse the rest of it" {
  with_server(() => {
    (team, ids) = usual_job()
    team.start()
    wait(7h)
    expect team.answer(team.ask(ids)).status() == 200
    expect team.revise(ids[4], 4_000).status() == 201
    expect team.lags() == []
    wait(1h)
    expect team.lags() is [("translator", 2_124..=2_126)]
  })
}

// New words and handovers.

test "added words put nobody behind" {
  with_server(() => {
    team = on_pace_for_three_days()
    _ = team.add_passage(4_000)
    expect team.report().text_at("status") == "on_track" and team.lags() == []
  })
}

test "a late translation counts against its reviewer only from when it arrives" {
  with_server(() => {
    (team, ids) = usual_job()
    team.start()
    wait(10 * day)
    for id in ids { expect team.translate(id, 4_000).status() == 200 }
    expect team.lags() == []
    wait(day)
    expect team.lags() == [("reviewer", 8_000)]
  })
}

test "a passage that's handed over doesn't put its new translator behind" {
  with_server(() => {
    ((team, ids), una) = (usual_job([20_000]), join("una"))
    expect team.seat(una, "translator", 2_500).status() == 200
    team.start()
    wait(2 * day)
    expect team.reassign(ids[0], una).status() == 200
    expect team.lags() == []
    wait(day)
    expect team.lags() == [("translator", 2_500)]
  })
}

test "a new reviewer is asked for the shortfall, but is behind only by what they could have done" {
  with_server(() => {
    ((team, ids), bob) = (usual_job(), join("bob"))
    expect team.seat(bob, "reviewer", 8_000).status() == 200
    team.start()
    expect team.work_through(team.translator, ids, 20_000) == 0
    wait_until(march_at(11, 9))
    expect only_lag(team, team.reviewer) == (6_400, 4_000)

    to_bob = json.object().put("reviewer", bob.id).finish()
    for id in ids {
      expect team.call("PATCH", "/passages/{id}", to_bob).status() == 200
    }

    expect team.lags() == []
    expect team.column(bob, "words")[0] == 13_200 and team.column(team.reviewer, "words")[0] == 0
    wait_until(march_at(12, 9))
    expect only_lag(team, bob) == (8_000, 8_000)
  })
}

// Deletions.

test "a deleted passage puts nobody behind" {
  with_server(() => {
    (team, ids) = usual_job([500, 4_000, 6_000], translates: 2_000, reviews: 2_000)
    ann = join("ann")
    expect team.seat(ann, "translator", 1_250).status() == 200
    expect team.reassign(ids[1], ann).status() == 200
    team.start()
    expect team.column(team.translator, "words")[0] == 0 and team.column(ann, "words")[0] == 1_025
    expect team.work_through(ann, [ids[1]], 1_025) == 0

    wait_until(march_at(2, 9))
    expect team.call("DELETE", "/passages/{ids[0]}").status() == 204
    expect team.lags() == [] and team.report().text_at("status") == "on_track"
    expect team.column(team.translator, "words").all(it => it <= 2_000)
  })
}

test "a deleted passage's words come off a lag" {
  with_server(() => {
    (team, ids) = usual_job([1_000, 3_000, 4_000, 4_000, 4_000, 4_000])
    team.start()
    wait_until(march_at(2, 9))
    expect team.call("DELETE", "/passages/{ids[0]}").status() == 204
    expect team.lags() == [("translator", 1_125)]
  })
}

// New terms.

test "an earlier deadline puts nobody behind, whether or not the job still fits" {
  still_fits = each(true, false)
  with_server(() => {
    (team, ids) = usual_job()
    team.move_deadline(march(26))
    team.start()
    wait_until(march_at(5, 16))
    team.finish(ids[0], 4_000)
    expect team.translate(ids[1], 1_400).status() == 200
    wait_until(march_at(8, 9))
    team.move_deadline(march(if still_fits { 17 } else { 12 }))
    expect team.lags() == []
    if still_fits {
      expect team.report().text_at("status") == "on_track"
      expect team.column(team.translator, "words").sum() == 14_600
        and team.column(team.translator, "words").all(it => it <= 2_500)
    } else {
      expect team.report().text_at("status") == "late"
      expect team.column(team.translator, "minimum_total")[0] == 11_250
      expect team.translate(ids[1], 3_900).status() == 200
      wait_until(march_at(9, 9))
      expect team.lags() == []
    }
  })
}

test "a later deadline forgives no lag, and moving it back adds none" {
  with_server(() => {
    (team, _) = usual_job()
    team.start()
    wait_until(march_at(2, 9))
    expect team.lags() == [("translator", 2_125)]
    team.move_deadline(march(26))
    power_loss()
    start([])
    expect team.lags() == [("translator", 2_125)]
    team.move_deadline(march(12))
    expect team.lags() == [("translator", 2_125)]
      and team.column(team.translator, "words")[0] is 2_126..=4_625
    expect team.call("POST", "/replan").status() == 204 and team.lags() == []
  })
}

test "a lag outlasts a holiday on the only day that has closed" {
  with_server(() => {
    (team, _) = usual_job()
    team.start()
    wait_until(march_at(2, 9))
    team.set_holidays([march(1)])
    expect team.lags() == [("translator", 2_125)]
  })
}

test "a slip that's undone at once leaves no lag, and the same words" {
  slip = each("earlier", "later", "capacity", "holiday")
  with_server(() => {
    (team, ids) = usual_job([4_000])
    team.start()
    _ = team.add_passage(4_000)
    expect team.translate(ids[0], 925).status() == 200
    wait_until(march_at(2, 9))
    for is_undone in [false, true] {
      match slip {
        "earlier" => team.move_deadline(march(if is_undone { 12 } else { 10 }))
        "later" => team.move_deadline(march(if is_undone { 12 } else { 19 }))
        "capacity" => {
          words = if is_undone { 2_500 } else { 250 }
          expect team.seat(team.translator, "translator", words).status() == 200
        }
        else => if is_undone { team.set_holidays([]) } else { team.set_holidays([march(11)]) }
      }

      expect team.lags() == []
    }

    expect team.column(team.translator, "words")[0] == 925
  })
}

test "a new name or title isn't a new term, and moves no lag or checkpoint" {
  with_server(() => {
    (team, ids) = usual_job()
    team.start()
    wait_until(march_at(2, 9))
    expect team.translate(ids[0], 1_000).status() == 200
    (tom, rae) = (team.translator, team.reviewer)
    (lag, toms, raes) = (only_lag(team, tom), team.column(tom, "words"), team.column(rae, "words"))
    expect lag.0 == 1_125 and toms[0] == 3_250

    expect team.seat(User { ..tom, name: "Thomas" }, "translator", 2_500).status() == 200
    expect team.call("PATCH", "", `{"title":"Guide","deadline":"2027-03-12"}`).status() == 200
    expect only_lag(team, tom) == lag and team.report().text_at("behind.0.name") == "Thomas"
    page = team.get("/checkpoints")
    expect column_in(page, tom, "words") == toms and column_in(page, rae, "words") == raes
    expect page.text_at("{first_entry(page, tom)}.name") == "Thomas"
  })
}

// Days off.

test "a lag stands still through days off, and is due on the day back" {
  with_server(() => {
    (team, _) = usual_job()
    team.move_deadline(march(26))
    team.start()
    wait_until(march_at(2, 11))
    expect team.lags() == [("translator", 1_063)]
    team.set_days(team.translator, 2, 3, 0)
    expect team.lags() == [("translator", 1_063)]
      and team.column(team.translator, "words")[..2] == [0, 0]

    wait_until(march_at(4, 9))
    power_loss()
    start([])
    expect team.lags() == [("translator", 1_063)]
    expect team.column(team.translator, "words")[..2] is [2_250..=2_251, 1_187..=1_188]
    wait(day)
    expect team.lags() is [("translator", 2_250..=2_251)]
  })
}

test "someone who is off until the deadline keeps their lag, and is asked for nothing until then" {
  with_server(() => {
    (team, _) = usual_job()
    team.start()
    wait_until(march_at(2, 9))
    team.set_days(team.translator, 2, 12, 0)
    expect team.report().text_at("status") == "late" and team.lags() == [("translator", 2_125)]
    expect team.column(team.translator, "words") == [0; 9]

    wait_until(march_at(15, 9))
    expect team.lags() == [("translator", 2_125)]
    expect team.column(team.translator, "words") == [20_000]
  })
}

test "a new deadline raises no lag on a day off, or by adding days when the reviewer is off" {
  is_off = each(true, false)
  with_server(() => {
    team = on_pace_for_three_days()
    if is_off {
      team.set_days(team.translator, 5, 5, 0)
    } else {
      team.set_days(team.reviewer, 29, 31, 0)
    }

    wait(day)
    [toms] = team.lags() else panic("only Tom has had words due")
    team.move_deadline(march(if is_off { 12 } else { 31 }))
    expect team.lags().has(toms)
    if is_off {
      wait(day)
      expect team.lags().has(toms)
    }
  })
}

// Changes that arrive together.

test "an answer, a new passage and a report that arrive together put nobody behind" {
  with_server(() => {
    (team, ids) = usual_job([4_000; 2])
    team.start()
    expect team.translate(ids[0], 3_000).status() == 200
    question = team.ask([ids[1]])
    wait(3 * day)
    simulate(only: [], () => {
      _ = tasks.map_index(3, i => match i {
        0 => expect team.answer(question).status() == 200
        1 => expect team.translate(ids[0], 4_000).status() == 200
        else => expect team.revise(ids[1], 9_000).status() == 201
      })
    })

    expect team.lags() == []
  })
}

test "a question, a new deadline and a report that arrive together put nobody behind" {
  with_server(() => {
    (team, ids) = usual_job([4_000, 4_000, 8_000], reviews: 4_000)
    team.start()
    _ = team.ask([ids[1]])
    expect team.follow_checkpoint(ids) == 0
    wait_until(march_at(2, 9))
    simulate(only: [], () => {
      _ = tasks.map_index(3, i => match i {
        0 => _ = team.ask([ids[2]])
        1 => team.move_deadline(march(10))
        else => expect team.translate(ids[0], 3_100).status() == 200
      })
    })

    expect team.lags() == []
  })
}

test "days that are set together are all kept, and put nobody behind" {
  with_server(() => {
    team = on_pace_for_three_days()
    simulate(only: [], () => {
      _ = tasks.map_index(4, i => match i {
        0 | 1 => team.set_days(team.translator, 8 + i, 8 + i, 0)
        2 => team.set_days(team.reviewer, 24, 26, 0)
        else => _ = team.add_passage(1_000)
      })
    })

    expect team.lags() == []
      and team.column(team.translator, "capacity")[1..5] == [2_500, 0, 0, 2_500]
  })
}

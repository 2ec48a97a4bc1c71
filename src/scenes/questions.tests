// Questions: what they pause, when their answers are needed, and what they do to the finish.
import tasks
import server/scenarios { power_loss, start, wait }
import ../main { with_server }
import ../samples { march, march_at }
import ./steps { Team, usual_job, wait_until }

with scenarios

// Each open question, and when its answer is needed, to the minute.
fn answer_times(team: Team) -> List<(Text, Text)> {
  report = team.report()
  List.filled_by(report.int_at("answers_needed.size"), i => {
    due = report.text_at("answers_needed.{i}.needed_by")
    (report.text_at("answers_needed.{i}.question"), Text(due[5..16]))
  })
}

test "a question pauses only its passages, until every question about them is answered" {
  with_server(() => {
    team = Team()
    (asked, other) = (team.add_passage(100), team.add_passage(200))
    expect team.translate(asked, 40).status() == 200
    (first, second) = (team.ask([asked]), team.ask([asked, asked]))
    expect team.get("/passages/{asked}").int_at("tally.blocked") == 100
    expect team.get("/passages").int_at("items.0.tally.blocked") == 100
    expect team.review(asked, 40).text_at("error") == "blocked"
    expect team.translate(other, 50).int_at("tally.blocked") == 0

    expect team.report().text_at("answers_needed.1.needed_by") == "2027-03-12T16:19:12.000Z"
    expect team.answer(first).status() == 200
    expect team.translate(asked, 50).text_at("error") == "blocked"
    expect team.report().int_at("answers_needed.size") == 1
    expect team.answer(second).status() == 200
    expect team.get("/passages/{asked}").int_at("tally.translated") == 40
    expect team.get("/questions").text_at("items.1.answer.text") == "Yes."
    expect team.call("POST", "/questions", `{"text":"?","passages":["x"]}`).status() == 400
  })
}

test "when two answers arrive together, only one is recorded" {
  with_server(() => {
    team = Team()
    id = team.ask([team.add_passage(100)])
    statuses = simulate(only: [], () => tasks.map_index(2, _ => team.answer(id).status()))
    expect statuses.sorted() == [200, 409]
  })
}

test "an answer is urgent for a working day before it's overdue" {
  (deadline, urgent_on, needed_on) = each((12, 1, 2), (18, 5, 8))
  with_server(() => {
    (team, ids) = usual_job()
    team.move_deadline(march(deadline))
    team.start()
    _ = team.ask(ids)
    expect team.report().text_at("answers_needed.0.needed_by")
      == "2027-03-0{needed_on}T13:00:00.000Z"

    wait_until(march_at(urgent_on, 13) - 1m)
    expect team.report().text_at("status") == "on_track"
    wait(1m)
    expect team.report().text_at("status") == "at_risk"
    expect team.urgency() == "at_risk true false"
    wait_until(march_at(needed_on, 13) + 1m)
    expect team.urgency() == "late true true"
  })
}

test "an answer is needed sooner if a later day is short, or off" {
  (words, needed_by, flags) = each(
    (2_500, "2027-03-02T13:00:00.000Z", "on_track false false"),
    (1_500, "2027-03-02T09:48:00.000Z", "on_track false false"),
    (0, "2027-03-01T13:00:00.000Z", "at_risk true false"),
  )
  with_server(() => {
    (team, ids) = usual_job()
    team.set_days(team.translator, 9, 9, words)
    team.start()
    _ = team.ask(ids)
    expect team.report().text_at("answers_needed.0.needed_by") == needed_by
    expect team.urgency() == flags
  })
}

test "a prompt answer doesn't make a job late, whether or not it has started" {
  is_started = each(true, false)
  with_server(() => {
    team = Team(translates: 2_000)
    (first, _) = (team.add_passage(4_000), team.add_passage(11_000))
    if is_started { team.start() }
    question = team.ask([first])
    expect team.report().text_at("status") == "on_track"
    expect team.report().text_at("earliest_finish").starts_with("2027-03-12T11:00:0")

    expect team.answer(question).status() == 200
    power_loss()
    start([])
    for step in ["/start", "/replan"] {
      expect team.report().text_at("status") == "on_track"
      expect team.report().text_at("earliest_finish").starts_with("2027-03-12T11:00:0")
      expect team.column(team.translator, "words")[0] <= 2_000
      _ = team.call("POST", step)
    }

    expect team.report().text_at("status") == "on_track"
  })
}

test "a second question leaves the finish and the first answer's time, whichever is answered first" {
  answered = each([0, 1], [1, 0])
  with_server(() => {
    (team, ids) = usual_job([8_000, 4_000], translates: 3_000, reviews: 2_000)
    team.start()
    first = team.ask([ids[0]])
    wait_until(march_at(2, 16))
    expect team.translate(ids[1], 3_200).status() == 200
    wait_until(march_at(3, 9))
    expect team.outlook() == "on_track 03-11T16:28"
    expect answer_times(team) == [(first, "03-04T11:40")]

    second = team.ask([ids[1]])
    power_loss()
    start([])
    expect team.outlook() == "on_track 03-11T16:28"
    expect answer_times(team) == [(second, "03-04T09:32"), (first, "03-04T11:40")]
    for index in answered {
      expect team.answer([first, second][index]).status() == 200
      expect team.outlook() == "on_track 03-11T16:28"
    }
  })
}

test "a second question doesn't make a job finish later before it has started" {
  with_server(() => {
    team = Team(translates: 2_000)
    (short, long) = (team.add_passage(4_000), team.add_passage(11_000))
    _ = team.ask([short])
    expect team.outlook() == "on_track 03-12T11:00"
    _ = team.ask([long])
    expect team.outlook() == "at_risk 03-12T11:00"  // Its answer is needed today.
  })
}

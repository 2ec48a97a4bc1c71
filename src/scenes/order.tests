// The order in which passages are due to be translated and reviewed.
import server/scenarios { power_loss, start, wait }
import ../main { with_server }
import ../samples { march_at }
import ./steps { Team, User, join, progress, usual_job, wait_until }

with scenarios

// A started job in which the team's translator and Una each have 2,000 words. Review takes eight of
// its ten days, so the passage that's reviewed first has to be begun at once.
fn share_a_slow_reviewer(una: User) -> (Team, Text) {
  team = Team(reviews: 500)
  expect team.seat(una, "translator", 1_000).status() == 200
  _ = team.add_passage(2_000)
  unas = team.add_passage(2_000)
  expect team.reassign(unas, una).status() == 200
  team.start()
  (team, unas)
}

test "a translator who works ahead isn't blamed in place of an idle one" {
  with_server(() => {
    una = join("una")
    (team, unas) = share_a_slow_reviewer(una)
    expect team.column(team.translator, "words")[0] == 1_000 and team.column(una, "words")[0] == 0
    expect team.call("PUT", "/passages/{unas}/translated", progress(100)).status() == 200
    wait(8h)
    expect team.report().text_at("behind.0.name") == team.translator.name
    expect team.report().int_at("behind.0.below_target") == 1_000
    expect team.report().int_at("behind.size") == 1
  })
}

test "the order of reviews stands until a manager replans, or changes who translates or how fast" {
  change = each("replan", "reassign", "capacity")
  with_server(() => {
    una = join("una")
    (team, unas) = share_a_slow_reviewer(una)
    expect team.call("PUT", "/passages/{unas}/translated", progress(100)).status() == 200
    added = team.add_passage(1)
    expect team.call("PATCH", "/passages/{added}", `{"title":"End"}`).status() == 200
    expect team.seat(una, "translator", 1_000).status() == 200
    expect team.column(una, "words")[0] == 0

    _ = match change {
      "replan" => team.call("POST", "/replan")
      "reassign" => team.reassign(added, una)
      else => team.seat(team.translator, "translator", 1_001)
    }

    power_loss()
    start([])
    expect team.translate(team.get("/passages").text_at("items.0.id"), 500).status() == 200
    expect team.column(team.translator, "words")[0] == 0
  })
}

test "a reviewer doesn't wait for a translator who is off, while another has work for them" {
  with_server(() => {
    ((team, ids), una) = (usual_job([2_500, 5_000], reviews: 1_000), join("una"))
    expect team.seat(una, "translator", 2_500).status() == 200
    expect team.reassign(ids[1], una).status() == 200
    team.set_days(team.translator, 1, 5, 0)
    team.start()
    expect team.outlook() == "on_track 03-12T13:00"
  })
}

test "an order that was kept for an answer goes once a handover makes it the longer one" {
  with_server(() => {
    (team, una) = (Team(translates: 2_000), join("una"))
    expect team.seat(una, "translator", 2_000).status() == 200
    (first, _) = (team.add_passage(4_000), team.add_passage(11_000))
    team.start()
    expect team.answer(team.ask([first])).status() == 200
    expect team.reassign(first, una).status() == 200

    // Una's passage is reviewed first again, so Tom has until 2.75 days before the deadline.
    expect team.column(team.translator, "minimum_total")[6] == 10_500
  })
}

test "after a prompt answer, a team that follows its checkpoints ends on time" {
  head_start = each(100, 0)
  with_server(() => {
    (team, ids) = usual_job([8_000, 4_000], translates: 3_000, reviews: 2_000)
    team.start()
    expect team.translate(ids[0], head_start).status() == 200
    expect team.answer(team.ask([ids[0]])).status() == 200
    for date in [1, 2, 3, 4, 5, 8, 9, 10, 11, 12] {
      if date > 1 { wait_until(march_at(date, 9)) }
      expect team.follow_checkpoint(ids) == 0
      wait_until(march_at(date, 17))
      expect team.report().text_at("status") == if date < 12 { "on_track" } else { "done" }
    }
  })
}

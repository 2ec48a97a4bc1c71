// These tests run the real server on a simulated network, disk and clock.
import server/scenarios { anonymous }
import ./scenes { Team, join, sign_up }

with scenarios

fn with_server(scenario: fn()) { scenarios.run(main, scenario) }

test "a member creates a job, and a guest can't" {
  with_server(() => {
    (ann, job) = (sign_up("ann"), `{"title":"Manual","deadline":"2027-03-12"}`)
    expect ann.post("/jobs", job).text_at("deadline") == "2027-03-12"
    expect ann.post("/jobs", job.replace("03-12", "02-30")).status() == 400
    expect anonymous().post("/jobs", job).status() == 401
  })
}

test "a calendar needs a real zone and some working time" {
  with_server(() => {
    ann = sign_up("ann")
    for (calendar, status) in [
      (`{"time_zone":"Asia/Tokyo","weekdays":["sun"],"opens":"08:30"}`, 201),
      (`{"time_zone":"Mars/Olympus"}`, 400),
      (`{"weekdays":[]}`, 400),
      (`{"opens":"17:00"}`, 400),
    ] {
      job = `{"title":"Manual","deadline":"2027-03-12","calendar":` + calendar + "}"
      expect ann.post("/jobs", job).status() == status
    }
  })
}

test "only a manager changes the people, and someone who's removed sees nothing" {
  with_server(() => {
    team = Team()
    people = "{team.path}/people"
    expect team.reviewer.client.get(people).int_at("items.size") == 3
    expect team.reviewer.client.delete("{people}/{team.translator.id}").status() == 403
    expect team.seat(team.reviewer, "reviewer", 0).status() == 400
    expect team.call("PUT", "/people/{team.reviewer.id}", `{"role":"reviewer"}`).status() == 400
    expect team.call("PUT", "/people/nobody", `{"role":"manager"}`).status() == 404

    expect team.call("DELETE", "/people/{team.reviewer.id}").status() == 204
    expect team.reviewer.client.get(people).status() == 404
  })
}

test "a job always has a manager" {
  with_server(() => {
    team = Team()
    expect team.call("DELETE", "/people/{team.manager.id}").text_at("error") == "last_manager"
    expect team.seat(team.manager, "reviewer", 100).text_at("error") == "last_manager"
    expect team.call("PUT", "/people/{join("bo").id}", `{"role":"manager"}`).status() == 200
    expect team.call("DELETE", "/people/{team.manager.id}").status() == 204
  })
}

// Jobs and their people.
import server/scenarios { anonymous }
import ../main { with_server }
import ./steps { Team, join, sign_up }

with scenarios

test "a member creates a job, and a guest can't" {
  with_server(() => {
    (ann, job) = (sign_up("ann"), `{"title":"Manual","deadline":"2027-03-12"}`)
    expect ann.post("/jobs", job).text_at("deadline") == "2027-03-12"
    expect ann.post("/jobs", job.replace("03-12", "02-30")).status() == 400
    expect anonymous().post("/jobs", job).status() == 401
  })
}

test "a calendar needs a real zone and some working time" {
  with_server(() => {
    ann = sign_up("ann")
    for (calendar, status) in [
      (`{"time_zone":"Asia/Tokyo","weekdays":["sun"],"opens":"08:30"}`, 201),
      (`{"time_zone":"Mars/Olympus"}`, 400),
      (`{"weekdays":[]}`, 400),
      (`{"opens":"17:00"}`, 400),
    ] {
      job = `{"title":"Manual","deadline":"2027-03-12","calendar":` + calendar + "}"
      expect ann.post("/jobs", job).status() == status
    }
  })
}

test "a job is listed for its people, and a manager can change or delete it" {
  with_server(() => {
    team = Team()
    expect team.call("PATCH", "", `{"deadline":"2027-03-19"}`).text_at("title") == "acme manual"
    expect team.reviewer.client.get("/jobs").text_at("items.0.deadline") == "2027-03-19"
    expect sign_up("bo").get("/jobs").int_at("items.size") == 0

    expect team.call("DELETE", "").status() == 204
    expect team.get("").status() == 404
    expect team.reviewer.client.get("/jobs").int_at("items.size") == 0
  })
}

test "only a manager changes the people, and someone who's removed sees nothing" {
  with_server(() => {
    team = Team()
    people = "{team.path}/people"
    expect team.reviewer.client.get(people).int_at("items.size") == 3
    expect team.reviewer.client.delete("{people}/{team.translator.id}").status() == 403
    expect team.seat(team.reviewer, "reviewer", 0).status() == 400
    expect team.call("PUT", "/people/{team.reviewer.id}", `{"name":"Bo","role":"reviewer"}`)
        .status()
      == 400
    expect team.call("PUT", "/people/nobody", `{"name":"Bo","role":"manager"}`).status() == 404

    expect team.call("DELETE", "/people/{team.reviewer.id}").status() == 204
    expect team.reviewer.client.get(people).status() == 404
    expect team.reviewer.client.get("/jobs").int_at("items.size") == 0
  })
}

test "a job always has a manager" {
  with_server(() => {
    team = Team()
    expect team.call("DELETE", "/people/{team.manager.id}").text_at("error") == "last_manager"
    expect team.seat(team.manager, "reviewer", 100).text_at("error") == "last_manager"
    expect team.call("PUT", "/people/{join("bo").id}", `{"name":"Bo","role":"manager"}`).status()
      == 200
    expect team.call("DELETE", "/people/{team.manager.id}").status() == 204
  })
}

test "a session ends at logout, and logging in begins another" {
  with_server(() => {
    ann = sign_up("ann")
    expect ann.post("/logout", "").status() == 204
    expect ann.get("/jobs").status() == 401
    login = anonymous().post("/login", `{"name":"ann","password":"ann password"}`)
    expect scenarios.as_user("ann").with_login(login).get("/jobs").status() == 200
  })
}

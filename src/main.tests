// These tests run the real server on a simulated network, disk and clock.
import server/scenarios { anonymous }
import ./scenes { sign_up }

with scenarios

fn with_server(scenario: fn()) { scenarios.run(main, scenario) }

test "a member creates a job, and a guest can't" {
  with_server(() => {
    (ann, job) = (sign_up("ann"), `{"title":"Manual","deadline":"2027-03-12"}`)
    expect ann.post("/jobs", job).text_at("deadline") == "2027-03-12"
    expect ann.post("/jobs", job.replace("03-12", "02-30")).status() == 400
    expect anonymous().post("/jobs", job).status() == 401
  })
}

test "a calendar needs a real zone and some working time" {
  with_server(() => {
    ann = sign_up("ann")
    for (calendar, status) in [
      (`{"time_zone":"Asia/Tokyo","weekdays":["sun"],"opens":"08:30"}`, 201),
      (`{"time_zone":"Mars/Olympus"}`, 400),
      (`{"weekdays":[]}`, 400),
      (`{"opens":"17:00"}`, 400),
    ] {
      job = `{"title":"Manual","deadline":"2027-03-12","calendar":` + calendar + "}"
      expect ann.post("/jobs", job).status() == status
    }
  })
}

// What a checkpoint shows of its people's other jobs.
import json
import tasks
import server/scenarios { Reply, wait }
import ../main { with_server }
import ../samples { march, march_at }
import ./steps { Team, User, first_entry, join, usual_sizes, wait_until }

with scenarios

fn Team.started_job(self, title: Str, due: Int = 12, zone: Str = "UTC") -> Team {
  other = @new_job(title, due, zone)
  _ = other.add_passages(usual_sizes)
  other.start()
  other
}

// Meg's started job, Manual, which Tom translates and Rae reviews.
fn manual_job() -> Team {
  Team {
    path: "",
    manager: join("meg"),
    translator: join("tom"),
    reviewer: join("rae"),
  }.started_job("Manual")
}

// Someone's entry for a day of March, as its manager sees it, in the form of a sum. It has to be
// the same in the first page as in a page of its own.
fn Team.workload(self, person: User, date: Int) -> Text {
  alone = workloads(@get("/checkpoints?from={march(date)}&limit=1"), person)
  expect alone.keys() == ["{march(date)}"]
  sum = alone.values()[0]
  expect workloads(@get("/checkpoints"), person).get("{march(date)}") == sum
  sum
}

// Each of someone's entries in a page, by date.
fn workloads(page: Reply, person: User) -> Map<Text, Text> {
  var sums = Map<Text, Text>()
  for checkpoint in json.parse(page.body).at("items").items() {
    for entry in checkpoint.at("people").items() {
      if entry.at("id").text() != person.id { continue }
      var sum = "{entry.at("words").int()}"
      for job in entry.at("other_jobs").items() {
        sum += " + {job.at("title").text()} {job.at("words").int()}"
      }

      sums[checkpoint.at("date").text()] = "{sum} = {entry.at("words_in_all_jobs").int()}"
    }
  }

  sums
}

fn Team.has_no_other_jobs(self) -> Bool {
  [@translator, @reviewer].all(person => {
    workloads(@get("/checkpoints"), person).values()
      == @column(person, "words").map(words => "{words} = {words}")
  })
}

// All of a job's own figures.
fn own_figures(team: Team) -> (Text, List<List<Int>>) {
  fields: List<Text> = ["capacity", "words", "target_total", "minimum_total"]
  people: List<User> = [team.translator, team.reviewer]
  (team.report().body, fields.flat_map(field => people.map(person => team.column(person, field))))
}

test "two jobs that share their people each show what the other asks" {
  with_server(() => {
    manual = manual_job()
    (website, tom, rae) = (manual.started_job("Website"), manual.translator, manual.reviewer)
    for (team, other, title) in [(manual, website, "Website"), (website, manual, "Manual")] {
      listed =
        json.object().put("id", other.get("").text_at("id")).put("title", title).put("words", 2_125)
      page = team.get("/checkpoints")
      expect page.json_at("{first_entry(page, tom)}.other_jobs.0") == listed.finish()
      expect team.workload(tom, 1) == "2125 + {title} 2125 = 4250"
      expect team.workload(tom, 12) == "875 + {title} 875 = 1750"
      expect team.workload(rae, 1) == "0 = 0"
      expect team.workload(rae, 10) == "6400 + {title} 6400 = 12800"
      expect team.report().text_at("status") == "on_track"
    }
  })
}

test "another job counts once it has started, though the one that's read needn't have" {
  with_server(() => {
    manual = manual_job()
    website = manual.new_job("Website")
    _ = website.add_passages(usual_sizes)
    expect manual.has_no_other_jobs()
    expect website.workload(manual.translator, 1) == "2125 + Manual 2125 = 4250"
  })
}

test "other jobs are listed by the most words, and then by id" {
  with_server(() => {
    manual = manual_job()
    (website, leaflet) = (manual.started_job("Website"), manual.started_job("Leaflet", due: 26))
    tom = manual.translator
    expect manual.workload(tom, 1) == "2125 + Website 2125 + Leaflet 1063 = 5313"
    expect manual.workload(tom, 12) == "875 + Leaflet 1062 + Website 875 = 2812"
    expect manual.path < website.path
    expect leaflet.workload(tom, 1) == "1063 + Manual 2125 + Website 2125 = 5313"
    expect leaflet.workload(tom, 15) == "1063 = 1063"
  })
}

test "another job's figure follows its progress, its questions and its deletion" {
  is_deleted = each(true, false)
  with_server(() => {
    manual = manual_job()
    (website, tom) = (manual.new_job("Website"), manual.translator)
    ids = website.add_passages(usual_sizes)
    website.start()
    expect website.translate(ids[0], 1_000).status() == 200
    expect manual.workload(tom, 1) == "2125 + Website 1125 = 3250"
    expect website.translate(ids[0], 2_125).status() == 200
    expect manual.workload(tom, 1) == "2125 = 2125"
    expect manual.workload(tom, 2) == "2125 + Website 2125 = 4250"

    if is_deleted {
      expect website.call("DELETE", "").status() == 204
    } else {
      _ = website.ask(ids)
    }

    expect manual.has_no_other_jobs()
  })
}

test "a day off on one job leaves the other's words for that day" {
  with_server(() => {
    manual = manual_job()
    (website, tom) = (manual.new_job("Website"), manual.translator)
    _ = website.add_passages(usual_sizes)
    website.set_days(tom, 3, 3, 0)
    website.start()
    expect manual.workload(tom, 3) == "2125 = 2125"

    // That's 2,361 and a ninth, rounded up.
    expect website.column(website.translator, "words")[0] == 2_362
    expect manual.workload(tom, 1) == "2125 + Website 2362 = 4487"
    expect website.workload(tom, 3) == "0 + Manual 2125 = 2125"
    expect website.column(website.translator, "capacity")[2] == 0
  })
}

test "a person is the same member, whatever their name or role on the other job" {
  with_server(() => {
    manual = manual_job()
    (tom, rae) = (manual.translator, manual.reviewer)
    _ = Team { ..manual, translator: rae, reviewer: User { ..tom, name: "Thomas" } }.started_job(
      "Website"
    )
    expect manual.workload(rae, 1) == "0 + Website 2125 = 2125"
    expect manual.workload(tom, 10) == "2125 + Website 6400 = 8525"

    // A namesake is someone else, and a manager is asked for nothing.
    leaflet =
      Team { ..manual, translator: User { ..join("una"), name: tom.name } }.started_job("Leaflet")
    expect leaflet.call("PUT", "/people/{tom.id}", `{"name":"Tom","role":"manager"}`).status()
      == 200
    expect manual.workload(tom, 1) == "2125 = 2125"
  })
}

test "dates are matched as written, each in its own job's time zone" {
  with_server(() => {
    manual = manual_job()
    _ = manual.started_job("Website", zone: "Asia/Tokyo")
    expect manual.workload(manual.translator, 1) == "2125 = 2125"
    expect manual.workload(manual.translator, 2) == "2125 + Website 2362 = 4487"
  })
}

test "a job that's past its deadline counts on its one checkpoint's date alone" {
  with_server(() => {
    manual = manual_job()
    website = manual.started_job("Website", due: 1)
    wait_until(march_at(2, 9))
    expect manual.workload(manual.translator, 2) == "4250 + Website 20000 = 24250"
    expect manual.workload(manual.translator, 3) == "2125 = 2125"

    wait_until(march_at(2, 18))  // In working hours, the finish moves between any two reads.
    report = manual.report().body
    expect website.call("DELETE", "").status() == 204
    expect manual.report().body == report
  })
}

test "a page's figures are from one moment, while people report on the other job" {
  with_server(() => {
    manual = manual_job()
    (website, tom) = (manual.new_job("Website"), manual.translator)
    ids = website.add_passages(usual_sizes)
    website.start()
    replies = simulate(only: [], () => {
      tasks.map_index(3, i => {
        if i < 2 { website.translate(ids[i], 2_000) } else { manual.get("/checkpoints") }
      })
    })

    days = workloads(replies[2], tom).values()[..2].join(", ")
    expect days is "2125 + Website 2125 = 4250, 2125 + Website 2125 = 4250"
      | "2125 + Website 125 = 2250, 2125 + Website 2125 = 4250"
      | "2125 = 2125, 2125 + Website 250 = 2375"
    expect manual.workload(tom, 2) == "2125 + Website 250 = 2375"
  })
}

test "work on one job changes none of another's own figures" {
  with_server(() => {
    manual = manual_job()
    _ = manual.add_passage(1_000)
    wait(8h)
    expect manual.lags().size == 1
    figures = own_figures(manual)

    website = manual.new_job("Website")
    ids = website.add_passages(usual_sizes)
    website.start()
    expect own_figures(manual) == figures
    website.finish(ids[0], 4_000)
    website.set_days(manual.translator, 2, 4, 0)
    expect website.answer(website.ask(ids)).status() == 200
    expect website.revise(ids[0], 9_000).status() == 201
    expect website.call("POST", "/replan").status() == 204
    expect own_figures(manual) == figures
  })
}

test "a reader is shown just the other jobs that they're on" {
  with_server(() => {
    manual = manual_job()
    (meg, tom, rae) = (manual.manager, manual.translator, manual.reviewer)
    path = "{manual.path}/checkpoints"
    alone = meg.client.get(path).body
    merger = Team { ..manual, manager: join("max"), reviewer: join("una") }.started_job("Merger")
    expect meg.client.get(path).body == alone and rae.client.get(path).body == alone
    expect workloads(tom.client.get(path), tom).values()[0] == "2125 + Merger 2125 = 4250"

    expect merger.seat(meg, "reviewer", 1).status() == 200
    expect manual.workload(tom, 1) == "2125 + Merger 2125 = 4250"
    expect merger.call("DELETE", "/people/{meg.id}").status() == 204
    expect meg.client.get(path).body == alone
  })
}

fn at(text: Str) -> Moment { time.parse(text) else panic("that's a time") }

fn on(text: Str) -> Date { Date.parse(text) else panic("that's a date") }

fn hours_between(calendar: Calendar, from: Str, to: Str) -> Int {
  clock = WorkClock(calendar)
  (clock.time_at(at(to)) - clock.time_at(at(from))) / 1h.ms()
}

test "nights, weekends and holidays aren't working time" {
  expect hours_between(Calendar {}, "2027-03-01T16:00:00Z", "2027-03-02T11:00:00Z") == 3
  expect hours_between(Calendar {}, "2027-03-05T17:00:00Z", "2027-03-08T09:00:00Z") == 0

  // A holiday counts once, and not at all on a Saturday.
  holidays = Calendar { holidays: [on("2027-03-06"), on("2027-03-03"), on("2027-03-03")] }
  expect hours_between(holidays, "2027-03-01T00:00:00Z", "2027-03-08T00:00:00Z") == 32
}

test "working hours follow the job's zone through a clock change" {
  clock = WorkClock(Calendar { time_zone: "Europe/Paris" })
  friday_close = clock.close_of(on("2027-03-26"))
  expect clock.time_at(at("2027-03-26T15:00:00Z")) == friday_close - 1h.ms()
  expect clock.start_moment(friday_close) == at("2027-03-29T07:00:00Z")
  expect clock.end_moment(friday_close) == at("2027-03-26T16:00:00Z")
  expect clock.end_moment(friday_close + 1) == at("2027-03-29T07:00:00.001Z")
}

test "an hour that's repeated counts once, however often the time is counted" {
  (time_zone, change, worked) = each(
    ("Europe/London", "2027-10-31T01:00:00Z", 180m),
    ("America/Santiago", "2027-04-04T03:00:00Z", 179m),     // It goes back from midnight.
    ("America/Havana", "2027-11-07T05:00:00Z", 179m),       // It goes back to midnight.
    ("Australia/Lord_Howe", "2027-04-03T15:00:00Z", 210m),  // It goes back by half an hour.
  )
  clock = WorkClock(Calendar {
    time_zone,
    weekdays: copy Weekday.all[..],
    opens: TimeOfDay { hour: 0, minute: 0, second: 0, ms: 0 },
    closes: TimeOfDay { hour: 23, minute: 59, second: 0, ms: 0 },
  })

  first = at(change) - 2h + each(0us, 1us, 7m)
  counted = List.filled_by(24, i => clock.between(first + 10m * i, first + 10m * (i + 1)))
  expect counted.sum() == clock.between(first, first + 4h)
  expect counted.sum() == worked.ms()
}

test "there's no date beyond either end of the calendar" {
  clock = WorkClock(Calendar { weekdays: copy Weekday.all[..] })
  (first, last) = (on("0000-01-01"), on("9999-12-31"))
  expect clock.date_of(clock.day_from(first)) == first
  expect clock.date_of(clock.day_from(first) - 1) is none
  expect clock.end_moment(clock.close_of(last)) == at("9999-12-31T17:00:00Z")
  expect clock.end_moment(clock.close_of(last) + 1) is none
}

test "working days agree with a walk through the dates" (weekdays: Weekdays, days_off: List<u8>) {
  dates = on("2027-01-01").through(on("2027-09-30"))
  holidays = days_off.first_items(1_000).map(index => dates[index])
  clock = WorkClock(Calendar { weekdays, holidays })
  var day = clock.day_from(dates[0])
  for date in dates {
    if weekdays.has(Weekday.all[date.weekday() - 1]) and not holidays.has(date) {
      expect clock.date_of(day) == date
      day += 1
    }

    expect clock.close_of(date) == day * 8h.ms()
  }
}

fn sunday_night(time_zone: ZoneName, closes: TimeOfDay) -> WorkClock {
  opens = TimeOfDay { hour: 0, minute: 0, second: 0, ms: 0 }
  WorkClock(Calendar { time_zone, weekdays: [:sun], opens, closes })
}

test "a day that closes in a skipped hour ends when the clocks go forward" {
  clock = sunday_night("Europe/Paris", TimeOfDay { hour: 2, minute: 30, second: 0, ms: 0 })
  expect clock.end_moment(clock.close_of(on("2027-03-28"))) == at("2027-03-28T01:00:00Z")
}

test "work that would end in the year 10000, in UTC, has no end" {
  clock = WorkClock(Calendar { time_zone: "America/Los_Angeles" })
  expect clock.end_moment(clock.close_of(on("9999-12-31"))) is none
}

test "a working time's moment is the last before the work clock passes it" {
  (time_zone, date) = each(
    (ZoneName("Europe/Paris"), "2027-03-28"),
    (ZoneName("America/Havana"), "2027-03-14"),       // It skips midnight.
    (ZoneName("Australia/Lord_Howe"), "2027-10-03"),  // It skips half an hour.
    (ZoneName("Europe/London"), "2027-10-31"),        // It goes back.
  )
  clock = sunday_night(time_zone, TimeOfDay { hour: 4, minute: 0, second: 0, ms: 0 })
  start = clock.close_of(on(date)) - each(1..=24) * 10m.ms()
  moment = clock.start_moment(start) else panic("it has a date")
  expect clock.time_at(moment) <= start < clock.time_at(moment + 1ms)
}

test "a time at the calendar's end can be read back, in any zone" {
  time_zone = ZoneName(each("Pacific/Kiritimati", "UTC", "America/Los_Angeles", "Pacific/Honolulu"))
  clock = WorkClock(Calendar { time_zone })
  late = clock.close_of(on("9999-12-31")) - each(1..=8) * 1h.ms()
  start = clock.start_moment(late) else panic("an answer before the deadline has a time")
  for moment in [start, clock.end_moment(late) else start] {
    expect time.parse(json.encode(moment).replace(`"`, "")) == moment
  }
}

test "a date closes by the job's own clock" {
  clock = WorkClock(Calendar { time_zone: "America/Los_Angeles" })
  date = Date.of(2027, 3, 2) else panic("it's a date")
  close = date.start_of_day() + 25h
  expect clock.has_closed(date, close) and not clock.has_closed(date, close - 1ms)
}

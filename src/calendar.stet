// Working time. Schedules and extensions are measured on a clock that runs only in a job's working
// hours, and this module converts between that clock and real dates and times.
import json { Json }
import time { Date, TimeOfDay }
import tzdata
import zone

pub type Weekday = mon | tue | wed | thu | fri | sat | sun
pub type Weekdays = List<Weekday> where 1 <= it.size <= 7
pub type Holidays = List<Date> where it.size <= 1_000
pub type ZoneName = Text where is_zone(it), "must be a time zone, such as Europe/Paris"

fn is_zone(name: Str) -> Bool { tzdata.load(name) is not none }

pub data Calendar {
  time_zone: ZoneName = "UTC",
  weekdays: Weekdays = [:mon, :tue, :wed, :thu, :fri],
  opens: TimeOfDay = TimeOfDay { hour: 9, minute: 0, second: 0, ms: 0 },
  closes: TimeOfDay = TimeOfDay { hour: 17, minute: 0, second: 0, ms: 0 },
  holidays: Holidays = [],
} where @opens < @closes, "must open before it closes"

pub Calendar is Json

// The milliseconds of working time since a Monday before any Date. Working days are numbered from
// there too, so day n runs from `n * day_length` to `(n + 1) * day_length`.
pub type WorkTime = Int

const first_monday = -719_533
const first_day_number = -719_528
const last_day_number = 2_932_896
const last_moment = Moment.from_ms((last_day_number + 1) * 24h.ms() - 1)

pub type WorkClock {
  zone: zone.Zone,
  weekdays: List<Int>,  // Monday is 0.
  holidays: List<Int>,  // The day numbers that would otherwise be worked, in order and once each.
  opens: TimeOfDay,
  pub readonly day_length: Int,
}

pub fn WorkClock.new(calendar: Calendar) -> WorkClock {
  weekdays = Weekday.all.filter(day => calendar.weekdays.has(day)).map(day => Int(day))
  var holidays = calendar.holidays
    .filter(date => weekdays.has(date.weekday() - 1))
    .map(date => Int(date.day_number()))
    .sorted()
  holidays.dedup()

  WorkClock {
    zone: tzdata.load(calendar.time_zone) else panic("a ZoneName names a zone"),
    weekdays,
    holidays,
    opens: calendar.opens,
    day_length: calendar.closes.ms_since_midnight() - calendar.opens.ms_since_midnight(),
  }
}

fn WorkClock.days_before(self, day_number: Int) -> Int {
  days = day_number - first_monday
  days / 7 * @weekdays.size
    + @weekdays.count(weekday => weekday < days % 7)
    - @holidays.partition_point(holiday => holiday < day_number)
}

// The number of the first working day on or after this date.
pub fn WorkClock.day_from(self, date: Date) -> Int { @days_before(date.day_number()) }

// The close of work on this date, or on the last working day before it.
pub fn WorkClock.close_of(self, date: Date) -> WorkTime {
  @days_before(date.day_number() + 1) * @day_length
}

pub fn WorkClock.works_on(self, date: Date) -> Bool {
  @days_before(date.day_number() + 1) > @day_from(date)
}

// Whether closing time has come on this date, which needn't be a working day.
pub fn WorkClock.has_closed(self, date: Date, now: Moment) -> Bool {
  local = @latest_shown(now)
  since_opening = local.time.ms_since_midnight() - @opens.ms_since_midnight()
  date < local.date or (date == local.date and since_opening >= @day_length)
}

pub fn WorkClock.time_at(self, moment: Moment) -> WorkTime {
  local = @latest_shown(moment)
  since_opening = max(local.time.ms_since_midnight() - @opens.ms_since_midnight(), 0)
  min(@day_from(local.date) * @day_length + since_opening, @close_of(local.date))
}

// The latest time that the job's clocks have shown by this moment. When they go back, it stands
// still until they catch up, or the repeated hour could be counted twice.
fn WorkClock.latest_shown(self, moment: Moment) -> zone.LocalTime {
  local = @zone.to_local(moment)
  :ambiguous(first, second) = @zone.to_moment(local) else return local
  if moment < second { return local }

  change = @zone.next_change(first) else panic("the clocks change between those two")
  @zone.to_local(change - 1ms)
}

pub fn WorkClock.between(self, from: Moment, to: Moment) -> Int {
  max(@time_at(to) - @time_at(from), 0)
}

// The date of a working day. It's none outside the years 0 to 9999.
pub fn WorkClock.date_of(self, day: Int) -> Date? {
  var low = first_day_number, high = last_day_number
  if not @days_before(low) <= day < @days_before(high + 1) { return none }
  while low < high {
    middle = (low + high).floor_div(2)
    if @days_before(middle + 1) > day { high = middle } else { low = middle + 1 }
  }

  Date.from_day_number(low)
}

// The moment at which work begins, if it begins at this time. Between two days, that's the morning.
// For a time that the clocks skip, or that's past the year 9999 in UTC, it's the last one before.
pub fn WorkClock.start_moment(self, start: WorkTime) -> Moment? {
  date = try @date_of(start.floor_div(@day_length))
  time_of_day = @opens.plus(Duration.from_ms(start.floor_mod(@day_length)))
  moment = match @zone.to_moment(zone.LocalTime { date, time: time_of_day }) {
    :unique(first) | :ambiguous(first, _) => first
    :skipped(before, _) => (@zone.next_change(before) else panic("the clocks go forward")) - 1ms
  }

  min(moment, last_moment)
}

// The moment at which work ends, if it ends at this time. Between two days, that's the evening.
pub fn WorkClock.end_moment(self, end: WorkTime) -> Moment? {
  moment = (try @start_moment(end - 1)) + 1ms
  if moment <= last_moment { moment } else { none }
}

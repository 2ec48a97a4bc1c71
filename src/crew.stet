// The people on a job.
import time { Date }
import ./calendar { Weekday, Weekdays }

pub type Role = manager | translator | reviewer

// The weighted words that someone can do for this job in a working day.
pub type Capacity = Int where 1 <= it <= 1_000_000

// Someone's capacity on the dates that have one of their own. On a day off it's 0.
pub type DayCapacity = Int where 0 <= it <= 1_000_000
pub type Days = Map<Date, DayCapacity>

const max_days = 1_000

// A person has one role on a job at a time.
pub data Seat { name: Text, role: Role, daily_words: Capacity?, days: Days = Map() }
  where (@role is :manager) == (@daily_words is none)

// The dates from `from` through `to`, or just those that fall on the `weekdays`.
pub data Dates { from: Date, to: Date, weekdays: Weekdays? = none }

fn Dates.has(self, date: Date) -> Bool {
  @from <= date <= @to
    and (@weekdays.map(only => only.has(Weekday.all[date.weekday() - 1])) else true)
}

// The seat with this capacity on those dates, or with none of their own if `words` is none. It's
// none if that would leave it with too many dates.
pub fn Seat.with_days(self, dates: Dates, words: DayCapacity?) -> Seat? {
  var days = copy @days
  days.retain((date, _) => not dates.has(date))
  if words is some(capacity) {
    for number in dates.from.day_number()..=dates.to.day_number() {
      date = Date.from_day_number(number)
      if dates.has(date) { days[date] = capacity }
      if days.size > max_days { return none }
    }
  }

  Seat { ..self, days }
}

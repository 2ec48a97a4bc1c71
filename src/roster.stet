// One person's capacity through a job's working time, with their days off, short days and long
// days. A day's capacity is spread evenly over its hours.
import time { Date }
import ./calendar { WorkClock, WorkTime }
import ./crew { Capacity, DayCapacity, Seat }
import ./schedule { Lead }

// Words times the length of a day, so that a millisecond's work is a whole number.
pub type Effort = i128

// From this lead back to the next span's, the person can do `words` a day. `effort` is the total of
// the spans that are listed ahead of it.
data Span { from: Lead, words: DayCapacity, effort: Effort }

// The first span also covers all the time after it, and the last all the time before it.
pub type Roster { spans: List<Span>, pub readonly day_length: Int }

// By member id, for just those who have a working day that differs from their `daily_words`.
pub type Rosters = Map<Text, Frozen<Roster>>

pub fn of_team(seats: Map<Text, Seat>, clock: WorkClock, deadline: Date) -> Rosters {
  end = clock.close_of(deadline)
  var rosters = Rosters()
  for member, seat in seats {
    usual = seat.daily_words else continue
    days = unusual_days(seat, clock).map(((close, words)) => (end - close, words))
    if not days.is_empty() {
      rosters[member] = Frozen.of(Roster(usual, clock.day_length, days))
    }
  }

  rosters
}

// The close of each working day on which someone's capacity isn't their `daily_words`, last first.
pub fn unusual_days(seat: Seat, clock: WorkClock) -> List<(WorkTime, DayCapacity)> {
  days = seat.days.filter_map((date, words) => {
    if seat.daily_words == words or not clock.works_on(date) { return none }
    (clock.close_of(date), words)
  })

  days.sorted_by(day => -day.0)
}

// Each day is given by the lead at which it closes.
pub fn Roster.new(
  usual: Capacity,
  day_length: Int,
  last_first: [(Lead, DayCapacity)] = [],
) -> Roster {
  var roster = Roster {
    spans: [Span { from: last_first.first().map(day => day.0) else 0, words: usual, effort: 0 }],
    day_length,
  }

  for (close, words) in last_first { roster.add_earlier_day(close, words) }
  roster
}

fn Roster.add_earlier_day(edit self, close: Lead, words: DayCapacity) {
  usual = @spans[@spans.size - 1]
  if close < usual.from { panic("working days don't overlap") }

  day = Span { from: close, words, effort: usual.effort_at(close) }
  opening = close + @day_length
  @spans.push(day)
  @spans.push(Span { from: opening, words: usual.words, effort: day.effort_at(opening) })
}

fn Span.effort_at(self, lead: Lead) -> Effort { @effort + i128(lead - @from) * @words }

fn Roster.effort_at(self, lead: Lead) -> Effort {
  @spans[max(@spans.partition_point(span => span.from <= lead) - 1, 0)].effort_at(lead)
}

// What they can do from `start` to `end`. It's negative if `end` comes first.
pub fn Roster.effort_between(self, start: Lead, end: Lead) -> Effort {
  @effort_at(start) - @effort_at(end)
}

// The same in words. They're counted from the start of a day, so that rounding loses nothing
// however the time is divided.
pub fn Roster.words_between(self, start: Lead, end: Lead) -> Int {
  Int((-@effort_at(end)).floor_div(@day_length) - (-@effort_at(start)).floor_div(@day_length))
}

// The last time at which they can begin this effort, to have made it by `end`. Like a task's
// length, the time that it takes is rounded down.
pub fn Roster.latest_start(self, end: Lead, effort: Effort) -> Lead {
  goal = @effort_at(end) + effort
  span = @spans[max(@spans.partition_point(each => each.effort < goal) - 1, 0)]
  span.from + Int((goal - span.effort).floor_div(span.words))
}

// The first time by which they can have made this effort, from `start`. It's rounded the same way.
pub fn Roster.earliest_end(self, start: Lead, effort: Effort) -> Lead {
  goal = @effort_at(start) - effort
  span = @spans[max(@spans.partition_point(each => each.effort <= goal) - 1, 0)]
  span.from - Int((span.effort - goal).floor_div(span.words))
}

// When some words have to be begun. They get at least a millisecond of a day that's worked.
pub fn Roster.start_of(self, words: Int, end: Lead) -> Lead {
  start = @latest_start(end, i128(words) * @day_length)
  if @effort_between(start, end) > 0 { start } else { start + 1 }
}

// When some words can be done, by the same rule.
pub fn Roster.end_of(self, words: Int, start: Lead) -> Lead {
  end = @earliest_end(start, i128(words) * @day_length)
  if @effort_between(start, end) > 0 { end } else { end - 1 }
}

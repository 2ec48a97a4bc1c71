// One person's capacity through a job's working time, with their days off, short days and long
// days. A day's capacity is spread evenly over its hours.
import time { Date }
import ./calendar { WorkClock, WorkTime }
import ./crew { Capacity, DayCapacity, Seat }
import ./schedule { Lead }

// Words times the length of a day, so that a millisecond's work is a whole number.
pub type Effort = i128

// From this lead back to the next span's, the person can do `words` a day. `effort` is the total of
// the spans that are listed ahead of it.
data Span { from: Lead, words: DayCapacity, effort: Effort }

// The first span also covers all the time after it, and the last all the time before it.
pub type Roster { spans: List<Span>, pub readonly day_length: Int }
  claim @day_length > 0 and @spans.size > 0
  claim @spans[0].words > 0 and @spans[@spans.size - 1].words > 0
  claim every i in 1..@spans.size { @spans[i].effort == @spans[i - 1].total_at(@spans[i].from) }
  claim every j, later in @spans {
    every i in 0..j {
      @spans[i].from <= later.from
        and @spans[i].effort <= later.effort
        and (@spans[i].from < later.from or @spans[i].effort == later.effort)
    }
  }

// By member id, for just those who have a working day that differs from their `daily_words`.
pub type Rosters = Map<Text, Frozen<Roster>>

pub fn of_team(seats: Map<Text, Seat>, clock: WorkClock, deadline: Date) -> Rosters {
  end = clock.close_of(deadline)
  var rosters = Rosters()
  for member, seat in seats {
    usual = seat.daily_words else continue
    days = unusual_days(seat, clock).map(((close, words)) => (end - close, words))
    if not days.is_empty() {
      rosters[member] = Frozen.of(Roster(usual, clock.day_length, days))
    }
  }

  rosters
}

// The close of each working day on which someone's capacity isn't their `daily_words`, last first.
pub fn unusual_days(seat: Seat, clock: WorkClock) -> List<(WorkTime, DayCapacity)> {
  days = seat.days.filter_map((date, words) => {
    if seat.daily_words == words or not clock.works_on(date) { return none }
    (clock.close_of(date), words)
  })

  days.sorted_by(day => -day.0)
}

// Each day is given by the lead at which it closes.
pub fn Roster.new(
  usual: Capacity,
  day_length: Int,
  last_first: [(Lead, DayCapacity)] = [],
) -> Roster {
  require day_length > 0

  var roster = Roster {
    spans: [Span { from: last_first.first().map(day => day.0) else 0, words: usual, effort: 0 }],
    day_length,
  }

  for (close, words) in last_first { roster.add_earlier_day(close, words) }
  roster
}

fn Roster.add_earlier_day(edit self, close: Lead, words: DayCapacity) {
  usual = @spans[@spans.size - 1]
  if close < usual.from { panic("working days don't overlap") }

  day = Span { from: close, words, effort: usual.effort_at(close) }
  opening = close + @day_length
  @spans.push(day)
  @spans.push(Span { from: opening, words: usual.words, effort: day.effort_at(opening) })
}

fn Span.effort_at(self, lead: Lead) -> Effort { @effort + i128(lead - @from) * @words }

fn Roster.effort_at(self, lead: Lead) -> Effort {
  claim result == @total_at(lead)

  @spans[max(@spans.partition_point(span => span.from <= lead) - 1, 0)].effort_at(lead)
}

// What they can do from `start` to `end`. It's negative if `end` comes first.
pub fn Roster.effort_between(self, start: Lead, end: Lead) -> Effort {
  claim result == @total_at(start) - @total_at(end)

  @effort_at(start) - @effort_at(end)
}

// The same in words. They're counted from the start of a day, so that rounding loses nothing
// however the time is divided.
pub fn Roster.words_between(self, start: Lead, end: Lead) -> Int {
  Int((-@effort_at(end)).floor_div(@day_length) - (-@effort_at(start)).floor_div(@day_length))
}

// The last time at which they can begin this effort, to have made it by `end`. Like a task's
// length, the time that it takes is rounded down.
pub fn Roster.latest_start(self, end: Lead, effort: Effort) -> Lead {
  claim @total_at(result) <= @total_at(end) + effort <= @total_at(result + 1)

  goal = @effort_at(end) + effort
  span = @spans[max(@spans.partition_point(each => each.effort < goal) - 1, 0)]
  span.from + Int((goal - span.effort).floor_div(span.words))
}

// The first time by which they can have made this effort, from `start`. It's rounded the same way.
pub fn Roster.earliest_end(self, start: Lead, effort: Effort) -> Lead {
  goal = @effort_at(start) - effort
  span = @spans[max(@spans.partition_point(each => each.effort <= goal) - 1, 0)]
  span.from - Int((span.effort - goal).floor_div(span.words))
}

// When some words have to be begun. They get at least a millisecond of a day that's worked.
pub fn Roster.start_of(self, words: Int, end: Lead) -> Lead {
  require words > 0
  claim result > end and @has_just_room(words, result, end)

  start = @latest_start(end, i128(words) * @day_length)
  prove if start < end { @total_at(start + 1) <= @total_at(end) }

  proof total_never_falls(self, start - 1, start)
  proof total_never_falls(self, start + 1, start + 2)
  if @effort_between(start, end) > 0 { start } else { start + 1 }
}

// When some words can be done, by the same rule.
pub fn Roster.end_of(self, words: Int, start: Lead) -> Lead {
  end = @earliest_end(start, i128(words) * @day_length)
  if @effort_between(start, end) > 0 { end } else { end - 1 }
}

spec fn Span.total_at(self, lead: Lead) -> Int { @effort + (lead - @from) * @words }

spec fn Roster.span_at(self, lead: Lead) -> Int {
  max(@spans.partition_point(span => span.from <= lead) - 1, 0)
}

// The running total of their capacity, going back in time.
pub spec fn Roster.total_at(self, lead: Lead) -> Int { @spans[@span_at(lead)].total_at(lead) }

// Their capacity from `start` to `end` is what these words need, to the millisecond.
pub spec fn Roster.has_just_room(self, words: Int, start: Lead, end: Lead) -> Bool {
  opaque
  @total_at(start - 1) <= @total_at(end) + words * @day_length <= @total_at(start + 1)
}

pub proof fn total_never_falls(days: Roster, end: Lead, start: Lead) {
  require end <= start
  claim days.total_at(end) <= days.total_at(start)
}

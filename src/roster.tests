import ./calendar { Calendar }
import ./samples { march }

type Few = Int where 0 <= it <= 7
type SomeWords = Int where 1 <= it <= 20
type NearLead = Int where -30 <= it <= 60

// In these tests a day lasts five milliseconds, and the usual capacity is three words. The days
// that are given go back from the second after the deadline.
fn roster_of(days: [Few?]) -> Roster {
  set = List.filled_by(days.size, i => i).filter_map(i => (5 * i - 10, DayCapacity(try days[i])))
  Roster(3, 5, set)
}

// Adds up the effort a millisecond at a time.
fn plain_effort(days: [Few?], start: Lead, end: Lead) -> Int {
  var total = 0
  for lead in end..start {
    day = (lead + 10).floor_div(5)
    total += if 0 <= day < days.size { days[day] else 3 } else { 3 }
  }

  total
}

test "a day's capacity is spread evenly over it" (days: List<Few?>, a: NearLead, b: NearLead) {
  (roster, start, end) = (roster_of(days), max(a, b), min(a, b))
  expect roster.effort_between(start, end) == plain_effort(days, start, end)
  for i, words in days {
    expect roster.words_between(5 * i - 5, 5 * i - 10) == (words else 3)
  }
}

test "words get the time that they need, to the millisecond, in either direction" (
  days: List<Few?>,
  words: SomeWords,
  lead: NearLead,
) {
  (start, end) = (roster_of(days).start_of(words, lead), roster_of(days).end_of(words, lead))
  expect plain_effort(days, start - 1, lead) < 5 * words <= plain_effort(days, start + 1, lead)
  expect plain_effort(days, lead, end + 1) < 5 * words <= plain_effort(days, lead, end - 1)
  expect plain_effort(days, start, lead) > 0 and plain_effort(days, lead, end) > 0
}

test "a date that the job doesn't work, or that has the usual capacity, needs no roster" {
  days: crew.Days = Map.of_pairs([(march(2), 0), (march(3), 100), (march(6), 0)])
  var seats = Map<Text, Seat>()
  seats["tom"] = Seat { name: "Tom", role: :translator, daily_words: 100, days }
  expect of_team(seats, WorkClock(Calendar { holidays: [march(2)] }), march(12)).is_empty()
  expect of_team(seats, WorkClock(Calendar {}), march(12)).has("tom")
}

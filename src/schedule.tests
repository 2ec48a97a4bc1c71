import ./crew

// In these tests a word takes a millisecond.
fn task(person: Str, words: Size) -> Task { Task(person, words, 1, 1) }

fn item(translator: Str, to_translate: Size, to_review: Size) -> Item {
  (translation, review) = (task(translator, to_translate), task("rae", to_review))
  Item {
    passage: "",
    translation,
    review,
    queued_words: to_translate,
    queued_length: translation.length,
  }
}

test "translation is booked to leave just enough time for review" {
  [last, first] = plan([item("tom", 40, 10), item("tom", 20, 5)]) else panic("both are booked")
  expect (last.review.start, last.translation.start) == (5, 25)
  expect (first.review.start, first.translation.start) == (15, 65)
  expect [70, 65, 55, 25, -1].map(lead => first.translation.words_due(lead)) == [0, 0, 10, 40, 40]
}

test "a reviewer takes passages as they become ready" {
  (toms, unas) = (item("tom", 20, 10), item("una", 20, 10))
  expect length(plan([toms, toms, unas, unas])) == 60

  // The first passage has been reopened, and the second can be reviewed meanwhile.
  expect length(plan([item("tom", 50, 5), item("tom", 0, 50)])) == 55
}

expect length(plan([])) == 0
expect 7 * Task("tom", 300, 2_100, 8h.ms()).length <= 8h.ms()

type Translator = tom | una
type Reviewer = rae | sam
type Few = Int where 0 <= it <= 6

// Plays the work forward a word at a time, with everyone taking their items in the given order.
fn time_to_finish(take items: List<Item>) -> Int {
  var elapsed = 0
  while items.any(it => it.review.words > 0) {
    var occupied = Set<Text>()
    for edit it in items {
      if it.review.words > 0 and not occupied.has(it.review.person) {
        occupied.add(it.review.person)
        if it.translation.words == 0 { it.review.words -= 1 }
      }

      if it.translation.words > 0 and not occupied.has(it.translation.person) {
        occupied.add(it.translation.person)
        it.translation.words -= 1
      }
    }

    elapsed += 1
  }

  elapsed
}

test "a plan is as long as the work really takes" (
  rows: List<(Translator, Reviewer, Few, Few, Bool)>,
) {
  var items = List<Item>()
  for i, (translator, reviewer, waiting, translated, goes_last) in rows {
    (translation, review) =
      (task(translator.name, waiting), task(reviewer.name, waiting + translated))
    items.push(Item {
      passage: "{i}",
      translation,
      review,
      queued_words: waiting,
      queued_length: waiting,
      goes_last,
    })
  }

  bookings = plan(items)
  expect bookings.map(it => it.passage).sorted() == items.map(it => it.passage).sorted()
  expect length(bookings) == time_to_finish(in_working_order(items))
}

// A day of 12 milliseconds, on which someone can do this many words.
type FewADay = Int where 0 <= it <= 3

// Each person's days begin at a different one of those that were drawn. Their other days have 2.
fn days_of(person: Str, drawn: [FewADay]) -> List<FewADay> {
  skipped = ["tom", "una", "rae", "sam"].find(person) else panic("it's one of them")
  List.filled_by(drawn.size, i => drawn[(i + 2 * skipped) % drawn.size])
}

// Now is the opening of the first day, and the deadline is the close of the fifth.
fn task_on_days(person: Str, words: Size, drawn: [FewADay]) -> Task {
  own = days_of(person, drawn)
  days = List.filled_by(own.size, i => (48 - 12 * i, crew.DayCapacity(own[i])))
  Task { ..Task(person, words, 2, 12), roster: Frozen.of(Roster(2, 12, days.reversed())) }
}

// Plays the work forward a millisecond at a time. As in a plan, a last part of one isn't counted.
fn time_on_days(last_first: [Booking], drawn: [FewADay]) -> Int {
  var free_from = Map<Text, Int>()
  for booking in reverse last_first {
    var time = 0
    for work in [booking.translation.task, booking.review.task].filter(it => it.words > 0) {
      time = max(time, free_from.get(work.person) else 0)
      var left = 12 * work.words
      while left > 0 {
        left -= days_of(work.person, drawn).get(time / 12) else 2
        if left >= 0 { time += 1 }
      }

      free_from[work.person] = time
    }
  }

  free_from.values().max() else 0
}

test "with days, the time needed is as long as the work really takes" (
  rows: List<(Translator, Reviewer, Few, Few)>,
  drawn: List<FewADay>,
) {
  items = rows.map(((translator, reviewer, waiting, translated)) => Item {
    ..item("", waiting, 0),
    translation: task_on_days(translator.name, waiting, drawn),
    review: task_on_days(reviewer.name, waiting + translated, drawn),
  })

  bookings = plan(items, 60)
  taken = time_on_days(bookings, drawn)
  expect 60 - finish_from(bookings, 60) == taken

  // A task can lose under a millisecond, which is up to three at the slowest rate.
  rounding = 6 * items.size
  if drawn.all(words => words > 0) { expect (time_needed(bookings, 60) - taken).abs() <= rounding }
}

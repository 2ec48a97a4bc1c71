// In these tests a word takes a millisecond.
fn task(person: Str, words: Size) -> Task { Task(person, words, 1, 1) }

fn item(translator: Str, to_translate: Size, to_review: Size) -> Item {
  (translation, review) = (task(translator, to_translate), task("rae", to_review))
  Item { passage: "", translation, review, queued_length: translation.length }
}

test "translation is booked to leave just enough time for review" {
  [last, first] = plan([item("tom", 40, 10), item("tom", 20, 5)]) else panic("both are booked")
  expect (last.review.start, last.translation.start) == (5, 25)
  expect (first.review.start, first.translation.start) == (15, 65)
  expect [70, 65, 55, 25, -1].map(lead => first.translation.words_due(lead)) == [0, 0, 10, 40, 40]
}

test "a reviewer takes passages as they become ready" {
  (toms, unas) = (item("tom", 20, 10), item("una", 20, 10))
  expect length(plan([toms, toms, unas, unas])) == 60

  // The first passage has been reopened, and the second can be reviewed meanwhile.
  expect length(plan([item("tom", 50, 5), item("tom", 0, 50)])) == 55
}

expect length(plan([])) == 0
expect 7 * Task("tom", 300, 2_100, 8h.ms()).length <= 8h.ms()

type Translator = tom | una
type Reviewer = rae | sam
type Few = Int where 0 <= it <= 6

// Plays the work forward a word at a time, with everyone taking their items in the given order.
fn time_to_finish(take items: List<Item>) -> Int {
  var elapsed = 0
  while items.any(it => it.review.words > 0) {
    var occupied = Set<Text>()
    for edit it in items {
      if it.review.words > 0 and not occupied.has(it.review.person) {
        occupied.add(it.review.person)
        if it.translation.words == 0 { it.review.words -= 1 }
      }

      if it.translation.words > 0 and not occupied.has(it.translation.person) {
        occupied.add(it.translation.person)
        it.translation.words -= 1
      }
    }

    elapsed += 1
  }

  elapsed
}

test "a plan is as long as the work really takes" (
  rows: List<(Translator, Reviewer, Few, Few, Bool)>,
) {
  var items = List<Item>()
  for i, (translator, reviewer, waiting, translated, goes_last) in rows {
    (translation, review) =
      (task(translator.name, waiting), task(reviewer.name, waiting + translated))
    items.push(Item { passage: "{i}", translation, review, queued_length: waiting, goes_last })
  }

  bookings = plan(items)
  expect bookings.map(it => it.passage).sorted() == items.map(it => it.passage).sorted()
  expect length(bookings) == time_to_finish(in_working_order(items))
}

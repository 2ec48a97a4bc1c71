// Works backward from a deadline, to the latest time at which each piece of work can be done.
import ./passage { Stage }
import ./roster { Roster }

// Milliseconds of working time before the deadline. A larger lead is earlier.
pub type Lead = Int

// One person's work on one passage, and how long it takes at their `daily_words`. If they have a
// roster, the time that it's given goes by that instead.
pub data Task { person: Text, words: Size, length: Size, roster: Frozen<Roster>? = none }

// The length is rounded down, so that many tasks that exactly fill a day don't overrun it.
pub fn Task.new(person: Str, words: Size, daily_words: Int, day_length: Int) -> Task {
  require daily_words > 0 and day_length > 0
  claim (result.length + 1) * daily_words > words * day_length
  claim (result.length == 0) == (words == 0)
  claim result.length <= 1 or result.length * daily_words <= words * day_length

  length = if words == 0 { 0 } else { max(words * day_length / daily_words, 1) }
  Task { person, words, length }
}

// `queued_words` and `queued_length` are the size that the translation counts as, in deciding the
// order of reviews. An item comes after those with a lower `place`.
pub data Item {
  passage: Text,
  translation: Task,
  review: Task,
  queued_words: Size,
  queued_length: Size,
  place: Int = 0,
  goes_last: Bool = false,
}

pub data Slot { task: Task, start: Lead, end: Lead }
pub data Booking { passage: Text, translation: Slot, review: Slot }

pub spec fn Item.tasks(self) -> (Text, Task, Task) { (@passage, @translation, @review) }

pub spec fn Booking.tasks(self) -> (Text, Task, Task) {
  (@passage, @translation.task, @review.task)
}

pub fn Booking.slot(self, stage: Stage) -> read Slot {
  match stage {
    :translation => @translation
    :review => @review
  }
}

// The task's words that have to be done when this much time is left.
pub fn Slot.words_due(self, lead: Lead) -> Int {
  claim 0 <= result <= @task.words
  claim if lead <= @end { result == @task.words }

  if lead <= @end { return @task.words }
  if lead >= @start { return 0 }
  if @task.roster is some(days) {
    (passed, whole) = (days.effort_between(@start, lead), days.effort_between(@start, @end))
    proof roster.total_never_falls(days.value, @end, lead)
    proof roster.total_never_falls(days.value, lead, @start)
    return Int((passed * @task.words + whole - 1) / whole)
  }

  @task.words.mul_div(@start - lead, @start - @end, :ceiling)
    else panic("a share of the words fits")
}

// Books every item once, and returns the last to be worked on first. The order of reviews is that
// in which translations would be ready, if they were begun at `queued_at`.
pub fn plan(items: [Item], queued_at: Lead = 0) -> List<Booking> {
  claim is_workable(result) and result.size == items.size
  claim is_within_total(result)
  claim is_permutation(result.map(booking => booking.tasks()), items.map(item => item.tasks()))
  claim every item in items { result.any(booking => booking.tasks() == item.tasks()) }
  claim every booking in result { items.any(item => booking.tasks() == item.tasks()) }

  last_first = in_working_order(items, queued_at).reversed()
  proof permutation_map(last_first, items, item => item.tasks())
  bookings = book_backward(last_first)
  prove bookings.map(booking => booking.tasks()) == last_first.map(item => item.tasks())
  bookings
}

// The working time from a plan's first task to its last.
pub fn length(bookings: [Booking]) -> Int {
  claim every booking in bookings { booking.translation.start <= result }
  claim if bookings.is_empty() {
    result == 0
  } else {
    bookings.any(booking => booking.translation.start == result)
  }

  bookings.map(booking => booking.translation.start).max() else 0
}

// The working time that a plan's order needs from now. That differs from its length if the work
// would then fall on days with other capacities.
pub fn time_needed(bookings: [Booking], time_left: Int) -> Int {
  claim (result <= time_left) == (length(bookings) <= time_left)

  booked = length(bookings)
  if bookings.all(it => it.translation.task.roster is none and it.review.task.roster is none) {
    return booked
  }

  // The two directions round differently, and a day off can turn a millisecond into days. So the
  // bookings say which side of the deadline the finish is on.
  needed = time_left - finish_from(bookings, time_left)
  if booked <= time_left { min(needed, time_left) } else { max(needed, time_left + 1) }
}

// When the work is done, if it's begun now and everyone takes it in the plan's order.
fn finish_from(last_first: [Booking], now: Lead) -> Lead {
  var free_from = Map<Text, Lead>(), finish = now
  for booking in reverse last_first {
    var ready = now
    for stage in Stage.all {
      task = booking.slot(stage).task
      if task.length == 0 { continue }
      edit free = free_from.get_or_insert(task.person, now)
      free = end_of(task.words, task.length, task.roster, min(ready, free))
      ready = free
    }

    finish = min(finish, ready)
  }

  finish
}

fn end_of(words: Size, usual_length: Size, days: Frozen<Roster>?, start: Lead) -> Lead {
  if words > 0 and days is some(own) { own.end_of(words, start) } else { start - usual_length }
}

// Each translator takes their passages in the given order, and reviewers take them as they become
// ready. So a reviewer doesn't wait for one translator while another has work for them.
fn in_working_order(items: [Item], queued_at: Lead = 0) -> List<Item> {
  claim is_permutation(result, items)

  var free_from = Map<Text, Lead>(), arrivals = List<(Int, Item)>()
  queue = items.sorted_by(each => (each.goes_last, each.place))
  for at, item in queue {
    invariant arrivals.map(each => each.1) == queue[..at]

    edit free = free_from.get_or_insert(item.translation.person, queued_at)
    free = end_of(item.queued_words, item.queued_length, item.translation.roster, free)
    arrivals.push((if item.translation.length == 0 { 0 } else { queued_at - free }, item))
  }

  spec queued = arrivals
  arrivals.sort_by(((ready, item)) => (item.goes_last, item.place, ready))
  proof permutation_map(arrivals, queued, each => each.1)
  proof permutation_transitive(arrivals.map(each => each.1), queue, items)
  arrivals.map(each => each.1)
}

fn book_backward(last_first: [Item]) -> List<Booking> {
  claim is_workable(result)
  claim is_within_total(result)
  claim result.size == last_first.size
  claim every i, item in last_first { result[i].tasks() == item.tasks() }

  var bookings = List<Booking>(), translators = Diary {}, reviewers = Diary {}
  for item in last_first {
    invariant every booking in bookings {
      translators.has(booking.translation) and reviewers.has(booking.review)
    }

    invariant is_within_total(bookings) and total_length(bookings) >= 0
    invariant every person: Text {
      translators.free_until(person) <= total_length(bookings)
        and reviewers.free_until(person) <= total_length(bookings)
    }

    review = reviewers.book(item.review, 0)
    translation = translators.book(item.translation, review.start)
    bookings.push(Booking { passage: item.passage, translation, review })
  }

  bookings
}

// When each person's booked work starts.
type Diary { starts: Map<Text, Lead> = Map() }

fn Diary.free_until(self, person: Str) -> Lead { @starts.get(person) else 0 }

// Books the latest slot that ends by `due`. A finished task takes up none of its person's time.
fn Diary.book(edit self, task: Task, due: Lead) -> Slot {
  if task.length == 0 { return Slot { task, start: due, end: due } }

  end = max(due, @free_until(task.person))
  start = if task.roster is some(days) { days.start_of(task.words, end) } else { end + task.length }
  @starts[task.person] = start
  Slot { task, start, end }
}

spec fn Diary.has(self, slot: Slot) -> Bool {
  slot.task.length == 0 or slot.start <= @free_until(slot.task.person)
}

// Each task has all the time that it takes, a review follows its translation and ends by the
// deadline, and nobody has two translations or two reviews at once.
pub spec fn is_workable(bookings: [Booking]) -> Bool {
  every i, booking in bookings {
    booking.translation.fits_task()
      and booking.review.fits_task()
      and booking.translation.end >= booking.review.start
      and booking.review.end >= 0
      and every j in 0..i {
        not clash(booking.translation, bookings[j].translation)
          and not clash(booking.review, bookings[j].review)
      }
  }
}

// The work takes no longer than if only one person worked at a time.
pub spec fn is_within_total(bookings: [Booking]) -> Bool {
  every booking in bookings { booking.translation.start <= total_length(bookings) }
}

pub spec fn total_length(bookings: [Booking]) -> Int {
  bookings.sum(booking => booking.translation.span() + booking.review.span())
}

pub spec fn Slot.span(self) -> Int { @start - @end }

spec fn Slot.fits_task(self) -> Bool {
  if @task.length > 0 and @task.roster is some(days) {
    @start > @end and days.has_just_room(@task.words, @start, @end)
  } else {
    @start - @end == @task.length
  }
}

spec fn clash(a: Slot, b: Slot) -> Bool {
  a.task.person == b.task.person and min(a.start, b.start) > max(a.end, b.end)
}

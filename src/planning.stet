// The full-capacity schedules of the work that a job has left. There's one for each of its four
// orders: the `forecast` is in the order entered, and `Plans` has the other three.
import ./calendar { WorkTime }
import ./extension
import ./order { Order }
import ./passage { Stage, Work }
import ./schedule { Booking, Item, Task }
import ./snapshot { Snapshot }

// The first three are in the order that the checkpoints follow, with the reviews as last settled.
pub data Plans {
  in_order: List<Booking>,  // As if every question were answered now.
  blocked_last: List<Booking>,
  as_settled: List<Booking>,  // Like `in_order`, but as if nothing had been translated since.
  fallback: List<Booking>?,   // In the job's fallback order, if it has one.
}

pub fn Plans.new(job: Snapshot) -> Plans {
  claim gets_done(job, result.in_order)
  claim gets_done(job, result.blocked_last)
  claim if result.fallback is some(bookings) { gets_done(job, bookings) }

  Plans {
    in_order: settled_plan(job, job.works.map(work => settled_item(job, work, goes_last: false))),
    blocked_last: blocked_last(job),
    as_settled: settled_plan(job, job.works.map(work => {
      Item { ..settled_item(job, work, goes_last: false), translation: settled_task(job, work) }
    })),
    fallback: if job.fallback is none { none } else { plan_in(job, job.fallback) },
  }
}

pub fn blocked_last(job: Snapshot) -> List<Booking> {
  claim gets_done(job, result)

  settled_plan(job, job.works.map(work => settled_item(job, work, work.is_held)))
}

fn settled_plan(job: Snapshot, items: [Item]) -> List<Booking> {
  settled_at = if job.tempo is some(tempo) { job.settled_at else tempo.set_at } else { job.now }
  schedule.plan(items, job.clock.close_of(job.deadline) - job.clock.time_at(settled_at))
}

// The working time that the shorter schedule in the settled order needs.
pub fn Plans.length(self) -> Int {
  min(schedule.length(@in_order), schedule.length(@blocked_last))
}

// A schedule, and the working time that its order needs from now.
pub data Timed { bookings: [Booking], time: Int }

pub fn Timed.new(bookings: [Booking], time_left: Int) -> Timed {
  Timed { bookings, time: schedule.time_needed(bookings, time_left) }
}

// A tie goes to this one.
pub fn Timed.or_quicker(self, other: Timed) -> Timed {
  if @time <= other.time { self } else { other }
}

// The order that the checkpoints follow, with its blocked passages in their turn or last.
pub fn Plans.quickest_followed(self, time_left: Int) -> Timed {
  Timed(@in_order, time_left).or_quicker(Timed(@blocked_last, time_left))
}

pub fn Plans.quickest_with_fallback(self, time_left: Int) -> Timed {
  followed = @quickest_followed(time_left)
  fallback = @fallback else return followed
  followed.or_quicker(Timed(fallback, time_left))
}

// The working time that the job needs in the quickest of all its orders.
pub fn Plans.time_to_finish(self, job: Snapshot) -> Int {
  claim (result <= job.time_left())
    == (schedule.length(forecast(job)) <= job.time_left()
      or schedule.length(@in_order) <= job.time_left()
      or schedule.length(@blocked_last) <= job.time_left()
      or (@fallback is some(bookings) and schedule.length(bookings) <= job.time_left()))

  time_left = job.time_left()
  min(@quickest_with_fallback(time_left).time, schedule.time_needed(forecast(job), time_left))
}

// The schedule that answer times come from. Blocked passages wait until all other work is done,
// unless that order would itself make the job late, or later. The fallback is a last resort.
pub fn Plans.for_answers(self, time_left: Int) -> List<Booking> {
  can_wait = schedule.length(@blocked_last) <= max(time_left, schedule.length(@in_order))
  settled = if can_wait { @blocked_last } else { @in_order }
  fallback = @fallback else return settled
  can_stay = schedule.length(settled) <= max(time_left, schedule.length(fallback))
  if can_stay { settled } else { fallback }
}

// The latest time at which work on each unfinished passage can resume.
pub fn Plans.latest_starts(self, job: Snapshot) -> Map<Text, WorkTime> {
  deadline = job.clock.close_of(job.deadline)
  Map.of(
    @for_answers(job.time_left()).filter(it => it.review.task.words > 0),
    it => (it.passage, deadline - it.translation.start),
  )
}

// The work that's left, translated in the order entered, and reviewed in the order that passages
// would become ready from now.
pub fn forecast(job: Snapshot) -> List<Booking> {
  claim gets_done(job, result)

  schedule.plan(job.works.map(work => item(job, work)), job.time_left())
}

// The job's schedule, if its order were settled now.
pub fn if_settled_now(job: Snapshot) -> List<Booking> { plan_in(job, job.fixed_order) }

fn plan_in(job: Snapshot, places: Order?) -> List<Booking> {
  claim gets_done(job, result)

  items = job.works.map(work => Item { ..item(job, work), place: order.place_in(places, work.id) })
  schedule.plan(items, job.time_left())
}

// The bookings can all be kept, and there's one for each passage, with all of its remaining work.
pub spec fn gets_done(job: Snapshot, bookings: [Booking]) -> Bool {
  schedule.is_workable(bookings)
    and schedule.is_within_total(bookings)
    and bookings.size == job.works.size
    and job.works.all(work => bookings.any(booking => is_booking_for(job, work, booking)))
    and bookings.all(booking => job.works.any(work => is_booking_for(job, work, booking)))
}

spec fn is_booking_for(job: Snapshot, work: Work, booking: Booking) -> Bool {
  booking.passage == work.id
    and is_task_for(job, work, :translation, booking.translation.task)
    and is_task_for(job, work, :review, booking.review.task)
}

// The task is for the passage's own person, and has their roster if there is one. Its length is the
// time at their `daily_words`, to the millisecond.
spec fn is_task_for(job: Snapshot, work: Work, stage: Stage, booked: Task) -> Bool {
  booked.person == work.passage.person(stage)
    and identical(booked.roster, job.rosters.get(booked.person))
    and booked.words == work.passage.work_left(stage)
    and if booked.words == 0 {
      booked.length == 0
    } else {
      booked.length > 0
        and job.seats.get(booked.person)?.daily_words is some(capacity)
        and (booked.length + 1) * capacity > booked.words * job.clock.day_length
        and (booked.length == 1 or booked.length * capacity <= booked.words * job.clock.day_length)
    }
}

pub proof fn no_time_is_needed_once_done(job: Snapshot, bookings: [Booking]) {
  require gets_done(job, bookings)
  claim (schedule.length(bookings) == 0) == job.works.all(work => not extension.is_unfinished(work))

  if job.works.all(work => not extension.is_unfinished(work)) {
    prove every booking in bookings { booking.translation.span() + booking.review.span() == 0 }
  }
}

fn item(job: Snapshot, work: Work) -> Item {
  claim result.passage == work.id
  claim is_task_for(job, work, :translation, result.translation)
  claim is_task_for(job, work, :review, result.review)

  (translation, review) = (task(job, work, :translation), task(job, work, :review))
  Item {
    passage: work.id,
    translation,
    review,
    queued_words: translation.words,
    queued_length: translation.length,
  }
}

fn settled_item(job: Snapshot, work: Work, goes_last: Bool) -> Item {
  Task { words: queued_words, length: queued_length, .. } = settled_task(job, work)
  place = order.place_in(job.fixed_order, work.id)
  Item { ..item(job, work), queued_words, queued_length, place, goes_last }
}

// The translation that a passage still needed when the order was settled. Until the job starts,
// that's now.
fn settled_task(job: Snapshot, work: Work) -> Task {
  left = task(job, work, :translation)
  if job.tempo is none { return left }

  daily_words = job.seats.get(left.person)?.daily_words else return left  // They've left the job.
  head_start = job.head_starts.get((work.id, work.passage.revision)) else 0

  // More is left than there was if a report has since been corrected downward.
  words = max(work.passage.source.weighted_words() - head_start, left.words)
  Task { ..Task(left.person, words, daily_words, job.clock.day_length), roster: left.roster }
}

fn task(job: Snapshot, work: Work, stage: Stage) -> Task {
  claim is_task_for(job, work, stage, result)

  (person, words) = (work.passage.person(stage), work.passage.work_left(stage))
  roster = job.rosters.get(person)
  if words == 0 { return Task { person, words, length: 0, roster } }  // They may have left the job.

  daily_words =
    job.seats.get(person)?.daily_words else panic("unfinished work has someone to do it")
  Task { ..Task(person, words, daily_words, job.clock.day_length), roster }
}

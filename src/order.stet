// Which order of passages a job's checkpoints follow, and which it keeps to fall back on. They
// follow the order entered unless another has been fixed. Only a few orders are tried, and
// planning.stet schedules each.
import ./passage { Stage, Work }
import ./planning { Plans, Timed }
import ./schedule { Booking }
import ./snapshot { Snapshot }

// Each passage's place, by its id. A job's saved row is empty if it has no such order.
pub type Places = Map<Text, Int>

pub type Order = Places where not it.is_empty()

// Passages that have been added since an order was taken come last. With no order they all tie,
// and so stay as they were entered.
pub fn place_in(order: Order?, passage: Str) -> Int {
  places = order else return 0
  places.get(passage) else places.size
}

// It's none if there are no passages.
fn order_of(bookings: [Booking]) -> Order? {
  var places = Places()
  for place, booking in bookings.reversed() { places[booking.passage] = place }
  Order.of(places)
}

// The weighted words that had been translated when the order of reviews was last settled, by
// passage and revision. If the order went by today's progress, whoever worked ahead would move to
// the front of the queue, and so take over an idle colleague's lag.
pub type HeadStarts = Map<(Text, Int), Int>

// Queues the reviews by the translation that's left now.
fn settle_reviews(edit job: Snapshot) {
  job.head_starts = Map.of(job.works.filter(work => work.passage.translated > 0), work => {
    ((work.id, work.passage.revision), Int(work.passage.work_translated()))
  })

  job.settled_at = job.now
}

// To the millisecond, as the report's `late` is. An order that's chosen because it fits has to pass
// this, or a team that followed it would be called late.
fn fits(job: Snapshot, bookings: [Booking]) -> Bool { schedule.length(bookings) <= job.time_left() }

// This is enough for a plan that's only being repaired. A miss of under a minute isn't worth
// reordering everyone's work for, or leaving it unspread.
pub fn nearly_fits(job: Snapshot, length: Int) -> Bool { length - job.time_left() < 1m.ms() }

// The order that a job has to fall back on, if it's to finish no later once a question has been
// asked or answered. It's none if the job needs none.
pub fn fallback_for(job: Snapshot, plans: Plans) -> Order? {
  best = plans.quickest_with_fallback(job.time_left())
  if fits(job, best.bookings) { return unless_entered_will_do(job, plans, best) }

  // The forecast is always tried for the finish, but answer times need an order that fits too.
  forecast = planning.forecast(job)
  unless_entered_will_do(job, plans, best.or_quicker(Timed(forecast, job.time_left())))
}

fn unless_entered_will_do(job: Snapshot, plans: Plans, best: Timed) -> Order? {
  will_do = job.fixed_order is none and Timed(plans.in_order, job.time_left()).time <= best.time
  if will_do { none } else { order_of(best.bookings) }
}

// Has the checkpoints follow the order entered if that fits with any blocked passages last, since
// nobody is shown another. Otherwise they take the fallback, if that's the quickest.
pub fn prefer_entered(edit job: Snapshot) {
  (plans, time_left) = (Plans(job), job.time_left())
  is_as_entered = job.fixed_order is none and not has_skipped_ahead(job)
  if is_as_entered and fits(job, plans.blocked_last) { return }

  var entered = Snapshot { ..job, fixed_order: none }
  settle_reviews(edit entered)
  if fits(job, planning.blocked_last(entered)) {
    fallback = order_of(plans.quickest_with_fallback(time_left).bookings)
    job = Snapshot { ..entered, fallback }
    return
  }

  in_fallback = plans.fallback else return
  forecast = planning.forecast(job)
  others = plans.quickest_followed(time_left).or_quicker(Timed(forecast, time_left))
  if Timed(in_fallback, time_left).time < others.time {
    swap(edit job.fixed_order, edit job.fallback)
    settle_reviews(edit job)
  }
}

// Works the order out again from the work that's left, as a replan does.
pub fn reorder_afresh(edit job: Snapshot) {
  settle_reviews(edit job)
  unfix_unless_quicker(edit job)
  if job.has_other_order() { prefer_entered(edit job) }
}

// Drops the fixed order, unless it's quicker than the one entered.
fn unfix_unless_quicker(edit job: Snapshot) {
  if job.fixed_order is none { return }
  as_entered = schedule.time_needed(planning.forecast(job), job.time_left())
  if as_entered <= schedule.time_needed(planning.if_settled_now(job), job.time_left()) {
    if job.fallback is none { job.fallback = job.fixed_order }  // The change may yet be undone.
    job.fixed_order = none
  }
}

// Changes the order only if the checkpoints would miss the deadline, and wouldn't in another.
// Returns the job's plans.
pub fn reorder_if_late(edit job: Snapshot) -> Plans {
  // Head starts can't move a passage that has a place, and without them its targets might not fit.
  if job.fixed_order is not none { settle_reviews(edit job) }

  // The checkpoints ask for the lesser of these two.
  plans = Plans(job)
  asked = min(schedule.length(plans.blocked_last), schedule.length(plans.as_settled))
  if nearly_fits(job, asked) { return plans }

  if nearly_fits(job, schedule.length(plans.in_order)) {
    job.fixed_order = order_of(plans.in_order)
  } else if nearly_fits(job, schedule.length(planning.forecast(job))) {
    job.fixed_order = none
  } else {
    return plans
  }

  settle_reviews(edit job)
  Plans(job)
}

// In a job with days, when a passage becomes ready depends on the date, so the reviews are always
// settled again. If that would finish later, it fixes the best order that it had. Returns the job's
// plans.
pub fn reorder_around_days(edit job: Snapshot) -> Plans {
  (old_plans, time_left) = (Plans(job), job.time_left())
  best = old_plans.quickest_followed(time_left)
  settle_reviews(edit job)
  unfix_unless_quicker(edit job)
  plans = Plans(job)
  if plans.quickest_followed(time_left).time <= best.time { return plans }

  job.fixed_order = order_of(best.bookings)
  Plans(job)
}

// Whether a translator has worked beyond an unfinished passage since the order was settled. Those
// words would count in place of the ones that their reviewer needs first.
fn has_skipped_ahead(job: Snapshot) -> Bool {
  var unfinished = Set<Text>()
  for work in job.works {
    text = work.passage
    head_start = job.head_starts.get((work.id, text.revision)) else 0
    if text.work_translated() > head_start and unfinished.has(text.translator) { return true }
    if text.work_left(:translation) > 0 { unfinished.add(text.translator) }
  }

  false
}

// Whether this is sure to be work that every schedule of the job would have its person do next.
pub fn is_in_turn(job: Snapshot, work: Work, stage: Stage) -> Bool {
  if job.has_other_order() or not job.open_questions.is_empty() { return false }
  if stage is :review { return true }  // A reviewer's tasks have no gaps between them.

  next = job.works.first_where(each => each.ready_for(work.passage.translator, stage) > 0)
  next?.id == work.id and not has_skipped_ahead(job)
}

// Which order of passages a job's schedule keeps. Only a few are tried.
import ./passage { Stage, Work }
import ./planning { Plans }
import ./schedule { Booking }
import ./snapshot { Snapshot }

// Each passage's place in an order that a change by the client has fixed. It's empty if none has,
// and passages that have been added since come last.
pub type Places = Map<Text, Int>

// The order that a job has to fall back on, if it's to finish no later once a question has been
// asked or answered. It's empty if the job needs none.
pub fn shortest(job: Snapshot, plans: Plans) -> Places {
  var best = soonest_of_all(job, plans)

  // The forecast is always tried for the finish, but answer times need an order that fits too.
  if schedule.length(best) > job.time_left() { best = sooner(job, best, planning.forecast(job)) }
  is_usual = job.places.is_empty() and time_needed(job, plans.in_order) <= time_needed(job, best)
  if is_usual { Places() } else { places_in(best) }
}

// Chooses the order that the checkpoints follow. Nobody is shown it, so it's the order entered if
// that fits with any blocked passages last. Otherwise it's the fallback, if that's the shortest.
pub fn choose(edit job: Snapshot) {
  plans = Plans(job)
  is_as_entered = job.places.is_empty() and not has_skipped_ahead(job)
  if is_as_entered and schedule.length(plans.blocked_last) <= job.time_left() { return }

  var entered = Snapshot { ..job, places: Places() }
  take_head_starts(edit entered)
  if schedule.length(planning.blocked_last(entered)) <= job.time_left() {
    job = Snapshot { ..entered, fallback: places_in(soonest_of_all(job, plans)) }
    return
  }

  fallback = plans.fallback else return
  others = sooner(job, soonest(job, plans), planning.forecast(job))
  if time_needed(job, fallback) < time_needed(job, others) {
    swap(edit job.places, edit job.fallback)
    take_head_starts(edit job)
  }
}

// Whether a translator has worked beyond an unfinished passage since the order was settled. Those
// words would count in place of the ones that their reviewer needs first.
fn has_skipped_ahead(job: Snapshot) -> Bool {
  var unfinished = Set<Text>()
  for work in job.works {
    text = work.passage
    head_start = job.head_starts.get((work.id, text.revision)) else 0
    if text.work_translated() > head_start and unfinished.has(text.translator) { return true }
    if text.work_left(:translation) > 0 { unfinished.add(text.translator) }
  }

  false
}

// Whether this is sure to be work that every schedule of the job would have its person do next.
pub fn is_in_turn(job: Snapshot, work: Work, stage: Stage) -> Bool {
  if job.has_other_order() or not job.open_questions.is_empty() { return false }
  if stage is :review { return true }  // A reviewer's tasks have no gaps between them.

  next = job.works.first_where(each => each.ready_for(work.passage.translator, stage) > 0)
  next?.id == work.id and not has_skipped_ahead(job)
}

fn time_needed(job: Snapshot, bookings: [Booking]) -> Int {
  schedule.time_needed(bookings, job.time_left())
}

fn take_head_starts(edit job: Snapshot) {
  job.head_starts = head_starts(job.works)
  job.settled_at = job.now
}

fn places_in(bookings: [Booking]) -> Places {
  var places = Places()
  for place, booking in bookings.reversed() { places[booking.passage] = place }
  places
}

// Whether a schedule of this length meets the deadline. A miss of under a minute isn't worth
// reordering everyone's work for.
pub fn fits(job: Snapshot, length: Int) -> Bool { length - job.time_left() < 1m.ms() }

// Plans the job so that its checkpoints fit the deadline if any of the orders does.
pub fn plan_to_fit(edit job: Snapshot) -> Plans {
  // Head starts can't move a passage that has a place, and without them its targets might not fit.
  if not job.places.is_empty() { take_head_starts(edit job) }

  // The checkpoints ask for the lesser of these two.
  plans = Plans(job)
  if fits(job, min(schedule.length(plans.blocked_last), schedule.length(plans.as_settled))) {
    return plans
  }

  if fits(job, schedule.length(plans.in_order)) {
    job.places = places_in(plans.in_order)
  } else if fits(job, schedule.length(planning.forecast(job))) {
    job.places.clear()
  } else {
    return plans
  }

  take_head_starts(edit job)
  Plans(job)
}

// The same for a job with days. When its passages become ready depends on the date, so its order is
// settled afresh. If that would finish later, it keeps the best order that it had.
pub fn plan_around_days(edit job: Snapshot) -> Plans {
  best = soonest(job, Plans(job))
  settle_afresh(edit job)
  settled = Plans(job)
  needed = min(time_needed(job, settled.in_order), time_needed(job, settled.blocked_last))
  if needed <= time_needed(job, best) { return settled }

  job.places = places_in(best)
  Plans(job)
}

fn sooner(job: Snapshot, take a: List<Booking>, take b: List<Booking>) -> List<Booking> {
  if time_needed(job, a) <= time_needed(job, b) { a } else { b }
}

fn soonest(job: Snapshot, take plans: Plans) -> List<Booking> {
  sooner(job, plans.in_order, plans.blocked_last)
}

fn soonest_of_all(job: Snapshot, plans: Plans) -> List<Booking> {
  settled = soonest(job, plans)
  if plans.fallback is some(fallback) { sooner(job, settled, fallback) } else { settled }
}

// Settles the order from the work that's left.
pub fn settle(edit job: Snapshot) {
  settle_afresh(edit job)
  if job.has_other_order() { choose(edit job) }
}

// An order that was kept is still followed only if it's shorter.
fn settle_afresh(edit job: Snapshot) {
  take_head_starts(edit job)
  if job.places.is_empty() { return }
  if time_needed(job, planning.forecast(job)) <= time_needed(job, planning.if_settled_now(job)) {
    if job.fallback.is_empty() { job.fallback = job.places }  // The change may yet be undone.
    job.places.clear()
  }
}

// The weighted words that had been translated when the order of reviews was last settled, by
// passage and revision. If the order went by today's progress, whoever worked ahead would move to
// the front of the queue, and so take over an idle colleague's lag.
pub type HeadStarts = Map<(Text, Int), Int>

pub fn head_starts(works: [Work]) -> HeadStarts {
  Map.of(works.filter(work => work.passage.translated > 0), work => {
    ((work.id, work.passage.revision), Int(work.passage.work_translated()))
  })
}

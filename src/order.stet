// Which order of passages a job's schedule keeps. Only a few are tried.
import ./pace { Plans }
import ./schedule { Booking }
import ./snapshot { Snapshot }

// Each passage's place in an order that a change by the client has fixed. It's empty if none has,
// and passages that have been added since come last.
pub type Places = Map<Text, Int>

// The order that a job has to keep if it's to finish no later once a question has been answered.
pub fn kept_for_answer(job: Snapshot, plans: Plans) -> Places {
  length = schedule.length(plans.blocked_last)
  if length < schedule.length(plans.in_order) and length < schedule.length(pace.forecast(job)) {
    return places_in(plans.blocked_last)
  }

  if job.places.is_empty() { Places() } else { places_in(plans.in_order) }
}

fn places_in(bookings: [Booking]) -> Places {
  var places = Places()
  for place, booking in bookings.reversed() { places[booking.passage] = place }
  places
}

// Whether a schedule of this length meets the deadline. A miss of under a minute isn't worth
// reordering everyone's work for.
pub fn fits(job: Snapshot, length: Int) -> Bool { length - job.time_left() < 1m.ms() }

// Plans the job so that its checkpoints fit the deadline if any of the orders does.
pub fn plan_to_fit(edit job: Snapshot) -> Plans {
  // Head starts can't move a passage that has a place, and without them its targets might not fit.
  if not job.places.is_empty() { job.head_starts = pace.head_starts(job.works) }

  // The checkpoints ask for the lesser of these two.
  plans = Plans(job)
  if fits(job, min(schedule.length(plans.blocked_last), schedule.length(plans.as_settled))) {
    return plans
  }

  if fits(job, schedule.length(plans.in_order)) {
    job.places = places_in(plans.in_order)
  } else if fits(job, schedule.length(pace.forecast(job))) {
    job.places.clear()
  } else {
    return plans
  }

  job.head_starts = pace.head_starts(job.works)
  Plans(job)
}

// Settles the order from the work that's left. One that was kept stays only if it's shorter.
pub fn settle(edit job: Snapshot) {
  job.head_starts = pace.head_starts(job.works)
  if job.places.is_empty() { return }
  if schedule.length(pace.forecast(job)) <= pace.time_needed(job) { job.places.clear() }
}

// Which order of passages a job's schedule keeps. Only a few are tried.
import ./pace { Plans }
import ./schedule { Booking }
import ./snapshot { Snapshot }

// Each passage's place in an order that was kept from before an answer. It's empty if none was, and
// passages that have been added since come last.
pub type Places = Map<Text, Int>

// The order that a job has to keep if it's to finish no later once a question has been answered.
pub fn kept_for_answer(job: Snapshot, plans: Plans) -> Places {
  length = schedule.length(plans.blocked_last)
  if length < schedule.length(plans.in_order) and length < schedule.length(pace.forecast(job)) {
    return places_in(plans.blocked_last)
  }

  if job.places.is_empty() { Places() } else { places_in(plans.in_order) }
}

fn places_in(bookings: [Booking]) -> Places {
  var places = Places()
  for place, booking in bookings.reversed() { places[booking.passage] = place }
  places
}

// Plans the job. If it only fits in the forecast's order, that becomes the settled one, since
// checkpoints go by the settled order.
pub fn plan_to_fit(edit job: Snapshot) -> Plans {
  // Head starts can't move a passage that has a place, and without them its targets might not fit.
  if not job.places.is_empty() { job.head_starts = pace.head_starts(job.works) }

  plans = Plans(job)

  // It's not worth moving everyone's work.
  nearly_fits = plans.length() - job.time_left() < 1m.ms()
  if nearly_fits or schedule.length(pace.forecast(job)) > job.time_left() { return plans }

  job.places.clear()
  job.head_starts = pace.head_starts(job.works)
  Plans(job)
}

// Settles the order from the work that's left. One that was kept stays only if it's shorter.
pub fn settle(edit job: Snapshot) {
  job.head_starts = pace.head_starts(job.works)
  if schedule.length(pace.forecast(job)) <= pace.time_needed(job) { job.places.clear() }
}

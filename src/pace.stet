// Turns the schedule of a job's remaining work into what each person owes by a given time.
import ./calendar { WorkTime }
import ./extension
import ./order { Places }
import ./passage { Stage, Work }
import ./roster { Roster }
import ./schedule { Booking, Item, Lead, Slot, Task }
import ./snapshot { Snapshot }

// The working time that the job needed at everyone's `daily_words`, and the time that it had.
// Targets stretch the schedule by that ratio, so that spare time is spread over the job and not all
// spent first. It's saved, since a ratio that was worked out afresh each day would excuse any lag.
pub data Tempo { set_at: Moment, needed: Int, available: Int }

pub fn Tempo.new(job: Snapshot) -> Tempo {
  needed = schedule.length(if_settled_now(Snapshot { ..job, rosters: Map() }))
  Tempo { set_at: job.now, needed, available: job.time_left() }
}

// The job's schedule, if its order were settled now.
pub fn if_settled_now(job: Snapshot) -> List<Booking> { plan_in(job, job.places) }

fn plan_in(job: Snapshot, places: Places) -> List<Booking> {
  claim gets_done(job, result)

  items =
    job.works.map(work => Item { ..item(job, work), place: places.get(work.id) else places.size })
  schedule.plan(items, job.time_left())
}

// The point in the full-capacity schedule that a team at this tempo has reached.
pub fn Tempo.stretch(self, lead: Lead) -> Lead {
  claim result <= lead              // So a target is never later than the schedule.
  claim if lead > 0 { result > 0 }  // And the schedule's end isn't due before the deadline.

  if lead <= 0 or not @has_spare_time() { return lead }
  lead.mul_div(@needed, @available, :ceiling) else panic("a share of a lead fits")
}

fn Tempo.has_spare_time(self) -> Bool { 0 < @needed < @available }

// The same for someone who may have days. The ratio is then a share of the capacity that they have
// left, so their place in the schedule stands still while they're off.
fn Tempo.stretch_for(self, days: Frozen<Roster>?, lead: Lead) -> Lead {
  claim result <= lead

  own = days else return @stretch(lead)
  if lead <= 0 or not @has_spare_time() { return lead }
  spare = own.effort_between(lead, 0) * (@available - @needed) / @available
  min(own.earliest_end(lead, spare), lead)
}

// The weighted words that had been translated when the order of reviews was last settled, by
// passage and revision. If the order went by today's progress, whoever worked ahead would move to
// the front of the queue, and so take over an idle colleague's lag.
pub type HeadStarts = Map<(Text, Int), Int>

pub fn head_starts(works: [Work]) -> HeadStarts {
  Map.of(works.filter(work => work.passage.translated > 0), work => {
    ((work.id, work.passage.revision), Int(work.passage.work_translated()))
  })
}

// Schedules of the work that's left, in the settled order.
pub data Plans {
  in_order: List<Booking>,  // As if every question were answered now.
  blocked_last: List<Booking>,
  as_settled: List<Booking>,  // Like `in_order`, but as if nothing had been translated since.
  fallback: List<Booking>?,   // In the job's fallback order instead, if it has one.
}

pub fn Plans.new(job: Snapshot) -> Plans {
  claim gets_done(job, result.in_order)
  claim gets_done(job, result.blocked_last)
  claim if result.fallback is some(bookings) { gets_done(job, bookings) }

  Plans {
    in_order: settled_plan(job, job.works.map(work => settled_item(job, work, goes_last: false))),
    blocked_last: blocked_last(job),
    as_settled: settled_plan(job, job.works.map(work => {
      Item { ..settled_item(job, work, goes_last: false), translation: settled_task(job, work) }
    })),
    fallback: if job.fallback.is_empty() { none } else { plan_in(job, job.fallback) },
  }
}

pub fn blocked_last(job: Snapshot) -> List<Booking> {
  claim gets_done(job, result)

  settled_plan(job, job.works.map(work => settled_item(job, work, work.is_held)))
}

fn settled_plan(job: Snapshot, items: [Item]) -> List<Booking> {
  settled_at = if job.tempo is some(tempo) { job.settled_at else tempo.set_at } else { job.now }
  schedule.plan(items, job.clock.close_of(job.deadline) - job.clock.time_at(settled_at))
}

// The working time that the shorter schedule in the settled order needs.
pub fn Plans.length(self) -> Int {
  min(schedule.length(@in_order), schedule.length(@blocked_last))
}

// The schedule that answer times come from. Blocked passages wait until all other work is done,
// unless that order would itself make the job late, or later. The fallback is a last resort.
fn Plans.for_answers(self, time_left: Int) -> List<Booking> {
  can_wait = schedule.length(@blocked_last) <= max(time_left, schedule.length(@in_order))
  settled = if can_wait { @blocked_last } else { @in_order }
  fallback = @fallback else return settled
  can_stay = schedule.length(settled) <= max(time_left, schedule.length(fallback))
  if can_stay { settled } else { fallback }
}

// The latest time at which work on each unfinished passage can resume.
pub fn Plans.latest_starts(self, job: Snapshot) -> Map<Text, WorkTime> {
  deadline = job.clock.close_of(job.deadline)
  Map.of(
    @for_answers(job.time_left()).filter(it => it.review.task.words > 0),
    it => (it.passage, deadline - it.translation.start),
  )
}

// The work that's left, translated in the order entered, and reviewed in the order that passages
// would become ready from now.
pub fn forecast(job: Snapshot) -> List<Booking> {
  claim gets_done(job, result)

  schedule.plan(job.works.map(work => item(job, work)), job.time_left())
}

// The bookings can all be kept, and there's one for each passage, with all of its remaining work.
pub spec fn gets_done(job: Snapshot, bookings: [Booking]) -> Bool {
  schedule.is_workable(bookings)
    and schedule.is_within_total(bookings)
    and bookings.size == job.works.size
    and job.works.all(work => bookings.any(booking => is_booking_for(job, work, booking)))
    and bookings.all(booking => job.works.any(work => is_booking_for(job, work, booking)))
}

spec fn is_booking_for(job: Snapshot, work: Work, booking: Booking) -> Bool {
  booking.passage == work.id
    and is_task_for(job, work, :translation, booking.translation.task)
    and is_task_for(job, work, :review, booking.review.task)
}

// The task is for the passage's own person, and has their roster if there is one. Its length is the
// time at their `daily_words`, to the millisecond.
spec fn is_task_for(job: Snapshot, work: Work, stage: Stage, booked: Task) -> Bool {
  booked.person == work.passage.person(stage)
    and identical(booked.roster, job.rosters.get(booked.person))
    and booked.words == work.passage.work_left(stage)
    and if booked.words == 0 {
      booked.length == 0
    } else {
      booked.length > 0
        and job.seats.get(booked.person)?.daily_words is some(capacity)
        and (booked.length + 1) * capacity > booked.words * job.clock.day_length
        and (booked.length == 1 or booked.length * capacity <= booked.words * job.clock.day_length)
    }
}

pub proof fn no_time_is_needed_once_done(job: Snapshot, bookings: [Booking]) {
  require gets_done(job, bookings)
  claim (schedule.length(bookings) == 0) == job.works.all(work => not extension.is_unfinished(work))

  if job.works.all(work => not extension.is_unfinished(work)) {
    prove every booking in bookings { booking.translation.span() + booking.review.span() == 0 }
  }
}

fn item(job: Snapshot, work: Work) -> Item {
  claim result.passage == work.id
  claim is_task_for(job, work, :translation, result.translation)
  claim is_task_for(job, work, :review, result.review)

  (translation, review) = (task(job, work, :translation), task(job, work, :review))
  Item {
    passage: work.id,
    translation,
    review,
    queued_words: translation.words,
    queued_length: translation.length,
  }
}

fn settled_item(job: Snapshot, work: Work, goes_last: Bool) -> Item {
  Task { words: queued_words, length: queued_length, .. } = settled_task(job, work)
  Item { ..item(job, work), queued_words, queued_length, place: job.place_of(work.id), goes_last }
}

// The translation that a passage still needed when the order was settled. Until the job starts,
// that's now.
fn settled_task(job: Snapshot, work: Work) -> Task {
  left = task(job, work, :translation)
  if job.tempo is none { return left }

  daily_words = job.seats.get(left.person)?.daily_words else return left  // They've left the job.
  head_start = job.head_starts.get((work.id, work.passage.revision)) else 0

  // More is left than there was if a report has since been corrected downward.
  words = max(work.passage.source.weighted_words() - head_start, left.words)
  Task { ..Task(left.person, words, daily_words, job.clock.day_length), roster: left.roster }
}

fn task(job: Snapshot, work: Work, stage: Stage) -> Task {
  claim is_task_for(job, work, stage, result)

  (person, words) = (work.passage.person(stage), work.passage.work_left(stage))
  roster = job.rosters.get(person)
  if words == 0 { return Task { person, words, length: 0, roster } }  // They may have left the job.

  daily_words =
    job.seats.get(person)?.daily_words else panic("unfinished work has someone to do it")
  Task { ..Task(person, words, daily_words, job.clock.day_length), roster }
}

// One translator's or reviewer's part of a job, in weighted words.
pub type Load {
  pub readonly member: Text,
  pub readonly name: Text,
  pub readonly stage: Stage,
  pub readonly done: Int,
  pub readonly ready: Int,
  pub readonly has_blocked: Bool,
  pub readonly left: Int,
  skipped: Int,  // The blocked words that no others are owed in place of.
  slots: List<Slot>,
  settled_slots: List<Slot>,
  unblocked_slots: List<Slot>,
  promised_slots: List<Slot>,  // The unblocked work that the answer times count on.
  deadline: WorkTime,
  roster: Frozen<Roster>?,
  is_any_order: Bool,  // Whether the words that they owe don't depend on which passages they take.
}

pub fn loads(job: Snapshot, plans: Plans) -> List<Load> {
  claim every each in result { each.done == words_done(job.works, each.member, each.stage) }

  loads_where(job, plans, _ => true)
}

// The same for just some members, since each load takes a pass through the whole job.
pub fn loads_where(job: Snapshot, plans: Plans, is_wanted: pure fn(Str) -> Bool) -> List<Load> {
  claim every each in result { each.done == words_done(job.works, each.member, each.stage) }

  // All of today counts, since its progress may not have been reported yet.
  time_left = job.clock.close_of(job.deadline) - job.last_close()
  var promised = plans.for_answers(time_left)
  if schedule.length(promised) > time_left { promised.clear() }  // It can't be kept.

  job.seats.filter_map((member, seat) => {
    if not is_wanted(member) { return none }
    stage = try Stage.all.first_where(each => each.role == seat.role)
    load(job, plans, promised, member, seat.name, stage)
  })
}

fn load(
  job: Snapshot,
  plans: Plans,
  promised: [Booking],
  member: Str,
  name: Str,
  stage: Stage,
) -> Load {
  claim result.done == words_done(job.works, result.member, result.stage)

  theirs = job.works.filter(work => work.passage.person(stage) == member)
  unblocked = Set.of(theirs.filter(work => not work.is_held).map(work => work.id))
  left = theirs.sum(work => work.passage.work_left(stage))
  Load {
    member,
    name,
    stage,
    done: passage.weighted_words(theirs) - left,
    ready: passage.ready_words(theirs, member, stage),
    has_blocked: theirs.any(work => work.is_held and work.passage.work_left(stage) > 0),
    left,
    skipped: if job.allowances.get(member)?.skips_blocked == true {
      theirs.filter(work => work.is_held).sum(work => work.passage.work_left(stage))
    } else {
      0
    },
    slots: slots_of(plans.in_order, member, stage),
    settled_slots: slots_of(plans.as_settled, member, stage),
    unblocked_slots: slots_in(plans.blocked_last, member, stage, unblocked),
    promised_slots: slots_in(promised, member, stage, unblocked),
    deadline: job.clock.close_of(job.deadline),
    roster: job.rosters.get(member),

    // Nobody is shown an order that was kept, so they can't be expected to follow it.
    is_any_order: not job.places.is_empty() and not job.works.any(work => work.is_held),
  }
}

fn slots_of(bookings: [Booking], member: Str, stage: Stage) -> List<Slot> {
  bookings.filter(it => it.slot(stage).task.person == member).map(it => it.slot(stage))
}

// Comparing the person first is much faster than looking every passage up.
fn slots_in(bookings: [Booking], member: Str, stage: Stage, passages: Set<Text>) -> List<Slot> {
  bookings
    .filter(it => it.slot(stage).task.person == member and passages.has(it.passage))
    .map(it => it.slot(stage))
}

// The weighted words that have been done, in the passages that are now this person's.
pub spec fn words_done(works: [Work], member: Str, stage: Stage) -> Int {
  theirs = works.filter(work => work.passage.person(stage) == member)
  theirs.sum(work => work.passage.source.weighted_words() - work.passage.work_left(stage))
}

// Whether any of this time is on a day that they work.
pub fn Load.can_work(self, from: WorkTime, to: WorkTime) -> Bool {
  days = @roster else return from < to
  days.effort_between(@deadline - from, @deadline - to) > 0
}

// The further words that are needed by this time, if the deadline is to hold at full capacity.
pub fn Load.minimum_by(self, time: WorkTime) -> Int {
  claim result >= 0

  lead = @deadline - time
  max(@owed(lead), words_due(@promised_slots, lead))
}

// The further words that are needed by this time to keep up the tempo.
pub fn Load.target_by(self, time: WorkTime, tempo: Tempo) -> Int {
  claim result >= @minimum_by(time)

  max(@owed_by(time, tempo), @minimum_by(time))
}

pub fn Load.owed_by(self, time: WorkTime, tempo: Tempo) -> Int {
  claim result >= 0

  @owed(tempo.stretch_for(@roster, @deadline - time))
}

// Other words are owed in place of blocked ones, but only until the person has done as many, in any
// of their passages, as they would have with nothing blocked.
fn Load.owed(self, lead: Lead) -> Int {
  can_wait = @settled_slots.sum(slot => slot.task.words - slot.words_due(lead))
  owed = max(@left - @skipped - can_wait, 0)
  if @is_any_order { owed } else { min(words_due(@unblocked_slots, lead), owed) }
}

// How far this person is below their target and their minimum for a time that has passed. A
// question never puts them further behind.
pub fn Load.shortfalls_at(self, time: WorkTime, tempo: Tempo) -> (Int, Int) {
  claim 0 <= result.1 <= result.0

  lead = @deadline - time

  // Without the skipped words, a colleague's progress could raise a minimum during the day.
  asked = if @skipped > 0 { @owed_by(time, tempo) } else { @target_by(time, tempo) }
  below_target = min(asked, @due_in_order(time, tempo))
  below_minimum = min(@minimum_by(time), words_due(@slots, lead))
  (below_target, min(below_minimum, below_target))
}

// The further words that this tempo would need by this time, if nothing were blocked.
pub fn Load.due_in_order(self, time: WorkTime, tempo: Tempo) -> Int {
  claim result >= 0

  words_due(@slots, tempo.stretch_for(@roster, @deadline - time))
}

// When this tempo asks for the last word of each of this person's unblocked tasks, which are given
// last first. One that's overdue is asked for as soon as they next work.
pub fn Load.times_due(self, unblocked: [Slot], tempo: Tempo, job: Snapshot) -> List<Lead> {
  (days, now) = (job.roster_of(@member), job.time_left())
  room = days.effort_between(now, 0)

  // As in `owed`, it's not until the settled schedule lets only the words after it wait.
  var times = List<Lead>(), at = 0, later = @left - unblocked.sum(slot => slot.task.words)
  for slot in unblocked {
    while @settled_slots[at].task.words <= later {
      later -= @settled_slots[at].task.words
      at += 1
    }

    settled = days.effort_between(@settled_slots[at].end, 0) + i128(later) * days.day_length
    var after = min(days.effort_between(slot.end, 0), settled)
    if tempo.has_spare_time() { after = after * tempo.available / tempo.needed }
    times.push(
      if after < room { days.earliest_end(now, room - after) } else { days.latest_start(0, room) }
    )
    later += slot.task.words
  }

  times
}

// This tempo as of now, put back as far as it must be, or can be, for only this many words to be
// due by `time`.
pub fn Load.tempo_that_asks(
  self,
  words: Int,
  time: WorkTime,
  tempo: Tempo,
  job: Snapshot,
) -> Tempo {
  if @owed_by(time, tempo) <= words { return Tempo { ..tempo, set_at: job.now } }

  fitted = tempo.as_of(job)
  needed = first_lead(fitted.needed, fitted.available, lead => {
    @owed_by(time, Tempo { ..fitted, needed: lead }) <= words
  })

  Tempo { ..fitted, needed }
}

// This tempo as of now, brought forward if that's needed for this many words to stay due.
pub fn Load.tempo_that_keeps(self, words: Int, tempo: Tempo, job: Snapshot) -> Tempo {
  (now, fitted) = (job.time_now(), tempo.as_of(job))
  if fitted.needed <= 0 or @owed_by(now, tempo) >= words {
    return Tempo { ..tempo, set_at: job.now }
  }

  too_late = first_lead(2, fitted.needed, lead => {
    @owed_by(now, Tempo { ..fitted, needed: lead }) < words
  })

  Tempo { ..fitted, needed: too_late - 1 }
}

// The job's own tempo, unless the work that's left can be spread more thinly, as long days or a
// later deadline may allow, with no more than each member's `lag` due now.
pub fn thinnest(job: Snapshot, loads: [Load], usual: Tempo, lag: fn(Str) -> Int) -> Tempo {
  (now, fitted) = (job.time_now(), usual.as_of(job))
  if fitted.needed <= 0 or loads.all(each => each.left == 0) { return fitted }

  needed = first_lead(1, fitted.needed, lead => {
    loads.all(each => each.due_in_order(now, Tempo { ..fitted, needed: lead }) <= lag(each.member))
  })

  Tempo { ..fitted, needed }
}

// The one of these that spreads the work more thinly.
pub fn roomier(job: Snapshot, a: Tempo, b: Tempo) -> Tempo {
  if a.stretch(job.time_left()) <= b.stretch(job.time_left()) { a } else { b }
}

// The same ratio, stated in the time that's left.
fn Tempo.as_of(self, job: Snapshot) -> Tempo {
  Tempo { set_at: job.now, needed: @stretch(job.time_left()), available: job.time_left() }
}

// The smallest lead from `from` that passes a test which larger ones pass too, or else `to`.
fn first_lead(from: Lead, to: Lead, passes: fn(Lead) -> Bool) -> Lead {
  var low = from, high = to
  while low < high {
    middle = low + (high - low) / 2
    if passes(middle) { high = middle } else { low = middle + 1 }
  }

  low
}

fn words_due(slots: [Slot], lead: Lead) -> Int {
  claim result >= 0

  slots.sum(slot => slot.words_due(lead))
}

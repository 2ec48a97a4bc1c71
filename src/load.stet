// Each person's part of a job's schedules, and the words that it needs of them by a given time.
import ./calendar { WorkTime }
import ./owed { Owed }
import ./pace { Tempo }
import ./passage { Stage, Work }
import ./planning { Plans }
import ./roster { Roster }
import ./schedule { Booking, Lead, Slot }
import ./snapshot { Snapshot }

// One translator's or reviewer's part of a job, in weighted words.
pub type Load {
  pub readonly member: Text,
  pub readonly name: Text,
  pub readonly stage: Stage,
  pub readonly done: Int,
  pub readonly ready: Int,
  pub readonly has_blocked: Bool,
  pub readonly left: Int,
  skipped: Int,  // The blocked words that no others are owed in place of.
  slots: List<Slot>,
  settled_slots: List<Slot>,
  unblocked_slots: List<Slot>,
  promised_slots: List<Slot>,  // The unblocked work that the answer times count on.
  deadline: WorkTime,
  roster: Frozen<Roster>?,
  is_any_order: Bool,  // Whether the words that they owe don't depend on which passages they take.
}

pub fn of_team(job: Snapshot, plans: Plans) -> List<Load> {
  claim every each in result { each.done == words_done(job.works, each.member, each.stage) }

  of_members(job, plans, _ => true)
}

// The same for just some members, since each load takes a pass through the whole job.
pub fn of_members(job: Snapshot, plans: Plans, is_wanted: pure fn(Str) -> Bool) -> List<Load> {
  claim every each in result { each.done == words_done(job.works, each.member, each.stage) }

  // All of today counts, since its progress may not have been reported yet.
  time_left = job.clock.close_of(job.deadline) - job.last_close()
  var promised = plans.for_answers(time_left)
  if schedule.length(promised) > time_left { promised.clear() }  // It can't be kept.

  job.seats.filter_map((member, seat) => {
    if not is_wanted(member) { return none }
    stage = try Stage.all.first_where(each => each.role == seat.role)
    of_member(job, plans, promised, member, seat.name, stage)
  })
}

fn of_member(
  job: Snapshot,
  plans: Plans,
  promised: [Booking],
  member: Str,
  name: Str,
  stage: Stage,
) -> Load {
  claim result.done == words_done(job.works, result.member, result.stage)

  theirs = job.works.filter(work => work.passage.person(stage) == member)
  unblocked = Set.of(theirs.filter(work => not work.is_held).map(work => work.id))
  left = theirs.sum(work => work.passage.work_left(stage))
  Load {
    member,
    name,
    stage,
    done: passage.weighted_words(theirs) - left,
    ready: passage.ready_words(theirs, member, stage),
    has_blocked: theirs.any(work => work.is_held and work.passage.work_left(stage) > 0),
    left,
    skipped: if job.allowances.get(member)?.skips_blocked == true {
      theirs.filter(work => work.is_held).sum(work => work.passage.work_left(stage))
    } else {
      0
    },
    slots: slots_of(plans.in_order, member, stage),
    settled_slots: slots_of(plans.as_settled, member, stage),
    unblocked_slots: slots_in(plans.blocked_last, member, stage, unblocked),
    promised_slots: slots_in(promised, member, stage, unblocked),
    deadline: job.clock.close_of(job.deadline),
    roster: job.rosters.get(member),

    // Nobody is shown a fixed order, so they can't be expected to follow it.
    is_any_order: job.fixed_order is not none and not job.works.any(work => work.is_held),
  }
}

fn slots_of(bookings: [Booking], member: Str, stage: Stage) -> List<Slot> {
  bookings.filter(it => it.slot(stage).task.person == member).map(it => it.slot(stage))
}

// Comparing the person first is much faster than looking every passage up.
fn slots_in(bookings: [Booking], member: Str, stage: Stage, passages: Set<Text>) -> List<Slot> {
  bookings
    .filter(it => it.slot(stage).task.person == member and passages.has(it.passage))
    .map(it => it.slot(stage))
}

// The weighted words that have been done, in the passages that are now this person's.
pub spec fn words_done(works: [Work], member: Str, stage: Stage) -> Int {
  theirs = works.filter(work => work.passage.person(stage) == member)
  theirs.sum(work => work.passage.source.weighted_words() - work.passage.work_left(stage))
}

// Whether any of this time is on a day that they work.
pub fn Load.can_work(self, from: WorkTime, to: WorkTime) -> Bool {
  days = @roster else return from < to
  days.effort_between(@deadline - from, @deadline - to) > 0
}

// The further words that the schedules need by this time. The minimum is what the deadline and the
// answer times need at full capacity, and the target is never below it.
pub fn Load.due_by(self, time: WorkTime, tempo: Tempo) -> Owed {
  claim result.is_in_order()

  lead = @deadline - time
  minimum = max(@owed(lead), words_due(@promised_slots, lead))
  Owed { target: max(@at_tempo_by(time, tempo), minimum), minimum }
}

// The further words that this tempo alone asks for by this time.
pub fn Load.at_tempo_by(self, time: WorkTime, tempo: Tempo) -> Int {
  claim result >= 0

  @owed(tempo.stretch_for(@roster, @deadline - time))
}

// Other words are owed in place of blocked ones, but only until the person has done as many, in any
// of their passages, as they would have with nothing blocked.
fn Load.owed(self, lead: Lead) -> Int {
  can_wait = @settled_slots.sum(slot => slot.task.words - slot.words_due(lead))
  owed = max(@left - @skipped - can_wait, 0)
  if @is_any_order { owed } else { min(words_due(@unblocked_slots, lead), owed) }
}

// How far this person is below their target and their minimum for a time that has passed. A
// question never puts them further behind.
pub fn Load.shortfall_at(self, time: WorkTime, tempo: Tempo) -> Owed {
  claim result.is_in_order()

  // Without the skipped words, a colleague's progress could raise a minimum during the day.
  due = @due_by(time, tempo)
  asked = if @skipped > 0 { @at_tempo_by(time, tempo) } else { due.target }
  target = min(asked, @due_in_order(time, tempo))
  Owed { target, minimum: min(min(due.minimum, words_due(@slots, @deadline - time)), target) }
}

// The further words that this tempo would need by this time, if nothing were blocked.
pub fn Load.due_in_order(self, time: WorkTime, tempo: Tempo) -> Int {
  claim result >= 0

  words_due(@slots, tempo.stretch_for(@roster, @deadline - time))
}

// When this tempo asks for the last word of each of this person's unblocked tasks, which are given
// last first. One that's overdue is asked for as soon as they next work.
pub fn Load.times_due(self, unblocked: [Slot], tempo: Tempo, job: Snapshot) -> List<Lead> {
  (days, now) = (job.roster_of(@member), job.time_left())
  room = days.effort_between(now, 0)

  // As in `owed`, it's not until the settled schedule lets only the words after it wait.
  var times = List<Lead>(), at = 0, later = @left - unblocked.sum(slot => slot.task.words)
  for slot in unblocked {
    while @settled_slots[at].task.words <= later {
      later -= @settled_slots[at].task.words
      at += 1
    }

    settled = days.effort_between(@settled_slots[at].end, 0) + i128(later) * days.day_length
    var after = min(days.effort_between(slot.end, 0), settled)
    if tempo.has_spare_time() { after = after * tempo.available / tempo.needed }
    times.push(
      if after < room { days.earliest_end(now, room - after) } else { days.latest_start(0, room) }
    )
    later += slot.task.words
  }

  times
}

fn words_due(slots: [Slot], lead: Lead) -> Int {
  claim result >= 0

  slots.sum(slot => slot.words_due(lead))
}

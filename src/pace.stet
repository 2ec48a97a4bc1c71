// Turns the schedule of a job's remaining work into what each person owes by a given time.
import ./calendar { WorkTime }
import ./passage { Stage, Work }
import ./schedule { Booking, Item, Lead, Slot, Task }
import ./snapshot { Snapshot }

// The working time that the job needed at full capacity, and the time that it had. Targets stretch
// the schedule by that ratio, so that spare time is spread over the job and not all spent first.
// It's saved, since a ratio that was worked out afresh each day would excuse any lag.
pub data Tempo { set_at: Moment, needed: Int, available: Int }

pub fn Tempo.new(job: Snapshot) -> Tempo {
  Tempo { set_at: job.now, needed: schedule.length(plan(job)), available: job.time_left() }
}

// The point in the full-capacity schedule that a team at this tempo has reached.
fn Tempo.stretch(self, lead: Lead) -> Lead {
  claim result <= lead  // So a target is never later than the schedule.

  if lead <= 0 or not 0 <= @needed < @available { return lead }
  lead.mul_div(@needed, @available, :ceiling) else panic("a share of a lead fits")
}

pub fn plan(job: Snapshot) -> List<Booking> {
  schedule.plan(job.works.map(work => item(job, work)))
}

fn item(job: Snapshot, work: Work) -> Item {
  Item {
    passage: work.id,
    translation: task(job, work, :translation),
    review: task(job, work, :review),
  }
}

fn task(job: Snapshot, work: Work, stage: Stage) -> Task {
  (person, words) = (work.passage.person(stage), work.passage.work_left(stage))
  if words == 0 { return Task { person, words, length: 0 } }  // They may have left the job since.

  daily_words =
    job.seats.get(person)?.daily_words else panic("unfinished work has someone to do it")
  Task(person, words, daily_words, job.clock.day_length)
}

// One translator's or reviewer's part of a job, in weighted words.
pub type Load {
  pub readonly member: Text,
  pub readonly name: Text,
  pub readonly stage: Stage,
  pub readonly done: Int,
  unblocked: Int,
  slots: List<Slot>,
  deadline: WorkTime,
}

pub fn loads(job: Snapshot, bookings: [Booking]) -> List<Load> {
  job.seats.filter_map((member, seat) => {
    stage = try Stage.all.first_where(each => each.role == seat.role)
    load(job, bookings, member, seat.name, stage)
  })
}

fn load(job: Snapshot, bookings: [Booking], member: Str, name: Str, stage: Stage) -> Load {
  var done = 0, unblocked = 0, slots = List<Slot>()
  for work in job.works {
    if work.passage.person(stage) != member { continue }
    done += work.passage.source.weighted_words() - work.passage.work_left(stage)
    if not work.is_held { unblocked += work.passage.work_left(stage) }
  }

  for booking in bookings {
    slot = booking.slot(stage)
    if slot.task.person == member { slots.push(slot) }
  }

  Load { member, name, stage, done, unblocked, slots, deadline: job.clock.close_of(job.deadline) }
}

// The further words that are needed by this time, if the deadline is to hold at full capacity.
// Blocked passages keep their time in the schedule, and other words are owed in their place.
pub fn Load.minimum_by(self, time: WorkTime) -> Int { @owed(@deadline - time) }

// The further words that are needed by this time to keep up the tempo.
pub fn Load.target_by(self, time: WorkTime, tempo: Tempo) -> Int {
  @owed(tempo.stretch(@deadline - time))
}

fn Load.owed(self, lead: Lead) -> Int { min(@slots.sum(slot => slot.words_due(lead)), @unblocked) }

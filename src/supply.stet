// Keeps a reviewer's targets behind their translators'. Sharing a tempo is enough for that only
// while they work the same days, and no lag has brought the reviewer's forward.
import ./allowance
import ./load { Load }
import ./pace { Tempo }
import ./planning { Plans }
import ./schedule { Lead }
import ./snapshot { Snapshot }

// The words that are left to translate in a passage, and when the last of them is due.
data Arrival { words: Int, lead: Lead }

// Puts back each reviewer's tempo until it asks for no passage before that's due to be translated.
pub fn slow_reviewers(edit job: Snapshot, plans: Plans, loads: [Load], usual: Tempo) {
  if job.time_left() <= 0 { return }

  // If the job only fits with its blocked passages in their turn, other words may come too late to
  // take their place at any tempo.
  is_order_forced =
    schedule.length(plans.in_order) <= job.time_left() < schedule.length(plans.blocked_last)
  awaited = arrivals(job, plans, loads, usual)
  for load in loads {
    needed = least_needed(job, load, awaited.get(load.member) else continue)
    current = allowance.tempo_for(job, load.member, usual)
    skips_blocked = is_order_forced and load.has_blocked and needed == job.time_left()
    if needed <= current.stretch(job.time_left()) and not skips_blocked { continue }

    owed = load.at_tempo_by(job.time_now(), current)
    var own = allowance.of(job, load.member)
    own.keep_due(min(owed, load.ready))
    own.tempo = Tempo { set_at: job.now, needed, available: job.time_left() }
    if skips_blocked { own.skips_blocked = true }
    own.keep_hidden(job, load, usual)
    job.allowances[load.member] = own
  }
}

// The unblocked passages that each reviewer is waiting for.
fn arrivals(job: Snapshot, plans: Plans, loads: [Load], usual: Tempo) -> Map<Text, List<Arrival>> {
  held = Set.of(job.works.filter(work => work.is_held).map(work => work.id))
  var found = Map<Text, List<Arrival>>()
  for load in loads {
    if load.stage is :review { continue }
    theirs = plans.blocked_last.filter(it => {
      task = it.translation.task
      task.person == load.member and task.words > 0 and not held.has(it.passage)
    })

    tempo = allowance.tempo_for(job, load.member, usual)
    for i, lead in load.times_due(theirs.map(it => it.translation), tempo, job) {
      words = theirs[i].translation.task.words
      found.get_or_insert(theirs[i].review.task.person, []).push(Arrival { words, lead })
    }
  }

  found
}

// A tempo leaves a reviewer with its share of their capacity still to do. At each arrival, that has
// to cover all but the words that reached them before it.
fn least_needed(job: Snapshot, load: Load, awaited: [Arrival]) -> Int {
  (days, time_left) = (job.roster_of(load.member), job.time_left())
  var needed = 0, to_come = load.left - load.ready
  for arrival in awaited.sorted_by(it => -it.lead) {
    (effort, room) = (i128(to_come) * days.day_length, days.effort_between(arrival.lead, 0))
    if effort >= room { return time_left }
    needed = max(needed, Int((effort * time_left + room - 1) / room))
    to_come -= arrival.words
  }

  needed
}

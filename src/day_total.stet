// Makes a day's words count in any passage. The schedule goes by which passages are left, so words
// that are done out of its order may not lower what it asks. A report of progress therefore first
// fixes the total that today's checkpoint asks of its person.
import ./calendar { WorkTime }
import ./load { Load }
import ./owed { Account }
import ./pace { Tempo }
import ./planning { Plans }
import ./snapshot { Snapshot }

// The most weighted words in all that someone can owe, at either end of the day that ends at
// `close`.
pub data DayTotal { close: WorkTime, at_opening: Int, at_close: Int? }

// By member id, for the last day on which each reported. A change to the job clears them.
pub type DayTotals = Map<Text, DayTotal>

// Call this before more of this person's words are recorded.
pub fn fix(edit job: Snapshot, member: Str, usual: Tempo) {
  close = job.next_close()
  [theirs] = load.of_members(job, Plans(job), id => id == member)
    else panic("unfinished work has someone to do it")
  account = Account(job, theirs, usual)
  asked = theirs.done + account.asked_by(close).target
  at_close = min(asked, fixed_today(job, member) else asked)

  // These may be yesterday's words, reported after its close.
  overdue = theirs.done + account.asked_by(account.last_reckoning(job)).target
  at_opening = min(overdue, most_by(job, member, job.last_close()) else overdue)
  job.day_totals[member] = DayTotal { close, at_opening, at_close }
}

// When someone takes words back, the deadline may need more of their colleagues today.
pub fn release_colleagues(edit job: Snapshot, member: Str) {
  close = job.next_close()
  for id, edit total in job.day_totals {
    if id != member and total.close == close { total.at_close = none }
  }
}

pub fn fixed_today(job: Snapshot, member: Str) -> Int? {
  total = try job.day_totals.get(member)
  if total.close == job.next_close() { total.at_close } else { none }
}

// The most further words that today's checkpoint can ask of this person.
pub fn left_today(job: Snapshot, load: Load) -> Size? {
  total = try fixed_today(job, load.member)
  max(total - load.done, 0)
}

// The most words in all that this person can owe by this time. Those that the schedule still wants
// count against them no faster than their capacity.
pub fn most_by(job: Snapshot, member: Str, time: WorkTime) -> Int? {
  total = try job.day_totals.get(member)
  opening = total.close - job.clock.day_length
  most = total.at_opening + job.capacity_between(member, opening, time)
  at_close = total.at_close else return most
  min(most, at_close + job.capacity_between(member, total.close, time))
}

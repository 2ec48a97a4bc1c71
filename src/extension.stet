// The extension that a job has earned since it started, in milliseconds of working time.
import time { Date }
import server/store
import ./calendar { WorkClock }
import ./crew { Role, Seat }
import ./passage { Work }

// What was agreed when the job started, and the silence and the discarded work since then.
pub data Baseline {
  started_at: Moment,
  deadline: Date,
  weighted_words: Size,
  daily_words: TeamCapacity,
  silence: Silence,
  // The weighted words that were translated, and then revised or deleted.
  discarded_words: Size = 0,
}

// Whether this has the same terms as an earlier baseline, and at least what it had earned.
pub fn Baseline.keeps(self, earlier: Baseline) -> Bool {
  // A new term won't compile until it's listed here.
  Baseline { started_at, deadline, weighted_words, daily_words, silence, discarded_words } = earlier
  @started_at == started_at
    and @deadline == deadline
    and @weighted_words == weighted_words
    and @daily_words == daily_words
    and @silence.earned >= silence.earned
    and @silence.counted_to >= silence.counted_to
    and @discarded_words >= discarded_words
}

pub type TeamCapacity = Int where it >= 1

// What a team can finish in a day, which the slower stage decides. It's none if a stage has nobody.
pub fn team_capacity(seats: [Seat]) -> TeamCapacity? {
  // It goes by `daily_words` alone, so nobody's days can change it.
  claim if result is some(words) {
    words == min(usual_words(seats, :translator), usual_words(seats, :reviewer))
  }

  TeamCapacity.of(min(capacity_of(seats, :translator), capacity_of(seats, :reviewer)))
}

spec fn usual_words(seats: [Seat], role: Role) -> Int {
  seats.sum(seat => if seat.role == role { Int(seat.daily_words else 0) } else { 0 })
}

fn capacity_of(seats: [Seat], role: Role) -> Int {
  seats
    .filter(seat => seat.role == role)
    .filter_map(seat => seat.daily_words)
    .sum(words => Int(words))
}

// Untranslated text that's taken out offsets text that's added, so adding and removing it earns
// nothing.
pub fn Baseline.added_words(self, weighted_words: Size) -> Size {
  max(weighted_words + @discarded_words - @weighted_words, 0)
}

// The time that the original team needs for the added text, given the job's size now.
pub fn Baseline.time_for_added(self, weighted_words: Size, day_length: Size) -> Int {
  claim if weighted_words + @discarded_words <= @weighted_words {
    result == 0
  } else {
    result * @daily_words
      <= (weighted_words + @discarded_words - @weighted_words) * day_length
      < (result + 1) * @daily_words
  }

  @added_words(weighted_words) * day_length / @daily_words
}

// The working time, up to `counted_to`, in which the job stood still for want of an answer.
pub type Silence { pub readonly earned: Int, pub readonly counted_to: Moment }
pub Silence is Equal, store.Row

pub fn Silence.new(start: Moment) -> Silence { Silence { earned: 0, counted_to: start } }

// Counts the time since the last count, through all of which the passages stood as in `works`.
pub fn Silence.count_to(edit self, now: Moment, works: [Work], clock: WorkClock) {
  // Nothing is earned while a word could be worked on, or while no question holds one up.
  claim if works.any(work => is_unfinished(work) and not work.is_held) { @earned == old @earned }
  claim if not works.any(work => is_unfinished(work) and work.is_held) { @earned == old @earned }

  // No time is counted twice or taken back, even if the machine's clock is set back.
  claim @counted_to >= now and @counted_to >= old @counted_to and @earned >= old @earned
  claim if now <= old @counted_to { @earned == old @earned }

  // All of the working time of a stall is earned.
  claim if is_stalled(works) and now > old @counted_to {
    @earned == old @earned + clock.between(old @counted_to, now)
  }

  if now <= @counted_to { return }
  if is_stalled(works) { @earned += clock.between(@counted_to, now) }
  @counted_to = now
}

pub fn is_stalled(works: [Work]) -> Bool {
  claim result
    == (works.any(work => is_unfinished(work))
      and works.all(work => work.is_held or not is_unfinished(work)))

  works.any(work => work.tally().blocked > 0)
    and not works.any(work => work.tally().waiting > 0 or work.tally().translated > 0)
}

pub spec fn is_unfinished(work: Work) -> Bool { work.passage.reviewed < work.passage.source.words }

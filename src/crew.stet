// The people on a job.

pub type Role = manager | translator | reviewer

// The weighted words that someone can do for this job in a working day.
pub type Capacity = Int where 1 <= it <= 1_000_000

// A person has one role on a job at a time.
pub data Seat { name: Text, role: Role, daily_words: Capacity? }
  where (@role is :manager) == (@daily_words is none)

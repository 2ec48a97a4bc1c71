// A whole job at one moment, as the plain values that reports are worked out from.
import time { Date }
import ./calendar { WorkClock }
import ./crew { Seat }
import ./extension { Baseline }
import ./passage { Work }

pub data Snapshot {
  now: Moment,
  clock: WorkClock,
  deadline: Date,
  baseline: Baseline?,
  seats: Map<Text, Seat>,
  works: List<Work>,
}

// Everything that's worked out from the recordings.
import ./copies
import ./intervals { Interval }
import ./performances { Performances }
import ./recording { Recording }
import ./tuning { Tuning }

pub type Findings { pub readonly sung: Performances, pub readonly tuning: Tuning }
  // Every usable interval is in exactly one cluster or is unassigned, and nothing else is.
  claim every interval: Interval {
    tuning.times_listed(@tuning, interval)
      == if intervals.was_sung(interval, @sung.recordings) { 1 } else { 0 }
  }

// Each recording has its own drift, but they all share their habits. `max_spread` is in cents.
pub fn Findings.of(
  take recordings: List<Recording>,
  min_examples: Int,
  max_spread: F64,
) -> Findings {
  // A copy of a performance never adds to a cluster's examples.
  proved require copies.has_no_copy(recordings)

  claim identical(result.sung.recordings, old recordings)
  claim result.tuning.min_examples == min_examples

  sung = Performances.of(recordings)
  found = Tuning.find(intervals.find_all(sung.recordings), min_examples, max_spread)
  Findings { sung, tuning: found }
}

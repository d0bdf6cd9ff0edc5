// Finds drift, by comparing a message's period with an earlier measurement of it.

import ./drafts { Drafts, Incident }
import ./episode { Drift, Finding }
import ./rhythm { PartsPerMillion, Period }
import ./tracker { Tracker }
import ./verdict { Previous }
import ./wire { Wire }

// A measurement only replaces the baseline if its error is smaller by one part in this many.
// Otherwise the baseline would follow a slow drift.
const clear_gain = 16

// The period that drift is measured from. The first that it's shown sets it.
pub type Baseline { pub readonly period: Period? = none }

pub fn Baseline.new() -> Baseline { Baseline {} }

// Adds a drift to `drafts` if the period has changed by more than `limit`, and returns whether it
// has. `previous` is the latest frame.
pub fn Baseline.check(
  edit self,
  known: Tracker,
  previous: Previous,
  limit: PartsPerMillion,
  wire: Wire,
  edit drafts: Drafts,
) -> Bool {
  claim drafts.add_no_blame_to(old drafts)

  // Dropped frames may have stretched the period, so it's neither drift nor a baseline for drift.
  if previous.has_benefit { return false }
  period = known.schedule.period
  earlier = @period else {
    @period = period
    return false
  }

  if not period.differs_from(earlier, limit) {
    if period.error < earlier.error { drafts.refine_drift(period.length) }
    if period.error < earlier.error - earlier.error / clear_gain { @period = period }
    return false
  }

  finding: Finding = :drift(Drift { old_period: earlier.length, new_period: period.length })
  drafts.add(
    Incident { finding, from: known.measured_from(), to: previous.wait.start, frames: 0 },
    wire,
  )

  @period = period
  true
}

// Learns how long each kind of job takes, and places a limited number of status checks where they
// shorten the wait the most.
//
// The package reads no clock and never sleeps. Every time is a Duration since the job's start.

pub module

must only panic explicitly

import ./src/evidence
import ./src/forecast { learned }
import ./src/histogram { Histogram }
import ./src/limits { Micros }
import ./src/plan as planning

pub type Limits = limits.Limits
pub type Impossible = limits.Impossible
pub type Evidence = evidence.Evidence
pub type Status = evidence.Status
pub type BadReport = evidence.BadReport
pub type Memory = histogram.Memory

// What has been learned about each kind of job.
pub type Planner { memory: Memory, histograms: Map<Text, Histogram> }

// Each new job of a kind takes one part in `memory` from the weight of the earlier ones. A short
// memory follows changes quickly, and a long one knows more about rare durations.
pub fn Planner.new(memory: Memory = 100) -> Planner { Planner { memory, histograms: Map() } }

// Returns when to check on the next job of this kind. The last check is at the deadline.
pub fn Planner.plan(self, kind: Str, within: Limits) -> List<Duration> fails Impossible {
  claim fails == not within.are_possible()
  claim if succeeds { within.are_met_by(result) }
  claim if succeeds { planning.widens_after(result, @histogram(kind).experience()) }

  planning.plan(@histogram(kind), within)
}

// Learns from one job, whether or not it was seen done. Record each job once.
pub fn Planner.record(edit self, kind: Str, seen: Evidence) {
  claim if seen.is_empty() {
    identical(self, old self)
  } else {
    @histogram(kind).follows((old self).histogram(kind), seen, old @memory)
  }

  claim every other: Text {
    other == kind or identical(@histograms.get(other), (old @histograms).get(other))
  }

  // A job that was never checked says nothing, so it shouldn't fade those that were.
  if seen.is_empty() { return }
  @histograms.get_or_insert(kind, Histogram()).record(seen, @memory)
}

// Estimates the share of this kind's jobs that are done by this time, from 0 to 1. Returns none if
// no job of this kind has been recorded.
pub fn Planner.share_done_by(self, kind: Str, elapsed: Duration) -> F64? {
  curve = learned(try @histograms.get(kind))
  at = Micros.of(elapsed.micros()) else return 0.0
  1.0 - curve.running_at(at)
}

pub fn Planner.kinds(self) -> List<Text> { @histograms.keys() }

pub fn Planner.forget(edit self, kind: Str) { _ = @histograms.swap_remove(kind) }

fn Planner.histogram(self, kind: Str) -> Histogram { @histograms.get(kind) else Histogram() }

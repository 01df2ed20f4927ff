// What a job's status checks show about its duration.

must not panic

import json { Json }
import ./limits { Micros }

pub type Status = running | done

// A job's duration is more than `running_at`, and at most `done_at` if it has been seen done. A job
// is taken to be running at its start.
pub type Evidence { internal readonly running_at: Micros, internal readonly done_at: Micros? }
  // The evidence is always a span of time, and never just the moment of a check.
  claim if @done_at is some(done_at) { @running_at < done_at }

pub Evidence is Json

pub type BadReport = before_start | done_too_early | running_after_done | too_many_checks

pub BadReport is Shown {
  fn text(self) -> Text {
    match self {
      :before_start => "a check can't come before the job's start"
      :done_too_early => "a job can only be done after its start, and after it was seen running"
      :running_after_done => "a job can only be running before it was seen done"
      :too_many_checks => "a job can't count more than 2^56 checks"
    }
  }
}

pub fn Evidence.new() -> Evidence {
  claim result.running_at == 0 and result.done_at is none

  Evidence { running_at: 0, done_at: none }
}

// Adds a check that was made `elapsed` after the job's start. Checks may be reported in any order.
pub fn Evidence.report(edit self, elapsed: Duration, status: Status) fails BadReport {
  claim fails == not (old self).allows(elapsed, status)
  claim if succeeds { @follows(old self, elapsed, status) } else { self == old self }

  micros = Micros.of(elapsed.micros()) else fail :before_start
  match status {
    :running => {
      if @done_at is some(done_at) and micros >= done_at { fail :running_after_done }
      @running_at = max(@running_at, micros)
    }
    :done => {
      if micros <= @running_at { fail :done_too_early }
      @done_at = min(@done_at else micros, micros)
    }
  }
}

pub spec fn Evidence.allows(self, elapsed: Duration, status: Status) -> Bool {
  at = elapsed.micros()
  match status {
    :running => at >= 0 and not (@done_at is some(done_at) and at >= done_at)
    :done => at > @running_at
  }
}

// Says that this is `before` with one more check. Each status moves only its own end of the span.
pub spec fn Evidence.follows(self, before: Evidence, elapsed: Duration, status: Status) -> Bool {
  at = elapsed.micros()
  match status {
    :running => @running_at == max(before.running_at, at) and @done_at == before.done_at
    :done => @running_at == before.running_at
      and @done_at is some(done_at)
      and done_at == min(before.done_at else at, at)
  }
}

// The latest time at which the job is known to have been running.
pub fn Evidence.last_running(self) -> Duration {
  claim result.micros() == @running_at

  @running_at * 1us
}

// The earliest time at which the job was seen done.
pub fn Evidence.first_done(self) -> Duration? {
  claim result?.micros() == @done_at

  @done_at.map(micros => micros * 1us)
}

// Says that no check after the job's start has been reported.
pub fn Evidence.is_empty(self) -> Bool {
  claim result == (@last_running() == 0s and @first_done() is none)

  @running_at == 0 and @done_at is none
}

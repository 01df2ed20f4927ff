// What a job's status checks show about its duration.

must not panic

import json { Json }
import ./limits { Micros }

pub type Status = running | done

// A time that a server gave, in microseconds. Its clock can be off, so this may be any Duration.
type ServerMicros = Int where -(1 << 60) <= it <= 1 << 60

// A job's duration is more than `running_at`, and at most `done_at` if it has been seen done. A job
// is taken to be running at its start.
pub type Evidence {
  internal readonly running_at: Micros,
  internal readonly done_at: Micros?,

  // The earliest finish time that was given. It's kept even if it can't be trusted, so that the
  // order of the reports doesn't matter.
  internal readonly earliest_finish: ServerMicros? = none,
}
  // The evidence is always a span of time, and never just the moment of a check.
  claim if @done_at is some(done_at) { @running_at < done_at }
  claim @earliest_finish is none or @done_at is not none

pub Evidence is Json

pub type BadReport = before_start | done_too_early | running_after_done | too_many_checks

pub BadReport is Shown {
  fn text(self) -> Text {
    match self {
      :before_start => "a check can't come before the job's start"
      :done_too_early => "a job can only be done after its start, and after it was seen running"
      :running_after_done => "a job can only be running before it was seen done"
      :too_many_checks => "a job can't count more than 2^56 checks"
    }
  }
}

pub fn Evidence.new() -> Evidence {
  claim result.running_at == 0 and result.done_at is none

  Evidence { running_at: 0, done_at: none }
}

// Adds a check that was made `elapsed` after the job's start. Checks may be reported in any order.
// With `:done`, `finished_at` is when the server says that the job finished. With `:running`, it's
// ignored.
pub fn Evidence.report(edit self, elapsed: Duration, status: Status, finished_at: Duration? = none)
    fails BadReport {
  claim fails == not (old self).allows(elapsed, status)
  claim if succeeds { @follows(old self, elapsed, status) } else { self == old self }
  claim if succeeds { @keeps_earliest_finish(old self, status, finished_at) }

  micros = Micros.of(elapsed.micros()) else fail :before_start
  match status {
    :running => {
      if @done_at is some(done_at) and micros >= done_at { fail :running_after_done }
      @running_at = max(@running_at, micros)
    }
    :done => {
      if micros <= @running_at { fail :done_too_early }
      @done_at = min(@done_at else micros, micros)
      if finished_at?.micros() is some(given) {
        @earliest_finish = min(@earliest_finish else given, given)
      }
    }
  }
}

pub spec fn Evidence.allows(self, elapsed: Duration, status: Status) -> Bool {
  at = elapsed.micros()
  match status {
    :running => at >= 0 and not (@done_at is some(done_at) and at >= done_at)
    :done => at > @running_at
  }
}

// Says that this is `before` with one more check. Each status moves only its own end of the span.
pub spec fn Evidence.follows(self, before: Evidence, elapsed: Duration, status: Status) -> Bool {
  at = elapsed.micros()
  match status {
    :running => @running_at == max(before.running_at, at) and @done_at == before.done_at
    :done => @running_at == before.running_at
      and @done_at is some(done_at)
      and done_at == min(before.done_at else at, at)
  }
}

// Says that only a "done" with an earlier finish time replaces the one that `before` had.
pub spec fn Evidence.keeps_earliest_finish(
  self,
  before: Evidence,
  status: Status,
  finished_at: Duration?,
) -> Bool {
  is_earlier = finished_at is some(given)
    and not (before.earliest_finish is some(known) and known <= given.micros())
  if status is :done and is_earlier { return @earliest_finish == finished_at?.micros() }
  @earliest_finish == before.earliest_finish
}

// The latest time at which the job is known to have been running.
pub fn Evidence.last_running(self) -> Duration {
  claim result.micros() == @running_at

  @running_at * 1us
}

// The earliest time at which the job was seen done.
pub fn Evidence.first_done(self) -> Duration? {
  claim result?.micros() == @done_at

  @done_at.map(micros => micros * 1us)
}

// The finish time that would be learned. It's the earliest that was given, or none if that isn't
// after the job was last seen running and before it was first seen done.
pub fn Evidence.finish_time(self) -> Duration? {
  claim if @earliest_finish is some(given)
      and @done_at is some(done_at)
      and @running_at < given < done_at {
    result?.micros() == given
  } else {
    result is none
  }

  // No job is taken to have finished at the moment it was noticed.
  claim result is none or result != @first_done()

  finish = try @earliest_finish

  // A server that gives the moment of the check may only be telling the time. To learn that would
  // be to record the job as having finished when it was noticed.
  if finish <= @running_at or finish >= (try @done_at) { return none }
  finish * 1us
}

// Says that no check after the job's start has been reported.
pub fn Evidence.is_empty(self) -> Bool {
  claim result == (@last_running() == 0s and @first_done() is none)

  @running_at == 0 and @done_at is none
}

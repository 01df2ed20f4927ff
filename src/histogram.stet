// How long the jobs of one kind have taken.

must not panic

import json { Json }
import ./evidence { Evidence }
import ./limits { Micros }

// Weights are whole numbers, so that spreading a job over the bins neither loses nor adds any.
pub const one_job = 1_000_000_000

// Roughly how many recent jobs a histogram reflects. The upper limit keeps every weight exact as a
// float, and in other languages' JSON readers.
pub type Memory = Int where 1 <= it <= 1_000_000

pub type Weight = Int where 0 <= it <= 1_000_000 * one_job

// The last bin can end a little after the longest Duration.
pub type Edge = Int where 0 <= it <= 1 << 61

// Covers the durations that are more than `start` and at most `end`. `abandoned` is the weight of
// the jobs that were last seen running in it, and never seen done.
pub data Bin { start: Edge, end: Edge, finished: Weight = 0, abandoned: Weight = 0 }
  where start < end

pub type Histogram { pub readonly bins: List<Bin> = [] }
  claim every i, bin in @bins {
    bin.start == if i == 0 { 0 } else { @bins[i - 1].end }
  }
  // A wide bin would blur a job over times at which it was known to be running, or done.
  claim every bin in @bins { bin.end - bin.start <= max(1000, bin.start / 64) }

pub Histogram is Json

// Bins are 1 ms wide at first, and then a 64th of their start. About 800 of them cover an hour.
pub fn next_edge(edge: Micros) -> Edge {
  claim result > edge

  edge + max(1000, edge / 64)
}

pub fn Histogram.new() -> Histogram {
  claim result.bins.is_empty()

  Histogram {}
}

// Fades the earlier jobs, and adds this one.
pub fn Histogram.record(edit self, evidence: Evidence, memory: Memory) {
  claim @follows(old self, evidence, memory)

  @cover(evidence.finish_time()?.micros() else evidence.done_at else evidence.running_at)

  for i in 0..@bins.size { @bins[i] = updated(@bins[i], evidence, memory) }
}

// Says that this histogram is `before` with one more job in it.
pub spec fn Histogram.follows(self, before: Histogram, evidence: Evidence, memory: Memory) -> Bool {
  longest = evidence.finish_time()?.micros() else evidence.done_at else evidence.running_at
  (@bins.last()?.end else 0) >= longest
    and @bins.size >= before.bins.size
    and every i, bin in @bins {
      earlier = before.bins.get(i) else Bin { start: bin.start, end: bin.end }
      is_update(bin, earlier, evidence, memory) and (i < before.bins.size or has_full_width(bin))
    }
}

spec fn has_full_width(bin: Bin) -> Bool { bin.end - bin.start == max(1000, bin.start / 64) }

// A job with no finish time is never piled up where it was noticed, or anywhere else. If it was
// noticed at 64 s and last seen running 10 s before, no bin gains more than a tenth of it.
pub proof fn no_job_is_piled_up(now: Histogram, before: Histogram, seen: Evidence, memory: Memory) {
  require now.follows(before, seen, memory)
  claim if seen.done_at is some(noticed) and seen.finish_time() is none {
    every i, bin in now.bins {
      gain = bin.finished - (before.bins.get(i)?.finished else 0)
      (gain - 1) * (noticed - seen.running_at) < one_job * max(1000, noticed / 64)
    }
  }
}

// However wrong a server's clock is, no bin gains from a job that my own checks rule out of it.
pub proof fn no_job_is_learned_outside_its_checks(
  now: Histogram,
  before: Histogram,
  seen: Evidence,
  memory: Memory,
) {
  require now.follows(before, seen, memory)
  claim every i, bin in now.bins {
    if bin.finished > (before.bins.get(i)?.finished else 0) {
      seen.done_at is some(noticed) and bin.end > seen.running_at and bin.start < noticed
    }
  }
}

spec fn is_update(bin: Bin, earlier: Bin, evidence: Evidence, memory: Memory) -> Bool {
  finished = bin.finished - (earlier.finished - earlier.finished.ceil_div(memory))
  abandoned = bin.abandoned - (earlier.abandoned - earlier.abandoned.ceil_div(memory))
  if bin.start != earlier.start or bin.end != earlier.end { return false }

  if evidence.finish_time() is some(finish) {
    finished_here = bin.start < finish.micros() <= bin.end
    return abandoned == 0 and finished == if finished_here { one_job } else { 0 }
  }

  done_at = evidence.done_at else {
    was_last_seen_here = bin.start < evidence.running_at <= bin.end
    return finished == 0 and abandoned == if was_last_seen_here { one_job } else { 0 }
  }

  // To within a billionth of a job, a bin gains the fraction of the span that it covers. So the
  // moment when the job was noticed counts for no more than any other since the check before.
  span = done_at - evidence.running_at
  overlap = max(0, min(bin.end, done_at) - max(bin.start, evidence.running_at))
  abandoned == 0 and (finished - 1) * span < one_job * overlap < (finished + 1) * span
}

// Where the last bin with any weight ends. A job that's still running then has outlasted them all.
pub fn Histogram.experience(self) -> Edge {
  claim every bin in @bins {
    if bin.finished + bin.abandoned > 0 { bin.end <= result }
  }

  claim result == 0 or any bin in @bins { bin.finished + bin.abandoned > 0 and bin.end == result }

  @bins.filter(bin => bin.finished + bin.abandoned > 0).map(bin => bin.end).max() else 0
}

fn Histogram.end(self) -> Edge { @bins.last()?.end else 0 }

// Adds empty bins until one holds this duration.
fn Histogram.cover(edit self, duration: Micros) {
  claim @end() >= duration and @bins.size >= old @bins.size
  claim every i, bin in @bins {
    bin == ((old @bins).get(i) else Bin { start: bin.start, end: bin.end })
  }

  claim every i in old @bins.size..@bins.size { has_full_width(@bins[i]) }

  var start = @end()
  while start < duration {
    decreases duration - start

    end = next_edge(start)
    @bins.push(Bin { start, end })
    start = end
  }
}

fn updated(bin: Bin, evidence: Evidence, memory: Memory) -> Bin {
  claim is_update(result, bin, evidence, memory)

  var next = Bin {
    ..bin,
    finished: faded(bin.finished, memory),
    abandoned: faded(bin.abandoned, memory),
  }

  if evidence.finish_time() is some(finish) {
    if bin.start < finish.micros() <= bin.end { next.finished += one_job }
  } else if evidence.done_at is some(done_at) {
    by_end = weight_up_to(bin.end, evidence.running_at, done_at)
    by_start = weight_up_to(bin.start, evidence.running_at, done_at)
    next.finished += by_end - by_start
  } else if bin.start < evidence.running_at <= bin.end {
    next.abandoned += one_job
  }

  next
}

// The loss is rounded up, so that an old outlier disappears in the end.
fn faded(weight: Weight, memory: Memory) -> Weight {
  claim result <= 999_999 * one_job

  weight - weight.ceil_div(memory)
}

// How much of a job falls at or before `edge`, if it's spread evenly from `from` to `to`.
fn weight_up_to(edge: Edge, from: Micros, to: Micros) -> Int {
  require from < to

  one_job.mul_div(edge.clamp(from, to) - from, to - from, :floor) else never
}

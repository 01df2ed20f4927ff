// A plain model of the planner, which shares no code with it. It keeps each job, has no histogram,
// and adds up chances where the package multiplies them. Times are in microseconds.

import pollplan { Planner }
import random
import ./helpers { abandoned }

// A job that was never seen done has no `done_at`.
data Span { running_at: Int, done_at: Int?, weight: F64 = 1.0 }

pub type Model { memory: Int, spans: List<Span> = [] }

fn Model.record(edit self, span: Span) {
  for edit earlier in @spans { earlier.weight *= 1.0 - 1.0 / F64(@memory) }
  @spans.push(span)
}

// The weight of the jobs that were seen done, and that took more than `from` and at most `to`.
fn Model.finished_between(self, from: Int, to: Int) -> F64 {
  var total = 0.0
  for span in @spans {
    done_at = span.done_at else continue
    overlap = max(0, min(to, done_at) - max(from, span.running_at))
    total += span.weight * F64(overlap) / F64(done_at - span.running_at)
  }

  total
}

fn Model.job_count(self) -> F64 { @spans.sum(span => span.weight) }

// Each abandoned job hands its weight on to the jobs that were still being watched after it, until
// one of those stands for all the jobs.
fn Model.share_done_by(self, at: Int) -> F64 {
  var done = 0.0, from = 0, watched = @job_count(), boost = 1.0
  for span in @spans.filter(span => span.done_at is none).sorted_by(span => span.running_at) {
    if span.running_at >= at { break }
    finished = @finished_between(from, span.running_at)
    done += boost * finished
    watched -= finished + span.weight
    if watched < 1e-9 { return done / @job_count() }
    boost = min(boost * (watched + span.weight) / watched, @job_count())
    from = span.running_at
  }

  (done + boost * @finished_between(from, at)) / @job_count()
}

// A share of the jobs that was abandoned at some time, and that no later job stands for.
data Lost { at: Int, share: F64 }

// The jobs that are still being watched stand for a share of at most their weight.
fn Model.losses(self) -> List<Lost> {
  var times = @spans.filter(span => span.done_at is none).map(span => span.running_at).sorted()
  times.dedup()

  var losses = List<Lost>()
  for at in times {
    abandoned_later = @spans.filter(span => span.done_at is none and span.running_at > at)
    watched = @finished_between(at, Int.max_value()) + abandoned_later.sum(span => span.weight)
    share = 1.0 - @share_done_by(at) - losses.sum(lost => lost.share) - watched
    if share > 0.0 { losses.push(Lost { at, share }) }
  }

  losses
}

// The times at which the share that's done can bend, in order.
pub fn Model.corners(self) -> List<Int> {
  @spans.flat_map(span => [span.running_at, span.done_at else span.running_at]).sorted()
}

// What a plan should expect. After n jobs, the next has one chance in n + 1 of being a surprise.
// Surprises, and the abandoned jobs that no later job stands for, thin out as 1 / time.
pub fn Model.chances_of_running(self, times: [Int]) -> List<F64> {
  losses = @losses()
  var median = 0
  while @share_done_by(median) + losses.filter(lost => lost.at <= median).sum(lost => lost.share)
      < 0.5 {
    median = next_edge(median)
  }

  times.map(at => {
    thinned = losses.sum(lost => lost.share * (1.0 - F64(lost.at) / F64(max(at, lost.at))))
    like_the_rest = 1.0 - @share_done_by(at) - thinned
    surprise = F64(median) / F64(median + at)
    (@job_count() * like_the_rest + surprise) / (@job_count() + 1.0)
  })
}

// The package rounds a span out to its bins. A model without bins is exact for spans that start and
// end on their edges, so this is the first edge at or after a time.
fn on_edge(at: Int) -> Int {
  var edge = 0
  while edge < at { edge = next_edge(edge) }
  edge
}

pub fn next_edge(edge: Int) -> Int { edge + max(1000, edge / 64) }

// What a job teaches, given the finish times that came with its "done". A model without bins has to
// be told the one that holds a finish time.
fn Span.given(self, finish_times: [Int]) -> Span {
  earliest = finish_times.min() else return self
  done_at = @done_at else return self
  if earliest <= @running_at or earliest >= done_at { return self }

  var start = 0
  while next_edge(start) < earliest { start = next_edge(start) }
  Span { running_at: start, done_at: next_edge(start) }
}

// Teaches a planner and a model the same few clusters of jobs, which take up to about `longest`.
pub fn random_planner_and_model(edit rng: random.Rng, longest: Int) -> (Planner, Model) {
  memory = rng.between(5, 10.pow(rng.between(1, 3)))
  var planner = Planner(memory), model = Model { memory }
  for _ in 0..rng.between(1, 4) {
    running_at = on_edge(rng.between(1, longest) / 10.pow(rng.below(2)) + 1)
    done_at: Int? = if rng.chance(0.75) {
      on_edge(running_at + 1 + longest / rng.between(2, 100))
    } else {
      none
    }

    var seen = abandoned(running_at * 1us), finish_times = List<Int>()
    if done_at is some(at) {
      seen.report(at * 1us, :done)

      // Some of these fall on a check, or outside the two.
      for _ in 0..rng.below(3) {
        finish = running_at + (at - running_at) * rng.between(-2, 12) / 10
        seen.report(at * 1us, :done, finish * 1us)
        finish_times.push(finish)
      }
    }

    for _ in 0..rng.between(1, 10) {
      planner.record("export", seen)
      model.record(Span { running_at, done_at }.given(finish_times))
    }
  }

  (planner, model)
}

test "the model gives the answers that were worked out by hand" {
  var model = Model { memory: 2 }
  model.record(Span { running_at: 10, done_at: 20 })    // This fades to a quarter of a job,
  model.record(Span { running_at: 30, done_at: none })  // and this to a half.
  model.record(Span { running_at: 40, done_at: 60 })
  sevenths = [10, 15, 35, 50, 60].map(at => (7.0 * model.share_done_by(at)).to_fixed(3))
  expect sevenths == ["0.000", "0.500", "1.000", "4.000", "7.000"]

  // Only half a job has now been watched past 35, so only half of the jobs are taken to be like it.
  model = Model { memory: 2 }
  model.record(Span { running_at: 40, done_at: 60 })
  model.record(Span { running_at: 35, done_at: none })
  expect model.share_done_by(60).to_fixed(3) == "0.500"
  expect model.losses() == [Lost { at: 35, share: 0.5 }]
}

test "the share that's done agrees with the model" (seed: u32) {
  var rng = random.new(seed)
  longest = rng.between(10_000, 10.pow(rng.between(5, 11)))
  (planner, model) = random_planner_and_model(edit rng, longest)
  for step in 0..=100 {
    at = longest * step * step / 5000
    expect planner.share_done_by("export", at * 1us) is some(share)
      and (share - model.share_done_by(at)).abs() < 1e-3
  }
}

// This doesn't ask how abandoned jobs are shared out, so the model can't hide a mistake in that.
test "no job that was seen done counts for more than all of the jobs" (seed: u32) {
  var rng = random.new(seed)
  longest = rng.between(10_000, 10.pow(rng.between(5, 11)))
  (planner, model) = random_planner_and_model(edit rng, longest)
  corners = [0] + model.corners()
  for i in 1..corners.size {
    by_start = planner.share_done_by("export", corners[i - 1] * 1us) else panic("it's known")
    by_end = planner.share_done_by("export", corners[i] * 1us) else panic("it's known")

    // So a tenth of a job, whether it's faded or a part of a span, adds at most a tenth.
    expect by_end - by_start <= model.finished_between(corners[i - 1], corners[i]) + 1e-6
  }
}

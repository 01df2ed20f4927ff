// Simulates a thousand jobs of each of three kinds, and compares three ways to spend the same
// checks.

import pollplan { Limits, Planner }
import random

const job_count = 1000

table Kind   | deadline: Duration {
  exports    | 30m
  builds     | 1h
  deliveries | 120h
}

fn Kind.limits(self) -> Limits {
  Limits { budget: 12, min_gap: 1s, max_gap: @deadline / 2, deadline: @deadline }
}

fn Kind.draw_duration(self, edit rng: random.Rng) -> Duration {
  (median, spread) = match self {
    :exports => (1m, 0.3)
    :builds => if rng.chance(0.6) { (20s, 0.1) } else { (8m, 0.1) }  // Most hit the cache.
    :deliveries => (30h, 0.15)
  }

  seconds = median.float_seconds() * (spread * rng.normal()).exp()
  Duration.from_float_seconds(seconds) else panic("a job takes days at most")
}

fn lateness(checks: [Duration], duration: Duration) -> Duration {
  (checks.first_where(due => due >= duration) else panic("jobs end by the deadline")) - duration
}

fn compare(kind: Kind) {
  limits = kind.limits()
  fixed = List.filled_by(limits.budget, i => limits.deadline * (i + 1) / limits.budget)

  // With nothing learned, a plan is plain exponential backoff.
  var planner = Planner(), rng = random.new(1)
  backoff = planner.plan(kind.name, limits)

  var fixed_total = 0s, backoff_total = 0s, learned_total = 0s
  for _ in 0..job_count {
    duration = kind.draw_duration(edit rng)
    fixed_total += lateness(fixed, duration)
    backoff_total += lateness(backoff, duration)
    learned_total += lateness(planner.plan(kind.name, limits), duration)

    var job = planner.start(kind.name, limits)
    while job.next_check() is some(due) {
      job.report(due, if due >= duration { :done } else { :running })
    }

    planner.finish(job)
  }

  Console.print("{kind.name}, noticed late on average by")
  Console.print("  fixed interval  {brief(fixed_total / job_count)}")
  Console.print("  backoff         {brief(backoff_total / job_count)}")
  Console.print("  learned         {brief(learned_total / job_count)}")
  Console.print("  next plan: {planner.plan(kind.name, limits).map(brief).join(" ")}")
}

fn brief(time: Duration) -> Text {
  (unit, name) = if time < 2m { (1s, "s") } else if time < 2h { (1m, "m") } else { (1h, "h") }
  "{(time.float_seconds() / unit.float_seconds()).to_fixed(1)}{name}"
}

fn main() {
  for kind in Kind.all { compare(kind) }
}

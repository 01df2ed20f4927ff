# pollplan
A package for programs that poll for an export, a build or a delivery. It learns how long each kind of job takes, and places a limited number of status checks where they shorten the wait the most. It reads no clock and never sleeps: every time is a Duration since the job's start.

Add it with `stet add DIR you/pollplan`, where DIR is this folder.

```stet
import you/pollplan { Limits, Planner }

fn main() {
  limits = Limits { budget: 8, min_gap: 1s, max_gap: 10m, deadline: 30m }
  var planner = Planner()
  for duration in [62s, 58s, 65s, 61s, 59s] {
    var job = planner.start("export", limits)
    while job.next_check() is some(due) {
      // A real client sleeps until `due`, asks its server, and reports the time that it did.
      job.report(due, if due >= duration { :done } else { :running })
    }

    planner.finish(job)
    if job.evidence.first_done() is some(at) { Console.print("noticed {(at - duration).seconds()}s late") }
  }
}
```

examples/wait.stet is the same loop with a real clock, and is the one to copy. examples/compare.stet simulates a thousand jobs of each of three kinds, with 12 checks each. On average they were noticed this late:

| Jobs | Fixed interval | Exponential backoff | pollplan |
|-|-:|-:|-:|
| Exports of about a minute | 88 s | 23 s | 6 s |
| Builds of 20 seconds or 8 minutes | 3.6 min | 72 s | 10 s |
| Deliveries of about 30 hours | 5 h | 9 h | 77 min |

## Calls
| Call | What it does |
|-|-|
| `Planner(memory = 100)` | Makes a planner that reflects roughly the last `memory` jobs of each kind. |
| `planner.start(kind, limits)` | Plans a job's checks, and returns a Job. Fails with `Impossible` if no plan of 200,000 checks or fewer meets the limits. |
| `job.next_check()` | Says when to check, or none if the job is done or out of checks. |
| `job.report(elapsed, status)` | Takes `:running` or `:done`. Fails with `BadReport` if that contradicts an earlier report. |
| `job.report_no_answer(elapsed)` | Spends a check that got no status, and learns nothing from it. |
| `planner.finish(job)` | Learns from the job, even if you gave up on it. Call it once for each job. |
| `planner.plan(kind, limits)` | Returns just the times, for a scheduler of your own. |
| `planner.record(kind, evidence)` | Learns from an `Evidence()` that you've filled in with its `report`, as from a log. |
| `planner.share_done_by(kind, elapsed)` | Estimates the share of jobs that are done by then. |
| `planner.kinds()`, `planner.forget(kind)` | List the kinds, and drop one. |

The last check is at the `deadline`. Save a Planner or a Job with `json.encode`, and read it back with `json.decode`.

## Distant deadlines
With nothing learned about a kind, the limits are the only hint of how long it takes. A deadline more than 7 days away suggests no slower a job than a deadline of 7 days does, and the last check is still on the real deadline. A distant deadline still uses up checks, so a realistic one serves better. With 12 checks and no limit on the gaps, a new kind's first check is after 8 minutes for a deadline of 7 days, 15 for a year, and 49 for the longest Duration.

The deadline can be at most 200,000 maximum gaps away, which is nearly 139 days for a gap of a minute. Beyond that, `plan` and `start` fail at once with `:deadline_too_far(furthest)`. Bring the deadline in to `furthest`, or raise the maximum gap.

A plan may spend 100,000 checks more than the maximum gap needs, so the largest has 300,000. Over a range of gaps and kinds of job, that took up to about 10 seconds and 430 MB to make.

## How it works
A job's duration lies between its last "running" and its first "done", so it's spread evenly over that span in a histogram, whose bins are 1 ms or about 1.6% wide. A job that was never seen done counts only as having lasted at least that long. Dynamic programming then picks the checks with the least expected wait, allowing a small chance that the next job is unlike all the others. Beyond all experience, and for a new kind, the gaps widen as in exponential backoff.

A plan of 10 checks takes about 0.2 ms, and one of 100,000 about a second. The planner never spends a check just to learn, so with a budget of three or four its picture stays coarse. With a budget of two, it can notice quick jobs later than if it had learned nothing.

## What's proved
- A plan's checks strictly increase, keep the minimum and maximum gaps, end on the deadline, and are no more than the budget. No plan has more than 300,000.
- A plan is refused only if no plan of 200,000 checks or fewer meets the limits, and always if the deadline is more than 200,000 maximum gaps away. The `furthest` deadline in a refusal is just that far, and is accepted with the same budget and gaps.
- No call into the package panics or loops forever, whatever it has learned or read back. So any limits get a plan or a refusal.
- Once a plan is past all of a kind's experience, its gaps never get shorter.
- For a given minimum gap, the timescale that's guessed for a new kind is the same for any deadline from 7 days on. That its checks follow from that guess is only tested.
- A Job starts with the checks that `plan` returns. If you report each on time, you're asked for just those.
- A report spends one check. It drops the planned checks that were due, or the next one if the budget has no room for it, and keeps the rest and the job's kind. A refused report changes nothing. Two accepted reports leave a Job the same in either order.
- Whatever you report, a Job isn't given up on until it has been checked at or after its deadline, or its budget is spent.
- However early or late you report, a Job keeps its next check within the gaps of the latest one, and asks for none once the budget is spent.
- However late your checks are, a job that ends by the deadline is seen done, and its true duration is inside the span that's recorded.
- A finished job is recorded as a span, from its last "running" to its first "done", and never as a moment. Each bin gains the fraction of the span that it covers, to within a billionth of a job. A new bin's width is 1 ms or a 64th of its start, whichever is more, and no bin is wider than that. A job that was never seen done adds nothing to the finished ones.
- Learning or forgetting one kind changes no other kind, and never the planner's `memory`.

### Where the proofs stop
- They assume that memory doesn't run out. A plan's size is proved, but the time and memory that it takes to make are only measured.
- Gaps that never get shorter may all be equal, as they are when a limit or a large budget leaves no choice. That rule is about the plan: a late check lengthens one real gap and shortens the next.
- Experience includes jobs that were given up on, and those that have all but faded. With the default memory, one job that ran to the deadline stays in it for about 1,700 more, and until then the proof says nothing about widening.
- That a job is seen done assumes that each check is answered truthfully, and that none is early. That rule, and the one on giving up, assume a deadline under 18,000 years.
- Nothing stops you from finishing or recording the same job twice, and it then counts twice.

## What's checked at run time
- Saved data is checked as it's read. It's refused if its bins are too wide or don't join up, a span is empty, or a job's planned checks are out of order or over its budget.
- `Planner(memory)` panics in your own code unless `memory` is from 1 to 1,000,000.

## What's only tested
- That the checks are well placed. On generated jobs and budgets of up to 13, a plan's lateness must be within 10% of a textbook table's, under a forecast and scoring that share no code with the package. It must also be within 10%, plus a bin's width, of a plan that knew the jobs' exact durations. The search alone is compared with such a table, and whole plans with a fixed interval and a fine grid.
- That the gaps really grow beyond experience. With loose limits each must be longer than the one before, and otherwise they must double as the wait grows fivefold, unless they're near the minimum or maximum gap.
- The forecast, and `share_done_by`. For spans that start and end on the edges of bins, it must be within 0.001 of a model that has no histogram. It blurs other spans by up to a bin, so a little of a job can count as done just before it was last seen running.
- That a faded job, or part of one, can't make all the jobs that were given up on look done.
- That a check moves no further than the gaps require, after one that was early or late.
- Following jobs that change speed, the reason that's given for a refusal, and that saved data reads back the same. A saved job of over 300,000 checks still opens.

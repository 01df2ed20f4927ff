# pollplan
This package is for programs that wait for an export, a build or a delivery by asking a server whether it's done yet. It learns how long each kind of job takes, and places a limited number of status checks where they shorten the wait the most. It reads no clock and never sleeps, so every time that you give or get is a Duration since the job's start.

With 12 checks each, a thousand simulated jobs of each kind were noticed this late on average (examples/compare.stet):

| Jobs | Fixed interval | Exponential backoff | pollplan |
|-|-:|-:|-:|
| Exports of about a minute | 88 s | 23 s | 6 s |
| Builds of 20 seconds or 8 minutes | 3.6 min | 72 s | 10 s |
| Deliveries of about 30 hours | 5 h | 9 h | 77 min |

## Polling a job
Add the package with `stet add DIR you/pollplan`, where DIR is this folder. Keep one Planner for all of your jobs. Start each job, check on it whenever it says, and report what you saw. Then finish it, so that the planner learns from it.

```stet
import you/pollplan { Limits, Planner }

fn main() {
  limits = Limits { budget: 8, min_gap: 1s, max_gap: 10m, deadline: 30m }
  var planner = Planner()
  for duration in [62s, 58s, 65s, 61s, 59s] {
    var job = planner.start("export", limits)
    while job.next_check() is some(due) {
      // A real client sleeps until `due`, asks its server, and reports the time that it did.
      job.report(due, if due >= duration { :done } else { :running })
    }

    planner.finish(job)
    if job.evidence.first_done() is some(at) {
      Console.print("noticed {(at - duration).seconds()}s late")
    }
  }
}
```

That's examples/exports.stet, and it prints:

```
noticed 23s late
noticed 27s late
noticed 0s late
noticed 4s late
noticed 6s late
```

examples/wait.stet is the same loop with a real clock, and is the one to copy.

## The four limits
| Limit | What it means |
|-|-|
| `budget` | The job gets at most this many checks in its whole life, whether or not they're answered. |
| `min_gap` | Each check is at least this long after the one before, or after the job's start. |
| `max_gap` | Each check is at most this long after the one before, or after the job's start. |
| `deadline` | The last check is exactly this long after the job's start. If the job is still running then, it's given up on. |

The limits have to fit together, so that the budget can reach the deadline by allowed gaps. In the example, it takes three gaps of 10 minutes to reach 30, so a budget of 2 would be refused with `:budget_too_small(3)`. The more that the budget exceeds that need, the more checks can go where jobs really finish.

The deadline can be at most 200,000 maximum gaps away, which is nearly 139 days for a gap of a minute. A later one is refused with `:deadline_too_far(furthest)`, and you can bring it in to `furthest` or raise the maximum gap. A plan spends at most 100,000 checks more than the maximum gap needs, so a budget of `Int.max_value()` can mean that you have no limit. A plan of 10 checks takes under a millisecond to make, and the largest, of 300,000, took up to about 10 seconds and 430 MB.

## Calls
| Call | What it does |
|-|-|
| `Planner(memory = 100)` | Makes a planner that reflects roughly the last `memory` jobs of each kind. It panics unless `memory` is from 1 to 1,000,000. |
| `planner.start(kind, limits)` | Plans a job's checks and returns a Job, or fails with `Impossible`. |
| `job.next_check()` | Says when to check, or returns none if the job is done or out of checks. |
| `job.report(elapsed, status, finished_at = none)` | Spends a check that found the job `:running` or `:done`. If that contradicts an earlier report, it fails with `BadReport` and changes nothing. |
| `job.report_no_answer(elapsed)` | Spends a check that got no status, and learns nothing from it. |
| `job.evidence` | Has `last_running()`, `first_done()` and `finish_time()`, which say what's known of the job. |
| `planner.finish(job)` | Learns from the job, even if you gave up on it. |
| `planner.take_over(kind, now, limits)` | Starts a job that began `now` ago and that you haven't checked yet. At time zero, it's the same as `start`. |
| `planner.replan(edit job, now, limits)` | Replaces the job's limits and its remaining checks, or fails with `Impossible`. |
| `planner.plan(kind, limits)` | Returns just the times, for a scheduler of your own. |
| `planner.record(kind, evidence)` | Learns from an `Evidence()` that you've filled in with its `report`, as from a log. |
| `planner.share_done_by(kind, elapsed)` | Estimates the share of jobs that are done by then. |
| `planner.kinds()`, `planner.forget(kind)` | List the kinds, and drop one. |

Nothing notices a repeat. A check that's reported twice spends two, and a job that's finished or recorded twice counts twice.

Save a Planner or a Job with `json.encode`, and read it back with `json.decode`. Saved data is checked as it's read, and refused if it breaks the package's rules, as when a job's checks are out of order. A saved job opens however many checks it holds.

## Getting good plans
**Give a realistic deadline, above all with a small budget.** A distant one uses up checks. With 12 checks and no limit on the gaps, a new kind's first check is after 8 minutes for a deadline of 7 days, and after 15 for a year. Until a kind has learned a job, a deadline beyond 7 days suggests no slower a job than one of 7 days does, but that protection then ends. With 3 checks and a deadline of a year, one-minute jobs are noticed 6 hours late at first, and 25 hours late from then on.

**Allow more than a few checks, or pass finish times.** The planner never spends a check just to learn, so with a budget of three or four its picture stays coarse. With a budget of two, it can notice quick jobs later than if it had learned nothing.

**Make `memory` at least three times your largest batch of one kind.** If you start 1,000 exports together, use `Planner(3000)`. A batch's slowest jobs are finished last, and each fades those before it, so too short a memory forgets the quick ones. With 12 checks each and the default memory, a first batch of 1,000 jobs of 10 seconds to 10 minutes is noticed 96 seconds late, and the second 123. With a memory of 3,000, each batch after the first is under 35 seconds late.

**One very long job can delay the others until it has faded.** Jobs that were given up on are assumed to have ended like those that were watched longer, even if only one was. A job that has faded to a tenth speaks for at most a tenth of all the jobs, both in plans and in `share_done_by`. But if it ran thousands of times as long as the others were watched, and the deadline is further still, even a little of it draws checks away. With a deadline of a year, one job that was given up on at 30 days makes jobs that timed out at 10 minutes nearly four times as late after 500 of them, and no later after 1,000. With shorter timeouts the harm is greater and lasts longer. `forget` starts a kind over.

## Finish times
If your server says when the job finished, pass that with your "done", as in `job.report(elapsed, :done, finished_at: duration)`. The planner then learns that time, in place of the whole span between two checks. With 3 checks a job, five-minute exports are noticed 8 seconds late after 100 of them, where without finish times it's 42. examples/finish_time.stet is a whole program.

A finish time counts from the job's start. If your server also says when the job began, subtract that from its finish, so that both come from one clock.

**If your server's finish time can be early, add the most that it can be early by.** If it drops the fraction of a second, pass its time plus `1s`. Otherwise the planner learns to check just before the jobs really end. With 3 checks, jobs of just over a minute are noticed 216 seconds late with whole seconds, 25 with no finish times, and 1 with the second added.

A finish time is set aside unless it's after the job was last seen running and before it was first seen done, judging by all of its reports. That goes for one that you've added to, and for one that's exactly the time of your "done", which may only be the server telling the time. `finish_time()` is then none, and the job is learned as it would be without one. A wrong time that falls between your two checks can't be told from a true one, and is learned.

If several reports give finish times, only the earliest is considered, even if it's set aside, and a plain "done" doesn't erase it. One that comes with `:running` is ignored.

## Replanning
A job keeps to the checks that it started with until you replan it, which spends no check. Replan after an extra check, as when your user presses refresh, or after your client has slept through some. You can also give a slow job a later deadline and a larger budget, even once it has run out of checks. Finish such a job only once, at its real end. examples/replan.stet takes over a build, and then replans it twice.

**Don't replan a batch from the first of its jobs to finish.** Those are the quickest, and jobs that are still running teach nothing, so the rest spend their checks too soon. With 12 checks each, a new kind's 100 jobs of 5 to 10 minutes are noticed 132 seconds late if they're left alone, and 199 if the rest are replanned whenever some are finished.

`now` and the deadline still count from the job's start, and the budget includes the checks already made. The new checks suit a job that was running at its latest check, answered or not. The first is never before `now`, and keeps the gaps from that check, unless the maximum gap has already passed. Then it's due exactly `now`. A job that's been seen done is left as it is.

A `now` that's negative, or before the latest check, is refused with `:now_too_early`. In the other refusals, `needed` is the whole budget, and `furthest` is as far as 200,000 more checks can reach.

## How it works
A job's duration lies between its last "running" and its first "done", so it's spread evenly over that span in a histogram, whose bins are 1 ms or about 1.6% wide. A job that was never seen done counts only as having lasted as long as it was watched. Each job fades the earlier ones of its kind by one part in `memory`. Dynamic programming then picks the checks with the least expected wait, allowing a small chance that the next job is unlike all the others. Beyond all experience, and for a new kind, the gaps widen as in exponential backoff, within the same budget.

## What's proved
- No call into the package panics or loops forever, given a valid `memory`.
- A plan's checks strictly increase, keep your gaps, fit your budget and end on your deadline, and there are at most 300,000. The one exception to the gaps is a check that's due `now`, as above.
- You're refused only if `now` is too early, the limits allow no gap, or no plan of 200,000 checks or fewer meets them. A refused replan or report changes nothing.
- Once the planned checks are later than all the jobs that a kind remembers, their gaps never get shorter. By default, one slow job can be remembered for about 1,700 more.
- If you report each check on time, you're asked for just the planned ones. Whatever you report, the next check keeps to your gaps, with that one exception, and to your budget and the `now` of your last replan. A job isn't given up on until it has been checked at or after its deadline, or its budget is spent.
- A job that ends by its deadline is seen done however late your checks are, if each is answered truthfully and none is early or extra.
- Neither replanning nor the order of two accepted reports changes what's known of a job, and a finish time changes none of its checks.
- A job goes into the bin that holds its trusted finish time, or else into those between its two checks, evenly to within a billionth. One that was never seen done is counted as done in no bin. Learning one kind changes no other.

The proofs assume that memory doesn't run out. Some also assume a deadline under 18,000 years, and at most 2^55 checks made.

## What's only tested
Nothing proves that learning shortens the wait, so all of this rests on tests:
- On generated jobs with budgets of up to 13, plans and replans are at most 10% later than a textbook table's, by a model that shares no code with the package.
- With a minimum gap of at least half the maximum, and up to 126 checks, plans are within 1% of a gap of a search of all reachable times.
- The gaps really grow beyond experience, where the limits leave room.
- `share_done_by` is within 0.001 of the model for spans that start and end on the edges of bins. It blurs other times by up to a bin.
- A job that has faded to 0.00004 makes the others at most 5% later, if it ran up to 100 times as long as they were watched.
- A refusal gives the right reason, an early or late check moves the next no further than it must, and saved data reads back the same.

## Working on the package
NOTES.md has the rules that a change must keep, and AGENTS.md says where each kind of test goes. Claims are on the functions that they describe, or in src/proved.stet if they take several calls. `stet prove` proves them, and `stet test --scripts` runs all of the tests.

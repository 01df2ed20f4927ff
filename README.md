# pollplan
A package for programs that poll for an export, a build or a delivery. It learns how long each kind of job takes, and places a limited number of status checks where they shorten the wait the most. It reads no clock and never sleeps: every time is a Duration since the job's start.

Add it with `stet add DIR you/pollplan`, where DIR is this folder.

```stet
import you/pollplan { Limits, Planner }

fn main() {
  limits = Limits { budget: 8, min_gap: 1s, max_gap: 10m, deadline: 30m }
  var planner = Planner()
  for duration in [62s, 58s, 65s, 61s, 59s] {
    var job = planner.start("export", limits)
    while job.next_check() is some(due) {
      // A real client sleeps until `due`, asks its server, and reports the time that it did.
      job.report(due, if due >= duration { :done } else { :running })
    }

    planner.finish(job)
    if job.evidence.first_done() is some(at) { Console.print("noticed {(at - duration).seconds()}s late") }
  }
}
```

examples/wait.stet is the same loop with a real clock, and is the one to copy. examples/compare.stet simulates a thousand jobs of each of three kinds, with 12 checks each. On average they were noticed this late:

| Jobs | Fixed interval | Exponential backoff | pollplan |
|-|-:|-:|-:|
| Exports of about a minute | 88 s | 23 s | 6 s |
| Builds of 20 seconds or 8 minutes | 3.6 min | 72 s | 10 s |
| Deliveries of about 30 hours | 5 h | 9 h | 77 min |

## Calls
| Call | What it does |
|-|-|
| `Planner(memory = 100)` | Makes a planner that reflects roughly the last `memory` jobs of each kind. Make `memory` at least three times your largest batch of one kind, or a batch teaches mostly its slowest jobs. |
| `planner.start(kind, limits)` | Plans a job's checks, and returns a Job. Fails with `Impossible` if no plan of 200,000 checks or fewer meets the limits. |
| `planner.take_over(kind, now, limits)` | Like `start`, for a job that began `now` ago and that you haven't checked yet. |
| `planner.replan(edit job, now, limits)` | Replaces the job's limits and its remaining checks, by what the planner knows today. Fails with `Impossible`, and then changes nothing. |
| `job.next_check()` | Says when to check, or none if the job is done or out of checks. |
| `job.report(elapsed, status)` | Takes `:running` or `:done`. Fails with `BadReport` if that contradicts an earlier report. |
| `job.report(elapsed, :done, finished_at)` | The same, with the finish time that your server gives, or none. |
| `job.evidence.finish_time()` | Returns the finish time that would be learned, or none. |
| `job.report_no_answer(elapsed)` | Spends a check that got no status, and learns nothing from it. |
| `planner.finish(job)` | Learns from the job, even if you gave up on it. Call it once for each job, at its real end. |
| `planner.plan(kind, limits)` | Returns just the times, for a scheduler of your own. |
| `planner.record(kind, evidence)` | Learns from an `Evidence()` that you've filled in with its `report`, as from a log. |
| `planner.share_done_by(kind, elapsed)` | Estimates the share of jobs that are done by then. |
| `planner.kinds()`, `planner.forget(kind)` | List the kinds, and drop one. |

The last check is at the `deadline`. Save a Planner or a Job with `json.encode`, and read it back with `json.decode`.

## Choosing the memory
**Make `memory` at least three times your largest batch of one kind.** If you start 1,000 exports together, use `Planner(3000)`.

A batch's slowest jobs are finished last, and each one fades those before it. The planner can't tell that from jobs that are getting slower. So with too short a memory it forgets the quick ones, and checks too late for them next time. Take batches of 1,000 jobs, of 10 seconds to 10 minutes, with 12 checks each. With the default memory, the first batch is noticed 96 seconds late and the second 123, and the planner ends up saying that 1% are done by five minutes, when half are. With a memory of 3,000, each batch after the first is under 35 seconds late.

## Finish times
If your server says when the job finished, pass that with your "done". The planner then learns that time, to within a bin, in place of the whole span between two checks. With 3 checks a job, five-minute exports are noticed 8 seconds late after 100 of them, where without finish times it's 42.

```stet
import you/pollplan { Limits, Planner }

fn main() {
  limits = Limits { budget: 3, min_gap: 1s, max_gap: 1h, deadline: 1h }
  var planner = Planner()
  for duration in [298s, 303s, 300s] {
    var job = planner.start("export", limits)
    while job.next_check() is some(due) {
      if due < duration {
        job.report(due, :running)
      } else {
        // A real client takes this from its server, and adds the most that it can be early by.
        job.report(due, :done, finished_at: duration)
      }
    }

    planner.finish(job)
    if job.evidence.finish_time() is some(at) { Console.print("learned that it took {at}") }
  }
}
```

That's examples/finish_time.stet. An Evidence's `report` takes `finished_at` too. It counts from the job's start, like every other time. If your server also says when the job began, subtract that from its finish, so that both come from one clock.

**If your server's finish time can be early, add the most that it can be early by.** If it drops the fraction of a second, pass its time plus `1s`. Otherwise the planner learns to check just before the jobs really end, which can be far worse than having no finish times. With 3 checks, jobs of just over a minute are noticed 216 seconds late with whole seconds, 25 with no finish times, and 1 with the second added. The limit is that a time that this carries to or past your "done" is set aside, as below.

The report is still one check, and is accepted or refused just as a plain "done" is. `last_running()` and `first_done()` still mean your own checks. But a server's clock can be off, so **a finish time is set aside** if it's:
- at or before the time when the job was last seen running, or its start
- at or after the time when the job was first seen done. One that's exactly then may only be the server telling the time, and a job is never recorded as having finished at the moment it was noticed.

`finish_time()` is then none, and the job is learned as it would be without one. That's judged by all of the job's reports, in whatever order they came. If several give finish times, only the earliest is considered, even if it's set aside. A plain "done" doesn't erase it. A finish time that comes with `:running` is ignored.

## Replanning
A job keeps to the checks that it started with until you replan it. That spends no check, and is worth doing:
- after an extra check, as when your user presses refresh
- after your client has slept through some checks
- to give a slow job a later deadline or a larger budget, even if it has run out of checks

**Don't replan a batch from the first of its jobs to finish.** Those are the quickest, and jobs that are still running teach nothing, so the rest spend their checks too soon. With 12 checks each, a new kind's 100 jobs of 5 to 10 minutes are noticed 132 seconds late if they're left alone, and 199 if the rest are replanned whenever some are finished.

```stet
import you/pollplan { Limits, Planner }

fn main() {
  var limits = Limits { budget: 6, min_gap: 1s, max_gap: 30m, deadline: 1h }
  var planner = Planner()
  duration = 70m

  // The build began 5 minutes ago.
  var job = planner.take_over("build", 5m, limits)

  // The user presses refresh, which spends a check.
  job.report(6m, :running)
  planner.replan(edit job, 6m, limits)

  while job.next_check() is some(due) {
    job.report(due, if due >= duration { :done } else { :running })

    // The build is slow, so it gets another hour and four more checks, once.
    if job.next_check() is none and not job.is_done() and limits.deadline == 1h {
      limits = Limits { ..limits, budget: 10, deadline: 2h }
      planner.replan(edit job, due, limits)
    }
  }

  planner.finish(job)  // Only now is it over.
  if job.evidence.first_done() is some(at) {
    Console.print("noticed {(at - duration).seconds()}s late, by check {job.checks_made}")
  }
}
```

That's examples/replan.stet. **Finish an extended job only once, at its real end.** If you also finish it when it first runs out of checks, it counts twice, and once as given up on.

`now` and the deadline count from the job's start, and the budget includes the checks already made. The first new check is never before `now`, and is within the gaps of the latest check, answered or not. If the maximum gap has already passed, it's due exactly `now`. The new checks suit a job that was running at its latest check, and may have finished since. A job that's been seen done is left as it is.

A `now` that's negative, or before the latest check, is refused with `:now_too_early`. The other reasons are those of `start`, for the checks still to come. `:budget_too_small(needed)` gives the whole budget, and `:deadline_too_far(furthest)` gives the furthest that 200,000 more checks can reach.

## Distant deadlines
With nothing learned about a kind, the limits are the only hint of how long it takes. A deadline more than 7 days away suggests no slower a job than a deadline of 7 days does, and the last check is still on the real deadline. A distant deadline still uses up checks, so a realistic one serves better. With 12 checks and no limit on the gaps, a new kind's first check is after 8 minutes for a deadline of 7 days, 15 for a year, and 49 for the longest Duration.

The deadline can be at most 200,000 maximum gaps away, which is nearly 139 days for a gap of a minute. Beyond that, `plan` and `start` fail at once with `:deadline_too_far(furthest)`. Bring the deadline in to `furthest`, or raise the maximum gap.

A plan may spend 100,000 checks more than the maximum gap needs, so the largest has 300,000. Over a range of gaps and kinds of job, that took up to about 10 seconds and 430 MB to make.

## How it works
A job's duration lies between its last "running" and its first "done", so it's spread evenly over that span in a histogram, whose bins are 1 ms or about 1.6% wide. A job with a finish time goes whole into the bin that holds it. A job that was never seen done counts only as having lasted at least that long. Dynamic programming then picks the checks with the least expected wait, allowing a small chance that the next job is unlike all the others. Beyond all experience, and for a new kind, the gaps widen as in exponential backoff.

A plan of 10 checks takes about 0.2 ms, and one of 100,000 about a second. The planner never spends a check just to learn, so with a budget of three or four its picture stays coarse, unless you pass finish times. It can even notice quick jobs later than if it had learned nothing. That happens with a budget of two, and with larger budgets if the deadline is distant.

## What's proved
No call into the package panics or loops forever, whatever it has learned or read back. So any limits get a plan or a refusal.

### Plans
These hold for `plan` and `start`, and for the new checks after a replan or a take-over.
- The checks strictly increase, keep the minimum and maximum gaps, and end on the deadline. They fit what's left of the budget, and there are at most 300,000.
- The first new check is never before `now`. If the maximum gap has already passed, it's due exactly `now`, which is the one exception to the gaps.
- You're refused only if `now` is too early, the limits allow no gap at all, or no plan of 200,000 checks or fewer meets them.
- A deadline that takes over 200,000 checks to reach is always refused. The `furthest` in a refusal is as far as 200,000 reach, and is accepted with the same budget and gaps.
- Once the checks are later than all the jobs that a kind remembers, the gaps between them never get shorter.
- With nothing learned, a deadline beyond 7 days gives the same guess at a job's length as one of 7 days. That the checks follow from that guess is only tested.

### Following a job
- If you report each check on time, you're asked for just the planned ones.
- Whatever you report, the next check keeps the gaps from your latest one, with that one exception. It's never before the `now` of the last accepted replan, or beyond the budget.
- Whatever you report, a job isn't given up on until it has been checked at or after its deadline, or its budget is spent. After a replan, those are the new deadline and budget.
- A job that ends by the deadline is seen done, however late your checks are, so long as each is answered truthfully and none is early or extra. Its true duration is between its last "running" and its first "done".
- A report spends one check. It drops only the planned checks that were due, or the next one if the budget has no room for it. A refused report changes nothing.
- Two accepted reports leave a job the same in either order, whatever finish times they give.
- Replanning keeps a job's kind, evidence, count of checks and latest check. A refused replan changes nothing. Replanning a job that's been seen done changes nothing either, and is never refused.
- Taking over at time zero gives the same job as `start`.

### Finish times
- A finish time never changes whether a report is accepted, why it's refused, the checks made or still to come, or when the job was last seen running and first seen done.
- `finish_time()` returns the earliest that came with an accepted "done", if that's after the last "running" and before the first "done". Otherwise it's none.

### Learning
- A job whose `finish_time()` isn't none counts as one job, all in the bin that holds that time.
- Any other job that was seen done is spread evenly from its last "running" to its first "done", to within a billionth of a job in each bin. It's never recorded as a moment.
- Whatever a server says, a job is never counted as done in a bin that's wholly before its last "running" or after its first "done". One that was never seen done is counted as done in no bin.
- No bin is wider than 1 ms or a 64th of its start, whichever is more.
- Each job that's learned fades the earlier ones of its kind by one part in `memory`. Learning or forgetting one kind changes no other kind, and never `memory`.

### Where the proofs stop
- The rules on learning are about what goes into the bins. What a plan or `share_done_by` makes of the bins is only tested, and nothing proves that learning shortens the wait. Both assume that jobs that were given up on ended like those that were watched longer, even if only one was. Faded jobs count for what's left of them: if they add up to a tenth of a job, they speak for at most a tenth of all the jobs. So one that ran thousands of times as long as the others were watched can still draw some checks away from them, if the deadline is further still.
- The 7-day rule ends once a kind has learned its first job. After that, a distant deadline with a small budget can put off the first check further. With 3 checks and a deadline of a year, one-minute jobs are noticed 6 hours late at first, and 25 hours late from then on.
- A wrong finish time that falls between your two checks can't be told from a true one, and is learned. That includes one from a server that only tells the time, if it's a moment before your "done". It also includes one that's cut to the whole second, so add to those as "Finish times" says.
- Gaps that never get shorter may all be equal, as they are when a limit or a large budget leaves no choice. That rule is about the plan: a late check lengthens one real gap and shortens the next.
- A kind remembers jobs that were given up on, and those that have all but faded. With the default memory, one job that ran to the deadline is remembered for about 1,700 more, and until then the proof says nothing about widening.
- Nothing notices a repeat. A job that's finished or recorded twice counts twice, and a check that's reported twice spends two.
- The proofs assume that memory doesn't run out. A plan's size is proved, but the time and memory that it takes to make are only measured. Some also assume a deadline under 18,000 years, and at most 2^55 checks made.

## What's checked at run time
- Saved data is checked as it's read. It's refused if its bins are too wide or don't join up, a span is empty, a job that was never seen done has a finish time, or a job's planned checks are out of order, over its budget, or before the time at which they were planned.
- `Planner(memory)` panics in your own code unless `memory` is from 1 to 1,000,000.

## What's only tested
- That the checks are well placed. On generated jobs and budgets of up to 13, a plan's lateness must be within 10% of a textbook table's, under a forecast and scoring that share no code with the package. It must also be within 10%, plus a bin's width, of a plan that knew the jobs' exact durations. The search alone is compared with such a table, and whole plans with a fixed interval and a fine grid. Replanned checks must be within 10% of the table's too, for a job that was running at its latest check.
- That tight gaps are no obstacle. With a minimum gap of at least half the maximum, and up to 126 checks to the deadline, a plan or a replan must be within 1% of a gap of the best that the search finds among all the times that it could reach. Longer plans are tried with jobs that end in their first 20 gaps.
- That the gaps really grow beyond experience. With loose limits each must be longer than the one before, and otherwise they must double as the wait grows fivefold, unless they're near the minimum or maximum gap.
- The forecast, and `share_done_by`. For spans that start and end on the edges of bins, it must be within 0.001 of a model that has no histogram. It blurs other spans, and finish times, by up to a bin, so even most of a job can count as done up to a bin before it was last seen running.
- That a job whose finish time is set aside leaves exactly the same planner as one with none. The proof allows each bin a billionth of a job.
- That finish times shorten the wait, and that they survive saving. Jobs and evidence from before there were finish times open with none.
- That a faded job, or part of one, can't make all the jobs that were given up on look done.
- That a job that has faded to 0.00004 makes the others at most 5% later, even if they were all given up on. It's tried with old jobs up to 100 times as long as the others were watched.
- That a check moves no further than the gaps require, after one that was early or late.
- Following jobs that change speed, the reason and the budget that are given in a refusal, and that saved data reads back the same, even a check that's past the maximum gap. A saved job of over 300,000 checks still opens, and one from before there was replanning can be replanned.

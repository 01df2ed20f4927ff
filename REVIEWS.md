# Reviews

## 2027-01-06, at f74431a
I found no bug in the code, and one in README.md.

### Bug
The example under "Finish times" doesn't compile for a user. Add the package as README.md says, with `stet add DIR you/pollplan`, and run that example. It should print three lines, as it does in examples/. It fails with `unknown-module`, at `import pollplan`. The next commit corrects README.md.

### Gaps that could hurt a user, for the owner to decide
Each follows a rule or a gap that's written down. Unless it says otherwise, the planner is a default one, the gaps are 1 second to the deadline, the deadline is an hour, and each check is on time.

1. **Learning can make quick jobs later for good, and not only with a budget of two.** A distant deadline does the same to larger budgets. This is how late one-minute jobs are noticed, with no finish times:

   | Budget | Deadline | Job 1 | Job 2 | Job 1,000 |
   |-:|-|-:|-:|-:|
   | 2 | an hour | 50 s | 204 s | 204 s |
   | 3 | 30 days | 2.5 h | 5.4 h | 5.4 h |
   | 3 | a year | 6 h | 25 h | 25 h |
   | 3 | the longest Duration | 9 days | 394 days | 9.6 years |
   | 6 | the longest Duration | 5.7 h | 32 h | 43 h |

   You asked that a far deadline not put off the first check for years. The 7-day rule stops that only until a kind's first job is learned.
2. **Finish times that are a little early can be much worse than none.** Take 400 jobs of 60.05, 60.15 and so on to 60.95 s, with a budget of 3. The last 100 are noticed 25 s late with no finish times, 1 s late with exact ones, and **216 s** late with ones cut to the whole second, as many servers give them. With a budget of 4 that's 9 s, 1 s and 24 s, and with 12 there's no difference. A clock that's 30 s behind takes five-minute jobs from 41 s to 467 s, with a budget of 3.
3. **A server that only tells the time is believed, unless it's right to the microsecond.** If each finish time is 5 ms before the check, five-minute jobs with a budget of 12 are noticed 56 s late, against 2 s with none. The planner then learns, in effect, the moment of noticing, which SPEC.md is against. This bears on the open question in NOTES.md: the rule on exact ties catches few such servers.
4. **One job can speak for all that were given up on.** Record 99 jobs that were last seen running at an hour, and one that was done at 2 hours with a finish time of 70 minutes. `share_done_by` says that every job is done by 72 minutes.
5. **Taking over jobs that ended long ago makes a kind look slow.** After 20 one-minute jobs, take over 100 more at 8 hours, with a deadline of 9, and finish each as done at its first check. The share done within an hour is then 0.21, and the next plan has one check in its first six minutes, where it had six.
6. **Repeats aren't noticed.** With a budget of 3, reporting the first check twice moves the next one from 10 minutes to an hour. Twelve refreshes in 12 s end a job with a budget of 12. A job that's recorded twice counts twice.
7. **The blur of a bin can be nearly a whole job.** For one job that was running at 308 s and done at 308.2 s, the share done by 308 s is 0.91. README.md called that "a little".

### What else I tried
All of it was through callers that aren't committed.
- **Placement:** about 26,000 random cases, with budgets up to 2,000, deadlines up to the longest Duration, and some jobs under way. Tighter limits never gave a plan that was over 15% better by the package's own forecast, and in the 23,000 that I looked at more closely, never over 2%.
- **Size:** plans of 300,000 checks took under 7 s and about 430 MB, with flat, sharp and empty histograms. Reporting all 300,000 took about 10 s more.
- **Saving:** odd kinds (empty, NUL, quotes, two spellings of "é"), 3,000 kinds in 103 MB, a job of 300,000 checks, and the most extreme finish times all read back. A job cut short at any byte was refused, and so were a job read as a planner and each edit that README.md says is refused.
- **Whole runs:** jobs that get quicker, one that times out among good ones, a replan after an unanswered check, and a late check near the deadline.

## 2027-01-06, at 1045d7c
This second review looked where the first didn't. I found two bugs, both in where the checks go. Neither breaks a limit. Unless it says otherwise, the planner is a default one, each check is on time, and there are no finish times.

### Bugs, worst first
1. **One old job that has all but faded puts off the checks by hours, for a kind whose jobs were given up on.**
   - **Input:** Record one job that was running at 19 h and done at 20 h. Then run and finish 1,000 of that kind that take 11, 12 and so on to 60 minutes, over and over, with a budget of 12, gaps of 1 s to 24 h and a deadline of 10 minutes. They all time out. Now raise the deadline to 24 h, and plan.
   - **Right answer:** Nearly the plan that you get without the old job. That has checks at 15, 23, 35 and 53 minutes, and notices those jobs **9 minutes** late on average. NOTES.md says that a job that has faded to a tenth "speaks for at most a tenth of all the jobs". This one has faded to 0.00004, which is also what `share_done_by` gives for 24 h.
   - **What it did:** The first check is at 3.8 h, and nine of the twelve come after 20 h. The jobs are noticed **3.2 hours** late. Extending a timed-out job by `replan`, with 12 more checks, gives 3.4 hours. If every second one of the 1,000 is done in a minute instead, the slow ones are noticed 93 minutes late, against 8. It's as bad after 1,300 jobs as after 500, and gone after 1,600.
2. **When the minimum gap is close to the maximum, a plan can notice jobs twice as late as it need.**
   - **Input:** Record 100 jobs that were running at 370 s and done at 390 s. Plan with a budget of 13, gaps of 90 to 100 s and a deadline of 1,200 s.
   - **Right answer:** One about as good as checks at 100, 200, 300 and 390 s, and then every 90 s. That meets the limits, and notices such jobs **10 s** late on average. Rule 7 in NOTES.md asks for the least wait, and README.md holds budgets of up to 13 to within 10% of a table's.
   - **What it did:** It checks every 100 s, which is **20 s** late, and leaves a check unspent. A budget of 100 gives the same plan. This isn't the blur of a bin: by the package's own forecast, the two plans are 20.4 and 13.7 s late.
   - **Another input:** Record spans of 255 to 276, 371 to 384 and 476 to 482 s in turn, 100 times. Plan with a budget of 13, gaps of 85 to 103 s and a deadline of 826 s. By its own forecast the plan is 22.2 s late, where checks at 95, 190, 287, 390, 485, 570, 655, 740 and 826 s are 13.2 s late.
   - It's rare: see "Placement" below.

### Gaps that could hurt a user, for the owner to decide
Unless it says otherwise, the budget is 12, the gaps are 1 second to an hour, and the deadline is an hour.

1. **A large batch teaches only its slowest jobs.** They're finished last, and fade the rest. Start 1,000 jobs together that take from 10 to 600 s, evenly, and finish each as it's seen done. The first batch is noticed 96 s late, and the next ones 124, 56 and 98 s. After six batches the share done by 5 minutes is 0.008, where the truth is 0.49. Finishing them in a random order gives 33 s, and a memory of 10,000 gives 29 s. README.md doesn't say that `memory` should be well above a batch's size.
2. **Replanning a batch from its first jobs to finish, as README.md advises, made it later in each of six trials.** The first to finish are the quickest, and those still running teach nothing. Start 100 jobs of a new kind that take from 303 to 600 s, and replan the rest whenever one is finished. They're noticed 199 s late, against 132 s with no replanning. For a mix of 20 s and 8 minutes, it's 114 s against 71 s.
3. **With a small budget, one failed check is costly.** After 200 five-minute jobs with finish times and a budget of 3, the next is noticed 4 s late. If that check gets no answer, it's 16 minutes, with or without a replan.
4. **Equal gaps don't suit a real clock.** Take both gaps as 10 s, a deadline of 100 s and a budget of 100. If each check is 1 ms late, every replan is refused. If each is 1 ms early, so is every replan, and an eleventh check is asked for 10 s past the deadline.

### What else I tried
All of it was through callers that aren't committed.
- **Placement:** 3,872 random plans against a table of my own, which may check at any whole second. They had up to 12 clusters of jobs, a memory of a million, tight gaps, and up to 59 checks more than the maximum gap needs. Four were over 10% later than the table's, which led to bug 2.
- **Old saves:** planners and running jobs that five earlier commits wrote, back to 42103fe, all open today. Each planner is saved again byte for byte, and each job can be replanned and finished with a finish time.
- **Slow calls:** examples/wait.stet, with status calls that take up to twice its deadline. No report was refused in 3,600 jobs.
- **Whole runs:** jobs that get 10 s slower after their finish times were learned, which takes at most three jobs to follow, and 50 jobs that were dropped early after 100 good ones, which hardly moves the plan.

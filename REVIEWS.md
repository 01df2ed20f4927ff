# Reviews

## 2027-01-06, at f74431a
I found no bug in the code, and one in README.md.

### Bug
The example under "Finish times" doesn't compile for a user. Add the package as README.md says, with `stet add DIR you/pollplan`, and run that example. It should print three lines, as it does in examples/. It fails with `unknown-module`, at `import pollplan`. The next commit corrects README.md.

### Gaps that could hurt a user, for the owner to decide
Each follows a rule or a gap that's written down. Unless it says otherwise, the planner is a default one, the gaps are 1 second to the deadline, the deadline is an hour, and each check is on time.

1. **Learning can make quick jobs later for good, and not only with a budget of two.** A distant deadline does the same to larger budgets. This is how late one-minute jobs are noticed, with no finish times:

   | Budget | Deadline | Job 1 | Job 2 | Job 1,000 |
   |-:|-|-:|-:|-:|
   | 2 | an hour | 50 s | 204 s | 204 s |
   | 3 | 30 days | 2.5 h | 5.4 h | 5.4 h |
   | 3 | a year | 6 h | 25 h | 25 h |
   | 3 | the longest Duration | 9 days | 394 days | 9.6 years |
   | 6 | the longest Duration | 5.7 h | 32 h | 43 h |

   You asked that a far deadline not put off the first check for years. The 7-day rule stops that only until a kind's first job is learned.
2. **Finish times that are a little early can be much worse than none.** Take 400 jobs of 60.05, 60.15 and so on to 60.95 s, with a budget of 3. The last 100 are noticed 25 s late with no finish times, 1 s late with exact ones, and **216 s** late with ones cut to the whole second, as many servers give them. With a budget of 4 that's 9 s, 1 s and 24 s, and with 12 there's no difference. A clock that's 30 s behind takes five-minute jobs from 41 s to 467 s, with a budget of 3.
3. **A server that only tells the time is believed, unless it's right to the microsecond.** If each finish time is 5 ms before the check, five-minute jobs with a budget of 12 are noticed 56 s late, against 2 s with none. The planner then learns, in effect, the moment of noticing, which SPEC.md is against. This bears on the open question in NOTES.md: the rule on exact ties catches few such servers.
4. **One job can speak for all that were given up on.** Record 99 jobs that were last seen running at an hour, and one that was done at 2 hours with a finish time of 70 minutes. `share_done_by` says that every job is done by 72 minutes.
5. **Taking over jobs that ended long ago makes a kind look slow.** After 20 one-minute jobs, take over 100 more at 8 hours, with a deadline of 9, and finish each as done at its first check. The share done within an hour is then 0.21, and the next plan has one check in its first six minutes, where it had six.
6. **Repeats aren't noticed.** With a budget of 3, reporting the first check twice moves the next one from 10 minutes to an hour. Twelve refreshes in 12 s end a job with a budget of 12. A job that's recorded twice counts twice.
7. **The blur of a bin can be nearly a whole job.** For one job that was running at 308 s and done at 308.2 s, the share done by 308 s is 0.91. README.md called that "a little".

### What else I tried
All of it was through callers that aren't committed.
- **Placement:** about 26,000 random cases, with budgets up to 2,000, deadlines up to the longest Duration, and some jobs under way. Tighter limits never gave a plan that was over 15% better by the package's own forecast, and in the 23,000 that I looked at more closely, never over 2%.
- **Size:** plans of 300,000 checks took under 7 s and about 430 MB, with flat, sharp and empty histograms. Reporting all 300,000 took about 10 s more.
- **Saving:** odd kinds (empty, NUL, quotes, two spellings of "é"), 3,000 kinds in 103 MB, a job of 300,000 checks, and the most extreme finish times all read back. A job cut short at any byte was refused, and so were a job read as a planner and each edit that README.md says is refused.
- **Whole runs:** jobs that get quicker, one that times out among good ones, a replan after an unanswered check, and a late check near the deadline.

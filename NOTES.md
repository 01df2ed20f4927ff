# Notes

## Rules that must always hold
1. My checks come strictly one after another, never closer than my minimum gap or further apart than my maximum. The one exception is that if the maximum gap has passed when I replan or take over a job, its check is due exactly then.
2. I'm never asked to make more checks than my latest budget, which is for the job's whole life.
3. Whatever limits I give, I get a plan of at most 300,000 checks or a refusal, which changes nothing at all. Given a valid time, I'm refused only if no 200,000 further checks or fewer could meet my limits, or if they allow no gap, even where a single check, due now, would need none. So what's been learned never decides a refusal.
4. A job is never recorded as having finished at the moment I noticed it. Unless it has a finish time that can be trusted, it's planned and learned from my own checks alone, and counts evenly over the time since I last saw it running.
5. A job that I gave up on is never recorded as finished.
6. Once a job has outlasted all experience, the gaps between my planned checks never get shorter. That leaves out the wait for the first check after a replan, and the real gap after a check that I made late.
7. My checks go where they shorten the expected wait the most, however close my minimum gap is to my maximum.
8. My job isn't given up on before its deadline while its budget has a check left.
9. I'm never asked for a check before the time that I gave in my last accepted replan, even if I report an older check afterward. An earlier replan's time no longer binds, even if it was later.
10. Replanning never changes what's known about my job.
11. A finish time never changes whether my report is accepted, or how many checks I've spent.
12. A job that has all but faded hardly changes how late the others are noticed, even if they were all given up on. The limit is that plans give it the same say as the shares done do. So one that ran thousands of times as long as the others were watched can still delay them, if the deadline is further still.

## Other rules
- If there are several reasons to refuse a plan, the first of these is given: now too early, no gap allowed, deadline too soon, deadline between checks, budget too small, deadline too far. So a budget is called too small even if the one that's needed is over 200,000.
- Limits are refused if no run of allowed gaps ends exactly on the deadline, as with gaps of just 10 s and a deadline of 25 s.
- A minimum gap of zero or less means no minimum, and checks are then at least a microsecond apart.
- A plan may leave some of its budget unspent where the gaps leave no useful room.
- Reports may come in any order, and a job is taken to be running at its start. So "done" is refused at time zero, as it is at the same time as "running". Every report is refused once a job has counted 2^56 checks, as only edited saved data could say.
- A late check drops the planned ones that it missed, and delays the next to keep the minimum gap, even past the deadline. It moves no others.
- An early or extra check takes the place of the next planned one only if the budget has no room for both. The budget outranks the check at the deadline, so extra checks can end a job early.
- A plan expects the jobs that were given up on, and that no job that was watched longer speaks for, to finish at any time after they were last seen. `share_done_by` never counts them as done.
- Experience fades with each new job of the same kind, and not with time. A job with no answered check teaches nothing, and fades nothing.
- Kinds are compared by their exact text.
- Saved data is refused if its bins are too wide or don't join up, a span is empty, a job that was never seen done has a finish time, or a job's planned checks are out of order, over its budget, or before the time at which they were planned.

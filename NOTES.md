# Notes

## Open questions about the spec
- Should a plan give a faded job less say than `share_done_by` does? They give it the same, which strains rule 14 when it's vastly longer than the rest. After one that was given up on at 30 days, with a deadline of a year, jobs that timed out at 10 minutes are noticed nearly four times as late once it has faded to 0.007, and no later at 0.00004. Jobs that timed out at 30 seconds are still a third later then.

## Rules that must always hold
1. My checks come strictly one after another, never closer than my minimum gap or further apart than my maximum. The one exception is that if the maximum gap has passed when I replan or take over a job, its check is due exactly then.
2. I'm never asked to make more checks than my latest budget, which is for the job's whole life.
3. Given a valid time, I'm refused only if no 200,000 further checks or fewer could meet my limits. Limits that allow no gap at all are refused even where a single check, due now, would need none.
4. A job is never recorded as having finished at the moment I noticed it. Unless it has a finish time that can be trusted, it counts evenly over the time since I last saw it running.
5. A job that I gave up on is never recorded as finished.
6. Once a job has outlasted all experience, the gaps between my planned checks never get shorter.
7. My checks go where they shorten the expected wait the most, however close my minimum gap is to my maximum.
8. My job isn't given up on before its deadline while its budget has a check left.
9. Whatever limits I give, I get a plan or a refusal, and no plan has more than 300,000 checks.
10. However often I replan, I'm never asked for a check before the time that I gave.
11. Replanning never changes what's known about my job, and a refusal changes nothing at all.
12. A finish time never changes whether my report is accepted, or how many checks I've spent.
13. A job with no finish time, or one that's set aside, is planned and learned from my own checks alone.
14. A job that has all but faded hardly changes how late the others are noticed, even if they were all given up on.

## Other rules
- A deadline ends the plan, and the last check falls exactly on it. Whether limits are refused never depends on what's been learned, so one slow job can never get later plans refused.
- The widening checks count against the budget.
- The gaps apply to the first check too, measured from the latest check, or the job's start if there's none.
- The time that binds a job is that of its last accepted replan, even if an earlier one gave a later time. It still binds if an older check is reported afterward.
- After a replan, rule 6 is about the gaps between the new checks. The wait for the first may be longer than the gap after it.
- The time is checked before the limits. Their reasons come in this order: no gap allowed, deadline too soon, deadline between checks, budget too small, deadline too far.
- A minimum gap of zero or less means no minimum, and checks are then at least a microsecond apart.
- Limits are refused if no run of allowed gaps ends exactly on the deadline, as with gaps of just 10 s and a deadline of 25 s.
- A deadline is refused as too far only if nothing else is wrong. So a budget that's too small is reported first, even if the one that it asks for is over 200,000.
- A saved job opens however many checks it holds.
- A plan may leave some of its budget unspent where the gaps leave no useful room. It spends at most 100,000 checks more than the maximum gap needs.
- A job is taken to be running at its start, so "done" at time zero is refused. So is "done" at the same time as "running".
- Reports may come in any order. A refused one changes nothing, and spends no check.
- A job that has counted 2^56 checks, as only edited saved data could say, refuses any more reports.
- A late check drops the planned ones that it missed, and delays the next to keep the minimum gap, even past the deadline. It moves no others, so the real gap after it can be shorter than the one before. Rule 6 is about the planned times.
- An early or extra check takes the place of the next planned one only if the budget has no room for both. The budget outranks the check at the deadline, so extra checks can end a job early.
- No check is spent just to learn, however small the budget.
- A job that's finished twice counts twice.
- A job that was given up on is expected to be like those that were watched longer. But a job that has faded to a tenth, or a tenth of one's span, speaks for at most a tenth of all the jobs. A plan expects the rest to finish at any time after they were given up on, though `share_done_by` never counts them as done.
- A job with no answered check teaches nothing, and doesn't fade the earlier ones.
- Experience fades with each new job of the same kind, and not with time. Kinds are compared by their exact text.

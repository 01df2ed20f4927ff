# Notes

## Open questions about the spec
- **What ends a plan?** The spec gives a budget and two gaps, but a finite budget has to stop somewhere. Here the caller also gives a deadline, and the last check falls exactly on it. So whether a plan is impossible depends on the limits alone, and one slow job can never get later plans refused.
- **Do the widening intervals count against the budget?** Here they do, since "no plan exceeds its check budget". They are the end of the plan, and stop at the deadline.
- **Do the gaps apply to the first check?** Here they do, measured from the job's start.
- **Should the widening intervals hold when checks are late?** Here rule 6 holds for the planned times. A late check doesn't move the later ones, except to keep the minimum gap, so the real gap after it can be shorter than the one before. Otherwise one long pause would stretch every remaining gap.
- **Should an extra check be allowed to use up the one at the deadline?** Here it is, when it's the last of the budget, so a job can then be given up on early. The other choice is to go over the budget, which rule 2 forbids.
- **Should a tiny budget spend checks on learning?** Here it doesn't. With 2 checks and a deadline of 30 minutes, jobs of 20 s end up noticed 111 s late, against 35 s with nothing learned.
- **Should finishing a job twice be refused?** Here it counts twice. Refusing it would need an id for each job, kept in the planner.

## Rules that must always hold
1. My checks come strictly one after another, never closer than my minimum gap or further apart than my maximum.
2. I'm never asked to make more checks than my budget.
3. I'm refused only if no plan of 200,000 checks or fewer could meet my limits.
4. A job is never recorded as having finished at the moment I noticed it. It counts evenly over the time since I last saw it running.
5. A job that I gave up on is never recorded as finished.
6. Once a job has outlasted all experience, the gaps between my checks never get shorter.
7. My checks go where they shorten the expected wait the most.
8. My job isn't given up on before its deadline while its budget has a check left.
9. Whatever limits I give, I get a plan or a refusal, and no plan has more than 300,000 checks.

## Other rules
- A minimum gap of zero or less means no minimum, and checks are then at least a microsecond apart.
- Limits are refused if no run of allowed gaps ends exactly on the deadline, as with gaps of just 10 s and a deadline of 25 s.
- A deadline is refused as too far only if nothing else is wrong. So a budget that's too small is reported first, even if the one that it asks for is over 200,000.
- A saved job opens however many checks it holds.
- A plan may leave some of its budget unspent where the gaps leave no useful room. It spends at most 100,000 checks more than the maximum gap needs.
- A job is taken to be running at its start, so "done" at time zero is refused. So is "done" at the same time as "running".
- Reports may come in any order. A refused one changes nothing, and spends no check.
- A job that has counted 2^56 checks, as only edited saved data could say, refuses any more reports.
- A late check drops the planned ones that it missed, and delays the next to keep the minimum gap, even past the deadline. An early or extra check takes the place of the next planned one only if the budget has no room for both. The last can then come before the deadline.
- A job that was given up on is expected to be like those that were watched longer. But a job that has faded to a tenth, or a tenth of one's span, speaks for at most a tenth of all the jobs.
- A job with no answered check teaches nothing, and doesn't fade the earlier ones.
- Experience fades with each new job of the same kind, and not with time. Kinds are compared by their exact text.

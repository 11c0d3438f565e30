# Notes

## Open questions
- **What if the doubled grant is more than the whole budget?** The job could never start, and a smaller grant wouldn't be exactly double. So it's marked failed at once, with its peak size, even though it has retries left.
- **May a small job pass a large one that doesn't fit yet?** Not here. Jobs start strictly in order, so a large job can't be starved, at the cost of some idle memory.
- **Should the queue outlive its daemon?** It doesn't. Stopping the daemon stops the running jobs and forgets the waiting ones, and job numbers start again at 1.
- **Should shared pages count once?** A job's size is the sum of its processes' `VmRSS`, so a page that forked workers share counts once for each of them.

## Rules that must always hold
1. The grants of the running jobs never add up to more than the budget.
2. When my job is requeued, its grant is exactly twice what it was.
3. My job is never retried more than twice. If it overruns a third time, it's marked failed with its peak size.
4. My job's retry never starts while a process from its last attempt is alive.
5. My job is only stopped for memory if it was really seen over its grant. A size with a missing or malformed unit is rejected, and never guessed at.
6. My job runs as me, and only I or root can cancel it.

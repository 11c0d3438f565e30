# Notes

## Open questions
None.

## Rules that must always hold
1. The grants of the running jobs never add up to more than the budget.
2. When my job is requeued, its grant is exactly twice what it was.
3. My job is never retried more than twice. If it overruns a third time, it's marked failed with its peak size.
4. My job's retry never starts while a process from its last attempt is alive.
5. My job is only stopped for memory if it was really seen over its grant. A size with a missing or malformed unit is rejected, and never guessed at.
6. My job runs as me, and only I or root can cancel it.
7. A job is never listed as `done` if the queue killed any process of its last attempt.
8. A page of my job's memory counts once, however it's shared or mapped, so forking alone never gets my job stopped.
9. A job that stays over its grant is still stopped, however it spreads that memory over its processes. Where /proc can't settle its size, this gives way to rule 8, and the job counts for less.
10. While my job is first in line, no job that passes it ever makes its reserved start later.
11. My job is never stopped for time before its attempt has had its whole limit.
12. A job that's stopped for time is never retried, or listed as `done`.
13. Once my extension is accepted, my job is never stopped for time before its attempt has had the new limit.
14. Only I or root can extend my job, and an extension that's refused changes nothing.
15. When my job is killed for an overrun, none of its processes carries on after seeing another one killed.
16. Jobs are watched, and commands are answered, whether or not anyone is reading the log.

## Other rules
- A time limit is optional. It's a whole number above 0 and then a lowercase s, m, h or d, up to 365d.
- `memq extend` adds to the limit of a waiting or running job, as often as it's asked. The new limit counts from the attempt's start, sets when the job is due, and holds for any retry. A waiting job keeps its place. No limit can be shortened or removed.
- An extension is refused as a cancel is, and then, in this order, if the job is stopping for any reason, has no limit, would have one of over 365d, or has passed the first in line and would make its reserved start later. That goes for root too. Any other job's extension may put off that start.
- A running job has passed each older job that was waiting when its attempt started, and hasn't started since, whether or not that job was first in line then.
- Each attempt gets the whole limit, which includes its leftovers' 5 seconds. At the limit it's stopped as by a cancel, and is then listed as `timeout`, whatever its exit code.
- Whichever of an overrun and the limit the daemon sees first decides whether the job is retried. If it finds both at once, that's the limit. A cancel outranks both.
- A job that has already ended when the daemon comes to stop it for time ends as it would with no limit.
- A running or stopping job is due to be gone 5 seconds after its limit, even if it has been canceled or has overrun. One with no limit is never due.
- The oldest waiting job is first in line, and starts as soon as it fits. Until then, its reserved start is the earliest moment at which it would fit, if every job stayed until it's due. That moment stays where it is if a job is overdue, so it can be in the past.
- A later job passes if it has a limit, fits now, and is either due by the reserved start or leaves room for the first in line then. Nobody passes a job that has no reserved start. Waiting jobs are tried oldest first, and only the first in line is protected.
- The list's TIME is how long the current or last attempt has run, rounded down. It's `-` for a job that's waiting or never started, which includes one whose first attempt couldn't start.
- A job whose doubled grant is over the budget fails at once, with its peak size, even if it has retries left.
- A log that can't be written, as when its reader has gone or its disk is full, is held back as an unread one is, and tried again. It doesn't stop the daemon, or delay its exit.
- The queue doesn't outlive its daemon. Stopping the daemon stops the running jobs and forgets the waiting ones, and job numbers start again at 1.
- A spike between two readings doesn't count, for an overrun or for the peak.
- Jobs wait when the daemon has too few open files to watch them. It refuses to start if its limit leaves no room for a job.
- The queue is for colleagues, and needn't hold off a hostile user.
- A grant that's over the whole budget is refused when it's submitted.
- A job may use exactly its grant. Only a larger size is an overrun, and swapped-out memory doesn't count.
- A job's size also includes its descendants that have left its process group, as under `timeout` or `setsid`. Once the job has outlived its group, a new group with the same ID isn't the job's.
- A job's size is the resident memory that its processes hold between them, including mapped files. A page that several of them share counts once, and a page that a worker has rewritten is that worker's own. A page that's also shared outside the job may count in whole or in part.
- Measuring or killing one job doesn't hold up the watching of the others, or the answers to clients.
- A process whose size is rejected, or can't be read, is left out of that reading, and that's logged once for each attempt.
- An overrun gets SIGSTOP at once, and SIGKILL as soon as all of the job has paused, or after a second. A cancel, a time limit or the daemon's shutdown sends SIGTERM, and SIGKILL 5 seconds later. A job that overruns meanwhile is killed as any overrun is.
- When a job's first process exits, or is killed by something other than the queue, its other processes get 5 seconds to end. Meanwhile the job is `running`, keeps its grant, and can overrun, run out of time or be canceled. If they all end in time, it ends as its first process did, whatever their exit codes. Otherwise they get SIGKILL, the log says so, and the job is listed as `error`, with no retry.
- A requeued job keeps its number and its place in the order. Unless that makes it first in line, it has to earn its pass again, with its doubled grant. Its peak is the largest size seen in any attempt, and is shown rounded up.
- Only an overrun is retried. A job that exits with an error, is killed by something else or can't start is listed as `error`.
- A job that's canceled while it's stopping for an overrun or for time isn't retried, and is listed as `canceled`.
- A job's standard input is empty. It gets the daemon's resource limits and priority. It gets its submitter's groups, unless that's the daemon's own user, whose jobs get the daemon's groups.
- A variable with a slash in its name isn't passed on. A job with more than about 14,000 variables can't start.
- Where the list would show more than 200 characters of a command, it shows the first 197 and `...`. A character is a Unicode code point, and the quotes that the list adds count. Once a job has ended, the daemon keeps no more of its command than that.
- Every user can see every job's command, but not its variables. A client only submits to a daemon that's root's or its own user's.
- If the daemon makes its folder, every user may enter it, whatever the umask. A folder that exists keeps its permissions.
- A command exits with 1 if it's refused or the daemon can't be reached, and with 2 for a wrong command line. It also exits with 1 if it has sent its request and gets no answer in a minute, and then says that the request may have been carried out.

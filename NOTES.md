# Notes

## Open questions
None.

## Rules that must always hold
1. The grants of the running jobs never add up to more than the budget.
2. When my job is requeued, its grant is exactly twice what it was, and that happens at most twice. If it overruns a third time, it's marked failed with its peak size.
3. My job's retry never starts while a process from its last attempt is alive.
4. My job is only stopped for memory if it was really seen over its grant. A size with a missing or malformed unit is rejected, and never guessed at.
5. A page of my job's memory counts once, however it's shared or mapped, so forking alone never gets my job stopped.
6. A job that stays over its grant is still stopped, however it spreads that memory over its processes. Where /proc can't settle its size, this gives way to rule 5, and the job counts for less.
7. When my job is killed for an overrun, none of its processes carries on after seeing another one killed.
8. My job is never stopped for time before its attempt has had its whole limit, with every extension that was accepted. Once it's stopped for time, it's never retried.
9. A job is never listed as `done` if it was stopped for time, or if the queue killed any process of its last attempt.
10. While my job is first in line, no job that passes it ever makes its reserved start later.
11. My job runs as me, and only I or root can cancel or extend it. An extension that's refused changes nothing.
12. Jobs are watched, and commands are answered, whether or not anyone is reading the log.

## Other rules
SPEC.md and README.md give the rest.

### Submitting and starting
- A grant that's over the whole budget is refused when it's submitted.
- A job's standard input is empty. It gets the daemon's resource limits and priority. It gets its submitter's groups, unless that's the daemon's own user, whose jobs get the daemon's groups.
- A variable with a slash in its name isn't passed on. A job with more than about 14,000 variables can't start.

### Measuring
- A job's size covers its process group and its descendants that have left the group, as under `timeout` or `setsid`. Once the job has outlived its group, a new group with the same ID isn't the job's.
- A job may use exactly its grant, and swapped-out memory doesn't count. Its peak is the largest size seen in any attempt, and is shown rounded up.
- A process whose size is rejected, or can't be read, is left out of that reading, and that's logged once for each attempt.

### Stopping and ending
- A cancel or the daemon's shutdown sends SIGTERM, and SIGKILL 5 seconds later. A job that overruns in those seconds, or in the ones after its time limit, is killed as any overrun is.
- Killing one job doesn't hold up the watching of the others, or the answers to clients.
- Whichever of an overrun and the limit the daemon sees first decides whether the job is retried. If it finds both at once, that's the limit. A cancel outranks both, so a job that's canceled while it's stopping is listed as `canceled`.
- A job that has already ended when the daemon comes to stop it for time ends as it would with no limit.
- During its leftovers' 5 seconds a job is `running`, keeps its grant, and can overrun or be canceled. If they all end in time, it ends as its first process did, whatever their exit codes. Otherwise they get SIGKILL, and the log says so.
- Only an overrun is retried. A job that exits with an error, is killed by something else or can't start is listed as `error`.

### Passing and extending
- A requeued job keeps its place in the order. Unless that makes it first in line, it has to earn its pass again, with its doubled grant.
- A job's due time stays as it is when the job is canceled, overruns or is overdue, so a reserved start can be in the past.
- A running job has passed each older job that was waiting when its attempt started, and hasn't started since, whether or not that job was first in line then.
- A refused extension gives the first reason that applies: there's no such job, it's another user's, it has ended, it's stopping, it has no limit, its limit would be over 365d, or it could delay a first in line that it has passed.

### The commands
- The list's TIME is rounded down. It's `-` for a job that's waiting or never started, which includes one whose first attempt couldn't start.
- A command that the list cuts is shown as its first 197 characters and `...`. A character is a Unicode code point, and the quotes that the list adds count. Once a job has ended, the daemon keeps no more of its command than that.
- Every user can see every job's command, but not its variables. A client only submits to a daemon that's root's or its own user's.
- A command exits with 1 if it's refused or the daemon can't be reached, and with 2 for a wrong command line. It also exits with 1 if it has sent its request and gets no answer in a minute, and then says that the request may have been carried out.

### The daemon
- It refuses to start if its limit on open files leaves no room for a job.
- If it makes its folder, every user may enter it, whatever the umask. A folder that exists keeps its permissions.
- A log that can't be written, as when its reader has gone or its disk is full, is held back as an unread one is, and tried again. It doesn't stop the daemon, or delay its exit.

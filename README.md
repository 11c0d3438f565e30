# memq
A job queue for one shared Linux machine. Each job declares a memory grant, and jobs start, in order, while the running grants fit the machine's budget. A job whose resident size goes over its grant is killed, and requeued with double the grant. After two such retries it's marked failed, with its peak size.

## Running it
Build it with `stet release -o out/memq`, and put out/ on the PATH. Start the daemon as root, so that it can run each job as the user who submitted it. It logs admissions, overruns, requeues and failures to standard error.

    memq serve --budget 16G

Then anyone on the machine can use it:

    $ memq submit --grant 12G sleep 600
    1
    $ memq submit --grant 8G sh -c 'echo hello'
    2
    $ memq list
    4G free of 16G
    JOB  USER  STATE    GRANT  PEAK  RETRIES  COMMAND
      1  ann   running    12G  1.8M        0  sleep 600
      2  ann   waiting     8G     -        0  sh -c 'echo hello'
    $ memq why 2
    job 2 is waiting: it needs 8G, and only 4G of 16G is free
    $ memq cancel 1
    job 1 is stopping: it was canceled, and its processes haven't all exited

- A job runs in the folder that it was submitted from, with the same variables and umask. Its output and errors are added to memq-JOB.out there. A retry runs the command again from its start.
- `memq list --all` includes the jobs that have ended, and `memq why` says how one ended.
- A size is a whole number and then K, M, G or T, which are powers of 1,024.
- The daemon's socket is in /run/memq. To try it without root, set `MEMQ_DIR` to a folder of your own, for both the daemon and its clients. It then runs only your jobs.
- Sizes are read about four times a second. A job that stays over its grant is killed at the next reading, or the one after if it's only over by memory that a new fork shares with its parent. A spike that falls between two readings isn't seen, so a job that's only over now and then can last longer. Leave some of the machine's memory out of the budget.
- The queue is kept in memory. Stopping the daemon stops the running jobs, and logs each job that's dropped.

## What's proved
- The grants of the running jobs, and of those that are still stopping, never add up to more than the budget. No command is started unless the schedule has just admitted it.
- The schedule picks the oldest waiting job, and only holds it back if its grant doesn't fit.
- A requeued grant is exactly twice the previous one, and no job is retried more than twice. A job that overran is always requeued if it has a retry left and the doubled grant is within the budget, unless it's canceled.
- A job is only requeued or failed for memory if the size that the schedule was given is over its grant. Measuring that size is only tested.
- The parser accepts a /proc status line exactly when it's a name, a colon, a number and ` kB`, and returns that number.
- The schedule only lets a job's owner, or root, cancel it, and a canceled job is never admitted again. Finding out who is asking is only tested.

## What's only tested
Everything that touches the system is tested with fakes, and by the scripts in test/ with real processes and real memory. That covers finding and measuring a job's processes, killing them, the log and the commands.

- That a stopped job's processes have all exited before its retry starts is checked at run time: a job keeps its grant until /proc shows none of them alive. That check is tested, but isn't proved.
- Running a job as another user is only tested with fakes. The scripts run everything as one user.

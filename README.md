# memq
A job queue for one shared Linux machine. Each job declares a memory grant, and jobs start, in order, while the running grants fit the machine's budget. A job that has a time limit may pass a larger one that's waiting. A job whose resident size goes over its grant is killed, and requeued with double the grant. After two such retries it's marked failed, with its peak size.

## Running it
Build it with `stet release -o out/memq`, and put out/ on the PATH. It needs Linux 4.14 or later, and the `env` of coreutils 8.30 or later. Start the daemon as root, so that it can run each job as the user who submitted it. It logs admissions, overruns, requeues, extensions, timeouts and failures to standard error.

    memq serve --budget 16G

Then anyone on the machine can use it:

    $ memq submit --grant 12G sleep 600
    1
    $ memq submit --grant 8G sh -c 'echo hello'
    2
    $ memq list
    4G free of 16G
    JOB  USER  STATE    GRANT  PEAK  RETRIES     TIME  LIMIT  COMMAND
      1  ann   running    12G  1.8M        0  0:00:04      -  sleep 600
      2  ann   waiting     8G     -        0        -      -  sh -c 'echo hello'
    $ memq why 2
    job 2 is waiting: it needs 8G, and only 4G of 16G is free
    $ memq cancel 1
    job 1 is stopping: it was canceled, and its processes haven't all exited

- A job runs in the folder that it was submitted from, with the same variables and umask. Its output and errors are added to memq-JOB.out there. A retry runs the command again from its start.
- If a script starts work in the background, as with `nohup work &`, end it with `wait`. Once a job's first process has ended, its others only get 5 seconds more. They're then killed, and the job is listed as `error`, whatever its exit code.
- `memq list --all` includes the jobs that have ended, and `memq why` says how one ended. The list cuts a command to 200 characters. Its TIME is how long the current or last attempt has run.
- A size is a whole number and then K, M, G or T, which are powers of 1,024.
- The daemon's socket is in /run/memq. To try it without root, set `MEMQ_DIR` to a folder of your own, for both the daemon and its clients. It then runs only your jobs.
- The daemon's limit on open files sets how many jobs it can watch at once, which is 288 under `ulimit -n 1024`. The rest wait.
- The queue is kept in memory. Stopping the daemon stops the running jobs, and logs each job that's dropped, with its whole command.
- The queue is for colleagues, and doesn't hold off a hostile user. One who keeps 128 connections busy locks out every other client, and a job that kills its tracker, the process that starts its command, can leave a process behind unwatched.

## If the log isn't read
The daemon never waits for its log, so Ctrl-S on its terminal, or a pipe that nobody reads, holds up nothing.

- Up to 8M of lines, which is about 100,000, are held back until the reader takes them. Beyond that they're dropped, and a line in their place later says how many, as in `warn: log lines were dropped count=12`.
- A daemon that's stopping also holds all its last lines, so that it can name every job that it drops. Once the jobs are gone, it waits for the reader until that has taken nothing for 5 seconds, or for 30 seconds in all. What's left then is lost, as it is after SIGKILL.
- A log can still hold up the daemon if it's a file on a disk that hangs, or a terminal that the daemon's user may not open again.

## Time limits and passing
`memq submit --time 90m`, or `-t`, gives a job a limit, which is a whole number and then s, m, h or d, up to 365d. Each attempt gets the whole limit, including its leftovers' 5 seconds. At the limit the job gets SIGTERM, and SIGKILL 5 seconds later. It's then listed as `timeout`, whatever its exit code, and isn't retried.

In return, a job with a limit can start ahead of its turn.

- A running job is *due* to be gone 5 seconds after its limit. One with no limit is never due.
- The oldest waiting job is first in line, and starts as soon as it fits. Until then, its *reserved start* is the earliest moment at which it would fit, if every job stayed until it's due.
- A later job passes it if it has a limit, fits now, and leaves that moment no later. So either it's due by then, or there's room for both then. The oldest are tried first, and only the first in line is protected.
- If the first in line needs the memory of a job that has no limit, it has no reserved start, and nobody passes it. So a limit on a long job helps everyone.

Here the budget is 16G, and job 2 is waiting for job 1's memory:

    $ memq list
    2G free of 16G
    JOB  USER  STATE    GRANT    PEAK  RETRIES     TIME    LIMIT  COMMAND
      1  ann   running    10G    8.2G        0  0:20:00  1:00:00  assemble
      2  bob   waiting    12G       -        0        -        -  align
      3  ann   running     3G    2.5G        0  0:02:00  8:00:00  count
      4  bob   waiting     2G       -        0        -  8:00:00  index
      5  ann   running     1G  700.0M        0  0:01:00  0:30:00  plot
    $ memq why 2
    job 2 is waiting: it needs 12G, and only 2G of 16G is free, so it's due to start within 0:40:05
    $ memq why 4
    job 4 is waiting: starting it now could delay job 2

Job 3 passed because job 2 only needs 12G of the 16G, and job 5 is due before job 1 is. Job 4 fits now, but it might still be there when job 1 has gone, and would leave only 11G beside job 3. With a limit of 30m, it would have passed too.

A reserved start assumes that jobs go when they're due. The daemon takes about a quarter of a second to see that one has gone, and longer while it's starting a crowd of jobs or if a process is stuck in a disk call. An older job that's requeued takes over as first in line.

## Giving a job more time
`memq extend` adds to the limit of a waiting or running job, so there's no need to ask for far more than you expect to use. The time is written as for `--time`.

    $ memq extend 3 30m
    job 3 now has a limit of 8:30:00

- A running attempt carries on, and its new limit still counts from its start. Any retry gets the new limit too, and a waiting job keeps its place.
- You can extend a job again, up to 365d in all, but can't shorten or remove its limit. Only its owner or root can extend it, and not if it has no limit or is already stopping.
- A job that has passed the first in line only gets time that leaves the reserved start no later. In the list above, jobs 3 and 5 can have any amount, since there's room for both beside job 2. If job 4 had just passed with a limit of 30m, it could have 10m more, and beyond that would be refused with `that job passed job 2, and that much more time could delay it`.
- That goes for root too. But while the first in line has no reserved start, such a job gets any extension.
- Only the first in line is protected, so an extension can hold up the second in line, for as long as it lasts.
- A running job that hasn't passed the first in line can put off its reserved start, as job 1 would.

## How a job is measured
A job's size is the resident memory that its processes hold between them, including mapped files. A page counts once, however many of them share it and however often it's mapped, and a page that a worker has rewritten is that worker's own. A page that's also shared outside the job, such as a library's, may count in part.

A job is killed at the first reading that finds it over its grant. All its processes are paused before any is killed, so none can act on another's death, as a pipeline's last stage would by saving half a result. One that hasn't paused after a second, as in a stuck disk call, is killed first, and the others follow.

- **A quick reading** is taken of every job about four times a second. It counts what the job is sure to hold: all that separate programs have allocated, and what forks were once found to have to themselves or have taken since, or else all that one process has allocated or inherited. It leaves out mapped pages, since it can't tell how many of them are the same.
- **A close reading** follows if the job might be over its grant, or might have passed its peak by more than 4M and 1%, or doubled it. It finds out what's shared and what's mapped, and so catches rewritten and mapped pages. It takes about 5 ms for each gigabyte of each process, twice that for the one that has mapped most, and longer on a busy machine, so a 4G job with 48 workers takes a second. The job is then left alone for as long again. Such an overrun is thus seen within a quarter of a second and three readings' time, or about 3 seconds for that job.
- Close readings hold up neither clients nor quick readings. Up to 8 run at once, and beyond that the jobs take turns, a process at a time.

The readings have limits, so leave some of the machine's memory out of the budget.

- A spike that falls between two readings isn't seen, so a job that's only over now and then can last longer.
- A worker that starts or ends during a close reading may be left out of it, along with its part of what's shared. So if a job's workers keep being replaced before a close reading can finish, the pages that they've rewritten, or that they share, may never be counted in full. What a lasting worker takes after its first close reading counts at once. What it took before, or has rewritten, counts for good once it's read at a moment when it has no such forks of its own, which can take ten seconds or more on a busy machine. The job still counts for at least its quick reading.
- Workers that take their memory within a quarter of a second of being forked, and are then never without brief forks of their own, may count as one. /proc shows them just as it would if they had all inherited it.
- While a process is mapping or unmapping pages, 16 times the change during a close reading is left out of its mapped pages, since others may just have had them. The process that has mapped most loses only the change itself, unless its views of a file overlap and hold different pages.
- Mapped pages that are also shared with strangers or brief workers only count in full for the process that has mapped most. Those of a process that hides its mappings from a daemon that isn't root don't count at all.
- A fork that has exactly as much of files mapped as its parent may be a child of `vfork`, which borrows its parent's memory. It's taken for one if it has had 8 page faults or fewer, or shares no written page, or for as long as a thread of its parent is blocked, as in a disk call. It then adds at most 4K for each of its page faults.
- In two rare cases /proc can't show that a page is being counted twice. One is when a process swaps some shared mapped pages for about as many others during a reading. The other is a process that's made by `clone(CLONE_VM)` without being a thread, and then takes memory, if its parent is a fork or has forks.
- A job can also be counted twice while `posix_spawn` waits for long, if another of its threads keeps mapping and unmapping a file.
- Pages that the kernel has merged (KSM), and a file that's mapped both through an overlay and from beneath it, can count twice too.
- A page that's also mapped outside the job may count for only the job's share of it, so a job can be far over its grant in such pages.
- Files in memory, as in /dev/shm or a memfd, don't count unless they're mapped. Nor do the reserved huge pages of hugetlbfs.
- Shared memory doesn't count if only workers that have ended ever touched it, though their parent still has it mapped.
- Memory that the kernel could take back does count, such as a mapped file that has been read once, or pages given up by `MADV_FREE`.

## Other limits
- Only an overrun pauses a job before killing it. After a cancel, a time limit, a shutdown or its leftovers' 5 seconds, one of its processes may see another end, and act on that.
- A daemon that's stopped while it starts a crowd of jobs may log them all as admitted and then dropped, though some had finished and others never ran.
- A daemon that's killed with SIGKILL logs no dropped jobs.
- Killing the daemon together with its trackers leaves the jobs' work running, outside any budget.
- If a job kills its tracker, `memq why` may say that its leftovers were killed, though one is still alive.
- Removing the daemon's folder lets in a second daemon, with a second budget.
- Jobs share the daemon's terminal, if it has one, and can write to it or take it over. `bash -i` fails under such a daemon.
- Numbers start again at 1 after a restart, so a job's output may follow an older job's in memq-JOB.out.
- If memq-JOB.out is a link, it's followed, so don't submit from a folder that others can write to.

## What's proved
These rules are about what the daemon decides. That it passes on each request just as it was typed, and words its answers and its log correctly, is only tested. A rule about memory goes by the job's readings, which can be wrong, as **Sizes** says.

- **The budget.** The grants of the running jobs, and of those that are still stopping, never add up to more than the budget. No command is started unless the queue has just admitted it.
- **The order.** The first in line only waits if its grant doesn't fit, or the daemon can't watch another job. A later job may pass exactly if it fits, can be watched and has a limit, and the first in line has a reserved start that it leaves no later. Of the jobs that may start, the oldest is picked. That the daemon tries them after each change, and by the right time, is only tested.
- **No delay from passing.** A job never makes the reserved start later by passing the first in line, or by being extended once it has passed. Nor does extending a waiting job. A running job's due time only moves when it's extended. That a job is really gone when it's due is only tested.
- **Time limits.** A job is only stopped for time once its whole limit has passed since that attempt's command was started. It's then never retried, or listed as `done`. That it's stopped promptly is only tested.
- **Extensions.** Only a job's owner or root can extend it. They can do so exactly if it's waiting or running, it has a limit that would still be at most 365d, and the extra time wouldn't delay a first in line that it has passed. An extension adds just the time that was asked for, and one that's refused changes nothing. Nothing else changes a limit, so the job is never stopped for time before its attempt has had the new one. Which reason a refusal gives is only tested.
- **Retries.** A number names the same job for as long as the daemon runs. Each time that job is requeued, its grant is exactly doubled, and that happens at most twice. A job that overruns is requeued if it has a retry left and the doubled grant is within the budget, and otherwise fails. It does neither if it's canceled, or had already run out of time.
- **No retry beside its last attempt.** A job keeps its grant, and can't start again, until its command has exited and a later listing of /proc shows none of its processes alive. Those are its process group, its known descendants, and the orphans that its tracker has adopted. Finding the group and the tracker is only tested.
- **Overruns.** The daemon decides to kill a job for memory exactly when it acts on a reading that's over the job's grant. A close reading is only held against the attempt that it was ordered for. If the sizes that could be read for a job's processes add up to more than its grant, the job is killed or a close reading is ordered. That the daemon keeps measuring, takes those close readings and leaves out strangers' processes is only tested.
- **Sizes.** It isn't proved that a reading is the job's true size, and the limits above name jobs that are read at far less, or at twice it. Only wide bounds are proved. A reading is at most the sum of the processes that it covers, with a page counted for each of its mappings. It's at least any one's anonymous memory, plus the distinct mapped pages that were found for it, up to its mapped size at the start, if that size didn't shrink. And it's at least the private memory that its separate programs have allocated, leaving out forks. That a close reading covers the right processes, that a page which is shared or mapped twice counts once, and that what forks hold adds up, are only tested.
- **Killed work.** A job is never listed as `done` if it was canceled, if its last attempt was seen to overrun, or if the daemon knows that the attempt's leftovers were killed. That leftovers get their 5 seconds, and that the daemon learns when the tracker has killed them, are only tested.
- **The parser** accepts a line of /proc exactly when it's a name, a colon, a number and ` kB`, and returns that number.
- **Users.** The daemon asks the system to run each attempt as the user who submitted the job. Only that user, or root, can cancel it, and a canceled job never starts again. Finding out who sent a request, what other groups they're in, and that a job from the daemon's own user is recorded as theirs, are only tested.

## What's only tested
Everything that touches the system is tested with fakes, and by the scripts in test/ with real processes and real memory. That covers reading /proc, learning that a command has exited, killing processes, the log and the commands.

- How soon an overrun is killed is tested in simulated time, also while a crowd of jobs starts, a crowd of clients is answered or the daemon stops. The scripts test that workers which never last from one reading to the next are caught.
- That no process of an overrunning job sees another one stop or end is tested on drawn trees of real processes.
- The scripts test the queue with its log in a full pipe, socket or terminal, and that each line arrives or is counted as dropped.
- Passing and extending are also compared with a plain model, on random queues. The scripts check that a stream of short jobs doesn't starve a large one, and that 200 running and 5,000 waiting jobs hold up nothing. The times that `memq list` and `memq why` show are tested.
- Sizes are compared with a model that knows each page, while its processes fork, exit, map and free memory during the reading. The scripts check real jobs that share or spread a known amount, and that a 4G job with 48 workers holds up nobody.
- That the list cuts a command, that the log doesn't, and that an ended job's is let go, are tested.
- A listing of /proc isn't taken in an instant, so it can miss a process whose parent forks it and exits meanwhile. The tracker covers that, by killing what a command leaves behind before it reports the exit, unless it has been killed itself.
- The scripts test that a job gets its submitter's variables, and that the daemon doesn't run out of open files.
- Running a job as another user has only been tried with fakes. The scripts run everything as one user.

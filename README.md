# memq
memq is a job queue for people who share one Linux machine. It keeps one person's job from taking the memory that the others need. You say how much memory your job may use, which is its *grant*, and jobs start in order while their grants fit the machine's *budget*.

A job that goes over its grant is killed, and run again with double the grant. It's marked failed, with its peak size, if it overruns after two such retries, or if the doubled grant would be over the budget.

## Try it
Build it with `stet release -o out/memq`, and put out/ on the PATH. It needs Linux 4.14 or later, and the `env` of coreutils 8.30 or later.

This example needs Python, but not root. It starts a daemon of your own, and submits a job that takes 100M on a grant of 64M.

    $ mkdir memq-demo && cd memq-demo
    $ export MEMQ_DIR=queue
    $ memq serve --budget 1G 2>daemon.log &
    $ until [ -S queue/socket ]; do sleep 1; done
    $ echo 'import time; print("started", flush=True)' >grow.py
    $ echo 'data = b"x" * (100 << 20); time.sleep(2); print("finished")' >>grow.py
    $ memq submit --grant 64M python3 grow.py
    1
    $ while memq list | grep -q grow.py; do sleep 1; done
    $ memq list --all
    1G free of 1G
    JOB  USER  STATE  GRANT    PEAK  RETRIES     TIME  LIMIT  COMMAND
      1  ann   done    128M  108.5M        1  0:00:02      -  python3 grow.py
    $ cat memq-1.out
    started
    started
    finished
    $ kill $!

The first attempt was killed, and the second finished with 128M. A retry runs the command again from its start, which is why the output has `started` twice. The last line stops the daemon.

## Everyday use
`memq submit` queues a command and prints its job's number, and `memq list` shows the queue, or with `--all` the ended jobs too. `memq why 1` says why job 1 is waiting or how it ended, and `memq cancel 1` cancels it.

- A size is a whole number and then K, M, G or T, which are powers of 1,024.
- A job runs as you, in the folder that you submitted it from, with the same variables and umask. Its output and errors are added to memq-JOB.out there.
- A job's size is the resident memory of all its processes, including mapped files, with each page counted once. It's read about four times a second.
- If a script starts work in the background, as with `nohup work &`, end it with `wait`. Once a job's first process has ended, its others, the *leftovers*, only get 5 seconds more. They're then killed, and the job is listed as `error`, whatever its exit code.
- The list cuts a command to 200 characters. Its TIME is how long the current or last attempt has run.

## Time limits and passing
A limit is given by `--time` or `-t`, as a whole number above 0 and then s, m, h or d, up to 365d. Each attempt gets the whole limit, including its leftovers' 5 seconds. At the limit the job gets SIGTERM, and SIGKILL 5 seconds later. It's then listed as `timeout`, whatever its exit code, and isn't retried.

In return, a job with a limit can start ahead of its turn.

- A running job is *due* to be gone 5 seconds after its limit. One with no limit is never due.
- The oldest waiting job is first in line, and starts as soon as it fits. Until then, its *reserved start* is the earliest moment at which it would fit, if every job stayed until it's due.
- A later job passes it if it has a limit, fits now, and leaves that moment no later. So either it's due by then, or there's room for both then. The oldest are tried first, and only the first in line is protected.
- If the first in line needs the memory of a job that has no limit, it has no reserved start, and nobody passes it. So a limit on a long job helps everyone.

For example, the budget is 16G, job 1 has 10G and is due in 40 minutes, and job 2 is waiting for 12G. A job of 3G passes with any limit, since there's room for it beside job 2. One of 5G only passes if it's due within those 40 minutes.

A reserved start assumes that jobs go when they're due. The daemon takes about a quarter of a second to see that one has gone, and longer while it's starting a crowd of jobs or if a process is stuck in a disk call. An older job that's requeued takes over as first in line.

## Giving a job more time
`memq extend 3 30m` adds half an hour to the limit of job 3, whether it's waiting or running. So there's no need to ask for far more time than you expect to use.

- A running attempt carries on, and its new limit still counts from its start. Any retry gets the new limit too, and a waiting job keeps its place.
- You can extend a job again, up to 365d in all, but can't shorten or remove its limit. Only its owner or root can extend it, and not if it has no limit or is already stopping.
- A job that has passed the first in line only gets time that leaves the reserved start no later, even if root asks. While there's no reserved start, it gets any extension.
- A running job that hasn't passed the first in line can put off its reserved start. And an extension can hold up the second in line, for as long as it lasts.

## Running the daemon for a group
Run `memq serve --budget 16G` as root, so that it can run each job as the user who submitted it. Leave some of the machine's memory out of the budget, since the readings have [limits](#limits-of-the-readings).

- Its socket is in /run/memq, unless `MEMQ_DIR` names another folder for both the daemon and its clients. A daemon that isn't root runs only its own user's jobs.
- It logs admissions, overruns, requeues, extensions, timeouts and failures to standard error.
- The queue is kept in memory. Stopping the daemon stops the running jobs, and logs each job that's dropped, with its whole command.
- Its limit on open files sets how many jobs it can watch at once, which is 288 under `ulimit -n 1024`. The rest wait.
- The queue is for colleagues, and doesn't hold off a hostile user. One who keeps 128 connections busy locks out every other client. A job that kills its *tracker*, the process that starts its command, can leave a process behind unwatched.

## What's proved
These rules are proved of what the daemon decides. A rule about memory goes by the job's readings, which can be wrong.

- **The budget.** The grants of the running and stopping jobs never add up to more than the budget. No command is started unless the queue has just admitted it.
- **The order.** The first in line only waits if its grant doesn't fit, or the daemon can't watch another job. A later job may pass exactly if it fits, can be watched, has a limit and leaves a reserved start no later. Of the jobs that may start, the oldest is picked. That the daemon tries them after each change, and by the right time, is only tested.
- **No delay from passing.** A job never makes the reserved start later by passing the first in line, or by being extended while it waits or once it has passed. A running job's due time only moves when it's extended. That a job is really gone when it's due is only tested.
- **Time limits.** A job is only stopped for time once its attempt has had its whole limit, with any extensions. It's then never retried, or listed as `done`. That it's stopped promptly is only tested.
- **Extensions.** An extension is accepted exactly when the rules above allow it, and adds just the time that was asked for. One that's refused changes nothing, and nothing else changes a limit. Which reason a refusal gives is only tested.
- **Retries.** A job keeps its number. Each requeue exactly doubles its grant, and that happens at most twice. A job that overruns is requeued if it has a retry left and the doubled grant is within the budget, and otherwise fails. It does neither if it's canceled, or had already run out of time.
- **No retry beside its last attempt.** A job keeps its grant, and can't start again, until its command has exited and a later listing of /proc shows none of its processes alive. Those are its process group, its known descendants, and the orphans that its tracker has adopted. Finding the group and the tracker is only tested.
- **Overruns.** The daemon decides to kill a job for memory exactly when it acts on a reading of that attempt that's over its grant. If the sizes that could be read for its processes add up to more, the job is killed or a [close reading](#how-a-job-is-measured) is ordered. That the daemon keeps measuring, takes those readings and leaves out strangers' processes is only tested.
- **Sizes.** It isn't proved that a reading is the job's true size, and some jobs are [read at far less, or at twice it](#limits-of-the-readings). It's proved to be at most the sum of the processes that it covers, with a page counted for each of its mappings. It's at least any one's anonymous memory, and at least the sum of that for separate programs, leaving out forks. That a close reading covers the right processes, counts each page once and adds up what forks hold is only tested.
- **Killed work.** A job is never listed as `done` if it was canceled, if its last attempt was seen to overrun, or if the daemon knows that the attempt's leftovers were killed. That leftovers get their 5 seconds, and that the daemon learns when the tracker has killed them, are only tested.
- **The parser** accepts a line of /proc exactly when it's a name, a colon, a number and ` kB`, and returns that number.
- **Users.** The daemon asks the system to run each attempt as the user who submitted the job. Only that user, or root, can cancel or extend it, and a canceled job never starts again. Finding out who sent a request, what other groups they're in, and that a job from the daemon's own user is recorded as theirs, are only tested.

## What's only tested
Everything that touches the system is only tested: reading /proc, starting and killing processes, passing on a request as it was typed, and wording the answers and the log. The tests in src/ use fakes and simulated time, and the scripts in test/ use real processes and real memory. `stet test --scripts` runs both.

- The tests check how soon an overrun is killed, even amid a crowd of jobs or clients, and that none of its processes sees another stop or end.
- Passing and extending are compared with a plain model on random queues, and sizes with a model that knows each page.
- The scripts try 200 running and 5,000 waiting jobs, a 4G job with 48 workers, a log that nobody reads, few open files and the example above.
- A listing of /proc isn't taken in an instant, so it can miss a process whose parent forks it and exits meanwhile. The tracker covers that, by killing what a command leaves behind before it reports the exit, unless it has been killed itself.
- Running a job as another user has only been tried with fakes.

## How a job is measured
A page counts once, however many of the job's processes share it and however often it's mapped. A page that a worker has rewritten is that worker's own.

- **A quick reading** is taken of every job about four times a second. It counts what the job is sure to hold: all that separate programs have allocated, and what forks were once found to have to themselves or have taken since, or else all that one process has allocated or inherited. It leaves out mapped pages, since it can't tell how many of them are the same.
- **A close reading** follows if the job might be over its grant, or might have passed its peak by more than 4M and 1%, or doubled it. It finds out what's shared and what's mapped. It takes about 5 ms for each gigabyte of each process, twice that for the one that has mapped most, and longer on a busy machine. The job is then left alone for as long again. So an overrun in rewritten or mapped pages is seen within a quarter of a second and three readings' time, which is about 3 seconds for a 4G job with 48 workers.
- Close readings hold up neither clients nor quick readings. Up to 8 run at once, and beyond that the jobs take turns, a process at a time.

A job is killed at the first reading that finds it over its grant. All its processes are paused before any is killed, so none can act on another's death, as a pipeline's last stage would by saving half a result. One that hasn't paused after a second, as in a stuck disk call, is killed first, and the others follow.

## Limits of the readings
A job can count for less than it holds in these cases.

- A spike that falls between two readings isn't seen, so a job that's only over now and then can last longer.
- Pages that a very brief worker maps may never count. Workers that each mapped 600M and lasted about 6 ms were `done` on a grant of 300M, with a peak of 13.3M.
- A worker that starts or ends during a close reading may be left out of it, along with its part of what's shared. So if a job's workers keep being replaced before a close reading can finish, the pages that they've rewritten, or that they share, may never be counted in full. The job still counts for at least its quick reading.
- What a lasting worker takes after its first close reading counts at once. What it took before, or has rewritten, only counts for good once it's read at a moment when it has no brief forks of its own. That can take ten seconds or more on a busy machine.
- Workers that take their memory within a quarter of a second of being forked, and are then never without brief forks of their own, may count as one. /proc shows them just as it would if they had all inherited it.
- While a process is mapping or unmapping pages, 16 times the change during a close reading is left out of its mapped pages, since others may just have had them. The process that has mapped most loses only the change itself, unless its views of a file overlap and hold different pages.
- Mapped pages that are also shared with strangers or brief workers only count in full for the process that has mapped most. Those of a process that hides its mappings from a daemon that isn't root don't count at all.
- A page that's also mapped outside the job, such as a library's, may count for only the job's share of it, so a job can be far over its grant in such pages.
- A fork that has exactly as much of files mapped as its parent may be a child of `vfork`, which borrows its parent's memory. It's taken for one if it has had 8 page faults or fewer, or shares no written page, or for as long as a thread of its parent is blocked, as in a disk call. It then adds at most 4K for each of its page faults.
- Files in memory, as in /dev/shm or a memfd, don't count unless they're mapped. Nor do the reserved huge pages of hugetlbfs.
- Shared memory doesn't count if only workers that have ended ever touched it, though their parent still has it mapped.

A job can count for more than you'd expect in these cases.

- Memory that the kernel could take back does count, such as a mapped file that has been read once, or pages given up by `MADV_FREE`.
- A page can count twice if a process swaps some shared mapped pages for about as many others during a reading.
- It can count twice if a process is made by `clone(CLONE_VM)` without being a thread, and then takes memory, when its parent is a fork or has forks.
- A job can count twice while `posix_spawn` waits for long, if another of its threads keeps mapping and unmapping a file.
- Pages that the kernel has merged (KSM), and a file that's mapped both through an overlay and from beneath it, can count twice too.

## If the log isn't read
The daemon never waits for its log, so Ctrl-S on its terminal, or a pipe that nobody reads, holds up nothing.

- Up to 8M of lines, which is about 100,000, are held back until the reader takes them. Beyond that they're dropped, and a line in their place later says how many, as in `warn: log lines were dropped count=12`.
- A daemon that's stopping also holds all its last lines, so that it can name every job that it drops. Once the jobs are gone, it waits for the reader until that has taken nothing for 5 seconds, or for 30 seconds in all. What's left then is lost, as it is after SIGKILL.
- A log can still hold up the daemon if it's a file on a disk that hangs, or a terminal that the daemon's user may not open again.

## Other limits
- Only an overrun pauses a job before killing it. After a cancel, a time limit, a shutdown or its leftovers' 5 seconds, one of its processes may see another end, and act on that.
- A daemon that's stopped while it starts a crowd of jobs may log them all as admitted and then dropped, though some had finished and others never ran.
- A daemon that's killed with SIGKILL logs no dropped jobs.
- Killing the daemon together with its trackers leaves the jobs' work running, outside any budget.
- If a job kills its tracker, `memq why` may say that its leftovers were killed, though one is still alive.
- Removing the daemon's folder lets in a second daemon, with a second budget.
- Jobs share the daemon's terminal, if it has one, and can write to it or take it over. `bash -i` fails under such a daemon.
- Numbers start again at 1 after a restart, so a job's output may follow an older job's in memq-JOB.out.
- If memq-JOB.out is a link, it's followed, so don't submit from a folder that others can write to.

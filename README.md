# memq
A job queue for one shared Linux machine. Each job declares a memory grant, and jobs start, in order, while the running grants fit the machine's budget. A job whose resident size goes over its grant is killed, and requeued with double the grant. After two such retries it's marked failed, with its peak size.

## Running it
Build it with `stet release -o out/memq`, and put out/ on the PATH. It needs Linux 4.14 or later, and the `env` of coreutils 8.30 or later. Start the daemon as root, so that it can run each job as the user who submitted it. It logs admissions, overruns, requeues and failures to standard error.

    memq serve --budget 16G

Then anyone on the machine can use it:

    $ memq submit --grant 12G sleep 600
    1
    $ memq submit --grant 8G sh -c 'echo hello'
    2
    $ memq list
    4G free of 16G
    JOB  USER  STATE    GRANT  PEAK  RETRIES  COMMAND
      1  ann   running    12G  1.8M        0  sleep 600
      2  ann   waiting     8G     -        0  sh -c 'echo hello'
    $ memq why 2
    job 2 is waiting: it needs 8G, and only 4G of 16G is free
    $ memq cancel 1
    job 1 is stopping: it was canceled, and its processes haven't all exited

- A job runs in the folder that it was submitted from, with the same variables and umask. Its output and errors are added to memq-JOB.out there. A retry runs the command again from its start.
- If a script starts work in the background, as with `nohup work &`, end it with `wait`. Once a job's first process has ended, its others only get 5 seconds more. They're then killed, and the job is listed as `error`, whatever its exit code.
- `memq list --all` includes the jobs that have ended, and `memq why` says how one ended. The list cuts a command to 200 characters.
- A size is a whole number and then K, M, G or T, which are powers of 1,024.
- The daemon's socket is in /run/memq. To try it without root, set `MEMQ_DIR` to a folder of your own, for both the daemon and its clients. It then runs only your jobs.
- The daemon's limit on open files sets how many jobs it can watch at once, which is 288 under `ulimit -n 1024`. The rest wait.
- The queue is kept in memory. Stopping the daemon stops the running jobs, and logs each job that's dropped, with its whole command.
- The queue is for colleagues, and doesn't hold off a hostile user. One who keeps 128 connections busy locks out every other client, and a job that kills its tracker, the process that starts its command, can leave a process behind unwatched.

## How a job is measured
A job's size is the resident memory that its processes hold between them, including mapped files. A page that they share counts once, and a page that a worker has rewritten is that worker's own. A page that's also shared outside the job, such as a library's, may count in part. A job is killed at the first reading that finds it over its grant.

- **A quick reading** is taken of every job about four times a second. It counts what the job is sure to hold: all that separate programs have allocated, and what forks have taken beyond their parent's peak or were once found to have to themselves, or else its largest process.
- **A close reading** follows if the job might be over its grant, or might have passed its peak by more than 4M and 1%. It finds out what's shared, and so catches rewritten pages. It takes about 5 ms for each gigabyte of each process, and longer on a busy machine, so a 4G job with 48 workers takes a second. The job is then left alone for as long again. Such an overrun is thus seen within a quarter of a second and three readings' time, or about 3 seconds for that job.
- Close readings hold up neither clients nor quick readings. Up to 8 run at once, and beyond that the jobs take turns, a process at a time.

The readings have limits, so leave some of the machine's memory out of the budget.

- A spike that falls between two readings isn't seen, so a job that's only over now and then can last longer.
- A worker that starts or ends during a close reading may be left out of it, along with its part of what's shared. So if a job's workers keep being replaced before a close reading can finish, the pages that they've rewritten, or that they share, may never be counted in full. A lasting worker's rewritten pages count for good once it's read at a moment when it has no such forks of its own, which can take ten seconds or more on a busy machine. The job still counts for at least its quick reading.
- While a process is mapping or unmapping pages, 16 times the change during a close reading is left out of its mapped pages, since others may just have had them.
- A fork that has exactly as much of files mapped as its parent is taken for a child of `vfork`, which borrows its parent's memory. It adds at most 4K for each of its page faults.
- In two rare cases /proc can't show that a page is being counted twice. One is when a process swaps some shared mapped pages for about as many others during a reading. The other is a process that's made by `clone(CLONE_VM)` without being a thread, and then takes memory.

## What's proved
- **The budget.** The grants of the running jobs, and of those that are still stopping, never add up to more than the budget. No command is started unless the schedule has just admitted it.
- **The order.** The oldest waiting job is next. It's only held back if its grant doesn't fit, or as many jobs are running as the daemon can watch.
- **Retries.** A number names the same job for as long as the daemon runs. Each time that job is requeued, its grant is exactly doubled, and that happens at most twice. When an attempt that overran ends, the job is requeued if it has a retry left and the doubled grant is within the budget, and is otherwise failed, unless it was canceled.
- **No retry beside its last attempt.** A job keeps its grant, and can't start again, until its command has exited and a later listing of /proc shows none of its processes alive. Those are its process group, its known descendants, and the orphans of its tracker. Finding the group and the tracker is only tested.
- **Overruns.** Each time the daemon acts on a reading, it decides to kill the job exactly if the size is over its grant. A close reading is only held against the attempt that it was ordered for. If the sizes that could be read for a job's processes add up to more than its grant, the job is killed or a close reading is ordered. That the daemon keeps measuring, carries out those orders and leaves out strangers' processes is only tested.
- **Sizes.** A reading is never more than the sum of the processes' sizes. It's never less than what any one of them held at both its start and its end, or than the allocated memory of all those that are separate programs. That a shared page counts once, and that what forks hold adds up, are only tested.
- **Killed work.** A job is never listed as `done` if it was canceled, if its last attempt overran, or if the daemon killed what that attempt left running. It's usually the tracker that kills leftovers. Learning that it has, and the 5 seconds, are only tested.
- **The parser** accepts a line of /proc exactly when it's a name, a colon, a number and ` kB`, and returns that number.
- **Users.** Each attempt asks to run as the user who submitted the job. Only that user, or root, can cancel it, and a canceled job never starts again. Finding out who sent a request, their other groups, and who owns a job that the daemon's own user submitted are only tested.

## What's only tested
Everything that touches the system is tested with fakes, and by the scripts in test/ with real processes and real memory. That covers reading /proc, learning that a command has exited, killing processes, the log and the commands.

- How soon an overrun is killed is tested in simulated time, also while a crowd of jobs starts, a crowd of clients is answered or the daemon stops. The scripts test that workers which never last from one reading to the next are caught.
- Sizes are compared with a model that knows each page, while its processes fork, exit and free memory during the reading. The scripts check real jobs that share or spread a known amount, and that a 4G job with 48 workers holds up nobody.
- That the list cuts a command, that the log doesn't, and that an ended job's is let go, are tested.
- A listing of /proc isn't taken in an instant, so it can miss a process whose parent forks it and exits meanwhile. The tracker covers that, by killing what a command leaves behind before it reports the exit, unless it has been killed itself.
- The scripts test that a job gets its submitter's variables, and that the daemon doesn't run out of open files.
- Running a job as another user has only been tried with fakes. The scripts run everything as one user.

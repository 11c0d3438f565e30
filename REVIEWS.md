# Reviews

## 2027-01-07: independent review
Read the spec, the code and the claims, and ran the built program with real jobs. Tried odd arguments, folders and variables; jobs that signal themselves or their tracker; cancels through shells, `setsid` and `timeout`; processes and threads that come and go quickly; a process that keeps forking into a new session while its job is retried; 1,200 jobs at once; very long commands; clients that stall; and a daemon under `nohup`, a strict umask or few open files, and one that's stopped or killed while busy. The budget, the doubling, the retry limit and the exit before a retry held in all of these.

### Bugs, worst first
All are fixed, and the commits have each one's tests.

1. **Jobs were lost, and overruns unseen, when open files ran out.** Under `ulimit -n 1024`, 1,200 small jobs that all fit the budget should all have run. 695 ended as errors, and /proc couldn't be read meanwhile.
2. **Overruns weren't stopped during a shutdown.** A job that grows on SIGTERM should be killed, as it is after a cancel. It held 2,000M on a grant of 64M.
3. **Jobs lost variables.** README.md promises the submitter's. Exported shell functions such as `module`, and names such as `a.b`, were dropped without a word, and `OLDPWD` and `IFS` were changed.
4. **A strict umask shut other users out.** Anyone should be able to use the queue. Under umask 077, the daemon's folder had mode 700.
5. **A submit that seemed to have failed was still run.** It should say that the job may run. It only said "the peer timed out", and exited with 1.

### For the owner to decide
The first four are among the open questions in NOTES.md.

- **Spikes.** A job with a grant of 64M took 100M five times, briefly. It was listed as done, with a peak of 13.3M.
- **Shared pages.** 16 idle workers forked from a 100M parent failed with a peak of 1.9G. Four workers that were replaced every 20 ms peaked at 123M.
- **Leftovers.** `setsid sh -c 'sleep 1; echo done'` "exited with code 0" and printed nothing.
- **Hostile users.** 140 connections that each sent a byte a second kept a client out for its whole minute. A job that started a process in a new session and at once killed its tracker left that process running. It ended as an error, so no retry ran beside it.
- **Long commands.** The daemon keeps each job's whole command until it stops, and `memq list` prints it all. With 200 waiting commands of 700K, the daemon had 460M, and one list held it up for a second.
- **Other users.** Running a job as another user still hasn't been tried for real, since this review couldn't change user. Try it once before the group relies on it.

# Reviews

## 2027-01-07: independent review
Read the spec, the code and the claims, and ran the built program with real jobs. Tried odd arguments, folders and variables; jobs that signal themselves or their tracker; cancels through shells, `setsid` and `timeout`; processes and threads that come and go quickly; a process that keeps forking into a new session while its job is retried; 1,200 jobs at once; very long commands; clients that stall; and a daemon under `nohup`, a strict umask or few open files, and one that's stopped or killed while busy. The budget, the doubling, the retry limit and the exit before a retry held in all of these.

### Bugs, worst first
All are fixed, and the commits have each one's tests.

1. **Jobs were lost, and overruns unseen, when open files ran out.** Under `ulimit -n 1024`, 1,200 small jobs that all fit the budget should all have run. 695 ended as errors, and /proc couldn't be read meanwhile.
2. **Overruns weren't stopped during a shutdown.** A job that grows on SIGTERM should be killed, as it is after a cancel. It held 2,000M on a grant of 64M.
3. **Jobs lost variables.** README.md promises the submitter's. Exported shell functions such as `module`, and names such as `a.b`, were dropped without a word, and `OLDPWD` and `IFS` were changed.
4. **A strict umask shut other users out.** Anyone should be able to use the queue. Under umask 077, the daemon's folder had mode 700.
5. **A submit that seemed to have failed was still run.** It should say that the job may run. It only said "the peer timed out", and exited with 1.

### For the owner to decide
The first four are among the open questions in NOTES.md.

- **Spikes.** A job with a grant of 64M took 100M five times, briefly. It was listed as done, with a peak of 13.3M.
- **Shared pages.** 16 idle workers forked from a 100M parent failed with a peak of 1.9G. Four workers that were replaced every 20 ms peaked at 123M.
- **Leftovers.** `setsid sh -c 'sleep 1; echo done'` "exited with code 0" and printed nothing.
- **Hostile users.** 140 connections that each sent a byte a second kept a client out for its whole minute. A job that started a process in a new session and at once killed its tracker left that process running. It ended as an error, so no retry ran beside it.
- **Long commands.** The daemon keeps each job's whole command until it stops, and `memq list` prints it all. With 200 waiting commands of 700K, the daemon had 460M, and one list held it up for a second.
- **Other users.** Running a job as another user still hasn't been tried for real, since this review couldn't change user. Try it once before the group relies on it.

## 2027-01-07: second review, after time limits and extensions
Read the spec, the code and the claims, and ran the built program with real jobs. Tried extensions at each edge, 500 at once, in the instant of the limit, during leftovers and by jobs that had passed; SIGTERM's 5 seconds through shells, `setsid` and `timeout`; odd times, numbers, arguments and bytes; 3,000 jobs that start and time out together, and 45,000 that wait; a daemon on a terminal, behind a link, with its program replaced, or killed; and about 25 ways to hold or share memory. I found no fault in the budget, the order, the limits, the extensions or the retries. Both bugs are in a job's size.

### Bugs, worst first
Both have since been fixed, and the commits have each one's tests. Each happened on every run.

1. **A job that stays far over its grant is never stopped, if its workers fork workers.** With a budget of 700M, submit this with a grant of 700M. Its six processes each map their own 200M file, and keep still for 8 seconds.

   ```python
   import mmap, os, tempfile, time
   def work(depth):
       if depth < 6 and os.fork() == 0: work(depth + 1); os._exit(0)
       file = tempfile.TemporaryFile(dir="."); file.truncate(200 << 20)
       memory = mmap.mmap(file.fileno(), 0); memory[::4096]; time.sleep(8)
       if depth < 6: os.wait()
   work(1)
   ```

   It should fail with a peak over 700M, by SPEC.md and rule 9. /proc does settle its size: the processes' `Pss` adds up to 1,215M. It was listed as `done`, with a peak of 427.6M. It's the same when each process writes to 200M of private memory under `MADV_HUGEPAGE`, in Python (419.3M) or C (403.2M). With ordinary private pages it's stopped. README.md's line on `vfork` may cover this, but nothing here calls `vfork`, and the line doesn't warn that most of a job can go uncounted.

2. **A job that's within its grant is killed, with its shared memory counted three times.** With a budget of 300M, submit this with a grant of 300M, and with either of the last two lines enabled. The first resets the process's own peak, as a benchmark does between phases. The second makes it adopt its orphans, as a supervisor does.

   ```python
   import ctypes, mmap, os, time
   def fill(megabytes):
       memory = mmap.mmap(-1, megabytes << 20, mmap.MAP_PRIVATE)
       memory[::4096] = b"x" * (megabytes << 8); return memory
   def start_workers():
       data = fill(200)
       for _ in range(3):
           if os.fork() == 0:
               for _ in range(300): fill(1).close()
               time.sleep(3); os._exit(0)
   # start_workers(); open("/proc/self/clear_refs", "w").write("5"); time.sleep(5)
   # ctypes.CDLL(None).prctl(36, 1); time.sleep(5) if os.fork() else start_workers()
   ```

   It should be `done` with a peak of about 213M, by rules 5 and 8. That's what its `Pss` adds up to, and what's listed without the write or the `prctl`. Neither is one of README.md's two rare cases. It "failed with a peak of 593.7M". With a grant of 2G it finishes, and is listed with that same false peak.

### For the owner to decide
- **A log that nobody reads stops the watching.** After Ctrl-S on the daemon's terminal, or about 1,270 submissions with its standard error in an unread pipe, it answered nobody. Meanwhile a job held 500M on a grant of 64M for 5 seconds, and was later listed as `done`. This has since been fixed.
- **Jobs share the daemon's terminal, if it has one.** A job wrote to it through /dev/tty. Another took it over, read a line that was typed there, and left Ctrl-C not working. `bash -ic 'echo hi'` ends as an error under such a daemon, and works under one with no terminal.
- **Files in memory don't count unless they're mapped.** A job with a grant of 64M wrote 1,000M to /dev/shm, and was `done` with a peak of 14.3M. A memfd is the same.
- **Pages that are also mapped outside the job.** Four workers mapped 200M each of files that another process had mapped three times. The job was `done` on a grant of 450M, with a peak of 214.6M.
- **Only the first in line is protected, at the moment of an extension too.** A job that had passed two others was extended by 300d, since there was room for it beside the first. The second was then due to start in 300 days. And an extension that had been refused for delaying job 3 was accepted while a requeued job 1 was first, which left job 3 waiting for that hour.
- **A daemon that's killed logs no dropped jobs.** After SIGKILL its running job was gone, and the log had neither job's command.
- **Gaps from the first review that remain.** Eight spikes of 100M on a grant of 64M were listed with a peak of 37.9M. A job that killed its tracker left a process alive, though `memq why` said that its leftovers were killed. Running or extending a job as another user is still untried, since this review couldn't change user either.

## 2027-01-07: third review, where the second didn't look
Read the spec, the code and the claims, and ran the built program with real jobs. Tried Java, SQLite, threads, `mremap` and 3,000 forks in one job; pipelines that are killed or canceled; paused jobs and trackers; jobs that submit, extend themselves or run a daemon; folders and output files that are removed, swapped or linked while a job waits; commands that look like options; 600 clients at once; 9,000 strangers' processes, and names that look like /proc's fields; and a daemon with closed streams, a full log or blocked signals, or that's signaled with its whole group or stopped in a crowd. I found no fault in the budget, the order, the limits, the extensions or the retries. The second review's two bugs were still open.

### Bugs, worst first
The first two have since been fixed. README.md gives the other two as limits.

1. **A job that's within its grant is killed, if one process maps the same memory more than once.** With a budget of 300M, submit this with a grant of 300M.

   ```python
   import mmap, tempfile, time
   file = tempfile.TemporaryFile(dir="."); file.truncate(100 << 20)
   views = [mmap.mmap(file.fileno(), 0, prot=mmap.PROT_READ) for _ in range(6)]
   for view in views: view[::4096]
   time.sleep(3)
   ```

   It should be `done` with a peak of about 113M, by rules 5 and 8. Its `Pss` is 110M, and six processes that map the file once each are listed with 115.9M. It keeps still, so it isn't one of README.md's two rare cases. It "failed with a peak of 613.5M" on every run. Ordinary programs do this:
   - Java 17 under `-XX:+UseZGC -Xmx512m`, allocating for 6 seconds with 200M kept, failed on a grant and budget of 1G. With 4G it was listed with a peak of 1.5G, while its `Pss` was 551M. Under G1 it's 547.7M.
   - Six connections that each scan one 97M SQLite database, with `pragma mmap_size=1000000000`, failed with a peak of 603.0M. The `Pss` was 109M.

2. **Part of an overrunning job outlives the rest, and can save half a result as if it were whole.** With a budget of 1G, run this under `bash` with a grant of 300M. It only names its result once its input has ended, so it should be safe to kill and run again.

   ```sh
   [ -e result ] && exit
   produce() {
     echo half
     for i in $(seq 300); do sleep 3 >/dev/null & done
     python3 -c 'import time; x = b"x" * (400 << 20); time.sleep(2)' >/dev/null
     wait; echo rest
   }
   produce | timeout 60 sh -c 'cat > part && mv part result'
   ```

   The retry should write both lines, since NOTES.md says that an overrun gets SIGKILL at once, and that what runs under `timeout` is part of the job. In 16 runs of 20, the job was `done` after one retry, and `result` had only `half`. Without `timeout 60`, all 20 were right. It takes many processes: with 64 in place of 300, a result was cut short in 1 run of 30.

3. **A daemon that's stopped while it starts a crowd logs finished jobs as dropped, and unstarted ones as admitted.** With a budget of 100G, queue 2,000 jobs of 16M, each `sh -c 'echo N >> ran'`, behind one of 100G. Cancel that one, and send the daemon SIGTERM a second after `ran` appears. The log should tell the jobs that had finished from those to submit again, since it's the only record that's left. In each of four runs, 1,244 to 1,589 jobs had done their work, and the rest never ran. But the log had all 2,000 as `admitted` and then `dropped`, and none as `finished`. Whoever resubmits from it runs most of them twice.

4. **A job is counted twice while `posix_spawn` waits, if another thread is mapping a file.** With a budget of 300M, submit this with a grant of 300M.

   ```c
   #include <fcntl.h>
   #include <pthread.h>
   #include <spawn.h>
   #include <stdlib.h>
   #include <string.h>
   #include <sys/mman.h>
   #include <sys/wait.h>
   void *scan(void *path) {
     for (int file = open(path, O_RDONLY);;) {
       volatile char *bytes = mmap(0, 65536, PROT_READ, MAP_PRIVATE, file, 0);
       for (int at = 0; at < 20000; at++) bytes[at];
       munmap((void *)bytes, 65536);
     }
   }
   int main() {
     char *volatile data = malloc(200 << 20); memset(data, 1, 200 << 20);
     pthread_t thread; pthread_create(&thread, 0, scan, "/bin/sh");
     system("rm -f pipe; mkfifo pipe; (sleep 10; echo hi > pipe) &");
     posix_spawn_file_actions_t actions = {0};
     posix_spawn_file_actions_addopen(&actions, 0, "pipe", O_RDONLY, 0);
     posix_spawn(0, "/bin/cat", &actions, 0, (char *[]){"cat", 0}, 0); wait(0);
   }
   ```

   It should be `done` with a peak of 202M, by rules 5 and 8, as it is without the thread. In 6 runs of 8 it failed with a peak of about 402M. README.md's two rare cases come close, but the child takes no memory, and only 64K is ever remapped. I didn't see it with spawns that don't wait, even on a busy machine.

### For the owner to decide
- **Shared memory that ended workers filled doesn't count, though it's still mapped.** A parent made a 1,000M shared array with `mmap.mmap(-1, …)`, and 20 workers in turn filled 50M each and exited. It held all of that for 5 seconds on a grant of 300M, and was `done` with a peak of 28.5M.
- **Memory that the kernel could take back does count.** On a grant of 300M, a job that read once through a mapped 1,000M file failed. So did one that gave up each 100M by `MADV_FREE` before it took the next.
- **The output file is shared with whatever has its name.** Numbers start again at 1 after a restart, so a new job's output follows an old one's in memq-1.out, with nothing between them. A link of that name is followed, and the job's output was added to the file that it pointed to. In a folder that others can write to, they could choose that file.
- **Removing the daemon's folder lets in a second daemon.** The first could no longer be reached, and each ran a 1G job on a budget of 1G.
- **Killing the daemon together with its trackers leaves work running.** After SIGKILL to both, a job's background process lived on, outside any budget. `stet doc exec.ProcessGroup` warns that `pidof` may find the trackers too.
- **Other users** are still untried, since this review couldn't change user either.

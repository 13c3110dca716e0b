# Reviews

The four numbered bugs below have since been fixed, and so has the grant that the wrapper blocked.

## 2027-01-08, of c8a9e73

I found two bugs, both outside the proofs. These gave the right answers in the built program:
- The ticket's cases, holds from 1 ms to past the largest, and malformed calls.
- Names with links, dots, NULs, line feeds or bytes that aren't UTF-8, and a file replaced mid-pause.
- Six callers pausing, gathering, extending and releasing a forking job for 40 s, with each grant
  checked by really locking its files. A planner's lock on a mapped file, on an overloaded machine.
  SQLite in WAL mode.
- A continue from outside, a restart while busy, one wrapper inside another, and `nohup`.
- A job of 1,000 processes with 900 waiting requests, and a pause extended to 1.3 million files.

### Bug 1: a plain pause can kill some of the job's processes

The job has its own session, and each of its steps runs under `timeout` and starts a worker.

    echo 'trap "echo >>hup; exit" HUP; sleep 0.3; echo >>done' >worker
    echo 'for i in $(seq 200); do timeout 10 sh -c "(sh worker &); sleep 0.02"; done' >batch
    lockpause run -s job.sock setsid bash batch &
    sleep 0.2
    while id=$(lockpause pause -s job.sock batch); do
      lockpause release -s job.sock $id; sleep 0.0$RANDOM
    done
    wc -l done hup

**Right:** all 200 workers finish, as they do when nobody asks for a pause. SPEC.md says that a pause
suspends the job. README.md gives SIGHUP only as a cost of `--gather`, which isn't used here.

**Seen:** in each of five runs of about 100 pauses, 9 to 11 workers got SIGHUP and never finished.
The wrapper logged nothing, and exited with 0. Requests that only waited and were refused did it too,
and lost 20 of 200 in a similar job. None was lost without `setsid`. The sleep has to vary: a fixed
50 ms showed nothing.

### Bug 2: with a job of many threads, taking my own lock costs me my extension

The job has 500 threads and 4,000 open files. It never opens, maps or locks either of my files.

    touch map routes; ulimit -Sn 8192
    lockpause run -s job.sock python3 -c 'import threading, time
    files = [open("/dev/null") for _ in range(4000)]
    for _ in range(500): threading.Thread(target=time.sleep, args=(200,)).start()' &
    sleep 2
    id=$(lockpause pause -s job.sock --hold 10s map)
    exec 9<>map; flock 9
    lockpause extend -s job.sock $id routes

**Right:** it's granted, as it is in 0.1 s without the `flock`. By rule 7, a lock that I take while
the job stays frozen never costs me my pause or its extension.

**Seen:** after 27 s, `extend` said "no such pause" and exited with 1. The pause was only ended then,
17 s after its expiry. With the same job:
- With my OFD lock on `map`, my `extend --hold 5s` took 27 s. A second planner's extension by 60 s,
  sent meanwhile with over 4 s left, was `not_held`.
- With another caller's `pause routes` in place of my extension, my `release` took 27 s, and then
  exited with 1.

README.md warns that such a check is slower, but only gives 0.8 s, for 200 threads and 500
descriptors. I measured 1.4 s for those.

### Known gaps, for the owner to decide

README.md or NOTES.md allows each of these. I saw each one, and each could hurt a planner.
- **Granted, and then blocked.** `pause map` is granted while the job keeps an OFD lock on it in a
  socket's queue, or keeps by a mapping an flock that a live outsider took and passed to it.
- **My own lock revokes my pause.** The job has `map` mapped. I pause it and take an OFD lock, and
  one of its frozen daemons is then killed. My pause is revoked, and the job runs while I plan.
- **The same, by a descriptor that the job inherited.** I lock it during my pause. `extend --hold 2m`
  is refused, and anyone's `pause` of another file then revokes mine.
- **My own lock is taken for an earlier one.** An outsider's OFD lock is on the mapped `map` when
  `pause routes` is granted. It goes, and I take mine. `extend ID map` is refused, blaming the job.
- **A timely extension is lost.** With 1,000 processes and one waiting request, an extension sent
  with 100 ms left was `not_held`. With a limit of 1,024 open files, 512 silent connections kept an
  extension out until its pause had expired.
- **A refused file takes the time with it.** `extend ID --hold 60s map`, with `map` locked, adds no
  time. It says "the job has to stay paused for other requests", though there are none. This is the
  open question in NOTES.md.
- **A pause outlasts its expiry.** Under `stty tostop`, logging the expiry stops a background wrapper
  with the job still frozen.

Neither file mentions one more: with 110,000 files in one pause, 500 extensions at once took 16 s.

## 2027-01-08, of 113cd8d

The code is as it was for the review above, so its two bugs stand. I looked at how real programs
take being wrapped and stopped, and found two more. These gave the right answers:
- make, Java, git and Python's process pool, paused over and over, with each grant checked by really
  locking the file. All but git were gathered too. A few pauses each of Node, Perl and xargs.
- The job's arguments, limits and signal mask, closed streams, a slow pipe, `kill 0`, Ctrl-C, and a
  daemon that outlives the command by 150 s.
- Odd names for the caller's folder, and names of threads and mapped files that look like /proc's text.
- 1,000 forwarded signals among status calls, and four signals kept back for a minute by a pause.
- Four wrappers racing for one stale socket, 300 times. A full queue of callers. 29,000 mixed calls,
  with no stall, and no growth in memory or descriptors.

I didn't try other users, pid namespaces, or file systems other than ext4.

### Bug 1: one pause leaves a job under `script` stopped for good, and its lock held

The job's output is recorded by util-linux's `script` (2.38.1).

    touch map
    lockpause run -s job.sock script -qec 'sleep 1; flock map seq 100000' job.log >/dev/null &
    sleep 0.5
    lockpause release -s job.sock $(lockpause pause -s job.sock map)
    sleep 3
    lockpause status -s job.sock; ps -C script -o stat,comm
    lockpause pause -s job.sock --wait 1s map

**Right:** the job carries on and finishes, as it does when nobody asks for a pause. By rule 4, once
nobody holds a pause, no process is left stopped. Nothing outside the job signaled it.

**Seen:** in five runs of five, `script` was stopped after the release, and in a sixth it still was a
minute later. `status` said `running`, and the wrapper logged nothing. The job stalled on its output
with `map` locked, so the planner was blocked, and the next pause was refused as `timed_out`. One
refused request, with `--wait 0s`, also leaves `script` stopped, and then the wrapper doesn't exit.

### Bug 2: my own lock revokes my pause, if the job has just ended a background process

The job has `map` mapped and never locks it. It keeps starting brief processes that outlive their
parents. The machine, of four cores, is busy.

    echo x >map
    lockpause run -s job.sock python3 -c 'import mmap, os
    kept = mmap.mmap(os.open("map", os.O_RDWR), 0)
    os.system("while :; do (true &); done")' &
    sleep 2
    for i in $(seq 8); do timeout 60 sh -c 'while :; do :; done' & done
    for i in $(seq 200); do
      id=$(lockpause pause -s job.sock map)
      (flock 9; sleep 0.15; lockpause release -s job.sock $id) 9<map
    done

**Right:** all 200 pauses last until they're released, by rules 3 and 7. I lock after my grant, as
README.md says to, and nothing continues or kills any process. NOTES.md takes a process that has left
/proc to have run, which the review above met by killing a daemon mid-pause. Here nobody touches the
job, so a planner can neither foresee it nor avoid it.

**Seen:** in each of four runs, 3 to 6 pauses were revoked, "since the job now locks a file that it
needs". The job then ran while I held my lock, and I only learned of it when `release` exited with 1.
With an OFD lock and an `extend` at once, 69 of 2,310 extensions were `not_held`, and 8 of 1,910 on
an idle machine. None was lost with `/bin/true` in place of `(true &)`. It's a narrow case: none was
lost with `(sleep 0.01 &)` either, or by a planner that took over 0.1 s to lock.

### For the owner to decide

I saw each of these. Each could fairly be left, but could hurt a user, and README.md and NOTES.md
don't warn of it.
- **A pause can cost the job its output.** Pause and release
  `lockpause run -s job.sock python3 -uc 'print("x" * 5000000)' | (sleep 2; wc -c)` in its first 2 s.
  Only 65,537 of 5,000,001 bytes arrive, with no error. A plain SIGSTOP and SIGCONT do the same.
- **Granted, and then blocked by the wrapper.** After
  `lockpause run -s job.sock sh -c 'flock 9; exec 9>&-; sleep 9' 9>>map`, `pause map` is granted, but
  `flock -n map true` fails. The job has closed the file, and the wrapper's copy keeps the lock.
  `timeout` keeps it too.
- **A job that uses the terminal stops for good, with no message,** even if `run` is in the
  foreground. A password prompt does it, and so does any output under `stty tostop`.
- **The job loses variables that begin with `STET_`,** such as `STET_ROOT`, with no warning.
- **A killed wrapper can leave the job frozen.** `pidof /path/to/lockpause` lists the wrapper and its
  helper. If both get SIGKILL during a pause, a daemon of the job stays stopped, with its locks.
  NOTES.md says that if the wrapper is killed, so is the job.
- **Another missed lock.** `pause map` is granted while the job keeps an OFD lock on it as a file
  registered with io_uring. README.md names only a descriptor in flight.

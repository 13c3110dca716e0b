# Reviews

## 2027-01-08, of c8a9e73

I found two bugs, both outside the proofs. These gave the right answers in the built program:
- The ticket's cases, holds from 1 ms to past the largest, and malformed calls.
- Names with links, dots, NULs, line feeds or bytes that aren't UTF-8, and a file replaced mid-pause.
- Six callers pausing, gathering, extending and releasing a forking job for 40 s, with each grant
  checked by really locking its files. A planner's lock on a mapped file, on an overloaded machine.
  SQLite in WAL mode.
- A continue from outside, a restart while busy, one wrapper inside another, and `nohup`.
- A job of 1,000 processes with 900 waiting requests, and a pause extended to 1.3 million files.

### Bug 1: a plain pause can kill some of the job's processes

The job has its own session, and each of its steps runs under `timeout` and starts a worker.

    echo 'trap "echo >>hup; exit" HUP; sleep 0.3; echo >>done' >worker
    echo 'for i in $(seq 200); do timeout 10 sh -c "(sh worker &); sleep 0.02"; done' >batch
    lockpause run -s job.sock setsid bash batch &
    sleep 0.2
    while id=$(lockpause pause -s job.sock batch); do
      lockpause release -s job.sock $id; sleep 0.0$RANDOM
    done
    wc -l done hup

**Right:** all 200 workers finish, as they do when nobody asks for a pause. SPEC.md says that a pause
suspends the job. README.md gives SIGHUP only as a cost of `--gather`, which isn't used here.

**Seen:** in each of five runs of about 100 pauses, 9 to 11 workers got SIGHUP and never finished.
The wrapper logged nothing, and exited with 0. Requests that only waited and were refused did it too,
and lost 20 of 200 in a similar job. None was lost without `setsid`. The sleep has to vary: a fixed
50 ms showed nothing.

### Bug 2: with a job of many threads, taking my own lock costs me my extension

The job has 500 threads and 4,000 open files. It never opens, maps or locks either of my files.

    touch map routes; ulimit -Sn 8192
    lockpause run -s job.sock python3 -c 'import threading, time
    files = [open("/dev/null") for _ in range(4000)]
    for _ in range(500): threading.Thread(target=time.sleep, args=(200,)).start()' &
    sleep 2
    id=$(lockpause pause -s job.sock --hold 10s map)
    exec 9<>map; flock 9
    lockpause extend -s job.sock $id routes

**Right:** it's granted, as it is in 0.1 s without the `flock`. By rule 7, a lock that I take while
the job stays frozen never costs me my pause or its extension.

**Seen:** after 27 s, `extend` said "no such pause" and exited with 1. The pause was only ended then,
17 s after its expiry. With the same job:
- With my OFD lock on `map`, my `extend --hold 5s` took 27 s. A second planner's extension by 60 s,
  sent meanwhile with over 4 s left, was `not_held`.
- With another caller's `pause routes` in place of my extension, my `release` took 27 s, and then
  exited with 1.

README.md warns that such a check is slower, but only gives 0.8 s, for 200 threads and 500
descriptors. I measured 1.4 s for those.

### Known gaps, for the owner to decide

README.md or NOTES.md allows each of these. I saw each one, and each could hurt a planner.
- **Granted, and then blocked.** `pause map` is granted while the job keeps an OFD lock on it in a
  socket's queue, or keeps by a mapping an flock that a live outsider took and passed to it.
- **My own lock revokes my pause.** The job has `map` mapped. I pause it and take an OFD lock, and
  one of its frozen daemons is then killed. My pause is revoked, and the job runs while I plan.
- **The same, by a descriptor that the job inherited.** I lock it during my pause. `extend --hold 2m`
  is refused, and anyone's `pause` of another file then revokes mine.
- **My own lock is taken for an earlier one.** An outsider's OFD lock is on the mapped `map` when
  `pause routes` is granted. It goes, and I take mine. `extend ID map` is refused, blaming the job.
- **A timely extension is lost.** With 1,000 processes and one waiting request, an extension sent
  with 100 ms left was `not_held`. With a limit of 1,024 open files, 512 silent connections kept an
  extension out until its pause had expired.
- **A refused file takes the time with it.** `extend ID --hold 60s map`, with `map` locked, adds no
  time. It says "the job has to stay paused for other requests", though there are none. This is the
  open question in NOTES.md.
- **A pause outlasts its expiry.** Under `stty tostop`, logging the expiry stops a background wrapper
  with the job still frozen.

Neither file mentions one more: with 110,000 files in one pause, 500 extensions at once took 16 s.

# lockpause

Runs a background job on Linux, and suspends it on request at a moment when it holds none of the
file locks that urgent work will need.

For each check, it stops every process of the job and reads their locks from /proc. If one is in
the way, it lets the job run for a few milliseconds and checks again. Requests may overlap, and the
job stays paused until every granted one is released or expires.

## Try it

    stet build -o tmp/lockpause && PATH=$PWD/tmp:$PATH && cd "$(mktemp -d)"

    # An indexer that holds map.db for 90% of the time.
    lockpause run -s job.sock sh -c 'while :; do flock map.db sleep 0.9; sleep 0.1; done' &
    sleep 0.2

    id=$(lockpause pause -s job.sock --wait 5s --hold 60s map.db)
    flock -n map.db echo planning routes
    lockpause extend -s job.sock "$id" --hold 2m
    lockpause status -s job.sock
    lockpause release -s job.sock "$id"
    kill $!

`pause` prints the pause's id, and says on standard error what it waited for:

    granted after 708ms
      702ms /srv/map.db: exclusive flock held by sleep (pid 4182)

`status` adds up that waiting for each lock, and so does `run` when the job ends. Name a file with
`--shared` if you'll only lock it for reading. `--help` has the other options.

`pause`, `extend`, `release` and `status` exit with 0 on success, 1 for a refusal or a pause that
isn't held, 2 for a mistake in the request, and 3 if the wrapper can't be reached or the output
can't be written. A new pause whose id can't be written is released, but an extended one is kept.
`run` exits as the job does, or with 126 or 127 if it can't be started, or 125 if the wrapper itself
fails.

There's room for 9,000 waiting requests, or fewer if the wrapper's hard limit on open files is below
20,000: nine tenths of half of that limit, which is 461 for 1,024. That limit has to be at least 32.
A request that finds the room full gets one check, and is then granted, or refused as
`too_many_waiting`. So a release or a status call only waits for earlier callers' first checks.
Those beyond the room are checked in batches, of 51 for 1,024. Behind a burst of 600 callers a call
takes 10 ms, but behind 3,000, with a job of 1,000 processes, it takes 5 s.

For SQLite in WAL mode, name both the database and its `-shm` file with `--shared`:

    lockpause pause -s job.sock --shared map.db --shared map.db-shm

Each open connection keeps a shared lock on the database, and a writer's lock is on the `-shm` file.
So naming the database alone is never granted, or with `--shared` is granted while your writer is
still blocked.

## Extending a pause

`extend` gives a pause more time, more files or both. It prints the same id, and one `release` still
ends the pause.

    lockpause extend -s job.sock "$id" --hold 2m routes.db --shared zones.db

With `--hold`, the pause expires that long from now, or when it would have, if that's later. New
files are listed after the earlier ones. A path that's already listed, spelled the same, keeps its
place. It becomes exclusive if you now name it so, and never goes back to shared.

It checks the frozen job once and doesn't wait, so look at its exit code before you use a new file.
If the job has a lock in the way, or can't be checked, the whole call is refused as
`paused_for_others`, and your pause keeps the time and the files that it had. The job can't unlock
while you hold it, so to get that file, release and pause again. An id that has ended, or is still
waiting, is `not_held`. Extend with time to spare, since a call may queue behind another's check.

## Gathering several workers

Use `--gather` when the job has several worker processes that each lock briefly, but are hardly ever
all clear at once. Each is then kept stopped as it comes clear, while the others finish. Eight
workers that each hold a shard for 80 ms in every 100 are paused in about 0.1 s.

    lockpause pause -s job.sock --gather 2s --wait 3s shard*

This happens in rounds. Between a round's checks, only the holders and their descendants run. A
holder is a process with a lock in the way of any waiting request. Meanwhile, `status` begins with a
line such as `gathering: 7 stopped, 2 running`.

The time after `--gather` is how long you'll let part of the job stand idle at a stretch. Make it
longer than a lock lasts, and several times `--slice` or a check. A round's limit is the shortest
such time among the requests that are waiting when it starts. It ends sooner if any request is
granted, no gathering request is left, a check fails or finds no holder, or a signal is forwarded.

A holder may be waiting for a process that's kept stopped. So after a round with no grant, the whole
job runs for as long as the round lasted. Requests are checked as usual during that rest, and one
that's still waiting then gets another round.

The cost is that a process that's kept stopped does no work, and keeps its locks on files that
nobody named. Whoever needs one of those has to wait too. Linux also sends SIGHUP to a process group
that's orphaned while a member is stopped. A holder's exit can cause that, in a job that starts a
session of its own with several groups in it.

Another cost is that a round that ends in a grant earns no rest, however short the pause. So a
stream of brief pauses can keep part of the job idle nearly all the time while a gathering request
waits.

## From a program

Connect to the socket, send one line of JSON, and keep the connection open in both directions until
the reply's line arrives. The commands print the same replies with `--json`.

| Call | Reply's `type` |
|-|-|
| `{"type":"pause","files":[{"path":"/srv/map.db","mode":"exclusive"}],"wait_ms":5000,"hold_ms":60000}` | `granted` with `id`, or `refused` with `reason`. Both have `waited_ms` and `waits` |
| `{"type":"extend","id":7,"hold_ms":60000,"files":[{"path":"/srv/routes.db"}]}` | as for `pause`, or `not_held` |
| `{"type":"release","id":7}` | `released` or `not_held` |
| `{"type":"status"}` | `status`, with `granted`, `waiting` and `totals`. During a round it also has `"gathering":{"stopped":7,"running":2}` |
| anything else | `invalid`, with `message` |

To gather, add `gather_ms` to a `pause` call. It has to be at least 1. An `extend` call may leave
out `hold_ms` or `files`, but needs a hold or a file.

A `reason` is `timed_out`, `paused_for_others`, `too_many_waiting` or `job_ended`. Whoever may write
to the socket can pause the job and release any pause, so set its folder's permissions and the umask
to suit.

## What it sees

The job is the command and all its descendants, including daemons. Its locks are flock, POSIX and
OFD locks, and leases. The kernel needs `CONFIG_PROC_CHILDREN`, as the usual distributions have.

- A job with a process that can't be stopped or read, as under sudo or a debugger, isn't paused.
  Requests are refused, and say why.
- A file whose mere existence is the lock, such as git's index.lock, isn't a lock to the kernel.
- A lock that has outlived all of the job's descriptors, as in a memory mapping, is found in
  /proc/locks. That names no holder for an OFD lock, or an flock whose taker has exited, so such a
  lock counts as the job's if the job has the file mapped. One that appeared during a pause doesn't,
  for as long as the job stays frozen, so lock your files after your grant.
  - An outsider's lock on a mapped file may be blamed on the job.
  - Such a lock is still missed if only a descriptor in flight keeps it, as in a socket's queue.
- That table can skip a line while it's changing, and may give another device on btrfs or overlayfs.
  It names a lock's taker, so a mapped flock passes for an outsider's while that pid belongs to a
  process outside the job. In a container's pid namespace, it leaves out one whose taker has gone.
- A lock in a thread that has unshared its descriptors is also found by way of that table. If it has
  a lock on a needed file, and names no live process for it, as with any OFD lock, every thread's
  descriptors are read. For 200 threads that share 500 descriptors, that takes about 0.8 s.
- The table has every lock on the machine, and is read before each grant. With 5,000 that takes up
  to 0.2 s, and far longer if several programs are reading it at once.
- A wrapper that's itself stopped can't end a pause. Under `stty tostop`, a line of its log does that
  to one in the background, so send its standard error to a file.

## What's proved, and what's tested

The numbers are those of the rules in NOTES.md. The proofs are about what the wrapper does with the
kernel's answers and the clock's, in one step of its loop or one batch of extensions. They stop at
/proc and at the socket.

| Rule | Proved | Only tested |
|-|-|-|
| 1 | Before a grant, one pass listed the children of the job's keeper, of each of those and so on down. It saw every thread of each one stopped or exited, and as many threads as the kernel counted. | That a freeze ever succeeds. That two such passes miss nothing while the job forks and exits. Parsing /proc. |
| 2 | After that freeze, the same check read the locks of each of those processes and /proc/locks, and looked up each named file. None of those locks is in the request's way. Nor is one with no known holder, unless no process had its file mapped or it's excused by rule 7. | That the right files in /proc are read, that they show each kind of lock and mapping, and parsing them. Which locks have no known holder. That a name leads to the caller's file. |
| 3 | A grant runs for its hold from the end of its check. It ends only when its id is released, its time is up, or the frozen job is found with a lock that blocks it. A step that leaves a grant in force sends no SIGCONT, and forwarding another signal sends none. | That the socket releases only the id that it should. Noticing a continue from outside. |
| 4 | A step drops each grant whose time was up when it began. Each process that's sent a stop is remembered until it's continued. A step that leaves no grant sends each a SIGCONT unless a round keeps it, and if one fails, the loop sleeps for at most 100 ms. It never asks to sleep past an expiry, and steps before it sleeps again. A `pause` command that's granted either writes its output or asks for a release. | That a step ends, and how soon. Releasing a pause whose caller hung up before the answer. What happens if the wrapper is killed. |
| 5 | A step's check grants every waiting request that it finds safe. Another caller's request, hang-up or release drops none. No step drops a request unanswered, refuses one before its wait is over unless the room is full, or leaves one waiting that has been checked and was overdue when the step began. The loop never asks to sleep past the next check, or past the end of a checked request's wait. | How often checks come, that the job gets to run between them, the reason for a refusal, that nobody is answered twice, and that replies reach their callers. |
| 6 | A check charges a request for just those of the locks it read that are in its way, until the next check. An answer has each of those once, with all of its time. Each answered or withdrawn request is added to the totals once. | The locks that a refused extension names. The times that the supervisor measures by, that it passes the waits on unchanged, the order of the lists, the holder that a wait names, the JSON and the text. |
| 7 | A check blames no lock on a mapping if an earlier check didn't see that lock, and the job is judged not to have run since. | That judgment. That each check is compared with the right earlier one. |
| 8 | A step that checks the job leaves no more requests waiting than the room holds. No step refuses one early that was within the room. The size that's worked out for the room is less than the limit on connections. | That the wrapper uses those two numbers, that an answered caller's connection is freed, and how soon a call is answered. |
| 9 | A new round's limit is no longer than any waiting request's, and is never moved. A step ends a round whose limit was up when it began, that a signal has interrupted, or that no gathering request waits for. The loop never asks to sleep past the limit. Unless there's a grant, a rest as long as the round is recorded. No call or signal shortens that, and no round starts before it's over. | That a round ever starts, and lasts for its whole limit. That a failed check or one with no holder ends it. That the rest counts from the thaw, and the job gets to run in it. The counts in `status`. |
| 10 | As for rule 3: a step that leaves a grant in force sends no SIGCONT. It leaves no round either. | |
| 11 | After a check, a round keeps no process whose descriptors that check found with a lock in a waiting request's way. A step sends a SIGCONT to each process that the wrapper stopped and the round doesn't keep. | That a lock is recorded with the right process. Holders by way of a mapping or a thread's own descriptors. That descendants run, and all others stay stopped. |
| 12 | An extension is only granted after a check as for rules 1 and 2, of its own files and the pause's. It then adds its files and gives the later expiry, and otherwise changes no pause. Every pause keeps its time, and its files in their places and no less exclusive, unless the job's processes have changed since the last check and it locks one of those files. Extending sends no SIGCONT, and the command asks for no release. | That a path is added only once, and in order. That the hold counts from the end of the check. That a hang-up doesn't release the pause. |
| 13 | Extending adds no pause, and gives nothing to one whose time was up when its check began. | That the answer is `not_held`, and the job isn't stopped for it. |
| 14 | An extended pause keeps its id, and a release leaves nothing in force under that id. | |

Three things are checked at run time: a request's form, as it's read, that a check has looked up
every file that it's asked about, and that holders are only looked for after a check has succeeded.
A failure of either of the last two would end the wrapper, and so the job.

Tests in src/ use a fake kernel whose job forks and exits between any two calls. One of them,
src/promises.tests, draws requests for several files, shared locks, locks with no descriptor or no
known holder, planners' locks, extensions, releases, hang-ups, signals, and continues and stops from
outside. Some requests gather. A model has to predict every answer, wait and total, each pause's
files and expiry, and which processes are stopped after each step.

The scripts in test/ need Python 3. They run real jobs with each kind of lock, threads that keep
being replaced, workers that are gathered, callers that act at once, hang up or overfill the room, a
wrapper that's short of descriptors, and a job of 1,000 processes, for which a check takes about
0.4 s. A small job is paused in about 10 ms. Only these scripts cover the socket, the commands and
the start of the job. The one in slow/ fills the machine's table of locks, so it's run by hand.

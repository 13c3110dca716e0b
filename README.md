# lockpause

Runs a background job on Linux, and suspends it on request at a moment when it holds none of the
file locks that urgent work will need.

For each check, it stops every process of the job and reads their locks from /proc. If one is in
the way, it lets the job run for a few milliseconds and checks again. Requests may overlap, and the
job stays paused until every granted one is released or expires.

## Try it

    stet build -o tmp/lockpause && PATH=$PWD/tmp:$PATH && cd "$(mktemp -d)"

    # An indexer that holds map.db for 90% of the time.
    lockpause run -s job.sock sh -c 'while :; do flock map.db sleep 0.9; sleep 0.1; done' &
    sleep 0.2

    id=$(lockpause pause -s job.sock --wait 5s --hold 60s map.db)
    flock -n map.db echo planning routes
    lockpause extend -s job.sock "$id" --hold 2m
    lockpause status -s job.sock
    lockpause release -s job.sock "$id"
    kill $!

`pause` prints the pause's id, and says on standard error what it waited for:

    granted after 708ms
      702ms /srv/map.db: exclusive flock held by sleep (pid 4182)

`status` adds up that waiting for each lock, and so does `run` when the job ends. Name a file with
`--shared` if you'll only lock it for reading. `--help` has the other options.

`pause`, `extend`, `release` and `status` exit with 0 on success, 1 for a refusal or a pause that
isn't held, 2 for a mistake in the request, and 3 if the wrapper can't be reached or the output
can't be written. A new pause whose id can't be written is released, but an extended one is kept.
`run` exits as the job does, or with 126 or 127 if it can't be started, or 125 if the wrapper itself
fails.

There's room for 9,000 waiting requests, or fewer if the wrapper's hard limit on open files is below
20,000: nine tenths of half of that limit, which is 461 for 1,024. That limit has to be at least 32.
A request that finds the room full gets one check, and is then granted, or refused as
`too_many_waiting`. So a release or a status call only waits for earlier callers' first checks.
Those beyond the room are checked in batches, of 51 for 1,024. Behind a burst of 600 callers a call
takes 10 ms, but behind 3,000, with a job of 1,000 processes, it takes 5 s.

For SQLite in WAL mode, name both the database and its `-shm` file with `--shared`:

    lockpause pause -s job.sock --shared map.db --shared map.db-shm

Each open connection keeps a shared lock on the database, and a writer's lock is on the `-shm` file.
So naming the database alone is never granted, or with `--shared` is granted while your writer is
still blocked.

## Extending a pause

`extend` gives a pause more time, more files or both. It prints the same id, and one `release` still
ends the pause.

    lockpause extend -s job.sock "$id" --hold 2m routes.db --shared zones.db

With `--hold`, the pause expires that long from now, or when it would have, if that's later. New
files are listed after the earlier ones. A path that's already listed, spelled the same, keeps its
place. It becomes exclusive if you now name it so, and never goes back to shared.

It checks the frozen job once and doesn't wait, so look at its exit code before you use a new file.
If the job has a lock in the way, or can't be checked, the whole call is refused as
`paused_for_others`, and your pause keeps the time and the files that it had. The job can't unlock
while you hold it, so to get that file, release and pause again. An id that has ended, or is still
waiting, is `not_held`. Extend with time to spare, since a call may queue behind another's check.

## Gathering several workers

Use `--gather` when the job has several worker processes that each lock briefly, but are hardly ever
all clear at once. Each is then kept stopped as it comes clear, while the others finish. Eight
workers that each hold a shard for 80 ms in every 100 are paused in about 0.1 s.

    lockpause pause -s job.sock --gather 2s --wait 3s shard*

This happens in rounds. Between a round's checks, only the holders and their descendants run, along
with any process group that their exits could get hung up on, and its descendants. A holder is a
process with a lock in the way of any waiting request. Meanwhile, `status` begins with a line such
as `gathering: 7 stopped, 2 running`.

The time after `--gather` is how long you'll let part of the job stand idle at a stretch. Make it
longer than a lock lasts, and several times `--slice` or a check. A round's limit is the shortest
such time among the requests that are waiting when it starts. It ends sooner if any request is
granted, no gathering request is left, a check fails or finds no holder, or a signal is forwarded.

A holder may be waiting for a process that's kept stopped. So after a round with no grant, the whole
job runs for as long as the round lasted. Requests are checked as usual during that rest, and one
that's still waiting then gets another round.

The cost is that a process that's kept stopped does no work, and keeps its locks on files that
nobody named. Whoever needs one of those has to wait too.

Another cost is that a round that ends in a grant earns no rest, however short the pause. So a
stream of brief pauses can keep part of the job idle nearly all the time while a gathering request
waits.

## From a program

Connect to the socket, send one line of JSON, and keep the connection open in both directions until
the reply's line arrives. The commands print the same replies with `--json`.

| Call | Reply's `type` |
|-|-|
| `{"type":"pause","files":[{"path":"/srv/map.db","mode":"exclusive"}],"wait_ms":5000,"hold_ms":60000}` | `granted` with `id`, or `refused` with `reason`. Both have `waited_ms` and `waits` |
| `{"type":"extend","id":7,"hold_ms":60000,"files":[{"path":"/srv/routes.db"}]}` | as for `pause`, or `not_held` |
| `{"type":"release","id":7}` | `released` or `not_held` |
| `{"type":"status"}` | `status`, with `granted`, `waiting` and `totals`. During a round it also has `"gathering":{"stopped":7,"running":2}` |
| anything else | `invalid`, with `message` |

To gather, add `gather_ms` to a `pause` call. It has to be at least 1. An `extend` call may leave
out `hold_ms` or `files`, but needs a hold or a file.

A `reason` is `timed_out`, `paused_for_others`, `too_many_waiting` or `job_ended`. Whoever may write
to the socket can pause the job and release any pause, so set its folder's permissions and the umask
to suit.

## What it sees

The job is the command and all its descendants, including daemons. Its locks are flock, POSIX and
OFD locks, and leases. The kernel needs `CONFIG_PROC_CHILDREN`, as the usual distributions have.

- A job with a process that can't be stopped or read, as under sudo or a debugger, isn't paused.
  Requests are refused, and say why.
- A file whose mere existence is the lock, such as git's index.lock, isn't a lock to the kernel.
- A lock that has outlived all of the job's descriptors, as in a memory mapping, is found in
  /proc/locks. That names no holder for an OFD lock, or an flock whose taker has exited, so such a
  lock counts as the job's if the job has the file mapped. One that appeared during a pause doesn't,
  for as long as the job stays frozen, so lock your files after your grant.
  - An outsider's lock on a mapped file may be blamed on the job.
  - Such a lock is still missed if only a descriptor in flight keeps it, as in a socket's queue.
- That table can skip a line while it's changing, and may give another device on btrfs or overlayfs.
  It names a lock's taker, so a mapped flock passes for an outsider's while that pid belongs to a
  process outside the job. In a container's pid namespace, it leaves out one whose taker has gone.
- A lock in a thread that has unshared its descriptors is also found by way of that table. If it has
  a lock on a needed file, and names no live process for it, as with any OFD lock, every thread's
  descriptors are read. That takes about 1 s for 200 threads that share 500 descriptors, and over
  10 s for 500 that share 4,000. It isn't done for a lock that you take during your pause, unless
  you still have it once the job has run.
- The table has every lock on the machine, and is read before each grant. With 5,000 that takes up
  to 0.2 s, and far longer if several programs are reading it at once.
- The wrapper keeps a copy of each descriptor that it's given, as by `9>>map`. If the job closes one
  without unlocking it, that lock lasts as long as `run` does, and is in the way like any other.
  Your own lock through that descriptor is blamed on the job unless you take it during your pause,
  or it's an flock whose taker still has it open.
- Without the right to trace the job, as with a `ptrace_scope` of 2, the wrapper can't wait for a
  thread to finish stopping. Your lock on a mapped file may then be blamed on the job, as it was in
  about one pause in 20,000 of a job that never stops forking.
- A wrapper that's itself stopped can't end a pause. Under `stty tostop`, a line of its log does that
  to one in the background, so send its standard error to a file.

## What stopping does to the job

Linux sends SIGHUP to a process group that's orphaned while a member is stopped. That can happen in
a job with a session of its own and several groups in it, as with steps under `timeout` in a script
under `setsid`. So the wrapper stops such a group only once nothing that still runs can orphan it,
and continues it first. It can't rule out a hang-up if:
- Something outside kills or continues a process while others are stopped, or a process can't be
  continued.
- A process changes its group during a check, or between two checks of a round, and it or its child
  then exits at once. With `timeout 10 step < <(echo)` run 40 times a second, up to one pause in
  1,000 may hang up on the shell.
- Such a step has left a child in its shell's group, and the shell exits during a check. No order is
  safe there, so the step is stopped before its shell.
- /proc leaves a process out of the running job's tree, as it may while its siblings are exiting,
  and that process then exits during the same check.

A parent such as `script` stops itself when it learns that its child was stopped, which is only
after the pause. /proc doesn't say who stopped a process, so there's one rule: a parent that stops
within a second of being continued is continued again. That second starts over while a SIGCHLD is
waiting for it on a signalfd, as when `script` is blocked on its output, and its ancestors' does too.
- A parent that you stop in that time is continued too, so stop one by hand only when no request has
  been waiting or held for over a second. One that had no children is never affected.
- A parent that stops itself later than that stays stopped.
- If `script`'s command exits within moments of being continued, `script` 2.38 can miss that and wait
  for good, as it can after any SIGSTOP and SIGCONT. The command's locks are free, but `script` and
  `run` don't exit. When the command's last `sleep` ran out during the pause, that happened about one
  time in ten, and one in two on an overloaded machine.

## What's proved, and what's tested

The rules are numbered as in NOTES.md, which gives them in full. A *check* freezes the job and reads
its locks. A *step* is one turn of the wrapper's loop: it ends expired pauses, makes a check if one is
due, and answers waiting requests.

The proofs cover what the wrapper decides from the kernel's answers and the clock's, in one step or
one batch of extensions. For every rule, these are only tested:
- Reading and parsing /proc, and that it shows every process, lock and mapping.
- That a command or a call reaches the proved code as you gave it, and that you get your own reply.
- That a check ever succeeds, and how long it takes. During one, no call is answered and no pause is
  ended.

Nothing proves that stopping the job does it no harm. The section above and REVIEWS.md have cases
where it does. The gaps that REVIEWS.md leaves to the owner include some in rules 2 and 7.

| Rule | Proved | Only tested |
|-|-|-|
| 1. The whole job has stopped | Before a grant, the wrapper walked the job's tree of processes, and saw every thread stopped or exited. It saw as many threads as the kernel counted. | That the walk misses nothing while the job forks and exits. |
| 2. It has no lock in my way | The same check then read each process's locks and /proc/locks, and looked up each of my files. No lock that it found to be the job's is in my way. Unless rule 7 excuses it, a lock with no known holder counts if the job has its file mapped, and has every thread's locks read. A lock that a grant's check found on the wrapper's descriptors counts as the job's, unless rule 7 excuses it. | Which lines of /proc/locks are the job's, and which have no known holder. That a name leads to the file that I mean. Finding and listing those locks, telling an outsider's from the job's, and that the helper has no others. |
| 3. My pause lasts | Its hold counts from the end of its check. While the job lasts, it ends only when it's released, its time is up, or the frozen job is found with a lock that blocks it. No step continues a process while a pause is held, and nor does forwarding a signal. A step that leaves a pause held continues no process, and leaves no round under way. | Noticing that something else has continued the job. |
| 4. The job runs again | A step ends each pause whose time was up when it began, and the wrapper never asks to sleep past an expiry. With no pause left, a step sends SIGCONT to each process that the wrapper stopped, unless a round keeps it. If that fails, it sleeps for at most 100 ms before the next step. A granted `pause` command either writes its output or asks for a release. With no pause held, the wrapper never asks to sleep past its next look at the parents that it's watching. | Releasing a pause whose caller hung up before the answer. What happens if the wrapper is killed. That no process is hung up on or stays stopped: the order of the stops and continues, what a round lets run, which parents are watched, and that they're continued. |
| 5. I get an answer | A step's check grants every waiting request that has nothing in its way. No step, and no other caller, drops my request unanswered. It's refused early only if the room is full. Once it has been checked and its wait is over, the next step answers it. The wrapper never asks to sleep past that time, or past the next check. | How often checks come, that the job gets to run between them, the reason for a refusal, and that nobody is answered twice. |
| 6. I'm told what I waited for | From one step's check to the next, my request is charged for just the locks that were found in its way. Its answer has each of those once, with all of its time. Each answered or withdrawn request is added to the totals once. | That the right times are measured, and reach the reply unchanged. The order of the lists, the holder that a wait names, and the locks that a refused extension names. |
| 7. My own lock costs me nothing | A lock with no known holder isn't blamed on the job if an earlier check didn't see it, and the job is judged not to have run since. Nor does it make that check read the threads' own descriptors or the mappings. | That judgment, that the right earlier check is used, and how soon I'm answered. |
| 8. Waiting requests don't keep my release out | After a step's check, no more requests wait than the room holds, and none with a place is refused early. The size that's worked out for the room is less than the limit on connections. | That the wrapper uses those two numbers, frees an answered caller's connection, and answers soon. |
| 9. A round has a limit, and then a rest | A round's limit is no longer than that of any request waiting when it starts, and never moves. A step ends a round whose limit is up, that a signal has interrupted, or that no gathering request waits for. The wrapper never asks to sleep past the limit. Unless there's a grant, a rest as long as the round is recorded. Nothing shortens that, and no round starts during it. | That a round ever starts, and lasts for its whole limit. That a failed check or one with no holder ends it. That the rest counts from when the job is let go, and the job gets to run in it. The counts in `status`. |
| 10. Gathering lets holders run | A round keeps no process stopped whose descriptors showed the last check a lock in a waiting request's way. | That a lock is recorded with the right process. Holders by way of a mapping or a thread's own descriptors. That descendants and groups at risk run, and all others stay stopped. |
| 11. Extending takes nothing away | An extension is only granted after a check as for rules 1 and 2, of its files and the pause's. No pause loses time or a file, and no file moves or goes back to shared. The exception is that a pause may be revoked, if that check finds the job with a lock on a file that it already had. Extending continues no process, and the command asks for no release. | That I'm granted an extension when nothing is in its way, and that my pause then has the time and files that I asked for. That a refused one changes nothing, and other pauses gain nothing. That nothing is revoked if the job hasn't changed. That a hang-up doesn't release the pause. |
| 12. An ended pause never comes back | Extending adds no pause, and gives nothing to one whose time was up when the check began. One whose time runs out during the check can still be extended. An extended pause keeps its id, and a release leaves nothing held under that id. | That the answer is `not_held`, and the job isn't stopped for it. |

Three things are checked at run time: a request's form, as it's read, that a check has looked up
every file that it's asked about, and that holders are only looked for after a check has succeeded.
A failure of either of the last two would end the wrapper, and so the job.

Tests in src/ use a fake kernel whose job forks and exits between any two calls. One of them,
src/promises.tests, draws requests for several files, shared locks, locks with no descriptor or no
known holder, planners' locks, extensions, releases, hang-ups, signals, and continues and stops from
outside. Some requests gather. A model has to predict every answer, wait and total, each pause's
files and expiry, and which processes are stopped after each step. src/hang_ups.tests draws jobs
with groups and sessions, and looks after each signal for an exit that could cause a hang-up.
src/echoes.tests draws parents that stop themselves.

The scripts in test/ need Python 3 and util-linux. They run real jobs with each kind of lock,
descriptors that they were given, threads that keep being replaced, workers that are gathered, and
jobs under `setsid`, `timeout` and `script`. They also have callers that act at once, hang up or
overfill the room, a wrapper that's short of descriptors, and a job of 1,000 processes, for which a
check takes about 0.4 s. A small job is paused in about 10 ms. Only these scripts cover the socket,
the commands and the start of the job. Those in slow/ fill the machine's table of locks or keep its
cores busy, so they're run by hand.

# lockpause

lockpause runs a background job on Linux, and pauses it on request at a moment when it holds none of
the file locks that urgent work will need. For example, a map indexer has to give way when route
planning gets busy, but freezing it while it has the map locked would block the planner too.

## Using it

Run this from the top of the project:

    stet build -o tmp/lockpause && PATH=$PWD/tmp:$PATH && cd "$(mktemp -d)"

    # Start an indexer that has map.db locked for 90% of the time.
    lockpause run -s job.sock sh -c 'while :; do flock map.db sleep 0.9; sleep 0.1; done' &
    sleep 0.2

    # Pause it while map.db is free, do the urgent work, and let it carry on.
    id=$(lockpause pause -s job.sock --wait 5s --hold 60s map.db)
    flock -n map.db echo planning routes
    lockpause status -s job.sock
    lockpause release -s job.sock "$id"

    kill $!

`run` starts the job, and then stays as its *wrapper*, which takes requests on the socket. The job
is the command and all its descendants, including daemons.

`pause` names the files that you're going to lock. Put `--shared` before one that you'll only lock
for reading. The wrapper then makes a *check*: it stops every process of the job, and reads their
flock, POSIX and OFD locks and their leases from /proc. If one is in your way, it lets the job run
for a few milliseconds and checks again, until `--wait` is over. Once the pause is granted, `pause`
prints its id, and says on standard error what it waited for, like this:

    granted after 708ms
      702ms /srv/map.db: exclusive flock held by sleep (pid 4182)

Lock your files after the grant, and `release` the pause when you're done. If you don't, it expires
when its `--hold` is over. Requests may overlap, and the job stays paused until every granted one
has been released or has expired.

`status` lists the requests, and adds up the waiting that each lock has caused. `run` prints those
totals too, when the job ends. `--help` has the other options.

### Exit codes

`pause`, `extend`, `release` and `status` exit with 0 on success, 1 for a refusal or a pause that
isn't held, 2 for a mistake in the request, and 3 if the wrapper can't be reached or the output
can't be written. A new pause whose id can't be written is released, but an extended one is kept.
`run` exits as the job does, or with 126 or 127 if it can't be started, or 125 if the wrapper itself
fails.

### Pausing a job that uses SQLite

For SQLite in WAL mode, name both the database and its `-shm` file with `--shared`:

    lockpause pause -s job.sock --shared map.db --shared map.db-shm

Each open connection keeps a shared lock on the database, and a writer's lock is on the `-shm` file.
So naming the database alone is never granted, or with `--shared` is granted while your writer is
still blocked.

### Extending a pause

`extend` gives a pause more time, more files or both. It prints the same id, and one `release` still
ends the pause.

    lockpause extend -s job.sock "$id" --hold 2m routes.db --shared zones.db

With `--hold`, the pause expires that long from now, or when it would have, if that's later. New
files are listed after the earlier ones. A path that's already listed, spelled the same, keeps its
place. It becomes exclusive if you now name it so, and never goes back to shared.

It checks the frozen job once and doesn't wait, so look at its exit code before you use a new file.
If the job has a lock in the way, or can't be checked, the whole call is refused as
`paused_for_others`, and your pause keeps the time and the files that it had. The job can't unlock
while you hold it, so to get that file, release and pause again. An id that has ended, or is still
waiting, is `not_held`.

### Gathering several workers

Use `--gather` when the job has several worker processes that each lock briefly, but are hardly ever
all clear at once. Each is then kept stopped as it comes clear, while the others finish. Eight
workers that each hold a shard for 80 ms in every 100 are paused in about 0.1 s.

    lockpause pause -s job.sock --gather 2s --wait 3s shard*

This happens in *rounds*. A process with a lock in the way of any waiting request is a *holder*.
Between a round's checks, only the holders and their descendants run, along with any process group
that their exits could get hung up on, and its descendants. Meanwhile, `status` begins with a line
such as `gathering: 7 stopped, 2 running`.

The time after `--gather` is how long you'll let part of the job stand idle at a stretch. Make it
longer than a lock lasts, and several times `--slice` or a check. A round's limit is the shortest
such time among the requests that are waiting when it starts. It ends sooner if any request is
granted, no gathering request is left, a check fails or finds no holder, or a signal is forwarded.

A holder may be waiting for a process that's kept stopped. So after a round with no grant, the whole
job runs for as long as the round lasted. Requests are checked as usual during that *rest*, and one
that's still waiting then gets another round.

### Calling it from a program

Connect to the socket, send one line of JSON, and keep the connection open in both directions until
the reply's line arrives. The commands print the same replies with `--json`.

| Call | Reply's `type` |
|-|-|
| `{"type":"pause","files":[{"path":"/srv/map.db","mode":"exclusive"}],"wait_ms":5000,"hold_ms":60000}` | `granted` with `id`, or `refused` with `reason`. Both have `waited_ms` and `waits` |
| `{"type":"extend","id":7,"hold_ms":60000,"files":[{"path":"/srv/routes.db"}]}` | as for `pause`, or `not_held` |
| `{"type":"release","id":7}` | `released` or `not_held` |
| `{"type":"status"}` | `status`, with `granted`, `waiting` and `totals`. During a round it also has `"gathering":{"stopped":7,"running":2}` |
| anything else | `invalid`, with `message` |

To gather, add `gather_ms` to a `pause` call. It has to be at least 1. An `extend` call may leave
out `hold_ms` or `files`, but needs a hold or a file.

A `reason` is `timed_out`, `paused_for_others`, `too_many_waiting` or `job_ended`.

## Limits

### Running a job

- The kernel needs `CONFIG_PROC_CHILDREN`, as the usual distributions have.
- Whoever may write to the socket can pause the job and release any pause, so set its folder's
  permissions and the umask to suit.
- A job with a process that can't be stopped or read, as under sudo or a debugger, isn't paused.
  Requests are refused, and say why.
- The job loses the environment variables whose names begin with `STET_`.
- A job that reads the terminal, as a password prompt does, stops with no message. So does one that
  writes to it under `stty tostop`. If the job's input would be a terminal, it's /dev/null instead.
- A wrapper that's itself stopped can't end a pause. Under `stty tostop`, a line of its log does
  that to one in the background, so send its standard error to a file.
- `run` has a second process, the *keeper*, which adopts the job's orphans, and kills the job if the
  wrapper is killed. If both of them are killed during a pause, a daemon of the job stays frozen,
  with its locks.

### What stopping can do to the job

A pause can cut short a long write to a pipe, as any stop can. A program that doesn't then write the
rest loses that output, with no error.

Linux sends SIGHUP to a process group that's orphaned while a member is stopped. That can happen in
a job with a session of its own and several groups in it, as with steps under `timeout` in a script
under `setsid`. So the wrapper stops such a group only once nothing that still runs can orphan it,
and continues it first. It can't rule out a hang-up if:
- Something outside kills or continues a process while others are stopped, or a process can't be
  continued.
- A process changes its group during a check, or between two checks of a round, and it or its child
  then exits at once. With `timeout 10 step < <(echo)` run 40 times a second, up to one pause in
  1,000 may hang up on the shell.
- Such a step has left a child in its shell's group, and the shell exits during a check. No order is
  safe there, so the step is stopped before its shell.
- /proc leaves a process out of the running job's tree, as it may while its siblings are exiting,
  and that process then exits during the same check.

A parent such as `script` stops itself when it learns that its child was stopped, which is only
after the pause. /proc doesn't say who stopped a process, so there's one rule: a parent that stops
within a second of being continued is continued again. That second starts over while a SIGCHLD is
waiting for it on a signalfd, as when `script` is blocked on its output, and its ancestors' does
too.
- A parent that you stop in that time is continued too, so stop one by hand only when no request has
  been waiting or held for over a second. One that had no children is never affected.
- A parent that stops itself later than that stays stopped.
- If `script`'s command exits within moments of being continued, `script` 2.38 can miss that and
  wait for good, as it can after any SIGSTOP and SIGCONT. The command's locks are free, but `script`
  and `run` don't exit. When the command's last `sleep` ran out during the pause, that happened
  about one time in ten, and one in two on an overloaded machine.

A process that a round keeps stopped does no work, and keeps its locks on files that nobody named.
Whoever needs one of those has to wait too. A round that ends in a grant earns no rest, however
short the pause. So a stream of brief pauses can keep part of the job idle nearly all the time while
a gathering request waits.

### Locks that can be missed

The wrapper reads the locks on the job's descriptors. It finds the others, such as one that only a
memory mapping keeps, in the machine's table of locks, /proc/locks. That names no holder for an OFD
lock, or for an flock whose taker has exited, so such a lock counts as the job's if the job has the
file mapped.

- A file whose mere existence is the lock, such as git's index.lock, isn't a lock to the kernel.
- A lock with no known holder is missed if only a descriptor in flight keeps it, as in a socket's
  queue. So is an OFD lock that only io_uring keeps.
- The table can skip a line while it's changing, and may give another device on btrfs or overlayfs.
- The table names a lock's taker, so a mapped flock passes for an outsider's while that pid belongs
  to a process outside the job. In a container's pid namespace, it leaves out one whose taker has
  gone.

### Locks that can be blamed on the job

- An outsider's lock on a file that the job has mapped may be blamed on the job.
- The wrapper and the keeper keep a copy of each descriptor that `run` is given, as by `9>>map`. If
  the job closes one without unlocking it, that lock lasts as long as `run` does, and is in the way
  like any other. So is your own lock through that descriptor, unless it's an flock whose taker
  still has it open.

Neither is blamed if it appeared during a pause, for as long as the job stays frozen, which is why
you should lock after your grant. Your lock can still cost you an extension, or the pause itself,
if:
- You take it through a descriptor that the job still has open.
- Something else continues a process of the job, or kills one that then leaves /proc, as a dead
  daemon does at once. The job is then taken to have run.
- It replaces a lock of the same kind, mode and taker on that file between two checks, and so is
  taken for the old one. All OFD locks count as having the same taker.
- The wrapper has no right to trace the job, as with a `ptrace_scope` of 2, and so can't wait for a
  thread to finish stopping. A lock on a mapped file was then blamed in about one pause in 20,000 of
  a job that never stops forking.

### Many callers, and large jobs

- The wrapper has a *room* for 9,000 waiting requests, or fewer if its hard limit on open files is
  below 20,000: nine tenths of half of that limit, which is 461 for 1,024. That limit has to be at
  least 32. A request that finds the room full gets one check, and is then granted, or refused as
  `too_many_waiting`.
- A release or a status call waits only for earlier callers' first checks. Those beyond the room are
  checked in batches, of 51 for 1,024. Behind a burst of 600 callers a call takes 10 ms, but behind
  3,000, with a job of 1,000 processes, it takes 5 s.
- Connections that send nothing may hold others up, and so may those that leave unread a reply
  that's too long for the socket's buffer.
- A small job is paused in about 10 ms, and a check of 1,000 processes takes about 0.4 s. During a
  check, no call is answered and no pause is ended.
- The table of locks covers the whole machine, and is read before each grant. With 5,000 locks that
  takes up to 0.2 s, and far longer if several programs are reading it at once.
- A thread may have descriptors of its own. So if the table has a lock with no known holder on a
  needed file, every thread's descriptors are read. That takes about 1 s for 200 threads that share
  500 descriptors, and over 10 s for 500 that share 4,000. It isn't done for a lock that you take
  during your pause, unless you still have it once the job has run.

### Extensions

- Extend with time to spare, since your call may queue behind another's check. With 110,000 files in
  one pause, 500 extensions at once took 16 s.
- A refused extension says that "the job has to stay paused for other requests", even when there are
  none.

## What's proved, and what's only tested

The proofs cover what the wrapper decides from the answers of the kernel and the clock, in one turn
of its loop or one batch of extensions. In a turn, it ends expired pauses, makes a check if one is
due, and answers waiting requests. They don't cover the following, which is only tested:
- That /proc is read correctly, and shows every process, lock and mapping.
- That your command or call reaches the proved code as you gave it, and that you get your own reply.
- That a check ever succeeds, and how long it takes.
- That stopping the job does it no harm. The limits above have cases where it does.

Each promise below has its number from NOTES.md, which comments in the code use too.

1. **The whole job has stopped.** It's proved that before a grant or an extension, the wrapper
   walked the job's tree of processes, and saw every thread that the kernel counted stopped or
   exited.

   It's only tested that the walk misses nothing while the job forks and exits.

2. **It has no lock in your way.** It's proved that the same check looked up each of your files,
   read each process's locks and the machine's table, and found no lock of the job's in your way. A
   lock that it found on the wrapper's descriptors counts as the job's. So does one with no known
   holder if the job has its file mapped, and every thread's locks are read for it. Only a lock
   that's judged to have appeared while the job stayed frozen is excused from those two rules.

   It's only tested that the locks in the table and on the wrapper's descriptors are rightly told
   from outsiders', that the keeper has no others, and that a name leads to the file that you mean.

3. **Your pause lasts.** It's proved that its hold counts from the end of its check. While the job
   lasts, it ends only when it's released, its time is up, or the frozen job is found with a lock
   that blocks it. Until then, no process is continued by a turn, an extension or a forwarded
   signal, and no turn leaves a round under way.

   It's only tested that the wrapper notices when something else continues the job.

4. **The job runs again.** It's proved that a turn ends each pause whose time was up when it began.
   With no pause left, it sends SIGCONT to each process that the wrapper stopped, unless a round
   keeps it. The wrapper never asks to sleep past an expiry, for over 100 ms while it has a process
   to continue, or, with no pause held, past its next look for parents that have stopped themselves.
   A granted `pause` command either writes its output or asks for a release.

   It's only tested that no process is hung up on, and that those parents are found and continued.
   The same goes for releasing a pause whose caller hung up before the answer, and for what happens
   if the wrapper is killed.

5. **You get an answer.** It's proved that a turn's check grants every waiting request that has
   nothing in its way, and that no turn or other caller drops yours. It's refused early only if the
   room is full. Once it has been checked and its wait is over, the next turn answers it. The
   wrapper never asks to sleep past that time, or past the next check.

   It's only tested how often checks come, that the job gets to run between them, that a refusal
   gives the right reason, and that nobody is answered twice.

6. **You're told what you waited for.** It's proved that from one turn's check to the next, your
   request is charged for just the locks that were found in its way. Its answer has each of those
   once, with all of its time. Each answered or withdrawn request is added to the totals once.

   It's only tested that the right times are measured and reach the reply. The same goes for the
   order of the lists, the holder that a wait names, and the locks that a refused extension names.

7. **Your own lock costs you nothing.** It's proved that a lock with no known holder isn't blamed on
   the job if an earlier check didn't see it, and the job is judged not to have run since. Nor does
   it make the check read the threads' own descriptors or the mappings to decide on a grant.

   It's only tested that this judgment is right, that the right earlier check is used, and that
   you're answered soon.

8. **Waiting requests don't keep your release out.** It's proved that after a turn's check, no more
   requests wait than the room holds, and none with a place in it is refused early. The size that's
   worked out for the room is less than the limit on connections.

   It's only tested that the wrapper uses those two numbers, frees an answered caller's connection,
   and answers soon.

9. **A round has a limit, and then a rest.** It's proved that a round's limit is no longer than that
   of any request waiting when it starts, and never moves. The wrapper never asks to sleep past it.
   A turn ends a round if its limit is up, a signal has been forwarded, or no gathering request is
   waiting. Unless there's a grant, a rest as long as the round is then recorded. Nothing shortens
   that, and no round starts during it.

   It's only tested that a round ever starts, that it lasts for its whole limit, and that a check
   that fails or finds no holder ends it. The same goes for the counts in `status`, and for the job
   getting to run in the rest, which counts from when it's let go.

10. **Gathering lets holders run.** It's proved that a round keeps no process stopped whose
    descriptors showed the last check a lock in a waiting request's way.

    It's only tested that a lock is recorded with the right process, and that holders by way of a
    mapping or a thread's own descriptors run. The same goes for letting descendants and groups at
    risk run, and keeping all others stopped.

11. **Extending takes nothing away.** It's proved that an extension is only granted after a check of
    its files and the pause's. No pause loses time or a file, and no file moves or goes back to
    shared, except that a pause is revoked if the job has changed and now locks one of its files.
    The `extend` command never asks for a release.

    It's only tested that an extension with nothing in its way is granted as you asked, that a
    refused one changes nothing, and that other pauses gain nothing. The same goes for telling
    whether the job has changed, and for keeping the pause if you hang up.

12. **One release ends a pause for good.** It's proved that an extended pause keeps its id, and that
    a release leaves nothing held under that id. Extending adds no pause, and gives nothing to one
    whose time was up when the check began. One whose time runs out during the check can still be
    extended.

    It's only tested that extending an ended pause is answered with `not_held`, and stops nothing.

Three things are checked at run time: a request's form, as it's read, that a check has looked up
every file that it's asked about, and that holders are only looked for after a check has succeeded.
A failure of either of the last two would end the wrapper, and so the job.

### Running the proofs and the tests

    stet prove --thorough && stet test --thorough --scripts

Tests in src/ use a fake kernel whose job forks and exits between any two calls. One of them,
src/promises.tests, draws requests for several files, shared locks, locks with no descriptor or no
known holder, planners' locks, extensions, releases, hang-ups, signals, and continues and stops from
outside. Some requests gather. A model has to predict every answer, wait and total, each pause's
files and expiry, and which processes are stopped after each step. src/hang_ups.tests draws jobs
with groups and sessions, and looks after each signal for an exit that could cause a hang-up.
src/echoes.tests draws parents that stop themselves.

The scripts in test/ need Python 3 and util-linux. They run real jobs with each kind of lock,
descriptors that they were given, threads that keep being replaced, workers that are gathered, and
jobs under `setsid`, `timeout` and `script`. They also have callers that act at once, hang up or
overfill the room, a wrapper that's short of descriptors, SQLite, and a job of 1,000 processes. Only
these scripts cover the socket, the commands and the start of the job. Those in slow/ fill the
machine's table of locks or keep its cores busy, so they're run by hand.

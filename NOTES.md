# Notes

## Open questions
None.

## Rules that must always hold
README.md gives their limits, and explains the terms.

1. When I'm granted a pause or an extension, every process of the job has stopped.
2. When I'm granted a pause or an extension, the job holds no lock that would block me on a file
   that I named. That includes one that it keeps through a mapping, or through lockpause's own
   processes.
3. The job stays paused until every granted request has ended or expired, whatever is asked later,
   even by a request that gathers.
4. Once nobody holds a pause, no process is left stopped, except by a round of gathering. Nor does
   being paused, checked or gathered get a process hung up on.
5. Every request is answered: granted at the first check that finds nothing in its way, or else
   refused when its wait is over, or after its first check if the room is full.
6. I'm told which locks kept me waiting, and for how long.
7. A lock that I take while the job stays frozen never costs me my pause or its extension, whatever
   the job was doing when it was frozen. Nor does it hold up my extension or my release.
8. Waiting requests never keep my release or my status call from being answered.
9. With no pause held, gathering never keeps a process stopped past its round's limit, apart from
   finishing a check. The job then gets its whole rest, however many requests come and go.
10. Gathering never keeps a process stopped that the last check found with a lock that I'm waiting
    for.
11. Extending never shortens my pause or takes a file from it.
12. One release ends my pause, however often I've extended it, and a pause that has ended never
    comes back.

## Other rules

### Which locks are in the way
- Locks conflict whatever their kinds and byte ranges, unless both sides only read. A lease always
  counts as exclusive.
- A lock that a descriptor of the job shows is the job's, whoever took it. A planner's can outlive
  that planner, so rule 2 outranks rule 7.
- A lock with a known holder outside the job is ignored. So is one with no known holder, unless the
  job has its file mapped. It's then reported as held by the first process that does.
- A lock that the wrapper keeps, on its copy of a descriptor, is reported as held by lockpause.
- Once any process of the job has run, no lock is excused for having appeared during a pause, even
  one that appears between then and the next check. A process that SIGKILL ends hasn't run, for as
  long as /proc still shows it.
- A file's name is looked up by the wrapper at each check, with its own rights and mounts. One that
  it can't look up is in the request's way, and so is one that leads through /proc/self, such as
  /dev/fd/9. One that doesn't exist counts as unlocked, with a warning from `pause` or `extend`.

### Checks
- Every request gets at least one check, even with `--wait 0s`. A check that's under way is finished
  first, so an answer can come after the wait is over. A check stops processes in batches, parents
  first, and gives each batch up to a second.
- Between checks the job runs for half to one and a half times `--slice`, or times the length of the
  last check if that's longer. A new request is checked at once, except that a check that lets the
  job go is followed by at least half of its own length with no other.
- A paused job is looked at every 100 ms, so one that something else continues may run for that
  long. It's then frozen again, and just the grants that now conflict are revoked. A revoked grant
  is logged, and its release answers `not_held`.
- A job with no live process has ended, so a check that finds it so grants nothing.

### Requests
- A later request may overtake one that's waiting, and its pause may keep the earlier one waiting
  until that's refused.
- A hold outlives the caller's connection. A caller that hangs up before it's answered withdraws its
  request, unless its grant is already on its way, which then lasts until it expires.
- Places in the room go by order of arrival, and are counted after a check's grants and timeouts. A
  request with no place whose wait is over anyway gets the usual reason, not `too_many_waiting`.
- A call on the socket may be up to 16 MiB, and callers beyond 10,000 at once, or half of the
  wrapper's limit on open files, wait to be accepted.
- Locks that are held together are each charged all of that time, so waits can add up to more than
  the whole. The totals count a request once it's answered or withdrawn. The time up to the end of
  a request's first check is charged to no lock. Nor is a lock that no descriptor shows charged
  while other locks already block every request.

### Extensions
- An extension gets its check even if it only asks for time. It takes no place in the room, and is
  carried out even if its caller hangs up.
- An extension's hold counts from the end of its check. If the pause is over by then even so, the
  answer is `not_held`.
- Extensions that arrive together share a check, which comes after any release that arrives with
  them. It answers no waiting request, and revokes nothing if the job is as the last check left it.
- An extension adds a path once, however often it names it. A path that `pause` listed twice becomes
  exclusive in both places.

### Rounds
- A round's limit counts from the end of the check that starts it. The limit and the holders go by
  the requests that a check leaves waiting, so one that it refuses counts for neither.
- A round lasts until the whole job has been let go, and a check that's due by its end comes after
  that. Its rest counts from then, and goes on running out during a pause.
- No round is started by a check that began during a rest, or that can't read every process's
  mappings, which also ends one. After a signal is forwarded, none starts until the whole job has
  been let go.
- A lock's taker isn't a holder if only other processes' descriptors show the lock. If no descriptor
  does, a taker in the job is a holder, along with each process that maps the file. A lock that only
  the wrapper keeps makes no holder.
- A lock that only mappings keep makes no holders while a descriptor shows one just like it: of the
  same kind, mode and taker, on the same file.

### The job
- The wrapper only continues a process that it stopped or signaled, or a parent that's taken to have
  stopped itself. That includes one that something else stops while a round or a pause has it
  stopped. One that can't be continued is logged, and tried again at least every 100 ms.
- The wrapper runs until the job's last process exits, and leaves its socket file for the next run
  to replace.
- SIGTERM, SIGINT, SIGHUP and SIGQUIT go to every process of the job, and take effect once no pause
  is held. SIGTSTP is ignored.

# Notes

## Open questions
None.

## Rules that must always hold
1. When I'm granted a pause, every process of the job has stopped.
2. When I'm granted a pause, the job holds no lock that would block me on a file that I named.
   That includes one that it keeps through a mapping.
3. The job stays paused until every granted request has ended or expired, whatever is asked later.
4. Once nobody holds a pause, no process is left stopped, except by a round of gathering.
5. Every request is answered: granted at the first check that finds nothing in its way, or else
   refused when its wait is over, or after its first check if the room is full.
6. I'm told which locks kept me waiting, and for how long.
7. A lock that I take while the job stays frozen never costs me my pause or its extension, whatever
   the job was doing when it was frozen. Nor does it hold up my extension or my release.
8. Waiting requests never keep my release or my status call from being answered.
9. With no pause held, gathering never keeps a process stopped past its round's limit, apart from
   finishing a check. The job then gets its whole rest, however many requests come and go.
10. Gathering never lets any process run while someone holds a pause.
11. Gathering never keeps a process stopped that the last check found with a lock that I'm waiting
    for.
12. Extending never shortens my pause or takes a file from it.
13. A pause that has ended never comes back.
14. However often I extend a pause, one release ends it.
15. Being paused, checked or gathered doesn't get a process of the job hung up on, or leave it
    stopped afterward. README.md gives the limits.
16. When I'm granted a pause, no lock that the job took blocks me through lockpause's own processes.

## Other rules
- Locks conflict whatever their kinds and byte ranges, unless both sides only read. A lease always
  counts as exclusive. Locks with a known holder outside the job are ignored.
- A lock with no known holder counts as the job's when a process of the job has that file mapped,
  and is reported as held by the first such process. Otherwise it's ignored. One that appeared
  during a pause, with the job frozen ever since, is never the job's.
- A lock on a descriptor that the job was given counts as the job's even after the job has closed
  it, and is reported as held by lockpause. It makes no holder. It's ignored if its taker is outside
  the job and still has it open, or if it appeared during a pause, with the job frozen ever since.
- Once any process of the job has run, every such lock counts again, even a planner's own, and so
  does one that appeared before the next check. A process that SIGKILL ends hasn't run, but one
  that was alive at the last check and has left /proc, as a dead daemon does at once, is taken to
  have.
- A lock that replaces another of the same kind and mode on the same file between two checks is
  taken for the old one, unless its taker differs.
- A lock that a descriptor of the job shows is the job's, even if a planner took it during a pause,
  through a descriptor that the job inherited. It can outlive that planner, so rule 2 outranks 7.
- A file's name is looked up by the wrapper, with its own rights and mounts. One that it can't look
  up is in the request's way, and so is one that leads through /proc/self, such as /dev/fd/9.
- A needed file that doesn't exist counts as unlocked, with a warning from `pause` or `extend`, and
  is looked up again at each check.
- A later request may overtake one that's waiting, and its pause may keep the earlier one waiting
  until that's refused.
- Every request gets at least one check, even with `--wait 0s`. A check that's under way is finished
  first, so an answer can come after the wait is over. A check stops processes in batches, parents
  first, and gives each batch up to a second.
- Between checks the job runs for half to one and a half times `--slice`, or times the length of the
  last check if that's longer. A new request is checked at once, except that a check that lets the
  job go is followed by at least half of its own length with no other.
- A hold counts from the grant, and outlives the caller's connection. A caller that hangs up before
  it's answered withdraws its request, unless its grant is already on its way, which then lasts
  until it expires.
- Rules 1 and 2 hold for an extension too, even of just the hold. It gets one check, of the pause's
  files and its own, and changes nothing if it's refused, not even the hold. It takes no place in
  the room, and is carried out even if its caller hangs up.
- An extension is in time if its pause is held when its check begins, and its hold counts from the
  end of that check. If the pause is over by then even so, the answer is `not_held`.
- Extensions that arrive together share a check, which comes after any release that arrives with
  them. It answers no waiting request, and revokes nothing if the job is as the last check left it.
- An extension adds a path once, however often it names it. A path that `pause` listed twice stays
  so, and becomes exclusive in both places.
- A paused job is looked at every 100 ms, so one that something else continues may run for that
  long. It's then frozen again, and just the grants that now conflict are revoked. A revoked grant
  is logged, and its release answers `not_held`.
- Locks that are held together are each charged all of that time, so waits can add up to more than
  the whole. The totals count a request once it's answered or withdrawn. The time up to the end of
  a request's first check is charged to no lock. Nor is a lock that no descriptor shows charged
  while other locks already block every request.
- A process that was already stopped stays stopped after a pause, unless it's a parent that's taken
  to have stopped itself, by the rule in README.md. One that can't be continued is logged, and tried
  again at least every 100 ms.
- The wrapper runs until the job's last process exits, and leaves its socket file for the next run
  to replace. The job's input is /dev/null in place of a terminal.
- SIGTERM, SIGINT, SIGHUP and SIGQUIT go to every process of the job, and take effect once no pause
  is held. SIGTSTP is ignored. If the wrapper is killed, so is the job.
- Under `stty tostop`, a line of the log may stop a background wrapper with the job frozen. A long
  table of locks, whoever holds them, may slow each grant. README.md gives both limits.
- A call on the socket may be up to 16 MiB, and callers beyond 10,000 at once, or half of the
  wrapper's limit on open files, wait to be accepted. Connections that send nothing may hold others
  up, and so may those that leave unread a reply that's too long for the socket's buffer.
- Places in the room go by order of arrival, and are counted after a check's grants and timeouts. A
  request with no place whose wait is over anyway gets the usual reason, not `too_many_waiting`.
- A round's limit counts from the end of the check that starts it. The limit and the holders go by
  the requests that a check leaves waiting, so one that it refuses counts for neither.
- A round lasts until the whole job has been let go, and its rest counts from then. A check that's
  due when a round ends comes after that. One that began during a rest starts no round.
- A pause neither lengthens a rest nor ends it.
- A check that can't read every process's mappings can't confirm the holders, so it ends a round and
  starts none.
- After a signal is forwarded, no round starts until the whole job has been let go.
- A lock's taker isn't a holder if only other processes' descriptors show the lock. If no descriptor
  does, a taker in the job is a holder, along with each process that maps the file.
- A lock that only mappings keep makes no holders while a descriptor shows one just like it: of the
  same kind, mode and taker, on the same file. OFD locks all count as having the same taker.
- A process that something else stops while a round or a pause already has it stopped is continued
  with the others.
- A job with no live process has ended, so a check that finds it so grants nothing.

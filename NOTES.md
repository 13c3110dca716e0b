# Notes

## Open questions
- **What if something else continues a paused job, and it takes a lock that a granted request
  needs?** Keeping it frozen would block the planner, so rules 2 and 3 pull against each other. The
  wrapper freezes the job again and revokes just the grants that now conflict.
- **Is a needed file that doesn't exist a mistake?** Lock files come and go, so it counts as
  unlocked, and is looked up again at each check. A misspelled name is therefore granted, with a
  warning from the `pause` command.
- **May a later request overtake one that's waiting?** It may, since it's urgent too. Its pause can
  then keep the earlier request waiting until that is refused.

## Rules that must always hold
1. When I'm granted a pause, every process of the job has stopped.
2. When I'm granted a pause, the job holds no lock that would block me on a file that I named.
3. The job stays paused until every granted request has ended or expired, whatever is asked later.
4. The job is never left frozen once nobody holds a pause.
5. Every request is answered: granted at the first check that finds nothing in its way, or else
   refused when its wait is over.
6. I'm told which locks kept me waiting, and for how long.

// Which processes can be stopped without getting any hung up on. It uses no ports.
//
// A *tie* is a process whose parent is in another process group of the same session. When a tie
// exits or loses its parent, and its group is left with no live tie, Linux sends SIGHUP to the
// whole group if any member is stopped.
import ./kernel { Process }

fn pids_of(processes: [Process]) -> Set<Int> { Set.of(processes.map(process => process.id.pid)) }
fn groups_of(processes: [Process]) -> Set<Int> { Set.of(processes.map(process => process.group)) }

fn find_ties(processes: [Process], keeper: Process) -> List<Process> {
  live = processes.filter(process => not process.has_exited())
  var places = Map.of(live, process => (process.id.pid, (process.group, process.session)))
  places[keeper.id.pid] = (keeper.group, keeper.session)
  processes.filter(process => {
    (group, session) = places.get(process.parent) else return false
    group != process.group and session == process.session
  })
}

// The groups that the exits of the running processes could get hung up on.
fn groups_at_risk(ties: [Process], running: Set<Int>) -> Set<Int> {
  loose = ties.filter(tie => running.has(tie.id.pid) or running.has(tie.parent))
  loose_pids = pids_of(loose)
  firm = ties.filter(tie => not loose_pids.has(tie.id.pid) and not tie.has_exited())
  groups_of(loose).difference(groups_of(firm))
}

// The pids of the running children that are safe to stop whatever the rest of the job is like. Each
// has a parent in its own session that won't exit, so it's a tie or its group has been started on.
pub fn safe_children(children: [Process], parents: [Process], keeper: Process) -> Set<Int> {
  staying = parents.filter(parent => parent.is_stopped() or parent.id == keeper.id)
  sessions = Set.of(staying.map(parent => (parent.id.pid, parent.session)))
  pids_of(children.filter(child => {
    not child.is_still() and sessions.has((child.parent, child.session))
  }))
}

// The groups that nothing can orphan. One that isn't in `seen`, the first reading of the tree, may
// be newer than that reading, and so have a tie that isn't in `processes`.
pub fn safe_groups(seen: [Process], processes: [Process], keeper: Process) -> Set<Int> {
  running = processes.filter(process => not process.is_still())
  groups_of(seen).difference(groups_at_risk(find_ties(processes, keeper), pids_of(running)))
}

// The pids of the processes of the whole job to stop next. There are none if all are still, or the
// tree has to be read again first.
pub fn next_to_stop(processes: [Process], keeper: Process, safe_from_start: Set<Int>) -> Set<Int> {
  running = processes.filter(process => not process.is_still())
  running_groups = Map.of(running, process => (process.id.pid, process.group))
  topmost = running.filter(process => not running_groups.has(process.parent))

  ties = find_ties(processes, keeper)
  tie_pids = pids_of(ties)
  open = safe_from_start.union(groups_of(processes.filter(process => process.is_stopped())))
  safe = topmost.filter(process => tie_pids.has(process.id.pid) or open.has(process.group))
  if not safe.is_empty() { return pids_of(safe) }

  // No order is safe if a step has moved to a group of its own, and left a child in its shell's.
  // The shell is the least likely of the three to exit, so the step goes first.
  left_behind = Set.of(ties.map(tie => (tie.parent, tie.group)))
  steps = running.filter(process => {
    running_groups.get(process.parent) is some(group) and left_behind.has((process.id.pid, group))
  })

  if not steps.is_empty() { return pids_of(steps) }

  // If they're all waiting for each other in some other way, another reading wouldn't help.
  is_deadlocked = groups_at_risk(ties, pids_of(running)).has_all(groups_of(topmost))
  if is_deadlocked { pids_of(topmost) } else { Set() }
}

// Adds all that has to be let go along with these pids: their descendants, and each group that
// their exits could orphan. `processes` has parents first, and those in `inert` won't run anyway.
pub fn with_dependents(
  take pids: Set<Int>,
  processes: [Process],
  keeper: Process,
  inert: Set<Int>,
) -> Set<Int> {
  claim every pid in old pids { result.has(pid) }

  ties = find_ties(processes, keeper)
  var at_risk = Set<Int>()
  loop {
    for process in processes {
      if pids.has(process.parent) or at_risk.has(process.group) { pids.add(process.id.pid) }
    }

    found = groups_at_risk(ties, pids.difference(inert))
    if found == at_risk { return pids }
    at_risk = found
  }
}

// Finds the processes that have to run before the waiting requests can be granted.
import ./kernel { Process }
import ./lock_lines { LockLine, line_of }
import ./locks { Lock, Need, Snapshot }
import ./ownership { Mapping }
import ./suspects { Suspects }

// Returns the pids of the processes with a lock in the way of these needs. The job has to be frozen
// still, as it was for the snapshot.
//
// A snapshot has only enough to answer the requests. It may leave out the locks that no descriptor
// shows, and names just one process for each of those. So this looks further. It works on a copy of
// the suspects, so that gathering can't change which locks a later check blames on the job.
pub fn find(
  processes: [Process],
  snapshot: Snapshot,
  needs: [Need],
  take suspects: Suspects,
) -> Set<Int> {
  claim if succeeds {
    every need in needs {
      every pid: Int {
        result.has(pid) or not locks.has_open_conflict(snapshot, pid, need)
      }
    }
  }

  conflicts = snapshot.conflicts(needs)
  mappings = ownership.find_mappings(processes, Set.of(conflicts.map(((file, _)) => file)))
  var held = copy snapshot.locks
  var unnamed = List<LockLine>()

  // The slow table would space the checks out, so it's skipped unless a lock could be hidden in a
  // mapping or in a thread's own descriptors.
  if not mappings.is_empty() or processes.any(process => process.thread_count > 1) {
    unnamed =
      ownership.add_hidden_locks(edit held, processes, snapshot.files.values(), edit suspects)
  }

  holders_of(
    held.filter(lock => conflicts.has((lock.file, lock.mode))),
    unnamed.filter(line => conflicts.has((line.file, line.mode))),
    mappings,
  )
}

// The table goes on naming a lock's taker after it has handed its descriptor on. So a lock that any
// descriptor shows is held by just the processes that have one.
fn holders_of(held: [Lock], unnamed: [LockLine], mappings: [Mapping]) -> Set<Int> {
  claim every lock in held {
    result.has(lock.holder_pid) or lock.source is not :descriptor
  }

  open = Set.of(held.filter(lock => lock.source is :descriptor).map(line_of))
  var pids = Set<Int>()
  var hidden_files = Set.of(unnamed.filter(line => not open.has(line)).map(line => line.file))
  for lock in held {
    match lock.source {
      :descriptor => pids.add(lock.holder_pid)
      :lock_table | :mapping => if not open.has(line_of(lock)) {
        pids.add(lock.holder_pid)
        hidden_files.add(lock.file)
      }
      :wrapper => {}  // Running the job wouldn't free it.
    }
  }

  mappers = mappings.filter(mapping => hidden_files.has(mapping.file))
  pids.union(Set.of(mappers.map(mapping => mapping.pid)))
}

// Finds what a frozen job has locked, as far as that's needed to answer the requests.
import ./evidence {
  has_listed_locks, has_open_locks, has_suspect, is_counted_if_mapped, is_like, may_be_blamed,
  was_reported, was_seen_mapped, were_looked_up,
}
import ./kernel { Kernel, Process }
import ./lock_lines { LockLine }
import ./locks { Need, Snapshot }
import ./ownership
import ./suspects { Suspects }

pub fn take_snapshot(
  processes: [Process],
  wanted: [List<Need>],
  edit suspects: Suspects,
) -> Snapshot {
  claim if succeeds {
    every process in processes { has_open_locks(result.locks, process) }
  }

  claim if succeeds {
    every needs in wanted {
      if locks.is_safe(:frozen(result), needs) { has_listed_locks(result, processes, old suspects) }
    }
  }

  claim if succeeds { were_looked_up(result.files) }
  claim if succeeds {
    every lock in result.locks {
      was_reported(lock) or may_be_blamed(lock, processes, old suspects)
    }
  }

  // Rule 7: a lock that appeared while the job stayed frozen doesn't set off a slow search.
  claim before Kernel.thread_locks { has_suspect(processes, old suspects) }
  claim before Kernel.mapped_files { has_suspect(processes, old suspects) }

  var snapshot = Snapshot { locks: [], files: Map() }
  for process in processes { snapshot.locks.append(kernel.open_locks(process)) }

  for needs in wanted {
    for need in needs {
      if not snapshot.files.has(need.path) { snapshot.files[need.path] = Kernel.look_up(need.path) }
    }
  }

  // If every request is blocked already, the slow table would only keep the job from unlocking.
  if wanted.all(needs => snapshot.has_conflict(needs)) { return snapshot }

  needed = snapshot.files.values()
  unnamed = ownership.add_hidden_locks(edit snapshot.locks, processes, needed, edit suspects)
  if not unnamed.is_empty() { add_mapped_locks(edit snapshot, processes, unnamed) }
  snapshot
}

fn add_mapped_locks(edit snapshot: Snapshot, processes: [Process], lines: [LockLine]) {
  claim identical(snapshot.files, (old snapshot).files)
  claim every lock in (old snapshot).locks { snapshot.locks.has(lock) }
  claim if succeeds {
    every line in lines {
      if snapshot.files.values().has(:found(line.file)) {
        is_counted_if_mapped(line, snapshot.locks, processes)
      }
    }
  }

  claim if succeeds {
    every lock in snapshot.locks {
      (old snapshot).locks.has(lock)
        or (was_seen_mapped(lock.file, processes) and any line in lines { is_like(lock, line) })
    }
  }

  snapshot.locks.append(ownership.blame_first_mappers(processes, unexplained(lines, snapshot)))
}

// Keeps the locks that are on needed files, unless the job is already known to hold one like them.
fn unexplained(lines: [LockLine], snapshot: Snapshot) -> List<LockLine> {
  claim every line in result { lines.has(line) }
  claim every line in lines {
    if snapshot.files.values().has(:found(line.file)) {
      result.has(line) or any lock in snapshot.locks { is_like(lock, line) }
    }
  }

  needed = Set.of(snapshot.files.values())
  known = Set.of(snapshot.locks.map(lock => (lock.file, lock.kind, lock.mode)))
  lines.filter(line => {
    needed.has(:found(line.file)) and not known.has((line.file, line.kind, line.mode))
  })
}

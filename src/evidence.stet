// The terms that claims use for what the kernel was asked, and what it said. No code runs them.
import ./job { Job }
import ./kernel { Kernel, Listing, Process, ProcessId }
import ./lock_lines { LockLine, mark_of }
import ./locks { FileId, Lock, Lookup, Snapshot }
import ./suspects { Suspects }

// Each process that was sent a stop is on the list.
pub spec fn has_listed_stops(list: Set<ProcessId>) -> Bool {
  every Kernel.signal(id, kind) returned _ { kind is not :stop or list.has(id) }
}

// A process has only left the list if it was continued.
pub spec fn has_forgotten_none(earlier: Set<ProcessId>, list: Set<ProcessId>) -> Bool {
  every id in earlier { list.has(id) or Kernel.signal(id, :cont) returned _ }
}

// The kernel showed the process like this, with all of its threads, and none of them could run.
pub spec fn was_seen_still(process: Process) -> Bool {
  Kernel.process(process.id.pid) returned :ok(some(process))
    and process.threads.size == process.thread_count
    and every thread in process.threads { thread.state is :stopped | :exited }
}

// The kernel listed the children of the process with this pid, and they're all in `processes`.
pub spec fn has_children_of(pid: Int, processes: [Process]) -> Bool {
  any Kernel.children(parent) returned :ok(children) {
    parent.id.pid == pid and every child in children {
      any each in processes { each.id.pid == child }
    }
  }
}

// The list has the keeper's children, and their children, and so on down.
pub spec fn is_whole_tree(processes: [Process], keeper: Int) -> Bool {
  has_children_of(keeper, processes)
    and every process in processes { has_children_of(process.id.pid, processes) }
}

// The latest freeze found the whole job still, and the snapshot has all that the kernel said of it.
pub spec fn is_complete(snapshot: Snapshot, keeper: Int, earlier: Suspects) -> Bool {
  last Job.freeze returned processes
    and is_whole_tree(processes, keeper)
    and (every process in processes { was_seen_still(process) })
    and (every process in processes { has_open_locks(snapshot.locks, process) })
    and has_listed_locks(snapshot, processes, earlier)
    and were_looked_up(snapshot.files)
}

pub spec fn has_open_locks(known: [Lock], process: Process) -> Bool {
  any Kernel.open_locks(asked) returned :ok(found) {
    asked == process and every lock in found { known.has(lock) }
  }
}

pub spec fn has_thread_locks(known: [Lock], process: Process) -> Bool {
  any Kernel.thread_locks(asked) returned :ok(found) {
    asked == process and every lock in found { known.has(lock) }
  }
}

pub spec fn has_listed_locks(snapshot: Snapshot, processes: [Process], earlier: Suspects) -> Bool {
  any Kernel.listed_locks(asked, needed) returned :ok(found) {
    asked == processes
      and needed == snapshot.files.values()
      and has_named_locks(snapshot.locks, found, processes, earlier)
      and every line in found.unnamed {
        if found.all.has(:line(line)) and needed.has(:found(line.file)) {
          earlier.rules_out(:line(line), processes)
            or (is_counted_if_mapped(line, snapshot.locks, processes)
              and every process in processes { has_thread_locks(snapshot.locks, process) })
        }
      }
  }
}

// It has the listing's locks whose holder is known to be in the job, or to be the wrapper.
pub spec fn has_named_locks(
  known: [Lock],
  found: Listing,
  processes: [Process],
  earlier: Suspects,
) -> Bool {
  (every lock in found.held { known.has(lock) }) and every lock in found.in_wrapper {
    if found.all.has(mark_of(lock)) {
      earlier.rules_out(mark_of(lock), processes) or known.has(lock)
    }
  }
}

pub spec fn is_counted_if_mapped(line: LockLine, known: [Lock], processes: [Process]) -> Bool {
  (any lock in known { is_like(lock, line) })
    or every process in processes { was_seen_without(process, line.file) }
}

pub spec fn was_seen_without(process: Process, file: FileId) -> Bool {
  any Kernel.mapped_files(asked) returned :ok(files) { asked == process and not files.has(file) }
}

pub spec fn is_like(lock: Lock, line: LockLine) -> Bool {
  lock.file == line.file and lock.kind == line.kind and lock.mode == line.mode
}

pub spec fn may_be_blamed(lock: Lock, processes: [Process], earlier: Suspects) -> Bool {
  any Kernel.listed_locks returned :ok(found) {
    (found.in_wrapper.has(lock) and not earlier.rules_out(mark_of(lock), processes))
      or (was_seen_mapped(lock.file, processes) and any line in found.unnamed {
        is_like(lock, line) and not earlier.rules_out(:line(line), processes)
      })
  }
}

// The table had a lock with no known holder that the job could have taken.
pub spec fn has_suspect(processes: [Process], earlier: Suspects) -> Bool {
  any Kernel.listed_locks returned :ok(found) {
    any line in found.unnamed { not earlier.rules_out(:line(line), processes) }
  }
}

pub spec fn was_seen_mapped(file: FileId, processes: [Process]) -> Bool {
  any Kernel.mapped_files(asked) returned :ok(files) { processes.has(asked) and files.has(file) }
}

pub spec fn was_reported(lock: Lock) -> Bool {
  (any Kernel.open_locks returned :ok(found) { found.has(lock) })
    or (any Kernel.thread_locks returned :ok(found) { found.has(lock) })
    or any Kernel.listed_locks returned :ok(found) { found.held.has(lock) }
}

pub spec fn were_looked_up(files: Map<Text, Lookup>) -> Bool {
  every path, lookup in files { Kernel.look_up(path) returned lookup }
}

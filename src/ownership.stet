// Decides which of the locks that `Kernel.open_locks` doesn't show are the job's, both for a
// snapshot and for finding holders. Those two differ only in when the slow table is worth reading,
// and in whether they need one of a file's mappers or all of them.
import ./evidence {
  has_named_locks, has_suspect, has_thread_locks, is_counted_if_mapped, is_like, may_be_blamed,
  was_reported, was_seen_mapped, was_seen_without,
}
import ./kernel { Kernel, Process }
import ./lock_lines { LockLine, mark_of }
import ./locks { FileId, Lock, Lookup }
import ./suspects { Suspects }

// Reads the machine's table, and adds the locks that it, the wrapper's descriptors or the threads'
// own show to be the job's. Returns the locks with no known holder that the job could have taken.
// Each of those counts as the job's if the job has its file mapped.
pub fn add_hidden_locks(
  edit known: List<Lock>,
  processes: [Process],
  needed: [Lookup],
  edit suspects: Suspects,
) -> List<LockLine> {
  claim every lock in old known { known.has(lock) }
  claim if succeeds {
    any Kernel.listed_locks(asked, files) returned :ok(found) {
      asked == processes
        and files == needed
        and has_named_locks(known, found, processes, old suspects)
        and (every line in found.unnamed {
          result.has(line)
            == (found.all.has(:line(line)) and not (old suspects).rules_out(:line(line), processes))
        })
        and every line in result { found.unnamed.has(line) }
    }
  }

  claim if succeeds {
    every lock in known {
      (old known).has(lock) or was_reported(lock) or may_be_blamed(lock, processes, old suspects)
    }
  }

  claim if succeeds and not result.is_empty() {
    every process in processes { has_thread_locks(known, process) }
  }

  // Rule 7: a lock that appeared while the job stayed frozen doesn't set off a slow search.
  claim before Kernel.thread_locks { has_suspect(processes, old suspects) }

  listing = kernel.listed_locks(processes, needed)
  suspects.update(processes, listing.all)
  in_wrapper = listing.in_wrapper.filter(lock => suspects.marks.has(mark_of(lock)))
  unnamed = listing.unnamed.filter(line => suspects.marks.has(:line(line)))

  // A wait names a lock's last holder, and one in the job says more than the wrapper.
  known = in_wrapper + known + listing.held
  if not unnamed.is_empty() {
    for process in processes { known.append(kernel.thread_locks(process)) }
  }

  unnamed
}

// Gives each of these locks to the first process that has its file mapped, and drops the others.
// One mapper is enough to refuse a request, so it reads no further than it has to.
pub fn blame_first_mappers(processes: [Process], lines: [LockLine]) -> List<Lock> {
  claim if succeeds {
    every line in lines { is_counted_if_mapped(line, result, processes) }
  }

  claim if succeeds {
    every lock in result {
      was_seen_mapped(lock.file, processes) and any line in lines { is_like(lock, line) }
    }
  }

  var found = List<Lock>(), left = copy lines
  for done, process in processes {
    invariant every line in lines {
      left.has(line) or any lock in found { is_like(lock, line) }
    }

    invariant every line in left {
      lines.has(line) and every each in processes[..done] { was_seen_without(each, line.file) }
    }

    if left.is_empty() { break }
    files = kernel.mapped_files(process)
    mapped = left.filter(line => files.has(line.file))
    found.append(mapped.map(line => line.held_by(process.id.pid, process.label(), :mapping)))
    left.retain(line => not files.has(line.file))
  }

  found
}

pub data Mapping { pid: Int, file: FileId }

// Each process's mappings of these files. Any of them may be what keeps a lock.
pub fn find_mappings(processes: [Process], files: Set<FileId>) -> List<Mapping> {
  processes.flat_map(process => {
    mapped = kernel.mapped_files(process).filter(file => files.has(file))
    mapped.map(file => Mapping { pid: process.id.pid, file })
  })
}

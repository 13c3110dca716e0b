// Judges who has each of the machine's locks: the job, the wrapper, an outsider or nobody known.
import io
import ./kernel { Listing, Process }
import ./lock_lines { LockLine, Mark, line_of, mark_of }
import ./locks { Lock, Lookup }
import ./procfs

pub fn read_listed_locks(
  processes: [Process],
  needed: [Lookup],
  given_descriptors: [Int],
) -> Listing {
  lines = procfs.read_lock_table()
  holders = Map.of(processes, process => (process.id.pid, process.label()))
  held =
    lines.filter_map(line => line.held_by(line.taker, try holders.get(line.taker), :lock_table))

  // The table's devices may differ from stat's.
  inodes = Set.of(needed.filter_map(each => if each is :found(file) { file.inode } else { none }))
  others = lines.filter(line => inodes.has(line.file.inode) and not holders.has(line.taker))
  unnamed = find_unnamed(others.keys())

  own = procfs.read_wrapper_locks(given_descriptors)
  in_wrapper = own.filter(lock => {
    needed.has(:found(lock.file)) and (holders.has(lock.taker) or not is_open_in_taker(lock))
  })

  all = Set.of(lines.map(line => Mark.line(line)) + own.map(mark_of))
  Listing { all, held, unnamed, in_wrapper }
}

// The taker's pid isn't enough to go by, since it may have been reused.
fn is_open_in_taker(lock: Lock) -> Bool {
  is_taken_by_wrapper = lock.taker == lock.holder_pid
  if is_taken_by_wrapper or lock.kind is :ofd { return false }  // An OFD lock names no taker.
  {
    taker = procfs.read_process(lock.taker) else return false
    procfs.read_open_locks(taker).any(each => line_of(each) == line_of(lock))
  } catch io.Error { reason: :denied, .. } {
    true
  }
}

fn find_unnamed(lines: [LockLine]) -> List<LockLine> {
  gone = Set.of(lines.map(line => line.taker)).filter(pid => not procfs.is_alive(pid))
  unnamed = lines.filter(line => gone.has(line.taker))
  if unnamed.all(line => line.kind is :ofd) { return unnamed }

  // A taker that has exited since the table was read has usually taken its lock with it.
  remaining = procfs.read_lock_table()
  unnamed.filter(line => remaining.has(line))
}

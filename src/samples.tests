// Values that several modules' tests share. Files are numbered, and file 1 is at /1.
import ./locks { Cause, FileId, Inspection, Lock, Lookup, Mode, NamedLock, Need, Snapshot }
import ./requests { Request }
import ./waits { Wait }

pub fn file(number: Int) -> FileId { FileId { device: 1, inode: number } }

pub fn need(number: Int, mode: Mode = :exclusive) -> Need { Need { path: "/{number}", mode } }

pub fn lock(number: Int, mode: Mode = :exclusive) -> Lock {
  Lock {
    file: file(number),
    kind: :flock,
    mode,
    holder_pid: 3,
    holder: "indexer",
    source: :descriptor,
    taker: 3,
  }
}

pub fn lock_on(number: Int, mode: Mode = :exclusive) -> Cause {
  :lock(NamedLock { path: "/{number}", kind: :flock, mode })
}

// A frozen job with these locks, on a machine that has the files 1 to 3.
pub fn frozen(held: [Lock]) -> Inspection {
  :frozen(Snapshot { locks: held, files: Map.of([1, 2, 3], n => ("/{n}", Lookup.found(file(n)))) })
}

pub fn at(elapsed: Duration) -> MonotonicTime { MonotonicTime.distant_past() + elapsed }

pub fn wait_on(number: Int, waited: Duration) -> Wait {
  Wait { cause: lock_on(number), detail: "indexer", waited }
}

pub fn request(number: Int, wait: Duration = 5s, hold: Duration = 60s) -> Request {
  Request { needs: [need(number)], wait, hold }
}

// File locks, and the rule for when one is in a request's way.
import json { Json }

pub type Mode = shared | exclusive
pub type Kind = flock | posix | ofd | lease

// Files are compared by this and never by name, since links give one file many names.
pub data FileId { device: Int, inode: Int }

// How a lock was found to be the job's.
pub type Source =
  | descriptor  // A descriptor of its holder shows it.
  | lock_table  // The machine's table names its holder as the taker.
  | mapping     // The table names no live process, and its holder has the file mapped.
  | wrapper     // Its holder is the wrapper, by a copy of a descriptor that it gave the job.

// A lock that the job holds. One that several processes share is found once for each.
pub data Lock {
  file: FileId,
  kind: Kind,
  mode: Mode,

  // The process that it was found with, and how reports describe that process.
  holder_pid: Int,
  holder: Text,
  source: Source,

  // The pid that the kernel lists it under, as in a LockLine.
  taker: Int,
}

// The wrapper's working folder isn't its callers'.
pub type AbsolutePath = Text where it.starts_with("/"), "has to be an absolute path"

// A file that urgent work will lock, and how.
pub data Need { path: AbsolutePath, mode: Mode = :exclusive }

spec fn Need.covers(self, other: Need) -> Bool {
  @path == other.path and (@mode is :exclusive or other.mode is :shared)
}

pub spec fn covers_all(needs: [Need], others: [Need]) -> Bool {
  every other in others {
    any need in needs { need.covers(other) }
  }
}

// The same, with each one in the place that it had.
pub spec fn covers_in_place(needs: [Need], earlier: [Need]) -> Bool {
  needs.size >= earlier.size and every place, other in earlier { needs[place].covers(other) }
}

// Each new path goes at the end, once. A path that `added` names as exclusive becomes so.
pub fn merge_needs(earlier: [Need], added: [Need]) -> List<Need> {
  claim covers_in_place(result, earlier) and covers_all(result, added)
  claim every need in result { earlier.has(need) or added.has(need) }

  var needs = copy earlier, listed = Set.of(earlier.map(need => need.path))
  for done, need in added {
    invariant earlier.is_prefix_of(needs)
    invariant every each in added[..done] { listed.has(each.path) }
    invariant every path in listed {
      any each in needs { each.path == path }
    }

    if not listed.has(need.path) { needs.push(need) }
    listed.add(need.path)
  }

  exclusive = Set.of(added.filter(need => need.mode is :exclusive).map(need => need.path))
  needs.map(need => if exclusive.has(need.path) { Need { ..need, mode: :exclusive } } else { need })
}

pub type Lookup = found(FileId) | missing | failed(Text)

// The locks of a frozen job, and where each needed path led while it was frozen.
pub data Snapshot { locks: List<Lock>, files: Map<Text, Lookup> }

// What one check of the job found. :unconfirmed says why it isn't known to be stopped, or why its
// locks aren't known.
pub type Inspection = frozen(Snapshot) | unconfirmed(Text)

// A lock as reports name it. It's the same lock whichever process of the job has it.
pub data NamedLock { path: Text, kind: Kind, mode: Mode }
pub data UnknownFile { path: Text }
pub type Cause = lock(NamedLock) | unknown_file(UnknownFile) | unconfirmed

// A reason not to grant a request now. `detail` names the lock's holder, or what went wrong.
pub data Obstacle { cause: Cause, detail: Text }

pub Cause is Json { tag = :member("type") }

// A request doesn't say which kind of lock it will take or on which bytes, so neither is compared.
fn Lock.blocks(self, file: FileId, mode: Mode) -> Bool {
  @file == file and (@mode is :exclusive or mode is :exclusive)
}

// The need's file is known, and any lock that the job has on it can be shared with the need.
pub spec fn is_free(snapshot: Snapshot, need: Need) -> Bool {
  match snapshot.files.get(need.path) {
    some(:found(file)) => every lock in snapshot.locks {
      if lock.file == file { lock.mode is :shared and need.mode is :shared }
    }
    some(:missing) => true
    some(:failed(_)) | none => false
  }
}

pub spec fn is_safe(inspection: Inspection, needs: [Need]) -> Bool {
  inspection is :frozen(snapshot) and every need in needs { is_free(snapshot, need) }
}

// The lock is on the need's file, and the two can't share it.
spec fn is_in_the_way(snapshot: Snapshot, lock: Lock, need: Need) -> Bool {
  snapshot.files.get(need.path) == :found(lock.file)
    and not (lock.mode is :shared and need.mode is :shared)
}

// A descriptor of the process with this pid shows a lock that's in the need's way.
pub spec fn has_open_conflict(snapshot: Snapshot, pid: Int, need: Need) -> Bool {
  any lock in snapshot.locks {
    lock.holder_pid == pid and lock.source is :descriptor and is_in_the_way(snapshot, lock, need)
  }
}

spec fn is_locked(snapshot: Snapshot, need: Need) -> Bool {
  any lock in snapshot.locks { is_in_the_way(snapshot, lock, need) }
}

pub spec fn is_blocked(inspection: Inspection, needs: [Need]) -> Bool {
  inspection is :frozen(snapshot) and any need in needs { is_locked(snapshot, need) }
}

// Whether the job is known to hold a lock that's in the way.
pub fn Snapshot.has_conflict(self, needs: [Need]) -> Bool {
  claim result == any need in needs { is_locked(self, need) }

  needs.any(need => {
    @files.get(need.path) is some(:found(file)) and @locks.any(lock => lock.blocks(file, need.mode))
  })
}

// The file and mode of each lock that would be in the way.
pub fn Snapshot.conflicts(self, needs: [Need]) -> Set<(FileId, Mode)> {
  claim every lock: Lock {
    result.has((lock.file, lock.mode)) == any need in needs { is_in_the_way(self, lock, need) }
  }

  var found = Set<(FileId, Mode)>()
  for need in needs {
    some(:found(file)) = @files.get(need.path) else continue
    found.add((file, :exclusive))
    if need.mode is :exclusive { found.add((file, :shared)) }
  }

  found
}

// The obstacle names this lock, under the path that was asked for, and says who holds it.
spec fn names(obstacle: Obstacle, lock: Lock, need: Need) -> Bool {
  obstacle.cause == :lock(NamedLock { path: need.path, kind: lock.kind, mode: lock.mode })
    and obstacle.detail == lock.holder
}

fn Snapshot.obstacles(self, need: Need) -> List<Obstacle> {
  claim result.is_empty() == is_free(self, need)
  claim every lock in @locks {
    if is_in_the_way(self, lock, need) {
      any obstacle in result { names(obstacle, lock, need) }
    }
  }

  claim every obstacle in result {
    obstacle.cause is not :lock(_) or any lock in @locks {
      is_in_the_way(self, lock, need) and names(obstacle, lock, need)
    }
  }

  unknown = Cause.unknown_file(UnknownFile { path: need.path })
  match @files.get(need.path) else panic("every needed path is looked up") {
    :missing => []
    :failed(detail) => [Obstacle { cause: unknown, detail }]
    :found(file) => @locks.filter(lock => lock.blocks(file, need.mode)).map(lock => Obstacle {
      cause: :lock(NamedLock { path: need.path, kind: lock.kind, mode: lock.mode }),
      detail: lock.holder,
    })
  }
}

pub fn Inspection.obstacles(self, needs: [Need]) -> List<Obstacle> {
  claim result.is_empty() == is_safe(self, needs)

  // Each lock that's in the way is named, and no other is.
  claim if self is :frozen(snapshot) {
    every need in needs {
      every lock in snapshot.locks {
        if is_in_the_way(snapshot, lock, need) {
          any obstacle in result { names(obstacle, lock, need) }
        }
      }
    }
  }

  claim every obstacle in result {
    obstacle.cause is not :lock(_)
      or (self is :frozen(snapshot) and any need in needs {
        any lock in snapshot.locks {
          is_in_the_way(snapshot, lock, need) and names(obstacle, lock, need)
        }
      })
  }

  match self {
    :unconfirmed(detail) => [Obstacle { cause: :unconfirmed, detail }]
    :frozen(snapshot) => needs.flat_map(need => snapshot.obstacles(need))
  }
}

// Reads the job's tree of processes, which may change between any two calls. It sends no signals.
import ./evidence { has_children_of }
import ./kernel { Kernel, Process }

// A keeper that's still gaining children after this many looks is left at that.
const max_looks = 20

// It's steady if no child went or moved between being listed and being read.
pub data Generation { processes: List<Process> = [], is_steady: Bool = true }

pub fn children_of(parents: [Process]) -> Generation {
  claim if succeeds and result.is_steady {
    every parent in parents { has_children_of(parent.id.pid, result.processes) }
  }

  claim if succeeds {
    every child in result.processes { Kernel.process(child.id.pid) returned :ok(some(child)) }
  }

  var children = Generation {}
  for parent in parents {
    pids = kernel.children(parent)
    for at, pid in pids {
      invariant if children.is_steady {
        every listed in pids[..at] {
          any each in children.processes { each.id.pid == listed }
        }
      }

      if kernel.process(pid) is some(child) and child.parent == parent.id.pid {
        children.processes.push(child)
      } else {
        children.is_steady = false
      }
    }
  }

  children
}

// Every process of the job, parents first.
pub fn list_all(keeper: Process) -> List<Process> { list_branches(keeper, skipped: Set()) }

// The keeper's children that an earlier reading of the tree didn't have, and their descendants.
pub fn missed_by(reading: [Process], keeper: Process) -> List<Process> {
  list_branches(keeper, skipped: Set.of(reading.map(process => process.id.pid)))
}

// Lists each of the keeper's children whose pid isn't skipped, and its descendants. It looks again
// until there are no more, since an exit may hand the keeper a branch that hasn't been read yet.
fn list_branches(keeper: Process, take skipped: Set<Int>) -> List<Process> {
  var found = List<Process>()
  for _ in 0..max_looks {
    pids = kernel.children(keeper).filter(pid => not skipped.has(pid))
    if pids.is_empty() { break }

    var generation = pids.filter_map(pid => kernel.process(pid))
    generation.retain(process => process.parent == keeper.id.pid)
    while not generation.is_empty() {
      found.extend(generation)
      skipped.extend(generation.map(process => process.id.pid))
      generation = children_of(generation).processes
    }
  }

  found
}

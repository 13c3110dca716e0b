// Divides a frozen job into the part that a round keeps stopped, and the part that it lets run.
import ./groups
import ./holders
import ./job { Job }
import ./kernel { ProcessId }
import ./locks { Need, Snapshot }

// How many live processes are left stopped, and how many are let run.
pub data Census { stopped: Int, running: Int }

// The part of a frozen job to keep stopped while the rest runs.
pub data Split { kept: Set<ProcessId>, census: Census }

// No process is kept whose descriptors show a lock that's in the way.
pub spec fn Split.frees_holders(self, snapshot: Snapshot, needs: [Need]) -> Bool {
  every need in needs {
    every id in @kept { not locks.has_open_conflict(snapshot, id.pid, need) }
  }
}

// Keeps all but the holders and what depends on them. Returns none if there's no holder. The
// snapshot has to be from the last inspection, with no thaw since.
pub fn split_job(job: Job, snapshot: Snapshot, needs: [Need]) -> Split? {
  claim if succeeds and result is some(split) { split.frees_holders(snapshot, needs) }

  processes = job.inspected else panic("the job has just been inspected")
  found = holders.find(processes, snapshot, needs, job.suspects)
  if found.is_empty() { return none }

  inert = processes.filter(process => not job.to_continue.has(process.id)).map(each => each.id.pid)
  freed = groups.with_dependents(found, processes, job.find_keeper(), Set.of(inert))
  kept = Set.of(processes.map(process => process.id).filter(id => not freed.has(id.pid)))
  live = processes.filter(process => not process.has_exited())
  running = live.count(process => job.to_continue.has(process.id) and not kept.has(process.id))
  Split { kept, census: Census { stopped: live.size - running, running } }
}

import ./kernel { ProcessId, State, Thread }
import ./samples

fn process(pid: Int, state: State = :stopped, switches: Int = 1) -> Process {
  threads: List<Thread> = [Thread { id: pid, state, switches }]
  id = ProcessId { pid, start_time: 0 }
  Process {
    id,
    parent: pid - 1,
    group: 3,
    session: 1,
    name: "job",
    was_killed: false,
    thread_count: 1,
    threads,
  }
}

// Processes 3 and 4 were frozen, and then a lock appeared.
fn is_suspected(job: [Process]) -> Bool {
  line = LockLine { kind: :ofd, mode: :exclusive, pid: -1, file: samples.file(1) }
  var suspects = Suspects.new()
  suspects.update([process(3), process(4)], Set())
  suspects.update(job, Set.of([line]))
  suspects.lines.has(line)
}

test "a job that's unchanged, or has had a process killed, can't have taken a lock" {
  expect not is_suspected([process(3), process(4)])
  killed = Process { ..process(3, :exited, 2), was_killed: true }
  expect not is_suspected([Process { ..process(4), parent: 2 }, killed])
}

test "a job may have taken a lock if a process has run, exited, gone or started" {
  expect is_suspected([process(3), process(4, switches: 2)])
  expect is_suspected([process(3), process(4, :exited)])
  expect is_suspected([process(3)])
  expect is_suspected([process(3), process(5)])
  expect is_suspected([process(3), process(4), process(5)])
}

import ./kernel { ProcessId, State, Thread }
import ./lock_lines { LockLine }
import ./samples

fn process(pid: Int, state: State = :stopped, switches: Int = 1) -> Process {
  threads: List<Thread> = [Thread { id: pid, state, switches }]
  id = ProcessId { pid, start_time: 0 }
  Process {
    id,
    parent: pid - 1,
    group: 3,
    session: 1,
    name: "job",
    was_killed: false,
    thread_count: 1,
    threads,
  }
}

// The job was frozen as `earlier`, and then a lock appeared.
fn is_suspected(job: [Process], earlier: List<Process> = job_with([])) -> Bool {
  line = LockLine { kind: :ofd, mode: :exclusive, taker: -1, file: samples.file(1) }
  var suspects = Suspects.new()
  suspects.update(earlier, Set())
  suspects.update(job, Set.of([Mark.line(line)]))
  suspects.marks.has(:line(line))
}

test "a job that's unchanged, or has had a process killed, can't have taken a lock" {
  expect not is_suspected([process(3), process(4)])
  killed = Process { ..process(3, :exited, 2), was_killed: true }
  expect not is_suspected([Process { ..process(4), parent: 2 }, killed])
}

test "a job may have taken a lock if a process has run, exited, gone or started" {
  expect is_suspected([process(3), process(4, switches: 2)])
  expect is_suspected([process(3), process(4, :exited)])
  expect is_suspected([process(3)])
  expect is_suspected([process(3), process(5)])
  expect is_suspected([process(3), process(4), process(5)])
}

// What's left of a process or a thread that has exited.
data Remains { pid: u8, switches: u8, is_thread_of_4: Bool }

fn job_with(all_remains: [Remains]) -> List<Process> {
  var job: List<Process> = [process(3), process(4)]
  for Remains { pid, switches, is_thread_of_4 } in all_remains {
    exited = process(5 + Int(pid), :exited, switches)
    if is_thread_of_4 {
      job[1].threads.extend(exited.threads)
      job[1].thread_count += 1
    } else {
      job.push(exited)
    }
  }

  job
}

test "what had already exited can't have taken a lock, whatever becomes of it" (
  earlier: List<Remains>,
  later: List<Remains>,
) {
  expect not is_suspected(job_with(later), job_with(earlier))
}

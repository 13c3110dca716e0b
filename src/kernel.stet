// All that the wrapper asks of the operating system about the job. src/real_kernel provides it.
import io
import unix { SignalKind }
import ./lock_lines { LockLine, Mark }
import ./locks { FileId, Lock, Lookup }

// A pid may be reused, but not along with its start time.
pub data ProcessId { pid: Int, start_time: Int }

// :active is any state that a thread may leave by itself, such as a sleep or a wait for the disk.
pub type State = active | stopped | exited

// `switches` counts the times that it has slept or stopped, which tells one stop from the next.
pub data Thread { id: Int, state: State, switches: Int }

pub data Process {
  id: ProcessId,
  parent: Int,
  group: Int,
  session: Int,
  name: Text,

  // By SIGKILL, which is the only way for a stopped process to end without running.
  was_killed: Bool,

  // Threads are read one by one, which can miss some that start or exit meanwhile. The count is
  // taken at a single moment, before them.
  thread_count: Int,
  threads: List<Thread>,
}

// Whether none of its code can run.
pub fn Process.is_still(self) -> Bool {
  @threads.size == @thread_count and @threads.all(thread => thread.state is not :active)
}

// A process lives on while any thread does, even if its first thread has exited.
pub fn Process.has_exited(self) -> Bool { @threads.all(thread => thread.state is :exited) }

pub fn Process.is_stopped(self) -> Bool { @is_still() and not @has_exited() }

pub fn Process.label(self) -> Text { "{@name} (pid {@id.pid})" }

pub fn Process.live_threads(self) -> List<Thread> {
  @threads.filter(thread => thread.state is not :exited)
}

// What tells whether a frozen job has run: a thread that has run and stopped again has more
// switches. What has exited is left out, since it can't run, and may leave /proc at any time.
pub type Footprint = Map<ProcessId, List<Thread>>

pub fn footprint_of(processes: [Process]) -> Footprint {
  live = processes.filter(process => not process.has_exited())
  Map.of(live, process => (process.id, process.live_threads()))
}

// One reading of the machine's table of locks, and of the wrapper's descriptors.
pub data Listing {
  all: Set<Mark>,

  // The locks for which the table names a process of the job. `open_locks` misses some of them,
  // such as one that a memory mapping keeps, or a thread with descriptors of its own.
  held: List<Lock>,

  // The locks for which it names no live process, at least on the needed files.
  unnamed: List<LockLine>,

  // The locks on the wrapper's copies of the descriptors that it gave the job, at least on the
  // needed files, unless an outsider is known to hold them.
  in_wrapper: List<Lock>,
}

// A process may go at any time. Then it has no children, locks or mappings, and ignores signals.
pub port Kernel {
  process(pid: Int) within forever -> ok(Process?) | failed(io.Error)
    claim if result is :ok(some(found)) { found.id.pid == pid }

  children(process: Process) within forever -> ok(List<Int>) | failed(io.Error)
  signal(process: ProcessId, kind: SignalKind) fails io.Error

  // A thread shows as stopped before it leaves the CPU, and only then is that switch counted. This
  // waits for the process's threads to leave it, if the system allows.
  settle(process: Process) within forever -> done

  // Whether a SIGCHLD is waiting for it on a signalfd, which it may read at any time.
  has_unread_notice(process: Process) within forever -> ok(Bool) | failed(io.Error)

  // The locks on the descriptors of a process's first live thread, which the others nearly always
  // share. That includes those that another process took for it.
  open_locks(process: Process) within forever -> ok(List<Lock>) | failed(io.Error)

  // The locks on its other threads' descriptors. With many of both, this takes many seconds.
  thread_locks(process: Process) within forever -> ok(List<Lock>) | failed(io.Error)

  // Reading the machine's table takes about 10 ms.
  listed_locks(processes: [Process], needed: [Lookup]) within forever
    -> ok(Listing) | failed(io.Error)

  mapped_files(process: Process) within forever -> ok(Set<FileId>) | failed(io.Error)
  look_up(path: Str) -> Lookup
}

// Each function below turns an operation's answer into a value or a failure. They can't share their
// `match`: an operation that waits can't declare `fails`, and its answer is a variant of its own,
// which no generic function can take apart. One operation for every question would need just one,
// but claims and tests name these one by one.

pub fn process(pid: Int) -> Process? {
  match Kernel.process(pid) {
    :ok(found) => found
    :failed(e) => fail e
    :timed_out | :canceled | :malformed => fail NoAnswer {}
  }
}

// Returns none if it has gone, even if another process has its pid.
pub fn find(id: ProcessId) -> Process? {
  found = try process(id.pid)
  if found.id == id { found } else { none }
}

pub fn has_unread_notice(parent: Process) -> Bool {
  match Kernel.has_unread_notice(parent) {
    :ok(found) => found
    :failed(e) => fail e
    :timed_out | :canceled | :malformed => fail NoAnswer {}
  }
}

pub fn children(parent: Process) -> List<Int> {
  match Kernel.children(parent) {
    :ok(found) => found
    :failed(e) => fail e
    :timed_out | :canceled | :malformed => fail NoAnswer {}
  }
}

pub fn open_locks(holder: Process) -> List<Lock> {
  match Kernel.open_locks(holder) {
    :ok(found) => found
    :failed(e) => fail e
    :timed_out | :canceled | :malformed => fail NoAnswer {}
  }
}

pub fn thread_locks(holder: Process) -> List<Lock> {
  match Kernel.thread_locks(holder) {
    :ok(found) => found
    :failed(e) => fail e
    :timed_out | :canceled | :malformed => fail NoAnswer {}
  }
}

pub fn listed_locks(holders: [Process], needed: [Lookup]) -> Listing {
  match Kernel.listed_locks(holders, needed) {
    :ok(found) => found
    :failed(e) => fail e
    :timed_out | :canceled | :malformed => fail NoAnswer {}
  }
}

pub fn mapped_files(mapper: Process) -> Set<FileId> {
  match Kernel.mapped_files(mapper) {
    :ok(found) => found
    :failed(e) => fail e
    :timed_out | :canceled | :malformed => fail NoAnswer {}
  }
}

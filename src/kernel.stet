// All that the wrapper asks of the operating system about the job. src/procfs provides it.
import io
import unix { SignalKind }

// A pid may be reused, but not along with its start time.
pub data ProcessId { pid: Int, start_time: Int }

// :active is any state that a thread may leave by itself, such as a sleep or a wait for the disk.
pub type State = active | stopped | exited
pub data Thread { id: Int, state: State }
pub data Process { id: ProcessId, parent: Int, name: Text, threads: List<Thread> }

// Whether none of its code can run.
pub fn Process.is_still(self) -> Bool { @threads.all(thread => thread.state is not :active) }

// A process lives on while any thread does, even if its first thread has exited.
pub fn Process.has_exited(self) -> Bool { @threads.all(thread => thread.state is :exited) }

pub fn Process.label(self) -> Text { "{@name} (pid {@id.pid})" }

// A process may go at any time, and then it has no children and no locks, and ignores signals.
pub trait Kernel {
  process(self, pid: Int) -> Process? fails io.Error
  children(self, process: Process) -> List<Int> fails io.Error
  signal(self, process: ProcessId, kind: SignalKind) fails io.Error
}

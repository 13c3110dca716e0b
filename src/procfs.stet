// The real kernel, as /proc shows it.
import io
import system
import unix { SignalKind }
import ./kernel { Kernel, Process, ProcessId, State, Thread }

pub data Procfs {}

pub Procfs is Kernel {
  fn process(self, pid: Int) -> Process? {
    main = try read_stat(pid, pid)
    var threads = List<Thread>()
    for id in numbers_in("/proc/{pid}/task") {
      if read_stat(pid, id) is some(stat) { threads.push(Thread { id, state: stat.state }) }
    }

    id = ProcessId { pid, start_time: main.start_time }
    Process { id, parent: main.parent, name: main.name, threads }
  }

  // A child is listed only under the thread that started it.
  fn children(self, process: Process) -> List<Int> {
    var pids = List<Int>()
    for thread in process.threads {
      path: Path = "/proc/{process.id.pid}/task/{thread.id}/children"
      listing = read_if_present(path) else continue
      for word in listing.words() { pids.push(word.to_int() else fail io.error(path, :invalid)) }
    }

    pids
  }

  fn signal(self, process: ProcessId, kind: SignalKind) {
    match ProcessControl.signal_exact(process.pid, process.start_time, kind) {
      :done | :failed(:missing) => {}
      :failed(reason) => fail io.Error { path: "pid {process.pid}", reason }
    }
  }
}

// Returns none if the thread has gone. If it goes during the read, the error is ESRCH, which has
// no case of its own.
fn read_if_present(path: Path) -> List<u8>? {
  io.read(path) catch e {
    if e.reason is :missing or not io.exists(path) { return none }
    fail e
  }
}

// Lists a folder of threads or descriptors, which is empty if its process has gone.
fn numbers_in(folder: Path) -> List<Int> {
  names = io.list_names(folder) catch e {
    if e.reason is :missing or not io.exists(folder) { return [] }
    fail e
  }

  names.map(name => name.to_int() else fail io.error(folder, :invalid))
}

data Stat { name: Text, state: State, parent: Int, start_time: Int }

fn read_stat(pid: Int, thread: Int) -> Stat? {
  path: Path = "/proc/{pid}/task/{thread}/stat"
  line = try read_if_present(path)
  parse_stat(line) else fail io.error(path, :invalid)
}

// A process chooses its own name, which may have spaces and parentheses, or not be UTF-8.
fn parse_stat(line: [u8]) -> Stat? {
  (head, some(tail)) = line.cut_last(')') else return none
  (_, some(name)) = head.cut('(') else return none
  fields = tail.words().list()
  if fields.size < 20 { return none }

  Stat {
    name: name.utf8_lossy(),
    state: state_of(try fields[0].first()),
    parent: try fields[1].to_int(),
    start_time: try fields[19].to_int(),
  }
}

// A tracer's stop, 't', counts as active, since the tracer may end it at any time.
table state_of(letter: u8) -> State {
  'T'        => :stopped
  'Z' or 'X' => :exited
  else       => :active
}

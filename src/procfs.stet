// Reads processes, their locks and their mappings from /proc.
import io
import tasks
import unix { SignalKind }
import ./kernel { Process, ProcessId, State, Thread }
import ./lock_lines { LockLine }
import ./locks { FileId, Lock, Source }
import ./lookups

const max_table_reads = 8

// What `wait` gives for a process that SIGKILL ended.
const killed_status = 9

pub fn read_process(pid: Int) -> Process? {
  Stat { name, parent, group, session, thread_count, start_time, was_killed } = try read_stat(pid)
  threads = numbers_in("/proc/{pid}/task").filter_map(thread => read_thread(pid, thread))
  id = ProcessId { pid, start_time }
  Process { id, parent, group, session, name, was_killed, thread_count, threads }
}

// Linux only gives a thread's system call once it's off the CPU. That takes the right to trace it.
pub fn wait_until_off_cpu(process: Process) {
  for thread in process.live_threads() {
    _ = io.read("/proc/{process.id.pid}/task/{thread.id}/syscall") catch _ { break }
  }
}

// A child is listed only under the thread that started it.
pub fn read_children(process: Process) -> List<Int> {
  var pids = List<Int>()
  for thread in process.threads {
    path: Path = "/proc/{process.id.pid}/task/{thread.id}/children"
    listing = read_if_present(path) else continue
    for word in listing.words() { pids.push(word.to_int() else fail io.error(path, :invalid)) }
  }

  pids
}

// The process's own folder shows no descriptors or mappings once its first thread has exited.
fn first_live_thread(process: Process) -> Thread? {
  process.threads.first_where(thread => thread.state is not :exited)
}

pub fn read_unread_notice(process: Process) -> Bool {
  thread = first_live_thread(process) else return false
  folder: Path = "/proc/{process.id.pid}/task/{thread.id}"
  lists_sigchld("{folder}/status", "ShdPnd:")
    and numbers_in("{folder}/fdinfo")
      .any(each => lists_sigchld("{folder}/fdinfo/{each}", "sigmask:"))
}

// Whether the file has a set of signals under this label, and SIGCHLD is one of them.
fn lists_sigchld(path: Path, label: Str) -> Bool {
  contents = read_if_present(path) else return false
  digits = status_field(contents, label) else return false
  signals = digits.parse_digits(16) else fail io.error(path, :invalid)
  ((signals >> (SignalKind.chld.number - 1)) & 1) == 1
}

pub fn read_open_locks(process: Process) -> List<Lock> {
  thread = first_live_thread(process) else return []
  read_locks_of(process, thread)
}

pub fn read_thread_locks(process: Process) -> List<Lock> {
  live = process.live_threads()
  if live.is_empty() { return [] }
  live[1..].flat_map(thread => read_locks_of(process, thread))
}

fn read_locks_of(process: Process, thread: Thread) -> List<Lock> {
  folder: Path = "/proc/{process.id.pid}/task/{thread.id}"
  read_locks_on(numbers_in("{folder}/fdinfo"), folder, process.id.pid, process.label(), :descriptor)
}

fn read_locks_on(
  descriptors: [Int],
  folder: Path,
  pid: Int,
  holder: Str,
  source: Source,
) -> List<Lock> {
  var found = List<Lock>()
  for descriptor in descriptors {
    path: Path = "{folder}/fdinfo/{descriptor}"
    info = read_if_present(path) else continue
    lines = lock_lines.in_fdinfo(info.utf8_lossy()) else fail io.error(path, :invalid)
    if lines.is_empty() { continue }

    // On btrfs and overlayfs, the device in a lock's line isn't the one that stat gives.
    link: Path = "{folder}/fd/{descriptor}"
    file = lookups.identify(link.any_links()) else continue
    for line in lines {
      found.push(Lock { ..line.held_by(pid, holder, source), file })
    }
  }

  found
}

pub fn list_wrapper_descriptors() -> List<Int> { numbers_in("/proc/{unix.Process.pid()}/fd") }

pub fn read_wrapper_locks(descriptors: [Int]) -> List<Lock> {
  pid = unix.Process.pid()
  read_locks_on(descriptors, "/proc/{pid}", pid, "lockpause (pid {pid})", :wrapper)
}

// A process that has exited stays in /proc until its parent waits for it.
pub fn is_alive(pid: Int) -> Bool {
  first = read_thread(pid, pid) catch io.Error { reason: :denied, .. } { return true }
  if first is some(thread) and thread.state is not :exited { return true }
  read_stat(pid) is some(stat) and stat.thread_count > 1
}

pub fn read_mapped_files(process: Process) -> Set<FileId> {
  thread = first_live_thread(process) else return Set()
  path: Path = "/proc/{process.id.pid}/task/{thread.id}/maps"
  maps = read_if_present(path) else return Set()
  lock_lines.files_in_maps(maps.utf8_lossy()) else fail io.error(path, :invalid)
}

// The table comes a page at a time, and a line is skipped if another program unlocks an earlier one
// between pages. So read it until it repeats, and keep all that any reading had.
pub fn read_lock_table() -> Set<LockLine> {
  path: Path = "/proc/locks"
  var lines = Set<LockLine>(), previous = ""
  for _ in 0..max_table_reads {
    listing = read_slow_file(path)
    if listing == previous { break }
    lines.extend(lock_lines.in_table(listing) else fail io.error(path, :invalid))
    previous = listing
  }

  lines
}

// The runtime logs a stack trace if a task goes for long without yielding.
fn read_slow_file(path: Path) -> Text {
  var contents = List<u8>()
  io.open(path).read_with(chunk => {
    contents.extend(chunk)
    _ = tasks.yield_now()
  })

  contents.into_text() else fail io.error(path, :not_utf8)
}

// Returns none if the thread has gone. If it goes during the read, the error is ESRCH, which has
// no case of its own.
fn read_if_present(path: Path) -> List<u8>? {
  io.read(path) catch e {
    if e.reason is :missing or not io.exists(path) { return none }
    fail e
  }
}

// Lists a folder of threads or descriptors, which is empty if its process has gone.
fn numbers_in(folder: Path) -> List<Int> {
  names = io.list_names(folder) catch e {
    if e.reason is :missing or not io.exists(folder) { return [] }
    fail e
  }

  names.map(name => name.to_int() else fail io.error(folder, :invalid))
}

data Stat {
  name: Text,
  parent: Int,
  group: Int,
  session: Int,
  thread_count: Int,
  start_time: Int,
  was_killed: Bool,
}

fn read_stat(pid: Int) -> Stat? {
  path: Path = "/proc/{pid}/task/{pid}/stat"
  line = try read_if_present(path)
  parse_stat(line) else fail io.error(path, :invalid)
}

// A process chooses its own name, which may have spaces and parentheses, or not be UTF-8.
fn parse_stat(line: [u8]) -> Stat? {
  (head, some(tail)) = line.cut_last(')') else return none
  (_, some(name)) = head.cut('(') else return none
  fields = tail.words().list()
  if fields.size < 50 { return none }

  Stat {
    name: name.utf8_lossy(),
    parent: try fields[1].to_int(),
    group: try fields[2].to_int(),
    session: try fields[3].to_int(),
    thread_count: try fields[17].to_int(),
    start_time: try fields[19].to_int(),
    was_killed: (try fields[49].to_int()) == killed_status,
  }
}

fn read_thread(pid: Int, id: Int) -> Thread? {
  path: Path = "/proc/{pid}/task/{id}/status"
  status = try read_if_present(path)
  parse_thread(id, status) else fail io.error(path, :invalid)
}

fn parse_thread(id: Int, status: [u8]) -> Thread? {
  letter = try status_field(status, "State:")?.first()
  switches = try status_field(status, "voluntary_ctxt_switches:")?.to_int()
  Thread { id, state: state_of(letter), switches }
}

// A thread's name can't start a line, since the kernel escapes its line feeds here.
fn status_field(status: [u8], label: Str) -> [u8]? {
  for line in status.split('\n') {
    if line.strip_prefix(label) is some(value) { return value.trim() }
  }

  none
}

// A tracer's stop, 't', counts as active, since the tracer may end it at any time.
table state_of(letter: u8) -> State {
  'T'        => :stopped
  'Z' or 'X' => :exited
  else       => :active
}

// A kernel whose job can fork and exit between any two calls, and takes its time to stop.
import io
import unix { SignalKind }
import ./kernel { Kernel, Listing, Process, ProcessId, State, Thread }
import ./lock_lines { LockLine, Mark }
import ./locks { FileId, Lock, Lookup, Mode, Source }
import ./samples

const wrapper_pid = 1
pub const keeper_pid = 2
pub const leader_pid = 3

// Where a new process goes. With :pipeline it joins its youngest sibling's group, if it can.
pub type Place = parents_group | own_group | own_session | pipeline

// Something that a running process does. The number picks the process.
pub type Step =
  | idle
  | fork(u8)
  | start(u8, Place)
  | exit(u8)
  | exit_and_be_reaped(u8)
  | notice_signal(u8)

// With :hides_thread, the process's thread is missing from each listing for as long as it runs.
pub type Flaw = stuck_on_disk | other_user | hides_thread

data Entry {
  parent: Int,
  group: Int,
  session: Int = 1,
  state: State = :active,
  switches: Int = 0,
  is_stopping: Bool = false,

  // A process shows as stopped before it leaves the CPU, which is when the switch is counted.
  is_on_cpu: Bool = false,
  flaw: Flaw? = none,

  // Whether a child has stopped since the process last read its signals. It's none if the process
  // takes no notice of that.
  has_notice: Bool? = none,
}

pub type Table {
  entries: Map<Int, Entry>,
  next_pid: Int,
  steps: List<Step> = [],
  locks: List<(Int, LockLine)> = [],
  without_descriptors: Set<Int> = Set(),
  mappings: List<(Int, FileId)> = [],

  // The machine's table names no holder for the locks of these processes, or for those outside.
  unnamed: Set<Int> = Set(),
  outside_locks: List<LockLine> = [],

  // Those on descriptors that only the wrapper still has.
  wrapper_locks: List<LockLine> = [],

  sent: List<(Int, SignalKind)> = [],
  listings: Int = 0,

  // The groups that were hung up on, or would have been if running processes had exited just then.
  hung_up: Set<Int> = Set(),
}

pub fn Table.new() -> Table {
  entries = [
    (keeper_pid, Entry { parent: wrapper_pid, group: keeper_pid }),
    (leader_pid, Entry { parent: keeper_pid, group: leader_pid }),
  ]
  Table { entries: Map.of_pairs(entries), next_pid: leader_pid + 1 }
}

pub shared port World = Table {
  fork,
  move_to,
  perform,
  leave_remains,
  clear_remains,
  hang_ups,
  set_state,
  set_flaw,
  leave_cpu,
  echo_stops,
  echo,
  has_notice,
  plan,
  pids,
  signals,
  listing_count,
  look,
  list,
  send,
  lock,
  lock_as,
  share_locks,
  unlock,
  hide_descriptors,
  hide_name,
  map_file,
  lock_outside,
  lock_in_wrapper,
  unlock_outside,
  open_locks,
  read_table,
  mapped_files,
}

pub fn Table.fork(edit self, parent: Int) -> Int {
  Entry { group, session, .. } = @entries[parent]
  @entries[@next_pid] = Entry { parent, group, session }
  @next_pid += 1
  @next_pid - 1
}

// Returns the pid.
pub fn Table.move_to(edit self, pid: Int, place: Place) -> Int {
  Entry { parent, group, session, .. } = @entries[pid]
  siblings = @entries.filter_map((other, entry) => {
    is_sibling = other != pid and entry.parent == parent and entry.session == session
    if is_sibling and entry.state is not :exited { (other, entry.group) } else { none }
  })

  if place is :own_session { @entries[pid].session = pid }
  @entries[pid].group = match place {
    :parents_group => group
    :own_group | :own_session => pid
    :pipeline => siblings.max()?.1 else pid
  }

  pid
}

// An orphan has exited, and the keeper has yet to wait for it.
pub fn Table.leave_remains(edit self) {
  orphan = @fork(keeper_pid)
  @entries[orphan].state = :exited
}

pub fn Table.clear_remains(edit self) { @entries.retain((_, entry) => entry.state is not :exited) }

pub fn Table.hang_ups(self) -> List<Int> { @hung_up.keys() }

pub fn Table.set_state(edit self, pid: Int, state: State) {
  if @entries[pid].state is :active and state is :stopped { @begin_stop(pid) }
  @leave_cpu(pid)
  @entries[pid].state = state
}

fn Table.begin_stop(edit self, pid: Int) {
  @leave_cpu(pid)
  parent = @entries[pid].parent
  if @entries[parent].has_notice is not none { @entries[parent].has_notice = true }
  @entries[pid].state = :stopped
  @entries[pid].is_on_cpu = true
}

pub fn Table.leave_cpu(edit self, pid: Int) {
  edit entry = @entries.get(pid) else return
  if replace(edit entry.is_on_cpu, false) { entry.switches += 1 }
}

pub fn Table.echo_stops(edit self, pid: Int) { @entries[pid].has_notice = false }

pub fn Table.has_notice(self, pid: Int) -> Bool { @entries.get(pid)?.has_notice == true }

// As `script` does, a running process that has news of a child's stop stops itself.
pub fn Table.echo(edit self, pid: Int) {
  if @entries[pid].state is :active and @entries[pid].has_notice == true {
    @entries[pid].has_notice = false
    @set_state(pid, :stopped)
  }
}

pub fn Table.set_flaw(edit self, pid: Int, flaw: Flaw?) { @entries[pid].flaw = flaw }
pub fn Table.plan(edit self, steps: [Step]) { @steps = steps.reversed() }
pub fn Table.signals(self) -> List<(Int, SignalKind)> { @sent }
pub fn Table.listing_count(self) -> Int { @listings }

pub fn Table.lock(edit self, pid: Int, file: Int) { @lock_as(pid, file, :exclusive) }

pub fn Table.lock_as(edit self, pid: Int, file: Int, mode: Mode) {
  @locks.push((pid, LockLine { kind: :flock, mode, taker: pid, file: samples.file(file) }))
}

// `heir` gets a share in each of the process's locks, as by inheriting its descriptors.
pub fn Table.share_locks(edit self, pid: Int, heir: Int) {
  @locks.append(@locks.filter(held => held.0 == pid).map(held => (heir, held.1)))
}

pub fn Table.unlock(edit self, pid: Int) { @locks.retain(held => held.0 != pid) }
pub fn Table.hide_descriptors(edit self, pid: Int) { @without_descriptors.add(pid) }
pub fn Table.hide_name(edit self, pid: Int) { @unnamed.add(pid) }
pub fn Table.map_file(edit self, pid: Int, file: Int) { @mappings.push((pid, samples.file(file))) }

// `taker` is a process that has since exited.
pub fn Table.lock_outside(edit self, taker: Int, file: Int, mode: Mode) {
  @outside_locks.push(LockLine { kind: :flock, mode, taker, file: samples.file(file) })
}

pub fn Table.lock_in_wrapper(edit self, taker: Int, file: Int) {
  line = LockLine { kind: :flock, mode: :exclusive, taker, file: samples.file(file) }
  @wrapper_locks.push(line)
}

pub fn Table.unlock_outside(edit self, file: Int) {
  @outside_locks.retain(line => line.file != samples.file(file))
}

fn Table.as_listed(self, line: LockLine) -> LockLine {
  LockLine { ..line, taker: if @unnamed.has(line.taker) { -1 } else { line.taker } }
}

fn found_with(pid: Int, line: LockLine, source: Source) -> Lock {
  line.held_by(pid, "job (pid {pid})", source)
}

pub fn Table.open_locks(self, pid: Int) -> List<Lock> {
  if @without_descriptors.has(pid) { return [] }
  lines = @locks.filter(held => held.0 == pid).map(held => @as_listed(held.1))
  lines.map(line => found_with(pid, line, :descriptor))
}

pub fn Table.read_table(self, job: [Int]) -> Listing {
  lines = @outside_locks + @wrapper_locks + @locks.map(held => @as_listed(held.1))
  named = lines.filter(line => job.has(line.taker))
  Listing {
    all: Set.of(lines.map(line => Mark.line(line))),
    held: named.map(line => found_with(line.taker, line, :lock_table)),
    unnamed: lines.filter(line => not @entries.has(line.taker)),
    in_wrapper: @wrapper_locks.map(line => found_with(wrapper_pid, line, :wrapper)),
  }
}

pub fn Table.mapped_files(self, pid: Int) -> Set<FileId> {
  Set.of(@mappings.filter(mapping => mapping.0 == pid).map(mapping => mapping.1))
}

pub fn Table.pids(self, state: State) -> List<Int> {
  @entries.keys().filter(pid => pid != keeper_pid and @entries[pid].state == state)
}

fn Table.pick(self, choice: u8) -> Int? {
  running = @pids(:active)
  if running.is_empty() { none } else { running[Int(choice) % running.size] }
}

fn Table.notice_signal(edit self, pid: Int) {
  Entry { is_stopping, state, flaw, .. } = @entries[pid]
  if is_stopping and state is :active and flaw != :stuck_on_disk {
    @begin_stop(pid)
    @entries[pid].is_stopping = false
  }
}

// Whether its parent is in another group of the same session.
fn Table.is_tie(self, entry: Entry) -> Bool {
  parent = @entries.get(entry.parent) else return false
  parent.group != entry.group and parent.session == entry.session
}

// Linux looks at the group of each tie that exits or loses its parent, even one that has exited.
fn Table.exit_all(edit self, pids: Set<Int>) {
  affected = Set.of(@entries.filter_map((pid, entry) => {
    if @is_tie(entry) and (pids.has(pid) or pids.has(entry.parent)) { entry.group } else { none }
  }))

  for pid, edit entry in @entries {
    if pids.has(pid) { entry.state = :exited }
    if pids.has(entry.parent) { entry.parent = keeper_pid }
  }

  ties = @entries.values().filter(entry => entry.state is not :exited and @is_tie(entry))
  orphaned = affected.difference(Set.of(ties.map(entry => entry.group)))
  for _, entry in @entries {
    if entry.state is :stopped and orphaned.has(entry.group) { @hung_up.add(entry.group) }
  }
}

fn Table.exit(edit self, pid: Int, is_reaped: Bool) {
  @exit_all(Set.of([pid]))
  if is_reaped { @entries.swap_remove(pid) }
}

// Tries the worst that could follow a signal: it takes effect, and all that still runs then exits.
fn Table.note_risk(edit self, signaled: Int) {
  var trial = Table { entries: @entries, next_pid: @next_pid }
  trial.notice_signal(signaled)
  trial.exit_all(Set.of(trial.pids(:active)))
  @hung_up.add_all(trial.hung_up)
}

// Takes the next step. Once there are none left, signals take effect at once.
fn Table.advance(edit self) {
  step = @steps.pop() else {
    for pid in @entries.keys() { @notice_signal(pid) }
    return
  }

  @perform(step)
}

pub fn Table.perform(edit self, step: Step) {
  match step {
    :idle => {}
    :fork(choice) => _ = @fork(@pick(choice) else return)
    :start(choice, place) => _ = @move_to(@fork(@pick(choice) else return), place)
    :exit(choice) => @exit(@pick(choice) else return, false)
    :exit_and_be_reaped(choice) => @exit(@pick(choice) else return, true)
    :notice_signal(choice) => if @pick(choice) is some(pid) { @notice_signal(pid) }
  }
}

pub fn Table.look(edit self, pid: Int) -> Process? {
  @advance()
  entry = try @entries.get(pid)
  id = ProcessId { pid, start_time: 0 }
  var threads = List<Thread>()
  if entry.flaw != :hides_thread or entry.state is not :active {
    threads.push(Thread { id: pid, state: entry.state, switches: entry.switches })
  }

  Process {
    id,
    parent: entry.parent,
    group: entry.group,
    session: entry.session,
    name: "job",
    was_killed: false,
    thread_count: 1,
    threads,
  }
}

pub fn Table.list(edit self, parent: Int) -> List<Int> {
  @advance()
  @listings += 1
  @entries.keys().filter(pid => @entries[pid].parent == parent)
}

// Returns false if the signal isn't allowed.
pub fn Table.send(edit self, pid: Int, kind: SignalKind) -> Bool {
  @advance()
  edit entry = @entries.get(pid) else return true
  if entry.flaw == :other_user { return false }
  if kind is :stop | :cont { entry.is_stopping = kind is :stop }
  if kind is :cont and entry.state is :stopped { entry.state = :active }
  @sent.push((pid, kind))
  @note_risk(pid)
  true
}

pub data FakeKernel {}

pub FakeKernel is Kernel {
  fn process(self, pid: Int) -> Kernel.process { :ok(World.look(pid)) }
  fn children(self, process: Process) -> Kernel.children { :ok(World.list(process.id.pid)) }

  fn settle(self, process: Process) -> Kernel.settle {
    World.leave_cpu(process.id.pid)
    :done
  }

  fn has_unread_notice(self, process: Process) -> Kernel.has_unread_notice {
    :ok(World.has_notice(process.id.pid))
  }

  fn open_locks(self, process: Process) -> Kernel.open_locks {
    :ok(World.open_locks(process.id.pid))
  }

  fn thread_locks(self, _process: Process) -> Kernel.thread_locks { :ok([]) }

  fn listed_locks(self, processes: [Process], _needed: [Lookup]) -> Kernel.listed_locks {
    :ok(World.read_table(processes.map(process => process.id.pid)))
  }

  fn mapped_files(self, process: Process) -> Kernel.mapped_files {
    :ok(World.mapped_files(process.id.pid))
  }

  fn look_up(self, path: Str) -> Lookup {
    :found(samples.file(path.trim_prefix("/").to_int() else return :missing))
  }

  fn signal(self, process: ProcessId, kind: SignalKind) {
    if not World.send(process.pid, kind) { fail io.Error { path: "pid", reason: :denied } }
  }
}

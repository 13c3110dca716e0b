// Freezes and thaws a tree of processes that may be forking and exiting all the while.
import tasks
import unix { SignalKind }
import ./echoes { Echoes }
import ./evidence {
  has_children_of, has_forgotten_none, has_listed_stops, is_complete, is_whole_tree, may_be_blamed,
  was_reported, was_seen_still,
}
import ./groups
import ./kernel { Footprint, Kernel, Process, ProcessId }
import ./locks { Inspection, Need }
import ./snapshots { take_snapshot }
import ./suspects { Suspects }
import ./tree

// A tree that's still changing after this many passes is left for the next check.
const max_passes = 20
const poll_interval = 200us
const retry_interval = 100ms

pub type NotFrozen = wont_stop(Text) | keeps_changing | ended

pub NotFrozen is Shown {
  fn text(self) -> Text {
    match self {
      :wont_stop(process) => "{process} hasn't stopped"
      :keeps_changing => "its processes keep changing"
      :ended => "it has ended"
    }
  }
}

pub type Job {
  // The job is every descendant of this process, which adopts its orphans and is never stopped.
  pub readonly keeper: Int,

  // In the order that they were stopped. One that was found already stopped is left out, unless
  // that was an echo.
  pub readonly to_continue: Set<ProcessId>,
  pub readonly echoes: Echoes,

  // Whether the last thaw failed for some process, which has then been logged.
  has_thaw_failed: Bool = false,

  // The processes as the last inspection found them, if it succeeded and no other freeze has
  // followed.
  pub readonly inspected: List<Process>? = none,

  // Unlike `inspected`, this has to outlast a forwarded signal and a check that fails.
  pub readonly suspects: Suspects,
}
  claim every method { @keeper == old @keeper }
  claim every method { has_listed_stops(@to_continue) }
  claim every method { has_forgotten_none(old @to_continue, @to_continue) }

pub fn Job.new(keeper: Int) -> Job {
  Job { keeper, to_continue: Set(), echoes: Echoes.new(), suspects: Suspects.new() }
}

// Freezes the job and finds what it has locked. `wanted` has the needs of each request. Whatever
// the result, the job has to be thawed afterward.
pub fn Job.inspect(edit self, wanted: [List<Need>], patience: Duration) -> Inspection {
  claim before take_snapshot(_, _, _) { last Job.freeze returned _ }

  // Whatever could lead to a grant took no shortcut.
  claim if result is :frozen(snapshot) {
    every needs in wanted {
      if locks.is_safe(result, needs) { is_complete(snapshot, @keeper, old @suspects) }
    }
  }

  // No request waits, and no grant is revoked, for a lock that was made up, or for one with no
  // known holder that appeared while the job stayed frozen.
  claim if result is :frozen(snapshot) {
    last Job.freeze returned processes and every lock in snapshot.locks {
      was_reported(lock) or may_be_blamed(lock, processes, old @suspects)
    }
  }

  claim Kernel.signal(kind: :cont) never called

  processes = @freeze(patience) catch e { return :unconfirmed("{e}") }

  // The keeper outlives the job's last process by a moment.
  if processes.all(process => process.has_exited()) { return :unconfirmed("{NotFrozen.ended}") }

  snapshot = take_snapshot(processes, wanted, edit @suspects) catch e { return :unconfirmed("{e}") }
  @inspected = processes
  :frozen(snapshot)
}

// The job as it was last inspected, if that succeeded and no other freeze has followed.
pub fn Job.footprint(self) -> Footprint? { kernel.footprint_of(try @inspected) }

// Whether the job is known to be just as it was last inspected. Anyone may send it a SIGCONT.
pub fn Job.is_undisturbed(self) -> Bool {
  footprint = @footprint() else return false
  footprint.all((id, threads) => kernel.find(id)?.live_threads() == threads) catch _ { false }
}

// One pass down the tree. It's quiet if no process was running, and none went or moved.
data Pass { processes: List<Process> = [], is_quiet: Bool = true }

// Stops the job and returns its processes. Each batch gets `patience` to stop. After a
// failure some may be stopped, so the job still has to be thawed.
//
// A process that exits during a pass can hand its children to a part of the tree that has already
// been read. So the result only counts once two quiet passes in a row agree.
pub fn Job.freeze(edit self, patience: Duration) -> List<Process> {
  claim if succeeds { is_whole_tree(result, @keeper) }
  claim if succeeds {
    every process in result { was_seen_still(process) }
  }

  // All of that was seen in the last pass, which stopped nothing.
  claim if succeeds {
    last Job.stop_tree returned pass and pass.is_quiet and pass.processes == result
  }

  claim Kernel.signal(kind: :cont) never called

  @inspected = none  // Stopping the job again would hide that it has run since.
  var previous = Pass { is_quiet: false }
  for _ in 0..max_passes {
    pass = @stop_tree(patience)
    if pass.is_quiet and pass == previous { return pass.processes }
    if pass.is_quiet {
      for process in pass.processes { _ = Kernel.settle(process) }
    }

    previous = pass
  }

  fail NotFrozen.keeps_changing
}

// Parents stop before their children are signaled. Otherwise a shell would see its child stop and
// carry on without it, and a parent in vfork could never stop at all. A process that only the whole
// tree can show to be safe to stop is left for the end, along with its descendants.
fn Job.stop_tree(edit self, patience: Duration) -> Pass {
  claim if succeeds and result.is_quiet { is_whole_tree(result.processes, @keeper) }
  claim if succeeds and result.is_quiet {
    every process in result.processes { was_seen_still(process) }
  }

  claim if succeeds and result.is_quiet { Kernel.signal never called }
  claim every id in old @to_continue { @to_continue.has(id) }
  claim Kernel.signal(kind: :cont) never called

  keeper = @find_keeper()
  var pass = Pass {}, generation: List<Process> = [keeper]
  while not generation.is_empty() {
    invariant @keeper == old @keeper
    invariant if pass.is_quiet { Kernel.signal never called }
    invariant if pass.is_quiet {
      every process in pass.processes { was_seen_still(process) }
    }

    invariant if pass.is_quiet {
      (any each in generation { each.id.pid == @keeper })
        or has_children_of(@keeper, pass.processes)
    }

    invariant if pass.is_quiet {
      every process in pass.processes {
        generation.has(process) or has_children_of(process.id.pid, pass.processes)
      }
    }

    parents = generation
    children = tree.children_of(parents)
    if not children.is_steady { pass.is_quiet = false }
    generation = children.processes
    @adopt_echoes(generation)
    if not generation.all(process => process.is_still()) {
      pass.is_quiet = false
      generation = @stop(groups.safe_children(generation, parents, keeper), generation, patience)
    }

    pass.processes.extend(generation)
  }

  if not pass.is_quiet { @stop_rest(pass.processes, keeper, patience) }
  pass
}

// A parent that has echoed is found already stopped, so `stop` won't list it. It has to be listed
// before its children are stopped, or the thaw would continue it first and it could echo again.
fn Job.adopt_echoes(edit self, processes: [Process]) {
  echoed = processes.filter(process => @echoes.has_echoed(process))
  @to_continue.extend(echoed.map(process => process.id))
}

fn Job.stop_rest(edit self, seen: [Process], keeper: Process, patience: Duration) {
  claim every id in old @to_continue { @to_continue.has(id) }
  claim Kernel.signal(kind: :cont) never called

  if seen.all(process => process.is_still()) { return }
  var processes = seen + tree.missed_by(seen, keeper)
  safe_groups = groups.safe_groups(seen, processes, keeper)
  loop {
    pids = groups.next_to_stop(processes, keeper, safe_groups)
    if pids.is_empty() { return }
    processes = @stop(pids, processes, patience)
  }
}

pub fn Job.find_keeper(self) -> Process {
  keeper = kernel.process(@keeper) else fail NotFrozen.ended
  if keeper.has_exited() { fail NotFrozen.ended }
  keeper
}

// Stops the processes that have these pids. Returns the list with those as they then are, or
// without them if they've gone.
fn Job.stop(edit self, pids: Set<Int>, processes: [Process], patience: Duration) -> List<Process> {
  claim every id in old @to_continue { @to_continue.has(id) }
  claim Kernel.signal(kind: :cont) never called

  others = processes.filter(process => not pids.has(process.id.pid))
  var chosen = processes.filter(process => pids.has(process.id.pid))
  if chosen.is_empty() { return others }
  for process in chosen {
    Kernel.signal(process.id, :stop)
    @to_continue.add(process.id)
    @echoes.note_stop(process)
  }

  deadline = Clock.monotonic() + patience
  loop {
    _ = tasks.sleep(poll_interval)
    is_last_look = Clock.monotonic() >= deadline
    chosen = chosen.filter_map(process => kernel.find(process.id))
    running = chosen.first_where(process => not process.is_still()) else return others + chosen
    if is_last_look { fail NotFrozen.wont_stop(running.label()) }
  }
}

// Sends a signal to every process, and leaves the job frozen. They act on it at the next thaw, even
// those that something else had stopped.
pub fn Job.deliver(edit self, kind: SignalKind, patience: Duration) {
  claim Kernel.signal(kind: :cont) never called or kind is :cont
  claim identical(@suspects, old @suspects)

  // This only keeps a new child from being missed. A job that won't freeze is signaled all the
  // same.
  _ = @freeze(patience) catch _ { [] }

  for process in tree.list_all(@find_keeper()) {
    invariant Kernel.signal(kind: :cont) never called or kind is :cont

    Kernel.signal(process.id, kind) catch e {
      Log.line("lockpause: can't signal {e}")
      continue
    }

    @to_continue.add(process.id)
  }
}

// While any process is stopped, this is when to see again whether it can be continued.
pub fn Job.retry_due(self, now: MonotonicTime) -> MonotonicTime? {
  if @to_continue.is_empty() { none } else { now + retry_interval }
}

// Has the next thaw continue the parents that have stopped themselves since the last one.
pub fn Job.collect_echoes(edit self) { @to_continue.extend(@echoes.look(@to_continue)) }

// Continues all but `kept`, the last to be stopped first. So no parent finds its child stopped, and
// no tie runs before its group. One that can't be signaled, as when descriptors have run out, is
// left for the next thaw.
pub fn Job.thaw(edit self, kept: Set<ProcessId> = Set()) {
  claim every id in old @to_continue { kept.has(id) or Kernel.signal(id, :cont) called }
  claim every id in @to_continue { kept.has(id) or Kernel.signal(id, :cont) failed _ }
  claim before Kernel.signal(id, kind) {
    kind is :cont and (old @to_continue).has(id) and not kept.has(id)
  }

  var left = List<ProcessId>()
  ids = @to_continue.keys()
  for at, id in reverse ids {
    invariant every each in ids[at..] { left.has(each) or Kernel.signal(each, :cont) returned _ }

    if kept.has(id) {
      left.push(id)
      continue
    }

    Kernel.signal(id, :cont) catch e {
      if not @has_thaw_failed {
        Log.line("lockpause: can't continue {e}, but will keep trying")
      }

      left.push(id)
      continue
    }

    @echoes.note_continue(id)
  }

  if left.is_empty() { @echoes.note_full_thaw() }
  @to_continue = Set.of(left.reversed())
  @has_thaw_failed = left.any(id => not kept.has(id))
}

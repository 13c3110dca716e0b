// Watches for *echoes*: a parent such as `script` stops itself when it learns that its child was
// stopped, and it only learns that once it has been continued.
import ./kernel { Process, ProcessId }

// For this long after a parent is continued, any stop of it is taken for an echo.
const window = 1s

// Looks start close together, since most echoes come at once.
const shortest_gap = 200us
const longest_gap = 100ms

pub type Echoes {
  // The pids of the processes whose children have been stopped since the whole job last ran.
  parents: Set<Int>,

  // The parents that have been continued, and when each one's window ends.
  watched: Map<ProcessId, MonotonicTime>,
  last_continue: MonotonicTime = MonotonicTime.distant_past(),
  next_look: MonotonicTime = MonotonicTime.distant_past(),
}

pub fn Echoes.new() -> Echoes { Echoes { parents: Set(), watched: Map() } }

pub fn Echoes.note_stop(edit self, child: Process) { @parents.add(child.parent) }

pub fn Echoes.note_continue(edit self, id: ProcessId) {
  if not @parents.has(id.pid) { return }
  @last_continue = Clock.monotonic()
  @watched[id] = @last_continue + window
  @next_look = @last_continue + shortest_gap
}

pub fn Echoes.note_full_thaw(edit self) { @parents = Set() }

pub fn Echoes.has_echoed(self, process: Process) -> Bool {
  @watched.has(process.id) and process.is_stopped()
}

pub fn Echoes.look_due(self) -> MonotonicTime? {
  if @watched.is_empty() { none } else { @next_look }
}

// Returns the processes that have echoed, oldest first, if a look is due. It skips those in `held`,
// which the wrapper has stopped.
pub fn Echoes.look(edit self, held: Set<ProcessId>) -> List<ProcessId> {
  if @watched.is_empty() or Clock.monotonic() < @next_look { return [] }

  // An echo can set off the parent's own, so a window that's renewed renews the parent's too.
  var echoed = List<ProcessId>(), renewed_parents = Set<Int>()
  for id in reverse @watched.keys().sorted_by(id => (id.start_time, id.pid)) {
    if held.has(id) { continue }
    now = Clock.monotonic()

    // What can't be read now is left for the next look.
    found = kernel.find(id) catch _ { continue }
    process = found else {
      @watched.swap_remove(id)
      continue
    }

    if @has_echoed(process) {
      echoed.push(id)
    } else if not renewed_parents.has(id.pid) {
      has_notice = kernel.has_unread_notice(process) catch _ { continue }
      if not has_notice {
        if now >= @watched[id] { @watched.swap_remove(id) }
        continue
      }
    }

    @watched[id] = now + window
    renewed_parents.add(process.parent)
  }

  ended = Clock.monotonic()
  if not echoed.is_empty() { @last_continue = ended }
  @next_look = ended + min(max(ended - @last_continue, shortest_gap), longest_gap)
  echoed.reversed()
}

// Runs the supervisor on drawn jobs in which parents stop themselves, sooner or later, when they
// learn that a child has stopped.
import ./drivers { new_supervisor, run_until }
import ./fake_kernel { FakeKernel, Table, World, leader_pid }
import ./kernel { Kernel }
import ./requests { Request }
import ./samples { request }
import ./supervisor { Supervisor }

with World = Table.new(), Kernel = FakeKernel {}

// The job is a line of four processes, from the leader down, and the leader has one more child.
type Member = Int where 0 <= it <= 3
type File = Int where 1 <= it <= 2

type Event =
  | ask(file: File, wait_ms: u8, hold_ms: u8, gathers: Bool)
  | echo(Member)
  | pass(ms: u8)
  | pass_two_seconds

type Events = List<Event> where it.size <= 40

const slice = 20ms
const room = 100

fn Supervisor.pass(edit self, duration: Duration) {
  _ = run_until(edit self, Clock.monotonic() + duration, book => {
    expect not book.is_paused() or World.pids(:active).is_empty()
  })
}

test "in the end, only what was stopped by hand before any request is stopped" (
  echoers: [Bool; 4],
  holder: Member,
  is_stopped_by_hand: Bool,
  events: Events,
) {
  // The one that may be stopped by hand is a parent too.
  aside = World.fork(leader_pid)
  _ = World.fork(aside)
  if is_stopped_by_hand { World.set_state(aside, :stopped) }

  var line: List<Int> = [leader_pid], supervisor = new_supervisor(slice, room)
  for at in 0..3 { line.push(World.fork(line[at])) }
  for at, pid in line {
    if echoers[at] { World.echo_stops(pid) }
  }

  World.lock(line[holder], 1)
  for id, event in events {
    match event {
      :ask(file, wait_ms, hold_ms, gathers) => {
        plain = request(file, 1ms * Int(wait_ms), 10ms * (Int(hold_ms) + 1))
        supervisor.ask(id, if gathers { Request { ..plain, gather: 100ms } } else { plain })
        supervisor.pass(0ms)
      }
      :echo(member) => World.echo(line[member])
      :pass(ms) => supervisor.pass(1ms * Int(ms))
      :pass_two_seconds => supervisor.pass(2s)
    }
  }

  supervisor.pass(3s)
  for pid in line.reversed() {
    World.echo(pid)
    supervisor.pass(2s)
  }

  expect World.pids(:stopped) == if is_stopped_by_hand { [aside] } else { [] }
  expect supervisor.idle_time() == forever
}

test "a stop is taken for an echo only in a parent, and for a second after it's continued" {
  child = World.fork(leader_pid)
  var supervisor = new_supervisor(slice, room)
  supervisor.ask(1, request(1, hold: 5s))
  supervisor.pass(5010ms)

  (pid, delay) = (each(leader_pid, child), each(0ms, 990ms, 1110ms))
  supervisor.pass(delay)
  World.set_state(pid, :stopped)
  if each(false, true) { supervisor.ask(2, request(1, hold: 2s)) }
  supervisor.pass(3s)
  expect World.pids(:stopped) == if pid == leader_pid and delay < 1s { [] } else { [pid] }
}

test "an echo that comes long after a pause is still followed up to the top" {
  recorder = World.fork(leader_pid)
  _ = World.fork(recorder)
  World.echo_stops(recorder)
  var supervisor = new_supervisor(slice, room)
  supervisor.ask(1, request(1, hold: 1ms))
  supervisor.pass(10s)

  // The leader is waiting for its child, as `su` does, so it has no notice to read.
  World.echo(recorder)
  World.set_state(leader_pid, :stopped)
  if each(false, true) { Kernel.process.answer_next(:malformed) }
  supervisor.pass(200ms)
  expect World.pids(:stopped).is_empty()
}

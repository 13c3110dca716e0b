import tasks
import ./drivers { new_supervisor, run_until }
import ./fake_kernel { FakeKernel, Table, World, leader_pid }
import ./samples { lock_on, need, request }
import ./schedule { watch_interval }

with World = Table.new(), Kernel = FakeKernel {}

fn is_running() -> Bool { World.pids(:stopped).is_empty() }

fn is_frozen() -> Bool { World.pids(:active).is_empty() }

// Starts with a step, as the wrapper's loop does after a call.
fn Supervisor.run_for(edit self, duration: Duration) -> List<Answer> {
  end = Clock.monotonic() + duration
  answers = @step()
  answers + run_until(edit self, end, _ => {})
}

test "the job keeps running until it lets go of the lock" {
  World.lock(leader_pid, 1)
  var supervisor = new_supervisor()
  supervisor.ask(1, request(1))
  expect supervisor.run_for(200ms).is_empty()
  expect is_running()

  World.unlock(leader_pid)
  [answer] = supervisor.run_for(10ms) else panic("expected one answer")
  expect answer.refusal is none and is_frozen()
  expect answer.waits.map(wait => wait.cause) == [lock_on(1)]
  expect 199ms <= answer.waits[0].waited <= 210ms
}

test "the job stays paused until one grant is released and the other expires" {
  var supervisor = new_supervisor()
  supervisor.ask(1, request(1))
  supervisor.ask(2, request(2, hold: 1s))
  expect supervisor.run_for(500ms).size == 2
  expect supervisor.release(1)
  _ = supervisor.run_for(499ms)
  expect is_frozen()
  _ = supervisor.run_for(2ms)
  expect is_running()
  expect supervisor.idle_time() == forever
}

test "a request that conflicts with the frozen job waits for the pause to end, or is refused" {
  World.lock(leader_pid, 2)
  var supervisor = new_supervisor()
  supervisor.ask(1, request(1))
  _ = supervisor.run_for(10ms)
  supervisor.ask(2, request(2, wait: 1s))
  supervisor.ask(3, request(2, wait: 5s))
  expect supervisor.run_for(2s) is [Answer { id: 2, refusal: some(:paused_for_others), .. }]
  expect World.signals() == [(leader_pid, :stop)]

  expect supervisor.release(1)
  expect supervisor.run_for(20ms).is_empty() and is_running()
  World.unlock(leader_pid)
  expect supervisor.run_for(20ms) is [Answer { id: 3, refusal: none, .. }]
}

test "a job that won't stop gets the request refused, and runs on" {
  World.set_flaw(World.fork(leader_pid), :stuck_on_disk)
  var supervisor = new_supervisor()
  supervisor.ask(1, request(1, wait: 300ms))
  [answer] = supervisor.run_for(patience + 10ms) else panic("expected one answer")
  expect answer.refusal == :timed_out and is_running()
  expect answer.waits.map(wait => wait.detail) == ["job (pid 4) hasn't stopped"]
}

test "a job that someone else continues is frozen again, and only blocked grants are revoked" {
  var supervisor = new_supervisor()
  for number in 1..=2 { supervisor.ask(number, request(number)) }
  _ = supervisor.run_for(10ms)

  World.set_state(leader_pid, :active)
  World.lock(World.fork(leader_pid), 2)
  _ = supervisor.run_for(watch_interval)
  expect is_frozen()
  expect not supervisor.release(2)
  expect supervisor.release(1)
}

test "forwarding a signal doesn't hide that the paused job was continued and took a lock" {
  var supervisor = new_supervisor()
  supervisor.ask(1, request(1))
  _ = supervisor.run_for(10ms)

  World.set_state(leader_pid, :active)
  World.lock(leader_pid, 1)
  supervisor.forward(:hup)
  _ = supervisor.run_for(watch_interval)
  expect not supervisor.release(1) and is_running()
}

test "a lock that's taken between a continue and a stop from outside is noticed" {
  var supervisor = new_supervisor()
  supervisor.ask(1, request(1))
  _ = supervisor.run_for(10ms)

  World.set_state(leader_pid, :active)
  World.lock(leader_pid, 1)
  World.set_state(leader_pid, :stopped)
  _ = supervisor.run_for(watch_interval)
  expect not supervisor.release(1) and is_running()
}

test "a planner's lock on a mapped file is still its own after a signal or a check that fails" {
  World.map_file(leader_pid, 1)
  var supervisor = new_supervisor()
  supervisor.ask(1, request(1))
  _ = supervisor.run_for(10ms)

  World.lock_outside(100, 1, :exclusive)
  supervisor.forward(:hup)
  if each(false, true) { Kernel.listed_locks.answer_next(:malformed) }
  _ = supervisor.run_for(watch_interval * 3)
  supervisor.ask(2, request(1))
  expect supervisor.run_for(10ms) is [Answer { id: 2, refusal: none, waits: [], .. }]
  expect supervisor.release(1)
}

test "a planner's lock isn't taken for one just like it that has gone since the pause began" {
  World.map_file(leader_pid, 1)
  World.lock_outside(100, 1, :exclusive)
  var supervisor = new_supervisor()
  for number in 1..=2 { supervisor.ask(number, request(number)) }
  expect supervisor.run_for(10ms) is [Answer { id: 2, refusal: none, .. }]

  World.unlock_outside(1)
  expect supervisor.run_for(watch_interval) is [Answer { id: 1, refusal: none, .. }]
  World.lock_outside(100, 1, :exclusive)
  supervisor.ask(3, request(1))
  expect supervisor.run_for(10ms) is [Answer { id: 3, refusal: none, waits: [], .. }]
  expect supervisor.release(1)
}

test "a check that fails doesn't end a pause, and grants no more" {
  var supervisor = new_supervisor()
  supervisor.ask(1, request(1))
  _ = supervisor.run_for(10ms)

  World.set_flaw(World.fork(leader_pid), :stuck_on_disk)
  supervisor.ask(2, request(2, wait: 0s))
  expect supervisor.run_for(1s) is [Answer { id: 2, refusal: some(_), .. }]
  expect World.pids(:stopped) == [leader_pid]
  expect supervisor.release(1)
}

test "a forwarded signal reaches every process, and doesn't end a pause" {
  child = World.fork(leader_pid)
  World.set_state(child, :stopped)
  var supervisor = new_supervisor()
  supervisor.ask(1, request(1, hold: 1s))
  _ = supervisor.run_for(10ms)

  supervisor.forward(:term)
  _ = supervisor.run_for(500ms)
  expect World.signals() == [(leader_pid, :stop), (leader_pid, :term), (child, :term)]
  _ = supervisor.run_for(500ms)
  expect is_running()
}

test "a stream of signals doesn't put off the next check" {
  World.lock(leader_pid, 1)
  var supervisor = new_supervisor(), answers = List<Answer>()
  supervisor.ask(1, request(1))
  expect supervisor.step().is_empty()

  World.unlock(leader_pid)
  for _ in 0..10 {
    supervisor.forward(:hup)
    answers.append(supervisor.run_for(1ms))
  }

  expect answers is [Answer { id: 1, refusal: none, .. }]
}

test "a stream of requests doesn't keep the job from reaching its unlock" {
  World.lock(leader_pid, 1)
  var supervisor = new_supervisor(), answers = List<Answer>(), work_left = 5ms
  supervisor.ask(0, request(1))

  // Each step finds that another request came during the one before.
  for id in 1..=100 {
    supervisor.ask(id, request(1, wait: 0s))
    gap = supervisor.idle_time()
    _ = tasks.sleep(gap)
    if is_running() { work_left -= gap }
    if work_left <= 0s { World.unlock(leader_pid) }
    answers.append(supervisor.step())
  }

  expect answers.any(answer => answer is Answer { id: 0, refusal: none, .. })
  expect answers.size == 101
}

test "a thaw that fails is tried again, and logged once" {
  child = World.fork(leader_pid)
  var supervisor = new_supervisor()
  supervisor.ask(1, request(1, hold: 50ms))
  _ = supervisor.run_for(10ms)

  World.set_flaw(child, :other_user)
  _ = supervisor.run_for(1s)
  expect World.pids(:stopped) == [child]
  expect Log.line.calls.size == 2  // The other line is for the expiry.

  World.set_flaw(child, none)
  expect supervisor.idle_time() <= watch_interval
  _ = tasks.sleep(supervisor.idle_time())
  _ = supervisor.step()
  expect is_running() and supervisor.idle_time() == forever
}

fn gathering(number: Int, limit: Duration, wait: Duration = 5s) -> Request {
  Request { ..request(number, wait), gather: limit }
}

// Starts a child of the leader that has this file locked.
fn worker_on(number: Int) -> Int {
  worker = World.fork(leader_pid)
  World.lock(worker, number)
  worker
}

test "workers that are never clear at once are gathered one by one" {
  (first, second) = (worker_on(1), worker_on(2))
  var supervisor = new_supervisor()
  supervisor.ask(1, Request { ..gathering(1, each(1s, forever)), needs: [need(1), need(2)] })
  expect supervisor.run_for(20ms).is_empty() and World.pids(:active) == [first, second]

  World.unlock(first)
  expect supervisor.run_for(20ms).is_empty() and World.pids(:active) == [second]

  World.unlock(second)
  expect supervisor.run_for(20ms) is [Answer { refusal: none, .. }] and is_frozen()
  expect supervisor.release(1) and supervisor.step().is_empty() and is_running()
}

test "a round keeps the shortest limit that it began with, and its rest is as long" {
  worker = worker_on(1)
  var supervisor = new_supervisor()
  supervisor.ask(1, gathering(1, 1s))
  supervisor.ask(2, gathering(1, 100ms))
  _ = supervisor.run_for(10ms)
  supervisor.ask(3, gathering(1, 50ms))
  _ = supervisor.run_for(85ms)
  expect World.pids(:active) == [worker]
  _ = supervisor.run_for(10ms)
  expect is_running()

  supervisor.ask(4, request(2, hold: 1ms))
  expect supervisor.run_for(85ms) is [Answer { id: 4, refusal: none, .. }] and is_running()
  _ = supervisor.run_for(30ms)
  expect World.pids(:active) == [worker]
}

test "a caller that takes the place of the last one to gather doesn't carry its round on" {
  _ = worker_on(1)
  var supervisor = new_supervisor()
  supervisor.ask(1, gathering(1, 1s))
  _ = supervisor.run_for(100ms)
  supervisor.withdraw(1)
  supervisor.ask(2, gathering(1, 1s))
  expect supervisor.step().is_empty() and is_running()
  expect supervisor.run_for(90ms).is_empty() and is_running()
}

test "a round ends when a check fails, or finds no holder" {
  worker = worker_on(1)
  var supervisor = new_supervisor()
  supervisor.ask(1, gathering(1, 1s))
  _ = supervisor.run_for(100ms)
  match each(0..3) {
    0 => Kernel.open_locks.answer_next(:malformed)
    1 => Kernel.mapped_files.answer_next(:malformed)
    else => Kernel.look_up.answer_next(:failed("denied"))
  }

  expect supervisor.run_for(90ms).is_empty() and is_running()
  expect supervisor.run_for(50ms).is_empty() and World.pids(:active) == [worker]
}

test "a round doesn't hold back a signal, even one that was forwarded before it could start" {
  _ = worker_on(1)
  var supervisor = new_supervisor()
  supervisor.ask(1, each(request(1), request(2), gathering(1, 1s)))
  _ = supervisor.run_for(20ms)

  supervisor.forward(:term)
  if supervisor.book.is_paused() {
    _ = supervisor.run_for(20ms)
    expect is_frozen() and supervisor.release(1)
  }

  supervisor.ask(2, gathering(1, 1s))
  expect supervisor.step().is_empty() and is_running()
}

// Pause 1 is on file 1.
fn paused_supervisor(hold: Duration) -> Supervisor {
  var supervisor = new_supervisor()
  supervisor.ask(1, request(1, hold: hold))
  expect supervisor.step() is [Answer { refusal: none, .. }]
  supervisor
}

test "extensions that share a check are each judged by their own files" {
  World.lock(leader_pid, 2)
  var supervisor = paused_supervisor(1s)
  answers = supervisor.extend([
    Extension { id: 1, hold: 1h, needs: [need(2)] },
    Extension { id: 7, hold: 1h, needs: [need(4)] },
    Extension { id: 1, hold: 2s, needs: [need(3)] },
  ])

  expect answers is [some(refused), none, some(granted)]
    and refused.waits.map(wait => wait.cause) == [lock_on(2)]
    and granted.refusal is none
  _ = supervisor.run_for(1999ms)
  expect World.signals() == [(leader_pid, :stop)]
  _ = supervisor.run_for(2ms)
  expect is_running()
}

test "extending a pause that has ended doesn't stop the job" {
  var supervisor = paused_supervisor(1s)
  _ = supervisor.run_for(2s)
  expect supervisor.extend([Extension { id: 1, hold: 1h }]) == [none]
  expect World.signals() == [(leader_pid, :stop), (leader_pid, :cont)]
}

test "an extension is refused if its check fails, and the pause stays as it was" {
  var supervisor = paused_supervisor(1s)
  grants = supervisor.book.grants
  Kernel.listed_locks.answer_next(:malformed)
  expect supervisor.extend([Extension { id: 1, hold: 1h }])
      is [some(Answer { refusal: some(_), waits: [wait], .. })]
    and wait.cause is :unconfirmed
  expect supervisor.book.grants == grants
}

test "a lock that the job's descriptor gains while it's frozen costs an extension, not the pause" {
  if each(false, true) { World.leave_remains() }
  var supervisor = paused_supervisor(1s)
  World.lock(leader_pid, 1)
  World.clear_remains()
  expect supervisor.extend([Extension { id: 1, hold: 1h }])
    is [some(Answer { refusal: some(_), .. })]
  _ = supervisor.run_for(900ms)
  expect is_frozen() and supervisor.release(1)
}

test "a pause that runs out during a check is only kept by a hold that was asked for in time" {
  var supervisor = paused_supervisor(1ms)
  World.set_state(leader_pid, :active)  // Stopping it again takes 1ms.
  (files, time) = (Extension { id: 1, needs: [need(2)] }, Extension { id: 1, hold: 1s })
  is_kept = each(false, true)
  answers = supervisor.extend([files, if is_kept { time } else { files }])
  expect answers.map(answer => answer is not none) == [is_kept, is_kept]
  expect supervisor.step().is_empty() and is_frozen() == is_kept
}

test "a lock that only the wrapper keeps is in the way, and starts no round" {
  World.lock_in_wrapper(100, 1)
  var supervisor = new_supervisor()
  supervisor.ask(1, gathering(1, 1s, wait: 100ms))
  expect supervisor.run_for(50ms).is_empty() and is_running()
  expect supervisor.run_for(60ms) is [Answer { refusal: some(:timed_out), waits: [wait], .. }]
    and wait.cause == lock_on(1)
}

test "a lock that the wrapper gains while the job is frozen only counts once the job has run" {
  var supervisor = paused_supervisor(1s)
  World.lock_in_wrapper(100, 1)
  expect supervisor.extend([Extension { id: 1, hold: 1h }]) is [some(Answer { refusal: none, .. })]
  supervisor.ask(2, request(2))
  expect supervisor.run_for(10ms) is [Answer { refusal: none, .. }]
    and supervisor.book.grants.size == 2

  World.set_state(leader_pid, :active)
  _ = supervisor.run_for(watch_interval)
  expect not supervisor.release(1) and supervisor.release(2)
}

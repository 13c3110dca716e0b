import io
import sim
import ./fake_kernel { FakeKernel, Step, Table, World, keeper_pid, leader_pid }
import ./samples { lock_on, need }

with World = Table.new(), Kernel = FakeKernel {}

fn new_job() -> Job { Job.new(keeper_pid) }

test "parents stop first and continue last" {
  child = World.fork(leader_pid)
  var job = new_job()
  expect job.freeze(1s).map(process => process.id.pid) == [leader_pid, child]
  job.thaw()
  expect World.signals()
    == [(leader_pid, :stop), (child, :stop), (child, :cont), (leader_pid, :cont)]
}

test "a process that was already stopped stays stopped" {
  child = World.fork(leader_pid)
  World.set_state(child, :stopped)
  var job = new_job()
  expect job.freeze(1s).size == 2
  job.thaw()
  expect World.pids(:stopped) == [child]
}

test "a parent that has echoed is still continued after its child" {
  child = World.fork(leader_pid)
  var job = new_job()
  _ = job.freeze(1s)
  job.thaw()

  World.set_state(leader_pid, :stopped)
  _ = job.freeze(1s)
  job.collect_echoes()
  job.thaw()
  expect World.signals().last_items(3) == [(child, :stop), (child, :cont), (leader_pid, :cont)]
}

test "a process that doesn't stop is named, and the rest can be thawed" {
  World.set_flaw(World.fork(leader_pid), :stuck_on_disk)
  var job = new_job()
  expect job.freeze(10ms) fails NotFrozen.wont_stop("job (pid 4)")
  job.thaw()
  expect World.pids(:stopped).is_empty()
}

test "a thread that a listing misses isn't taken for stopped" {
  World.set_flaw(leader_pid, :hides_thread)
  var job = new_job()
  expect job.freeze(1s).size == 1
  expect World.pids(:active).is_empty()
}

test "a process that can't be signaled fails the freeze" {
  World.set_flaw(World.fork(leader_pid), :other_user)
  var job = new_job()
  expect job.freeze(1s) fails io.Error { reason: :denied, .. }
}

test "a job whose keeper has gone isn't taken for an empty one" {
  World.set_state(keeper_pid, :exited)
  var job = new_job()
  expect job.freeze(1s) fails NotFrozen.ended
}

test "a job with no live process has ended, though its keeper is still there" {
  World.plan([each(Step.exit(0), Step.exit_and_be_reaped(0))])
  var job = new_job()
  expect job.inspect([[need(1)]], 1s) == :unconfirmed("it has ended")
}

fn expect_complete_freeze(steps: [Step]) {
  sim.set_max_delay(0ms)  // The steps delay the stops, and mustn't use up the freeze's patience.
  _ = World.fork(World.fork(leader_pid))
  World.plan(steps)
  var job = new_job()
  found = job.freeze(1s).map(process => process.id.pid)
  expect World.pids(:active).is_empty()
  expect World.pids(:stopped).all(pid => found.has(pid))
  job.thaw()
  expect World.pids(:stopped).is_empty()
}

test "an orphan that's made at any point of a freeze is stopped too" {
  delay = List.filled(each(0..30), Step.notice_signal(0))
  expect_complete_freeze(delay + [:fork(0), each(Step.exit(0), Step.exit_and_be_reaped(0))])
}

test "no process escapes, however the job forks and exits" (steps: List<Step>) {
  expect_complete_freeze(steps)
}

test "a grandchild's lock is found, even if no descriptor shows it" {
  grandchild = World.fork(World.fork(leader_pid))
  World.lock(grandchild, 1)
  if each(false, true) { World.hide_descriptors(grandchild) }
  var job = new_job()
  inspection = job.inspect([[need(1)]], 1s)
  expect inspection.obstacles([need(1)]).map(obstacle => obstacle.cause) == [lock_on(1)]
}

test "an inspection says why the job isn't frozen" {
  World.set_flaw(leader_pid, :stuck_on_disk)
  var job = new_job()
  expect job.inspect([[need(1)]], 10ms) == :unconfirmed("job (pid 3) hasn't stopped")
}

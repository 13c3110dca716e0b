import unix { SignalKind }
import ./drivers { check_once }
import ./fake_kernel { FakeKernel, Table, World, keeper_pid, leader_pid }
import ./kernel { Kernel }

with World = Table.new(), Kernel = FakeKernel {}

test "a split lets a holder and its descendants run, and counts only the living" {
  (holder, sibling) = (World.fork(leader_pid), World.fork(leader_pid))
  child = World.fork(holder)
  grandchild = World.fork(child)
  for parent in [holder, sibling] { World.set_state(World.fork(parent), :exited) }
  World.lock(holder, 1)
  var job = Job.new(keeper_pid)
  expect check_once(edit job, gathers: true) == :round(Census { stopped: 2, running: 3 })
  expect World.pids(:active) == [holder, child, grandchild]

  World.unlock(holder)
  expect check_once(edit job, gathers: true) is :no_round
  expect World.signals().last_items(5)
    == [grandchild, child, holder, sibling, leader_pid].map(pid => (pid, SignalKind.cont))
}

test "a holder that was already stopped stays stopped, but its child runs" {
  child = World.fork(leader_pid)
  World.lock(leader_pid, 1)
  World.set_state(leader_pid, :stopped)
  var job = Job.new(keeper_pid)
  expect check_once(edit job, gathers: true) == :round(Census { stopped: 1, running: 1 })
  expect World.pids(:active) == [child]
}

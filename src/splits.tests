import unix { SignalKind }
import ./fake_kernel { FakeKernel, Table, World, keeper_pid, leader_pid }
import ./kernel { Kernel }
import ./samples { need }

with World = Table.new(), Kernel = FakeKernel {}

// Leaves just the holders of file 1 running, with their descendants.
fn Job.gather(edit self) -> Census? {
  :frozen(snapshot) = @inspect([[need(1)]], 1s) else panic("the job freezes")
  split = try split_job(self, snapshot, [need(1)])
  @thaw(split.kept)
  split.census
}

test "a split lets a holder and its descendants run, and counts only the living" {
  (holder, sibling) = (World.fork(leader_pid), World.fork(leader_pid))
  child = World.fork(holder)
  grandchild = World.fork(child)
  for parent in [holder, sibling] { World.set_state(World.fork(parent), :exited) }
  World.lock(holder, 1)
  var job = Job.new(keeper_pid)
  expect job.gather() == Census { stopped: 2, running: 3 }
  expect World.pids(:active) == [holder, child, grandchild]

  World.unlock(holder)
  expect job.gather() is none
  job.thaw()
  expect World.signals().last_items(5)
    == [grandchild, child, holder, sibling, leader_pid].map(pid => (pid, SignalKind.cont))
}

test "a holder that was already stopped stays stopped, but its child runs" {
  child = World.fork(leader_pid)
  World.lock(leader_pid, 1)
  World.set_state(leader_pid, :stopped)
  var job = Job.new(keeper_pid)
  expect job.gather() == Census { stopped: 1, running: 1 }
  expect World.pids(:active) == [child]
}

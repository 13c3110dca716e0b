import ./fake_kernel { FakeKernel, Table, World, keeper_pid, leader_pid }
import ./job { Job }
import ./kernel { Kernel }
import ./samples { need }

with World = Table.new(), Kernel = FakeKernel {}

fn worker() -> Int { World.fork(leader_pid) }

fn holders_in(edit job: Job, needs: List<Need>) -> List<Int> {
  :frozen(snapshot) = job.inspect([needs], 1s) else panic("the job freezes")
  find(job.freeze(1s), snapshot, needs, job.suspects).keys().sorted()
}

fn holders_for(needs: List<Need>) -> List<Int> {
  var job = Job.new(keeper_pid)
  holders_in(edit job, needs)
}

test "only a lock that's in the way makes a holder" {
  (writer, reader) = (worker(), worker())
  World.lock(writer, 1)
  World.lock_as(reader, 2, :shared)
  World.lock(worker(), 3)
  expect holders_for([need(1, :shared), need(2, :shared)]) == [writer]
  expect holders_for([need(1), need(2, :shared), need(2)]) == [writer, reader]
  expect Kernel.listed_locks never called
}

test "a descriptor's sharers are holders, but not a taker that has closed it, nor a mapper" {
  heirs: List<Int> = [worker(), worker()]
  World.lock(leader_pid, 1)
  for heir in heirs { World.share_locks(leader_pid, heir) }
  World.unlock(leader_pid)
  if each(false, true) { World.map_file(worker(), 1) }
  if each(false, true) { World.hide_name(leader_pid) }
  expect holders_for([need(1)]) == heirs
}

test "each mapper holds a lock that no descriptor shows, whatever else is in the way" {
  (taker, mapper, other) = (worker(), worker(), worker())
  World.lock_as(taker, 1, :shared)
  World.hide_descriptors(taker)
  if each(false, true) { World.hide_name(taker) }
  for pid in [taker, mapper] { World.map_file(pid, 1) }
  World.map_file(worker(), 2)
  expect holders_for([need(1), need(2)]) == [taker, mapper]
  expect holders_for([need(1, :shared)]).is_empty()

  World.lock_as(other, each(1, 2), :shared)
  expect holders_for([need(1), need(2)]) == [taker, mapper, other]
}

test "a lock that appeared while the job was frozen makes no holder" {
  World.map_file(leader_pid, 1)
  var job = Job.new(keeper_pid)
  expect holders_in(edit job, [need(1)]).is_empty()
  World.lock_outside(100, 1, :exclusive)
  expect holders_in(edit job, [need(1)]).is_empty()
  job.thaw()
  expect holders_in(edit job, [need(1)]) == [leader_pid]
}

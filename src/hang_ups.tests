// Checks, gathers and thaws drawn jobs with sessions and groups of their own. After each signal,
// the fake kernel works out whether any exit could now get a process hung up on.
import random { Rng }
import sim
import ./drivers { check_once }
import ./fake_kernel { FakeKernel, Place, Step, Table, World, keeper_pid, leader_pid }
import ./job { Job }
import ./kernel { Kernel }

with World = Table.new(), Kernel = FakeKernel {}

// Generated lists of steps seldom make a tree that's deep enough to have orphans in it.
fn draw_steps(edit rng: Rng, count: Size) -> List<Step> {
  List.filled_by(count, _ => {
    choice = u8(rng.below(256))
    match rng.below(10) {
      0..=2 => Step.fork(choice)
      3..=5 => Step.start(choice, Place.all[rng.below(Place.all.size)])
      6 => Step.exit(choice)
      7 => Step.exit_and_be_reaped(choice)
      else => Step.notice_signal(choice)
    }
  })
}

// The job forks and exits before the check and during it, and others may then hold file 1.
fn Job.check(edit self, edit rng: Rng, gathers: Bool) {
  for step in draw_steps(edit rng, 12) { World.perform(step) }
  for pid in World.pids(:active) {
    if rng.below(6) == 0 { World.lock(pid, 1) } else { World.unlock(pid) }
  }

  World.plan(List.filled(rng.below(30), Step.idle) + draw_steps(edit rng, rng.below(20)))
  _ = check_once(edit self, gathers)
}

fn expect_no_hang_up(seed: u64, gathers: [Bool]) {
  sim.set_max_delay(0ms)  // The steps delay the stops, and mustn't use up the freeze's patience.
  _ = World.move_to(leader_pid, each(Place.own_session, Place.own_group))
  var job = Job.new(keeper_pid), rng = random.new(seed)
  for is_round in gathers { job.check(edit rng, is_round) }
  job.thaw()
  expect World.hang_ups() == []
  expect World.pids(:stopped).is_empty()
}

test "no check, round or thaw can get a process hung up on" (seed: u64, gathers: [Bool; 3]) {
  expect_no_hang_up(seed, gathers)
}

test "nor can these, in which a group is started and orphaned while the tree is being read" {
  expect_no_hang_up(39412181749269248, [true, true, false])
}

fn start(parent: Int, place: Place) -> Int { World.move_to(World.fork(parent), place) }

// Returns a process of the step's group whose parent has exited.
fn leave_orphan(step: Int) -> Int {
  subshell = World.fork(step)
  orphan = World.fork(subshell)
  World.perform(:exit(u8(World.pids(:active).find(subshell) else panic("it's running"))))
  orphan
}

// Returns the processes that a round for file 1 lets run.
fn gather() -> List<Int> {
  var job = Job.new(keeper_pid)
  expect check_once(edit job, gathers: true) is :round(_)
  expect World.hang_ups() == []
  World.pids(:active)
}

test "a step isn't missed when its ancestor exits at any point of a freeze" {
  subshell = World.fork(World.move_to(leader_pid, :own_session))
  _ = leave_orphan(start(World.fork(subshell), :own_group))
  World.plan(List.filled(each(0..30), Step.idle) + [each(Step.exit(1), Step.exit_and_be_reaped(1))])
  var job = Job.new(keeper_pid)
  _ = job.freeze(1s)
  expect World.hang_ups() == []
}

test "a round lets a holder's group run only if the holder's exit could orphan it" {
  is_own_session = each(false, true)
  if is_own_session { _ = World.move_to(leader_pid, :own_session) }
  other = start(leader_pid, :own_group)
  step = start(leader_pid, :own_group)
  (worker, orphan) = (World.fork(step), leave_orphan(step))
  daemon = start(orphan, :own_session)
  _ = leave_orphan(other)
  match each(0..3) {
    0 => {
      World.lock(step, 1)
      expect gather()
        == if is_own_session { [step, worker, orphan, daemon] } else { [step, worker] }
    }
    1 => {
      World.lock(worker, 1)
      expect gather() == [worker]
    }
    else => {
      _ = start(leader_pid, :pipeline)
      World.lock(step, 1)
      expect gather() == [step, worker]
    }
  }
}

test "a step that has left a child in its shell's group is stopped before both" {
  step = World.fork(World.move_to(leader_pid, :own_session))
  child = World.fork(step)
  _ = World.move_to(step, :own_group)
  var job = Job.new(keeper_pid)
  _ = job.freeze(1s)
  expect World.signals() == [(step, :stop), (child, :stop), (leader_pid, :stop)]

  // No order is safe. This one only risks the step's group, and only if the shell exits.
  expect World.hang_ups() == [step]
}

test "a step that starts during a freeze isn't missed, though the orphan that it leaves is seen" {
  _ = World.move_to(leader_pid, :own_session)
  steps: List<Step> = [:start(0, :own_group), :fork(1), :fork(2), :exit_and_be_reaped(2)]
  for _ in 0..each(0, 4) { World.leave_remains() }  // These make the tree slower to read.
  World.plan(List.filled(each(0..30), Step.idle) + steps)
  var job = Job.new(keeper_pid)
  _ = job.freeze(1s)
  expect World.hang_ups() == []
}

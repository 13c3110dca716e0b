// Checks, gathers and thaws drawn jobs with sessions and groups of their own. After each signal,
// the fake kernel works out whether any exit could now get a process hung up on.
import random { Rng }
import sim
import ./fake_kernel { FakeKernel, Place, Step, Table, World, keeper_pid, leader_pid }
import ./job { Job }
import ./kernel { Kernel }
import ./samples { need }

with World = Table.new(), Kernel = FakeKernel {}

// Generated lists of steps seldom make a tree that's deep enough to have orphans in it.
fn draw_steps(edit rng: Rng, count: Size) -> List<Step> {
  List.filled_by(count, _ => {
    choice = u8(rng.below(256))
    match rng.below(10) {
      0..=2 => Step.fork(choice)
      3..=5 => Step.start(choice, Place.all[rng.below(Place.all.size)])
      6 => Step.exit(choice)
      7 => Step.exit_and_be_reaped(choice)
      else => Step.notice_signal(choice)
    }
  })
}

// The job forks and exits before the check and during it, and others may then hold file 1.
fn Job.check(edit self, edit rng: Rng, gathers: Bool) {
  for step in draw_steps(edit rng, 12) { World.perform(step) }
  for pid in World.pids(:active) {
    if rng.below(6) == 0 { World.lock(pid, 1) } else { World.unlock(pid) }
  }

  World.plan(List.filled(rng.below(30), Step.idle) + draw_steps(edit rng, rng.below(20)))
  inspection = @inspect([[need(1)]], 1s)
  expect World.pids(:active).is_empty()

  :frozen(snapshot) = inspection else return @thaw()
  split = if gathers { @split(snapshot, [need(1)]) } else { none }
  @thaw(split?.kept else Set())
}

test "no check, round or thaw can get a process hung up on" (seed: u64, gathers: [Bool; 3]) {
  sim.set_max_delay(0ms)  // The steps delay the stops, and mustn't use up the freeze's patience.
  _ = World.move_to(leader_pid, each(Place.own_session, Place.own_group))
  var job = Job.new(keeper_pid), rng = random.new(seed)
  for is_round in gathers { job.check(edit rng, is_round) }
  job.thaw()
  expect World.hang_ups() == []
  expect World.pids(:stopped).is_empty()
}

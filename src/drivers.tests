// Drives the fake kernel's job as the wrapper would, for several modules' tests.
import sim
import tasks
import ./fake_kernel { World, keeper_pid }
import ./job { Job }
import ./requests { Answer, Book }
import ./samples { need }
import ./splits { Census }
import ./supervisor { Supervisor }

pub fn new_supervisor(slice: Duration = 5ms, room: Size = 10) -> Supervisor {
  sim.set_max_delay(0ms)  // Its tests look at the job just before and after each deadline.
  Supervisor.new(Job.new(keeper_pid), slice, room)
}

// Steps only when the supervisor asks to, as the wrapper's loop does between calls.
pub fn run_until(
  edit supervisor: Supervisor,
  end: MonotonicTime,
  after_step: fn(Book),
) -> List<Answer> {
  var answers = List<Answer>()
  while supervisor.idle_time() <= end - Clock.monotonic() {
    _ = tasks.sleep(supervisor.idle_time())
    answers.append(supervisor.step())
    after_step(supervisor.book)
  }

  _ = tasks.sleep(end - Clock.monotonic())
  answers
}

pub type Checked = unconfirmed | no_round | round(Census)

// Inspects the job for file 1, and lets it go. If it gathers and finds a holder, that's just the
// part that a round lets run.
pub fn check_once(edit job: Job, gathers: Bool) -> Checked {
  inspection = job.inspect([[need(1)]], 1s)
  expect World.pids(:active).is_empty()

  :frozen(snapshot) = inspection else {
    job.thaw()
    return :unconfirmed
  }

  split = if gathers { splits.split_job(job, snapshot, [need(1)]) } else { none }
  job.thaw(split?.kept else Set())
  :round(split?.census else return :no_round)
}

// Decides when the job is checked, kept frozen and let go.
import unix { SignalKind }
import ./job { Job }
import ./kernel { Kernel }
import ./requests { Answer, Book, Id, Request }

// How often a paused job is looked at again, and a thaw that failed is retried.
const watch_interval = 100ms

// How long a check waits for a process to stop. No request is handled meanwhile. A process needs
// the CPU to stop, which on a busy machine can take some hundreds of milliseconds.
const patience = 1s

// `slice` is about how long the job runs between checks while requests wait.
pub type Supervisor {
  pub readonly book: Book,
  job: Job,
  slice: Duration,
  next_check: MonotonicTime,

  // Whether the last step ended with a grant in force.
  was_paused: Bool = false,
}

pub fn Supervisor.new(take job: Job, slice: Duration) -> Supervisor {
  Supervisor { book: Book.new(), job, slice, next_check: Clock.monotonic() }
}

pub fn Supervisor.ask(edit self, id: Id, request: Request) {
  @next_check = Clock.monotonic()
  @book.add(id, request, @next_check)
}

pub fn Supervisor.withdraw(edit self, id: Id) { @book.withdraw(id, Clock.monotonic()) }

pub fn Supervisor.release(edit self, id: Id) -> Bool { @book.release(id, Clock.monotonic()) }

// A signal doesn't cut a pause short. The job gets it when `step` next lets it run.
pub fn Supervisor.forward(edit self, kind: SignalKind) {
  claim Kernel.signal(kind: :cont) never called or kind is :cont

  @job.deliver(kind, patience) catch e { return Log.line("lockpause: can't signal the job: {e}") }

  if @book.is_paused() {
    Log.line("lockpause: the job will get the signal when its pauses end")
  }
}

// Call this once the job has ended. It returns the last answers to send.
pub fn Supervisor.close(edit self) -> List<Answer> {
  @job.thaw()  // If the keeper was killed, some processes may have outlived it.
  @book.close(Clock.monotonic())
}

// How long `step` has nothing to do, unless a request comes or goes.
pub fn Supervisor.idle_time(self) -> Duration {
  longest: Duration = if @job.is_thawed() { forever } else { watch_interval }
  deadline = @book.next_deadline() else return longest
  min(max(min(deadline, @next_check) - Clock.monotonic(), 0s), longest)
}

// Does whatever is due, and returns the answers to send.
pub fn Supervisor.step(edit self) -> List<Answer> {
  claim if @book.is_paused() { Kernel.signal(kind: :cont) never called }
  claim @book.is_paused() or @job.is_thawed() or Kernel.signal(kind: :cont) failed _

  started = Clock.monotonic()
  for id in @book.expire(started) { Log.line("lockpause: pause {id} expired") }

  is_check_due = started >= @next_check
  var answers: List<Answer> = if is_check_due { @check() } else { [] }
  now = Clock.monotonic()
  answers.append(@book.refuse_overdue(now))

  if @book.is_paused() {
    if is_check_due { @next_check = now + watch_interval }
  } else {
    @job.thaw()

    // A job that's slow to check still gets about half of the time, to reach its unlock.
    if is_check_due or @was_paused {
      @next_check = Clock.monotonic() + jittered(max(@slice, now - started))
    }
  }

  @was_paused = @book.is_paused()
  answers
}

fn Supervisor.check(edit self) -> List<Answer> {
  // A grant never rests on an earlier check.
  claim before Book.grant_safe(_, used, _) {
    last Job.inspect returned found and identical(found, used)
  }

  if @book.waiters.is_empty() and (not @book.is_paused() or @job.is_undisturbed()) { return [] }

  wanted =
    @book.waiters.map(waiter => waiter.request.needs) + @book.grants.map(grant => grant.needs)
  inspection = @job.inspect(wanted, patience)
  for id in @book.revoke_blocked(inspection) {
    Log.line("lockpause: pause {id} is revoked, since the job now locks a file that it needs")
  }

  @book.grant_safe(inspection, Clock.monotonic())
}

// A fixed slice could fall in step with the job's own rhythm, and always find the lock held.
fn jittered(slice: Duration) -> Duration { slice / 100 * (50 + Random.below(101)) }

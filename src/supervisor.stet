// Decides when the job is checked, kept frozen and let go.
import unix { SignalKind }
import ./evidence { has_forgotten_none, has_listed_stops, is_complete }
import ./job { Job }
import ./kernel { Kernel }
import ./locks { Inspection, Need }
import ./requests { Answer, Book, Extension, Grant, Id, Request }
import ./rounds { Round, Rounds, frees_holders, is_fair_start }
import ./schedule { Schedule }
import ./suspects { Suspects }

// How long a check waits for a process to stop. No request is handled meanwhile. A process needs
// the CPU to stop, which on a busy machine can take some hundreds of milliseconds.
const patience = 1s

pub type Supervisor {
  pub readonly book: Book,
  pub readonly rounds: Rounds,
  job: Job,
  schedule: Schedule,
}

pub fn Supervisor.new(take job: Job, slice: Duration, room: Size) -> Supervisor {
  schedule = Schedule.new(slice, Clock.monotonic())
  Supervisor { book: Book.new(room), rounds: Rounds.new(), job, schedule }
}

pub fn Supervisor.ask(edit self, id: Id, request: Request) {
  claim @book.grants == old @book.grants
  claim (old @book.waiters).is_prefix_of(@book.waiters)
  claim @book.waiters.last() is some(added)
    and added.id == id
    and added.request == request
    and Clock.monotonic returned added.arrived
  claim has_passed(@schedule.next_check) or @schedule.next_check == @schedule.earliest_check
  claim identical(@rounds, old @rounds)

  now = Clock.monotonic()
  @schedule.note_request(now)
  @book.add(id, request, now)
}

pub fn Supervisor.withdraw(edit self, id: Id) {
  claim @book.grants == old @book.grants
  claim every waiter in old @book.waiters {
    waiter.id == id or requests.is_waiting(waiter, @book.waiters)
  }

  claim if (old @book.waiters).any(waiter => waiter.id == id) {
    @book.waiters.size == (old @book.waiters).size - 1
  }

  claim @rounds.is_at_most_abandoned(old @rounds)

  @book.withdraw(id, Clock.monotonic())
  @rounds.note_withdrawal(@book)
}

pub fn Supervisor.release(edit self, id: Id) -> Bool {
  claim every grant in old @book.grants { grant.id == id or @book.grants.has(grant) }
  claim every grant in @book.grants { grant.id != id or has_passed(grant.expires) }
  claim identical(@book.waiters, old @book.waiters)
  claim identical(@rounds, old @rounds)

  @book.release(id, Clock.monotonic())
}

// Answers each extension in turn, after one check of the paused job. An answer is none if that
// pause isn't held.
pub fn Supervisor.extend(edit self, extensions: [Extension]) -> List<Answer?> {
  // Rules 1 and 2, for the files that are added and those that the pause had.
  claim result.size == extensions.size
  claim every index, extension in extensions {
    if result[index] is some(answer) and answer.refusal is none {
      is_confirmed_safe(extension.needs, @job.keeper, old @job.suspects)
        and any grant in old @book.grants {
          grant.id == extension.id and is_found_safe(grant.needs)
        }
    }
  }

  // Rule 11: a pause is only lost if the job has changed, and locks a file that it already had.
  claim every earlier in old @book.grants {
    (any grant in @book.grants { grant.carries_on(earlier) })
      or (@job.footprint() != (old @job).footprint() and is_found_blocked(earlier.needs))
  }

  // Rule 12: there's no new pause, and one whose time was up is left so.
  claim every grant in @book.grants {
    any earlier in old @book.grants {
      grant == earlier or (grant.id == earlier.id and is_still_before(earlier.expires))
    }
  }

  claim identical(@book.waiters, old @book.waiters) and identical(@rounds, old @rounds)
  claim Kernel.signal(kind: :cont) never called
  claim has_listed_stops(@job.to_continue)
  claim has_forgotten_none(old @job.to_continue, @job.to_continue)

  started = Clock.monotonic()
  timely = extensions.filter(extension => @book.is_held(extension.id, started))
  if timely.is_empty() { return List.filled(extensions.size, none) }

  wanted = timely.map(extension => extension.needs) + @book.grants.map(grant => grant.needs)
  last_seen = @job.footprint()
  inspection = @job.inspect(wanted, patience)
  prove every extension in timely { wanted.has(extension.needs) }
  prove every extension in extensions {
    if @book.is_held(extension.id, started) and locks.is_safe(inspection, extension.needs) {
      is_confirmed_safe(extension.needs, @job.keeper, old @job.suspects)
    }
  }

  // A job that hasn't run can seem to have gained a lock, as when a planner locks a descriptor that
  // the job inherited. Asking for an extension mustn't cost that planner its pause.
  if @job.footprint() != last_seen { revoke_blocked(edit @book, inspection) }

  spec kept = @book.grants
  prove every grant in kept { (old @book.grants).has(grant) }
  prove every grant in old @book.grants {
    kept.has(grant) or (@job.footprint() != last_seen and is_found_blocked(grant.needs))
  }

  answers = @book.extend_all(extensions, inspection, started, Clock.monotonic())
  prove every earlier in kept {
    any grant in @book.grants { grant.carries_on(earlier) }
  }

  prove every grant in @book.grants {
    any earlier in kept {
      grant == earlier or (grant.id == earlier.id and started < earlier.expires)
    }
  }

  answers
}

// A signal doesn't cut a pause short. The job gets it when `step` next lets it run.
pub fn Supervisor.forward(edit self, kind: SignalKind) {
  claim Kernel.signal(kind: :cont) never called or kind is :cont
  claim has_listed_stops(@job.to_continue)
  claim has_forgotten_none(old @job.to_continue, @job.to_continue)
  claim identical(@book, old @book) and identical(@job.suspects, old @job.suspects)
  claim @rounds.is_signaled(old @rounds)

  @rounds.note_signal()
  @job.deliver(kind, patience) catch e { return Log.line("lockpause: can't signal the job: {e}") }

  if @book.is_paused() {
    Log.line("lockpause: the job will get the signal when its pauses end")
  }
}

// Call this once the job has ended. It returns the last answers to send.
pub fn Supervisor.close(edit self) -> List<Answer> {
  claim every id in old @job.to_continue { Kernel.signal(id, :cont) called }
  claim result.map(answer => answer.id) == (old @book.waiters).map(waiter => waiter.id)

  @job.thaw()  // If the keeper was killed, some processes may have outlived it.
  @book.close(Clock.monotonic())
}

// A sleep that starts at the time just read is over by the deadline, or at once if that has passed.
spec fn ends_by(sleep: Duration, deadline: MonotonicTime) -> Bool {
  last Clock.monotonic returned now and sleep <= max(deadline - now, 0s)
}

// How long `step` has nothing to do, unless a request comes or goes.
pub fn Supervisor.idle_time(self) -> Duration {
  claim every grant in @book.grants { ends_by(result, grant.expires) }
  claim every waiter in @book.waiters {
    not waiter.is_checked or ends_by(result, waiter.arrived + waiter.request.wait)
  }

  claim if not @book.waiters.is_empty() or not @book.grants.is_empty() {
    ends_by(result, @schedule.next_check)
  }

  claim @job.to_continue.is_empty() or result <= 100ms
  claim if @rounds.current is some(round) { ends_by(result, round.deadline) }
  claim if @book.grants.is_empty() and @job.echoes.look_due() is some(due) { ends_by(result, due) }

  now = Clock.monotonic()
  soonest = @deadlines(now).filter_map(deadline => deadline).min() else return forever
  max(soonest - now, 0s)
}

// Each time at which `step` has something to do.
fn Supervisor.deadlines(self, now: MonotonicTime) -> List<MonotonicTime?> {
  [
    @book.next_deadline(),
    if @book.is_empty() { none } else { @schedule.next_check },
    @rounds.end_due(),
    @job.retry_due(now),
    if @book.is_paused() { none } else { @job.echoes.look_due() },
  ]
}

// The latest check found the whole job still, read all its locks, and none of them is in the way.
spec fn is_confirmed_safe(needs: [Need], keeper: Int, earlier: Suspects) -> Bool {
  last Job.inspect returned found
    and locks.is_safe(found, needs)
    and found is :frozen(snapshot)
    and is_complete(snapshot, keeper, earlier)
}

// The latest check found the job frozen with a lock that blocks one of these needs.
spec fn is_found_blocked(needs: [Need]) -> Bool {
  last Job.inspect returned found and locks.is_blocked(found, needs)
}

// There's a grant for the files that were asked for, and its hold counts from a time just read.
spec fn is_granted(id: Id, request: Request, grants: [Grant]) -> Bool {
  any Clock.monotonic returned now {
    any grant in grants {
      grant.id == id and grant.needs == request.needs and grant.expires == now + request.hold
    }
  }
}

spec fn has_passed(time: MonotonicTime) -> Bool {
  any Clock.monotonic returned now { now >= time }
}

spec fn is_still_before(time: MonotonicTime) -> Bool {
  any Clock.monotonic returned now { now < time }
}

spec fn was_over(earlier: Rounds) -> Bool {
  earlier.current is some(round) and (earlier.is_cut_short() or has_passed(round.deadline))
}

// The rest counts from a time just read, and is as long as the round had lasted by then.
spec fn has_earned_rest(round: Round, rest_ends: MonotonicTime) -> Bool {
  any Clock.monotonic returned now { rest_ends == now + (now - round.started) }
}

spec fn is_found_safe(needs: [Need]) -> Bool {
  last Job.inspect returned found and locks.is_safe(found, needs)
}

spec fn has_grant(answers: [Answer], id: Id) -> Bool {
  any answer in answers { answer.id == id and answer.refusal is none }
}

// Does whatever is due, and returns the answers to send.
pub fn Supervisor.step(edit self) -> List<Answer> {
  // Rules 1 and 2: whoever is told of a grant has one, and it's safe.
  claim every answer in result {
    answer.refusal is not none or any waiter in old @book.waiters {
      waiter.id == answer.id
        and is_confirmed_safe(waiter.request.needs, @job.keeper, old @job.suspects)
        and is_granted(waiter.id, waiter.request, @book.grants)
    }
  }

  // Rule 3: a grant ends only if its time is up or the job blocks it, and till then nothing runs.
  claim every grant in old @book.grants {
    @book.grants.has(grant) or has_passed(grant.expires) or is_found_blocked(grant.needs)
  }

  claim @book.grants.is_empty() or Kernel.signal(kind: :cont) never called

  // Rule 4: each grant that's left has time to run, or is being announced. No stopped process is
  // forgotten, and if no grant is left, each is sent a continue unless a round keeps it.
  claim every grant in @book.grants {
    is_still_before(grant.expires) or has_grant(result, grant.id)
  }

  claim after Kernel.signal(id, kind) returned _ {
    kind is not :stop or @job.to_continue.has(id) or Kernel.signal(id, :cont) returned _
  }

  claim has_forgotten_none(old @job.to_continue, @job.to_continue)
  claim if @book.grants.is_empty() {
    every id in @job.to_continue { @rounds.keeps(id) or Kernel.signal(id, :cont) failed _ }
  }

  // Rule 5: a request is granted by the first check that it passes, and is otherwise refused when
  // its wait is over, or sooner only if the room is full. None is dropped. A check that's due is
  // only put off to end a round.
  claim (old @book.waiters).is_empty()
    or Job.inspect called
    or is_still_before(old @schedule.next_check)
    or (was_over(old @rounds) and @rounds.current is none)
  claim every waiter in old @book.waiters {
    if is_found_safe(waiter.request.needs) { has_grant(result, waiter.id) }
  }

  claim every waiter in old @book.waiters {
    requests.is_waiting(waiter, @book.waiters) or any answer in result { answer.id == waiter.id }
  }

  claim every waiter in @book.waiters {
    not waiter.is_checked or is_still_before(waiter.arrived + waiter.request.wait)
  }

  claim every answer in result {
    answer.refusal is none or any waiter in old @book.waiters {
      waiter.id == answer.id
        and if answer.refusal == :too_many_waiting {
          @book.waiters.size >= @book.room and is_still_before(waiter.arrived + waiter.request.wait)
        } else {
          has_passed(waiter.arrived + waiter.request.wait)
        }
    }
  }

  // Rule 8: whoever waits after a check has a place in the room, and nobody is pushed out of it.
  claim every place, waiter in @book.waiters { place < @book.room or not waiter.is_checked }
  claim Job.inspect never called or @book.waiters.size <= @book.room
  claim every place, waiter in old @book.waiters {
    if place < @book.room {
      requests.is_waiting(waiter, @book.waiters)
        or has_grant(result, waiter.id)
        or has_passed(waiter.arrived + waiter.request.wait)
    }
  }

  // Rule 9: a round only outlasts a step if no pause is held, and somebody still wants it.
  claim if @rounds.current is not none {
    @book.grants.is_empty() and any waiter in @book.waiters { waiter.request.gather is not none }
  }

  // Its limit is never moved or passed, and unless it ends in a grant, its rest is as long as it
  // was.
  claim if (old @rounds).current is some(earlier) {
    match @rounds.current {
      some(round) => round.carries_on(earlier)
        and is_still_before(round.deadline)
        and not (old @rounds).is_cut_short()
      none => not @book.grants.is_empty() or has_earned_rest(earlier, @rounds.rest_ends)
    }
  }

  // Nothing shortens a rest. The next round starts after it, within each waiting request's limit.
  claim (old @rounds).current is not none or @rounds.rest_ends == (old @rounds).rest_ends
  claim if (old @rounds).current is none and @rounds.current is some(round) {
    not (old @rounds).is_cut_short()
      and has_passed(@rounds.rest_ends)
      and is_fair_start(round, @book.waiters)
  }

  // Rule 10, for the locks that descriptors show.
  claim if @rounds.current is some(round) and last Job.inspect returned found {
    frees_holders(round.split, found, @book.waiters)
  }

  started = Clock.monotonic()
  for id in @book.expire(started) { Log.line("lockpause: pause {id} expired") }

  // A check would keep the job stopped for longer, so the end of a round comes first.
  is_check_due = started >= @schedule.next_check and not @rounds.is_over(started)
  check = if is_check_due { @check() } else { Check {} }
  var answers = take check.answers
  now = Clock.monotonic()
  answers.append(@book.refuse(now))

  if @book.is_paused() {
    @rounds.note_pause()
    @schedule.note_pause(is_check_due, now)
  } else {
    round = @rounds.next(@job, @book, check.inspection, started, now)
    check_time = Clock.monotonic() - started
    let_go(edit @job, edit @rounds, round)
    @schedule.note_thaw(is_check_due, check_time, Clock.monotonic())
  }

  answers
}

// There's no inspection if the job wasn't looked at.
data Check { inspection: Inspection? = none, answers: List<Answer> = [] }

fn Supervisor.check(edit self) -> Check {
  // A grant never rests on an earlier check, and the time that the check took isn't part of its
  // hold.
  claim before Book.grant_safe(_, used, _) {
    last Job.inspect returned found and identical(found, used)
  }

  claim before Book.grant_safe(_, _, now) {
    after Job.inspect returned _ { Clock.monotonic returned now }
  }

  claim every answer in result.answers {
    any waiter in old @book.waiters {
      waiter.id == answer.id
        and is_confirmed_safe(waiter.request.needs, @job.keeper, old @job.suspects)
        and is_granted(waiter.id, waiter.request, @book.grants)
    }
  }

  claim every grant in old @book.grants { @book.grants.has(grant) or is_found_blocked(grant.needs) }
  claim Kernel.signal(kind: :cont) never called
  claim has_listed_stops(@job.to_continue)
  claim has_forgotten_none(old @job.to_continue, @job.to_continue)
  claim every grant in @book.grants {
    (old @book.grants).has(grant) or has_grant(result.answers, grant.id)
  }

  claim every answer in result.answers { answer.refusal is none }
  claim every waiter in old @book.waiters {
    if is_found_safe(waiter.request.needs) { has_grant(result.answers, waiter.id) }
  }

  claim every place, waiter in old @book.waiters {
    has_grant(result.answers, waiter.id)
      or (requests.is_waiting(waiter, @book.waiters)
        and (place >= @book.room or requests.has_place(waiter, @book.waiters, @book.room)))
  }

  claim every waiter in @book.waiters {
    waiter.is_checked and requests.is_waiting(waiter, old @book.waiters)
  }

  claim (old @book.waiters).is_empty() or Job.inspect called
  claim @book.room == old @book.room
  claim identical(@rounds, old @rounds)
  claim match result.inspection {
    some(given) => last Job.inspect returned found and identical(found, given)
    none => Job.inspect never called
  }

  if @book.waiters.is_empty() and (not @book.is_paused() or @job.is_undisturbed()) {
    return Check {}
  }

  wanted =
    @book.waiters.map(waiter => waiter.request.needs) + @book.grants.map(grant => grant.needs)
  inspection = @job.inspect(wanted, patience)
  revoke_blocked(edit @book, inspection)
  answers = @book.grant_safe(inspection, Clock.monotonic())
  Check { inspection, answers }
}

fn revoke_blocked(edit book: Book, inspection: Inspection) {
  for id in book.revoke_blocked(inspection) {
    Log.line("lockpause: pause {id} is revoked, since the job now locks a file that it needs")
  }
}

// Continues each process that the round doesn't keep stopped, or the whole job if there's none.
fn let_go(edit frozen: Job, edit rounds: Rounds, take next: Round?) {
  claim frozen.keeper == (old frozen).keeper
  claim Kernel.signal(kind: :stop) never called
  claim has_forgotten_none((old frozen).to_continue, frozen.to_continue)
  claim every id in frozen.to_continue { rounds.keeps(id) or Kernel.signal(id, :cont) failed _ }
  claim identical(rounds.current, old next)
  claim if (old rounds).current is some(earlier) and rounds.current is none {
    has_earned_rest(earlier, rounds.rest_ends)
  } else {
    rounds.rest_ends == (old rounds).rest_ends
  }

  frozen.collect_echoes()
  match take next {
    some(round) => {
      frozen.thaw(round.split.kept)
      rounds.note_partial_thaw(round)
    }
    none => {
      frozen.thaw()
      rounds.note_full_thaw(Clock.monotonic())
    }
  }
}

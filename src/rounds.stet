// When part of the job may be kept stopped with no pause held, and when it's owed a rest.
//
// A grant ends a round with no rest. `Rounds.next` has every other way for one to end.
import ./job { Job }
import ./kernel { ProcessId }
import ./locks { Inspection }
import ./requests { Book, Waiter }
import ./splits { Split }

pub data Round {
  started: MonotonicTime,
  deadline: MonotonicTime,
  split: Split,

  // Its last gathering request has withdrawn. One that comes before the next step doesn't undo
  // that.
  is_abandoned: Bool = false,
}

pub type Rounds {
  // A round that's over stays here until the job has been let go.
  pub readonly current: Round? = none,
  pub readonly rest_ends: MonotonicTime = MonotonicTime.distant_past(),

  // A signal has been forwarded, and the whole job has yet to be let go to act on it.
  pub readonly has_pending_signal: Bool = false,
}

pub fn Rounds.new() -> Rounds { Rounds {} }

// When the current round is over, which is at once if a signal or a withdrawal has cut it short.
pub fn Rounds.end_due(self) -> MonotonicTime? {
  round = try @current
  if @has_pending_signal or round.is_abandoned {
    MonotonicTime.distant_past()
  } else {
    round.deadline
  }
}

// Whether a round has ended, and the job has yet to be let go.
pub fn Rounds.is_over(self, now: MonotonicTime) -> Bool { @end_due() is some(due) and now >= due }

pub fn Rounds.under_way(self, now: MonotonicTime) -> Round? {
  if @is_over(now) { none } else { @current }
}

// The round that follows a step from `started` to `now` that leaves no pause held, or none if the
// whole job has to be let go. There's no inspection if the step didn't look at the job.
pub fn Rounds.next(
  self,
  frozen: Job,
  book: Book,
  inspection: Inspection?,
  started: MonotonicTime,
  now: MonotonicTime,
) -> Round? {
  claim result is none or any waiter in book.waiters { waiter.request.gather is not none }
  claim if result is some(round) {
    not @is_cut_short() and not round.is_abandoned and match @current {
      some(earlier) => round.carries_on(earlier) and max(started, now) < round.deadline
      none => started >= @rest_ends and is_fair_start(round, book.waiters)
    }
  }

  claim if result is some(round) and inspection is some(found) {
    frees_holders(round.split, found, book.waiters)
  }

  // The proofs don't assume that the clock only goes forward.
  if @is_over(max(started, now)) { return none }
  limit = book.gather_limit() else return none  // Nobody is gathering.
  found = inspection else return @current
  if @has_pending_signal or started < @rest_ends { return none }

  // It takes a check that succeeds, and confirms that some process is a holder.
  :frozen(snapshot) = found else return none
  needs = book.waiters.flat_map(waiter => waiter.request.needs)
  split = try (splits.split_job(frozen, snapshot, needs) catch _ { none })

  if @current is some(round) {
    return Round { started: round.started, deadline: round.deadline, split }
  }

  start = Clock.monotonic()
  Round { started: start, deadline: start + limit, split }
}

pub fn Rounds.note_signal(edit self) { @has_pending_signal = true }

// A request has just been withdrawn from the book.
pub fn Rounds.note_withdrawal(edit self, book: Book) {
  if edit @current is some(round) and book.gather_limit() is none { round.is_abandoned = true }
}

// A pause leaves a rest that's under way as it is.
pub fn Rounds.note_pause(edit self) { @current = none }

// All but what this round keeps has just been let go.
pub fn Rounds.note_partial_thaw(edit self, take round: Round) { @current = round }

// The whole job has just been let go.
pub fn Rounds.note_full_thaw(edit self, now: MonotonicTime) {
  if @current.take() is some(round) { @rest_ends = now + (now - round.started) }
  @has_pending_signal = false
}

pub spec fn Round.carries_on(self, earlier: Round) -> Bool {
  @started == earlier.started and @deadline == earlier.deadline
}

pub spec fn Rounds.keeps(self, id: ProcessId) -> Bool {
  @current is some(round) and round.split.kept.has(id)
}

// The whole job has to be let go before any more gathering, whatever the time.
pub spec fn Rounds.is_cut_short(self) -> Bool {
  @has_pending_signal or (@current is some(round) and round.is_abandoned)
}

// Nothing has changed, except that the round may have been abandoned.
pub spec fn Rounds.is_at_most_abandoned(self, earlier: Rounds) -> Bool {
  identical(self, earlier)
    or (earlier.current is some(round)
      and identical(self, Rounds { ..earlier, current: Round { ..round, is_abandoned: true } }))
}

// Nothing has changed, except that a signal is now pending.
pub spec fn Rounds.is_signaled(self, earlier: Rounds) -> Bool {
  identical(self, Rounds { ..earlier, has_pending_signal: true })
}

// The round has just started, and is within each waiting request's limit.
pub spec fn is_fair_start(round: Round, waiters: [Waiter]) -> Bool {
  Clock.monotonic returned round.started and every waiter in waiters {
    if waiter.request.gather is some(limit) { round.deadline <= round.started + limit }
  }
}

pub spec fn frees_holders(split: Split, found: Inspection, waiters: [Waiter]) -> Bool {
  found is :frozen(snapshot)
    and every waiter in waiters { split.frees_holders(snapshot, waiter.request.needs) }
}

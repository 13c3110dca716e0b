// When part of the job may be kept stopped with no pause held, and when it's owed a rest. It uses
// no ports.
import ./kernel { ProcessId }
import ./splits { Split }

pub data Round { started: MonotonicTime, deadline: MonotonicTime, split: Split }

pub spec fn Round.carries_on(self, earlier: Round) -> Bool {
  @started == earlier.started and @deadline == earlier.deadline
}

pub type Rounds {
  // A round that's over stays here until the job has been let go.
  pub readonly current: Round? = none,
  pub readonly rest_ends: MonotonicTime = MonotonicTime.distant_past(),

  // Whether the whole job has to be let go before any more gathering.
  pub readonly is_interrupted: Bool = false,
}

pub fn Rounds.new() -> Rounds { Rounds {} }

pub spec fn Rounds.keeps(self, id: ProcessId) -> Bool {
  @current is some(round) and round.split.kept.has(id)
}

// Nothing has changed, but for an interruption.
pub spec fn Rounds.is_at_most_interrupted(self, earlier: Rounds) -> Bool {
  identical(self, earlier) or identical(self, Rounds { ..earlier, is_interrupted: true })
}

// Whether a round has ended, and the job has yet to be let go.
pub fn Rounds.is_over(self, now: MonotonicTime) -> Bool {
  @current is some(round) and (@is_interrupted or now >= round.deadline)
}

pub fn Rounds.under_way(self, now: MonotonicTime) -> Round? {
  if @is_over(now) { none } else { @current }
}

// Whether a check that began at `checked` may start a round, or carry one on.
pub fn Rounds.may_gather(self, checked: MonotonicTime) -> Bool {
  not @is_interrupted and checked >= @rest_ends
}

// Starts a round with this limit, or carries one on with the limit that it has.
pub fn Rounds.gather(edit self, take split: Split, limit: Duration, now: MonotonicTime) {
  if edit @current is some(round) {
    round.split = split
  } else {
    @current = Round { started: now, deadline: now + limit, split }
  }
}

pub fn Rounds.interrupt(edit self) { @is_interrupted = true }

// Interrupts a round whose limit is up.
pub fn Rounds.expire(edit self, now: MonotonicTime) {
  if @is_over(now) { @interrupt() }
}

// A pause ends a round with no rest, but leaves a rest that's under way as it is.
pub fn Rounds.note_pause(edit self) { @current = none }

// The whole job has just been let go.
pub fn Rounds.note_thaw(edit self, now: MonotonicTime) {
  if @current.take() is some(round) { @rest_ends = now + (now - round.started) }
  @is_interrupted = false
}

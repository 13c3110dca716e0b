// When the job is next checked.

// How often a paused job is looked at again.
pub const watch_interval = 100ms

pub type Schedule {
  // About how long the job runs between checks while requests wait.
  slice: Duration,
  pub readonly next_check: MonotonicTime,

  // After a check that lets the job go, not even a new request brings another before this.
  pub readonly earliest_check: MonotonicTime = MonotonicTime.distant_past(),

  // Whether the last step ended with a grant in force.
  was_paused: Bool = false,
}

pub fn Schedule.new(slice: Duration, now: MonotonicTime) -> Schedule {
  Schedule { slice, next_check: now }
}

pub fn Schedule.note_request(edit self, now: MonotonicTime) {
  @next_check = max(now, @earliest_check)
}

// A step has left the job paused. `was_due` is whether it was time for a check.
pub fn Schedule.note_pause(edit self, was_due: Bool, now: MonotonicTime) {
  if was_due { @next_check = now + watch_interval }
  @was_paused = true
}

// A step has just let the job go, or the part of it that a round lets run. A job that's slow to
// check still gets about half of the time, to reach its unlock.
pub fn Schedule.note_thaw(edit self, was_due: Bool, check_time: Duration, now: MonotonicTime) {
  if was_due or @was_paused {
    @earliest_check = now + check_time / 2
    @next_check = now + jittered(max(@slice, check_time))
  }

  @was_paused = false
}

// A fixed slice could fall in step with the job's own rhythm, and always find the lock held.
fn jittered(slice: Duration) -> Duration { slice / 100 * (50 + Random.below(101)) }

// Accounts for the time that requests wait, by what caused it.
import json { Json }
import time
import ./locks { Cause, Obstacle }

// `detail` is from the last time that the cause was seen.
pub data Wait { cause: Cause, detail: Text, waited: time.Milliseconds }

pub Wait is Json { waited as "waited_ms" }

// One request's waiting. What a check finds is charged in full until the next check, so two locks
// that are held together are each charged all of that time.
pub type Meter { waits: Map<Cause, Wait>, current_causes: Set<Cause>, checked_at: MonotonicTime }

pub fn Meter.new(now: MonotonicTime) -> Meter {
  Meter { waits: Map(), current_causes: Set(), checked_at: now }
}

pub fn Meter.record(edit self, obstacles: [Obstacle], now: MonotonicTime) {
  for cause in @current_causes { @waits[cause].waited += now - @checked_at }

  for Obstacle { cause, detail } in obstacles {
    @waits.get_or_insert(cause, Wait { cause, detail, waited: 0s }).detail = detail
  }

  @current_causes = Set.of(obstacles.map(obstacle => obstacle.cause))
  @checked_at = now
}

// Returns the waits up to now, longest first.
pub fn Meter.finish(take self, now: MonotonicTime) -> List<Wait> {
  @record([], now)
  @waits.values().sorted_by(wait => -wait.waited)
}

// All the waiting that one cause has led to, over that many requests.
pub data Total { wait: Wait, requests: Int }

pub Total is Json

pub type Totals { by_cause: Map<Cause, Total> }

pub fn Totals.new() -> Totals { Totals { by_cause: Map() } }

// Adds the waits of one request.
pub fn Totals.add(edit self, waits: [Wait]) {
  for wait in waits {
    empty = Total { wait: Wait { ..wait, waited: 0s }, requests: 0 }
    edit total = @by_cause.get_or_insert(wait.cause, empty)
    total.wait = Wait { ..wait, waited: total.wait.waited + wait.waited }
    total.requests += 1
  }
}

pub fn Totals.longest_first(self) -> List<Total> {
  @by_cause.values().sorted_by(total => -total.wait.waited)
}

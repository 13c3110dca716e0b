// Accounts for the time that requests wait, by what caused it.
import json { Json }
import time
import ./locks { Cause, Obstacle }

// `detail` is from the last time that the cause was seen.
pub data Wait { cause: Cause, detail: Text, waited: time.Milliseconds }

pub Wait is Json { waited as "waited_ms" }

// One request's waiting. What a check finds is charged in full until the next check, so two locks
// that are held together are each charged all of that time.
pub type Meter { waits: Map<Cause, Wait>, current_causes: Set<Cause>, checked_at: MonotonicTime }
  claim every cause, wait in @waits { wait.cause == cause }
  claim every cause in @current_causes { @waits.has(cause) }

// What a cause has been charged by `now`, or none if no check has found it.
pub spec fn Meter.charge(self, cause: Cause, now: MonotonicTime) -> Duration? {
  wait = try @waits.get(cause)
  if @current_causes.has(cause) { wait.waited + (now - @checked_at) } else { wait.waited }
}

// The last check was at `now`, and these were all that it found.
pub spec fn Meter.is_charging(self, obstacles: [Obstacle], now: MonotonicTime) -> Bool {
  @checked_at == now and every cause: Cause {
    @current_causes.has(cause) == any obstacle in obstacles { obstacle.cause == cause }
  }
}

// All that the earlier meter had charged by `now` is still charged.
pub spec fn Meter.carries_on(self, earlier: Meter, now: MonotonicTime) -> Bool {
  every cause, _ in earlier.waits { @charge(cause, now) == earlier.charge(cause, now) }
}

// The list has each cause that was found, once, with its charge, and nothing else.
pub spec fn Meter.is_reported_by(self, report: [Wait], now: MonotonicTime) -> Bool {
  report.size == @waits.size
    and (every wait in report { @charge(wait.cause, now) == wait.waited })
    and every cause, _ in @waits {
      any wait in report { wait.cause == cause }
    }
}

pub fn Meter.new(now: MonotonicTime) -> Meter {
  claim every cause: Cause { result.charge(cause, now) is none }

  Meter { waits: Map(), current_causes: Set(), checked_at: now }
}

pub fn Meter.record(edit self, obstacles: [Obstacle], now: MonotonicTime) {
  claim @is_charging(obstacles, now)

  // No time is lost or added, and a new cause starts from nothing.
  claim every cause: Cause {
    match (old self).charge(cause, now) {
      some(earlier) => @charge(cause, now) == earlier
      none => if @current_causes.has(cause) {
        @charge(cause, now) == 0s
      } else {
        @charge(cause, now) is none
      }
    }
  }

  for cause in @current_causes { @waits[cause].waited += now - @checked_at }

  spec charged = @waits
  prove every each: Cause { charged.get(each)?.waited == (old self).charge(each, now) }
  for done, Obstacle { cause, detail } in obstacles {
    invariant every each: Cause {
      @waits.has(each)
        == (charged.has(each) or any obstacle in obstacles[..done] { obstacle.cause == each })
    }

    invariant every each, wait in @waits { wait.waited == (charged.get(each)?.waited else 0s) }

    @waits.get_or_insert(cause, Wait { cause, detail, waited: 0s }).detail = detail
  }

  @current_causes = Set.of(obstacles.map(obstacle => obstacle.cause))
  @checked_at = now
}

// Returns the waits up to now, longest first.
pub fn Meter.finish(take self, now: MonotonicTime) -> List<Wait> {
  claim (old self).is_reported_by(result, now)

  @record([], now)
  @waits.values().sorted_by(wait => -wait.waited)
}

// All the waiting that one cause has led to, over that many requests.
pub data Total { wait: Wait, requests: Int }

pub Total is Json

pub type Totals { by_cause: Map<Cause, Total> }
  claim every cause, total in @by_cause { total.wait.cause == cause }

spec fn Totals.waited(self, cause: Cause) -> Duration { @by_cause.get(cause)?.wait.waited else 0s }
spec fn Totals.requests(self, cause: Cause) -> Int { @by_cause.get(cause)?.requests else 0 }

// `start` plus each of the waits that has this cause.
spec fn with_waits(start: Duration, cause: Cause, waits: [Wait]) -> Duration {
  last = waits.last() else return start
  earlier = with_waits(start, cause, waits[..waits.size - 1])
  if last.cause == cause { earlier + last.waited } else { earlier }
}

pub fn Totals.new() -> Totals { Totals { by_cause: Map() } }

// Adds the waits of one request.
pub fn Totals.add(edit self, waits: [Wait]) {
  claim every cause: Cause {
    @waited(cause) == with_waits((old self).waited(cause), cause, waits)
  }

  claim every cause: Cause {
    @requests(cause) == (old self).requests(cause) + waits.count(wait => wait.cause == cause)
  }

  for done, wait in waits {
    invariant every cause: Cause {
      @waited(cause) == with_waits((old self).waited(cause), cause, waits[..done])
    }

    invariant every cause: Cause {
      @requests(cause)
        == (old self).requests(cause) + waits[..done].count(each => each.cause == cause)
    }

    empty = Total { wait: Wait { ..wait, waited: 0s }, requests: 0 }
    edit total = @by_cause.get_or_insert(wait.cause, empty)
    total.wait = Wait { ..wait, waited: total.wait.waited + wait.waited }
    total.requests += 1
  }
}

pub fn Totals.longest_first(self) -> List<Total> {
  claim is_permutation(result, @by_cause.values())

  @by_cause.values().sorted_by(total => -total.wait.waited)
}

// The requests that are waiting or granted, and the rules for answering them. It uses no ports.
import json { Json }
import time
import ./locks { Inspection, Need }
import ./waits { Meter, Totals, Wait }

pub type Id = Int

pub type Needs = List<Need> where not it.is_empty(), "has to name a file"
pub type MaxWait = time.Milliseconds where it >= 0s, "can't be negative"
pub type Period = time.Milliseconds where it >= 1ms, "has to be at least 1ms"

// `wait` is how long it may wait for a grant, and `hold` is how long the grant lasts. `gather` is
// how long part of the job may stand idle at a stretch, while the rest lets go of its locks.
pub data Request { needs: Needs, wait: MaxWait, hold: Period, gather: Period? = none }

pub Request is Json {
  needs as "files"
  wait as "wait_ms"
  hold as "hold_ms"
  gather as "gather_ms"
}

// More time or more files for the pause with this id.
pub data Extension { id: Id, hold: Period? = none, needs: List<Need> = [] }
  where hold is not none or not needs.is_empty(), "has to give a hold or name a file"

pub Extension is Json {
  hold as "hold_ms"
  needs as "files"
}

pub table Refusal   | message: Str {
  timed_out         | "no safe moment was found in time"
  paused_for_others | "the job has to stay paused for other requests"
  too_many_waiting  | "too many requests are already waiting"
  job_ended         | "the job has ended"
}

// The request was granted if there's no refusal.
pub data Answer { id: Id, refusal: Refusal?, waited: Duration, waits: List<Wait> }

pub data Waiter {
  id: Id,
  request: Request,
  arrived: MonotonicTime,
  meter: Meter,
  is_checked: Bool = false,
}

// Even a request that won't wait gets one check.
fn Waiter.is_overdue(self, now: MonotonicTime) -> Bool { @is_checked and now >= @deadline() }

pub fn Waiter.deadline(self) -> MonotonicTime { @arrived + @request.wait }

// The answer is for this request, and tells it all of its waiting up to `now`.
spec fn Waiter.is_told(self, answer: Answer, now: MonotonicTime) -> Bool {
  answer.id == @id and answer.waited == now - @arrived and @meter.is_reported_by(answer.waits, now)
}

// These answers have been added to the totals, and no more than that.
spec fn are_counted(answers: [Answer]) -> Bool {
  Totals.add.calls.size == answers.size
    and every answer in answers { Totals.add(waits: answer.waits) called }
}

fn Waiter.answer(self, refusal: Refusal?, now: MonotonicTime) -> Answer {
  claim @is_told(result, now) and result.refusal == refusal

  Answer { id: @id, refusal, waited: now - @arrived, waits: (copy @meter).finish(now) }
}

// The request is among these, with its files and its deadline unchanged.
pub spec fn is_waiting(waiter: Waiter, waiters: [Waiter]) -> Bool {
  any each in waiters {
    each.id == waiter.id and each.request == waiter.request and each.arrived == waiter.arrived
  }
}

// The same, among the first `room` of them.
pub spec fn has_place(waiter: Waiter, waiters: [Waiter], room: Int) -> Bool {
  any place, each in waiters {
    place < room
      and each.id == waiter.id
      and each.request == waiter.request
      and each.arrived == waiter.arrived
  }
}

pub data Grant { id: Id, needs: List<Need>, expires: MonotonicTime }

// It's the same pause, with no less time and none of its files taken away.
pub spec fn Grant.carries_on(self, earlier: Grant) -> Bool {
  @id == earlier.id and @expires >= earlier.expires and locks.covers_in_place(@needs, earlier.needs)
}

// It has the extension's files, and the later of the two expiries.
spec fn Grant.is_extended(self, earlier: Grant, extension: Extension, now: MonotonicTime) -> Bool {
  locks.covers_all(@needs, extension.needs) and match extension.hold {
    some(hold) => @expires == max(earlier.expires, now + hold)
    none => @expires == earlier.expires
  }
}

fn Grant.extend(edit self, extension: Extension, now: MonotonicTime) {
  @needs = locks.merge_needs(@needs, extension.needs)
  if extension.hold is some(hold) { @expires = max(@expires, now + hold) }
}

pub type Book {
  // How many requests may go on waiting after their first check.
  pub readonly room: Size,

  // In order of arrival, which is the order in which they get places in the room.
  pub readonly waiters: List<Waiter> = [],
  pub readonly grants: List<Grant> = [],
  pub readonly totals: Totals,
}
  claim every method { @room == old @room }

pub fn Book.new(room: Size) -> Book { Book { room, totals: Totals.new() } }

pub fn Book.is_empty(self) -> Bool { @waiters.is_empty() and @grants.is_empty() }

pub fn Book.is_paused(self) -> Bool { not @grants.is_empty() }

pub fn Book.is_held(self, id: Id, now: MonotonicTime) -> Bool {
  @grants.any(grant => grant.id == id and now < grant.expires)
}

// Returns none if no waiting request gathers.
pub fn Book.gather_limit(self) -> Duration? {
  claim result is none or any waiter in @waiters { waiter.request.gather == result }
  claim every waiter in @waiters {
    if waiter.request.gather is some(own) { result is some(limit) and limit <= own }
  }

  @waiters.filter_map(waiter => waiter.request.gather).min()
}

pub fn Book.add(edit self, id: Id, request: Request, now: MonotonicTime) {
  claim @grants == old @grants
  claim @waiters.size == (old @waiters).size + 1 and (old @waiters).is_prefix_of(@waiters)
  claim @waiters.last() is some(added)
    and added.id == id
    and added.request == request
    and added.arrived == now

  @waiters.push(Waiter { id, request, arrived: now, meter: Meter.new(now) })
}

// Grants each waiting request that has nothing in its way.
pub fn Book.grant_safe(edit self, inspection: Inspection, now: MonotonicTime) -> List<Answer> {
  // A new grant is safe, and no earlier one is lost.
  claim every grant in @grants {
    (old @grants).has(grant) or locks.is_safe(inspection, grant.needs)
  }

  claim every grant in old @grants { @grants.has(grant) }
  claim every grant in @grants {
    (old @grants).has(grant) or any answer in result { answer.id == grant.id }
  }

  // Whoever is answered has a grant for the files and the time that they asked for.
  claim every answer in result {
    any waiter in old @waiters {
      waiter.id == answer.id
        and locks.is_safe(inspection, waiter.request.needs)
        and @grants.has(waiter.grant(now))
    }
  }

  // Nobody is dropped, and nobody waits without a reason.
  claim every answer in result { answer.refusal is none }
  claim every waiter in old @waiters {
    if locks.is_safe(inspection, waiter.request.needs) {
      any answer in result { answer.id == waiter.id }
    } else {
      is_waiting(waiter, @waiters)
    }
  }

  claim every waiter in @waiters { waiter.is_checked and is_waiting(waiter, old @waiters) }
  claim every waiter in @waiters { not locks.is_safe(inspection, waiter.request.needs) }
  claim result.size + @waiters.size == (old @waiters).size

  // Whoever had a place in the room and still waits has kept it.
  claim every place, waiter in old @waiters {
    if place < @room and not locks.is_safe(inspection, waiter.request.needs) {
      has_place(waiter, @waiters, @room)
    }
  }

  // Whoever still waits is now charged for what's in their way, and the others are told their
  // waits.
  claim every waiter in @waiters {
    waiter.meter.is_charging(inspection.obstacles(waiter.request.needs), now)
  }

  claim every waiter in @waiters {
    any earlier in old @waiters {
      earlier.id == waiter.id and waiter.meter.carries_on(earlier.meter, now)
    }
  }

  claim every answer in result {
    any waiter in old @waiters { waiter.is_told(answer, now) }
  }

  claim are_counted(result)

  var answers = List<Answer>()
  for waiter in replace(edit @waiters, []) {
    obstacles = inspection.obstacles(waiter.request.needs)
    if obstacles.is_empty() {
      @grants.push(waiter.grant(now))
      answers.push(waiter.answer(none, now))
    } else {
      var meter = waiter.meter
      meter.record(obstacles, now)
      @waiters.push(Waiter { ..waiter, meter, is_checked: true })
    }
  }

  for answer in answers { @totals.add(answer.waits) }

  answers
}

fn Waiter.grant(self, now: MonotonicTime) -> Grant {
  claim result.id == @id and result.needs == @request.needs
  claim result.expires == now + @request.hold

  Grant { id: @id, needs: @request.needs, expires: now + @request.hold }
}

// Refuses each request that has been checked, and is out of time or has no place in the room.
pub fn Book.refuse(edit self, now: MonotonicTime) -> List<Answer> {
  claim @grants == old @grants
  claim every answer in result {
    answer.refusal is not none and any waiter in old @waiters {
      waiter.id == answer.id
        and waiter.is_checked
        and (answer.refusal == :too_many_waiting) == (now < waiter.arrived + waiter.request.wait)
    }
  }

  // Nobody is turned away from a room that has a place, or loses one to a later request.
  claim every answer in result {
    answer.refusal != :too_many_waiting or @waiters.size >= @room
  }

  claim every place, waiter in old @waiters {
    if place < @room and now < waiter.arrived + waiter.request.wait { is_waiting(waiter, @waiters) }
  }

  claim every place, waiter in @waiters { place < @room or not waiter.is_checked }

  claim every waiter in old @waiters {
    is_waiting(waiter, @waiters) or any answer in result { answer.id == waiter.id }
  }

  claim every waiter in @waiters {
    any earlier in old @waiters { identical(earlier, waiter) }
  }

  claim every waiter in @waiters {
    not waiter.is_checked or now < waiter.arrived + waiter.request.wait
  }

  claim result.size + @waiters.size == (old @waiters).size
  claim every answer in result {
    any waiter in old @waiters { waiter.is_told(answer, now) }
  }

  claim are_counted(result)

  refusal: Refusal = if @is_paused() { :paused_for_others } else { :timed_out }
  var answers = List<Answer>()
  for waiter in replace(edit @waiters, []) {
    if waiter.is_overdue(now) {
      answers.push(waiter.answer(refusal, now))
    } else if waiter.is_checked and @waiters.size >= @room {
      answers.push(waiter.answer(:too_many_waiting, now))
    } else {
      @waiters.push(waiter)
    }
  }

  for answer in answers { @totals.add(answer.waits) }

  answers
}

// Refuses everyone who is still waiting when the job ends.
pub fn Book.close(edit self, now: MonotonicTime) -> List<Answer> {
  claim result.map(answer => answer.id) == (old @waiters).map(waiter => waiter.id)
  claim every answer in result { answer.refusal == :job_ended }
  claim every answer in result {
    any waiter in old @waiters { waiter.is_told(answer, now) }
  }

  claim are_counted(result)

  answers = replace(edit @waiters, []).map(waiter => waiter.answer(:job_ended, now))
  for answer in answers { @totals.add(answer.waits) }

  answers
}

// Drops a waiting request whose caller has gone. A grant outlives its caller.
pub fn Book.withdraw(edit self, id: Id, now: MonotonicTime) {
  claim @grants == old @grants
  claim every waiter in old @waiters { waiter.id == id or is_waiting(waiter, @waiters) }
  claim Totals.add.calls.size == (old @waiters).size - @waiters.size
  claim if (old @waiters).first_where(each => each.id == id) is some(leaver) {
    @waiters.size == (old @waiters).size - 1
      and any Totals.add(_, counted) returned _ { leaver.meter.is_reported_by(counted, now) }
  }

  position = @waiters.find_where(waiter => waiter.id == id) else return
  waiter = @waiters.remove(position)
  @totals.add(waiter.meter.finish(now))
}

// Grants all of an extension or none of it, by a check that ran from `started` to `now`. The answer
// has the pause's id. Returns none if the pause wasn't held when the check began.
fn Book.extend(
  edit self,
  extension: Extension,
  inspection: Inspection,
  started: MonotonicTime,
  now: MonotonicTime,
) -> Answer? {
  // No pause is added or loses anything, and only the one that's named and still held can change.
  claim @grants.size == (old @grants).size
  claim every place, earlier in old @grants {
    @grants[place].carries_on(earlier)
      and (@grants[place] == earlier or (earlier.id == extension.id and started < earlier.expires))
  }

  claim every place, grant in @grants {
    grant == (old @grants)[place] or locks.is_safe(inspection, grant.needs)
  }

  claim (result is none)
    == every grant in old @grants { grant.id != extension.id or grant.expires <= started }

  claim if result is some(answer) {
    answer.id == extension.id and are_counted([answer]) and any place, earlier in old @grants {
      earlier.id == extension.id
        and (answer.refusal is none)
          == (locks.is_safe(inspection, earlier.needs)
            and locks.is_safe(inspection, extension.needs))
        and (answer.refusal is not none or @grants[place].is_extended(earlier, extension, now))
    }
  }

  claim result is some(Answer { refusal: none, .. }) or @grants == old @grants
  claim identical(@waiters, old @waiters)

  place = try @grants.find_where(grant => grant.id == extension.id and started < grant.expires)
  obstacles = inspection.obstacles(@grants[place].needs + extension.needs)
  refusal: Refusal? = if obstacles.is_empty() { none } else { :paused_for_others }
  if refusal is none { @grants[place].extend(extension, now) }

  var meter = Meter.new(now)
  meter.record(obstacles, now)
  answer = Answer { id: extension.id, refusal, waited: now - started, waits: meter.finish(now) }
  @totals.add(answer.waits)
  answer
}

// Answers extensions that share a check, in order.
pub fn Book.extend_all(
  edit self,
  extensions: [Extension],
  inspection: Inspection,
  started: MonotonicTime,
  now: MonotonicTime,
) -> List<Answer?> {
  claim are_at_most_extended(@grants, old @grants, started)
  claim result.size == extensions.size
  claim are_safely_answered(extensions, result, inspection, old @grants, started)
  claim identical(@waiters, old @waiters)

  var answers = List<Answer?>()
  for done, extension in extensions {
    invariant are_at_most_extended(@grants, old @grants, started)
    invariant answers.size == done
    invariant are_safely_answered(extensions, answers, inspection, old @grants, started)

    answers.push(@extend(extension, inspection, started, now))
  }

  // A pause that none of these gave more time may have run out during the check.
  answers.map(answer => if @is_held(try answer?.id, now) { answer } else { none })
}

// They're the same pauses, and any whose time was up by `started` is just as it was.
spec fn are_at_most_extended(grants: [Grant], earlier: [Grant], started: MonotonicTime) -> Bool {
  grants.size == earlier.size and every place, grant in earlier {
    grants[place].carries_on(grant) and (grants[place] == grant or started < grant.expires)
  }
}

// A granted extension came in time, and nothing is in the way of its files or its pause's.
spec fn are_safely_answered(
  extensions: [Extension],
  answers: [Answer?],
  inspection: Inspection,
  grants: [Grant],
  started: MonotonicTime,
) -> Bool {
  every index, extension in extensions {
    if index < answers.size and answers[index] is some(answer) and answer.refusal is none {
      locks.is_safe(inspection, extension.needs) and any grant in grants {
        grant.id == extension.id
          and started < grant.expires
          and locks.is_safe(inspection, grant.needs)
      }
    }
  }
}

// Ends a grant. Returns false if it had already ended or expired.
pub fn Book.release(edit self, id: Id, now: MonotonicTime) -> Bool {
  claim every grant in old @grants { grant.id == id or @grants.has(grant) }
  claim every grant in @grants {
    (old @grants).has(grant) and (grant.id != id or grant.expires <= now)
  }

  if not @is_held(id, now) { return false }
  @grants.retain(grant => grant.id != id)
  true
}

pub fn Book.expire(edit self, now: MonotonicTime) -> List<Id> {
  claim @grants == (old @grants).filter(grant => now < grant.expires)

  expired = @grants.filter(grant => now >= grant.expires).map(grant => grant.id)
  @grants.retain(grant => now < grant.expires)
  expired
}

// Ends the grants whose files the job has come to lock after all, since keeping it frozen for them
// would block the very work that they're for.
pub fn Book.revoke_blocked(edit self, inspection: Inspection) -> List<Id> {
  claim every grant in old @grants { @grants.has(grant) == not is_blocked(grant, inspection) }
  claim every grant in @grants { (old @grants).has(grant) }

  revoked = @grants.filter(grant => is_blocked(grant, inspection)).map(grant => grant.id)
  @grants.retain(grant => not is_blocked(grant, inspection))
  revoked
}

fn is_blocked(grant: Grant, inspection: Inspection) -> Bool {
  // Mere doubt never ends a pause.
  claim if result {
    inspection is :frozen(_) and not locks.is_safe(inspection, grant.needs)
  }

  claim result == locks.is_blocked(inspection, grant.needs)

  inspection is :frozen(snapshot) and snapshot.has_conflict(grant.needs)
}

// The next time that a grant expires or a request is overdue.
pub fn Book.next_deadline(self) -> MonotonicTime? {
  refusals = @waiters.filter_map(waiter => if waiter.is_checked { waiter.deadline() } else { none })
  (@grants.map(grant => grant.expires) + refusals).min()
}

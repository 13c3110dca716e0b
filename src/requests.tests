import ./samples { at, frozen, lock, need, request, wait_on }

// Requests 1 and 2 arrive at the start, each for the file with its number.
fn two_waiters() -> Book {
  var book = Book.new(room: 2)
  for number in 1..=2 { book.add(number, request(number), at(0s)) }
  book
}

fn two_grants() -> Book {
  var book = two_waiters()
  _ = book.grant_safe(frozen([lock(2)]), at(0s))
  _ = book.grant_safe(frozen([]), at(3s))
  book
}

test "a request is granted once its lock is free, and told what it waited for" {
  var book = two_waiters()
  expect book.grant_safe(frozen([lock(1)]), at(1s))
    == [Answer { id: 2, refusal: none, waited: 1s, waits: [] }]
  expect book.grant_safe(frozen([]), at(3s))
    == [Answer { id: 1, refusal: none, waited: 3s, waits: [wait_on(1, 2s)] }]
  expect book.totals.longest_first().map(total => total.wait) == [wait_on(1, 2s)]
}

test "nothing is granted unless the job is confirmed stopped" {
  var book = two_waiters()
  expect book.grant_safe(:unconfirmed("busy"), at(0s)).is_empty()
  expect not book.is_paused()
}

test "a request is refused when its wait is over, and not before" {
  var book = two_waiters()
  _ = book.grant_safe(frozen([lock(1)]), at(0s))
  expect book.next_deadline() == at(5s)
  expect book.refuse(at(5s - 1us)).is_empty()
  expect book.refuse(at(5s))
    == [Answer { id: 1, refusal: :paused_for_others, waited: 5s, waits: [wait_on(1, 5s)] }]
}

test "a request that won't wait still gets one check" {
  var book = Book.new(room: 2)
  book.add(1, request(1, wait: 0s), at(0s))
  expect book.refuse(at(1s)).is_empty()
  _ = book.grant_safe(frozen([lock(1)]), at(1s))
  expect book.refuse(at(1s))
    == [Answer { id: 1, refusal: :timed_out, waited: 1s, waits: [wait_on(1, 0s)] }]
}

test "a request that finds the room full gets one check, and pushes nobody out" {
  var book = two_waiters()
  book.add(3, request(1), at(0s))
  book.add(4, request(1, wait: 1s), at(0s))
  book.add(5, request(3), at(0s))
  expect book.refuse(at(0s)).is_empty()
  expect book.grant_safe(frozen([lock(1), lock(2)]), at(1s)) is [Answer { id: 5, .. }]
  expect book.refuse(at(1s)) == [
    Answer { id: 3, refusal: :too_many_waiting, waited: 1s, waits: [wait_on(1, 0s)] },
    Answer { id: 4, refusal: :paused_for_others, waited: 1s, waits: [wait_on(1, 0s)] },
  ]
  expect book.waiters.map(waiter => waiter.id) == [1, 2]
  expect book.totals.longest_first().map(total => total.requests) == [2]
}

test "the pause lasts until the last grant is released" {
  var book = two_grants()
  first = each(1, 2)
  expect book.release(first, at(4s))
  expect not book.release(first, at(4s))
  expect book.is_paused()
  expect book.release(3 - first, at(4s))
  expect not book.is_paused()
}

test "a grant's time counts from when it was granted" {
  var book = two_grants()
  expect book.expire(at(60s - 1us)).is_empty()
  expect not book.release(1, at(60s))
  expect book.expire(at(60s)) == [1]
  expect book.expire(at(63s)) == [2]
  expect book.next_deadline() is none
}

test "the longest wait and hold don't wrap around" {
  var book = Book.new(room: 2)
  book.add(1, request(1, wait: forever, hold: forever), at(1h))
  _ = book.grant_safe(frozen([lock(1)]), at(1h))
  expect book.refuse(at(2h)).is_empty()
  expect book.grant_safe(frozen([]), at(2h)).size == 1
  expect book.expire(at(3h)).is_empty()
}

test "a caller who leaves isn't granted, but its waiting is counted" {
  var book = two_waiters()
  _ = book.grant_safe(frozen([lock(1), lock(2)]), at(0s))
  book.withdraw(1, at(2s))
  expect book.totals.longest_first().map(total => total.wait) == [wait_on(1, 2s)]
  expect book.close(at(3s))
    == [Answer { id: 2, refusal: :job_ended, waited: 3s, waits: [wait_on(2, 3s)] }]
}

test "an extension's hold counts from the end of its check, unless the pause would outlast it" {
  var book = two_grants()
  (hold, expires) = each((1s, 63s), (70s, 75s))
  expect book.extend(Extension { id: 2, hold }, frozen([]), at(4s), at(5s))
    == Answer { id: 2, refusal: none, waited: 1s, waits: [] }
  expect book.grants.map(grant => (grant.id, grant.expires)) == [(1, at(60s)), (2, at(expires))]
}

test "files are added to the same grant, which keeps its expiry and takes one release" {
  var book = two_grants()
  for added in [need(3, :shared), need(1)] {
    _ = book.extend(Extension { id: 2, needs: [added] }, frozen([lock(3, :shared)]), at(4s), at(4s))
  }

  expect book.grants[1..]
    == [Grant { id: 2, needs: [need(2), need(3, :shared), need(1)], expires: at(63s) }]
  expect book.release(2, at(5s)) and not book.release(2, at(5s))
}

test "an extension with a lock in its way is refused whole, and told which" {
  var book = two_grants()
  locked = each(2, 3)
  extension = Extension { id: 2, hold: 1h, needs: [need(1), need(3)] }
  expect book.extend(extension, frozen([lock(locked)]), at(4s), at(5s))
    == Answer { id: 2, refusal: :paused_for_others, waited: 1s, waits: [wait_on(locked, 0s)] }
  expect book.grants == two_grants().grants
  expect book.totals.longest_first().sum(total => total.requests) == 2
}

test "a pause can be extended by a check that begins before it expires, and by no later one" {
  var book = two_grants()
  expect book.extend(Extension { id: each(1, 3), hold: 1h }, frozen([]), at(60s), at(61s)) is none
  expect book.grants == two_grants().grants
  _ = book.extend(Extension { id: 1, hold: forever }, frozen([]), at(60s - 1us), at(61s))
  expect book.expire(at(2h)) == [2]
}

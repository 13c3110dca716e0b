import ./samples { at, lock_on, wait_on }

fn held(number: Int, detail: Str = "indexer") -> Obstacle {
  Obstacle { cause: lock_on(number), detail }
}

test "each lock is charged for the time that it was seen held" {
  var meter = Meter.new(at(0s))
  meter.record([held(1)], at(1s))
  meter.record([held(1), held(2)], at(3s))
  meter.record([held(2)], at(7s))
  meter.record([held(1)], at(15s))
  expect meter.finish(at(16s)) == [wait_on(2, 12s), wait_on(1, 7s)]
}

test "a lock with several holders is charged once" {
  var meter = Meter.new(at(0s))
  meter.record([held(1, "parent"), held(1)], at(0s))
  expect meter.finish(at(2s)) == [wait_on(1, 2s)]
}

test "totals add up the waits and count the requests" {
  var totals = Totals.new()
  totals.add([wait_on(1, 3s), wait_on(2, 2s)])
  totals.add([wait_on(2, 2s)])
  expect totals.longest_first()
    == [Total { wait: wait_on(2, 4s), requests: 2 }, Total { wait: wait_on(1, 3s), requests: 1 }]
}

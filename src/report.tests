import ./protocol { Granted, Refused }
import ./samples { need, wait_on }

test "a refusal gives its reason and each lock's wait" {
  refusal = Refused { reason: :timed_out, waited_ms: 2s, waits: [wait_on(1, 2s), wait_on(2, 5ms)] }
  expect describe(:refused(refusal)).lines() == [
    "refused after 2s: no safe moment was found in time",
    "  2s /1: exclusive flock held by indexer",
    "  5ms /2: exclusive flock held by indexer",
  ]
}

test "the status lists requests and totals" {
  status = Status {
    granted: [Entry { id: 7, files: [need(2), need(3, :shared)], remaining_ms: 59s }],
    waiting: [Entry { id: 8, files: [need(1)], remaining_ms: 4s }],
    totals: [Total { wait: wait_on(1, 1_500_700us), requests: 2 }],
  }

  expect describe(:status(status)).lines() == [
    "paused",
    "  7 granted, 59s left: /2, /3 (shared)",
    "  8 waiting, 4s left: /1",
    "waiting caused:",
    "  1.5s /1: exclusive flock held by indexer, over 2 requests",
  ]
}

test "a process's name can't add a line or control the terminal" {
  wait = Wait { ..wait_on(1, 1s), detail: "a\nb\u{1b}[2J" }
  text = describe(:granted(Granted { id: 7, waited_ms: 1s, waits: [wait] }))
  expect text.lines().size == 2 and not text.has(0x1b)
}

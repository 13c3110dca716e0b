import ./rounds { Round }
import ./samples { at, frozen, lock, need, request, wait_on }
import ./splits { Split }

test "each call is read" {
  files = `[{"path":"/1"},{"path":"/2","mode":"shared"}]`
  expect read_call(`{"type":"pause","wait_ms":0,"hold_ms":1500,"files":` + files + "}")
    == :pause(Request { needs: [need(1), need(2, :shared)], wait: 0s, hold: 1.5s })
  expect read_call(`{"type":"pause","files":[{"path":"/1"}],"wait_ms":0,"hold_ms":2,"gather_ms":1}`)
    == :pause(Request { needs: [need(1)], wait: 0s, hold: 2ms, gather: 1ms })
  expect read_call(`{"type":"extend","id":7,"files":` + files + "}")
    == :extend(Extension { id: 7, needs: [need(1), need(2, :shared)] })
  expect read_call(`{"type":"extend","id":7,"hold_ms":1` + each("}", `,"files":[]}`))
    == :extend(Extension { id: 7, hold: 1ms })
  expect read_call(`{"type":"release","id":7}`) == :release(Release { id: 7 })
  expect read_call(`{"type":"status"}`) == :status
}

test "a call that makes no sense is invalid" {
  expect read_call(
    each(
      "",
      `{"type":"dance"}`,
      `{"type":"pause","files":[],"wait_ms":1,"hold_ms":1}`,
      `{"type":"pause","files":[{"path":"map.db"}],"wait_ms":1,"hold_ms":1}`,
      `{"type":"pause","files":[{"path":"/1","mdoe":"shared"}],"wait_ms":1,"hold_ms":1}`,
      `{"type":"pause","files":[{"path":"/1"}],"wait_ms":-1,"hold_ms":1}`,
      `{"type":"pause","files":[{"path":"/1"}],"wait_ms":1,"hold_ms":0}`,
      `{"type":"pause","files":[{"path":"/1"}],"wait_ms":1,"hold_ms":1,"gather_ms":0}`,
      `{"type":"extend","id":7}`,
      `{"type":"extend","id":7,"files":[]}`,
      `{"type":"extend","id":7,"files":[{"path":"map.db"}]}`,
      `{"type":"extend","id":7,"files":[{"path":"/1"}],"hold_ms":0}`,
      `{"type":"extend","id":7,"hold_ms":1,"wait_ms":0}`,
      `{"type":"extend","id":7,"hold_ms":1,"gather_ms":1}`,
      `{"type":"extend","hold_ms":1}`,
    )
  ) fails Invalid { .. }
}

test "a refusal names each lock and its wait" {
  answer = Answer { id: 7, refusal: :timed_out, waited: 2s, waits: [wait_on(1, 1.5s)] }
  expect json.encode(reply_for(answer))
    == `{"type":"refused","reason":"timed_out","waited_ms":2000,"waits":[{"cause":`
      + `{"type":"lock","path":"/1","kind":"flock","mode":"exclusive"},`
      + `"detail":"indexer","waited_ms":1500}]}`
}

test "the status lists who is granted and who is waiting" {
  var book = Book.new(room: 2)
  for number in 1..=2 { book.add(number, request(number), at(0s)) }
  _ = book.grant_safe(frozen([lock(2)]), at(0s))
  expect status_of(book, Rounds.new(), at(1s)) == Status {
    granted: [Entry { id: 1, files: [need(1)], remaining_ms: 59s }],
    waiting: [Entry { id: 2, files: [need(2)], remaining_ms: 4s }],
    totals: [],
  }
}

test "the status has a round's counts only until it ends" {
  var rounds = Rounds.new()
  split = Split { kept: Set(), census: Census { stopped: 7, running: 2 } }
  rounds.note_partial_thaw(Round { started: at(0s), deadline: at(1s), split })
  book = Book.new(room: 1)
  start = `{"type":"status","granted":[],"waiting":[],"totals":[]`
  expect json.encode(Reply.status(status_of(book, rounds, at(999ms))))
    == start + `,"gathering":{"stopped":7,"running":2}}`
  expect json.encode(Reply.status(status_of(book, rounds, at(1s)))) == start + "}"
}

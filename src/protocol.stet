// What's said on the control socket. A connection carries one call and its reply, each a line of
// JSON.
import json { Json }
import time
import ./locks { Need }
import ./requests { Answer, Book, Extension, Id, Refusal, Request }
import ./rounds { Rounds }
import ./splits { Census }
import ./waits { Total, Wait }

pub type Call = pause(Request) | extend(Extension) | release(Release) | status
pub data Release { id: Id }

pub type Reply =
  | granted(Granted)
  | refused(Refused)
  | released
  | not_held
  | status(Status)
  | invalid(Invalid)

pub data Granted { id: Id, waited_ms: time.Milliseconds, waits: List<Wait> }
pub data Refused { reason: Refusal, waited_ms: time.Milliseconds, waits: List<Wait> }

pub data Status {
  granted: List<Entry>,
  waiting: List<Entry>,
  totals: List<Total>,
  gathering: Census? = none,
}

pub data Invalid { message: Text }

// `remaining_ms` is what's left of a grant's hold, or of a waiting request's wait.
pub data Entry { id: Id, files: List<Need>, remaining_ms: time.Milliseconds }

pub Call is Json { tag = :member("type") }
pub Reply is Json { tag = :member("type") }

// Unknown fields are rejected, so that a misspelled one can't change what's asked for.
pub fn read_call(line: [u8]) -> Call {
  json.decode_strict<Call>(line) catch e { fail Invalid { message: "{e}" } }
}

pub fn reply_for(answer: Answer) -> Reply {
  claim match result {
    :granted(reply) => answer
      == Answer { id: reply.id, refusal: none, waited: reply.waited_ms, waits: reply.waits }
    :refused(reply) => answer == Answer {
      id: answer.id,
      refusal: reply.reason,
      waited: reply.waited_ms,
      waits: reply.waits,
    }
    else => false
  }

  match answer.refusal {
    none => :granted(Granted { id: answer.id, waited_ms: answer.waited, waits: answer.waits })
    some(reason) => :refused(Refused { reason, waited_ms: answer.waited, waits: answer.waits })
  }
}

pub fn status_of(book: Book, rounds: Rounds, now: MonotonicTime) -> Status {
  granted = book.grants.map(grant => {
    Entry { id: grant.id, files: grant.needs, remaining_ms: max(grant.expires - now, 0s) }
  })

  waiting = book.waiters.map(waiter => {
    remaining_ms = max(waiter.deadline() - now, 0s)
    Entry { id: waiter.id, files: waiter.request.needs, remaining_ms }
  })

  gathering = rounds.under_way(now)?.split.census
  Status { granted, waiting, totals: book.totals.longest_first(), gathering }
}

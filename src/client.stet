// The commands that talk to a running wrapper.
import error
import io
import json
import net
import streams
import system
import tasks
import ./protocol { Call, Release, Reply }
import ./report

// How long the wrapper may take to reply, on top of a request's own wait.
const reply_allowance = 30s

// Makes the call, prints its reply and returns the exit code.
pub fn run(socket: Path, call: Call, as_json: Bool) -> u8 {
  // Whatever goes wrong, a pause is either handed to the user or given back.
  claim after exchange(_, sent) returned :granted(grant) {
    if sent is :pause(_) {
      io.write_stdout returned _ or exchange(socket, :release(Release { id: grant.id })) called
    }
  }

  // The user already has the id of a pause that's extended, so that's never given back.
  claim if call is :extend(_) { exchange.calls.size == 1 }

  reply = exchange(socket, call)
  print_reply(reply, as_json) catch e {
    if call is :pause(_) and reply is :granted(grant) {
      _ = exchange(socket, :release(Release { id: grant.id }))
    }

    fail e
  }

  match reply {
    :granted(_) | :released | :status(_) => 0
    :refused(_) | :not_held => 1
    :invalid(_) => 2
  }
}

fn print_reply(reply: Reply, as_json: Bool) {
  if as_json {
    io.write_stdout("{json.encode(reply)}\n")
  } else if reply is :status(_) {
    io.write_stdout(report.describe(reply))
  } else {
    // Only the id goes to standard output, for a script to keep.
    if reply is :granted(grant) { io.write_stdout("{grant.id}\n") }
    if reply is not :released { io.print_error(report.describe(reply).trim_end()) }
  }
}

fn exchange(socket: Path, call: Call) -> Reply {
  wait: Duration = if call is :pause(request) { request.wait } else { 0s }
  tasks.limit_waits(wait + reply_allowance, () => {
    connection = net.connect_at(socket)
    connection.add("{json.encode(call)}\n")
    var lines = streams.LineReader.new(system.no_limit)
    if not connection.next_line(edit lines) { fail error.other("the wrapper hung up") }
    json.decode<Reply>(lines.line())
  })
}

// The control socket, which passes calls to the supervisor and sends back its answers.
import conns { Conns }
import json
import net { Net }
import tasks
import unix { Process }
import ./protocol { Invalid, Reply }
import ./requests { Answer, Extension, Id }
import ./supervisor { Supervisor }

// This is several times what a command line can hold.
const max_call_bytes = 16 << 20

const max_callers = 10_000

// Calls are taken in until there's a gap this long, or for at most `max_burst`.
const burst_gap = 200us
const max_burst = 50ms

// Each wait looks at every connection. With this many, it's too slow to accept callers one by one.
const many_callers = 1000

pub type Control {
  listener: net.Conn,
  pub readonly capacity: Capacity,

  // A connection's key is also the id of the request that it makes.
  connections: Conns<Id>,
  connection_count: Int = 0,
  next_id: Id,

  // What has arrived on each connection whose line isn't complete yet.
  partial_calls: Map<Id, List<u8>>,

  // Events that were read early, to look for callers that have hung up.
  backlog: Deque<conns.Event<Id>> = Deque(),

  // Extensions wait here for the end of their burst, each with its connection's key.
  extensions: Map<Id, Extension> = Map(),

  // Replies wait here for the supervisor's next step, so that "released" comes after the thaw.
  replies: List<(Id, Reply)> = [],
}

pub fn Control.listen(socket: Path) -> Control {
  capacity = capacity_for(caller_limit())
  limits = conns.Limits {
    max_unsent_bytes: max_call_bytes,
    max_connections: capacity.callers,
    idle_timeout: forever,
    write_timeout: 30s,
  }

  Control {
    listener: net.listen_at(socket),
    capacity,
    connections: Conns<Id>.new(limits),
    // Ids start anywhere, so that one from before a restart doesn't release someone else's pause.
    next_id: 1 + Random.below(1_000_000_000),
    partial_calls: Map(),
  }
}

type CallerLimit = Int where 1 <= it <= max_callers

// `room` is how many of the callers may be waiting for a pause. The rest let a release in.
pub data Capacity { callers: Size, room: Size }

fn capacity_for(limit: CallerLimit) -> Capacity {
  claim result.room * 10 >= limit * 9 and result.room < result.callers

  room = (limit * 9).ceil_div(10)
  Capacity { callers: max(limit, room + 1), room }
}

// Callers get only half of the descriptors, since checking and thawing the job need some too.
fn caller_limit() -> CallerLimit {
  :ok(descriptors, _) = Process.resource_limit(:files) else return max_callers
  (descriptors / 2).clamp(1, max_callers)
}

// Sends replies, and returns once `serve` has something to do. Canceling it loses nothing.
pub fn Control.wait(edit self) {
  if @backlog.is_empty() { @connections.wait_and_accept([@listener.id()]) }
}

// A wait accepts only one connection. So this takes in the rest of a burst too, which can then
// share one check of the job. A burst isn't allowed to hold up the end of a round.
pub fn Control.serve(edit self, edit supervisor: Supervisor) {
  deadline = Clock.monotonic() + max_burst
  while @handle_events(edit supervisor) {
    now = Clock.monotonic()
    if now >= deadline or supervisor.rounds.is_over(now) { break }
    tasks.limit_waits(burst_gap, () => @wait())
  }

  @answer_extensions(edit supervisor)
}

fn Control.answer_extensions(edit self, edit supervisor: Supervisor) {
  extensions = replace(edit @extensions, Map())
  answers = supervisor.extend(extensions.values())
  for index, id in extensions.keys() {
    @reply(id, answers[index].map(protocol.reply_for) else :not_held)
  }
}

// Returns whether there were any.
fn Control.handle_events(edit self, edit supervisor: Supervisor) -> Bool {
  var were_any = false
  while (@backlog.pop_front() else @connections.next()) is some(event) {
    were_any = true
    if event is :closed(_, _) { @connection_count -= 1 }
    match take event {
      :accepted(connection, _) => {
        @admit(take connection)
        if @connection_count >= many_callers { @admit_queued() }
      }
      :data(id, bytes) => @receive(id, bytes, edit supervisor)
      :read_closed(id) | :closed(id, _) => {
        supervisor.withdraw(id)
        is_owed_reply = @extensions.has(id) or @replies.any(pending => pending.0 == id)
        if not is_owed_reply { @hang_up(id) }
      }
      :writable(_) => {}
    }
  }

  were_any
}

fn Control.admit(edit self, take connection: net.Conn) {
  if @connections.add(@next_id, take connection) {
    @partial_calls[@next_id] = []
    @connection_count += 1
  }

  @next_id += 1
}

fn Control.admit_queued(edit self) {
  tasks.limit_waits(burst_gap, () => {
    while @connection_count < @capacity.callers {
      :ok(connection) = Net.accept(@listener) else break
      @admit(take connection)
    }
  })
}

fn Control.receive(edit self, id: Id, bytes: [u8], edit supervisor: Supervisor) {
  var line = @partial_calls.swap_remove(id) else return
  (part, after_newline) = bytes.cut('\n')
  line.extend(part)
  if line.size > max_call_bytes {
    @reply(id, :invalid(Invalid { message: "the call is too long" }))
  } else if after_newline is none {
    @partial_calls[id] = line
  } else {
    @dispatch(id, line, edit supervisor)
  }
}

fn Control.dispatch(edit self, id: Id, line: [u8], edit supervisor: Supervisor) {
  call = protocol.read_call(line) catch e { return @reply(id, :invalid(e)) }
  match call {
    :pause(request) => supervisor.ask(id, request)
    :extend(extension) => @extensions[id] = extension
    :release(pause) => @reply(id, if supervisor.release(pause.id) { :released } else { :not_held })
    :status => {
      status = protocol.status_of(supervisor.book, supervisor.rounds, Clock.monotonic())
      @reply(id, :status(status))
    }
  }
}

fn Control.reply(edit self, id: Id, take reply: Reply) { @replies.push((id, reply)) }

// A caller may hang up during the very check that grants its request. It would never learn of that
// pause, so this releases it, and returns the other answers. The hang-up stays in the backlog, so
// the next step comes at once.
pub fn Control.release_unclaimed(
  edit self,
  take answers: List<Answer>,
  edit supervisor: Supervisor,
) -> List<Answer> {
  if answers.all(answer => answer.refusal is not none) { return answers }

  tasks.limit_waits(0s, () => @connections.wait())  // This looks once, without waiting.
  var gone = Set<Id>()
  while @connections.next() is some(event) {
    if event is :read_closed(id) | :closed(id, _) { gone.add(id) }
    @backlog.push_back(take event)
  }

  for answer in answers {
    if gone.has(answer.id) { _ = supervisor.release(answer.id) }
  }

  answers.filter(answer => not gone.has(answer.id))
}

// Sends these answers, and the replies to the calls that have been served.
pub fn Control.send_answers(edit self, answers: [Answer]) {
  for answer in answers { @reply(answer.id, protocol.reply_for(answer)) }

  replies = replace(edit @replies, [])
  for (id, reply) in replies {
    // A first send is never refused as full, so this only fails if the caller has gone.
    _ = @connections.send(id, "{json.encode(reply)}\n")
    @hang_up(id)
  }

  // A caller whose call was too long may still be writing it, which would fail if it were cut off.
  @free_connections(replies.filter_map(((id, reply)) => if reply is :invalid(_) {
    none
  } else {
    id
  }))
}

// A hang-up waits 2 s for the caller's own, so a crowd that's slow to read would keep others out.
// On a Unix socket, what has been written can still be read after an abort.
fn Control.free_connections(edit self, answered: [Id]) {
  if answered.is_empty() { return }
  tasks.limit_waits(0s, () => @connections.wait())  // This writes once, without waiting.
  for id in answered {
    if @connections.unsent_bytes(id) == 0 { @connections.abort(id) }
  }
}

fn Control.hang_up(edit self, id: Id) {
  @partial_calls.swap_remove(id)
  @connections.close(id)
}

// Gives the last replies a moment to go out.
pub fn Control.close(take self) {
  for id in @partial_calls.keys() { @hang_up(id) }

  tasks.limit_waits(1s, () => {
    while not @connections.is_empty() and not tasks.is_canceled() {
      if @connections.next() is none { @connections.wait() }
    }
  })
}

// Runs the supervisor beside a plain model of the rules in NOTES.md, on drawn events. The model
// learns only when the job was checked, and works out every answer from that.
import sim
import tasks
import ./fake_kernel { FakeKernel, Table, World, keeper_pid, leader_pid }
import ./job { Job }
import ./locks { Cause, Mode, Need }
import ./requests { Answer, Extension, Grant, Id, Period, Refusal, Request }
import ./samples { lock_on, need }
import ./splits { Census }
import ./supervisor { Supervisor }
import ./waits { Wait }
import ./kernel { Kernel }

with World = Table.new(), Kernel = FakeKernel {}

const slice = 10ms
const watch_interval = 100ms

// A simulated sleep takes at least 1ms, and each of the job's three generations needs one to stop.
const check_time = 3ms

// Each call of the fake kernel goes through every process, so thousands would take minutes.
const max_remains = 5

type File = Int where 1 <= it <= 3
type Room = Int where 1 <= it <= 9000
data Use { file: File, mode: Mode }
type Uses = List<Use> where 1 <= it.size <= 3

fn needs_of(uses: [Use]) -> List<Need> { uses.map(use => need(use.file, use.mode)) }

// An extension of the id that `choice` picks.
data Addition { choice: u8, hold_ms: u8?, uses: Uses? }
  where hold_ms is not none or uses is not none

fn Addition.files(self) -> List<Use> {
  if @uses is some(uses) { uses } else { [] }
}

fn Addition.hold(self) -> Period? { 1ms * (Int(try @hold_ms) + 1) }

type Event =
  | ask(uses: Uses, wait_ms: u8, hold_ms: u8)
  | gather(uses: Uses, wait_ms: u8, hold_ms: u8, gather_ms: u8)
  | hang_up(choice: u8)
  | release(choice: u8)
  | extend(List<Addition>)
  | job_locks(Use)
  | job_unlocks(File)
  | job_ends_orphan
  | keeper_clears_orphans
  | worker_leaves_cpu(File)
  | planner_locks(Use)
  | planner_unlocks(File)
  | continue_from_outside
  | lock_between_stops(Use)
  | forward_signal
  | pass(ms: u8)

data Caller {
  id: Id,
  uses: Uses,
  asked: MonotonicTime,
  deadline: MonotonicTime,
  hold: Duration,
  gather: Duration?,

  // What each check found in its way, and when.
  checks: List<(MonotonicTime, Set<Cause>)> = [],
}

// What a check finds is charged until the next check, or until `end`.
fn Caller.waits(self, end: MonotonicTime) -> Map<Cause, Duration> {
  var charged = Map<Cause, Duration>()
  for index, (from, causes) in @checks {
    until = @checks.get(index + 1)?.0 else end
    for cause in causes { charged.get_or_insert(cause, 0s) += until - from }
  }

  charged
}

data Promise { id: Id, uses: List<Use>, until: MonotonicTime }

fn Promise.add(edit self, added: Use) {
  if @uses.all(use => use.file != added.file) { @uses.push(added) }
  for edit use in @uses {
    if use.file == added.file and use.mode is :shared { use.mode = added.mode }
  }
}

// A planner's lock, which has no known holder.
data OutsideLock { use: Use, is_job_frozen_since: Bool }

// A round of gathering. Its last check found locks on these files in somebody's way.
data Round { since: MonotonicTime, until: MonotonicTime, files: List<File> = [] }

data Outcome { refusal: Refusal?, waited: Duration, waits: Map<Cause, Duration> }

table holder_of(path: Str) -> Str {
  "/1" => "job (pid 3)"
  "/2" => "job (pid 4)"
  else => "job (pid 5)"
}

fn by_cause(waits: [Wait]) -> Map<Cause, Duration> {
  expect waits.map(wait => -wait.waited).is_sorted()
  expect waits.all(wait => wait.cause is :lock(lock) and wait.detail == holder_of(lock.path))
  var charged = Map<Cause, Duration>()
  for wait in waits { charged[wait.cause] = wait.waited }
  expect charged.size == waits.size
  charged
}

fn outcome_of(answer: Answer) -> Outcome {
  expect answer.waits.all(wait => 0s <= wait.waited <= answer.waited)
  Outcome { refusal: answer.refusal, waited: answer.waited, waits: by_cause(answer.waits) }
}

type Model {
  room: Room,
  callers: List<Caller> = [],
  promises: List<Promise> = [],
  held: Map<Int, Mode> = Map(),
  ids: List<Id> = [],

  // The job has mapped these files, and no descriptor shows its locks on them.
  mapped: List<File>,
  outside_locks: List<OutsideLock> = [],

  // The waits of each request that has been answered or withdrawn.
  history: List<Map<Cause, Duration>> = [],

  // When the next check may start, and when it has to if anyone is waiting for it.
  check_from: MonotonicTime = MonotonicTime.distant_past(),
  check_by: MonotonicTime = MonotonicTime.distant_future(),

  // A check that lets the job go owes it half of its own length to run in, whoever asks meanwhile.
  owed_until: MonotonicTime = MonotonicTime.distant_past(),

  // When something else continued the paused job, if it hasn't been checked since.
  continued: MonotonicTime? = none,

  round: Round? = none,
  rest_until: MonotonicTime = MonotonicTime.distant_past(),
  has_pending_signal: Bool = false,
}

fn Model.blockers(self, uses: [Use]) -> Set<Cause> {
  blamed =
    @outside_locks.filter(lock => @mapped.has(lock.use.file) and not lock.is_job_frozen_since)
  counted = @held.map((file, mode) => Use { file, mode }) + blamed.map(lock => lock.use)
  var found = Set<Cause>()
  for Use { file, mode } in counted {
    if uses.any(use => use.file == file and (mode, use.mode) != (:shared, :shared)) {
      found.add(lock_on(file, mode))
    }
  }

  found
}

fn Model.note_run(edit self) {
  for edit lock in @outside_locks { lock.is_job_frozen_since = false }
}

fn Model.unmapped(self, uses: [Use]) -> List<Use> { uses.filter(use => not @mapped.has(use.file)) }

// A check only looks for mapped locks if someone could otherwise have a pause.
fn Model.finds_mapped(self, wanted: [List<Use>]) -> Bool {
  wanted.any(uses => @blockers(@unmapped(uses)).is_empty())
}

fn Model.is_held(self, id: Id, now: MonotonicTime) -> Bool {
  @promises.any(promise => promise.id == id and now < promise.until)
}

fn Model.note_check(edit self, now: MonotonicTime) {
  wanted = @promises.map(promise => promise.uses) + @callers.map(caller => caller.uses)
  finds_mapped = @finds_mapped(wanted)
  for index in 0..@callers.size {
    uses = @callers[index].uses
    found = if finds_mapped { @blockers(uses) } else { @blockers(@unmapped(uses)) }
    @callers[index].checks.push((now, found))
  }
}

// The latest time for the next step.
fn Model.due(self) -> MonotonicTime {
  checked = @callers.filter(caller => not caller.checks.is_empty())
  var times = @promises.map(promise => promise.until) + checked.map(caller => caller.deadline)
  if not @callers.is_empty() { times.push(@check_by) }
  if @continued is some(since) { times.push(since + watch_interval) }
  if @round is some(round) { times.push(round.until) }
  times.min() else MonotonicTime.distant_future()
}

// Returns the answers that a step from `started` to `now` has to give.
fn Model.step(
  edit self,
  started: MonotonicTime,
  now: MonotonicTime,
  has_checked: Bool,
) -> Map<Id, Outcome> {
  var outcomes = Map<Id, Outcome>()
  @promises.retain(promise => started < promise.until)
  if has_checked {
    @continued = none
    @note_check(now)
    @promises = @promises.filter(promise => @blockers(promise.uses).is_empty())
    for caller in copy @callers {
      if not @blockers(caller.uses).is_empty() { continue }
      @promises.push(Promise { id: caller.id, uses: caller.uses, until: now + caller.hold })
      outcomes[caller.id] = @finish(caller.id, none, now)
    }
  }

  refusal: Refusal = if @promises.is_empty() { :timed_out } else { :paused_for_others }
  for caller in copy @callers {
    if now < caller.deadline or caller.checks.is_empty() { continue }
    outcomes[caller.id] = @finish(caller.id, refusal, now)
  }

  // Only a caller who has just had their first check can be turned away, the latest first.
  for caller in @callers.reversed() {
    if has_checked and caller.checks.size == 1 and @callers.size > @room {
      outcomes[caller.id] = @finish(caller.id, :too_many_waiting, now)
    }
  }

  @update_round(started, now, has_checked)
  outcomes
}

// Returns the answers to extensions that share a check from `started` to `now`.
fn Model.extend(
  edit self,
  additions: [(Id, Addition)],
  started: MonotonicTime,
  now: MonotonicTime,
) -> List<Outcome?> {
  timely = additions.filter(((id, _)) => @is_held(id, started))
  wanted = timely.map(each => each.1.files()) + @promises.map(promise => promise.uses)
  finds_mapped = @finds_mapped(wanted)
  if not timely.is_empty() and @continued.take() is not none {
    @promises = @promises.filter(promise => @blockers(promise.uses).is_empty())
  }

  var outcomes = List<Outcome?>.filled(additions.size, none)
  for index, (id, addition) in additions {
    if not @is_held(id, started) { continue }
    place = @promises.find_where(promise => promise.id == id) else panic("it's held")
    uses = @promises[place].uses + addition.files()
    found = @blockers(if finds_mapped { uses } else { @unmapped(uses) })
    waits = Map.of(found.keys(), cause => (cause, 0s))
    refusal: Refusal? = if @blockers(uses).is_empty() { none } else { :paused_for_others }
    @history.push(waits)
    outcomes[index] = Outcome { refusal, waited: now - started, waits }
    if refusal is not none { continue }

    edit promise = @promises[place]
    for use in addition.files() { promise.add(use) }
    if addition.hold() is some(hold) and now + hold > promise.until { promise.until = now + hold }
  }

  for index, (id, _) in additions {
    if not @is_held(id, now) { outcomes[index] = none }
  }

  outcomes
}

fn Model.end_round(edit self, now: MonotonicTime) {
  if edit @round is some(round) { round.until = min(round.until, now) }
}

fn Model.update_round(edit self, started: MonotonicTime, now: MonotonicTime, has_checked: Bool) {
  if not @promises.is_empty() {
    @round = none
    return
  }

  limits = @callers.filter_map(caller => caller.gather).sorted()
  if has_checked {
    uses = @callers.flat_map(caller => caller.uses)
    files = uses.filter(use => not @blockers([use]).is_empty()).map(use => use.file)
    may_start = @round is none and started >= @rest_until and not @has_pending_signal
    if may_start and not files.is_empty() and limits is [shortest, ..] {
      @round = Round { since: now, until: now + shortest }
    }

    if edit @round is some(round) { round.files = files }
  }

  round = @round else return
  if now >= round.until or limits.is_empty() or round.files.is_empty() {
    @rest_until = now + (now - round.since)
    @round = none
  }
}

fn Model.finish(edit self, id: Id, refusal: Refusal?, now: MonotonicTime) -> Outcome {
  caller = @callers.remove(@callers.find_where(each => each.id == id) else panic("it's waiting"))
  @history.push(caller.waits(now))
  Outcome { refusal, waited: now - caller.asked, waits: caller.waits(now) }
}

// Any id that has been asked for, newest first, whatever has become of it.
fn Model.pick(self, choice: u8) -> Id? {
  if @ids.is_empty() { none } else { @ids.reversed()[Int(choice) % @ids.size] }
}

type Run {
  supervisor: Supervisor,
  model: Model,

  // File n is locked by workers[n - 1].
  workers: List<Int>,

  // The second worker is the first one's child. If this is set so is the third, and if not it's the
  // second one's.
  has_siblings: Bool,

  // Each of the planners' locks is taken by a new process, as by `flock 9`.
  next_taker: Int = 100,

  // The wrapper's loop steps after each burst of calls, and otherwise only when it's asked to.
  has_calls: Bool = false,
  was_paused: Bool = false,
}

// The kernel's table names no holder for the job's locks on the files in `unnamed`.
fn Run.new(mapped: [File], unnamed: [File], room: Room, has_siblings: Bool) -> Run {
  sim.set_max_delay(0ms)  // The model expects each deadline to be met.
  child = World.fork(leader_pid)
  workers: List<Int> = [
    leader_pid,
    child,
    World.fork(if has_siblings { leader_pid } else { child }),
  ]
  for file in unnamed { World.hide_name(workers[file - 1]) }
  for file in mapped {
    World.map_file(workers[file - 1], file)
    World.hide_descriptors(workers[file - 1])
  }

  supervisor = Supervisor.new(Job.new(keeper_pid), slice, room)
  Run { supervisor, model: Model { room, mapped }, workers, has_siblings }
}

fn Run.can_run(self, file: File) -> Bool { World.pids(:active).has(@workers[file - 1]) }

fn Run.ask(edit self, uses: Uses, wait_ms: u8, hold_ms: u8, gather: Period?) {
  now = Clock.monotonic()
  (id, wait, hold) = (@model.ids.size, 1ms * Int(wait_ms), 1ms * (Int(hold_ms) + 1))
  @supervisor.ask(id, Request { needs: needs_of(uses), wait, hold, gather })
  @has_calls = true
  @model.ids.push(id)
  @model.callers.push(Caller { id, uses, asked: now, deadline: now + wait, hold, gather })
  @model.check_from = max(now, @model.owed_until)
  @model.check_by = @model.check_from
}

fn Run.extend(edit self, additions: [(Id, Addition)]) {
  (started, sent) = (Clock.monotonic(), World.signals().size)
  answers = @supervisor.extend(additions.map(((id, addition)) => {
    Extension { id, hold: addition.hold(), needs: needs_of(addition.files()) }
  }))

  expect answers.map(answer => answer.map(outcome_of))
    == @model.extend(additions, started, Clock.monotonic())
  expect World.signals()[sent..].all(signal => signal.1 is :stop)
  for index, answer in answers {
    given = answer else continue
    expect given.id == additions[index].0 and World.pids(:active).is_empty()
  }
}

fn Run.apply(edit self, event: Event) {
  now = Clock.monotonic()
  if event is :hang_up(_) | :release(_) | :extend(_) | :forward_signal { @has_calls = true }
  match event {
    :ask(uses, wait_ms, hold_ms) => @ask(uses, wait_ms, hold_ms, none)
    :gather(uses, wait_ms, hold_ms, ms) => @ask(uses, wait_ms, hold_ms, 1ms * (Int(ms) + 1))
    :hang_up(choice) => {
      id = @model.pick(choice) else return
      @supervisor.withdraw(id)
      if @model.callers.any(caller => caller.id == id) { _ = @model.finish(id, none, now) }
      if @model.callers.all(caller => caller.gather is none) { @model.end_round(now) }
    }
    :release(choice) => {
      id = @model.pick(choice) else return
      expect @supervisor.release(id) == @model.is_held(id, now)
      @model.promises.retain(promise => promise.id != id)
    }
    :extend(additions) => @extend(additions.map(each => (@model.pick(each.choice) else -1, each)))
    :job_locks(use) => if @can_run(use.file) {
      World.unlock(@workers[use.file - 1])
      World.lock_as(@workers[use.file - 1], use.file, use.mode)
      @model.held[use.file] = use.mode
    }
    :job_unlocks(file) => if @can_run(file) {
      World.unlock(@workers[file - 1])
      @model.held.swap_remove(file)
    }
    :job_ends_orphan => if @can_run(1) and World.pids(:exited).size < max_remains {
      World.leave_remains()
    }
    :keeper_clears_orphans => World.clear_remains()
    :worker_leaves_cpu(file) => World.leave_cpu(@workers[file - 1])
    :planner_locks(use) => {
      World.lock_outside(@next_taker, use.file, use.mode)
      @next_taker += 1
      is_job_frozen_since = @was_paused and @model.continued is none
      @model.outside_locks.push(OutsideLock { use, is_job_frozen_since })
    }
    :planner_unlocks(file) => {
      World.unlock_outside(file)
      @model.outside_locks.retain(lock => lock.use.file != file)
    }
    :continue_from_outside => if @was_paused {
      @model.note_run()
      for pid in @workers[1..] { World.set_state(pid, :active) }
      @model.continued = @model.continued else now
    }
    :lock_between_stops(use) => if @was_paused {
      @apply(:continue_from_outside)
      @apply(:job_locks(use))
      for pid in @workers[1..] { World.set_state(pid, :stopped) }
    }
    :forward_signal => {
      @supervisor.forward(:hup)
      @model.has_pending_signal = true
      @model.end_round(now)
    }
    :pass(ms) => @pass(1ms * Int(ms))
  }
}

fn Run.pass(edit self, duration: Duration) {
  end = Clock.monotonic() + duration
  if replace(edit @has_calls, false) { @step() }
  loop {
    (now, idle_time) = (Clock.monotonic(), @supervisor.idle_time())
    expect now + idle_time <= max(@model.due(), now)
    if now + idle_time > end { break }
    _ = tasks.sleep(idle_time)
    @step()
  }

  _ = tasks.sleep(end - Clock.monotonic())
}

fn Run.step(edit self) {
  (started, listings, sent) = (Clock.monotonic(), World.listing_count(), World.signals().size)
  answers = @supervisor.step()
  (now, has_checked) = (Clock.monotonic(), World.listing_count() > listings)
  expect now - started <= check_time
  if @model.round is some(round) and started >= round.until {
    expect not has_checked
  } else {
    expect has_checked or @model.callers.is_empty() or started < @model.check_by
  }

  expect not has_checked or started >= @model.check_from
  expect not has_checked or started >= @model.owed_until

  expected = @model.step(started, now, has_checked)
  expect answers.size == expected.size
  expect Map.of(answers, answer => (answer.id, outcome_of(answer))) == expected
  expect @supervisor.book.grants == @model.promises.map(promise => {
    Grant { id: promise.id, needs: needs_of(promise.uses), expires: promise.until }
  })

  @expect_totals()

  kept = @kept_workers()
  census = @model.round.map(_ => Census { stopped: kept.size, running: 3 - kept.size })
  expect @supervisor.rounds.under_way(now)?.split.census == census

  is_paused = not @model.promises.is_empty()
  if is_paused {
    expect World.signals()[sent..].all(signal => signal.1 is :stop)
    if @model.continued is none {
      expect World.pids(:active).is_empty()
      expect @model.promises.all(promise => @model.blockers(promise.uses).is_empty())
    }
  } else {
    expect World.pids(:stopped) == kept
    expect World.signals()[sent..].all(((pid, kind)) => kind is :stop or not kept.has(pid))
    @model.has_pending_signal = false
    @model.note_run()
    @model.continued = none
    if has_checked { @model.owed_until = now + (now - started) / 2 }
  }

  if has_checked or is_paused != @was_paused {
    @model.check_from = if is_paused { now } else { now + slice / 2 }
    @model.check_by = now + if is_paused { watch_interval } else { slice * 3 / 2 }
  }

  @was_paused = is_paused
}

// The workers that a round keeps stopped: neither they nor their ancestors are holders.
fn Run.kept_workers(self) -> List<Int> {
  round = @model.round else return []
  lineages: List<List<File>> = [[1], [2, 1], if @has_siblings { [3, 1] } else { [3, 2, 1] }]
  clear = lineages.filter(lineage => not lineage.any(file => round.files.has(file)))
  clear.map(lineage => @workers[lineage[0] - 1])
}

fn Run.expect_totals(self) {
  totals = @supervisor.book.totals.longest_first()
  charged = by_cause(totals.map(total => total.wait))
  expect charged.size == Set.of(@model.history.flat_map(waits => waits.keys())).size
  for total in totals {
    shares = @model.history.filter_map(waits => waits.get(total.wait.cause))
    expect total.requests == shares.size
    expect total.wait.waited.micros() == shares.sum(share => share.micros())
  }
}

// Returns once every wait and hold is over.
fn play(
  events: [Event],
  mapped: [File],
  unnamed: [File],
  room: Room = 9000,
  has_siblings: Bool = false,
) {
  var run = Run.new(mapped, unnamed, room, has_siblings)
  for index, event in events {
    run.apply(event)

    // After thousands of calls with no sleep, the simulator would move the clock in mid-step.
    if index % 32 == 31 { _ = tasks.sleep(1ms) }
  }

  run.pass(600ms)
  expect run.model.callers.is_empty() and run.model.promises.is_empty()
  expect World.pids(:stopped).is_empty()

  run.pass(1100ms)  // Parents are watched for a second more.
  expect run.supervisor.idle_time() == forever
}

// Each scene changes the job's locks, makes a request, and then lets anything happen. A plain list
// of events seldom has a request that waits.
data Scene { lock: Use, uses: Uses, wait_ms: u8, hold_ms: u8, pause_ms: u8, then: List<Event> }

fn events_of(scene: Scene, gather_ms: u8?) -> List<Event> {
  start: List<Event> = [
    :job_locks(scene.lock),
    match gather_ms {
      none => :ask(scene.uses, scene.wait_ms, scene.hold_ms)
      some(ms) => :gather(scene.uses, scene.wait_ms, scene.hold_ms, ms)
    },
    :pass(scene.pause_ms),
  ]
  start + scene.then
}

test "every promise is kept, whatever the callers and the job do" (
  scenes: List<Scene>,
  mapped: List<File>,
  unnamed: List<File>,
) {
  play(scenes.flat_map(scene => events_of(scene, none)), mapped, unnamed)
}

test "every promise is kept when the room is small" (
  scenes: List<Scene>,
  mapped: List<File>,
  unnamed: List<File>,
) {
  play(scenes.flat_map(scene => events_of(scene, none)), mapped, unnamed, room: each(1, 2))
}

test "every promise is kept when most requests gather" (
  scenes: List<(Scene, u8?)>,
  mapped: List<File>,
  unnamed: List<File>,
  has_siblings: Bool,
) {
  events = scenes.flat_map(((scene, gather_ms)) => events_of(scene, gather_ms))
  play(events, mapped, unnamed, each(1, 9000), has_siblings)
}

// The scenes above seldom disturb a pause that then lasts until the job is next looked at.
test "a paused job that has run is checked again, whatever state it's left in" (
  uses: Uses,
  lock: Use,
  then: List<Event>,
  mapped: List<File>,
  unnamed: List<File>,
) {
  disturbance = each(Event.continue_from_outside, Event.lock_between_stops(lock))
  start: List<Event> = [:ask(uses, 0, 255), :pass(10), disturbance, :job_locks(lock)]
  play(start + then, mapped, unnamed)
}

test "a planner's lock on a mapped file is blamed on the job only once the job has run" (
  lock: Use,
  use: Use,
  before: Event,
  between: Event,
  then: List<Event>,
) {
  start: List<Event> = [
    before,
    :job_locks(lock),
    :ask([use], 0, 255),
    :pass(10),
    :planner_locks(use),
  ]
  more = Addition { choice: 0, hold_ms: 255, uses: [use] }
  extension: List<Event> = [between, each(Event.ask([use], 0, 255), :extend([more])), :pass(10)]
  play(start + extension + then, [1, 2, 3], [1, 2, 3])
}

// Drawn scenes seldom extend a pause that's still held.
test "every promise is kept when two pauses are extended again and again" (
  lock: Use,
  first: Use,
  second: Use,
  turns: List<(Event, Addition, Addition)>,
  mapped: List<File>,
  unnamed: List<File>,
) {
  var events: List<Event> = [:job_locks(lock), :ask([first], 0, 99), :ask([second], 0, 255)]
  for (between, one, other) in turns { events.append([:pass(10), between, :extend([one, other])]) }

  play(events, mapped, unnamed)
}

test "a request is answered exactly after a long burst of signals" {
  use = Use { file: 1, mode: :exclusive }
  start: List<Event> = [:job_locks(use), :ask([use], 0, 0), :pass(0)]
  play(start + List.filled(each(145..155), Event.forward_signal) + [:ask([use], 0, 0)], [], [])
}

test "a planner's lock costs it nothing when an orphan from before its pause is cleared away" {
  use = Use { file: 1, mode: :exclusive }
  start: List<Event> = [:job_ends_orphan, :ask([use], 0, 255), :pass(10), :planner_locks(use)]
  play(start + [:keeper_clears_orphans, :ask([use], 0, 0)], [1], [1])
}

test "a planner's lock costs it nothing when a stopped process is slow to leave the CPU" {
  use = Use { file: 1, mode: :exclusive }
  start: List<Event> = [:ask([use], 0, 255), :pass(10), :planner_locks(use)]
  play(start + [:worker_leaves_cpu(1), :ask([use], 0, 0)], [1], [1])
}

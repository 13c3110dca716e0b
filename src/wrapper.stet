// The wrapper's event loop, which runs for as long as the job does.
import exec
import io
import serving
import sockets { SignalQueue }
import tasks
import unix { SignalKind }
import ./control { Control }
import ./kernel { Kernel }
import ./launch
import ./report
import ./supervisor { Supervisor }

// Returns the job's exit code.
pub fn run(socket: Path, slice: Duration, program: Setting, arguments: [Text]) -> u8 {
  // Only these signal the job, and `close`, which ignores grants, waits until it has ended.
  claim never uses Kernel.signal except [
    Supervisor.step,
    Supervisor.extend,
    Supervisor.forward,
    Supervisor.close,
  ]
  claim before Supervisor.close { serve returned _ }

  // The socket comes first, so that a second wrapper fails before it starts a second job.
  var control = Control.listen(socket)
  (child, job) = launch.start(program, arguments)

  // With this, a log that nobody reads can't block the loop while the job is frozen. It has to come
  // after the launch, or the job would lose most of its environment.
  _serving = serving.begin()
  var supervisor = Supervisor.new(job, slice, control.capacity.room)
  exit_code = sockets.receive_signals([:term, :int, :hup, :quit, :tstp], signals => {
    serve(edit control, edit supervisor, child, signals)
  })

  control.send_answers(supervisor.close())
  control.close()
  summary = report.total_lines(supervisor.book.totals.longest_first())
  if not summary.is_empty() { io.print_error("lockpause: {summary.trim_end()}") }
  exit_code
}

fn serve(
  edit control: Control,
  edit supervisor: Supervisor,
  child: exec.Child,
  signals: SignalQueue,
) -> u8 {
  // The loop only waits for as long as the supervisor has just said it may.
  claim before wait_for_event(limit: limit) {
    last Supervisor.idle_time returned idle_time and limit == idle_time
  }

  // Before it waits again, it has acted on whatever woke it, and passed the answers on.
  claim before Supervisor.idle_time {
    after wait_for_event returned _ { Supervisor.step called }
  }

  claim before Supervisor.idle_time {
    after Control.serve returned _ { Supervisor.step called }
  }

  claim before Supervisor.idle_time {
    after Supervisor.forward returned _ { Supervisor.step called }
  }

  claim before Supervisor.idle_time {
    after Supervisor.step returned _ { Control.send_answers called }
  }

  loop {
    (end, signal) = wait_for_event(edit control, child, signals, supervisor.idle_time())
    if exit_code_of(end) is some(exit_code) { return exit_code }

    // Ctrl-Z is ignored, since a suspended wrapper couldn't end a pause.
    if signal is some(kind) and kind is not :tstp { supervisor.forward(kind) }

    control.serve(edit supervisor)
    answers = control.release_unclaimed(supervisor.step(), edit supervisor)
    control.send_answers(answers)
  }
}

fn wait_for_event(
  edit control: Control,
  child: exec.Child,
  signals: SignalQueue,
  limit: Duration,
) -> (exec.StopResult, SignalKind?) {
  claim tasks.Tasks.sleep called
  claim before tasks.Tasks.sleep(_, amount) { amount <= max(limit.micros(), 0) }

  (_, end, signal, _) = tasks.race(
    () => control.wait(),
    () => exec.wait_for_end(child),
    () => signals.next(),
    () => tasks.sleep(limit),
  )

  (end, signal)
}

// Returns none if the job is still there.
fn exit_code_of(end: exec.StopResult) -> u8? {
  match end {
    :exited(code) => u8(code)
    :killed(signal) => u8(128 + signal)
    :timed_out => none
    :gone => panic("only this loop waits for the job")
  }
}

// Starts the job, in a tree that none of its processes can leave.
import error
import exec
import system
import unix { Terminal }
import ./job { Job }
import ./kernel

// The exit codes are a shell's.
pub data NotStarted { exit_code: u8, reason: LogLine }

// The runtime puts a keeper process between this one and the job. It adopts the job's orphans,
// lives until the last of them exits, and kills them all if this program is killed. If both are
// killed during a pause, nothing is left to do that, and a daemon of the job stays frozen.
pub fn start(program: Setting, arguments: [Text]) -> (exec.Child, Job) {
  options = exec.Start {
    // The job is in the background, where reading the terminal would stop it for good.
    input: if Terminal.is_terminal(:input) { :discard } else { :inherit },
    output: :inherit,
    error: :inherit,
    passes_inherited_fds: true,
    group: :tree(forever),
  }

  // A shell that became this program by exec may have left it children.
  earlier = own_children()
  child = match exec.start(exec.any_program(program, arguments), options) {
    :started(started) => started
    :failed(:missing) => fail NotStarted { exit_code: 127, reason: "no such program" }
    :failed(cause) => fail NotStarted { exit_code: 126, reason: "{cause}" }
    :not_runnable => fail NotStarted { exit_code: 126, reason: "it isn't a program" }
  }

  [keeper] = own_children().filter(pid => not earlier.has(pid))
    else fail error.other("/proc doesn't show the job. The kernel needs CONFIG_PROC_CHILDREN")

  (child, Job.new(keeper))
}

fn own_children() -> List<Int> {
  own = kernel.process(unix.Process.pid()) else fail error.other("/proc isn't mounted")
  kernel.children(own)
}

// The command line.
import cli
import io
import ./kernel { Kernel }
import ./launch
import ./procfs { Procfs }
import ./wrapper

// Pauses a background job at a moment when it holds none of the locks that urgent work needs.
type Action =
  | run(program: cli.Setting, arguments: cli.Rest, Run)  // run a job, and take requests to pause it

data Run {
  socket: cli.File,    // where to listen for requests
  slice: Slice = 5ms,  // about how long the job runs between checks
}

type Slice = Duration where it >= 1ms, "has to be at least 1ms"

Action is cli.Cli
Run is cli.Cli { socket as "-s --socket PATH" }

// As in env and timeout, this keeps the wrapper's own failures apart from the job's.
const wrapper_failed: u8 = 125

fn run(options: Run, program: cli.Setting, arguments: [Text]) -> u8 {
  with Kernel = Procfs {} {
    wrapper.run(options.socket.path(), options.slice, program.setting(), arguments) catch e {
      match e {
        launch.NotStarted(failure) => {
          io.report(failure.exit_code, "lockpause: can't run {program.text()}: {failure.reason}")
        }
        else => io.report(wrapper_failed, "lockpause: {e}")
      }
    }
  }
}

fn main() -> u8 {
  action = cli.read<Action>("lockpause") catch e { return cli.report(e) }
  match action {
    :run(program, arguments, options) => run(options, program, arguments.texts())
  }
}

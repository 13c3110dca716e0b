// The command line.
import cli
import file_details
import io
import ./client
import ./kernel { Kernel }
import ./launch
import ./locks { Mode, Need }
import ./protocol { Release }
import ./real_kernel { RealKernel }
import ./requests { Extension, Id, Request }
import ./wrapper

// Pauses a background job at a moment when it holds none of the locks that urgent work needs.
type Action =
  | run(program: cli.Setting, arguments: cli.Rest, Run)  // run a job, and take requests to pause it
  | pause(Pause)  // ask for a pause, and print its id
  | extend(id: Id, Extend)  // add time or files to a pause
  | release(id: Id, Target)  // end a pause
  | status(Target)  // show the requests, and the waiting so far

data Run {
  socket: cli.File,     // where to listen for requests
  slice: Period = 5ms,  // about how long the job runs between checks
}

data Pause {
  socket: cli.File,        // the wrapper's socket
  files: List<cli.File>,   // the files that will be locked for writing
  shared: List<cli.File>,  // a file that will only be locked for reading
  wait: MaxWait = 5s,      // how long to wait for a safe moment
  hold: Period = 60s,      // when the pause expires, if it isn't released
  gather: Period?,         // keep processes stopped as they come clear, for this long at a stretch
  json: Bool,              // print the reply as JSON
} where not files.is_empty() or not shared.is_empty(), "name at least one file"

data Extend {
  socket: cli.File,        // the wrapper's socket
  files: List<cli.File>,   // more files that will be locked for writing
  shared: List<cli.File>,  // another file that will only be locked for reading
  hold: Period?,           // keep the pause for at least this long from now
  json: Bool,              // print the reply as JSON
} where hold is not none or files.size + shared.size > 0, "give --hold or name a file"

data Target {
  socket: cli.File,  // the wrapper's socket
  json: Bool,        // print the reply as JSON
}

type Period = Duration where it >= 1ms, "has to be at least 1ms"
type MaxWait = Duration where it >= 0s, "can't be negative"

Action is cli.Cli
Run is cli.Cli { socket as "-s --socket PATH" }
Pause is cli.Cli { socket as "-s --socket PATH", files as "FILE" }
Extend is cli.Cli { socket as "-s --socket PATH", files as "FILE" }
Target is cli.Cli { socket as "-s --socket PATH" }

// As in env and timeout, this keeps the wrapper's own failures apart from the job's.
const wrapper_failed: u8 = 125

fn run(options: Run, program: cli.Setting, arguments: [Text]) -> u8 {
  {
    with Kernel = RealKernel.new() {
      wrapper.run(options.socket.path(), options.slice, program.setting(), arguments)
    }
  } catch e {
    match e {
      launch.NotStarted(failure) => {
        io.report(failure.exit_code, "lockpause: can't run {program.text()}: {failure.reason}")
      }
      else => io.report(wrapper_failed, "lockpause: {e}")
    }
  }
}

fn need_of(file: cli.File, mode: Mode) -> Need {
  name = file.text()
  Need { path: if name.starts_with("/") { name } else { "{io.real_path(".")}/{name}" }, mode }
}

// Warns of each file that doesn't exist.
fn needs_of(exclusive: [cli.File], shared: [cli.File]) -> List<Need> {
  for file in exclusive + shared {
    // Any other trouble with a file is for the wrapper to judge, since its rights may differ.
    is_missing = (file_details.metadata(file.path(), true) is none) catch _ { false }
    if is_missing {
      Log.line("lockpause: {file} doesn't exist, so for now it counts as unlocked")
    }
  }

  exclusive.map(file => need_of(file, :exclusive)) + shared.map(file => need_of(file, :shared))
}

fn pause(options: Pause) -> u8 {
  needs = needs_of(options.files, options.shared)
  request = Request { needs, wait: options.wait, hold: options.hold, gather: options.gather }
  client.run(options.socket.path(), :pause(request), options.json)
}

fn extend(id: Id, options: Extend) -> u8 {
  extension = Extension { id, hold: options.hold, needs: needs_of(options.files, options.shared) }
  client.run(options.socket.path(), :extend(extension), options.json)
}

fn perform(action: Action) -> u8 {
  match action {
    :run(program, arguments, options) => run(options, program, arguments.texts())
    :pause(options) => pause(options)
    :extend(id, options) => extend(id, options)
    :release(id, target) => client.run(target.socket.path(), :release(Release { id }), target.json)
    :status(target) => client.run(target.socket.path(), :status, target.json)
  }
}

fn main() -> u8 {
  action = cli.read<Action>("lockpause") catch e { return cli.report(e) }
  perform(action) catch e { io.report(3, "lockpause: {e}") }
}

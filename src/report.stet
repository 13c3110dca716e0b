// Words replies for people.
import printf
import ./locks { Cause }
import ./protocol { Entry, Reply, Status }
import ./waits { Total, Wait }

pub fn describe(reply: Reply) -> Text {
  match reply {
    :granted(grant) => line("granted after {length(grant.waited_ms)}") + wait_lines(grant.waits)
    :refused(refusal) => {
      line("refused after {length(refusal.waited_ms)}: {refusal.reason.message}")
        + wait_lines(refusal.waits)
    }
    :released => ""
    :not_held => line("no such pause: it may have expired, or been revoked or released")
    :status(status) => status_lines(status)
    :invalid(invalid) => line("invalid request: {invalid.message}")
  }
}

fn status_lines(status: Status) -> Text {
  var text = line(state_text(status))
  for entry in status.granted { text += entry_line("granted", entry) }
  for entry in status.waiting { text += entry_line("waiting", entry) }

  text + total_lines(status.totals)
}

fn state_text(status: Status) -> Text {
  match status.gathering {
    some(census) => "gathering: {census.stopped} stopped, {census.running} running"
    none => if status.granted.is_empty() { "running" } else { "paused" }
  }
}

fn entry_line(state: Str, entry: Entry) -> Text {
  files = entry.files.map(need => {
    if need.mode is :shared { "{need.path} (shared)" } else { "{need.path}" }
  })

  line("  {entry.id} {state}, {length(entry.remaining_ms)} left: {files.join(", ")}")
}

pub fn total_lines(totals: [Total]) -> Text {
  if totals.is_empty() { return "" }
  var text = line("waiting caused:")
  for total in totals {
    text += line(
      "  {wait_text(total.wait)}, over {total.requests.with_noun("request", "requests")}"
    )
  }

  text
}

fn wait_lines(all: [Wait]) -> Text { all.map(wait => line("  {wait_text(wait)}")).join("") }

fn wait_text(wait: Wait) -> Text {
  "{length(wait.waited)} {cause_text(wait.cause, wait.detail)}"
}

fn cause_text(cause: Cause, detail: Str) -> Text {
  match cause {
    :lock(lock) => "{lock.path}: {lock.mode.name} {lock.kind.name} held by {detail}"
    :unknown_file(file) => "{file.path} can't be looked up: {detail}"
    :unconfirmed => "the job can't be checked: {detail}"
  }
}

fn length(duration: Duration) -> Text { "{duration.round_down(1ms)}" }

// The names of files and processes may hold anything.
fn line(text: Str) -> Text { "{printf.replace_control_chars(text)}\n" }

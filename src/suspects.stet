// Tells the locks that the job may have taken from those that appeared while it was frozen.
import ./kernel { Process }
import ./lock_lines { Mark }

pub type Suspects {
  // The job as it was at the last reading of the machine's table.
  processes: List<Process>,

  // The locks that every reading has had since the job last ran. That's on any file and with any
  // holder, since a later request may name the file, and the holder may exit.
  pub readonly marks: Set<Mark>,
}

pub fn Suspects.new() -> Suspects { Suspects { processes: [], marks: Set() } }

// `marks` has every lock on the machine, as read after a freeze had returned `processes`.
pub fn Suspects.update(edit self, processes: [Process], marks: Set<Mark>) {
  claim every mark: Mark {
    @marks.has(mark) == (marks.has(mark) and not (old self).rules_out(mark, processes))
  }

  claim @processes == processes

  @marks = if @has_stayed_frozen(processes) { marks.intersection(@marks) } else { marks }
  @processes = processes
}

// The lock was missing from a reading, and the job hasn't run since.
pub spec fn Suspects.rules_out(self, mark: Mark, processes: [Process]) -> Bool {
  @has_stayed_frozen(processes) and not @marks.has(mark)
}

// A live process that has gone without a trace may have run.
fn Suspects.has_stayed_frozen(self, processes: [Process]) -> Bool {
  var earlier = kernel.footprint_of(@processes), now = kernel.footprint_of(processes)
  killed = Set.of(processes.filter(process => process.was_killed).map(process => process.id))
  now.retain((id, _) => not (killed.has(id) and earlier.has(id)))
  earlier.retain((id, _) => not killed.has(id))
  now == earlier
}

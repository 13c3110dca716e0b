// Provides the Kernel port on Linux.
import io
import unix { SignalKind }
import ./kernel { Kernel, Process, ProcessId }
import ./listings
import ./locks { Lookup }
import ./lookups
import ./procfs

pub type RealKernel {
  // The wrapper's descriptors from before it opened any. It and the keeper keep those open.
  given_descriptors: List<Int>,
}

pub fn RealKernel.new() -> RealKernel {
  RealKernel { given_descriptors: procfs.list_wrapper_descriptors() }
}

pub RealKernel is Kernel {
  fn process(self, pid: Int) -> Kernel.process {
    :ok(procfs.read_process(pid) catch e { return :failed(e) })
  }

  fn children(self, process: Process) -> Kernel.children {
    :ok(procfs.read_children(process) catch e { return :failed(e) })
  }

  fn settle(self, process: Process) -> Kernel.settle {
    procfs.wait_until_off_cpu(process)
    :done
  }

  fn has_unread_notice(self, process: Process) -> Kernel.has_unread_notice {
    :ok(procfs.read_unread_notice(process) catch e { return :failed(e) })
  }

  fn open_locks(self, process: Process) -> Kernel.open_locks {
    :ok(procfs.read_open_locks(process) catch e { return :failed(e) })
  }

  fn thread_locks(self, process: Process) -> Kernel.thread_locks {
    :ok(procfs.read_thread_locks(process) catch e { return :failed(e) })
  }

  fn listed_locks(self, processes: [Process], needed: [Lookup]) -> Kernel.listed_locks {
    claim if result is :ok(_) {
      io.File.read_with returned _
        and procfs.read_slow_file never failed
        and io.File.read_with never failed
    }

    listing = listings.read_listed_locks(processes, needed, @given_descriptors) catch e {
      return :failed(e)
    }

    :ok(listing)
  }

  fn mapped_files(self, process: Process) -> Kernel.mapped_files {
    :ok(procfs.read_mapped_files(process) catch e { return :failed(e) })
  }

  fn signal(self, process: ProcessId, kind: SignalKind) {
    claim if succeeds {
      ProcessControl.signal_exact(process.pid, process.start_time, kind) returned :done
        | :failed(:missing)
    }

    match ProcessControl.signal_exact(process.pid, process.start_time, kind) {
      :done | :failed(:missing) => {}
      :failed(reason) => fail io.Error { path: "pid {process.pid}", reason }
    }
  }

  fn look_up(self, path: Str) -> Lookup {
    lookups.find_file(path) catch e { :failed("{e.reason}") }
  }
}

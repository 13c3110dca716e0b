// Finds the file that a caller's path leads to.
import file_details
import io
import system
import ./locks { FileId, Lookup }

// Linux follows no more links than this in one path.
const max_links = 40

pub fn find_file(path: Str) -> Lookup {
  file = identify(system.any_path(path))
  if leads_through_proc_self(path) {
    return :failed("it leads through /proc/self, which differs for each process")
  }

  :found(file else return :missing)
}

// Such a path, as /dev/fd/9 is, doesn't lead the wrapper to the file that its caller means.
fn leads_through_proc_self(path: Str) -> Bool {
  var folder = "/", rest: Text? = path, links = 0
  while rest.take() is some(names) {
    (name, below) = names.cut('/')
    place = system.any_path("{folder}{name}")
    metadata = file_details.metadata(place, false) else break
    is_proc_link = metadata.kind is :link and identify("/proc")?.device == metadata.device
    if is_proc_link and name is "self" | "thread-self" { return true }

    // A link such as /proc/42/cwd goes straight to its file, whatever its text says.
    if is_proc_link or metadata.kind is not :link {
      folder = "{folder}{name}/"
      rest = below
      continue
    }

    if links == max_links { fail io.error(place, :link) }
    links += 1
    target = system.decode_file_name(file_details.link_target(place))
    if target.starts_with("/") { folder = "/" }
    rest = "{target}/{below else ""}"
  }

  false
}

// This never opens the file, which could block or break a lease.
pub fn identify(path: Path) -> FileId? {
  metadata = try file_details.metadata(path, true)
  FileId { device: metadata.device, inode: metadata.inode }
}

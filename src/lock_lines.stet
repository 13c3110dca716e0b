// Parses the lines that describe locks, in /proc/locks and /proc/PID/fdinfo, and the mappings that
// can keep them, in /proc/PID/maps. A line that isn't understood spoils the whole listing, since
// skipping it could hide a lock.
import ./locks { FileId, Kind, Lock, Mode, Source }

// `taker` is the pid that took the lock, and may have exited since. It's -1 for an OFD lock.
pub data LockLine { kind: Kind, mode: Mode, taker: Int, file: FileId }

pub fn LockLine.held_by(self, holder_pid: Int, holder: Str, source: Source) -> Lock {
  claim result.file == @file and result.kind == @kind and result.mode == @mode

  Lock { file: @file, kind: @kind, mode: @mode, holder_pid, holder, source, taker: @taker }
}

pub fn line_of(lock: Lock) -> LockLine {
  LockLine { kind: lock.kind, mode: lock.mode, taker: lock.taker, file: lock.file }
}

// What a lock is known by, from one reading to the next. All OFD locks have the same taker, so one
// that the wrapper keeps would pass for any other if it went by its line alone.
pub type Mark = line(LockLine) | wrappers_ofd(LockLine)

pub fn mark_of(lock: Lock) -> Mark {
  line = line_of(lock)
  if lock.source is :wrapper and lock.kind is :ofd { :wrappers_ofd(line) } else { :line(line) }
}

pub fn in_table(text: Str) -> List<LockLine>? { parse_all(text.lines()) }

pub fn in_fdinfo(text: Str) -> List<LockLine>? {
  parse_all(text.lines().filter_map(line => line.strip_prefix("lock:")))
}

// Reads lines such as "7f3a5000-7f3a6000 r--s 00000000 fe:00 9977917 /srv/map".
pub fn files_in_maps(text: Str) -> Set<FileId>? {
  var files = Set<FileId>()
  for line in text.lines() {
    [_, _, _, device, inode, ..] = line.words().list() else return none
    files.add(try parse_file("{device}:{inode}"))
  }

  files
}

fn parse_all(lines: [Str]) -> List<LockLine>? {
  var held = List<LockLine>()
  for line in lines {
    is_only_waiting = line.contains("->")
    if not is_only_waiting { held.push(try parse(line)) }
  }

  held
}

// Reads a line such as "1: POSIX  ADVISORY  WRITE 2008 fe:00:9977917 0 EOF".
fn parse(line: Str) -> LockLine? {
  [_, class, _, access, taker, file, ..] = line.words().list() else return none
  kind = try kind_of(class)

  // Even a read lease blocks someone who opens the file for writing, whatever lock they then take.
  mode: Mode = if access == "READ" and kind is not :lease { :shared } else { :exclusive }
  LockLine { kind, mode, taker: try taker.to_int(), file: try parse_file(file) }
}

table kind_of(class: Str) -> Kind? {
  "FLOCK"            => :flock
  "POSIX"            => :posix
  "OFDLCK"           => :ofd
  "LEASE" or "DELEG" => :lease
  else               => none
}

fn parse_file(text: Str) -> FileId? {
  [major, minor, inode] = text.split(':').list() else return none
  device = device_number(try hex_u32(major), try hex_u32(minor))

  // An inode has 64 bits, and stat's is given as an Int too.
  FileId { device, inode: Int.wrap(try inode.to_u64()) }
}

fn hex_u32(digits: Str) -> u32? { u32.of(try digits.parse_digits(16)) }

// Packs the two numbers as Linux does in st_dev.
fn device_number(major: u32, minor: u32) -> Int {
  Int(minor & 0xff) | (Int(major) << 8) | (Int(minor >> 8) << 20)
}

fn stat_line(name: [u8], exit_status: Int = 0) -> List<u8> {
  rest = "{"0 ".repeat(27)}{exit_status}\n"
  concat(["42 (", name, ") T 7 40 30 0 -1 4194304 90 0 0 0 1 2 0 0 20 0 3 0 5150 56 23 ", rest])
}

fn status(name: [u8], state: Str) -> List<u8> {
  counts = "voluntary_ctxt_switches:\t12\nnonvoluntary_ctxt_switches:\t5\n"
  concat(["Name:\t", name, "\nUmask:\t0022\nState:\t{state} (a word)\nTgid:\t42\n", counts])
}

test "a stat line gives each of its fields, whatever the name" {
  name = each("indexer", "a) T 1 (\n")
  expect parse_stat(stat_line(name)) == Stat {
    name,
    parent: 7,
    group: 40,
    session: 30,
    thread_count: 3,
    start_time: 5150,
    was_killed: false,
  }
}

expect parse_stat(stat_line("indexer", 9))?.was_killed == true
expect parse_stat(stat_line("indexer", 9 << 8))?.was_killed == false
expect parse_stat(stat_line([0xff]))?.parent == 7
expect parse_stat("42 (indexer) T 7") is none

test "a thread's status gives its state and its switches" {
  expect parse_thread(43, status("indexer", "T"))
    == Thread { id: 43, state: :stopped, switches: 12 }
  expect parse_thread(43, status("indexer", "Z"))?.state == :exited
}

test "sleeping, waiting for the disk and being traced aren't stops" {
  expect parse_thread(43, status("indexer", each("R", "S", "D", "t")))?.state == :active
}

test "a thread can't pass for stopped by its name" {
  expect parse_thread(43, status(each("State:\tT", "\rState:\tT"), "R"))?.state == :active
}

expect parse_thread(43, status([0xff], "T"))?.state == :stopped
expect parse_thread(43, "Name:\tindexer\nState:\tT (stopped)\n") is none

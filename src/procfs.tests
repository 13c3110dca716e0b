fn stat_line(name: [u8], state: Str) -> List<u8> {
  concat(["42 (", name, ") {state} 7 42 42 0 -1 4194304 90 0 0 0 1 2 0 0 20 0 3 0 5150 56 23\n"])
}

test "a stat line gives the state, the parent, the number of threads and the start time" {
  expect parse_stat(stat_line("indexer", "T"))
    == Stat { name: "indexer", state: :stopped, parent: 7, thread_count: 3, start_time: 5150 }
  expect parse_stat(stat_line("indexer", "Z"))?.state == :exited
}

test "sleeping, waiting for the disk and being traced aren't stops" {
  expect parse_stat(stat_line("indexer", each("R", "S", "D", "t")))?.state == :active
}

test "a process can't pass for stopped by its name" {
  expect parse_stat(stat_line("a) T 1 (\n", "R"))
    == Stat { name: "a) T 1 (\n", state: :active, parent: 7, thread_count: 3, start_time: 5150 }
}

expect parse_stat(stat_line([0xff], "T"))?.state == :stopped
expect parse_stat("42 (indexer) T 7") is none

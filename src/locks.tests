import ./samples { file, frozen, lock, lock_on, need }

// The job has file 1 locked, and the needed path leads to `lookup`.
fn causes_for(lookup: Lookup) -> List<Cause> {
  snapshot = Snapshot { locks: [lock(1)], files: Map.of_pairs([("/9", lookup)]) }
  Inspection.frozen(snapshot).obstacles([need(9)]).map(obstacle => obstacle.cause)
}

test "only locks on the needed files are in the way" {
  job = frozen([lock(1), lock(2)])
  expect job.obstacles([need(3)]).is_empty()
  expect job.obstacles([need(3), need(2)]) == [Obstacle { cause: lock_on(2), detail: "indexer" }]
}

test "a lock of any kind conflicts unless both sides only read" {
  held = each(Mode.all)
  wanted = each(Mode.all)
  job = frozen([Lock { ..lock(1, held), kind: each(Kind.all) }])
  expect job.obstacles([need(1, wanted)]).is_empty() == (held is :shared and wanted is :shared)
}

test "a file is known by its device and inode, under any name" {
  expect causes_for(:found(file(1))) == [lock_on(9)]
  expect causes_for(:found(FileId { ..file(1), device: 2 })).is_empty()
}

test "a missing file is free, and one that can't be looked up isn't" {
  expect causes_for(:missing).is_empty()
  expect causes_for(:failed("denied")) == [:unknown_file(UnknownFile { path: "/9" })]
}

test "a job that isn't confirmed stopped is in everyone's way" {
  expect Inspection.unconfirmed("busy").obstacles([need(1)])
    == [Obstacle { cause: :unconfirmed, detail: "busy" }]
}

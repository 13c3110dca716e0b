import ./samples { file, frozen, lock, lock_on, need }

// The job has file 1 locked, and the needed path leads to `lookup`.
fn causes_for(lookup: Lookup) -> List<Cause> {
  snapshot = Snapshot { locks: [lock(1)], files: Map.of_pairs([("/9", lookup)]) }
  Inspection.frozen(snapshot).obstacles([need(9)]).map(obstacle => obstacle.cause)
}

test "only locks on the needed files are in the way" {
  job = frozen([lock(1), lock(2)])
  expect job.obstacles([need(3)]).is_empty()
  expect job.obstacles([need(3), need(2)]) == [Obstacle { cause: lock_on(2), detail: "indexer" }]
}

test "a lock of any kind conflicts unless both sides only read" {
  held = each(Mode.all)
  wanted = each(Mode.all)
  job = frozen([Lock { ..lock(1, held), kind: each(Kind.all) }])
  expect job.obstacles([need(1, wanted)]).is_empty() == (held is :shared and wanted is :shared)
}

test "a file is known by its device and inode, under any name" {
  expect causes_for(:found(file(1))) == [lock_on(9)]
  expect causes_for(:found(FileId { ..file(1), device: 2 })).is_empty()
}

test "a missing file is free, and one that can't be looked up isn't" {
  expect causes_for(:missing).is_empty()
  expect causes_for(:failed("denied")) == [:unknown_file(UnknownFile { path: "/9" })]
}

test "a job that isn't confirmed stopped is in everyone's way" {
  expect Inspection.unconfirmed("busy").obstacles([need(1)])
    == [Obstacle { cause: :unconfirmed, detail: "busy" }]
}

test "new paths are listed after the earlier ones, once each" {
  expect merge_needs([need(2)], [need(3, :shared), need(2), need(1), need(3, :shared)])
    == [need(2), need(3, :shared), need(1)]
}

test "a path keeps its place when it becomes exclusive, and never goes back to shared" {
  (reader, writer, other) = (need(1, :shared), need(1), need(2, :shared))
  expect merge_needs([reader, other], [writer]) == [writer, other]
  expect merge_needs([writer, other], [reader]) == [writer, other]
  expect merge_needs([need(3)], [reader, other, writer, reader]) == [need(3), writer, other]
  expect merge_needs([reader, other, reader], [writer]) == [writer, other, writer]
}

// The file that a plan is kept in.
import file_changes { Snapshot }
import json
import ./plan { Plan }

pub fn encode(garden: Plan) -> Text { json.pretty(json.encode(garden)) + "\n" }

pub type PlanFile {
  // What the file held when it was last read or written.
  contents: Snapshot,
  // What a save that failed was writing. It may have replaced the file all the same.
  attempted: List<u8>? = none,
  // The plan that the file is known to hold.
  pub readonly saved: Plan?,
}

// If there's no file yet, `saved` is none.
pub fn PlanFile.open(path: Path) -> PlanFile {
  contents = file_changes.snapshot(path)
  bytes = contents.bytes else return PlanFile { contents, saved: none }
  PlanFile { saved: json.decode_saved<Plan>(bytes), contents }
}

// Fails with `changed`, and leaves the file alone, if something else has written to it.
pub fn PlanFile.save(edit self, path: Path, garden: Plan) {
  // A plan counts as saved only once it has been written.
  claim (@saved == garden) == succeeds
  claim if succeeds and old @saved != garden { Snapshot.replace_if_unchanged returned _ }

  // Even a plan that was saved is looked for, since the file may have been replaced or removed.
  if @saved.take() == garden and file_changes.snapshot(path).bytes == @contents.bytes {
    @saved = garden
    return
  }

  if @attempted is some(ours) and file_changes.snapshot(path).bytes == ours {
    @contents = Snapshot { bytes: ours }
  }

  bytes = encode(garden).into_bytes()
  @attempted = bytes
  @contents.replace_if_unchanged(path, bytes)
  self = PlanFile { contents: Snapshot { bytes }, saved: garden }
}

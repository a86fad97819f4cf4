// The only code that puts a copy on a drive or takes one off. It keeps the journals in step with
// the files, and asks the rules itself, whatever its caller has planned.
import io
import ./facts { CopyState, DriveId, RecordingId }
import ./meeting { Meeting }
import ./rules
import ./shelf { Condition }

// Reads a copy, and records what it finds.
pub fn verify(edit here: Meeting, drive: DriveId, recording: RecordingId) -> Condition {
  condition = here.shelf(drive).examine(recording)
  here.record_state(drive, recording, match condition {
    :whole => :verified
    :damaged => :damaged
    :missing => :missing
  })

  condition
}

// Copies `source` to the drive. Returns false if the wishes don't permit that.
pub fn admit(edit here: Meeting, drive: DriveId, recording: RecordingId, source: io.File) -> Bool {
  if here.view.ledger.verdict(recording, here.shelf(drive).place) is not :permitted { return false }

  // Every journal here learns of the new holder first, so that a withdrawal will wait for it even
  // if the drives are pulled apart now.
  here.record_state(drive, recording, :receiving)
  here.save()
  here.shelf(drive).receive(recording, source)
  here.record_state(drive, recording, :received)
  true
}

// Removes a copy that the wishes forbid. Returns false if it has to stay for now.
pub fn remove_forbidden(edit here: Meeting, drive: DriveId, recording: RecordingId) -> Bool {
  if not rules.may_remove(here.view.ledger, drive, recording) { return false }
  discard(edit here, drive, recording)
  true
}

// Removes a copy to save space. Returns false unless enough others here have just been found whole.
pub fn drop_spare(edit here: Meeting, drive: DriveId, recording: RecordingId) -> Bool {
  witnesses = verify_others(edit here, drive, recording)
  if witnesses.size < here.view.ledger.copies_wanted() { return false }
  discard(edit here, drive, recording)
  true
}

// Reads every other copy here that counts, and returns the drives on which it was whole.
fn verify_others(edit here: Meeting, drive: DriveId, recording: RecordingId) -> Set<DriveId> {
  var witnesses = Set<DriveId>()
  for other in here.shelves.keys() {
    if other == drive or not rules.counts(here.view.ledger, other, recording) { continue }
    if verify(edit here, other, recording) is :whole { witnesses.add(other) }
  }

  witnesses
}

fn discard(edit here: Meeting, drive: DriveId, recording: RecordingId) {
  // The copy stops counting before it goes, and is confirmed as gone only afterward.
  here.record_state(drive, recording, :dropping)
  here.save()
  here.shelf(drive).remove(recording)
  here.record_state(drive, recording, :dropped)
}

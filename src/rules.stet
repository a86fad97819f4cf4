// The decisions that the storytellers rely on, as questions about a ledger.
import ./facts { DriveId, Recording, RecordingId }
import ./ledger { Ledger }
import ./wishes { Verdict }

// A drive is unknown only if a damaged journal has lost its entry. Nothing is taken for granted
// then.
pub fn verdict_on(ledger: Ledger, drive: DriveId, recording: RecordingId) -> Verdict {
  if ledger.drive(drive) is some(info) { ledger.verdict(recording, info.place) } else { :disputed }
}

// Whether a drive's copy counts toward the number that the project wants.
pub fn counts(ledger: Ledger, drive: DriveId, recording: RecordingId) -> Bool {
  ledger.has_whole(drive, recording)
    and not ledger.is_lost(drive)
    and verdict_on(ledger, drive, recording) is :permitted
}

// The drives that have yet to confirm that they've given the recording up. Marking a drive as lost
// doesn't take it off this list, since whoever has it may still have the recording.
pub fn awaited(ledger: Ledger, recording: RecordingId) -> List<DriveId> {
  claim every drive: DriveId {
    result.has(drive)
      == (ledger.may_hold(drive, recording)
        and verdict_on(ledger, drive, recording) is not :permitted)
  }

  ledger.holders(recording).filter(drive => verdict_on(ledger, drive, recording) is not :permitted)
}

// The recordings that have been withdrawn from some place, or from all, and may still be there.
pub fn unfinished_withdrawals(ledger: Ledger) -> List<Recording> {
  claim every _, recording in ledger.recordings {
    result.has(recording) == not awaited(ledger, recording.id).is_empty()
  }

  ledger.all_recordings().filter(recording => not awaited(ledger, recording.id).is_empty())
}

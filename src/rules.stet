// The decisions that the storytellers rely on, as questions about a ledger.
import ./facts { DriveId, Recording, RecordingId }
import ./ledger { Ledger }
import ./wishes { Verdict }

// A drive is unknown only if a damaged journal has lost its entry. Nothing is taken for granted
// then.
pub fn verdict_on(ledger: Ledger, drive: DriveId, recording: RecordingId) -> Verdict {
  claim result is :disputed
    or (ledger.drive(drive) is some(info)
      and ledger.wishes.get(recording) is some(known)
      and known.standing.size > 0
      and every _, places in known.standing { places.has(info.place) == (result is :permitted) })

  if ledger.drive(drive) is some(info) { ledger.verdict(recording, info.place) } else { :disputed }
}

// Whether a drive's copy counts toward the number that the project wants.
pub fn counts(ledger: Ledger, drive: DriveId, recording: RecordingId) -> Bool {
  ledger.has_whole(drive, recording)
    and not ledger.is_lost(drive)
    and verdict_on(ledger, drive, recording) is :permitted
}

// Whether a drive's copy is one that can stay, so that forbidden ones needn't.
pub fn can_keep(ledger: Ledger, drive: DriveId, recording: RecordingId) -> Bool {
  ledger.has_whole(drive, recording)
    and not ledger.is_lost(drive)
    and verdict_on(ledger, drive, recording) is not :forbidden
}

// A forbidden copy goes at once if the recording is withdrawn altogether. Otherwise the storyteller
// still wants it kept, so another drive has to have found its own copy whole since it heard the
// wishes. An older report won't do: two drives with opposite wishes would each rely on the other.
pub fn may_remove(ledger: Ledger, drive: DriveId, recording: RecordingId) -> Bool {
  claim if result { verdict_on(ledger, drive, recording) is :forbidden }
  claim if result and not ledger.is_withdrawn(recording) {
    any other in ledger.holders(recording) { other != drive and ledger.has_whole(other, recording) }
  }

  if verdict_on(ledger, drive, recording) is not :forbidden { return false }
  ledger.is_withdrawn(recording) or ledger.holders(recording).any(other => {
    can_keep(ledger, other, recording) and ledger.has_heard_wishes(other, recording)
  })
}

// The drives that have yet to confirm that they've given the recording up. Marking a drive as lost
// doesn't take it off this list, since whoever has it may still have the recording.
pub fn awaited(ledger: Ledger, recording: RecordingId) -> List<DriveId> {
  claim every drive: DriveId {
    result.has(drive)
      == (ledger.may_hold(drive, recording)
        and verdict_on(ledger, drive, recording) is not :permitted)
  }

  ledger.holders(recording).filter(drive => verdict_on(ledger, drive, recording) is not :permitted)
}

// The recordings that have been withdrawn from some place, or from all, and may still be there.
pub fn unfinished_withdrawals(ledger: Ledger) -> List<Recording> {
  claim every _, recording in ledger.recordings {
    result.has(recording) == not awaited(ledger, recording.id).is_empty()
  }

  ledger.all_recordings().filter(recording => not awaited(ledger, recording.id).is_empty())
}

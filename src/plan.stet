// Chooses what to copy where. It only proposes: custody asks the rules again before it acts.
import ./facts { DriveId, DriveInfo, Recording, RecordingId }
import ./ledger { Ledger }
import ./rules

// The drives whose copies count toward the number that the project wants.
pub fn keepers(ledger: Ledger, recording: RecordingId) -> List<DriveId> {
  ledger.holders(recording).filter(drive => rules.counts(ledger, drive, recording))
}

pub fn is_short(ledger: Ledger, recording: RecordingId) -> Bool {
  not ledger.is_withdrawn(recording) and keepers(ledger, recording).size < ledger.copies_wanted()
}

// The recordings with the fewest copies come first, since they're the nearest to being lost.
pub fn by_urgency(ledger: Ledger) -> List<Recording> {
  ranked = ledger.all_recordings().map(recording => (keepers(ledger, recording.id).size, recording))
  ranked.sorted_by(((copies, _)) => copies).map(((_, recording)) => recording)
}

// One of these drives that the recording can be read from, even if it may not stay there.
pub fn source(ledger: Ledger, drives: [DriveInfo], recording: RecordingId) -> DriveInfo? {
  drives.first_where(drive => ledger.has_whole(drive.id, recording))
}

pub fn could_take(ledger: Ledger, drive: DriveInfo, recording: RecordingId) -> Bool {
  ledger.verdict(recording, drive.place) is :permitted and not ledger.has_whole(drive.id, recording)
}

// A damaged copy is worth mending even if there are enough others.
pub fn needs(ledger: Ledger, drive: DriveInfo, recording: RecordingId) -> Bool {
  could_take(ledger, drive, recording)
    and (ledger.may_hold(drive.id, recording) or is_short(ledger, recording))
}

// The best of these drives for another copy: one with a damaged copy, then one at a place that has
// no copy yet, since a fire takes a whole building, and then the emptiest.
pub fn target(ledger: Ledger, drives: [DriveInfo], recording: Recording) -> DriveInfo? {
  covered = keepers(ledger, recording.id).filter_map(drive => ledger.drive(drive)?.place)
  able =
    drives.filter(drive => needs(ledger, drive, recording.id) and ledger.fits(drive, recording))
  able.min_by(drive => {
    (not ledger.may_hold(drive.id, recording.id), covered.has(drive.place), -ledger.room(drive))
  })
}

pub fn is_unwanted(ledger: Ledger, drive: DriveId, recording: RecordingId) -> Bool {
  ledger.may_hold(drive, recording) and rules.verdict_on(ledger, drive, recording) is :forbidden
}

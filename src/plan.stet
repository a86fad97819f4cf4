// Chooses what to copy where. It only proposes: custody asks the rules again before it acts.
import ./facts { DriveId, DriveInfo, Recording, RecordingId }
import ./ledger { Ledger }
import ./rules

// The drives whose copies count toward the number that the project wants.
pub fn counted_holders(ledger: Ledger, recording: RecordingId) -> List<DriveId> {
  ledger.holders(recording).filter(drive => rules.counts(ledger, drive, recording))
}

pub fn is_short(ledger: Ledger, recording: RecordingId) -> Bool {
  not ledger.is_withdrawn(recording)
    and counted_holders(ledger, recording).size < ledger.copies_wanted()
}

// The recordings with the fewest copies come first, since they're the nearest to being lost.
pub fn by_urgency(ledger: Ledger) -> List<Recording> {
  ranked = ledger.all_recordings()
    .map(recording => (counted_holders(ledger, recording.id).size, recording))
  ranked.sorted_by(((copies, _)) => copies).map(((_, recording)) => recording)
}

// One of these drives that the recording can be read from, even if it may not stay there.
pub fn source(ledger: Ledger, drives: [DriveInfo], recording: RecordingId) -> DriveInfo? {
  drives.first_where(drive => ledger.has_whole(drive.id, recording))
}

// No room can be found for an untitled recording, since its size isn't on record.
pub fn could_take(ledger: Ledger, drive: DriveInfo, recording: RecordingId) -> Bool {
  ledger.recordings.has(recording)
    and ledger.verdict(recording, drive.place) is :permitted
    and not ledger.has_whole(drive.id, recording)
}

// A damaged copy is worth mending even if there are enough others.
pub fn needs(ledger: Ledger, drive: DriveInfo, recording: RecordingId) -> Bool {
  could_take(ledger, drive, recording)
    and (ledger.may_hold(drive.id, recording) or is_short(ledger, recording))
}

// The best of these drives for another copy: one with a damaged copy, then one at a place that has
// no copy yet, since a fire takes a whole building, and then the emptiest.
pub fn target(ledger: Ledger, drives: [DriveInfo], recording: Recording) -> DriveInfo? {
  covered = counted_holders(ledger, recording.id).filter_map(drive => ledger.drive(drive)?.place)
  able =
    drives.filter(drive => needs(ledger, drive, recording.id) and ledger.fits(drive, recording))
  able.min_by(drive => {
    (not ledger.may_hold(drive.id, recording.id), covered.has(drive.place), -ledger.room(drive))
  })
}

pub fn is_unwanted(ledger: Ledger, drive: DriveId, recording: RecordingId) -> Bool {
  ledger.may_hold(drive, recording) and rules.verdict_on(ledger, drive, recording) is :forbidden
}

// A copy that a drive could drop, once the recording has been copied to `moves_to`. `witnesses` are
// the other drives that have it already.
pub data Spare { recording: Recording, witnesses: List<DriveInfo>, moves_to: List<DriveInfo> = [] }

// All that `crowded` could drop if these drives were together, best first. Copies that needn't be
// moved come first, and then the largest, so that few are dropped.
pub fn spares(ledger: Ledger, drives: [DriveInfo], crowded: DriveId) -> List<Spare> {
  others = drives.filter(drive => drive.id != crowded)
  var room = Map.of(others, drive => (drive.id, ledger.room(drive))), found = List<Spare>()
  held = ledger.all_recordings().filter(recording => ledger.may_hold(crowded, recording.id))
  for recording in held.sorted_by(recording => -recording.size) {
    witnesses = others.filter(drive => rules.counts(ledger, drive.id, recording.id))
    lacking = ledger.copies_wanted() - witnesses.size
    if lacking <= 0 {
      found.push(Spare { recording, witnesses })
      continue
    }

    able = others.filter(drive => {
      could_take(ledger, drive, recording.id) and recording.size <= room[drive.id]
    })

    if able.size < lacking or source(ledger, drives, recording.id) is none { continue }

    moves_to = copy able.sorted_by(drive => -room[drive.id])[..lacking]
    for drive in moves_to { room[drive.id] -= recording.size }
    found.push(Spare { recording, witnesses, moves_to })
  }

  found.sorted_by(spare => spare.moves_to.size)
}

// The recordings that could be copied to `crowded` from these drives, if only it had room.
pub fn crowded_out(ledger: Ledger, drives: [DriveInfo], crowded: DriveInfo) -> List<Recording> {
  by_urgency(ledger).filter(recording => {
    not ledger.fits(crowded, recording)
      and needs(ledger, crowded, recording.id)
      and source(ledger, drives, recording.id) is not none
  })
}

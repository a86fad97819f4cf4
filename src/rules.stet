// The decisions that the storytellers rely on, as questions about a ledger.
import ./facts { DriveId, Hearing, Recording, RecordingId, Teller }
import ./ledger { Ledger }
import ./limits
import ./wishes { Verdict }

// A drive is unknown only if a damaged journal has lost its entry. Nothing is taken for granted
// then.
pub fn verdict_on(ledger: Ledger, drive: DriveId, recording: RecordingId) -> Verdict {
  // So it's disputed only if something is unknown, or wishes or limits disagree about the place.
  claim (result is :permitted) == is_allowed_on(ledger, drive, recording)
  claim (result is :forbidden)
    == (ledger.drive(drive) is some(info)
      and (ledger.limits_forbid(recording, info.place)
        or (ledger.wishes.get(recording) is some(known)
          and known.standing.size > 0
          and every _, places in known.standing { not places.has(info.place) })))

  if ledger.drive(drive) is some(info) { ledger.verdict(recording, info.place) } else { :disputed }
}

// There's a wish for the recording, and every wish and limit that stands allows the drive's place.
pub spec fn is_allowed_on(ledger: Ledger, drive: DriveId, recording: RecordingId) -> Bool {
  ledger.drive(drive) is some(info)
    and ledger.wishes.get(recording) is some(known)
    and known.standing.size > 0
    and (every _, places in known.standing { places.has(info.place) })
    and ledger.limits_allow(recording, info.place)
}

// Whether a drive's copy counts toward the number that the project wants.
pub fn counts(ledger: Ledger, drive: DriveId, recording: RecordingId) -> Bool {
  claim result
    == (ledger.has_whole(drive, recording)
      and is_allowed_on(ledger, drive, recording)
      and not ledger.is_lost(drive))
  claim if ledger.is_retired(drive) { not result }

  ledger.has_whole(drive, recording)
    and not ledger.is_lost(drive)
    and verdict_on(ledger, drive, recording) is :permitted
}

// Whether a drive's copy is one that can stay, so that forbidden ones needn't.
pub fn copy_can_stay(ledger: Ledger, drive: DriveId, recording: RecordingId) -> Bool {
  ledger.has_whole(drive, recording)
    and not ledger.is_lost(drive)
    and verdict_on(ledger, drive, recording) is not :forbidden
}

// A forbidden copy goes at once if the recording is withdrawn altogether. Otherwise the storyteller
// still wants it kept, so another drive has to have found its own copy whole since it heard the
// wishes and limits. An older report won't do: two drives with opposite wishes would each rely on
// the other.
pub fn may_remove(ledger: Ledger, drive: DriveId, recording: RecordingId) -> Bool {
  claim result
    == (verdict_on(ledger, drive, recording) is :forbidden
      and (ledger.is_withdrawn(recording) or any other in ledger.holders(recording) {
        other != drive
          and ledger.has_whole(other, recording)
          and verdict_on(ledger, other, recording) is not :forbidden
          and not ledger.is_lost(other)
          and ledger.is_verified_since_wishes_and_limits(other, recording)
      }))

  // Nothing that's still wanted goes on the strength of a copy that hasn't been read since.
  claim if result and not ledger.is_withdrawn(recording) {
    any other in ledger.holders(recording) {
      verdict_on(ledger, other, recording) is not :forbidden
        and ledger.states(other, recording) is some(states)
        and every _, news in states.standing {
          news.state is :verified
            and every wish in ledger.binding_ids(recording) { news.wishes.has(wish) }
        }
    }
  }

  if verdict_on(ledger, drive, recording) is not :forbidden { return false }
  ledger.is_withdrawn(recording) or ledger.holders(recording).any(other => {
    copy_can_stay(ledger, other, recording)
      and ledger.is_verified_since_wishes_and_limits(other, recording)
  })
}

// Even if every copy that may go were to go at once, a recording that's still wanted would be left
// whole on some drive that isn't lost.
pub proof fn removals_leave_a_copy(ledger: Ledger, drive: DriveId, recording: RecordingId) {
  require may_remove(ledger, drive, recording), not ledger.is_withdrawn(recording)

  claim any other in ledger.holders(recording) {
    ledger.has_whole(other, recording)
      and not ledger.is_lost(other)
      and not ledger.is_retired(other)
      and not may_remove(ledger, other, recording)
  }
}

// A recording that's left with no place loses no copy, unless it's been withdrawn.
pub proof fn no_place_is_no_withdrawal(ledger: Ledger, drive: DriveId, recording: RecordingId) {
  require not ledger.is_withdrawn(recording)
  require every other in ledger.holders(recording) {
    verdict_on(ledger, other, recording) is :forbidden
  }

  claim not may_remove(ledger, drive, recording)
}

// Retiring drives that were lost stops no copy from counting, lets none go, and ends no wait.
pub proof fn retiring_costs_nothing(
  before: Ledger,
  after: Ledger,
  drive: DriveId,
  recording: RecordingId,
  teller: Teller,
) {
  require after.differs_only_in_retirements(before)
  require every other: DriveId {
    if after.is_retired(other) != before.is_retired(other) {
      after.is_retired(other) and before.is_lost(other)
    }
  }

  claim counts(after, drive, recording) == counts(before, drive, recording)
  claim may_remove(after, drive, recording) == may_remove(before, drive, recording)
  claim awaited(after, recording).has(drive) == awaited(before, recording).has(drive)
  claim awaited_by_limit(after, teller).has(drive) == awaited_by_limit(before, teller).has(drive)
}

// The drives that may hold the recording at a place that a standing wish or limit leaves out.
pub fn misplaced(ledger: Ledger, recording: RecordingId) -> List<DriveId> {
  claim every drive: DriveId {
    result.has(drive)
      == (ledger.may_hold(drive, recording)
        and verdict_on(ledger, drive, recording) is not :permitted)
  }

  ledger.holders(recording).filter(drive => verdict_on(ledger, drive, recording) is not :permitted)
}

// Whether a drive that may keep its copy has yet to say that it has heard of a withdrawal. Until it
// has heard, it could pass a copy to the place that was left out.
pub fn has_to_hear(ledger: Ledger, drive: DriveId, recording: RecordingId) -> Bool {
  ledger.may_hold(drive, recording)
    and not ledger.has_heard_withdrawals(drive, recording)
    and verdict_on(ledger, drive, recording) is not :forbidden
}

// The drives that have yet to confirm a withdrawal, by giving the recording up or by hearing of it.
// Marking a drive as lost doesn't take it off this list, since whoever has it may still have the
// recording.
pub fn awaited(ledger: Ledger, recording: RecordingId) -> List<DriveId> {
  claim every drive: DriveId {
    result.has(drive)
      == (ledger.may_hold(drive, recording)
        and (verdict_on(ledger, drive, recording) is not :permitted
          or not ledger.has_heard_withdrawals(drive, recording)))
  }

  ledger.holders(recording).filter(drive => {
    verdict_on(ledger, drive, recording) is not :permitted or has_to_hear(ledger, drive, recording)
  })
}

// The recordings that have been withdrawn from some place, or from all, and may still be there or
// be copied there.
pub fn unfinished_withdrawals(ledger: Ledger) -> List<Recording> {
  claim every id: RecordingId {
    result.has(ledger.recording(id)) == not awaited(ledger, id).is_empty()
  }

  ledger.all_recordings().filter(recording => not awaited(ledger, recording.id).is_empty())
}

// The known drives that haven't heard all of a storyteller's standing limits, even lost ones. Any
// of them may hold recordings of hers that no other drive knows of.
fn unaware_of_limit(ledger: Ledger, teller: Teller) -> List<DriveId> {
  claim every drive: DriveId {
    result.has(drive)
      == (ledger.drives.has(drive) and any limit in ledger.limit_ids(teller) {
        not ledger.hearings.has(Hearing { drive, limit })
      })
  }

  ledger.drives.keys().filter(drive => not ledger.unheard_limits(drive, teller).is_empty())
}

fn is_within_limit(ledger: Ledger, drive: DriveId, teller: Teller) -> Bool {
  claim result
    == (ledger.drive(drive) is some(info)
      and if ledger.limits.get(teller) is some(known) { limits.all_allow(known, info.place) })

  ledger.drive(drive) is some(info) and ledger.limit_verdict(teller, info.place) is :permitted
}

// The drives that may hold a recording of the storyteller's at a place that a limit leaves out.
fn outside_limit(ledger: Ledger, teller: Teller) -> List<DriveId> {
  claim every drive: DriveId {
    result.has(drive)
      == (not is_within_limit(ledger, drive, teller)
        and any recording in ledger.recordings_of(teller) { ledger.may_hold(drive, recording) })
  }

  holders = ledger.recordings_of(teller).flat_map(recording => ledger.holders(recording))
  Set.of(holders).keys().filter(drive => not is_within_limit(ledger, drive, teller))
}

// The drives that a storyteller's limits wait for.
pub fn awaited_by_limit(ledger: Ledger, teller: Teller) -> List<DriveId> {
  claim every drive: DriveId {
    result.has(drive)
      == (unaware_of_limit(ledger, teller).has(drive) or outside_limit(ledger, teller).has(drive))
  }

  // If it waits for nobody, every known drive has heard each limit, and none is on record with a
  // recording of hers outside any of them.
  claim if result.is_empty() and ledger.limits.get(teller) is some(known) {
    every drive, _ in ledger.drives {
      every limit, _ in known.standing { ledger.hearings.has(Hearing { drive, limit }) }
    }
  }

  claim if result.is_empty() and ledger.limits.get(teller) is some(known) {
    every recording: RecordingId {
      every drive: DriveId {
        if ledger.is_told_by(recording, teller) and ledger.may_hold(drive, recording) {
          ledger.drive(drive) is some(info) and limits.all_allow(known, info.place)
        }
      }
    }
  }

  Set.of(unaware_of_limit(ledger, teller) + outside_limit(ledger, teller)).keys()
}

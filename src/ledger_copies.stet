// How many copies are wanted, which drives hold one, and the room that those take.
part of ledger

pub fn Ledger.copies_wanted(self) -> CopyCount {
  // It's the number given to `init` until another is set, and then the largest that stands.
  claim if @wanted.standing.is_empty() {
    result == @project.copies
  } else {
    any _, count in @wanted.standing { result == count }
  }

  claim every _, count in @wanted.standing { result >= count }

  @wanted.standing.values().max() else @project.copies
}

pub fn Ledger.states(self, drive: DriveId, recording: RecordingId) -> read Register<CopyNews>? {
  (try @holdings.get(recording)).get(drive)
}

// Whether any of the recording's bytes may be on the drive.
pub fn Ledger.may_hold(self, drive: DriveId, recording: RecordingId) -> Bool {
  // Once a drive has spoken of a copy, only its word that the file is gone lets it off.
  claim result
    == (@holdings.get(recording) is some(holders)
      and holders.get(drive) is some(known)
      and any _, news in known.standing { news.state != :dropped and news.state != :missing })

  @states(drive, recording) is some(states)
    and states.standing.any((_, news) => news.state.may_hold)
}

// Whether the drive had a whole copy when it was last heard from.
pub fn Ledger.has_whole(self, drive: DriveId, recording: RecordingId) -> Bool {
  claim result
    == (@holdings.get(recording) is some(holders)
      and holders.get(drive) is some(known)
      and known.standing.size > 0
      and every _, news in known.standing { news.state is :received | :verified })

  @may_hold(drive, recording)
    and @states(drive, recording) is some(states)
    and states.standing.all((_, news) => news.state.is_whole)
}

// Whether the drive last said that it had read its copy and found it whole, and knew of every
// standing wish and limit by then.
pub fn Ledger.is_verified_since_wishes_and_limits(
  self,
  drive: DriveId,
  recording: RecordingId,
) -> Bool {
  claim result
    == (@holdings.get(recording) is some(holders)
      and holders.get(drive) is some(known)
      and (every _, news in known.standing { news.state is :verified })
      and (every limit: EntryId {
        if @is_limit_on(limit, recording) {
          every _, news in known.standing { news.wishes.has(limit) }
        }
      })
      and if @wishes.get(recording) is some(wished) {
        every wish, _ in wished.standing {
          every _, news in known.standing { news.wishes.has(wish) }
        }
      })

  states = @states(drive, recording) else return false
  states.standing.all((_, news) => news.state is :verified)
    and @binding_ids(recording).all(wish => states.standing.all((_, news) => news.wishes.has(wish)))
}

// Whether the drive knew of every withdrawal that's in force when it last spoke of its copy.
pub fn Ledger.has_heard_withdrawals(self, drive: DriveId, recording: RecordingId) -> Bool {
  claim if result and @wishes.get(recording) is some(wished) {
    @lineages.get(recording) is some(past)
      and @holdings.get(recording) is some(holders)
      and holders.get(drive) is some(known)
      and every latest, places in wished.standing {
        every wish in lineage.withdrawals(past, latest, places) {
          every _, news in known.standing { lineage.with_earlier(past, news.wishes).has(wish) }
        }
      }
  }

  states = @states(drive, recording) else return false
  wished = @wishes.get(recording) else return true
  past = @lineages[recording]
  states.standing.all((_, news) => {
    heard = lineage.with_earlier(past, news.wishes)
    wished.standing.all((latest, places) => {
      lineage.withdrawals(past, latest, places).all(wish => heard.has(wish))
    })
  })
}

// The drives that may hold the recording, including lost ones.
pub fn Ledger.holders(self, recording: RecordingId) -> List<DriveId> {
  claim every drive: DriveId { result.has(drive) == @may_hold(drive, recording) }

  holdings = @holdings.get(recording) else return []
  holdings.keys().filter(drive => @may_hold(drive, recording))
}

pub fn Ledger.bytes_used(self, drive: DriveId) -> Int { @used.get(drive) else 0 }

// The bytes that the drive has free. It's negative if the drive holds more than it may.
pub fn Ledger.room(self, drive: DriveInfo) -> Int { drive.space - @bytes_used(drive.id) }

// A copy that's already on record, such as a damaged one, has been counted.
pub fn Ledger.fits(self, drive: DriveInfo, recording: Recording) -> Bool {
  @may_hold(drive.id, recording.id) or recording.size <= @room(drive)
}

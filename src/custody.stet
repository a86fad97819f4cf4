// The only code that puts a copy on a drive or takes one off. It keeps the journals in step with
// the files, and asks the rules itself, whatever its caller has planned.
import io
import ./facts { CopyState, DriveId, RecordingId }
import ./meeting { Meeting }
import ./rules
import ./shelf { Condition, Shelf }

// Reads a copy, and records what it finds.
pub fn verify(edit here: Meeting, drive: DriveId, recording: RecordingId) -> Condition {
  claim if succeeds {
    any Shelf.examine(read, id) returned found {
      read.drive == drive and id == recording and found == result
    }
  }

  claim here.view.ledger.allows_the_same_as(old here.view.ledger)

  // What's recorded is about this copy, and is what was found.
  claim before Meeting.record_state(_, holder, id, state) {
    holder == drive
      and id == recording
      and last Shelf.examine returned found
      and (state is :received | :verified) == (found is :whole)
      and (state is :dropped | :missing) == (found is :missing)
  }

  condition = here.shelf(drive).examine(recording)
  here.record_state(drive, recording, match condition {
    :whole => :verified
    :damaged => :damaged
    :missing => :missing
  })

  condition
}

// Puts a drive on record as one that a withdrawal has to wait for.
pub fn announce(edit here: Meeting, drive: DriveId, recording: RecordingId) {
  claim before Meeting.record_state(_, _, _, state) { state is :receiving }

  here.record_state(drive, recording, :receiving)
}

// Copies `source` to the drive. Returns false if the wishes and limits don't permit that.
pub fn admit(edit here: Meeting, drive: DriveId, recording: RecordingId, source: io.File) -> Bool {
  // There's a wish for the recording, and every wish that stands names the place that it goes to.
  claim before Shelf.receive(target, id, _) {
    (old here.view.ledger).wishes.get(id) is some(known)
      and known.standing.size > 0
      and every _, places in known.standing { places.has(target.place) }
  }

  // Nor does any limit of any of its storytellers leave that place out.
  claim before Shelf.receive(target, id, _) {
    (old here.view.ledger).limits_allow(id, target.place)
  }

  // The drive is saved as a holder before it gets a byte.
  claim before Meeting.save(_) {
    Meeting.record_state(_, drive, recording, :receiving) returned _
  }

  claim before Shelf.receive(target, id, _) {
    target.drive == drive and id == recording and Meeting.save returned _
  }

  // The copy counts only once it has arrived, and until then the drive stays a holder.
  claim before Meeting.record_state(_, holder, id, state) {
    holder == drive
      and id == recording
      and (state is :receiving or (state is :received and Shelf.receive returned _))
  }

  claim here.view.ledger.allows_the_same_as(old here.view.ledger)

  if here.view.ledger.verdict(recording, here.shelf(drive).place) is not :permitted { return false }

  // Every journal here learns of the new holder first, so that a withdrawal will wait for it even
  // if the drives are pulled apart now.
  here.record_state(drive, recording, :receiving)
  here.save()
  here.shelf(drive).receive(recording, source)
  here.record_state(drive, recording, :received)
  true
}

// Removes a copy that a wish or a limit forbids. Returns false if it has to stay for now.
pub fn remove_forbidden(edit here: Meeting, drive: DriveId, recording: RecordingId) -> Bool {
  claim before discard(_, from, id) { rules.may_remove(old here.view.ledger, from, id) }

  if not rules.may_remove(here.view.ledger, drive, recording) { return false }
  discard(edit here, drive, recording)
  true
}

// Removes a copy to save space. Returns false unless enough others here have just been found whole.
pub fn drop_spare(edit here: Meeting, drive: DriveId, recording: RecordingId) -> Bool {
  claim before discard(_, from, id) {
    last verify_others(_, from, id) returned found
      and found.size >= (old here.view.ledger).copies_wanted()
      and every witness in found { rules.is_allowed_on(old here.view.ledger, witness, id) }
  }

  wanted = here.view.ledger.copies_wanted()
  witnesses = verify_others(edit here, drive, recording)
  if witnesses.size < wanted { return false }
  discard(edit here, drive, recording)
  true
}

// Reads every other copy here that counts, and returns the drives on which it was whole.
fn verify_others(edit here: Meeting, drive: DriveId, recording: RecordingId) -> Set<DriveId> {
  claim if succeeds {
    every witness in result {
      witness != drive and verify(_, witness, recording) returned :whole
    }
  }

  claim if succeeds {
    every witness in result {
      rules.is_allowed_on(old here.view.ledger, witness, recording)
    }
  }

  var witnesses = Set<DriveId>()
  for other in here.shelves.keys() {
    invariant here.view.ledger.allows_the_same_as(old here.view.ledger)
    invariant every witness in witnesses {
      rules.is_allowed_on(old here.view.ledger, witness, recording)
    }

    if other == drive or not rules.counts(here.view.ledger, other, recording) { continue }
    if verify(edit here, other, recording) is :whole { witnesses.add(other) }
  }

  witnesses
}

fn discard(edit here: Meeting, drive: DriveId, recording: RecordingId) {
  claim before Shelf.remove(target, id) { target.drive == drive and id == recording }

  // Every journal here has saved that the copy no longer counts, before it goes.
  claim before Meeting.save(_) {
    Meeting.record_state(_, drive, recording, :dropping) returned _
  }

  claim before Shelf.remove(_, _) { Meeting.save returned _ }
  claim before Meeting.record_state(_, holder, id, state) {
    holder == drive
      and id == recording
      and (state is :dropping or (state is :dropped and Shelf.remove returned _))
  }

  // The copy stops counting before it goes, and is confirmed as gone only afterward.
  here.record_state(drive, recording, :dropping)
  here.save()
  here.shelf(drive).remove(recording)
  here.record_state(drive, recording, :dropped)
}

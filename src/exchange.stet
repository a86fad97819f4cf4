// The work of a meeting: it carries out the plan a step at a time, and says what it has done. Each
// step is chosen from the ledger as it then stands, so a bad copy or a failure changes what
// follows.
import io
import ./custody
import ./drive_names { shown_name }
import ./facts { DriveId, DriveInfo, Recording, RecordingId }
import ./meeting { Meeting }
import ./plan { Spare }
import ./report
import ./rules
import ./shelf { Condition, Mismatch }

// `has_trouble` is true if a step failed, or a copy turned out to be damaged or missing.
pub data Outcome { view: meeting.View, has_trouble: Bool }

unique type Exchange {
  here: Meeting,
  // A drive is sent a recording only once in a meeting, so that a failing one can't keep it going.
  sent: Set<(DriveId, RecordingId)> = Set(),
  // Nor is a removal tried again once it has failed.
  stuck: Set<(DriveId, RecordingId)> = Set(),
  // The drives whose disks filled up before they'd reached their allowed space.
  full: Set<DriveId> = Set(),
  has_trouble: Bool = false,
}

// Without `moves_files`, it only brings the journals into line with what's on the drives.
pub fn run(take here: Meeting, verifies_all: Bool, moves_files: Bool) -> Outcome {
  claim before shelf.Shelf.receive(_, _, _) { moves_files }
  claim before shelf.Shelf.remove(_, _) { moves_files }

  // What's reported has been saved.
  claim if succeeds {
    last Meeting.save(saved) returned _ and identical(result.view, saved.view)
  }

  var exchange = Exchange { here }
  for drive in copy exchange.here.view.present {
    // Entries travel in order, so whoever learns that the drive has heard a limit knows what's on
    // it.
    exchange.survey(drive, verifies_all)
    exchange.here.confirm_limits(drive.id)
  }

  if moves_files { exchange.move_files() }
  exchange.here.save()
  Outcome { view: exchange.here.view, has_trouble: exchange.has_trouble }
}

// A step is taken only when those before it have nothing left to do. Removals come first, apart
// from those of copies that may yet be needed as a source.
fn Exchange.move_files(edit self) {
  while @honor_wishes_and_limits(spares_sources: true)
    or @spread()
    or @make_room()
    or @honor_wishes_and_limits(spares_sources: false) {}
}

fn Exchange.warn(edit self, message: Str) {
  @has_trouble = true
  Console.print("warning: {message}")
}

// Reads a copy, and warns if it has gone bad.
fn Exchange.check(edit self, drive: DriveInfo, recording: Recording) -> Condition {
  was_whole = @here.view.ledger.has_whole(drive.id, recording.id)
  condition = custody.verify(edit @here, drive.id, recording.id)
  if condition is :damaged or (condition is :missing and was_whole) {
    name = shown_name(@here.view.ledger, drive)
    @warn("{report.name(recording)} is {condition.name} on {name}")
  }

  condition
}

// Brings the journals into line with what's really on a drive. Reading everything can take hours,
// so unless `verifies_all` is set, it takes the journal's word for a whole copy that has the right
// size. A holder confirms a withdrawal by saying afresh what it has, so then its copy is read too.
fn Exchange.survey(edit self, drive: DriveInfo, verifies_all: Bool) {
  var sizes = @here.shelf(drive.id).sizes(), whole = 0
  for recording in @here.view.ledger.all_recordings() {
    size = sizes.swap_remove(Str(recording.id))
    if size is none and not @here.view.ledger.may_hold(drive.id, recording.id) { continue }

    looks_whole = size == recording.size and @here.view.ledger.has_whole(drive.id, recording.id)
    if verifies_all or not looks_whole {
      if @check(drive, recording) is :whole { whole += 1 }
    } else if rules.has_to_hear(@here.view.ledger, drive.id, recording.id) {
      _ = @check(drive, recording)
    }
  }

  if whole > 0 {
    name = shown_name(@here.view.ledger, drive)
    Console.print("verified {whole.with_noun("copy", "copies")} on {name}")
  }

  // Hidden files are left out, since desktops scatter them on any drive.
  strangers = sizes.count((name, _) => not name.starts_with("."))
  if strangers > 0 {
    name = shown_name(@here.view.ledger, drive)
    Console.print("left alone {strangers.with_noun("unknown file", "unknown files")} on {name}")
  }
}

fn Exchange.may_send(self, drive: DriveId, recording: RecordingId) -> Bool {
  not @full.has(drive) and not @sent.has((drive, recording))
}

// Makes one more copy of each recording that needs one and can have one. Returns whether it tried
// any.
fn Exchange.spread(edit self) -> Bool {
  var has_tried = false
  for recording in plan.by_urgency(@here.view.ledger) {
    open = @here.view.present.filter(drive => @may_send(drive.id, recording.id))
    target = plan.target(@here.view.ledger, open, recording) else continue
    if @send(recording, target) { has_tried = true }
  }

  has_tried
}

// Copies the recording from the first drive here that turns out to have it whole. Returns false if
// there was none to try.
fn Exchange.send(edit self, recording: Recording, target: DriveInfo) -> Bool {
  var has_tried = false
  while @may_send(target.id, recording.id) {
    source = plan.source(@here.view.ledger, @here.view.present, recording.id) else break
    has_tried = true
    @copy_from(source, recording, target) catch io.Error(error) {
      // Only a source that reads well leaves the blame with the target.
      if @check(source, recording) is :whole {
        @sent.add((target.id, recording.id))
        if error.reason is :full { @full.add(target.id) }
        name = shown_name(@here.view.ledger, target)
        @warn("couldn't copy {report.name(recording)} to {name}: {error.unquoted()}")
      }

      if @here.view.ledger.may_hold(target.id, recording.id) { _ = @check(target, recording) }
    }
  }

  has_tried
}

fn Exchange.copy_from(edit self, source: DriveInfo, recording: Recording, target: DriveInfo) {
  file = @here.shelf(source.id).open(recording.id)
  is_admitted = custody.admit(edit @here, target.id, recording.id, file) catch Mismatch {} {
    fail file.error(:changed)
  }

  if not is_admitted { panic("the plan chose a place that the wishes don't permit") }
  @sent.add((target.id, recording.id))
  (from, to) = (shown_name(@here.view.ledger, source), shown_name(@here.view.ledger, target))
  Console.print("copied {report.name(recording)} from {from} to {to}")
}

// Removes the copies here that a wish or a limit forbids. Returns whether it changed anything.
fn Exchange.honor_wishes_and_limits(edit self, spares_sources: Bool) -> Bool {
  var has_changed = false
  for recording in rules.unfinished_withdrawals(@here.view.ledger) {
    if rules.misplaced(@here.view.ledger, recording.id).is_empty() { continue }
    if spares_sources and plan.is_short(@here.view.ledger, recording.id) { continue }

    // If a copy has gone bad, those that were to be removed may be needed to mend it.
    if not @vouch_for(recording) {
      has_changed = true
      continue
    }

    for drive in copy @here.view.present {
      if plan.is_unwanted(@here.view.ledger, drive.id, recording.id) and @remove(drive, recording) {
        has_changed = true
      }
    }
  }

  has_changed
}

// Reads the copies here that can stay, which is what lets the forbidden ones go, now or at a later
// meeting. Returns false if one had gone bad.
fn Exchange.vouch_for(edit self, recording: Recording) -> Bool {
  ledger = @here.view.ledger
  is_removal_here =
    @here.view.present.any(drive => plan.is_unwanted(ledger, drive.id, recording.id))
  due = @here.view.present.filter(drive => {
    rules.copy_can_stay(ledger, drive.id, recording.id)
      and (is_removal_here
        or not ledger.is_verified_since_wishes_and_limits(drive.id, recording.id))
  })

  for drive in due {
    if @check(drive, recording) is not :whole { return false }
  }

  true
}

fn Exchange.remove(edit self, drive: DriveInfo, recording: Recording) -> Bool {
  if @stuck.has((drive.id, recording.id)) { return false }

  is_removed = custody.remove_forbidden(edit @here, drive.id, recording.id) catch io.Error(error) {
    @give_up_removing(drive, recording, error)
    false
  }

  if is_removed {
    name = shown_name(@here.view.ledger, drive)
    Console.print("removed {report.name(recording)} from {name}, as wished")
  }

  is_removed
}

// Drops spare copies, but only from a drive that's over its space or has no room for a recording
// that's short of copies. Returns whether it tried to drop any.
fn Exchange.make_room(edit self) -> Bool {
  for drive in copy @here.view.present {
    if @make_room_on(drive) { return true }
  }

  false
}

fn Exchange.make_room_on(edit self, drive: DriveInfo) -> Bool {
  waiting = plan.crowded_out(@here.view.ledger, @here.view.present, drive)
    .filter(recording => @may_send(drive.id, recording.id))
  if waiting.is_empty() and @here.view.ledger.room(drive) >= 0 { return false }

  spares = plan.spares(@here.view.ledger, @here.view.present, drive.id).filter(spare => {
    not @stuck.has((drive.id, spare.recording.id))
      and spare.moves_to.all(target => @may_send(target.id, spare.recording.id))
  })

  var queue = SpareQueue { spares, bytes_left: spares.sum(spare => spare.recording.size) }
  @free_up(drive, 0, edit queue)
  for recording in waiting {
    // Nothing is dropped for a recording that still wouldn't fit.
    if recording.size > @here.view.ledger.room(drive) + queue.bytes_left { continue }

    @free_up(drive, recording.size, edit queue)
    if @here.view.ledger.fits(drive, recording) { _ = @send(recording, drive) }
  }

  queue.tried > 0
}

data SpareQueue { spares: List<Spare>, tried: Size = 0, bytes_left: Int }

fn Exchange.free_up(edit self, drive: DriveInfo, bytes: Size, edit queue: SpareQueue) {
  while @here.view.ledger.room(drive) < bytes and queue.tried < queue.spares.size {
    @drop(drive, queue.spares[queue.tried])
    queue.bytes_left -= queue.spares[queue.tried].recording.size
    queue.tried += 1
  }
}

fn Exchange.drop(edit self, drive: DriveInfo, spare: Spare) {
  recording = spare.recording
  for target in spare.moves_to { _ = @send(recording, target) }

  witnesses = @here.view.present.filter(other => {
    other.id != drive.id and @here.view.ledger.has_whole(other.id, recording.id)
  })

  is_dropped = custody.drop_spare(edit @here, drive.id, recording.id) catch io.Error(error) {
    @give_up_removing(drive, recording, error)
    false
  }

  for witness in witnesses {
    if not @here.view.ledger.has_whole(witness.id, recording.id) {
      name = shown_name(@here.view.ledger, witness)
      @warn("{report.name(recording)} has gone bad on {name}")
    }
  }

  if is_dropped {
    name = shown_name(@here.view.ledger, drive)
    Console.print("dropped {report.name(recording)} from {name}, to save space")
  }
}

fn Exchange.give_up_removing(edit self, drive: DriveInfo, recording: Recording, error: io.Error) {
  @stuck.add((drive.id, recording.id))
  name = shown_name(@here.view.ledger, drive)
  @warn("couldn't remove {report.name(recording)} from {name}: {error.unquoted()}")
}

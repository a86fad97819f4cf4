// Works out which of the drives that are away would be worth fetching, and why.
import ./facts { DriveId, DriveInfo, Recording }
import ./ledger { Ledger }
import ./meeting { View }
import ./plan
import ./rules

pub table Task | verb: Str           | one: Str                           | many: Str {
  confirm      | "confirm"           | "withdrawal"                       | "withdrawals"
  vouch        | "verify"            | "copy that a withdrawal waits for" | "copies that withdrawals wait for"
  supply       | "supply"            | "recording"                        | "recordings"
  receive      | "receive"           | "recording"                        | "recordings"
  make_room    | "help make room on" | "drive"                            | "drives"
}

// `rescues` counts the recordings to supply or receive that have no second copy.
pub data Errand { drive: DriveInfo, tasks: Map<Task, Int> = Map(), rescues: Int = 0 }

pub fn Errand.count(self, task: Task) -> Int { @tasks.get(task) else 0 }

// Each drive that's away has an entry.
data Board { errands: Map<DriveId, Errand> }

fn Board.note(edit self, drive: DriveId, task: Task, is_rescue: Bool = false) {
  edit errand = @errands.get(drive) else return
  errand.tasks.increment(task)
  if is_rescue { errand.rescues += 1 }
}

// Withdrawals come first, then recordings that one accident could destroy, and then the most work.
pub fn ranked(view: View) -> List<Errand> {
  drives = view.ledger.all_drives().filter(drive => not view.ledger.is_lost(drive.id))
  away = drives.filter(drive => not view.is_present(drive.id))
  var board = Board { errands: Map.of(away, drive => (drive.id, Errand { drive })) }
  unfinished = rules.unfinished_withdrawals(view.ledger)
  room = room_here(view, unfinished)
  for recording in unfinished {
    board.note_withdrawal(view.ledger, drives, recording, copy_can_stay_here(view, room, recording))
  }

  for teller in view.ledger.limited() {
    for drive in away {
      if not view.ledger.unheard_limits(drive.id, teller).is_empty() {
        board.note(drive.id, :confirm)
      }
    }
  }

  for _, recording in view.ledger.recordings { board.note_copies(view, drives, recording) }
  for drive in drives {
    for helper in room_makers(view, drives, drive) { board.note(helper, :make_room) }
  }

  board.errands.values().filter(errand => not errand.tasks.is_empty()).sorted_by(errand => {
    (-errand.count(:confirm) - errand.count(:vouch), -errand.rescues, -errand.tasks.values().sum())
  })
}

// The most room that a meeting of the drives that are here could make on each of them.
fn room_here(view: View, unfinished: [Recording]) -> Map<DriveId, Int> {
  ledger = view.ledger
  room = Map.of(view.present, drive => {
    spares = plan.spares(ledger, view.present, drive.id)
    (drive.id, ledger.room(drive) + spares.sum(spare => spare.recording.size))
  })

  is_removal_due = unfinished.any(recording => view.present.any(drive => {
    plan.is_unwanted(ledger, drive.id, recording.id)
      and (rules.may_remove(ledger, drive.id, recording.id)
        or copy_can_stay_here(view, room, recording))
  }))

  // One removal can make way for the next, so only the meeting will show how much they free.
  if is_removal_due { Map.of(view.present, drive => (drive.id, Int(drive.space))) } else { room }
}

// Whether a meeting of the drives that are here would end with a verified copy that can stay.
fn copy_can_stay_here(view: View, room: Map<DriveId, Int>, recording: Recording) -> Bool {
  has_source = plan.source(view.ledger, view.present, recording.id) is not none
  has_source and view.present.any(drive => {
    has_room = view.ledger.fits(drive, recording) or recording.size <= room[drive.id]
    rules.copy_can_stay(view.ledger, drive.id, recording.id)
      or (plan.could_take(view.ledger, drive, recording.id) and has_room)
  })
}

fn Board.note_withdrawal(
  edit self,
  ledger: Ledger,
  drives: [DriveInfo],
  recording: Recording,
  can_stay_here: Bool,
) {
  unwanted = drives.filter(drive => plan.is_unwanted(ledger, drive.id, recording.id))
  ready =
    unwanted.filter(drive => can_stay_here or rules.may_remove(ledger, drive.id, recording.id))
  for drive in ready { @note(drive.id, :confirm) }

  for drive in drives {
    if ready.size < unwanted.size and rules.copy_can_stay(ledger, drive.id, recording.id) {
      @note(drive.id, :vouch)
    } else if rules.has_to_hear(ledger, drive.id, recording.id) {
      @note(drive.id, :confirm)
    }
  }
}

fn Board.note_copies(edit self, view: View, drives: [DriveInfo], recording: Recording) {
  ledger = view.ledger
  sources = drives.filter(drive => ledger.has_whole(drive.id, recording.id))
  targets = drives.filter(
    drive => plan.needs(ledger, drive, recording.id) and ledger.fits(drive, recording)
  )
  if sources.is_empty() or targets.is_empty() { return }

  is_rescue = sources.size == 1
  for drive in targets { @note(drive.id, :receive, is_rescue) }
  if plan.source(ledger, view.present, recording.id) is none {
    for drive in sources { @note(drive.id, :supply, is_rescue) }
  }
}

// The drives that have to be together for `crowded` to get back within its space, and to take the
// first recording that it has no room for. It's empty if there's no need, or no way.
fn room_makers(view: View, drives: [DriveInfo], crowded: DriveInfo) -> Set<DriveId> {
  var room = view.ledger.room(crowded), helpers = Set<DriveId>()
  waiting = plan.crowded_out(view.ledger, drives, crowded)
  if waiting.is_empty() and room >= 0 { return helpers }

  spares = plan.spares(view.ledger, drives, crowded.id)
  most_room = room + spares.sum(spare => spare.recording.size)
  next = waiting.first_where(recording => recording.size <= most_room)
  if next is some(recording) {
    nearest_first = view.present + drives
    if plan.source(view.ledger, nearest_first, recording.id) is some(source) {
      helpers.add(source.id)
    }
  }

  for spare in spares {
    if room >= (next?.size else 0) { break }
    room += spare.recording.size
    witnesses = spare.witnesses.sorted_by(drive => not view.is_present(drive.id))
    for drive in witnesses.first_items(view.ledger.copies_wanted()) { helpers.add(drive.id) }
    for drive in spare.moves_to { helpers.add(drive.id) }
    helpers.add(crowded.id)
  }

  helpers
}

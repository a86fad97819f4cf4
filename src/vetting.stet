// Whether some journals may be merged.
import ./drive_names { unmerged_name }
import ./facts { DriveInfo }
import ./journal { Contents }
import ./journal_file
import ./membership
import ./refusal { Refusal, because }

// Why the drives are together, which decides what their journals are excused.
pub type Purpose =
  | ordinary
  | mending  // someone has accepted the damage, so they may have lost entries
  | joining  // a member of the project comes first, and then the newcomer that joins from it

pub fn Purpose.is_newcomer(self, position: Int) -> Bool { self is :joining and position == 1 }

// Whatever a tally here counts, some journal here begins with. Only a newcomer may still lack the
// entries of its folder's earlier journal.
pub spec fn nothing_is_lost(journals: [Contents], purpose: Purpose) -> Bool {
  every position, own in journals {
    (if own.tally is :own(saved) {
      any other in journals { journal.begins_with(other.lines, saved) }
    })
      and if own.tally is :earlier(owed) and (purpose, position) != (:joining, 1) {
        any other in journals { journal.begins_with(other.lines, owed) }
      }
  }
}

pub fn refuse_unfit(journals: [Contents], purpose: Purpose) {
  claim if succeeds { purpose is :mending or nothing_is_lost(journals, purpose) }

  if purpose is not :mending { refuse_losses(journals, purpose) }
  refuse_unjoined(if purpose is :joining { journals[..1] } else { journals })
  refuse_strangers(journals)
}

// A journal that was cut short, replaced or put back to an older copy may have lost a withdrawal.
// It can go on only if another one here is seen to have all that it had saved.
fn refuse_losses(journals: [Contents], purpose: Purpose) {
  claim succeeds == nothing_is_lost(journals, purpose)

  for position, own in journals {
    (due, loss) = match own.tally {
      :absent => continue
      :own(saved) => (saved, "has lost entries")
      // An earlier journal's entries can only be put back once the folder has joined again.
      :earlier(_) if purpose.is_newcomer(position) => continue
      :earlier(owed) =>
        (owed, "has lost entries of the one that it replaced, or they haven't been put back yet")
    }

    if not journals.any(other => journal.begins_with(other.lines, due)) {
      name = unmerged_name(journals, own.label)
      fail because("the journal on {name} {loss}. {journal_file.damage_advice}")
    }
  }
}

// A drive that's still joining can go on if another journal here introduces it, or if damage may be
// why its own doesn't.
fn refuse_unjoined(journals: [Contents]) {
  for own in journals {
    if membership.stage(own) is not :joining { continue }

    is_known = journals.any(other => membership.knows_of(other, own.label.drive.id))
    is_damaged = own.damaged_line is not none
      or (own.tally is :own(saved) and not journal.begins_with(own.lines, saved))
    if not is_known and not is_damaged { fail unjoined(own.label.drive) }
  }
}

pub fn unjoined(drive: DriveInfo) -> Refusal {
  options = "--name \"{drive.name}\" --place \"{drive.place}\" --space {drive.space}"
  because("{drive.name} hasn't finished joining. Run `join` again, with {options}")
}

fn refuse_strangers(journals: [Contents]) {
  first = journals[0].label
  for index, own in journals {
    if own.label.project.id != first.project.id {
      names = "{unmerged_name(journals, own.label)} and {unmerged_name(journals, first)}"
      fail because("{names} belong to different projects")
    }

    if journals[..index].any(earlier => earlier.label.drive.id == own.label.drive.id) {
      name = unmerged_name(journals, own.label)
      fail because("two of these folders are copies of the drive {name}")
    }
  }
}

// How far a drive has got with joining its project.
import ./facts { DriveId }
import ./journal { Contents, Line }

pub type Stage =
  | blank    // no entries at all, as on a project's first drive, so it can be used
  | joining  // other drives' entries, but not the one that introduces it, so it can't be used yet
  | joined

// Judges by the drive's own journal alone.
pub fn stage(own: Contents) -> Stage {
  if own.lines.is_empty() {
    :blank
  } else if knows_of(own, own.label.drive.id) {
    :joined
  } else {
    :joining
  }
}

pub fn knows_of(contents: Contents, drive: DriveId) -> Bool {
  contents.lines.any(line => introduces(line, drive))
}

pub fn introduces(line: Line, drive: DriveId) -> Bool {
  line.entry.fact is :drive(info) and info.id == drive
}

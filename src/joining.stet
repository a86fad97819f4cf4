// How a folder becomes one of a project's drives, in three steps. It gets a journal with all that a
// member knows, the member saves the entry that introduces it, and then it saves that entry too. It
// can't be used before that, so it's never unknown or unaware of a limit.
import ./facts { DriveInfo, Label, ProjectId }
import ./journal { Contents }
import ./journal_file
import ./lookup
import ./meeting
import ./membership
import ./refusal { Refusal, because }
import ./vetting

// Which of the project's drives is in the folder already.
type Occupant = nobody | unfinished(DriveInfo) | working(DriveInfo)

pub fn join(path: Path, drive: DriveInfo, member_path: Path) {
  claim if succeeds {
    last meeting.Meeting.save(saved) returned _ and saved.size() == 2 and saved.is_saved()
  }

  claim before journal_file.open(_, accepts_damage, _) { not accepts_damage }
  claim before meeting.merge(_, purpose, _) { purpose is not :mending }

  // Nothing is set up until the member is locked. The new journal starts with all the member's
  // entries, and with the number of copies that the project began with.
  claim before journal_file.create(_, label, lines) {
    any journal_file.open returned opened {
      label.project == opened.1.label.project and every own in opened.1.lines {
        any line in lines { line.id == own.id }
      }
    }
  }

  existing = journal_file.existing(path)
  member = meeting.connect(member_path)
  newcomer = match occupant(existing, member.contents.label.project.id) {
    :unfinished(begun) => {
      if begun != (DriveInfo { ..drive, id: begun.id }) { fail vetting.unjoined(begun) }
      meeting.connect(path)
    }
    :working(known) if lookup.is_same_name(known.name, drive.name) => {
      fail already_working(known, path, member_path)
    }
    :working(_) | :nobody => {
      set_up(path, drive, member.contents)

      // Once it has set something up, it's too late to be refused as busy.
      meeting.connect(path, wait: forever)
    }
  }

  // On a second try, this is the id that the first one chose.
  id = newcomer.contents.label.drive.id
  var here = meeting.convene([member, newcomer], :joining)
  here.confirm_limits(id)
  here.save()
}

fn occupant(existing: Contents?, project: ProjectId) -> Occupant {
  own = existing else return :nobody
  if own.label.project.id != project { return :nobody }

  match membership.stage(own) {
    // An older build's failed `join` left a blank journal.
    :blank | :joining => :unfinished(own.label.drive)
    :joined => :working(own.label.drive)
  }
}

// It may have been in use, and only a meeting puts its files on record before it confirms a limit.
fn already_working(drive: DriveInfo, path: Path, member_path: Path) -> Refusal {
  advice = "If its `join` didn't finish, run `meet {member_path.display()} {path.display()}`"
  because("there's already a drive named {drive.name} in {path.display()}. {advice}")
}

// It's refused if the folder has any journal already.
fn set_up(path: Path, drive: DriveInfo, member: Contents) {
  (view, lines) = meeting.merge([member], :ordinary, Clock.now())
  if view.ledger.unretired_drives().any(known => lookup.is_same_name(known.name, drive.name)) {
    fail because("there's already a drive named {drive.name}. Choose another with --name")
  }

  journal_file.create(path, Label { project: view.ledger.project, drive }, lines)
}

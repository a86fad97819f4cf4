// What each command does, once its arguments have been read. Each returns the text to print.
import codec
import unicode
import ./facts { CopyCount, DriveId, DriveInfo, Label, Name, Place, Project, ProjectId }
import ./journal_file
import ./meeting
import ./refusal { because }
import ./report

fn random_id() -> Text { codec.hex(Random.bytes(8)) }

// The same place may be typed in capitals, or with its accents as separate characters.
fn place_named(name: Name) -> Place { Place(unicode.name_key(name)) }

pub fn new_drive(name: Name, place: Name, space: Size) -> DriveInfo {
  DriveInfo { id: DriveId(random_id()), name, place: place_named(place), space }
}

pub fn init(path: Path, drive: DriveInfo, copies: CopyCount) -> Text {
  journal_file.create(path, Label {
    project: Project { id: ProjectId(random_id()), copies },
    drive,
  })

  "Started a project on {drive.name}, at {drive.place}.\n"
}

pub fn join(path: Path, drive: DriveInfo, member: Path) -> Text {
  ledger = meeting.look([member]).ledger
  if ledger.all_drives()
      .any(known => unicode.name_key(known.name) == unicode.name_key(drive.name)) {
    fail because("there's already a drive named {drive.name}. Choose another with --name")
  }

  journal_file.create(path, Label { project: ledger.project, drive })
  _ = meeting.open([member, path])
  "{drive.name} has joined the project, at {drive.place}.\n"
}

pub fn set_copies(path: Path, copies: CopyCount) -> Text {
  var here = meeting.open([path])
  here.record(:copies(copies))
  here.save()
  "The project now wants {copies.with_noun("copy", "copies")} of each recording.\n"
}

pub fn set_space(path: Path, space: Size) -> Text {
  var here = meeting.open([path])
  drive = DriveInfo { ..here.view.present[0], space }
  here.record(:drive(drive))
  here.save()
  "{drive.name} may now hold {report.size(space)}.\n"
}

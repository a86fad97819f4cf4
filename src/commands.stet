// What each command does, once its arguments have been read. Each returns the text to print.
import codec
import io
import ./custody
import ./lookup
import ./shelf { Mismatch, Shelf }
import ./facts {
  CopyCount, DriveId, DriveInfo, Label, Limit, Name, Place, Project, ProjectId, Recording,
  RecordingId, Teller, Wish,
}
import ./joining
import ./journal_file
import ./ledger { Ledger }
import ./meeting
import ./refusal { because }
import ./report
import ./rules

fn random_id() -> Text { codec.hex(Random.bytes(8)) }

pub fn new_drive(name: Name, place: Name, space: Size) -> DriveInfo {
  DriveInfo { id: DriveId(random_id()), name, place: lookup.place_named(place), space }
}

pub fn init(path: Path, drive: DriveInfo, copies: CopyCount) -> Text {
  claim before journal_file.create(_, label, _) { label.project.copies == copies }

  project = Project { id: ProjectId(random_id()), copies }
  journal_file.create(path, Label { project, drive }, [])
  "Started a project on {drive.name}, at {drive.place}.\n"
}

pub fn join(path: Path, drive: DriveInfo, member: Path) -> Text {
  joining.join(path, drive, member)
  "{drive.name} has joined the project, at {drive.place}.\n"
}

pub fn set_copies(path: Path, copies: CopyCount) -> Text {
  claim if succeeds {
    any meeting.Meeting.record(_, fact) returned _ { fact == :copies(copies) }
  }

  claim if succeeds {
    after meeting.Meeting.record returned _ { meeting.Meeting.save returned _ }
  }

  var here = meeting.open([path])
  here.record(:copies(copies))
  here.save()
  "The project now wants {copies.with_noun("copy", "copies")} of each recording.\n"
}

pub fn set_space(path: Path, space: Size) -> Text {
  var here = meeting.open([path])
  drive = DriveInfo { ..here.view.present[0], space }
  here.record(:drive(drive))
  here.save()
  "{drive.name} may now hold {report.size(space)}.\n"
}

pub fn mark_lost(path: Path, word: Str) -> Text {
  var here = meeting.open([path])
  drive = lookup.drive(here.view.ledger, word)
  if here.view.is_present(drive.id) { fail because("{drive.name} is right here") }

  here.record(:whereabouts(facts.Whereabouts { drive: drive.id, is_lost: true }))
  here.save()
  "The copies on {drive.name} won't count unless it turns up again.\n"
}

// The drive's copies stay on record, so a withdrawal or a limit still waits for it.
pub fn retire(path: Path, word: Str) -> Text {
  // It records only that the drive that was named is retired, if that's lost, and saves it.
  claim before meeting.Meeting.record(at, fact) {
    fact is :retirement(news)
      and last lookup.drive(_, word) returned named
      and (news.drive, news.is_retired) == (named.id, true)
      and at.view.ledger.is_lost(news.drive)
  }

  claim if succeeds { meeting.Meeting.record returned _ }
  claim if succeeds {
    after meeting.Meeting.record returned _ { meeting.Meeting.save returned _ }
  }

  claim Shelf.remove never called

  var here = meeting.open([path])
  drive = lookup.drive(here.view.ledger, word)
  if not here.view.ledger.is_lost(drive.id) { fail because("{drive.name} isn't marked as lost") }

  here.record(:retirement(facts.Retirement { drive: drive.id, is_retired: true }))
  here.save()
  "{drive.name} is retired.\n"
}

// Adding the same bytes again finishes an interrupted `add`, or puts back a copy that went bad.
pub fn add(path: Path, source: Path, title: Name, storyteller: Name, place_names: [Name]) -> Text {
  // Entries travel in order, so whoever hears of the recording has heard of a drive to wait for.
  claim before meeting.Meeting.record(_, fact) {
    any meeting.Meeting.record_state(_, _, held, state) returned _ {
      state is :receiving
        and ((fact is :wish(wish) and wish.recording == held)
          or (fact is :recording(new) and new.id == held))
    }
  }

  // The recording is saved as that of the storyteller who was named, so her limits reach it.
  claim if succeeds {
    any shelf.identify returned (id, _) {
      last meeting.Meeting.save(saved) returned _
        and saved.view.ledger.is_told_by(id, facts.teller_named(storyteller))
    }
  }

  if io.stat(source) is some(stat) and stat.kind is not :file {
    fail io.error(source, if stat.kind is :folder { :is_folder } else { :not_file })
  }

  file = io.open(source)
  (id, size) = shelf.identify(file)

  var here = meeting.open([path])
  drive = here.view.present[0]
  places = lookup.places(here.view.ledger, place_names)
  arrival = arrival_of(here.view.ledger, id)
  recording = here.view.ledger.recordings.get(id) else Recording { id, title, storyteller, size }
  refuse_conflicts(here.view.ledger, arrival, id, facts.teller_named(storyteller), places, drive)
  if not places.has(drive.place) {
    fail because("{drive.name} is at {drive.place}, where this recording isn't allowed")
  }

  if not here.view.ledger.fits(drive, recording) {
    fail because("{drive.name} has no room for {report.size(size)}")
  }

  was_held = here.view.ledger.may_hold(drive.id, id)

  // In this order, so that an interruption leaves no wish without a holder, nor title without a
  // wish.
  match arrival {
    :new => {
      custody.announce(edit here, drive.id, id)
      here.record(:wish(Wish { recording: id, places }))
      here.record(:recording(recording))
    }
    :untitled => {
      custody.announce(edit here, drive.id, id)
      here.record(:recording(recording))
    }
    :known => {}
  }

  if not was_held or custody.verify(edit here, drive.id, id) is not :whole {
    is_admitted = custody.admit(edit here, drive.id, id, file) catch Mismatch {} {
      fail because("{source.display()} changed while it was being read")
    }

    if not is_admitted {
      panic("the wishes and limits were just found to allow this place")
    }
  }

  here.save()
  "{report.name(recording)} is on {drive.name}.\n" + report.left_out(here.view.ledger, id, places)
}

// What a drive already knows of the bytes that are being added to it.
type Arrival =
  | new       // neither a title nor a wish
  | untitled  // a wish, but damage or an interruption has left them without a title
  | known     // their title and storyteller

fn arrival_of(ledger: Ledger, id: RecordingId) -> Arrival {
  if ledger.recordings.has(id) { return :known }

  if ledger.wish_ids(id).is_empty() { :new } else { :untitled }
}

// Refuses an `add` that goes against what's on record. Where several refusals apply, the first is
// the one that's given.
fn refuse_conflicts(
  ledger: Ledger,
  arrival: Arrival,
  id: RecordingId,
  teller: Teller,
  places: [Place],
  drive: DriveInfo,
) {
  match arrival {
    :new => refuse_outside_limits(ledger, [teller], drive)
    :untitled => {
      refuse_outside_limits(ledger, [teller], drive)
      refuse_other_wishes(ledger, id, places)
    }
    :known => {
      refuse_outside_limits(ledger, ledger.tellers_of(id), drive)
      refuse_other_teller(ledger, id, teller)
      refuse_other_wishes(ledger, id, places)
    }
  }
}

fn refuse_outside_limits(ledger: Ledger, tellers: [Teller], drive: DriveInfo) {
  for teller in tellers {
    if ledger.limit_verdict(teller, drive.place) is not :permitted {
      limit = report.limit_name(ledger, teller)
      fail because("{drive.name} is at {drive.place}, which {limit} leaves out")
    }
  }
}

fn refuse_other_teller(ledger: Ledger, id: RecordingId, teller: Teller) {
  if not ledger.tellers_of(id).has(teller) {
    known = ledger.recording(id)
    fail because("that's {report.name(known)}, which is told by {known.storyteller}")
  }
}

fn refuse_other_wishes(ledger: Ledger, id: RecordingId, places: [Place]) {
  if ledger.wished_places(id) != [places] {
    name = report.name(ledger.recording(id))
    fail because("that's {name}, which has other wishes. Only `allow` changes them")
  }
}

pub fn list(paths: [Path], storyteller: Name?) -> Text {
  ledger = meeting.look(paths).ledger
  report.catalog(ledger, storyteller.map(name => lookup.teller(ledger, name)))
}

pub fn get(path: Path, word: Str, out: Path) -> Text {
  claim if succeeds { shelf.pour returned _ }
  claim before shelf.pour(_, id, _) {
    last meeting.look returned seen and rules.is_allowed_on(seen.ledger, seen.present[0].id, id)
  }

  // It writes one file, which the system has said isn't on the drive.
  claim before io.save_with(saved, _, _) { io.is_within(saved, path) returned false }
  claim never uses files except [files.read, meeting.look, io.save_with]

  view = meeting.look([path])
  drive = view.present[0]
  refuse_inside(out, path)
  recording = lookup.recording(view.ledger, word)
  name = report.name(recording)
  if rules.verdict_on(view.ledger, drive.id, recording.id) is not :permitted {
    fail because("{name} isn't allowed at {drive.place}")
  }

  if not view.ledger.may_hold(drive.id, recording.id) {
    fail because("{name} isn't on {drive.name}")
  }

  file = Shelf(drive, io.Folder.open_to_read(path)).open(recording.id)
  save_outside(file, recording, out) catch Mismatch {} {
    fail because("the copy of {name} on {drive.name} is damaged")
  }

  "Saved {name} as {out.display()}.\n" + report.outside_copy(view.ledger, recording)
}

// The drive would confirm a withdrawal with the saved file still on it.
fn refuse_inside(out: Path, drive: Path) {
  if io.is_within(out, drive) {
    fail because("{out.display()} is inside the drive. Save it somewhere else")
  }

  // It would take wider access to files to follow a link that leads to nothing.
  if io.exists(out) and io.stat(out) is none {
    fail because("{out.display()}: it already exists, as a link that may lead inside the drive")
  }
}

fn save_outside(file: io.File, recording: Recording, out: Path) {
  claim before shelf.pour(_, id, _) { id == recording.id }
  claim if succeeds { shelf.pour returned _ }

  if io.exists(out) { fail io.error(out, :exists) }
  io.save_with(out, add => shelf.pour(file, recording.id, add))
}

// Replaces every wish that this drive knows of for the recording. With no places, it's a
// withdrawal. Files are left for `meet`, so that a slip can still be put right.
pub fn wish(path: Path, word: Str, place_names: [Name]) -> Text {
  // The wish is for the recording and the places that were named, and it's saved.
  claim before meeting.Meeting.record(_, fact) {
    fact is :wish(made)
      and last lookup.recording(_, word) returned named
      and last lookup.places(_, place_names) returned places
      and (made.recording, made.places) == (named.id, places)
  }

  claim if succeeds { meeting.Meeting.record returned _ }
  claim if succeeds {
    after meeting.Meeting.record returned _ { meeting.Meeting.save returned _ }
  }

  var here = meeting.open([path])
  recording = lookup.recording(here.view.ledger, word)
  places = lookup.places(here.view.ledger, place_names)
  here.record(:wish(Wish { recording: recording.id, places }))
  here.save()
  report.new_wish(here.view.ledger, recording)
    + report.left_out(here.view.ledger, recording.id, places)
}

// Replaces every limit that this drive knows of for the storyteller. With an empty list it
// withdraws all her recordings, and with none it's a lift. As with a wish, files are left for
// `meet`.
pub fn limit(path: Path, storyteller: Name, place_names: List<Name>?) -> Text {
  // The limit is for the storyteller and the places that were named, and it's saved.
  claim before meeting.Meeting.record(_, fact) {
    fact is :limit(recorded)
      and recorded.storyteller == storyteller
      and if place_names is some(names) {
        last lookup.places(_, names) returned found
          and recorded.places == found
          and found.is_empty() == names.is_empty()
      } else {
        recorded.places is none
      }
  }

  claim if succeeds { meeting.Meeting.record returned _ }
  claim if succeeds {
    after meeting.Meeting.record returned _ { meeting.Meeting.save returned _ }
  }

  var here = meeting.open([path])
  _ = lookup.teller(here.view.ledger, storyteller)
  places = place_names.map(names => lookup.places(here.view.ledger, names))
  made = Limit { storyteller, places }
  here.record(:limit(made))
  here.save()
  report.new_limit(here.view.ledger, made)
}

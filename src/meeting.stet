// The drives that are connected, and all that they know between them.
import io
import ./facts { CopyNews, CopyState, DriveId, DriveInfo, EntryId, Fact, Label, RecordingId }
import ./history { ids_are_unique, sums_up }
import ./journal { Contents, Line }
import ./journal_file { JournalFile }
import ./ledger { Ledger, same_subject }
import ./refusal { because }
import ./shelf { Shelf }

// `present` has the drives in the order that they were named.
pub data View { ledger: Ledger, present: List<DriveInfo> }

pub unique type Meeting {
  pub readonly view: View,
  pub readonly shelves: Map<DriveId, Shelf>,
  journals: List<JournalFile>,
}
  claim every id, shelf in @shelves { shelf.drive == id }

// Reads the drives, and changes nothing on them.
pub fn look(paths: [Path]) -> View {
  refuse_repeats(paths)
  contents = paths.map(path => journal_file.read(io.Folder.open_to_read(path)))
  refuse_losses(contents)
  merge(contents, Clock.now()).0
}

// Locks the drives, and gives each one's journal all that the others have.
pub fn open(paths: [Path], accepts_damage: Bool = false) -> Meeting {
  refuse_repeats(paths)
  var journals = List<JournalFile>(), contents = List<Contents>()
  var shelves = Map<DriveId, Shelf>()
  for path in paths {
    folder = io.Folder.open_to_edit(path)
    (file, found) = journal_file.open(folder, accepts_damage)
    shelves[found.label.drive.id] = Shelf(found.label.drive, folder)
    journals.push(take file)
    contents.push(found)
  }

  if not accepts_damage { refuse_losses(contents) }
  (view, lines) = merge(contents, Clock.now())
  for index, own in contents {
    known = Set.of(own.lines.map(line => line.id))
    for line in lines {
      if not known.has(line.id) { journals[index].add(line) }
    }
  }

  var meeting = Meeting { view, shelves, journals }
  meeting.save()
  meeting
}

fn refuse_repeats(paths: [Path]) {
  for index, path in paths {
    if paths[..index].any(earlier => io.is_same_file(earlier, path)) {
      fail because("{path.display()} is named twice")
    }
  }
}

// A journal that was cut short, or put back to an older copy, may have lost a withdrawal. It can go
// on only if another one here is seen to have all that it had saved.
fn refuse_losses(journals: [Contents]) {
  for own in journals {
    saved = own.saved else continue
    if not journals.any(other => journal.covers(other.lines, saved)) {
      name = own.label.drive.name
      fail because("the journal on {name} has lost entries. {journal_file.damage_advice}")
    }
  }
}

// A merge makes up nothing, apart from saying that a drive is here.
spec fn has_good_source(line: Line, journals: [Contents]) -> Bool {
  any contents in journals {
    contents.lines.has(line)
      or line.entry.fact == :drive(contents.label.drive)
      or (line.entry.fact is :whereabouts(news)
        and news.drive == contents.label.drive.id
        and not news.is_lost)
  }
}

// Returns what the journals say, and each of their lines once. Every line comes after all those
// that its writer knew of, as it does in each journal. So a drive that's pulled out halfway through
// a merge can't have heard that a holder dropped a copy, without hearing who it gave copies to.
fn merge(journals: [Contents], now: Moment) -> (View, List<Line>) {
  require not journals.is_empty()
  claim if succeeds { result.0.ledger.project == journals[0].label.project }

  // No journal's entry is left out, and the view is what the lines add up to.
  claim if succeeds {
    every contents in journals {
      every own in contents.lines {
        any line in result.1 { line.id == own.id }
      }
    }
  }

  claim if succeeds {
    every line in result.1 { has_good_source(line, journals) }
  }

  claim if succeeds and ids_are_unique(result.1) { sums_up(result.0.ledger, result.1) }

  labels = journals.map(contents => contents.label)
  refuse_strangers(labels)

  var ledger = Ledger(labels[0].project), lines = List<Line>(), heard = Set<EntryId>()
  for done, contents in journals {
    invariant if ids_are_unique(lines) { sums_up(ledger, lines) }
    invariant every known in lines { has_good_source(known, journals) }
    invariant every id in heard {
      any line in lines { line.id == id }
    }

    invariant every earlier in journals[..done] {
      every own in earlier.lines { heard.has(own.id) }
    }

    for at, line in contents.lines {
      invariant if ids_are_unique(lines) { sums_up(ledger, lines) }
      invariant every known in lines { has_good_source(known, journals) }
      invariant every id in heard {
        any known in lines { known.id == id }
      }

      invariant every earlier in journals[..done] {
        every own in earlier.lines { heard.has(own.id) }
      }

      invariant every own in contents.lines[..at] { heard.has(own.id) }

      if heard.add(line.id) {
        spec before = ledger
        ledger.hear(line.id, line.entry)
        proof history.one_more_line(before, ledger, lines, line)
        lines.push(line)
      }
    }
  }

  for label in labels {
    invariant if ids_are_unique(lines) { sums_up(ledger, lines) }
    invariant every known in lines { has_good_source(known, journals) }
    invariant every id in heard {
      any line in lines { line.id == id }
    }

    if ledger.is_lost(label.drive.id) {
      found = facts.Whereabouts { drive: label.drive.id, is_lost: false }
      spec (before, earlier) = (ledger, lines)
      lines.push(write(edit ledger, :whereabouts(found), now))
      proof history.one_more_line(before, ledger, earlier, lines[lines.size - 1])
    }

    // A new drive is only in its own label.
    if not ledger.drives.has(label.drive.id) {
      spec (before, earlier) = (ledger, lines)
      lines.push(write(edit ledger, :drive(label.drive), now))
      proof history.one_more_line(before, ledger, earlier, lines[lines.size - 1])
    }
  }

  present = labels.map(label => ledger.drive(label.drive.id) else panic("it was just introduced"))
  (View { ledger, present }, lines)
}

fn refuse_strangers(labels: [Label]) {
  for index, label in labels {
    if label.project.id != labels[0].project.id {
      fail because("{label.drive.name} and {labels[0].drive.name} belong to different projects")
    }

    if labels[..index].any(earlier => earlier.drive.id == label.drive.id) {
      fail because("two of these folders are copies of the drive {label.drive.name}")
    }
  }
}

fn write(edit ledger: Ledger, fact: Fact, now: Moment) -> Line {
  claim result.entry.fact == fact and ledger.has_heard(old ledger, result.id, result.entry)

  // It replaces all that stood on its subject.
  claim every id: EntryId {
    every other: Fact {
      if same_subject(fact, other) and ledger.stands(id, other) {
        id == result.id and other == fact
      }
    }
  }

  line = journal.line_for(facts.Entry { at: now, fact, replaces: ledger.replaced_by(fact) })
  ledger.hear(line.id, line.entry)
  line
}

// Adds a fact to every journal here. It isn't durable until `save`.
pub fn Meeting.record(edit self, fact: Fact) {
  line = write(edit @view.ledger, fact, Clock.now())
  for edit file in @journals { file.add(line) }
}

pub fn Meeting.record_state(edit self, drive: DriveId, recording: RecordingId, state: CopyState) {
  require @shelves.has(drive)
  claim @view.ledger.allows_the_same_as(old @view.ledger)
  claim before Meeting.record(_, fact) {
    fact is :holding(news)
      and (news.drive, news.recording, news.state) == (drive, recording, state)
      and news.wishes == (old @view.ledger).wish_ids(recording)
  }

  wishes = @view.ledger.wish_ids(recording)
  @record(:holding(CopyNews { drive, recording, state, wishes }))
}

pub fn Meeting.shelf(self, drive: DriveId) -> read Shelf { @shelves[drive] }

pub fn Meeting.save(edit self) {
  for edit file in @journals { file.save() }
}

pub fn View.is_present(self, drive: DriveId) -> Bool { @present.any(info => info.id == drive) }

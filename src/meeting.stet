// The drives that are connected, and all that they know between them.
import io
import ./facts { CopyNews, CopyState, DriveId, DriveInfo, EntryId, Fact, RecordingId }
import ./history { ids_are_unique, sums_up }
import ./journal { Contents, Line }
import ./journal_file { JournalFile }
import ./ledger { Ledger, same_subject }
import ./membership
import ./refusal { because }
import ./shelf { Shelf }
import ./vetting { Purpose }

// `present` has the drives in the order that they were named.
pub data View { ledger: Ledger, present: List<DriveInfo> }

// A drive that's locked and has been read, but hasn't met the others yet.
pub unique type Attendee { file: JournalFile, shelf: Shelf, pub readonly contents: Contents }
  claim @file.ids == @contents.lines.map(line => line.id)
  claim @shelf.drive == @contents.label.drive.id

pub unique type Meeting {
  pub readonly view: View,
  pub readonly shelves: Map<DriveId, Shelf>,
  journals: List<JournalFile>,
  lines: ProofOnly<List<Line>>,
  purpose: ProofOnly<Purpose>,
}
  claim every id, shelf in @shelves { shelf.drive == id }
  // Decisions rest on just the lines that every journal here has been given.
  claim if ids_are_unique(@lines) { sums_up(@view.ledger, @lines) }
  claim every file in @journals {
    every line in @lines { file.ids.has(line.id) }
  }
  // Only a newcomer can have an earlier journal's tally, so every other save counts its entries.
  claim every position, file in @journals {
    if file.has_earlier_tally() { @purpose == :joining and position == 1 }
  }
  claim every method { @purpose == old @purpose }

pub spec fn Meeting.size(self) -> Int { @journals.size }

// Every journal has written all its entries, and counted them unless it keeps an earlier tally.
pub spec fn Meeting.is_saved(self) -> Bool {
  every file in @journals {
    file.is_saved() or (file.has_earlier_tally() and file.is_written())
  }
}

// Reads the drives, and changes nothing on them.
pub fn look(paths: [Path]) -> View {
  claim if succeeds { last merge returned merged and identical(result, merged.0) }
  claim before merge(_, purpose, _) { purpose is :ordinary }

  refuse_repeats(paths)
  contents = paths.map(path => journal_file.read(io.Folder.open_to_read(path)))
  merge(contents, :ordinary, Clock.now()).0
}

// Locks the drives, and gives each one's journal all that the others have.
pub fn open(paths: [Path], accepts_damage: Bool = false) -> Meeting {
  claim if succeeds {
    result.journals.size == paths.size and result.purpose != :joining
  }

  claim if succeeds {
    every file in result.journals { file.is_saved() }
  }

  // Each journal ends up with every entry that any of them had.
  claim if succeeds {
    every journal_file.open(_, _, _) returned opened {
      every line in opened.1.lines {
        every file in result.journals { file.ids.has(line.id) }
      }
    }
  }

  claim before journal_file.open(_, accepts, _) { accepts == accepts_damage }
  claim before merge(_, purpose, _) { accepts_damage or purpose is :ordinary }

  refuse_repeats(paths)
  var attendees = List<Attendee>()
  for path in paths {
    invariant every journal_file.open(_, _, _) returned opened {
      any attendee in attendees { attendee.contents == opened.1 }
    }

    attendees.push(connect(path, accepts_damage))
  }

  convene(take attendees, if accepts_damage { :mending } else { :ordinary })
}

pub fn connect(path: Path, accepts_damage: Bool = false, wait: Duration = 0s) -> Attendee {
  (file, contents) = journal_file.open(io.Folder.open_to_edit(path), accepts_damage, wait)
  Attendee { file, shelf: Shelf(contents.label.drive, io.Folder.open_to_edit(path)), contents }
}

// Gives each journal all that the others have, and saves them in order.
pub fn convene(take attendees: List<Attendee>, purpose: Purpose) -> Meeting {
  claim if succeeds {
    result.journals.size == (old attendees).size and result.purpose == purpose and result.is_saved()
  }

  claim before JournalFile.release_earlier_tally(_) { merge(_, purpose, _) returned _ }

  claim if succeeds {
    every attendee in old attendees {
      every line in attendee.contents.lines {
        every file in result.journals { file.ids.has(line.id) }
      }
    }
  }

  var journals = List<JournalFile>(), contents = List<Contents>()
  var shelves = Map<DriveId, Shelf>()
  for attendee in take attendees {
    shelves[attendee.contents.label.drive.id] = take attendee.shelf
    journals.push(take attendee.file)
    contents.push(take attendee.contents)
  }

  (view, lines) = merge(contents, purpose, Clock.now())
  for index, own in contents {
    // The journals that are still to come have just their own lines, as `fill_in` requires.
    invariant every i in index..contents.size {
      journals[i].ids == contents[i].lines.map(line => line.id)
    }

    fill_in(edit journals[index], own, lines)

    // `merge` has checked each tally but a newcomer's earlier one, or the damage was accepted.
    if not purpose.is_newcomer(index) { journals[index].release_earlier_tally() }
  }

  var meeting = Meeting {
    view,
    shelves,
    journals,
    lines: proof_only(lines),
    purpose: proof_only(purpose),
  }

  meeting.save()
  meeting
}

// Gives a journal, which was read as `own`, the lines that it lacks. The drive's introduction comes
// last, since that lets it be used. But a blank drive works already, and would seem to be still
// joining if it were pulled out with only the other lines.
fn fill_in(edit file: JournalFile, own: Contents, lines: [Line]) {
  proved require file.ids == own.lines.map(line => line.id)
  claim every line in lines { file.ids.has(line.id) }

  known = Set.of(own.lines.map(line => line.id))
  stage = membership.stage(own)
  var held_back = List<Line>()
  for done, line in lines {
    invariant every earlier in lines[..done] { file.ids.has(earlier.id) or held_back.has(earlier) }

    if known.has(line.id) { continue }
    if membership.introduces(line, own.label.drive.id) and stage is not :blank {
      held_back.push(line)
    } else {
      file.add(line)
    }
  }

  for done, line in held_back {
    invariant every due in lines { file.ids.has(due.id) or held_back[done..].has(due) }

    file.add(line)
  }
}

fn refuse_repeats(paths: [Path]) {
  for index, path in paths {
    if paths[..index].any(earlier => io.is_same_file(earlier, path)) {
      fail because("{path.display()} is named twice")
    }
  }
}

// A merge makes up nothing, apart from saying that a drive is here.
spec fn has_good_source(line: Line, journals: [Contents]) -> Bool {
  any contents in journals {
    contents.lines.has(line)
      or line.entry.fact == :drive(contents.label.drive)
      or (line.entry.fact is :whereabouts(news)
        and news.drive == contents.label.drive.id
        and not news.is_lost)
      or (line.entry.fact is :retirement(news)
        and news.drive == contents.label.drive.id
        and not news.is_retired)
  }
}

// Returns what the journals say, and each of their lines once. Every line comes after all those
// that its writer knew of, as it does in each journal. So a drive that's pulled out halfway through
// a merge can't have heard that a holder dropped a copy, without hearing who it gave copies to.
pub fn merge(journals: [Contents], purpose: Purpose, now: Moment) -> (View, List<Line>) {
  require not journals.is_empty()
  claim if succeeds { result.0.ledger.project == journals[0].label.project }
  claim if succeeds { vetting.refuse_unfit(journals, purpose) returned _ }

  // No journal's entry is left out, and the view is what the lines add up to.
  claim if succeeds {
    every contents in journals {
      every own in contents.lines {
        any line in result.1 { line.id == own.id }
      }
    }
  }

  claim if succeeds {
    every line in result.1 { has_good_source(line, journals) }
  }

  claim if succeeds and ids_are_unique(result.1) { sums_up(result.0.ledger, result.1) }

  vetting.refuse_unfit(journals, purpose)

  labels = journals.map(contents => contents.label)
  var ledger = Ledger(labels[0].project), lines = List<Line>(), heard = Set<EntryId>()
  for done, contents in journals {
    invariant if ids_are_unique(lines) { sums_up(ledger, lines) }
    invariant every id in heard {
      any line in lines { line.id == id }
    }

    for at, line in contents.lines {
      invariant every known in lines { has_good_source(known, journals) }

      invariant every earlier in journals[..done] {
        every own in earlier.lines { heard.has(own.id) }
      }

      invariant every own in contents.lines[..at] { heard.has(own.id) }

      if heard.add(line.id) {
        spec before = ledger
        ledger.hear(line.id, line.entry)
        proof history.one_more_line(before, ledger, lines, line)
        lines.push(line)
      }
    }
  }

  for label in labels {
    invariant if ids_are_unique(lines) { sums_up(ledger, lines) }

    if ledger.is_retired(label.drive.id) {
      back = facts.Retirement { drive: label.drive.id, is_retired: false }
      lines.push(write(edit ledger, :retirement(back), now))
    }

    if ledger.is_lost(label.drive.id) {
      found = facts.Whereabouts { drive: label.drive.id, is_lost: false }
      lines.push(write(edit ledger, :whereabouts(found), now))
    }

    // A new drive is only in its own label.
    if not ledger.drives.has(label.drive.id) {
      lines.push(write(edit ledger, :drive(label.drive), now))
    }
  }

  present = labels.map(label => ledger.drive(label.drive.id) else panic("it was just introduced"))
  (View { ledger, present }, lines)
}

fn write(edit ledger: Ledger, fact: Fact, now: Moment) -> Line {
  claim result.entry.fact == fact and ledger.has_heard(old ledger, result.id, result.entry)

  // It replaces all that stood on its subject.
  claim every id: EntryId {
    every other: Fact {
      if same_subject(fact, other) and ledger.stands(id, other) {
        id == result.id and other == fact
      }
    }
  }

  line = journal.line_for(facts.Entry { at: now, fact, replaces: ledger.replaced_by(fact) })
  ledger.hear(line.id, line.entry)
  line
}

// Adds a fact to every journal here. It isn't durable until `save`.
pub fn Meeting.record(edit self, fact: Fact) {
  proved require fact is not :holding(_)  // Only custody speaks of copies, by `record_state`.
  proved require fact is not :hearing(_)  // That's for `confirm_limits`.
  claim @lines.size == old @lines.size + 1 and @lines[@lines.size - 1].entry.fact == fact
  claim if fact is :recording(told) {
    @view.ledger.is_told_by(told.id, facts.teller_named(told.storyteller))
  }

  @add_entry(fact)
}

fn Meeting.add_entry(edit self, fact: Fact) {
  claim @lines.size == old @lines.size + 1 and (old @lines).is_prefix_of(@lines)
  claim @lines[@lines.size - 1].entry.fact == fact
  claim @journals.size == old @journals.size
  claim if fact is :holding(_) { @view.ledger.allows_the_same_as(old @view.ledger) }
  claim if fact is :recording(told) {
    @view.ledger.is_told_by(told.id, facts.teller_named(told.storyteller))
  }

  line = write(edit @view.ledger, fact, Clock.now())
  proof history.one_more_line(old @view.ledger, @view.ledger, @lines, line)
  @lines = proof_only(@lines + [line])
  for edit file in @journals { file.add(line) }
}

pub fn Meeting.record_state(edit self, drive: DriveId, recording: RecordingId, state: CopyState) {
  require @shelves.has(drive)
  claim @view.ledger.allows_the_same_as(old @view.ledger)
  claim Meeting.add_entry returned _
  claim before Meeting.add_entry(_, fact) {
    fact is :holding(news)
      and (news.drive, news.recording, news.state) == (drive, recording, state)
      and news.wishes == (old @view.ledger).binding_ids(recording)
  }

  wishes = @view.ledger.binding_ids(recording)
  @add_entry(:holding(CopyNews { drive, recording, state, wishes }))
}

// Records that a drive here has heard every standing limit. A lift is included, since it may turn
// out to stand beside a limit that was made apart.
pub fn Meeting.confirm_limits(edit self, drive: DriveId) {
  require @shelves.has(drive)
  claim before Meeting.add_entry(_, fact) { fact is :hearing(hearing) and hearing.drive == drive }

  for teller in @view.ledger.limits.keys() {
    for limit in @view.ledger.unheard_limits(drive, teller) {
      @add_entry(:hearing(facts.Hearing { drive, limit }))
    }
  }
}

pub fn Meeting.shelf(self, drive: DriveId) -> read Shelf { @shelves[drive] }

pub fn Meeting.save(edit self) {
  claim if succeeds { @is_saved() }
  claim if succeeds and @purpose != :joining {
    every file in @journals { file.is_saved() }
  }

  claim @journals.size == old @journals.size and @lines == old @lines

  for edit file in @journals { file.save() }
}

pub fn View.is_present(self, drive: DriveId) -> Bool { @present.any(info => info.id == drive) }

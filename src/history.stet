// What a collection of journal lines means, for claims. It's said without regard to their order, so
// drives that have the same lines know the same things.
import ./facts { DriveId, EntryId, Fact, Hearing, Place, RecordingId, Teller }
import ./journal { Line }
import ./ledger { Ledger, names_teller, same_subject }

// An id is a hash of its entry, which a proof can't know. So this is a condition of the claims.
pub spec fn ids_are_unique(lines: [Line]) -> Bool {
  every one in lines {
    every other in lines {
      if one.id == other.id { one.entry.fact == other.entry.fact }
    }
  }
}

spec fn says(lines: [Line], id: EntryId, fact: Fact) -> Bool {
  any line in lines { line.id == id and line.entry.fact == fact }
}

spec fn replaces(lines: [Line], id: EntryId, fact: Fact) -> Bool {
  any line in lines {
    same_subject(line.entry.fact, fact) and line.entry.replaces.has(id)
  }
}

spec fn describes(lines: [Line], recording: RecordingId) -> Bool {
  any line in lines {
    line.entry.fact is :recording(known) and known.id == recording
  }
}

spec fn attributes(lines: [Line], recording: RecordingId, teller: Teller) -> Bool {
  any line in lines { names_teller(line.entry.fact, recording, teller) }
}

spec fn confirms(lines: [Line], hearing: Hearing) -> Bool {
  any line in lines { line.entry.fact == :hearing(hearing) }
}

// An entry stands just if it's among the lines, and none on its subject replaces it.
pub spec fn sums_up(ledger: Ledger, lines: [Line]) -> Bool {
  opaque
  (every id: EntryId {
    every fact: Fact { ledger.has_replaced(id, fact) == replaces(lines, id, fact) }
  })
    and (every id: EntryId {
      every fact: Fact {
        ledger.stands(id, fact)
          == (fact is not :recording(_) | :hearing(_)
            and says(lines, id, fact)
            and not replaces(lines, id, fact))
      }
    })
    and (every recording: RecordingId {
      ledger.recordings.has(recording) == describes(lines, recording)
    })
    and (every recording: RecordingId {
      every teller: Teller {
        ledger.is_told_by(recording, teller) == attributes(lines, recording, teller)
      }
    })
    and every hearing: Hearing { ledger.hearings.has(hearing) == confirms(lines, hearing) }
}

pub proof fn one_more_line(before: Ledger, after: Ledger, lines: [Line], line: Line) {
  require after.has_heard(before, line.id, line.entry)
  require if ids_are_unique(lines) { sums_up(before, lines) }

  claim if ids_are_unique(lines + [line]) { sums_up(after, lines + [line]) }
}

// Two ledgers that sum up the same lines, in any order and with any repeats, agree on all that the
// rules ask about a copy.
pub proof fn same_lines_same_answers(
  a: Ledger,
  a_lines: [Line],
  b: Ledger,
  b_lines: [Line],
  drive: DriveId,
  recording: RecordingId,
  place: Place,
) {
  require sums_up(a, a_lines), sums_up(b, b_lines), a.project == b.project
  require every line in a_lines { b_lines.has(line) }
  require every line in b_lines { a_lines.has(line) }

  claim a.recordings.has(recording) == b.recordings.has(recording)
  claim a.verdict(recording, place) == b.verdict(recording, place)
  claim a.is_withdrawn(recording) == b.is_withdrawn(recording)
  claim a.may_hold(drive, recording) == b.may_hold(drive, recording)
  claim a.has_whole(drive, recording) == b.has_whole(drive, recording)
  claim if a.may_hold(drive, recording) {
    a.is_verified_since_wishes(drive, recording) == b.is_verified_since_wishes(drive, recording)
  }

  claim every hearing: Hearing { a.hearings.has(hearing) == b.hearings.has(hearing) }
  claim a.is_lost(drive) == b.is_lost(drive)
  claim a.is_retired(drive) == b.is_retired(drive)
  claim a.copies_wanted() == b.copies_wanted()

  ledger.same_entries_same_answers(a, b, drive, recording, place)
}

// What a collection of journal lines means, for claims. It's said without regard to their order, so
// drives that have the same lines know the same things.
import ./facts { DriveId, EntryId, Fact, Hearing, Place, RecordingId, Teller }
import ./journal { Line }
import ./ledger { Ledger, names_teller, same_subject }
import ./limits
import ./wishes

// An id is a hash of its entry, which a proof can't know. So this is a condition of the claims.
pub spec fn ids_are_unique(lines: [Line]) -> Bool {
  every one in lines {
    every other in lines {
      if one.id == other.id { one.entry.fact == other.entry.fact }
    }
  }
}

spec fn says(lines: [Line], id: EntryId, fact: Fact) -> Bool {
  any line in lines { line.id == id and line.entry.fact == fact }
}

spec fn replaces(lines: [Line], id: EntryId, fact: Fact) -> Bool {
  any line in lines {
    same_subject(line.entry.fact, fact) and line.entry.replaces.has(id)
  }
}

spec fn describes(lines: [Line], recording: RecordingId) -> Bool {
  any line in lines {
    line.entry.fact is :recording(known) and known.id == recording
  }
}

spec fn attributes(lines: [Line], recording: RecordingId, teller: Teller) -> Bool {
  any line in lines { names_teller(line.entry.fact, recording, teller) }
}

spec fn confirms(lines: [Line], hearing: Hearing) -> Bool {
  any line in lines { line.entry.fact == :hearing(hearing) }
}

// An entry stands just if it's among the lines, and none on its subject replaces it.
pub spec fn sums_up(ledger: Ledger, lines: [Line]) -> Bool {
  opaque
  (every id: EntryId {
    every fact: Fact { ledger.has_replaced(id, fact) == replaces(lines, id, fact) }
  })
    and (every id: EntryId {
      every fact: Fact {
        ledger.stands(id, fact)
          == (fact is not :recording(_) | :hearing(_)
            and says(lines, id, fact)
            and not replaces(lines, id, fact))
      }
    })
    and (every recording: RecordingId {
      ledger.recordings.has(recording) == describes(lines, recording)
    })
    and (every recording: RecordingId {
      every teller: Teller {
        ledger.is_told_by(recording, teller) == attributes(lines, recording, teller)
      }
    })
    and every hearing: Hearing { ledger.hearings.has(hearing) == confirms(lines, hearing) }
}

pub proof fn one_more_line(before: Ledger, after: Ledger, lines: [Line], line: Line) {
  require after.has_heard(before, line.id, line.entry)
  require if ids_are_unique(lines) { sums_up(before, lines) }

  claim if ids_are_unique(lines + [line]) { sums_up(after, lines + [line]) }
}

// Two ledgers that sum up the same lines, in any order and with any repeats, agree on all that the
// rules ask about a copy.
pub proof fn same_lines_same_answers(
  a: Ledger,
  a_lines: [Line],
  b: Ledger,
  b_lines: [Line],
  drive: DriveId,
  recording: RecordingId,
  place: Place,
) {
  require sums_up(a, a_lines), sums_up(b, b_lines), a.project == b.project
  require every line in a_lines { b_lines.has(line) }
  require every line in b_lines { a_lines.has(line) }

  claim a.recordings.has(recording) == b.recordings.has(recording)
  claim a.verdict(recording, place) == b.verdict(recording, place)
  claim a.is_withdrawn(recording) == b.is_withdrawn(recording)
  claim a.may_hold(drive, recording) == b.may_hold(drive, recording)
  claim a.has_whole(drive, recording) == b.has_whole(drive, recording)
  claim if a.may_hold(drive, recording) {
    a.is_verified_since_wishes_and_limits(drive, recording)
      == b.is_verified_since_wishes_and_limits(drive, recording)
  }

  claim every hearing: Hearing { a.hearings.has(hearing) == b.hearings.has(hearing) }
  claim a.is_lost(drive) == b.is_lost(drive)
  claim a.is_retired(drive) == b.is_retired(drive)
  claim a.copies_wanted() == b.copies_wanted()

  same_entries_same_answers(a, b, drive, recording, place)
}

proof fn same_entries_same_answers(
  a: Ledger,
  b: Ledger,
  drive: DriveId,
  recording: RecordingId,
  place: Place,
) {
  require have_same_entries(a, b)
  require every teller: Teller {
    a.is_told_by(recording, teller) == b.is_told_by(recording, teller)
  }

  require a.project == b.project

  claim a.verdict(recording, place) == b.verdict(recording, place)
  claim a.is_withdrawn(recording) == b.is_withdrawn(recording)
  claim a.may_hold(drive, recording) == b.may_hold(drive, recording)
  claim a.has_whole(drive, recording) == b.has_whole(drive, recording)
  claim if a.may_hold(drive, recording) {
    a.is_verified_since_wishes_and_limits(drive, recording)
      == b.is_verified_since_wishes_and_limits(drive, recording)
  }

  claim a.is_lost(drive) == b.is_lost(drive)
  claim a.is_retired(drive) == b.is_retired(drive)
  claim a.copies_wanted() == b.copies_wanted()

  same_limits(a, b, recording, place)
  same_wishes(a, b, drive, recording, place)
  same_holdings(a, b, drive, recording)
  has_entries_of(a, b, drive, recording)
  has_entries_of(b, a, drive, recording)
}

spec fn have_same_entries(a: Ledger, b: Ledger) -> Bool {
  every id: EntryId {
    every fact: Fact { a.stands(id, fact) == b.stands(id, fact) }
  }
}

proof fn same_wishes(a: Ledger, b: Ledger, drive: DriveId, recording: RecordingId, place: Place) {
  require have_same_entries(a, b)
  require a.limits_allow(recording, place) == b.limits_allow(recording, place)
  require a.limits_forbid(recording, place) == b.limits_forbid(recording, place)
  require a.limits_withdraw(recording) == b.limits_withdraw(recording)

  claim a.verdict(recording, place) == b.verdict(recording, place)
  claim a.is_withdrawn(recording) == b.is_withdrawn(recording)

  has_wishes_of(a, b, drive, recording, place)
  has_wishes_of(b, a, drive, recording, place)
}

proof fn has_wishes_of(a: Ledger, b: Ledger, drive: DriveId, recording: RecordingId, place: Place) {
  require have_same_entries(a, b)
  claim if b.wishes.get(recording) is some(known) and known.standing.size > 0 {
    a.wishes.get(recording) is some(own)
      and own.standing.size > 0
      and wishes.verdict(own, place) == wishes.verdict(known, place)
      and wishes.is_withdrawn(own) == wishes.is_withdrawn(known)
  }

  has_entries_of(a, b, drive, recording)
  has_entries_of(b, a, drive, recording)
}

proof fn same_holdings(a: Ledger, b: Ledger, drive: DriveId, recording: RecordingId) {
  require have_same_entries(a, b)
  require every id: EntryId { a.is_limit_on(id, recording) == b.is_limit_on(id, recording) }

  claim a.may_hold(drive, recording) == b.may_hold(drive, recording)
  claim a.has_whole(drive, recording) == b.has_whole(drive, recording)
  claim if a.may_hold(drive, recording) {
    a.is_verified_since_wishes_and_limits(drive, recording)
      == b.is_verified_since_wishes_and_limits(drive, recording)
  }

  has_entries_of(a, b, drive, recording)
  has_entries_of(b, a, drive, recording)
}

proof fn same_limits(a: Ledger, b: Ledger, recording: RecordingId, place: Place) {
  require have_same_entries(a, b)
  require every teller: Teller {
    a.is_told_by(recording, teller) == b.is_told_by(recording, teller)
  }

  claim a.limits_allow(recording, place) == b.limits_allow(recording, place)
  claim a.limits_forbid(recording, place) == b.limits_forbid(recording, place)
  claim a.limits_withdraw(recording) == b.limits_withdraw(recording)
  claim every id: EntryId { a.is_limit_on(id, recording) == b.is_limit_on(id, recording) }

  prove every teller: Teller {
    limits_agree(a, b, teller, place) and limits_agree(b, a, teller, place)
  } by {
    has_limits_of(a, b, teller, place)
    has_limits_of(b, a, teller, place)
  }
}

// If b has a standing limit of the storyteller's, a's limits say the same.
spec fn limits_agree(a: Ledger, b: Ledger, teller: Teller, place: Place) -> Bool {
  if b.limits.get(teller) is some(known) and known.standing.size > 0 {
    a.limits.get(teller) is some(own)
      and (every id, _ in known.standing { own.standing.has(id) })
      and limits.all_allow(own, place) == limits.all_allow(known, place)
      and limits.all_forbid(own, place) == limits.all_forbid(known, place)
      and limits.all_withdraw(own) == limits.all_withdraw(known)
  }
}

proof fn has_limits_of(a: Ledger, b: Ledger, teller: Teller, place: Place) {
  require have_same_entries(a, b)
  claim limits_agree(a, b, teller, place)

  prove if b.limits.get(teller) is some(known) {
    every id, limit in known.standing { a.stands(id, :limit(limit)) }
  }

  prove if a.limits.get(teller) is some(own) {
    every id, limit in own.standing { b.stands(id, :limit(limit)) }
  }
}

proof fn has_entries_of(a: Ledger, b: Ledger, drive: DriveId, recording: RecordingId) {
  require every id: EntryId {
    every fact: Fact {
      if b.stands(id, fact) { a.stands(id, fact) }
    }
  }

  claim if b.wishes.get(recording) is some(known) {
    every id, places in known.standing { a.stands(id, :wish(facts.Wish { recording, places })) }
  }

  claim if b.holdings.get(recording) is some(holders) and holders.get(drive) is some(known) {
    every id, news in known.standing { a.stands(id, :holding(news)) }
  }

  claim if b.lost.get(drive) is some(known) {
    every id, is_lost in known.standing {
      a.stands(id, :whereabouts(facts.Whereabouts { drive, is_lost }))
    }
  }

  claim if b.retired.get(drive) is some(known) {
    every id, is_retired in known.standing {
      a.stands(id, :retirement(facts.Retirement { drive, is_retired }))
    }
  }

  claim every id, count in b.wanted.standing { a.stands(id, :copies(count)) }
}

// All that a set of journal entries says. Where two entries on one subject both stand, each
// question gets the more cautious answer. This file takes entries in, and says which drives and
// recordings there are. Its parts answer the other questions.
part ledger_copies, ledger_places

import ./facts {
  CopyCount, CopyNews, DriveId, DriveInfo, Entry, EntryId, Fact, Hearing, Place, Project, Recording,
  RecordingId, Teller,
}
import ./limits { Limits }
import ./lineage { Lineage, Link }
import ./register { Register }
import ./wishes { Verdict, Wishes }

pub type Ledger {
  pub readonly project: Project,
  pub readonly drives: Map<DriveId, Register<DriveInfo>> = Map(),
  pub readonly recordings: Map<RecordingId, Recording> = Map(),
  // Bytes that were added apart under two storytellers belong to both.
  pub readonly tellers: Map<RecordingId, List<Teller>> = Map(),
  pub readonly wishes: Map<RecordingId, Wishes> = Map(),
  pub readonly limits: Map<Teller, Limits> = Map(),
  pub readonly hearings: Set<Hearing> = Set(),
  pub readonly holdings: Map<RecordingId, Map<DriveId, Register<CopyNews>>> = Map(),
  pub readonly lineages: Map<RecordingId, Lineage> = Map(),
  pub readonly lost: Map<DriveId, Register<Bool>> = Map(),
  pub readonly retired: Map<DriveId, Register<Bool>> = Map(),
  pub readonly wanted: Register<CopyCount> = Register.new(),
  // The total size of the recordings that each drive may hold.
  used: Map<DriveId, Int> = Map(),
}
  // Nothing is filed under another drive, storyteller or recording than the one that it's about.
  claim every id, recording in @recordings { recording.id == id }
  claim every id, known in @drives {
    every _, info in known.standing { info.id == id }
  }
  claim every teller, known in @limits {
    every _, limit in known.standing { facts.teller_named(limit.storyteller) == teller }
  }
  claim every recording, holders in @holdings {
    every drive, known in holders {
      every _, news in known.standing { news.drive == drive and news.recording == recording }
    }
  }

// Whether an entry with one of these facts can replace an entry with the other.
pub spec fn same_subject(a: Fact, b: Fact) -> Bool {
  match a {
    :drive(one) => b is :drive(other) and one.id == other.id
    :whereabouts(one) => b is :whereabouts(other) and one.drive == other.drive
    :retirement(one) => b is :retirement(other) and one.drive == other.drive
    :copies(_) => b is :copies(_)
    :recording(_) | :hearing(_) => false
    :wish(one) => b is :wish(other) and one.recording == other.recording
    :holding(one) =>
      b is :holding(other) and one.drive == other.drive and one.recording == other.recording
    :limit(one) => b is :limit(other)
      and facts.teller_named(one.storyteller) == facts.teller_named(other.storyteller)
  }
}

// Whether an entry with this id and this fact stands.
pub spec fn Ledger.stands(self, id: EntryId, fact: Fact) -> Bool {
  match fact {
    :drive(info) => @drives.get(info.id) is some(known) and known.standing.get(id) == info
    :whereabouts(news) =>
      @lost.get(news.drive) is some(known) and known.standing.get(id) == news.is_lost
    :retirement(news) =>
      @retired.get(news.drive) is some(known) and known.standing.get(id) == news.is_retired
    :copies(count) => @wanted.standing.get(id) == count
    :recording(_) | :hearing(_) => false
    :wish(wish) =>
      @wishes.get(wish.recording) is some(known) and known.standing.get(id) == wish.places
    :holding(news) => @holdings.get(news.recording) is some(holders)
      and holders.get(news.drive) is some(known)
      and known.standing.get(id) == news
    :limit(limit) => @limits.get(facts.teller_named(limit.storyteller)) is some(known)
      and known.standing.get(id) == limit
  }
}

// Whether an entry on the subject of this fact has named this id as replaced.
pub spec fn Ledger.has_replaced(self, id: EntryId, fact: Fact) -> Bool {
  match fact {
    :drive(info) => @drives.get(info.id) is some(known) and known.replaced.has(id)
    :whereabouts(news) => @lost.get(news.drive) is some(known) and known.replaced.has(id)
    :retirement(news) => @retired.get(news.drive) is some(known) and known.replaced.has(id)
    :copies(_) => @wanted.replaced.has(id)
    :recording(_) | :hearing(_) => false
    :wish(wish) => @wishes.get(wish.recording) is some(known) and known.replaced.has(id)
    :holding(news) => @holdings.get(news.recording) is some(holders)
      and holders.get(news.drive) is some(known)
      and known.replaced.has(id)
    :limit(limit) =>
      @limits.get(facts.teller_named(limit.storyteller)) is some(known) and known.replaced.has(id)
  }
}

spec fn Ledger.link(self, recording: RecordingId, wish: EntryId) -> Link? {
  (try @lineages.get(recording)).get(wish)
}

pub spec fn names_teller(fact: Fact, recording: RecordingId, teller: Teller) -> Bool {
  fact is :recording(told)
    and told.id == recording
    and facts.teller_named(told.storyteller) == teller
}

pub spec fn Ledger.is_told_by(self, recording: RecordingId, teller: Teller) -> Bool {
  @tellers.get(recording) is some(named) and named.has(teller)
}

// This ledger is `before` with one more entry, which has reached its own subject and no other.
pub spec fn Ledger.has_heard(self, before: Ledger, id: EntryId, entry: Entry) -> Bool {
  (every other: EntryId {
    every fact: Fact {
      @has_replaced(other, fact)
        == (before.has_replaced(other, fact)
          or (same_subject(entry.fact, fact) and entry.replaces.has(other)))
    }
  })
    and (every other: EntryId {
      every fact: Fact {
        @stands(other, fact)
          == (not @has_replaced(other, fact)
            and if other == id and same_subject(entry.fact, fact) {
              fact == entry.fact
            } else {
              before.stands(other, fact)
            })
      }
    })
    and (every recording: RecordingId {
      @recordings.has(recording)
        == (before.recordings.has(recording)
          or (entry.fact is :recording(new) and new.id == recording))
    })
    and (every recording: RecordingId {
      every teller: Teller {
        @is_told_by(recording, teller)
          == (before.is_told_by(recording, teller) or names_teller(entry.fact, recording, teller))
      }
    })
    and every hearing: Hearing {
      @hearings.has(hearing) == (before.hearings.has(hearing) or entry.fact == :hearing(hearing))
    }
}

pub spec fn Ledger.allows_the_same_as(self, other: Ledger) -> Bool {
  identical(@wishes, other.wishes)
    and identical(@limits, other.limits)
    and identical(@tellers, other.tellers)
    and identical(@drives, other.drives)
}

pub spec fn Ledger.differs_only_in_retirements(self, other: Ledger) -> Bool {
  @allows_the_same_as(other)
    and identical(@holdings, other.holdings)
    and identical(@lineages, other.lineages)
    and identical(@hearings, other.hearings)
    and identical(@lost, other.lost)
}

pub fn Ledger.new(take project: Project) -> Ledger {
  claim result.project == old project and result.copies_wanted() == (old project).copies

  Ledger { project }
}

pub fn Ledger.hear(edit self, id: EntryId, entry: Entry) {
  claim @has_heard(old self, id, entry)
  claim @project == old @project
  claim if entry.fact is :holding(_) { @allows_the_same_as(old self) }
  claim if entry.fact is :retirement(_) { @differs_only_in_retirements(old self) }

  // Each wish is remembered, with those that it replaces, even once it no longer stands.
  claim every recording: RecordingId {
    every other: EntryId {
      @link(recording, other)
        == if other == id and entry.fact is :wish(wish) and wish.recording == recording {
          Link { places: wish.places, replaces: entry.replaces }
        } else {
          (old self).link(recording, other)
        }
    }
  }

  match entry.fact {
    :drive(info) => @drives.get_or_insert(info.id, Register.new()).hear(id, entry.replaces, info)
    :whereabouts(news) => {
      @lost.get_or_insert(news.drive, Register.new()).hear(id, entry.replaces, news.is_lost)
    }
    :retirement(news) => {
      @retired.get_or_insert(news.drive, Register.new()).hear(id, entry.replaces, news.is_retired)
    }
    :copies(count) => @wanted.hear(id, entry.replaces, count)
    :recording(recording) => {
      @describe(recording)
      @tellers.get_or_insert(recording.id, [])
        .push_unique(facts.teller_named(recording.storyteller))
    }
    :wish(wish) => {
      @wishes.get_or_insert(wish.recording, Register.new()).hear(id, entry.replaces, wish.places)
      link = Link { places: wish.places, replaces: entry.replaces }
      @lineages.get_or_insert(wish.recording, Map()).put(id, link)
    }
    :holding(news) => {
      before = @bytes_on(news.drive, news.recording)
      edit holders = @holdings.get_or_insert(news.recording, Map())
      holders.get_or_insert(news.drive, Register.new()).hear(id, entry.replaces, news)
      change = @bytes_on(news.drive, news.recording) - before
      @used.get_or_insert(news.drive, 0) += change
    }
    :limit(limit) => {
      teller = facts.teller_named(limit.storyteller)
      @limits.get_or_insert(teller, Register.new()).hear(id, entry.replaces, limit)
    }
    :hearing(hearing) => _ = @hearings.add(hearing)
  }
}

fn Ledger.describe(edit self, recording: Recording) {
  if @recordings.get(recording.id) is some(known) {
    // The same bytes were added on two drives. Every drive has to settle on the same description.
    if (known.title, known.storyteller) <= (recording.title, recording.storyteller) { return }
  } else {
    for drive in @holders(recording.id) { @used.get_or_insert(drive, 0) += recording.size }
  }

  @recordings[recording.id] = recording
}

fn Ledger.bytes_on(self, drive: DriveId, recording: RecordingId) -> Size {
  if @may_hold(drive, recording) and @recordings.get(recording) is some(known) {
    known.size
  } else {
    0
  }
}

// The entries that stand on the subject of this fact, which a new entry for it replaces.
pub fn Ledger.replaced_by(self, fact: Fact) -> List<EntryId> {
  claim every id: EntryId {
    every other: Fact {
      if same_subject(fact, other) and @stands(id, other) { result.has(id) }
    }
  }

  match fact {
    :drive(info) => @drives.get(info.id)?.ids() else []
    :whereabouts(news) => @lost.get(news.drive)?.ids() else []
    :retirement(news) => @retired.get(news.drive)?.ids() else []
    :copies(_) => @wanted.ids()
    :recording(_) | :hearing(_) => []
    :wish(wish) => @wish_ids(wish.recording)
    :holding(news) => @states(news.drive, news.recording)?.ids() else []
    :limit(limit) => @limit_ids(facts.teller_named(limit.storyteller))
  }
}

pub fn Ledger.drive(self, id: DriveId) -> DriveInfo? {
  claim (result is not none) == (@drives.get(id) is some(known) and known.standing.size > 0)
  claim if result is some(info) {
    @drives.get(id) is some(known) and any _, each in known.standing { each == info }
  }

  (try @drives.get(id)).standing.values().min_by(info => info.space)
}

// In order of their names, including retired ones.
pub fn Ledger.all_drives(self) -> List<DriveInfo> {
  @drives.keys().filter_map(id => @drive(id)).sorted_by(drive => (drive.name[..], Str(drive.id)))
}

// The project's drives, in order of their names.
pub fn Ledger.unretired_drives(self) -> List<DriveInfo> {
  @all_drives().filter(drive => not @is_retired(drive.id))
}

// A retired drive is lost too, even if it has been seen where nobody knew that it was retired.
pub fn Ledger.is_lost(self, drive: DriveId) -> Bool {
  claim result
    == (@is_retired(drive)
      or (@lost.get(drive) is some(known) and any _, is_lost in known.standing { is_lost }))

  @is_retired(drive)
    or (@lost.get(drive) is some(news) and news.standing.any((_, is_lost) => is_lost))
}

pub fn Ledger.is_retired(self, drive: DriveId) -> Bool {
  claim result
    == (@retired.get(drive) is some(known) and any _, is_retired in known.standing { is_retired })

  @retired.get(drive) is some(news) and news.standing.any((_, is_retired) => is_retired)
}

// If the recording's own entry has been lost, or hasn't arrived, its title and size are unknown.
pub fn Ledger.recording(self, id: RecordingId) -> Recording {
  claim result.id == id
  claim if @recordings.get(id) is some(known) { result == known }

  @recordings.get(id) else Recording { id, title: "untitled", storyteller: "unknown", size: 0 }
}

// Each recording that any entry speaks of, in order of their titles.
pub fn Ledger.all_recordings(self) -> List<Recording> {
  claim every id: RecordingId {
    if @recordings.has(id) or @wishes.has(id) or @holdings.has(id) { result.has(@recording(id)) }
  }

  ids = Set.of(@recordings.keys() + @wishes.keys() + @holdings.keys()).keys()
  ids.map(id => @recording(id)).sorted_by(recording => (recording.title[..], Str(recording.id)))
}

// An untitled recording has none.
pub fn Ledger.tellers_of(self, recording: RecordingId) -> [Teller] {
  claim every teller: Teller { result.has(teller) == @is_told_by(recording, teller) }

  @tellers.get(recording) else []
}

pub fn Ledger.recordings_of(self, teller: Teller) -> List<RecordingId> {
  claim every id: RecordingId { result.has(id) == @is_told_by(id, teller) }

  @tellers.filter_map((recording, tellers) => if tellers.has(teller) { recording } else { none })
}

// Where a recording may be kept, given its own wishes and its storytellers' limits. A name that
// says only "wish", such as `wished_places` or `wish_ids`, leaves limits out. The one exception is
// `CopyNews.wishes`, whose name is on disk.
part of ledger

// No standing limit of any of the recording's storytellers leaves the place out.
pub spec fn Ledger.limits_allow(self, recording: RecordingId, place: Place) -> Bool {
  opaque
  every teller, known in @limits {
    if @is_told_by(recording, teller) { limits.all_allow(known, place) }
  }
}

// The limits of one of the recording's storytellers all leave the place out.
pub spec fn Ledger.limits_forbid(self, recording: RecordingId, place: Place) -> Bool {
  opaque
  any teller, known in @limits {
    @is_told_by(recording, teller) and limits.all_forbid(known, place)
  }
}

// The limits of one of the recording's storytellers are all for nowhere.
pub spec fn Ledger.limits_withdraw(self, recording: RecordingId) -> Bool {
  opaque
  any teller, known in @limits {
    @is_told_by(recording, teller) and limits.all_withdraw(known)
  }
}

// Whether this is a standing limit of one of the recording's storytellers.
pub spec fn Ledger.is_limit_on(self, id: EntryId, recording: RecordingId) -> Bool {
  opaque
  any teller, known in @limits { @is_told_by(recording, teller) and known.standing.has(id) }
}

// Each list of places that a standing wish has. There's one, unless the wishes disagree.
pub fn Ledger.wished_places(self, recording: RecordingId) -> List<List<Place>> {
  if @wishes.get(recording) is some(standing) { wishes.versions(standing) } else { [] }
}

// Each list of places that the wishes and the limits leave. There's one, unless they disagree.
pub fn Ledger.allowed_places(self, recording: RecordingId) -> List<List<Place>> {
  var lists = @wished_places(recording)
  for teller in @tellers_of(recording) {
    if @limits.get(teller) is some(standing) { lists = limits.narrow(standing, lists) }
  }

  lists
}

// The recording's own wishes and each of its storytellers' limits all have to permit a place, and
// any one of them can forbid it.
pub fn Ledger.verdict(self, recording: RecordingId, place: Place) -> Verdict {
  claim (result is :permitted)
    == (@wishes.get(recording) is some(known)
      and known.standing.size > 0
      and (every _, places in known.standing { places.has(place) })
      and @limits_allow(recording, place))
  claim (result is :forbidden)
    == (@limits_forbid(recording, place)
      or (@wishes.get(recording) is some(known)
        and known.standing.size > 0
        and every _, places in known.standing { not places.has(place) }))

  own: Verdict = if @wishes.get(recording) is some(standing) {
    wishes.verdict(standing, place)
  } else {
    :disputed
  }

  tellers = @tellers_of(recording)
  if tellers.any(teller => @limit_verdict(teller, place) is :forbidden) { return :forbidden }

  is_within_limits = tellers.all(teller => @limit_verdict(teller, place) is :permitted)
  if own is :permitted and not is_within_limits { :disputed } else { own }
}

pub fn Ledger.limit_verdict(self, teller: Teller, place: Place) -> Verdict {
  if @limits.get(teller) is some(standing) { limits.verdict(standing, place) } else { :permitted }
}

pub fn Ledger.wish_ids(self, recording: RecordingId) -> List<EntryId> {
  claim every id: EntryId {
    result.has(id) == (@wishes.get(recording) is some(known) and known.standing.has(id))
  }

  @wishes.get(recording)?.ids() else []
}

pub fn Ledger.limit_ids(self, teller: Teller) -> List<EntryId> {
  claim every id: EntryId {
    result.has(id) == (@limits.get(teller) is some(known) and known.standing.has(id))
  }

  @limits.get(teller)?.ids() else []
}

// The storytellers who have a standing limit that isn't a lift, in order.
pub fn Ledger.limited(self) -> List<Teller> {
  claim every teller: Teller {
    result.has(teller)
      == (@limits.get(teller) is some(known)
        and any _, limit in known.standing { limit.places is not none })
  }

  @limits.keys().filter(teller => limits.is_in_force(@limits[teller])).sorted()
}

// The storyteller's standing limits that the drive isn't known to have heard.
pub fn Ledger.unheard_limits(self, drive: DriveId, teller: Teller) -> List<EntryId> {
  claim every limit: EntryId {
    result.has(limit)
      == (@limit_ids(teller).has(limit) and not @hearings.has(Hearing { drive, limit }))
  }

  @limit_ids(teller).filter(limit => not @hearings.has(Hearing { drive, limit }))
}

// The standing wishes and limits that say where the recording may be kept.
pub fn Ledger.binding_ids(self, recording: RecordingId) -> List<EntryId> {
  claim every id: EntryId {
    result.has(id) == (@wish_ids(recording).has(id) or @is_limit_on(id, recording))
  }

  @wish_ids(recording) + @tellers_of(recording).flat_map(teller => @limit_ids(teller))
}

pub fn Ledger.is_withdrawn(self, recording: RecordingId) -> Bool {
  claim result
    == ((@wishes.get(recording) is some(known)
        and known.standing.size > 0
        and every _, places in known.standing { places.is_empty() })
      or @limits_withdraw(recording))

  (@wishes.get(recording) is some(standing) and wishes.is_withdrawn(standing))
    or @tellers_of(recording).any(teller => {
      @limits.get(teller) is some(known) and limits.is_withdrawn(known)
    })
}

// What the journals say on one subject, such as one recording's wishes. An entry stands until
// another names it as replaced, so two that were written apart both stand. No clock is involved,
// and the order in which entries arrive doesn't matter.
import ./facts { EntryId }

pub type Register<T> {
  pub readonly standing: Map<EntryId, T> = Map(),
  pub readonly replaced: Set<EntryId> = Set(),
}
  claim every id, _ in @standing { not @replaced.has(id) }

pub fn Register.new() -> Register<T> { Register {} }

pub fn Register.hear(edit self, id: EntryId, replaces: [EntryId], take value: T) {
  claim every other: EntryId {
    @replaced.has(other) == ((old @replaced).has(other) or replaces.has(other))
  }

  // An entry stands just if it has been heard and nothing that has been heard replaces it.
  claim every other: EntryId {
    @standing.has(other)
      == (((old @standing).has(other) or other == id) and not @replaced.has(other))
  }

  // What an entry says never changes while it stands.
  claim every other, said in @standing {
    if other == id { identical(said, old value) } else { identical((old @standing)[other], said) }
  }

  for done, earlier in replaces {
    invariant every other: EntryId {
      @replaced.has(other) == ((old @replaced).has(other) or replaces[..done].has(other))
    }

    invariant every other: EntryId {
      @standing.has(other) == ((old @standing).has(other) and not @replaced.has(other))
    }

    invariant every other, said in @standing { identical((old @standing)[other], said) }

    _ = @standing.swap_remove(earlier)
    @replaced.add(earlier)
  }

  if not @replaced.has(id) { @standing[id] = value }
}

// What a new entry on this subject has to replace.
pub fn Register.ids(self) -> List<EntryId> {
  claim every id: EntryId { result.has(id) == @standing.has(id) }

  @standing.keys().sorted()
}

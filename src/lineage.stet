// How one recording's wishes followed one another, which says which of them are withdrawals, and
// which of those a holder has heard of.
import ./facts { EntryId, Place }

pub data Link { places: List<Place>, replaces: List<EntryId> }

// Every wish that has been heard, whether or not it still stands.
pub type Lineage = Map<EntryId, Link>

// These wishes, those that they replace, and so on back. To know a wish is to know all of those.
pub fn with_earlier(lineage: Lineage, wishes: [EntryId]) -> Set<EntryId> {
  var found = Set.of(wishes), pending = copy wishes
  while pending.pop() is some(id) {
    link = lineage.get(id) else continue
    for earlier in link.replaces {
      if found.add(earlier) { pending.push(earlier) }
    }
  }

  found
}

// Whether the wish took away a place that isn't among those `allowed` since. If it replaced a wish
// that damage has destroyed, it may have.
fn is_withdrawal(lineage: Lineage, wish: EntryId, allowed: [Place]) -> Bool {
  link = lineage.get(wish) else return false
  link.replaces.any(id => {
    earlier = lineage.get(id) else return true
    earlier.places.any(place => not link.places.has(place) and not allowed.has(place))
  })
}

// The withdrawals that the wish `latest`, which names the places `allowed`, keeps in force.
pub fn withdrawals(lineage: Lineage, latest: EntryId, allowed: [Place]) -> List<EntryId> {
  with_earlier(lineage, [latest]).keys().filter(wish => is_withdrawal(lineage, wish, allowed))
}

// How one recording's wishes followed one another, which says which of them are withdrawals, and
// which of those a holder has heard of.
import ./facts { EntryId, Place }

pub data Link { places: List<Place>, replaces: List<EntryId> }

// Every wish that has been heard, whether or not it still stands.
pub type Lineage = Map<EntryId, Link>

// The set has these wishes, and with each of its own, all that that one replaces.
spec fn covers(lineage: Lineage, set: Set<EntryId>, wishes: [EntryId]) -> Bool {
  (every id in wishes { set.has(id) }) and every id, link in lineage {
    if set.has(id) {
      every earlier in link.replaces { set.has(earlier) }
    }
  }
}

// These wishes, those that they replace, and so on back. To know a wish is to know all of those.
pub fn with_earlier(lineage: Lineage, wishes: [EntryId]) -> Set<EntryId> {
  // None is missing, and none is there without cause.
  claim covers(lineage, result, wishes)
  claim every other: Set<EntryId> {
    if covers(lineage, other, wishes) {
      every id in result { other.has(id) }
    }
  }

  var found = Set.of(wishes), pending = copy wishes
  while pending.pop() is some(next) {
    invariant every id in wishes { found.has(id) }
    invariant every id in pending { found.has(id) }
    invariant every id, link in lineage {
      if found.has(id) and not pending.has(id) {
        every earlier in link.replaces { found.has(earlier) }
      }
    }

    invariant every other: Set<EntryId> {
      if covers(lineage, other, wishes) {
        every id in found { other.has(id) }
      }
    }

    replaced = lineage.get(next)?.replaces else continue
    for done, earlier in replaced {
      invariant every id in replaced[..done] { found.has(id) }
      invariant every id, link in lineage {
        if found.has(id) and not pending.has(id) and id != next {
          every each in link.replaces { found.has(each) }
        }
      }

      if found.add(earlier) { pending.push(earlier) }
    }
  }

  found
}

// Whether the wish took away a place that isn't among those `allowed` since. If it replaced a wish
// that damage has destroyed, it may have.
fn is_withdrawal(lineage: Lineage, wish: EntryId, allowed: [Place]) -> Bool {
  link = lineage.get(wish) else return false
  link.replaces.any(id => {
    earlier = lineage.get(id) else return true
    earlier.places.any(place => not link.places.has(place) and not allowed.has(place))
  })
}

// The withdrawals that the wish `latest`, which names the places `allowed`, keeps in force.
pub fn withdrawals(lineage: Lineage, latest: EntryId, allowed: [Place]) -> List<EntryId> {
  claim every wish, link in lineage {
    result.has(wish)
      == (with_earlier(lineage, [latest]).has(wish) and any id in link.replaces {
        if lineage.get(id) is some(earlier) {
          any place in earlier.places { not link.places.has(place) and not allowed.has(place) }
        }
      })
  }

  with_earlier(lineage, [latest]).keys().filter(wish => is_withdrawal(lineage, wish, allowed))
}

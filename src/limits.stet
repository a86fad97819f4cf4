// What one storyteller's standing limits say. As with wishes, there's usually one, but there are
// several if they were made on drives that hadn't heard from each other.
import ./facts { Limit, Name, Place }
import ./register { Register }
import ./wishes { Verdict }

pub type Limits = Register<Limit>

// No standing limit leaves the place out.
pub spec fn all_allow(limits: Limits, place: Place) -> Bool {
  every _, limit in limits.standing {
    if limit.places is some(places) { places.has(place) }
  }
}

// There's a limit, and every one that stands leaves the place out. A lift leaves out none.
pub spec fn all_forbid(limits: Limits, place: Place) -> Bool {
  limits.standing.size > 0
    and every _, limit in limits.standing { limit.places is some(places) and not places.has(place) }
}

// There's a limit, and every one that stands is a `--nowhere`.
pub spec fn all_withdraw(limits: Limits) -> Bool {
  limits.standing.size > 0
    and every _, limit in limits.standing { limit.places is some(places) and places.is_empty() }
}

fn allows(limit: Limit, place: Place) -> Bool {
  limit.places is not some(places) or places.has(place)
}

// Unlike a recording with no wish, a storyteller with no limit permits every place.
pub fn verdict(limits: Limits, place: Place) -> Verdict {
  claim (result is :permitted) == all_allow(limits, place)
  claim (result is :forbidden) == all_forbid(limits, place)

  has_yes = limits.standing.any((_, limit) => allows(limit, place))
  has_no = limits.standing.any((_, limit) => not allows(limit, place))
  if not has_no { :permitted } else if has_yes { :disputed } else { :forbidden }
}

// Whether the storyteller wants none of her recordings kept anywhere.
pub fn is_withdrawn(limits: Limits) -> Bool {
  claim result == all_withdraw(limits)

  limits.standing.size > 0
    and limits.standing.all((_, limit) => limit.places is some(places) and places.is_empty())
}

pub fn is_in_force(limits: Limits) -> Bool {
  limits.standing.any((_, limit) => limit.places is not none)
}

// The different lists of places that stand, in order, with none last for a lift.
pub fn versions(limits: Limits) -> List<List<Place>?> {
  var lists = limits.standing.map((_, limit) => limit.places)
  lists.sort_by(places => (places is none, places else []))
  lists.dedup()
  lists
}

// The storyteller's name, as it was typed for a limit that stands. Every drive picks the same one.
pub fn name(limits: Limits) -> Name {
  limits.standing.map((_, limit) => limit.storyteller).min() else panic("a limit stands")
}

// The different lists that are left of these, when each is put under each standing limit.
pub fn narrow(limits: Limits, lists: [List<Place>]) -> List<List<Place>> {
  var left = limits.standing.values().flat_map(limit => {
    lists.map(places => places.filter(place => allows(limit, place)))
  })

  left.sort()
  left.dedup()
  left
}

// What a recording's standing wishes say about a place. There's usually one wish, but there are
// several if they were made on drives that hadn't heard from each other.
import ./facts { Place }
import ./register { Register }

pub type Wishes = Register<List<Place>>

// Copying needs `permitted` and removing needs `forbidden`, since neither can be taken back.
pub type Verdict = permitted | disputed | forbidden

pub fn verdict(wishes: Wishes, place: Place) -> Verdict {
  claim (result is :permitted)
    == (wishes.standing.size > 0 and every _, places in wishes.standing { places.has(place) })
  claim (result is :forbidden)
    == (wishes.standing.size > 0 and every _, places in wishes.standing { not places.has(place) })

  has_yes = wishes.standing.any((_, places) => places.has(place))
  has_no = wishes.standing.any((_, places) => not places.has(place))
  if has_yes == has_no { :disputed } else if has_yes { :permitted } else { :forbidden }
}

// Whether the storyteller wants the recording kept nowhere at all.
pub fn is_withdrawn(wishes: Wishes) -> Bool {
  claim result
    == (wishes.standing.size > 0 and every _, places in wishes.standing { places.is_empty() })

  wishes.standing.size > 0 and wishes.standing.all((_, places) => places.is_empty())
}

// The different lists of places that stand, in order.
pub fn versions(wishes: Wishes) -> List<List<Place>> {
  var lists = wishes.standing.map((_, places) => places.sorted())
  lists.sort()
  lists.dedup()
  lists
}

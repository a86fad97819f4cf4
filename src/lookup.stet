// Finds what a person has named on the command line.
import unicode
import ./facts { DriveInfo, Name, Place, Recording, Teller }
import ./ledger { Ledger }
import ./refusal { because }

// A shorter word is too likely to match the start of an id by accident.
const min_id_digits = 6

// The same place may be typed in capitals, or with its accents as separate characters.
pub fn place_named(name: Name) -> Place { Place(unicode.name_key(name)) }

pub fn is_same_name(a: Str, b: Str) -> Bool { unicode.name_key(a) == unicode.name_key(b) }

fn starts_id(word: Str, id: Str) -> Bool { word.size >= min_id_digits and id.starts_with(word) }

// Returns the places in order, each once. It refuses one that has no drive, since a misspelled
// place would have the recording removed from the one that was meant.
pub fn places(ledger: Ledger, names: [Name]) -> List<Place> {
  claim if succeeds {
    every place: Place {
      result.has(place) == any name in names { place == place_named(name) }
    }
  }

  drives = ledger.all_drives()
  for name in names {
    if not drives.any(drive => drive.place == place_named(name)) {
      fail because("no known drive is kept at {name}")
    }
  }

  Set.of(names.map(name => place_named(name))).keys().sorted()
}

// `word` is a title, or the start of an id.
pub fn recording(ledger: Ledger, word: Str) -> Recording {
  matches = ledger.all_recordings().filter(each => {
    starts_id(word, Str(each.id)) or is_same_name(word, each.title)
  })

  match matches {
    [] => fail because("no known recording is called {word}")
    [only] => only
    else => fail because("{matches.size} recordings are called {word}. Name one by its id")
  }
}

// It refuses a name that has no recording, since a misspelled one would be given a limit that binds
// nothing.
pub fn teller(ledger: Ledger, name: Str) -> Teller {
  named = facts.teller_named(name)
  if ledger.recordings_of(named).is_empty() { fail because("no known recording is told by {name}") }
  named
}

// `word` is a name, or the start of an id, since drives that joined apart may share a name. A
// retired drive is meant only if no other matches, and of several, the one that was heard of last.
pub fn drive(ledger: Ledger, word: Str) -> DriveInfo {
  named = ledger.all_drives()
    .filter(each => starts_id(word, Str(each.id)) or is_same_name(word, each.name))
  matches = named.filter(each => not ledger.is_retired(each.id))
  match matches {
    [] => {
      as_heard = ledger.drives.keys().filter_map(id => named.first_where(each => each.id == id))
      as_heard.last() else fail because("no known drive is called {word}")
    }
    [only] => only
    else => {
      choices = matches.map(each => "{each.id} at {each.place}").join(", ")
      fail because("{matches.size} drives are called {word}. Name one by its id: {choices}")
    }
  }
}

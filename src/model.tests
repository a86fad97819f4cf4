// Long random histories, judged from the files themselves and from a model of who has heard what.
// The model is written from the rules in NOTES.md, and calls none of the program's code.
import random
import server/scenarios { read_file, run_command, write_file }
import ./scene { adding, file_of, on_machine, rows, sound, stories, three_drives, unfinished }

const drives: List<Text> = ["school", "hall", "archive", "spare"]
const titles: List<Text> = ["Raven", "Whale", "Seal"]

fn place_of(drive: Str) -> Text {
  if drive == "spare" { "hall" } else { drive }
}

// A wish for the recording that `subject` names, or else the number of copies. `after` is all that
// had been heard where it was said.
data Saying { subject: Text, places: List<Text> = [], copies: Int = 0, after: Set<Int> }

data World {
  rng: random.Rng,
  sayings: List<Saying> = [],
  heard: Map<Text, Set<Int>> = Map.of(drives, drive => (drive, Set())),
  harmed: Set<Text> = Set(),  // the recordings of which the test has damaged a copy
}

fn World.say(edit self, drive: Str, subject: Str, places: [Text] = [], copies: Int = 0) {
  @sayings.push(Saying { subject, places, copies, after: @heard[drive] })
  @heard[drive].add(@sayings.size - 1)
}

fn World.latest(self, drive: Str, subject: Str) -> List<Saying> {
  known = @heard[drive].filter(index => @sayings[index].subject == subject)
  known
    .filter(index => not known.any(other => @sayings[other].after.has(index)))
    .map(index => @sayings[index])
}

fn World.wanted(self, drive: Str) -> Int {
  @latest(drive, "copies").map(saying => saying.copies).max() else 2
}

fn World.allows(self, drive: Str, title: Str) -> Bool {
  wishes = @latest(drive, title)
  not wishes.is_empty() and wishes.all(wish => wish.places.has(place_of(drive)))
}

fn World.forbids(self, drive: Str, title: Str) -> Bool {
  wishes = @latest(drive, title)
  not wishes.is_empty() and wishes.all(wish => not wish.places.has(place_of(drive)))
}

fn World.is_withdrawn(self, drive: Str, title: Str) -> Bool {
  wishes = @latest(drive, title)
  not wishes.is_empty() and wishes.all(wish => wish.places.is_empty())
}

fn is_on(drive: Str, title: Str) -> Bool { read_file(file_of(drive, title)) is not none }
fn is_whole(drive: Str, title: Str) -> Bool { read_file(file_of(drive, title)) == sound(title) }

fn World.pick(edit self, choices: [Text]) -> Text { choices[@rng.below(choices.size)] }

fn World.some_of(edit self, choices: [Text], percent: Int) -> List<Text> {
  var chosen = List<Text>()
  for choice in choices {
    if @rng.below(100) < percent { chosen.push(choice) }
  }

  chosen
}

fn World.meet(edit self, present: [Text], options: Str = "") {
  var all_heard = Set<Int>(), before = Map<(Text, Text), Text?>()
  for drive in present { all_heard.add_all(@heard[drive]) }
  for drive in present {
    @heard[drive] = all_heard
    for title in titles { before[(drive, title)] = read_file(file_of(drive, title)) }
  }

  journals = present.map(drive => read_file("{drive}/journal") else "")
  outcome = run_command("meet {present.join(" ")} {options}")
  expect outcome.exit_code == 0 or (outcome.exit_code == 3 and not @harmed.is_empty())

  for (drive, title), had in before {
    now = read_file(file_of(drive, title))
    if now is not none and now != had { expect @allows(drive, title) and is_whole(drive, title) }
    if now is none and had is not none and not @forbids(drive, title) {
      others = present.count(other => is_whole(other, title) and @allows(other, title))
      expect others >= @wanted(drive)
    }

    if @is_withdrawn(drive, title) { expect now is none }
  }

  for index, drive in present {
    expect read_file("{drive}/journal") is some(now) and now.starts_with(journals[index])
    expect stories("list {drive}") == stories("list {present[0]}")
  }
}

fn World.step(edit self) {
  drive = @pick(drives)
  title = @pick(titles)
  places = @some_of(drives[..3], 75)
  is_known = not @latest(drive, title).is_empty()
  match @rng.below(20) {
    0..=3 => if not @sayings.any(saying => saying.subject == title) {
      allowed = places + [place_of(drive)]
      outcome = run_command(adding(drive, title, allowed.join(" ")))
      expect outcome.exit_code == 0 or outcome.stderr.contains("has no room")
      if outcome.exit_code == 0 { @say(drive, title, allowed) }
    }
    4..=6 => if is_known and not places.is_empty() {
      _ = stories("allow {drive} {title} {places.join(" ")}")
      @say(drive, title, places)
    }
    7 => if is_known {
      _ = stories("withdraw {drive} {title}")
      @say(drive, title)
    }
    8 => {
      copies = 1 + @rng.below(3)
      _ = stories("copies {drive} {copies}")
      @say(drive, "copies", copies: copies)
    }
    9 | 10 => _ = stories("space {drive} {100 * @rng.below(4)}")
    11 => if is_on(drive, title) {
      write_file(file_of(drive, title), sound("Noise"))
      @harmed.add(title)
    }
    else => {
      var present = @some_of(drives, 45)
      present.push_unique(drive)
      @meet(present)
    }
  }
}

fn World.check(self, drive: Str) {
  listed = unfinished(drive)
  for title in titles {
    wishes = @sayings.filter(saying => saying.subject == title)

    // Once a withdrawal is shown as finished, no copy is left anywhere.
    if @is_withdrawn(drive, title) and not listed.any(row => row.contains(title)) {
      expect not drives.any(other => is_on(other, title))
    }

    // Only a withdrawal or damage can put an end to a recording.
    is_wanted = not wishes.is_empty() and wishes.all(wish => not wish.places.is_empty())
    if is_wanted and not @harmed.has(title) { expect drives.any(other => is_whole(other, title)) }
  }
}

fn files() -> List<Text?> {
  drives.flat_map(drive => titles.map(title => read_file(file_of(drive, title))))
}

// The rules would all hold of a program that did nothing, so this checks that the work gets done.
fn World.check_ending(edit self) {
  @meet(drives, "--verify")
  expect rows(stories("status school"), "Fetch next").is_empty()

  // The list has a drive on it just if bringing them all together would then change some file.
  _ = stories("space school {100 * @rng.below(4)}")
  copies = 1 + @rng.below(3)
  _ = stories("copies school {copies}")
  @say("school", "copies", copies: copies)
  @meet(["school"])
  to_fetch = rows(stories("status school"), "Fetch next")
  before = files()
  @meet(drives)
  expect to_fetch.is_empty() == (files() == before)

  for drive in drives { _ = stories("space {drive} 300") }
  @meet(drives)
  for title in titles {
    if not drives.any(drive => is_whole(drive, title)) { continue }

    allowed = drives.filter(drive => @allows(drive, title))
    expect allowed.count(drive => is_whole(drive, title)) >= min(copies, allowed.size)
    if not allowed.is_empty() {
      expect not drives.any(drive => @forbids(drive, title) and is_on(drive, title))
    }
  }
}

test "the rules hold through any history, and the work gets done" with scenarios {
  set_time_limit(300s)
  var world = World { rng: random.new(u64(each(0..100))) }
  on_machine(() => {
    three_drives(space: 200)
    _ = stories("join spare --from school --name spare --place hall --space 200")
    world.meet(drives)
    for _ in 0..50 {
      world.step()
      world.check(world.pick(drives))
    }

    world.check_ending()
  })
}

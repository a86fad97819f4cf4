// Long random histories, judged from the files themselves and from a model of who has heard what.
// The model is written from the rules in NOTES.md, and calls none of the program's code.
import random
import server/scenarios { read_file, remove_file, run_command, write_file }
import ./scene { adding, file_of, on_machine, rows, sound, stories, three_drives }

const drives: List<Text> = ["school", "hall", "archive", "spare"]
const titles: List<Text> = ["Raven", "Whale", "Loon", "Caribou"]
const all_sizes = 400

fn place_of(drive: Str) -> Text {
  if drive == "spare" { "hall" } else { drive }
}

// `subject` is a title for a wish, "copies", "add TITLE" or "lost DRIVE". `after` is all that had
// been heard where it was said.
data Saying {
  subject: Text,
  places: List<Text> = [],
  copies: Int = 0,
  is_lost: Bool = false,
  after: Set<Int> = Set(),
}

// What a drive has heard of one copy. A higher `edition` is later news.
data Sighting { edition: Int = 0, is_held: Bool = false }

data World {
  rng: random.Rng,
  sayings: List<Saying> = [],
  heard: Map<Text, Set<Int>> = Map.of(drives, drive => (drive, Set())),
  harmed: Set<Text> = Set(),  // the recordings of which the test has damaged or deleted a copy
  space: Map<Text, Int> = Map.of(drives, drive => (drive, 200)),
  // by who has heard, the holder and the title
  sightings: Map<(Text, Text, Text), Sighting> = Map(),
  edition: Int = 0,
}

fn World.say(edit self, drive: Str, saying: Saying) {
  @sayings.push(Saying { ..saying, after: @heard[drive] })
  @heard[drive].add(@sayings.size - 1)
}

fn World.latest(self, drive: Str, subject: Str) -> List<Saying> {
  known = @heard[drive].filter(index => @sayings[index].subject == subject)
  known
    .filter(index => not known.any(other => @sayings[other].after.has(index)))
    .map(index => @sayings[index])
}

fn World.wanted(self, drive: Str) -> Int {
  @latest(drive, "copies").map(saying => saying.copies).max() else 2
}

// Whether all the wishes that `asker` knows of allow the recording on the drive.
fn World.allows(self, asker: Str, drive: Str, title: Str) -> Bool {
  wishes = @latest(asker, title)
  not wishes.is_empty() and wishes.all(wish => wish.places.has(place_of(drive)))
}

fn World.forbids(self, asker: Str, drive: Str, title: Str) -> Bool {
  wishes = @latest(asker, title)
  not wishes.is_empty() and wishes.all(wish => not wish.places.has(place_of(drive)))
}

fn World.is_withdrawn(self, drive: Str, title: Str) -> Bool {
  wishes = @latest(drive, title)
  not wishes.is_empty() and wishes.all(wish => wish.places.is_empty())
}

fn World.is_lost(self, asker: Str, drive: Str) -> Bool {
  @latest(asker, "lost {drive}").any(saying => saying.is_lost)
}

fn is_on(drive: Str, title: Str) -> Bool { read_file(file_of(drive, title)) is not none }
fn is_whole(drive: Str, title: Str) -> Bool { read_file(file_of(drive, title)) == sound(title) }

fn World.sighting(self, asker: Text, drive: Text, title: Text) -> Sighting {
  @sightings.get((asker, drive, title)) else Sighting {}
}

// The drives that are together learn what each of them holds, and the latest news of the rest.
fn World.compare_notes(edit self, present: [Text], title: Text) {
  @edition += 1
  for drive in drives {
    news = if present.has(drive) {
      Sighting { edition: @edition, is_held: is_on(drive, title) }
    } else {
      present
          .map(asker => @sighting(asker, drive, title))
          .max_by(each => (each.edition, each.is_held))
        else Sighting {}
    }

    for asker in present { @sightings[(asker, drive, title)] = news }
  }
}

fn World.pick(edit self, choices: [Text]) -> Text { choices[@rng.below(choices.size)] }

fn World.some_of(edit self, choices: [Text], percent: Int) -> List<Text> {
  var chosen = List<Text>()
  for choice in choices {
    if @rng.below(100) < percent { chosen.push(choice) }
  }

  chosen
}

fn World.meet(edit self, present: [Text], options: Str = "") {
  var all_heard = Set<Int>(), before = Map<(Text, Text), Text?>()
  for drive in present { all_heard.add_all(@heard[drive]) }
  @heard[present[0]] = all_heard
  for drive in present {
    if @is_lost(present[0], drive) { @say(present[0], Saying { subject: "lost {drive}" }) }
  }

  for drive in present {
    @heard[drive] = copy @heard[present[0]]
    for title in titles { before[(drive, title)] = read_file(file_of(drive, title)) }
  }

  journals = present.map(drive => read_file("{drive}/journal") else "")
  outcome = run_command("meet {present.join(" ")} {options}")
  expect outcome.exit_code == 0 or (outcome.exit_code == 3 and not @harmed.is_empty())

  for title in titles { @compare_notes(present, title) }
  for (drive, title), had in before {
    now = read_file(file_of(drive, title))
    if now is not none and now != had {
      expect @allows(drive, drive, title) and is_whole(drive, title)
    }

    if now is not none and had is none {
      expect titles.filter(each => is_on(drive, each)).sum(each => sound(each).size)
        <= @space[drive]
    }

    if now is none and had is not none and not @forbids(drive, drive, title) {
      others = present.count(other => is_whole(other, title) and @allows(drive, other, title))
      expect others >= @wanted(drive)
    }

    // A recording that's still wanted is only removed for the sake of a copy that can stay.
    if now is none and had is not none and not @is_withdrawn(drive, title) {
      expect drives.any(other => {
        @sighting(drive, other, title).is_held
          and not @forbids(drive, other, title)
          and not @is_lost(drive, other)
      })
    }

    if @is_withdrawn(drive, title) { expect now is none }
  }

  for index, drive in present {
    expect read_file("{drive}/journal") is some(now) and now.starts_with(journals[index])
    expect stories("list {drive}") == stories("list {present[0]}")
  }
}

// The same bytes may be added on a drive that hasn't heard of them, or again with the same wishes.
fn World.add(edit self, drive: Str, title: Str, places: [Text]) {
  wishes = @latest(drive, title).map(wish => Set.of(wish.places))
  is_known = not @latest(drive, "add {title}").is_empty()
  allowed = if is_known and @rng.below(2) == 0 { wishes[0].keys() } else { copy places }
  allowed_here = allowed + [place_of(drive)]
  outcome = run_command(adding(drive, title, allowed_here.join(" ")))
  if is_known and wishes.any(wish => wish != Set.of(allowed_here)) {
    expect outcome.stderr.contains("has other wishes")
  } else if outcome.exit_code == 0 {
    expect is_whole(drive, title)
    if not is_known { @say(drive, Saying { subject: title, places: allowed_here }) }
    @say(drive, Saying { subject: "add {title}" })
    @compare_notes([drive], title)
  } else {
    expect outcome.stderr.contains("has no room")
  }
}

fn World.set_copies(edit self, drive: Str) {
  copies = 1 + @rng.below(3)
  _ = stories("copies {drive} {copies}")
  @say(drive, Saying { subject: "copies", copies })
}

fn World.set_space(edit self, drive: Str, space: Int) {
  _ = stories("space {drive} {space}")
  @space[drive] = space
}

fn World.any_space(edit self) -> Int { [0, 30, 100, 130, 170, 200, 270, 300][@rng.below(8)] }

fn World.harm(edit self, drive: Str, title: Str) {
  match @rng.below(3) {
    0 => write_file(file_of(drive, title), "Noise".pad_end(sound(title).size, '.'))
    1 => write_file(file_of(drive, title), title)
    else => remove_file(file_of(drive, title))
  }

  @harmed.add(title)
}

fn World.step(edit self) {
  drive = @pick(drives)
  title = @pick(titles)
  places = @some_of(drives[..3], 75)
  is_known = not @latest(drive, "add {title}").is_empty()
  match @rng.below(22) {
    0..=3 => {
      // Most recordings are only added once, or nearly all their wishes would be in dispute.
      is_first = not @sayings.any(saying => saying.subject == title)
      if is_first or @rng.below(3) == 0 { @add(drive, title, places) }
    }
    4..=6 => if is_known and not places.is_empty() {
      _ = stories("allow {drive} {title} {places.join(" ")}")
      @say(drive, Saying { subject: title, places })
    }
    7 => if is_known {
      _ = stories("withdraw {drive} {title}")
      @say(drive, Saying { subject: title })
    }
    8 => @set_copies(drive)
    9 | 10 => @set_space(drive, @any_space())
    11 => if is_on(drive, title) { @harm(drive, title) }
    12 | 13 => {
      gone = @pick(drives.filter(other => other != drive))
      _ = stories("lost {drive} {gone}")
      @say(drive, Saying { subject: "lost {gone}", is_lost: true })
    }
    else => {
      var present = @some_of(drives, 45)
      present.push_unique(drive)
      @meet(present)
    }
  }
}

fn World.has_heard_every(self, drive: Str, subject: Str) -> Bool {
  every index, saying in @sayings { saying.subject != subject or @heard[drive].has(index) }
}

fn World.check(self, drive: Str) {
  report = stories("status {drive}")
  listed = rows(report, "Unfinished withdrawals")
  for title in titles {
    wishes = @sayings.filter(saying => saying.subject == title)

    // Once a withdrawal is shown as finished, no copy is left anywhere, unless someone has brought
    // in the original again where this drive can't know of it.
    if @is_withdrawn(drive, title)
        and @has_heard_every(drive, "add {title}")
        and not listed.any(row => row.contains(title)) {
      expect not drives.any(other => is_on(other, title))
    }

    // Whether it's from some places or from all, a withdrawal waits for just the known holders.
    awaited = drives.filter(
      other => @sighting(drive, other, title).is_held and not @allows(drive, other, title)
    )
    line = listed.first_where(row => row.contains(title)) else ""
    expect drives.filter(other => line.contains(other)) == awaited

    // Only a withdrawal or damage can put an end to a recording.
    is_wanted = not wishes.is_empty() and wishes.all(wish => not wish.places.is_empty())
    if is_wanted and not @harmed.has(title) { expect drives.any(other => is_whole(other, title)) }
  }

  for other in drives {
    is_shown_lost =
      rows(report, "Drives").any(row => row.starts_with(other) and row.ends_with("lost"))
    expect is_shown_lost == @is_lost(drive, other)
    if is_shown_lost {
      expect not rows(report, "Fetch next").any(row => row.starts_with(other))
    }
  }
}

fn files() -> List<Text?> {
  drives.flat_map(drive => titles.map(title => read_file(file_of(drive, title))))
}

// The rules would all hold of a program that did nothing, so this checks that the work gets done.
fn World.check_ending(edit self) {
  @meet(drives, "--verify")
  expect rows(stories("status school"), "Fetch next").is_empty()

  // The list has a drive on it just if bringing them all together would then change some file.
  @set_space("school", @any_space())
  @set_copies("school")
  @meet(["school"])
  to_fetch = rows(stories("status school"), "Fetch next")
  before = files()
  @meet(drives)
  expect to_fetch.is_empty() == (files() == before)

  for drive in drives { @set_space(drive, all_sizes) }
  @meet(drives)
  for title in titles {
    if not drives.any(drive => is_whole(drive, title)) { continue }

    allowed = drives.filter(drive => @allows(drive, drive, title))
    expect allowed.count(drive => is_whole(drive, title)) >= min(@wanted("school"), allowed.size)
    if not allowed.is_empty() {
      expect not drives.any(drive => @forbids(drive, drive, title) and is_on(drive, title))
    }
  }
}

test "the rules hold through any history, and the work gets done" with scenarios {
  set_time_limit(300s)
  var world = World { rng: random.new(u64(each(0..100))) }
  on_machine(() => {
    three_drives(space: 200)
    _ = stories("join spare --from school --name spare --place hall --space 200")
    world.meet(drives)
    for _ in 0..60 {
      world.step()
      world.check(world.pick(drives))
    }

    world.check_ending()
  })
}

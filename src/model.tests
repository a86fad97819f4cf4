// Long random histories, judged from the files themselves and from a model of who has heard what.
// The model is written from the rules in NOTES.md, and calls none of the program's code.
import random
import server/scenarios { main_host, read_file, remove_file, run_command, write_file }
import ./scene {
  adding, file_of, journal_text, on_machine, rows, sound, stories, three_drives, to_fetch,
}

const drives: List<Text> = ["school", "hall", "archive", "spare"]
const titles: List<Text> = ["Raven", "Whale", "Loon", "Caribou"]
const tellers: List<Text> = ["Aana", "Taata"]
const all_sizes = 400

fn place_of(drive: Str) -> Text {
  if drive == "spare" { "hall" } else { drive }
}

// `subject` is a title for a wish, "copies", "known TITLE", "add TITLE", "limit TELLER",
// "lost DRIVE" or "retired DRIVE". `after` is all that had been heard where it was said. `line` is
// the journal's line for it, which is how the model finds out how far an interrupted meeting got.
// `left_out` has the places that a wish took away. A lift has every place.
data Saying {
  subject: Text,
  places: List<Text> = [],
  left_out: List<Text> = [],
  copies: Int = 0,
  is_lost: Bool = false,
  is_retired: Bool = false,
  is_lift: Bool = false,
  teller: Text = "",
  after: Set<Int> = Set(),
  line: Text? = none,
}

// What a drive has heard of one copy. A higher `edition` is later news. `heard` is all that the
// holder had heard by then, and `confirmed` has the withdrawals that it had been due to confirm.
data Sighting {
  edition: Int = 0,
  is_held: Bool = false,
  heard: Set<Int> = Set(),
  confirmed: Set<Int> = Set(),
}

data World {
  rng: random.Rng,
  percent_interrupted: Int,
  has_limits: Bool = false,
  has_retirements: Bool = false,
  sayings: List<Saying> = [],
  heard: Map<Text, Set<Int>> = Map.of(drives, drive => (drive, Set())),
  harmed: Set<Text> = Set(),  // the recordings of which the test has damaged or deleted a copy
  space: Map<Text, Int> = Map.of(drives, drive => (drive, 200)),
  // by who has heard, the holder and the title
  sightings: Map<(Text, Text, Text), Sighting> = Map(),
  edition: Int = 0,
  // what a drive had heard by the end of its meetings, by who has news of that and the drive
  met: Map<(Text, Text), Set<Int>> = Map(),
  // After an interruption, and until all the drives meet, the model can't be sure who's taken for
  // lost, and a drive may know of more holders than its sightings show.
  is_sure: Bool = true,
}

// A journal without the write that a power cut may have torn.
fn untorn_journal(drive: Str) -> Text {
  text = journal_text(drive)
  "{text.cut('\0').0.cut_last('\n').0}\n"
}

fn last_line(drive: Str, kind: Str) -> Text {
  untorn_journal(drive).lines().last_where(line => line.contains("\"fact\":\{\"{kind}\""))
    else panic("no {kind} was written")
}

fn World.say(edit self, drive: Str, saying: Saying) {
  named = @latest(drive, saying.subject).flat_map(earlier => earlier.places)
  left_out = named.filter(place => not saying.places.has(place))
  @sayings.push(Saying { ..saying, left_out, after: @heard[drive] })
  @heard[drive].add(@sayings.size - 1)
}

fn World.latest(self, drive: Str, subject: Str) -> List<Saying> {
  known = @heard[drive].filter(index => @sayings[index].subject == subject)
  known
    .filter(index => not known.any(other => @sayings[other].after.has(index)))
    .map(index => @sayings[index])
}

fn World.wanted(self, drive: Str) -> Int {
  @latest(drive, "copies").map(saying => saying.copies).max() else 2
}

// Each storyteller that the drive knows the recording to have been added under.
fn World.tellers_of(self, drive: Str, title: Str) -> List<Text> {
  @latest(drive, "known {title}").map(saying => saying.teller)
}

// The recording's own wishes, and then the limits of each of its storytellers.
fn World.voices(self, drive: Str, title: Str) -> List<List<Saying>> {
  subjects = [Text(title)] + @tellers_of(drive, title).map(teller => "limit {teller}")
  subjects.map(subject => @latest(drive, subject)).filter(voice => not voice.is_empty())
}

fn World.is_outside(self, asker: Str, drive: Str, teller: Str) -> Bool {
  @latest(asker, "limit {teller}").any(limit => not limit.places.has(place_of(drive)))
}

// Whether all the wishes and limits that `asker` knows of allow the recording on the drive.
fn World.allows(self, asker: Str, drive: Str, title: Str) -> Bool {
  not @latest(asker, title).is_empty()
    and @voices(asker, title).all(voice => voice.all(wish => wish.places.has(place_of(drive))))
}

fn World.forbids(self, asker: Str, drive: Str, title: Str) -> Bool {
  @voices(asker, title).any(voice => voice.all(wish => not wish.places.has(place_of(drive))))
}

fn World.is_withdrawn(self, drive: Str, title: Str) -> Bool {
  @voices(drive, title).any(voice => voice.all(wish => wish.places.is_empty()))
}

// The wishes that the drive knows to have taken away a place, which later ones haven't given back.
fn World.withdrawals(self, drive: Str, title: Str) -> Set<Int> {
  @heard[drive].filter(index => {
    wish = @sayings[index]
    since = @latest(drive, title).filter(later => later == wish or later.after.has(index))
    wish.subject == title
      and wish.left_out.any(place => since.any(later => not later.places.has(place)))
  })
}

fn World.is_retired(self, asker: Str, drive: Str) -> Bool {
  @latest(asker, "retired {drive}").any(saying => saying.is_retired)
}

fn World.is_lost(self, asker: Str, drive: Str) -> Bool {
  @is_retired(asker, drive) or @latest(asker, "lost {drive}").any(saying => saying.is_lost)
}

fn is_on(drive: Str, title: Str) -> Bool { read_file(file_of(drive, title)) is not none }
fn is_whole(drive: Str, title: Str) -> Bool { read_file(file_of(drive, title)) == sound(title) }

fn World.sighting(self, asker: Text, drive: Text, title: Text) -> Sighting {
  @sightings.get((asker, drive, title)) else Sighting {}
}

// The drives that are together learn what each of them holds, and the latest news of the rest.
fn World.compare_notes(edit self, present: [Text], title: Text) {
  @edition += 1
  for drive in drives {
    news = if present.has(drive) {
      var confirmed = @sighting(drive, drive, title).confirmed
      if not @forbids(drive, drive, title) { confirmed.add_all(@withdrawals(drive, title)) }
      Sighting { edition: @edition, is_held: is_on(drive, title), heard: @heard[drive], confirmed }
    } else {
      present
          .map(asker => @sighting(asker, drive, title))
          .max_by(each => (each.edition, each.is_held))
        else Sighting {}
    }

    for asker in present { @sightings[(asker, drive, title)] = news }
  }
}

// After an interruption, the only sure news is that each drive knows what it holds, and that they
// all know of any copy that has just arrived.
fn World.compare_some_notes(edit self, present: [Text], title: Text, before: Files) {
  @edition += 1
  for drive in drives {
    latest = present.map(asker => @sighting(asker, drive, title).edition).max() else 0
    for asker in present {
      if present.has(drive) {
        is_held = is_on(drive, title) and (asker == drive or before[(drive, title)] is none)
        @sightings[(asker, drive, title)] = Sighting {
          edition: @edition,
          is_held,
          heard: @heard[drive],
        }
      } else if @sighting(asker, drive, title).edition < latest {
        @sightings[(asker, drive, title)] = Sighting { edition: latest }
      }
    }
  }
}

// The drives that are together have now heard all that's known here, and pass on who else has.
fn World.compare_meetings(edit self, present: [Text]) {
  for drive in drives {
    var news = if present.has(drive) { copy @heard[drive] } else { Set<Int>() }
    for asker in present { news.add_all(@met.get((asker, drive)) else Set()) }
    for asker in present { @met[(asker, drive)] = news }
  }
}

fn World.pick(edit self, choices: [Text]) -> Text { choices[@rng.below(choices.size)] }

fn World.some_of(edit self, choices: [Text], percent: Int) -> List<Text> {
  var chosen = List<Text>()
  for choice in choices {
    if @rng.below(100) < percent { chosen.push(choice) }
  }

  chosen
}

type Files = Map<(Text, Text), Text?>

fn files_on(present: [Text]) -> Files {
  var files = Files()
  for drive in present {
    for title in titles { files[(drive, title)] = read_file(file_of(drive, title)) }
  }

  files
}

fn World.heard_by_any(self, present: [Text]) -> Set<Int> {
  var all_heard = Set<Int>()
  for drive in present { all_heard.add_all(@heard[drive]) }
  all_heard
}

fn to_confirm(report: Str) -> Set<Text> {
  errands = rows(report, "Fetch next").filter(row => row.contains("to confirm"))
  Set.of(errands.map(row => Text(row.cut(' ').0)))
}

// The drives that have a row under "Drives".
fn with_rows(report: Str) -> List<Text> { rows(report, "Drives").map(row => Text(row.cut(' ').0)) }

fn is_shown_lost(report: Str, drive: Str) -> Bool {
  rows(report, "Drives").any(row => row.starts_with(drive) and row.ends_with("lost"))
}

fn World.meet(edit self, present: [Text], options: Str = "") {
  @heard[present[0]] = @heard_by_any(present)
  for drive in present {
    if @is_retired(present[0], drive) { @say(present[0], Saying { subject: "retired {drive}" }) }
    if @is_lost(present[0], drive) { @say(present[0], Saying { subject: "lost {drive}" }) }
  }

  for drive in present { @heard[drive] = copy @heard[present[0]] }
  before = files_on(present)
  journals = present.map(drive => untorn_journal(drive))
  forecast = stories("status {present.join(" ")}")
  outcome = run_command("meet {present.join(" ")} {options}")
  expect outcome.exit_code == 0 or (outcome.exit_code == 3 and not @harmed.is_empty())

  // Unless the files hold a surprise, it takes no meeting to learn who has a withdrawal to confirm.
  if @is_sure and @harmed.is_empty() {
    expect to_confirm(forecast).has_all(to_confirm(outcome.stdout))
  }

  if present.size == drives.size { @is_sure = true }
  for title in titles { @compare_notes(present, title) }
  @compare_meetings(present)
  @check_changes(present, before)
  for index, drive in present {
    expect untorn_journal(drive).starts_with(journals[index])
    expect stories("list {drive}") == stories("list {present[0]}")
    if @has_retirements {
      expect with_rows(stories("status {drive}")) == with_rows(outcome.stdout)
    }

    expect not titles.any(title => @is_withdrawn(drive, title) and is_on(drive, title))
  }
}

// The power fails partway through a meeting, and some of what wasn't synced is lost or torn.
fn World.interrupt(edit self, present: [Text]) {
  all_heard = @heard_by_any(present)
  before = files_on(present)
  journals = present.map(drive => untorn_journal(drive))
  (changes, seed) = (@rng.below(12 * present.size), @rng.below(100))
  main_host().edit_disk(disk => { disk.power_loss_after = changes })
  _ = run_command("meet {present.join(" ")}")
  main_host().edit_disk(disk => disk.restart(seed))

  @is_sure = false
  for index, drive in present {
    journal = untorn_journal(drive)
    expect journal.starts_with(journals[index])

    // Nothing is heard without all that led up to it, and no file changes until all is heard.
    lines = Set.of(journal.lines())
    arrived = all_heard.filter(each => @sayings[each].line is some(line) and lines.has(line))
    due = if files_on(present) == before {
      arrived.keys().flat_map(each => @sayings[each].after.keys())
    } else {
      all_heard.keys()
    }

    expect due.all(each => @sayings[each].line is none or arrived.has(each))
    @heard[drive].add_all(arrived)
  }

  for title in titles { @compare_some_notes(present, title, before) }
  @check_changes(present, before)
}

// What has to hold of each file that a meeting has changed, whether or not it ran to its end.
fn World.check_changes(self, present: [Text], before: Files) {
  for (drive, title), had in before {
    now = read_file(file_of(drive, title))
    if now == had { continue }

    if now is not none {
      expect @allows(drive, drive, title) and is_whole(drive, title)
      used = titles.filter(each => is_on(drive, each)).sum(each => sound(each).size)
      expect had is not none or used <= @space[drive]
    } else if not @forbids(drive, drive, title) {
      others = present.count(other => is_whole(other, title) and @allows(drive, other, title))
      expect others >= @wanted(drive)
    } else if @is_sure and not @is_withdrawn(drive, title) {
      // A recording that's still wanted is only removed for the sake of a copy that can stay.
      expect drives.any(other => {
        @sighting(drive, other, title).is_held
          and not @forbids(drive, other, title)
          and not @is_lost(drive, other)
      })
    }
  }
}

// The same bytes may be added on a drive that hasn't heard of them, or again with the same wishes.
fn World.add(edit self, drive: Str, title: Str, places: [Text]) {
  wishes = @latest(drive, title).map(wish => Set.of(wish.places))
  is_known = not @latest(drive, "known {title}").is_empty()
  allowed = if is_known and @rng.below(2) == 0 { wishes[0].keys() } else { copy places }
  allowed_here = allowed + [place_of(drive)]
  teller = if @has_limits { @pick(tellers) } else { "Aana" }
  owners = if is_known { @tellers_of(drive, title) } else { [teller] }
  journal = untorn_journal(drive)
  outcome = run_command(adding(drive, title, allowed_here.join(" "), teller))
  if owners.any(owner => @is_outside(drive, drive, owner)) {
    expect outcome.exit_code == 1 and outcome.stderr.contains("limit")
    expect untorn_journal(drive) == journal
  } else if not owners.has(teller) {
    expect outcome.exit_code == 1 and owners.any(owner => outcome.stderr.contains(owner))
    expect untorn_journal(drive) == journal
  } else if wishes.any(wish => wish != Set.of(allowed_here)) {
    expect outcome.stderr.contains("has other wishes")
  } else if outcome.exit_code == 0 {
    expect is_whole(drive, title)
    if wishes.is_empty() {
      @say(drive, Saying { subject: title, places: allowed_here, line: last_line(drive, "wish") })
    }

    if not is_known {
      @say(drive, Saying { subject: "known {title}", teller, line: last_line(drive, "recording") })
    }

    // To have heard a title is to have heard of the `add` that gave it.
    line = last_line(drive, if is_known { "holding" } else { "recording" })
    @say(drive, Saying { subject: "add {title}", line })
    @compare_notes([drive], title)
  } else {
    expect outcome.stderr.contains("has no room")
  }
}

fn World.set_limit(edit self, drive: Str) {
  teller = @pick(tellers)
  is_lift = @rng.below(4) == 0
  places = if is_lift { copy drives[..3] } else { @some_of(drives[..3], 60) }
  reach = if is_lift {
    "--lift"
  } else if places.is_empty() {
    "--nowhere"
  } else {
    places.join(" ")
  }

  outcome = run_command("limit {drive} {teller} {reach}")
  is_known = titles.any(title => @tellers_of(drive, title).has(teller))
  expect outcome.exit_code == if is_known { 0 } else { 1 }
  if is_known {
    line = last_line(drive, "limit")
    @say(drive, Saying { subject: "limit {teller}", places, is_lift, line })
  }
}

fn World.mark_lost(edit self, drive: Str, gone: Str) {
  _ = stories("lost {drive} {gone}")
  line = last_line(drive, "whereabouts")
  @say(drive, Saying { subject: "lost {gone}", is_lost: true, line })
}

// To retire a drive changes no file, and nothing in the report but its own row.
fn World.retire(edit self, drive: Str) {
  gone = @pick(drives.filter(other => other != drive))
  if @rng.below(2) == 0 { @mark_lost(drive, gone) }

  (files, before) = (files_on(drives), stories("status {drive}"))
  is_lost = is_shown_lost(before, gone) or not with_rows(before).has(gone)
  if @is_sure { expect is_lost == @is_lost(drive, gone) }
  expect run_command("retire {drive} {gone}").exit_code == if is_lost { 0 } else { 1 }
  if not is_lost { return }

  line = last_line(drive, "retirement")
  @say(drive, Saying { subject: "retired {gone}", is_retired: true, line })
  after = stories("status {drive}")
  expect with_rows(after) == with_rows(before).filter(other => other != gone)
  expect after.split_text("\n\n").list()[2..] == before.split_text("\n\n").list()[2..]
  expect files_on(drives) == files
}

fn World.set_copies(edit self, drive: Str) {
  copies = 1 + @rng.below(3)
  _ = stories("copies {drive} {copies}")
  @say(drive, Saying { subject: "copies", copies, line: last_line(drive, "copies") })
}

fn World.set_space(edit self, drive: Str, space: Int) {
  _ = stories("space {drive} {space}")
  @space[drive] = space
}

fn World.any_space(edit self) -> Int { [0, 30, 100, 130, 170, 200, 270, 300][@rng.below(8)] }

fn World.harm(edit self, drive: Str, title: Str) {
  match @rng.below(3) {
    0 => write_file(file_of(drive, title), "Noise".pad_end(sound(title).size, '.'))
    1 => write_file(file_of(drive, title), title)
    else => remove_file(file_of(drive, title))
  }

  @harmed.add(title)
}

fn World.step(edit self) {
  drive = @pick(drives)
  if @has_limits and @rng.below(7) == 0 { return @set_limit(drive) }
  if @has_retirements and @rng.below(7) == 0 { return @retire(drive) }

  title = @pick(titles)
  places = @some_of(drives[..3], 75)
  is_known = not @latest(drive, "known {title}").is_empty()
  match @rng.below(22) {
    0..=3 => {
      // Most recordings are only added once, or nearly all their wishes would be in dispute.
      is_first = not @sayings.any(saying => saying.subject == title)
      if is_first or @rng.below(3) == 0 { @add(drive, title, places) }
    }
    4..=6 => if is_known and not places.is_empty() {
      _ = stories("allow {drive} {title} {places.join(" ")}")
      @say(drive, Saying { subject: title, places, line: last_line(drive, "wish") })
    }
    7 => if is_known {
      _ = stories("withdraw {drive} {title}")
      @say(drive, Saying { subject: title, line: last_line(drive, "wish") })
    }
    8 => @set_copies(drive)
    9 | 10 => @set_space(drive, @any_space())
    11 => if is_on(drive, title) { @harm(drive, title) }
    12 | 13 => @mark_lost(drive, @pick(drives.filter(other => other != drive)))
    else => {
      var present = @some_of(drives, 45)
      present.push_unique(drive)
      if @rng.below(100) < @percent_interrupted { @interrupt(present) } else { @meet(present) }
    }
  }
}

fn World.has_heard_every(self, drive: Str, subject: Str) -> Bool {
  every index, saying in @sayings { saying.subject != subject or @heard[drive].has(index) }
}

// Whether it's from some places or from all, a withdrawal waits for just the known holders that
// haven't confirmed it. One that heard of it while it was forbidden, and has since been allowed the
// recording again, may or may not have said so.
fn World.check_wait(self, asker: Text, drive: Text, title: Text, report: Str) {
  seen = @sighting(asker, drive, title)
  withdrawals = @withdrawals(asker, title)
  is_allowed = @allows(asker, drive, title)
  is_named =
    rows(report, "Unfinished withdrawals").any(row => row.contains(title) and row.contains(drive))
  if seen.is_held and not (is_allowed and seen.heard.has_all(withdrawals)) { expect is_named }
  if not @is_sure { return }

  if is_named {
    expect seen.is_held and not (is_allowed and seen.confirmed.has_all(withdrawals))
  }

  // A holder that may keep the recording is sent for, if it hasn't heard.
  is_away = drive != asker and not @is_lost(asker, drive)
  if is_named
      and is_away
      and not @forbids(asker, drive, title)
      and not seen.heard.has_all(withdrawals) {
    errand = rows(report, "Fetch next").first_where(row => row.starts_with(drive)) else ""
    expect errand.contains("withdrawal")
  }
}

// A limit waits for just the drives that haven't heard it, or have a recording of hers outside it.
fn World.check_limit(self, asker: Text, teller: Text, report: Str) {
  subject = "limit {teller}"
  standing = @latest(asker, subject)
  row = rows(report, "Storytellers' limits").first_where(each => each.starts_with(teller))
  expect (row is none) == standing.all(limit => limit.is_lift)
  line = row else return

  known = @heard[asker].filter(index => @sayings[index].subject == subject)
  for drive in drives {
    is_named = (line.cut_text("waiting for").1 else "").contains(drive)
    is_outside = @is_outside(asker, drive, teller)
    if not is_named { expect @heard[drive].has_all(known) }

    // Judged from the files: a drive that's let off has nothing that it knows to be hers, wherever
    // that was added, unless it has heard a newer limit or the same bytes were added twice.
    if not is_named and is_outside and @latest(drive, subject).all(limit => standing.has(limit)) {
      expect not titles.any(title => {
        is_on(drive, title)
          and @sayings.filter(each => each.subject == "known {title}").map(each => each.teller)
            == [teller]
      })
    }

    if not @is_sure { continue }

    has_heard = @met[(asker, drive)].has_all(known)
    holds_one = titles.any(title => {
      @tellers_of(asker, title).has(teller) and @sighting(asker, drive, title).is_held
    })

    expect is_named == (not has_heard or (is_outside and holds_one))
    if not has_heard and drive != asker and not @is_lost(asker, drive) {
      expect to_confirm(report).has(drive)
    }
  }
}

fn World.check(self, drive: Text) {
  report = stories("status {drive}")
  listed = rows(report, "Unfinished withdrawals")
  for title in titles {
    wishes = @sayings.filter(saying => saying.subject == title)

    // Once a withdrawal is shown as finished, no drive that has the recording is still to hear of
    // it, and a full one has left no copy anywhere. That's unless someone has brought in the
    // original again where this drive can't know of it.
    if @has_heard_every(drive, "add {title}") and not listed.any(row => row.contains(title)) {
      holders = drives.filter(other => is_on(other, title))
      expect holders.all(other => @heard[other].has_all(@withdrawals(drive, title)))
      expect holders.is_empty() or not @is_withdrawn(drive, title)
    }

    for other in drives { @check_wait(drive, other, title, report) }

    // Only a withdrawal or damage can put an end to a recording.
    limits = @sayings.filter(saying => @sayings.any(told => {
      told.subject == "known {title}" and saying.subject == "limit {told.teller}"
    }))

    is_wanted = not wishes.is_empty() and (wishes + limits).all(wish => not wish.places.is_empty())
    if is_wanted and not @harmed.has(title) { expect drives.any(other => is_whole(other, title)) }
  }

  for teller in tellers { @check_limit(drive, teller, report) }

  for other in drives {
    has_row = with_rows(report).has(other)
    is_taken_for_lost = is_shown_lost(report, other) or not has_row
    if @is_sure {
      expect is_taken_for_lost == @is_lost(drive, other) and has_row != @is_retired(drive, other)
    }

    if not has_row {
      expect not stories("list {drive}").contains("{other} (lost)")
    }

    if is_taken_for_lost {
      expect not rows(report, "Fetch next").any(row => row.starts_with(other))
    }
  }
}

// The rules would all hold of a program that did nothing, so this checks that the work gets done.
fn World.check_ending(edit self) {
  @meet(drives, "--verify")
  expect to_fetch("school").is_empty()

  // The list has a drive on it just if bringing them all together would then change some file.
  @set_space("school", @any_space())
  @set_copies("school")
  @meet(["school"])
  errands = to_fetch("school")
  before = files_on(drives)
  @meet(drives)
  expect errands.is_empty() == (files_on(drives) == before)

  for drive in drives { @set_space(drive, all_sizes) }
  @meet(drives)
  for title in titles {
    if not drives.any(drive => is_whole(drive, title)) { continue }

    allowed = drives.filter(drive => @allows(drive, drive, title))
    expect allowed.count(drive => is_whole(drive, title)) >= min(@wanted("school"), allowed.size)
    if not allowed.is_empty() {
      expect not drives.any(drive => @forbids(drive, drive, title) and is_on(drive, title))
    }
  }
}

fn play(take start: World) {
  var world = start
  on_machine(() => {
    three_drives(space: 200)
    _ = stories("join spare --from school --name spare --place hall --space 200")
    world.meet(drives)
    for _ in 0..60 {
      world.step()
      world.check(world.pick(drives))
    }

    world.check_ending()
  })
}

test "the rules hold through any history, and the work gets done" with scenarios {
  set_time_limit(300s)
  play(World { rng: random.new(u64(each(0..100))), percent_interrupted: 0 })
}

test "the rules hold however many meetings are interrupted" with scenarios {
  set_time_limit(300s)
  run_as_written()  // The test above already tries these commands on damaged input.
  play(World { rng: random.new(u64(each(100..200))), percent_interrupted: 40 })
}

test "the rules hold when two storytellers set limits, with or without interruptions"
    with scenarios {
  set_time_limit(300s)
  run_as_written()
  seed = each(200..320)
  percent_interrupted = if seed % 3 == 0 { 40 } else { 0 }
  play(World { rng: random.new(u64(seed)), percent_interrupted, has_limits: true })
}

test "the rules hold when drives are retired, and turn up again" with scenarios {
  set_time_limit(300s)
  run_as_written()
  seed = each(320..410)
  play(World {
    rng: random.new(u64(seed)),
    percent_interrupted: if seed % 3 == 0 { 40 } else { 0 },
    has_limits: seed % 2 == 0,
    has_retirements: true,
  })
}

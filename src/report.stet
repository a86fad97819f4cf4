// The words in which the program tells people how things stand.
import printf
import unicode
import ./drive_names { listed_name, shown_name }
import ./errands { Errand, Task }
import ./facts { DriveId, DriveInfo, Limit, Place, Recording, RecordingId, Teller }
import ./ledger { Ledger }
import ./limits
import ./meeting { View }
import ./plan
import ./rules
import ./substrings

pub const after_damage = """

  Nothing was copied or removed, since a wish that no other drive had heard may have been lost.
  Check `list`, record any such wish again, and then run `meet` without --accept-damage.

  """

pub fn size(bytes: Int) -> Text { printf.format_size(bytes, :decimal) }

fn short_id(recording: Recording) -> Text { Str(recording.id).first_bytes(12) }

pub fn name(recording: Recording) -> Text { "\"{recording.title}\" ({short_id(recording)})" }

fn place_list(places: [Place]) -> Text {
  if places.is_empty() { "nowhere" } else { places.map(place => Text(place)).join(", ") }
}

fn allowed_places_text(ledger: Ledger, recording: Recording) -> Text {
  ledger.allowed_places(recording.id).map(places => place_list(places)).join(" OR ")
}

fn holders_text(ledger: Ledger, recording: Recording) -> Text {
  holders = ledger.holders(recording.id).filter(drive => not ledger.is_retired(drive))
  names = holders.map(drive => {
    listed_name(ledger, drive)
      + if ledger.has_whole(drive, recording.id) { "" } else { " (not whole)" }
  })

  if names.is_empty() { "no drive" } else { names.sorted().join(", ") }
}

pub fn catalog(ledger: Ledger, only: Teller?) -> Text {
  var rows: List<List<Text>> = [["ID", "TITLE", "STORYTELLER", "SIZE", "ALLOWED AT", "KEPT ON"]]
  for recording in ledger.all_recordings() {
    if only is some(teller) and not ledger.tellers_of(recording.id).has(teller) { continue }
    rows.push([
      short_id(recording),
      recording.title,
      recording.storyteller,
      size(recording.size),
      allowed_places_text(ledger, recording),
      holders_text(ledger, recording),
    ])
  }

  unicode.format_table(rows, [])
}

fn section(title: Str, rows: [List<Text>]) -> Text {
  if rows.is_empty() { return "" }
  lines = unicode.format_table(rows, []).lines().map(line => "  {line}\n")
  "\n{title}:\n{lines.join("")}"
}

fn drive_row(view: View, drive: DriveInfo) -> List<Text> {
  [
    shown_name(view.ledger, drive),
    "at {drive.place}",
    "{size(view.ledger.bytes_used(drive.id))} of {size(drive.space)}",
    if view.is_present(drive.id) {
      "here"
    } else if view.ledger.is_lost(drive.id) {
      "lost"
    } else {
      "away"
    },
  ]
}

fn drive_list(ledger: Ledger, drives: [DriveId]) -> Text {
  claim every drive in drives { result.contains(listed_name(ledger, drive)) }

  names = drives.map(drive => listed_name(ledger, drive)).sorted()
  prove every each in names { names.join(", ").contains(each) } by {
    substrings.within_join(names, ", ", each)
  }

  names.join(", ")
}

fn wait_line(ledger: Ledger, drives: [DriveId]) -> Text {
  "The withdrawal waits for a `meet` with {drive_list(ledger, drives)}.\n"
}

pub fn new_wish(ledger: Ledger, recording: Recording) -> Text {
  var text = if ledger.is_withdrawn(recording.id) {
    "{name(recording)} is withdrawn.\n"
  } else {
    "{name(recording)} may be kept at {allowed_places_text(ledger, recording)}.\n"
  }

  misplaced = rules.misplaced(ledger, recording.id)
  if not misplaced.is_empty() {
    text.add("It stays on {drive_list(ledger, misplaced)} until `meet` removes it there.\n")
  }

  yet_to_hear = rules.awaited(ledger, recording.id).filter(drive => not misplaced.has(drive))
  if not yet_to_hear.is_empty() { text.add(wait_line(ledger, yet_to_hear)) }

  text
}

pub fn limit_name(ledger: Ledger, teller: Teller) -> Text {
  "{limits.name(ledger.limits[teller])}'s limit"
}

// A line for each of the recording's storytellers whose limits leave out some of these places.
pub fn left_out(ledger: Ledger, recording: RecordingId, places: [Place]) -> Text {
  var text = ""
  for teller in ledger.tellers_of(recording).sorted() {
    outside = places.filter(place => ledger.limit_verdict(teller, place) is not :permitted)
    if not outside.is_empty() {
      text.add("{limit_name(ledger, teller)} leaves out {place_list(outside)}.\n")
    }
  }

  text
}

pub fn new_limit(ledger: Ledger, limit: Limit) -> Text {
  teller = facts.teller_named(limit.storyteller)
  subject =
    "{limit.storyteller}'s recordings ({ledger.recordings_of(teller).size.with_commas()} known)"
  places = limit.places else return "{subject} have no limit.\n"
  reach = if places.is_empty() {
    "are withdrawn"
  } else {
    "may be kept only at {place_list(places)}"
  }

  "{subject} {reach}.\n" + wait_line(ledger, rules.awaited_by_limit(ledger, teller))
}

// What to tell someone who has just been given a file of the recording.
pub fn outside_copy(ledger: Ledger, recording: Recording) -> Text {
  named = Set.of(ledger.wished_places(recording.id).flat_map(places => places)).keys()
  allowed = named.filter(place => ledger.verdict(recording.id, place) is :permitted).sorted()
  "No withdrawal reaches that file. Keep it only at {place_list(allowed)}.\n"
}

// What has to happen before the misplaced copies can go, if anything.
fn holdup(ledger: Ledger, recording: Recording) -> Str {
  allowed = ledger.allowed_places(recording.id)
  if rules.misplaced(ledger, recording.id)
      .all(drive => rules.may_remove(ledger, drive, recording.id)) {
    ""
  } else if allowed.is_empty() {
    ", unless its wishes are recorded again"
  } else if allowed.size > 1 {
    ", once the wishes agree"
  } else if allowed[0].is_empty() {
    ", once a place is allowed"
  } else {
    ", once an allowed drive has verified a copy"
  }
}

fn withdrawal_line(ledger: Ledger, recording: Recording, name_width: Int) -> Text {
  // It names the recording, and each drive that has yet to confirm.
  claim result.contains(name(recording))
  claim every drive in rules.awaited(ledger, recording.id) {
    result.contains(listed_name(ledger, drive))
  }

  padding = " ".repeat(max(name_width - unicode.display_width(name(recording)), 0))
  awaited = drive_list(ledger, rules.awaited(ledger, recording.id))
  "  {name(recording)}{padding}  waiting for {awaited}{holdup(ledger, recording)}\n"
}

fn widest_name(recordings: [Recording]) -> Int {
  recordings.map(recording => unicode.display_width(name(recording))).max() else 0
}

// This doesn't use `section`, since a proof can't see what `format_table` keeps.
fn withdrawal_section(ledger: Ledger) -> Text {
  claim every recording in rules.unfinished_withdrawals(ledger) {
    result.contains(
      withdrawal_line(ledger, recording, widest_name(rules.unfinished_withdrawals(ledger)))
    )
  }

  unfinished = rules.unfinished_withdrawals(ledger)
  if unfinished.is_empty() { return "" }

  width = widest_name(unfinished)
  lines = unfinished.map(recording => withdrawal_line(ledger, recording, width))
  "\nUnfinished withdrawals:\n" + lines.join("")
}

fn limit_progress(ledger: Ledger, teller: Teller) -> Text {
  claim (result == "finished") == rules.awaited_by_limit(ledger, teller).is_empty()
  claim every drive in rules.awaited_by_limit(ledger, teller) {
    result.contains(listed_name(ledger, drive))
  }

  awaited = rules.awaited_by_limit(ledger, teller)
  if awaited.is_empty() { "finished" } else { "waiting for {drive_list(ledger, awaited)}" }
}

fn limit_row(ledger: Ledger, teller: Teller) -> List<Text> {
  versions = limits.versions(ledger.limits[teller]).map(version => {
    if version is some(places) { place_list(places) } else { "anywhere" }
  })

  [limits.name(ledger.limits[teller]), versions.join(" OR "), limit_progress(ledger, teller)]
}

fn dispute_rows(ledger: Ledger) -> List<List<Text>> {
  disputed =
    ledger.all_recordings().filter(recording => ledger.wished_places(recording.id).size > 1)
  disputed.map(recording => [
    name(recording),
    "ask {recording.storyteller}: {allowed_places_text(ledger, recording)}",
  ])
}

fn shortage_rows(ledger: Ledger) -> List<List<Text>> {
  short = plan.by_urgency(ledger).filter(recording => plan.is_short(ledger, recording.id))
  short.map(recording => {
    copies = plan.counted_holders(ledger, recording.id).size
    [
      name(recording),
      "{copies} of {ledger.copies_wanted()}",
      "allowed at {allowed_places_text(ledger, recording)}",
    ]
  })
}

fn errand_row(ledger: Ledger, errand: Errand) -> List<Text> {
  tasks = Task.all.filter(task => errand.count(task) > 0).map(task => {
    "{task.verb} {errand.count(task).with_noun(task.one, task.many)}"
  })

  [shown_name(ledger, errand.drive), "from {errand.drive.place}", "to {tasks.join(", ")}"]
}

fn fetch_list(view: View) -> Text {
  rows = errands.ranked(view).map(errand => errand_row(view.ledger, errand))
  if rows.is_empty() { "\nNo drive needs fetching.\n" } else { section("Fetch next", rows) }
}

pub fn status(view: View) -> Text {
  // A recording has its line for as long as a drive may hold it where it isn't allowed, or may
  // hold it anywhere without having heard of a withdrawal.
  claim every id: RecordingId {
    every drive: DriveId {
      if view.ledger.may_hold(drive, id)
          and not (rules.is_allowed_on(view.ledger, drive, id)
            and view.ledger.has_heard_withdrawals(drive, id)) {
        width = widest_name(rules.unfinished_withdrawals(view.ledger))
        result.contains(withdrawal_line(view.ledger, view.ledger.recording(id), width))
      }
    }
  }

  recordings = view.ledger.all_recordings().size.with_noun("recording", "recordings")
  copies = view.ledger.copies_wanted().with_noun("copy", "copies")
  above = "{recordings}. The project wants {copies} of each.\n"
    + section("Drives", view.ledger.unretired_drives().map(drive => drive_row(view, drive)))
    + section(
      "Storytellers' limits",
      view.ledger.limited().map(teller => limit_row(view.ledger, teller)),
    )
  withdrawals = withdrawal_section(view.ledger)
  below = section("Wishes that disagree", dispute_rows(view.ledger))
    + section("Short of copies", shortage_rows(view.ledger))
    + fetch_list(view)

  spec unfinished = rules.unfinished_withdrawals(view.ledger)
  prove every recording in unfinished {
    (above + withdrawals + below).contains(
      withdrawal_line(view.ledger, recording, widest_name(unfinished))
    )
  } by {
    substrings.still_within(
      above,
      withdrawals,
      below,
      withdrawal_line(view.ledger, recording, widest_name(unfinished)),
    )
  }

  above + withdrawals + below
}

// Helpers for the tests that run the whole program on a simulated machine.
import codec
import sha256
import server/scenarios { CommandResult, read_file, read_file_bytes, run_command, write_file }
import ./main

pub fn on_machine(scene: fn()) { scenarios.run(main.main, autostart: false, scene) }

// Runs a command that has to run to its end, and returns what it printed.
pub fn stories(arguments: Str, exit_code: Int = 0) -> Text {
  outcome = run_command(arguments)
  expect outcome == CommandResult { exit_code, stdout: outcome.stdout }
  outcome.stdout
}

// Runs a command that has to be refused, and returns the reason.
pub fn refusal_of(arguments: Str) -> Text {
  outcome = run_command(arguments)
  expect outcome.exit_code == 1 and outcome.stdout == ""
  outcome.stderr.trim_prefix("stories: ").trim()
}

// Makes the drives school, hall and archive, each in a folder and at a place of that name.
pub fn three_drives(copies: Int = 2, space: Int = 1000) {
  _ = stories("init school --place school --space {space} --copies {copies}")
  _ = stories("join hall --from school --place hall --space {space}")
  _ = stories("join archive --from school --place archive --space {space}")
}

pub fn journal_bytes(drive: Str) -> List<u8> {
  read_file_bytes("{drive}/journal") else panic("it has a journal")
}

pub fn journal_text(drive: Str) -> Text { journal_bytes(drive).into_text() else panic("it's text") }

// Each line keeps its newline.
pub fn journal_lines(drive: Str) -> List<Text> {
  journal_text(drive).lines().map(line => "{line}\n")
}

// From the label on the journal's first line.
pub fn id_of(drive: Str) -> Text {
  journal = journal_text(drive)
  (journal.cut_text(`"drive":{"id":"`).1 else panic("it has a label")).first_bytes(16)
}

// Unless a test gives its own, a recording's bytes are its title, padded with dots, usually to 100.
pub fn sound(title: Str) -> Text {
  size = match title {
    "Loon" => 30
    "Caribou" => 170
    else => 100
  }

  title.pad_end(size, '.')
}

pub fn file_of(drive: Str, title: Str) -> Text {
  "{drive}/recordings/{codec.hex(sha256.sha256(sound(title)))}"
}

// Writes the recording to a file, and returns the arguments that add it.
pub fn adding(
  drive: Str,
  title: Str,
  places: Str = "school hall archive",
  teller: Str = "Aana",
  bytes: Text? = none,
) -> Text {
  write_file("{title}.wav", bytes else sound(title))
  allowed = places.words().map(place => "--allow {place}").join(" ")
  "add {drive} {title}.wav --title {title} --storyteller {teller} {allowed}"
}

pub fn tell(
  drive: Str,
  title: Str,
  places: Str = "school hall archive",
  teller: Str = "Aana",
  bytes: Text? = none,
) {
  _ = stories(adding(drive, title, places, teller, bytes))
}

// Raven is Aana's. It's allowed everywhere, and is kept at the school and on this one of the other
// two drives. All three know that.
pub fn with_raven_copied_to(drive: Str) {
  three_drives()
  tell("school", "Raven")
  _ = meet("school {drive}")
  _ = meet(if drive == "hall" { "school archive" } else { "school hall" })
}

// The drives whose files have the whole recording, whatever their journals say.
pub fn kept_on(title: Str) -> Text {
  drives: List<Text> = ["school", "hall", "archive", "spare"]
  drives.filter(drive => read_file(file_of(drive, title)) == sound(title)).join(" ")
}

// The rows under one heading of a report, with single spaces and without the recordings' ids.
pub fn rows(report: Str, heading: Str) -> List<Text> {
  (_, some(rest)) = report.cut_text("\n{heading}:\n") else return []
  rest.cut_text("\n\n").0.lines().map(line => without_ids(line))
}

fn without_ids(line: Str) -> Text {
  line.words().filter(word => not (word.size == 14 and word.starts_with("("))).join(" ")
}

pub fn unfinished(drives: Str) -> List<Text> {
  rows(stories("status {drives}"), "Unfinished withdrawals")
}

pub fn limit_rows(drives: Str) -> List<Text> {
  rows(stories("status {drives}"), "Storytellers' limits")
}

pub fn to_fetch(drives: Str) -> List<Text> { rows(stories("status {drives}"), "Fetch next") }

// Holds a meeting, and returns the lines that say what it did.
pub fn meet(arguments: Str, exit_code: Int = 0) -> List<Text> {
  printed = stories("meet {arguments}", exit_code)
  lines = printed.lines()
  summary = lines.find_where(line => line.contains("The project wants")) else panic("no summary")
  lines[..summary].map(line => without_ids(line))
}

pub fn retire(drive: Str, name: Str) {
  _ = stories("lost {drive} {name}")
  expect stories("retire {drive} {name}") == "{name} is retired.\n"
}

// The name and the last word of each row under "Drives".
pub fn roll_call(drives: Str) -> Text {
  listed = rows(stories("status {drives}"), "Drives")
  listed.map(row => "{row.cut(' ').0} {row.cut_last(' ').1 else ""}").join(", ")
}

// The words in which the program tells people how things stand.
import printf
import unicode
import ./facts { DriveInfo }
import ./meeting { View }

pub fn size(bytes: Int) -> Text { printf.format_size(bytes, :decimal) }

fn section(title: Str, rows: [List<Text>]) -> Text {
  if rows.is_empty() { return "" }
  lines = unicode.format_table(rows, []).lines().map(line => "  {line}\n")
  "\n{title}:\n{lines.join("")}"
}

fn drive_row(view: View, drive: DriveInfo) -> List<Text> {
  [
    drive.name,
    "at {drive.place}",
    "{size(view.ledger.bytes_used(drive.id))} of {size(drive.space)}",
    if view.is_present(drive.id) { "here" } else { "away" },
  ]
}

pub fn status(view: View) -> Text {
  recordings = view.ledger.recordings.size.with_noun("recording", "recordings")
  copies = view.ledger.copies_wanted().with_noun("copy", "copies")
  "{recordings}. The project wants {copies} of each.\n"
    + section("Drives", view.ledger.all_drives().map(drive => drive_row(view, drive)))
}

// What to call a drive in what's printed. Use `shown_name`, except in these cases:
// - In a list of holders or of drives that are waited for, use `listed_name`.
// - In a refusal to merge journals, when there's no ledger yet, use `unmerged_name`.
// - Commands that only echo the one drive that was typed use its plain `name`. Those are `init`,
//   `join`, `add`, `get`, `space`, `lost` and `retire`. So does the advice to run `join` again.
import unicode
import ./facts { DriveId, DriveInfo, Label }
import ./journal { Contents }
import ./ledger { Ledger }

// The drive's name, with its id for as long as it shares that name with another of the project's.
pub fn shown_name(ledger: Ledger, drive: DriveInfo) -> Text {
  key = unicode.name_key(drive.name)
  is_shared = not ledger.is_retired(drive.id) and ledger.drives.any((other, known) => {
    other != drive.id
      and known.standing.any((_, info) => unicode.name_key(info.name) == key)
      and not ledger.is_retired(other)
  })

  if is_shared { "{drive.name} ({drive.id})" } else { drive.name }
}

// Adds "(lost)" if it's lost. A drive whose entry a damaged journal has lost goes by its id.
pub fn listed_name(ledger: Ledger, drive: DriveId) -> Text {
  known_as = ledger.drive(drive).map(info => shown_name(ledger, info)) else Text(drive)
  if ledger.is_lost(drive) { "{known_as} (lost)" } else { known_as }
}

// The name that would be shown if the journals of the drive's own project were merged.
pub fn unmerged_name(journals: [Contents], label: Label) -> Text {
  var ledger = Ledger(label.project)
  for contents in journals {
    if contents.label.project.id != label.project.id { continue }
    for line in contents.lines { ledger.hear(line.id, line.entry) }
  }

  shown_name(ledger, label.drive)
}

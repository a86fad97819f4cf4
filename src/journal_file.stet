// The journal on a drive. Its file is also the drive's lock.
import io
import ./facts { Label }
import ./journal { Contents, Line }
import ./refusal { because }

const file_name = "journal"

// A journal that's open for adding, and closed to other runs until it's dropped.
pub unique type JournalFile {
  appender: io.Appender,
  unsaved: List<u8> = [],
  is_sealed: Bool,
  needs_pardon: Bool,
}

pub fn create(path: Path, label: Label) {
  folder = io.Folder.open_or_create(path)
  folder.save_new(file_name, journal.start(label)) catch io.Error { reason: :exists, .. } {
    fail because("{folder.name} already has a journal")
  }
}

pub fn read(folder: io.Folder) -> Contents {
  require_journal(folder)
  file = folder.open(file_name)
  file.lock(wait: 0s, shared: true) catch io.Error { reason: :busy, .. } { fail in_use(folder) }
  parse(folder, file, accepts_damage: false)
}

pub fn open(folder: io.Folder, accepts_damage: Bool) -> (JournalFile, Contents) {
  require_journal(folder)
  var appender = folder.open_appender(file_name, wait: 0s) catch io.Error { reason: :busy, .. } {
    fail in_use(folder)
  }

  contents = parse(folder, appender.file, accepts_damage)
  appender.cut_to(contents.size)
  needs_pardon = contents.damaged_line is not none
  (JournalFile { appender, is_sealed: contents.is_sealed, needs_pardon }, contents)
}

// An empty folder is most likely where a drive would be mounted, so it mustn't get a journal.
fn require_journal(folder: io.Folder) {
  if not folder.exists(file_name) {
    fail because("{folder.name} has no journal. Is the drive connected?")
  }
}

fn in_use(folder: io.Folder) -> refusal.Refusal {
  because("{folder.name} is busy with another command")
}

// A damaged line may have been a withdrawal, so it's never skipped unless a person says so.
fn parse(folder: io.Folder, file: io.File, accepts_damage: Bool) -> Contents {
  name = folder.name_of(file_name)
  bytes = file.read_all()
  contents = journal.parse(bytes) catch problem {
    fail because(match problem {
      :no_label => "{name} doesn't begin with a drive's label"
      :too_new(line) => "{name} needs a newer version of this program, for line {line}"
    })
  }

  if contents.damaged_line is some(line) and not accepts_damage {
    advice = "Connect the drives that it last met, and run `meet --accept-damage` on them all"
    fail because("{name} is damaged at line {line}. {advice}")
  }

  contents
}

pub fn JournalFile.add(edit self, line: Line) { @unsaved.extend(line.text) }

// Makes every line durable, including any that an interrupted run left unsealed. Its failure isn't
// an io.Error, because a meeting carries on after those, and mustn't without its journals.
pub fn JournalFile.save(edit self) {
  if @unsaved.is_empty() and @is_sealed { return }

  {
    if @needs_pardon { @appender.add("\n") }  // A damaged journal may end in the middle of a line.
    @appender.add(@unsaved)
    @appender.sync()

    // The seal needs a write of its own, since it says that all before it had reached the disk.
    if @needs_pardon { @appender.add(journal.pardon) }
    @appender.add(journal.seal)
    @appender.sync()
  } catch error {
    fail because(error.unquoted())
  }

  @unsaved.clear()
  @is_sealed = true
  @needs_pardon = false
}

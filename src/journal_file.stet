// The journal on a drive, and its tally. The journal's file is also the drive's lock.
import io
import ./facts { DriveId, EntryId, Label }
import ./journal { Contents, FolderTally, Line, Tally }
import ./refusal { because }

const file_name = "journal"
const tally_name = "tally"

pub const damage_advice =
  "Connect the drives that it last met, and run `meet --accept-damage` on them all"

// A journal that's open for adding, and closed to other runs until it's dropped.
pub unique type JournalFile {
  drive: DriveId,
  appender: io.Appender,
  unsaved: List<u8> = [],
  folder: io.Folder,
  tally: Tally,          // of all the entries, including the unsaved ones
  on_disk: FolderTally,  // what the tally's file says
  is_sealed: Bool,
  needs_pardon: Bool,
  pub readonly ids: ProofOnly<List<EntryId>>,  // the entries that were read, and those added since
}

pub spec fn JournalFile.is_written(self) -> Bool { @unsaved.is_empty() }

// Every entry has been written, and the tally's file counts them all.
pub spec fn JournalFile.is_saved(self) -> Bool { @is_written() and @on_disk == :own(@tally) }

pub spec fn JournalFile.has_earlier_tally(self) -> Bool { @on_disk is :earlier(_) }

// The journal appears with all these lines, or not at all.
pub fn create(path: Path, label: Label, lines: [Line]) {
  var bytes = journal.start(label)
  for line in lines { bytes.extend(line.text) }

  folder = io.Folder.open_or_create(path)
  folder.save_new(file_name, bytes) catch io.Error { reason: :exists, .. } {
    fail because("{folder.name} already has a journal")
  }
}

// Reads the journal that's in the way of a new one, if there is one.
pub fn existing(path: Path) -> Contents? {
  folder = io.Folder.open_to_read(path) catch io.Error { reason: :missing, .. } { return none }
  if not folder.exists(file_name) { return none }

  read(folder) catch refusal.Refusal(reason) {
    fail because("{folder.name} already has a journal, and {reason.message}")
  }
}

pub fn read(folder: io.Folder) -> Contents {
  claim if succeeds { result.damaged_line is none }

  require_journal(folder)
  file = folder.open(file_name)
  file.lock(wait: 0s, shared: true) catch io.Error { reason: :busy, .. } { fail in_use(folder) }
  parse(folder, file, accepts_damage: false)
}

pub fn open(
  take folder: io.Folder,
  accepts_damage: Bool,
  wait: Duration = 0s,
) -> (JournalFile, Contents) {
  claim before io.Appender.cut_to(_, size) {
    last journal.parse returned found and size == found.size
  }

  claim if succeeds { accepts_damage or result.1.damaged_line is none }
  claim if succeeds { result.0.ids == result.1.lines.map(line => line.id) }
  claim if succeeds {
    result.0.has_earlier_tally() == (result.1.tally is :earlier(_))
  }

  // What it has found is durable before a tally or a seal can say so.
  claim before JournalFile.save_tally(_) { io.Appender.sync returned _ }
  claim if succeeds {
    result.0.on_disk == :own(result.0.tally) or io.Appender.sync returned _
  }

  require_journal(folder)
  var appender = folder.open_appender(file_name, wait: wait) catch io.Error { reason: :busy, .. } {
    fail in_use(folder)
  }

  contents = parse(folder, appender.file, accepts_damage)
  appender.cut_to(contents.size)
  var file = JournalFile {
    drive: contents.label.drive.id,
    appender,
    folder,
    tally: journal.tally_of(contents.lines),
    on_disk: contents.tally,
    is_sealed: contents.is_sealed,
    needs_pardon: contents.damaged_line is not none,
    ids: proof_only(contents.lines.map(line => line.id)),
  }

  // An interrupted run may have left lines that aren't durable, and a seal would say that they are.
  if file.on_disk != :own(file.tally) { file.appender.sync() }

  // Without a tally, a write that never finished would be taken for damage. But an earlier
  // journal's tally stays until its entries are accounted for.
  if file.on_disk is :absent and not file.needs_pardon { file.save_tally() }
  (file, contents)
}

// An empty folder is most likely where a drive would be mounted, so it mustn't get a journal.
fn require_journal(folder: io.Folder) {
  if not folder.exists(file_name) {
    fail because("{folder.name} has no journal. Is the drive connected?")
  }
}

fn in_use(folder: io.Folder) -> refusal.Refusal {
  because("{folder.name} is busy with another command")
}

// A damaged line may have been a withdrawal, so it's never skipped unless a person says so.
fn parse(folder: io.Folder, file: io.File, accepts_damage: Bool) -> Contents {
  claim if succeeds { accepts_damage or result.damaged_line is none }

  name = folder.name_of(file_name)
  bytes = file.read_all()
  tally_bytes = folder.read(tally_name) catch io.Error { reason: :missing, .. } { List<u8>() }
  contents = journal.parse(bytes, tally_bytes) catch problem {
    fail because(match problem {
      :no_label => "{name} doesn't begin with a drive's label"
      :too_new(line) => "{name} needs a newer version of this program, for line {line}"
    })
  }

  if contents.damaged_line is some(line) and not accepts_damage {
    fail because("{name} is damaged at line {line}. {damage_advice}")
  }

  contents
}

// Lets `save` replace an earlier journal's tally, once its entries have been accounted for.
pub fn JournalFile.release_earlier_tally(edit self) {
  claim not @has_earlier_tally()

  if @on_disk is :earlier(_) { @on_disk = :absent }
}

pub fn JournalFile.add(edit self, line: Line) {
  claim @ids == old @ids + [line.id] and @unsaved == old @unsaved + line.text

  @ids = proof_only(@ids + [line.id])
  @unsaved.extend(line.text)
  @tally.add(line.id)
}

// Makes every line durable, and then counts it in the tally. But an earlier journal's tally is left
// for the next command to check, unless it's been released. Its failure isn't an io.Error, because
// a meeting carries on after those, and mustn't without its journals.
pub fn JournalFile.save(edit self) {
  claim @ids == old @ids and @has_earlier_tally() == (old self).has_earlier_tally()
  claim if succeeds { @is_written() }
  claim if succeeds and not @has_earlier_tally() { @is_saved() }
  claim if succeeds and not (old @unsaved).is_empty() { JournalFile.append_unsaved returned _ }
  claim before JournalFile.save_tally(_) {
    (old @unsaved).is_empty() or JournalFile.append_unsaved returned _
  }

  {
    if @needs_pardon or not @unsaved.is_empty() { @append_unsaved() }
    if @on_disk != :own(@tally) and @on_disk is not :earlier(_) { @save_tally() }
  } catch error {
    fail because(error.unquoted())
  }
}

fn JournalFile.append_unsaved(edit self) {
  claim if succeeds {
    (any io.Appender.add(_, bytes) returned _ { bytes.ends_with(old @unsaved) })
      and @appender.synced_size == @appender.size
  }

  // A damaged journal may end in the middle of a line. Each batch seals the one before it, which
  // saves a sync.
  lead = if @needs_pardon { "\n" } else if @is_sealed { "" } else { journal.seal }
  @appender.add(concat([lead, @unsaved]))
  @appender.sync()

  // The pardon needs a write of its own, since it's only due once the journal has been filled in.
  if @needs_pardon {
    @appender.add(journal.pardon)
    @appender.sync()
  }

  @unsaved.clear()
  @is_sealed = false
  @needs_pardon = false
}

// Writing in place takes just one sync. A new file isn't written that way, since if its first sync
// failed, no later one would save it.
fn JournalFile.save_tally(edit self) {
  claim if succeeds {
    io.Folder.save returned _
      or (io.File.write_at returned _
        and after io.File.write_at returned _ { io.File.sync returned _ })
  }

  line = journal.tally_line(@drive, @tally)
  if @on_disk is :absent {
    @folder.save(tally_name, line)
  } else {
    file = @folder.open_to_write(tally_name, create: false)
    file.write_at(0, line)
    file.sync()
  }

  @on_disk = :own(@tally)
}

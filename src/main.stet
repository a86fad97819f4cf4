// The command line of `stories`.
import cli
import io
import settings
import system
import ./commands
import ./custody
import ./exchange
import ./facts { CopyCount, DriveInfo, Name }
import ./journal_file
import ./meeting
import ./refusal { Refusal }
import ./report
import ./shelf

// No command gets around the rules that custody keeps.
claim never uses shelf.Shelf.receive except [custody.admit]
claim never uses shelf.Shelf.remove except [custody.remove_forbidden, custody.drop_spare]

claim never uses meeting.Meeting.record_state except [
  custody.verify,
  custody.announce,
  custody.admit,
  custody.remove_forbidden,
  custody.drop_spare,
]

// A drive hears a limit only at a meeting, or by joining.
claim never uses meeting.Meeting.confirm_limits except [exchange.run, commands.join]

// An earlier journal's tally is given up only once the journals have been vetted.
claim never uses journal_file.JournalFile.release_earlier_tally except [meeting.convene]

// Nothing else shortens a journal.
claim never uses io.Appender.cut_to except [journal_file.open, io.Appender.add, io.Appender.sync]

claim never uses files except [
  files.read,
  io.Folder.open_to_edit,
  journal_file.create,
  journal_file.read,
  journal_file.open,
  journal_file.JournalFile.save,
  shelf.Shelf.settle,
  shelf.Shelf.receive,
  shelf.Shelf.remove,
  commands.save_outside,
]

// Keeps recordings on drives that seldom meet, and only where their storytellers allow.
type Command =
  | init(drive: cli.File, Init)  // start a project on its first drive
  | join(drive: cli.File, Join)  // add a drive to a project
  | add(drive: cli.File, file: cli.File, Add)  // put a new recording on a drive
  | get(drive: cli.File, recording: Name, out: cli.File)  // save a recording as an ordinary file
  | allow(drive: cli.File, recording: Name, places: Names)  // say where a recording may be kept
  | withdraw(drive: cli.File, recording: Name)  // say that it may be kept nowhere
  | limit(drive: cli.File, storyteller: Name, Reach)  // say where any of her recordings may be kept
  | copies(drive: cli.File, count: CopyCount)  // set how many copies the project wants
  | space(drive: cli.File, size: Space)  // set how much this drive may hold
  | lost(drive: cli.File, name: Name)  // say that another drive is lost or broken
  | retire(drive: cli.File, name: Name)  // say that a lost drive is gone for good
  | meet(drives: Drives, Meet)  // merge the journals, and copy and remove recordings
  | status(drives: Drives)  // say how things stand
  | list(drives: Drives, Listing)  // list the recordings

data Init {
  place: Name,            // where the drive is kept
  space: Space,           // how much it may hold, such as 500G
  name: Name?,            // what to call it, if not by its place
  copies: CopyCount = 2,  // how many copies of each recording the project wants
}

data Join {
  from: cli.File,  // a drive that's already in the project
  place: Name,     // where the new drive is kept
  space: Space,    // how much it may hold, such as 500G
  name: Name?,     // what to call it, if not by its place
}

data Add {
  title: Name,
  storyteller: Name,
  allow: Names,  // a place where it may be kept. Give one for each place
}

data Reach {
  places: List<Name>,  // the only places for her recordings
  nowhere: Bool,       // withdraw them all
  lift: Bool,          // end the limit
}
  where [not places.is_empty(), nowhere, lift].count(is_given => is_given) == 1,
    "give just one of some places, --nowhere or --lift"

data Meet {
  verify: Bool,         // read every copy on these drives, to find damage
  accept_damage: Bool,  // fill in a damaged journal from the others, and copy or remove nothing
}

data Listing {
  storyteller: Name?,  // list only this storyteller's recordings
}

type Names = List<Name> where it.size > 0
type Drives = List<cli.File> where it.size > 0
data Space { bytes: Size }

Command is cli.Cli

Init is cli.Cli {
  place as "--place PLACE", space as "--space SIZE", name as "--name NAME"
}

Join is cli.Cli {
  from as "--from DRIVE"
  place as "--place PLACE"
  space as "--space SIZE"
  name as "--name NAME"
}

Add is cli.Cli {
  title as "--title TITLE", storyteller as "--storyteller NAME", allow as "--allow PLACE"
}

Reach is cli.Cli { places as "PLACE" }
Meet is cli.Cli
Listing is cli.Cli { storyteller as "--storyteller NAME" }

Space is Shown {
  fn text(self) -> Text { "{@bytes}" }
}

Space is FromText {
  misfit = "must be a size, such as 500G"

  fn read(text: Str) -> Space? {
    Space { bytes: try Size.of(try settings.SizeBase.decimal.parse_size(text)) }
  }
}

fn paths(drives: Drives) -> List<Path> { drives.map(drive => drive.path()) }

fn print(text: Str) {
  claim if succeeds { io.printed() == text.bytes }

  io.with_stdout(add => add(text))
}

// Returns 3 if the meeting ran to its end, but with warnings.
fn meet(drives: Drives, options: Meet) -> u8 {
  claim before meeting.open(_, accepts_damage) { accepts_damage == options.accept_damage }

  // A wish may have been lost, so no copy is made or removed before someone has had a look.
  claim before shelf.Shelf.receive(_, _, _) { not options.accept_damage }
  claim before shelf.Shelf.remove(_, _) { not options.accept_damage }

  // It prints the report on how things stand when the meeting is over.
  claim before report.status(view) {
    last exchange.run returned done and identical(view, done.view)
  }

  claim if succeeds { last report.status returned text and print(text) returned _ }

  here = meeting.open(paths(drives), options.accept_damage)
  outcome = exchange.run(take here, options.verify, moves_files: not options.accept_damage)
  print(report.status(outcome.view))
  if options.accept_damage { print(report.after_damage) }
  if outcome.has_trouble { 3 } else { 0 }
}

fn run(command: Command) -> u8 {
  claim before commands.init(_, _, copies) {
    command is :init(_, options) and copies == options.copies
  }

  claim before meeting.open(_, accepts_damage) {
    not accepts_damage or (command is :meet(_, options) and options.accept_damage)
  }

  // Only `join` has a newcomer, and only `--accept-damage` excuses a loss.
  claim before meeting.convene(_, purpose) {
    match purpose {
      :ordinary => true
      :mending => command is :meet(_, options) and options.accept_damage
      :joining => command is :join(_, _)
    }
  }

  // Only `allow` and `withdraw` replace a wish.
  claim before meeting.Meeting.record(here, fact) {
    if fact is :wish(wish) and command is not :allow(_, _, _) | :withdraw(_, _) {
      here.view.ledger.wish_ids(wish.recording).is_empty()
    }
  }

  // Only `limit` replaces a limit, and it withdraws or lifts only if it's told to.
  claim before meeting.Meeting.record(_, fact) {
    if fact is :limit(limit) {
      command is :limit(_, storyteller, reach)
        and limit.storyteller == storyteller
        and (limit.places is none) == reach.lift
        and (limit.places is some(places) and places.is_empty()) == reach.nowhere
    }
  }

  // Only `retire` retires a drive.
  claim before meeting.Meeting.record(_, fact) {
    if fact is :retirement(_) { command is :retire(_, _) }
  }

  claim if succeeds and command is :retire(_, word) { commands.retire(_, word) returned _ }
  claim if succeeds and command is :limit(_, _, _) { commands.limit returned _ }

  claim if succeeds and command is :allow(_, word, places) {
    commands.wish(_, word, places) returned _
  }

  claim if succeeds and command is :withdraw(_, word) {
    any commands.wish(_, named, places) returned _ { named == word and places.is_empty() }
  }

  claim if succeeds and command is :status(_) {
    last meeting.look returned seen
      and last report.status(view) returned text
      and identical(view, seen)
      and print(text) returned _
  }

  text = match command {
    :init(drive, options) => {
      info = commands.new_drive(options.name else options.place, options.place, options.space.bytes)
      commands.init(drive.path(), info, options.copies)
    }
    :join(drive, options) => {
      info = commands.new_drive(options.name else options.place, options.place, options.space.bytes)
      commands.join(drive.path(), info, options.from.path())
    }
    :add(drive, file, options) => {
      commands.add(drive.path(), file.path(), options.title, options.storyteller, options.allow)
    }
    :get(drive, recording, out) => commands.get(drive.path(), recording, out.path())
    :allow(drive, recording, places) => commands.wish(drive.path(), recording, places)
    :withdraw(drive, recording) => commands.wish(drive.path(), recording, [])
    :limit(drive, storyteller, reach) => {
      commands.limit(drive.path(), storyteller, if reach.lift { none } else { reach.places })
    }
    :copies(drive, count) => commands.set_copies(drive.path(), count)
    :space(drive, size) => commands.set_space(drive.path(), size.bytes)
    :lost(drive, name) => commands.mark_lost(drive.path(), name)
    :retire(drive, name) => commands.retire(drive.path(), name)
    :meet(drives, options) => return meet(drives, options)
    :status(drives) => report.status(meeting.look(paths(drives)))
    :list(drives, options) => commands.list(paths(drives), options.storyteller)
  }

  print(text)
  0
}

fn main() -> u8 {
  command = cli.read<Command>("stories", reject_repeats: true) catch e { return cli.report(e) }
  run(command) catch failure {
    message = match failure {
      Refusal(refusal) => refusal.message
      io.Error(error) => error.unquoted()
    }

    io.report(1, "stories: {system.unquoted_line(message)}")
  }
}

// The format of a journal: a label, and then entries, each on a line as a checksum and some JSON.
//
// Two things tell damage from a write that never finished, on which nothing has relied. A seal is
// written only once all before it is durable, so a bad line with a seal after it is damage. Nothing
// in a file can vouch for its own end, so a tally of the saved entries is kept in another.
import codec
import json
import sha256
import ./facts { DriveId, Entry, EntryId, Label }

pub const seal = "-- saved --\n"

// Someone has chosen to carry on without the bad lines above this one. They stay where they are. It
// holds only while the tally counts every entry above it, since nothing else would show new damage.
pub const pardon = "-- damage above accepted --\n"

// `text` is the whole line, so that a merge passes it on byte for byte.
pub data Line { id: EntryId, entry: Entry, text: List<u8> }

// Stands for a set of entries. `mix` is made from their ids, and doesn't depend on their order.
pub data Tally { entries: Size = 0, mix: u64 = 0 }

// Whose tally is in a journal's folder.
pub type FolderTally =
  | absent          // there's none that can be read, or it no longer matters
  | own(Tally)      // what this journal had when it was last saved
  | earlier(Tally)  // what an earlier journal in this folder had saved, which this one lacks

pub data Contents {
  label: Label,
  lines: List<Line>,
  tally: FolderTally,
  size: Size,  // without any unfinished write at the end
  is_sealed: Bool,
  damaged_line: Int? = none,  // the first bad line with no pardon. `lines` has all the good ones
}

pub type Unreadable = no_label | too_new(line_number: Int)

fn checksum(body: [u8]) -> Text { codec.hex(sha256.sha256(body)[..16]) }

fn with_checksum(body: Str) -> List<u8> { concat([checksum(body), " ", body, "\n"]) }

// Returns a line's checksum and its JSON, or none if they don't match or the line has no end.
fn checked(text: [u8]) -> (EntryId, [u8])? {
  (sum, rest) = (try text.strip_suffix("\n")).cut(' ')
  body = try rest
  expected = checksum(body)
  if sum == expected.bytes { (EntryId(expected), body) } else { none }
}

pub fn start(label: Label) -> List<u8> { concat([with_checksum(json.encode(label)), seal]) }

pub fn line_for(take entry: Entry) -> Line {
  body = json.encode(entry)
  Line { id: EntryId(checksum(body)), entry, text: with_checksum(body) }
}

fn first_line(bytes: [u8]) -> [u8] {
  if bytes.find('\n') is some(end) { bytes[..end + 1] } else { bytes }
}

fn mix_of(id: EntryId) -> u64 {
  u64(Str(id).bytes[..15].parse_digits(16) else panic("an id is in hex"))
}

pub fn Tally.add(edit self, id: EntryId) {
  @entries += 1
  @mix ^= mix_of(id)
}

pub fn tally_of(lines: [Line]) -> Tally {
  var tally = Tally {}
  for line in lines { tally.add(line.id) }
  tally
}

// Whether these lines begin with the entries that the tally stands for.
pub fn begins_with(lines: [Line], tally: Tally) -> Bool {
  tally.entries <= lines.size and tally_of(lines[..tally.entries]) == tally
}

// Whether the entries that the tally stands for come together, anywhere in these lines.
fn has_anywhere(lines: [Line], tally: Tally) -> Bool {
  if tally.entries > lines.size { return false }

  var mix = tally_of(lines[..tally.entries]).mix
  for start, next in lines[tally.entries..] {
    if mix == tally.mix { break }
    mix ^= mix_of(lines[start].id) ^ mix_of(next.id)
  }

  mix == tally.mix
}

// It always has the same size, so that it can be written in place.
pub fn tally_line(drive: DriveId, tally: Tally) -> List<u8> {
  with_checksum("{drive} {tally.entries.zero_pad(17)} {tally.mix.hex(15)}")
}

// Returns the id of the tally's drive too.
fn read_tally(bytes: [u8]) -> ([u8], Tally)? {
  (_, body) = try checked(first_line(bytes))
  [owner, count, mix] = body.words().list() else return none
  entries = try Size.of(try count.parse_digits(10))
  (owner, Tally { entries, mix: u64(try mix.parse_digits(16)) })
}

fn whose_tally(bytes: [u8], drive: DriveId, lines: [Line]) -> FolderTally {
  (owner, tally) = read_tally(bytes) else return :absent
  if owner == Str(drive).bytes { return :own(tally) }

  // A journal with no entries starts a new project, and owes nothing to the folder's past.
  if lines.is_empty() or has_anywhere(lines, tally) { :absent } else { :earlier(tally) }
}

fn read_label(bytes: [u8]) -> Label {
  (_, body) = checked(first_line(bytes)) else fail Unreadable.no_label
  json.decode_saved<Label>(body) catch _ { fail Unreadable.too_new(1) }
}

// A line that bears on whether the journal is damaged, and how many entries came before it.
data Mark { kind: MarkKind, line_number: Int, offset: Size, entries_before: Size }
type MarkKind = bad_line | second_seal | pardon

// Reads all that follows the label. Returns every entry that's whole, even after a bad line.
fn read_lines(bytes: [u8]) -> (List<Line>, List<Mark>) {
  claim if succeeds {
    every mark in result.1 { mark.offset < bytes.size }
  }

  var lines = List<Line>(), marks = List<Mark>()
  var offset = first_line(bytes).size, line_number = 1
  while offset < bytes.size {
    text = first_line(bytes[offset..])
    line_number += 1

    // A line with no newline is bad, but its entry is read, since mending gives it one.
    has_end = text.ends_with("\n")
    ended = concat([text, if has_end { "" } else { "\n" }])
    found = checked(ended)
    if (found is none or not has_end) and mark_kind(text, bytes[..offset]) is some(kind) {
      marks.push(Mark { kind, line_number, offset, entries_before: lines.size })
    }

    if found is some((id, body)) {
      entry = json.decode_saved<Entry>(body) catch _ { fail Unreadable.too_new(line_number) }
      lines.push(Line { id, entry, text: ended })
    }

    offset += text.size
  }

  (lines, marks)
}

// What to make of a line that isn't a whole entry. It's none for an ordinary seal.
fn mark_kind(text: [u8], above: [u8]) -> MarkKind? {
  if text == pardon.bytes { return :pardon }
  if text != seal.bytes { return :bad_line }

  if above.ends_with(seal) { :second_seal } else { none }
}

// The first bad line that no pardon excuses.
fn first_flaw(marks: [Mark], tally: FolderTally) -> Mark? {
  claim if result is some(flaw) { marks.has(flaw) }

  var flaw: Mark? = none
  for mark in marks {
    match mark.kind {
      :bad_line => flaw = flaw else mark
      // Two seals in a row have lost what was between them. If there's a tally, it's left to say
      // so.
      :second_seal => if tally is not :own(_) { flaw = flaw else mark }
      :pardon => if tally is :own(saved) and mark.entries_before <= saved.entries { flaw = none }
    }
  }

  flaw
}

// Whether all from the flaw on is a write that never finished. Otherwise it's damage.
fn is_unfinished_write(flaw: Mark, bytes: [u8], lines: [Line], tally: FolderTally) -> Bool {
  tally is :own(saved)
    and begins_with(lines[..flaw.entries_before], saved)
    and not repeats_saved(lines, saved)
    and not bytes[flaw.offset..].contains(seal)
}

// No write repeats an entry that's been saved, so such lines were put back from another journal.
fn repeats_saved(lines: [Line], saved: Tally) -> Bool {
  ids = Set.of(lines[..saved.entries].map(line => line.id))
  lines[saved.entries..].any(line => ids.has(line.id))
}

pub fn parse(bytes: [u8], tally_bytes: [u8]) -> Contents {
  // The end is left out only if all that the tally counts comes before it, and it has no seal.
  claim if succeeds and result.size != bytes.size {
    result.size < bytes.size
      and result.tally is :own(saved)
      and begins_with(result.lines, saved)
      and not bytes[result.size..].contains(seal)
  }

  // A journal's own tally is never taken for an earlier one's, which a save would leave as it is.
  claim if succeeds and result.tally is :earlier(_) {
    read_tally(tally_bytes) is some((owner, _)) and owner != Str(result.label.drive.id).bytes
  }

  label = read_label(bytes)
  var (lines, marks) = read_lines(bytes)
  tally = whose_tally(tally_bytes, label.drive.id, lines)
  var size = bytes.size
  if first_flaw(marks, tally) is some(flaw) {
    if not is_unfinished_write(flaw, bytes, lines, tally) {
      damaged_line = flaw.line_number
      return Contents { label, lines, tally, size, is_sealed: false, damaged_line }
    }

    // Whole lines after a hole go too, since they may depend on what was in it.
    lines.truncate(flaw.entries_before)
    size = flaw.offset
  }

  Contents { label, lines, tally, size, is_sealed: bytes[..size].ends_with(seal) }
}

// The format of a journal: a label, and then entries, each on a line as a checksum and some JSON.
//
// Two things tell damage from a write that never finished, on which nothing has relied. A seal is
// written only once all before it is durable, so a bad line with a seal after it is damage. Nothing
// in a file can vouch for its own end, so a tally of the saved entries is kept in another.
import codec
import json
import sha256
import ./facts { DriveId, Entry, EntryId, Label }

pub const seal = "-- saved --\n"

// Someone has chosen to carry on without the bad lines above this one. They stay where they are. It
// holds only while the tally counts every entry above it, since nothing else would show new damage.
pub const pardon = "-- damage above accepted --\n"

// `text` is the whole line, so that a merge passes it on byte for byte.
pub data Line { id: EntryId, entry: Entry, text: List<u8> }

// Stands for a set of entries. `mix` is made from their ids, and doesn't depend on their order.
pub data Tally { entries: Size = 0, mix: u64 = 0 }

pub data Contents {
  label: Label,
  lines: List<Line>,
  saved: Tally?,  // what the journal had when it was last saved, if that's known
  size: Size,     // without any unfinished write at the end
  is_sealed: Bool,
  owed: Tally? = none,  // what an earlier journal in this folder had saved, if this one lacks it
  damaged_line: Int? = none,  // the first bad line with no pardon. `lines` has all the good ones
}

pub type Unreadable = no_label | too_new(line_number: Int)

fn checksum(body: [u8]) -> Text { codec.hex(sha256.sha256(body)[..16]) }

fn with_checksum(body: Str) -> List<u8> { concat([checksum(body), " ", body, "\n"]) }

// Returns a line's checksum and its JSON, or none if they don't match or the line has no end.
fn checked(text: [u8]) -> (EntryId, [u8])? {
  (sum, rest) = (try text.strip_suffix("\n")).cut(' ')
  body = try rest
  expected = checksum(body)
  if sum == expected.bytes { (EntryId(expected), body) } else { none }
}

pub fn start(label: Label) -> List<u8> { concat([with_checksum(json.encode(label)), seal]) }

pub fn line_for(take entry: Entry) -> Line {
  body = json.encode(entry)
  Line { id: EntryId(checksum(body)), entry, text: with_checksum(body) }
}

fn first_line(bytes: [u8]) -> [u8] {
  if bytes.find('\n') is some(end) { bytes[..end + 1] } else { bytes }
}

fn mix_of(id: EntryId) -> u64 {
  u64(Str(id).bytes[..15].parse_digits(16) else panic("an id is in hex"))
}

pub fn Tally.add(edit self, id: EntryId) {
  @entries += 1
  @mix ^= mix_of(id)
}

pub fn tally_of(lines: [Line]) -> Tally {
  var tally = Tally {}
  for line in lines { tally.add(line.id) }
  tally
}

// Whether these lines begin with the entries that the tally stands for.
pub fn covers(lines: [Line], tally: Tally) -> Bool {
  tally.entries <= lines.size and tally_of(lines[..tally.entries]) == tally
}

// Whether the entries that the tally stands for come together, anywhere in these lines.
fn includes(lines: [Line], tally: Tally) -> Bool {
  if tally.entries > lines.size { return false }

  var mix = tally_of(lines[..tally.entries]).mix
  for start, next in lines[tally.entries..] {
    if mix == tally.mix { break }
    mix ^= mix_of(lines[start].id) ^ mix_of(next.id)
  }

  mix == tally.mix
}

// It always has the same size, so that it can be written in place.
pub fn tally_line(drive: DriveId, tally: Tally) -> List<u8> {
  with_checksum("{drive} {tally.entries.zero_pad(17)} {tally.mix.hex(15)}")
}

// Returns the id of the tally's drive too.
fn read_tally(bytes: [u8]) -> ([u8], Tally)? {
  (_, body) = try checked(first_line(bytes))
  [owner, count, mix] = body.words().list() else return none
  entries = try Size.of(try count.parse_digits(10))
  (owner, Tally { entries, mix: u64(try mix.parse_digits(16)) })
}

// No write repeats an entry that's been saved, so such lines were put back from another journal.
fn repeats_saved(lines: [Line], saved: Tally) -> Bool {
  ids = Set.of(lines[..saved.entries].map(line => line.id))
  lines[saved.entries..].any(line => ids.has(line.id))
}

// Where the first bad line is, and how many entries came before it.
data Flaw { line_number: Int, offset: Size, entries_before: Size }

pub fn parse(bytes: [u8], tally_bytes: [u8]) -> Contents {
  // The end is left out only if all that the tally counts comes before it, and it has no seal.
  claim if succeeds and result.size != bytes.size {
    result.size < bytes.size
      and result.saved is some(tally)
      and covers(result.lines, tally)
      and not bytes[result.size..].contains(seal)
  }

  (_, label_json) = checked(first_line(bytes)) else fail Unreadable.no_label
  label = json.decode_saved<Label>(label_json) catch _ { fail Unreadable.too_new(1) }
  var saved: Tally? = none, earlier: Tally? = none
  if read_tally(tally_bytes) is some((owner, tally)) {
    if owner == Str(label.drive.id).bytes { saved = tally } else { earlier = tally }
  }

  var lines = List<Line>(), flaw: Flaw? = none
  var offset = first_line(bytes).size, line_number = 1
  while offset < bytes.size {
    text = first_line(bytes[offset..])
    line_number += 1

    // A line with no newline is a flaw, but its entry is read, since mending gives it one.
    has_end = text.ends_with("\n")
    ended = concat([text, if has_end { "" } else { "\n" }])
    found = checked(ended)

    // Two seals in a row have lost what was between them. If there's a tally, it's left to say so.
    is_bad = if text == seal.bytes {
      saved is none and bytes[..offset].ends_with(seal)
    } else {
      found is none or not has_end
    }

    if text == pardon.bytes {
      if saved is some(tally) and lines.size <= tally.entries { flaw = none }
    } else if is_bad and flaw is none {
      flaw = Flaw { line_number, offset, entries_before: lines.size }
    }

    if found is some((id, body)) {
      entry = json.decode_saved<Entry>(body) catch _ { fail Unreadable.too_new(line_number) }
      lines.push(Line { id, entry, text: ended })
    }

    offset += text.size
  }

  var size = bytes.size
  if flaw is some(first) {
    is_unsaved = saved is some(tally)
      and covers(lines[..first.entries_before], tally)
      and not repeats_saved(lines, tally)
    if not is_unsaved or bytes[first.offset..].contains(seal) {
      damaged_line = first.line_number
      return Contents { label, lines, saved, size, is_sealed: false, damaged_line }
    }

    // Whole lines after a hole go too, since they may depend on what was in it.
    lines.truncate(first.entries_before)
    size = first.offset
  }

  // A journal with no entries starts a new project, and owes nothing to the folder's past.
  is_owed = earlier is some(tally) and not lines.is_empty() and not includes(lines, tally)
  owed = if is_owed { earlier } else { none }
  Contents { label, lines, saved, size, is_sealed: bytes[..size].ends_with(seal), owed }
}

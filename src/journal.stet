// The format of a journal: a label, and then entries, each on a line as a checksum and some JSON.
//
// A seal follows each batch of entries, and is written only once the batch is durable. So a bad
// line with a seal after it is damage. One with none after it is a write that never finished, on
// which nothing has relied.
import codec
import json
import sha256
import ./facts { Entry, EntryId, Label }

pub const seal = "-- saved --\n"

// Someone has chosen to carry on without the bad lines above this one. They stay where they are.
pub const pardon = "-- damage above accepted --\n"

// `text` is the whole line, so that a merge passes it on byte for byte.
pub data Line { id: EntryId, entry: Entry, text: List<u8> }

pub data Contents {
  label: Label,
  lines: List<Line>,
  size: Size,  // without any unfinished write at the end
  is_sealed: Bool,
  damaged_line: Int? = none,  // the first bad line with no pardon. `lines` has all the good ones
}

pub type Unreadable = no_label | too_new(line_number: Int)

fn checksum(body: [u8]) -> Text { codec.hex(sha256.sha256(body)[..16]) }

fn with_checksum(body: Str) -> List<u8> { concat([checksum(body), " ", body, "\n"]) }

// Returns a line's checksum and its JSON, or none if they don't match or the line has no end.
fn checked(text: [u8]) -> (EntryId, [u8])? {
  (sum, rest) = (try text.strip_suffix("\n")).cut(' ')
  body = try rest
  expected = checksum(body)
  if sum == expected.bytes { (EntryId(expected), body) } else { none }
}

pub fn start(label: Label) -> List<u8> { concat([with_checksum(json.encode(label)), seal]) }

pub fn line_for(take entry: Entry) -> Line {
  body = json.encode(entry)
  Line { id: EntryId(checksum(body)), entry, text: with_checksum(body) }
}

fn first_line(bytes: [u8]) -> [u8] {
  if bytes.find('\n') is some(end) { bytes[..end + 1] } else { bytes }
}

// Where the first bad line is, and how many entries came before it.
data Flaw { line_number: Int, offset: Size, entries_before: Size }

pub fn parse(bytes: [u8]) -> Contents {
  (_, label_json) = checked(first_line(bytes)) else fail Unreadable.no_label
  label = json.decode_saved<Label>(label_json) catch _ { fail Unreadable.too_new(1) }

  var lines = List<Line>(), flaw: Flaw? = none
  var offset = first_line(bytes).size, line_number = 1
  while offset < bytes.size {
    text = first_line(bytes[offset..])
    line_number += 1
    if checked(text) is some((id, body)) {
      entry = json.decode_saved<Entry>(body) catch _ { fail Unreadable.too_new(line_number) }
      lines.push(Line { id, entry, text })
    } else if text == pardon.bytes {
      flaw = none
    } else if text != seal.bytes and flaw is none {
      flaw = Flaw { line_number, offset, entries_before: lines.size }
    }

    offset += text.size
  }

  var size = bytes.size
  if flaw is some(first) {
    if bytes[first.offset..].contains(seal) {
      return Contents { label, lines, size, is_sealed: false, damaged_line: first.line_number }
    }

    // Whole lines after a hole go too, since they may depend on what was in it.
    lines.truncate(first.entries_before)
    size = first.offset
  }

  Contents { label, lines, size, is_sealed: bytes[..size].ends_with(seal) }
}

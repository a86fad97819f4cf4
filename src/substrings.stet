// Lemmas about one text being part of another.

pub proof fn still_within(before: [u8], part: [u8], after: [u8], piece: [u8]) {
  require part.contains(piece)
  claim (before + part + after).contains(piece)
}

pub proof fn within_join(parts: [[u8]], separator: [u8], part: [u8]) {
  require parts.has(part)
  claim parts.join(separator).contains(part)

  rest = parts[..parts.size - 1]
  if rest.has(part) {
    within_join(rest, separator, part)
  } else {
    still_within(rest.join(separator) + separator, part, [], part)
  }
}

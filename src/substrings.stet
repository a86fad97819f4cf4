// Lemmas about one text being part of another.

pub proof fn part_of_part(whole: [u8], part: [u8], piece: [u8]) {
  require whole.contains(part), part.contains(piece)
  claim whole.contains(piece)

  prove every i in 0..whole.size + 1 {
    every j in 0..part.size + 1 {
      if appears_at(whole, part, i) and appears_at(part, piece, j) {
        appears_at(whole, piece, i + j)
      }
    }
  }
}

pub proof fn between(before: [u8], part: [u8], after: [u8]) {
  claim (before + part + after).contains(part)

  prove appears_at(before + part + after, part, before.size)
}

pub proof fn still_within(before: [u8], part: [u8], after: [u8], piece: [u8]) {
  require part.contains(piece)
  claim (before + part + after).contains(piece)

  between(before, part, after)
  part_of_part(before + part + after, part, piece)
}

pub proof fn within_join(parts: [[u8]], separator: [u8], part: [u8]) {
  require parts.has(part)
  claim parts.join(separator).contains(part)

  rest = parts[..parts.size - 1]
  if parts.size == 1 {
    between([], part, [])
  } else if rest.has(part) {
    within_join(rest, separator, part)
    still_within([], rest.join(separator), separator + parts[parts.size - 1], part)
  } else {
    between(rest.join(separator) + separator, part, [])
  }
}

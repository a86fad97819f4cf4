import ./facts { DriveInfo, Project, Wish }

fn sample_label() -> Label {
  Label {
    project: Project { id: "00000000000000aa", copies: 2 },
    drive: DriveInfo { id: "00000000000000bb", name: "Utqiaġvik", place: "school", space: 100 },
  }
}

fn sample_lines() -> List<Line> {
  wish = Wish { recording: facts.recording_id([7; 32]), places: ["school", "hall"] }
  first = line_for(Entry { at: Moment.epoch(), fact: :wish(wish), replaces: [] })
  second = line_for(Entry { at: Moment.epoch(), fact: :copies(3), replaces: [first.id] })
  [first, second]
}

fn unsealed_journal() -> List<u8> {
  start(sample_label()) + sample_lines().flat_map(line => line.text)
}

test "a journal reads back as it was written" {
  bytes = concat([unsealed_journal(), seal])
  expect parse(bytes)
    == Contents { label: sample_label(), lines: sample_lines(), size: bytes.size, is_sealed: true }
}

test "a write that's cut short keeps its whole lines" {
  bytes = unsealed_journal()
  lines = sample_lines()
  begin = start(sample_label()).size
  for size in begin..=bytes.size {
    whole = if size == bytes.size { 2 } else if size >= begin + lines[0].text.size { 1 } else { 0 }
    contents = parse(bytes[..size])
    expect contents.lines == lines[..whole]
    expect contents.size == begin + lines[..whole].sum(line => line.text.size)
    expect contents.is_sealed == (whole == 0)
  }
}

test "lines after a hole in an unfinished write are left out" {
  var bytes = unsealed_journal()
  bytes[start(sample_label()).size + 40] = 0
  expect parse(bytes).lines.is_empty()
}

test "damage to any byte of a saved entry is noticed" {
  for at in start(sample_label()).size..unsealed_journal().size {
    var bytes = concat([unsealed_journal(), seal])
    bytes[at] ^= 1
    expect parse(bytes).damaged_line is not none
    expect parse(concat([bytes, pardon, seal])).damaged_line is none
  }
}

test "an entry from a later version is refused, and not skipped" {
  later = with_checksum(`{"at":"2030-01-01T00:00:00Z","fact":{"season":"winter"},"replaces":[]}`)
  expect parse(start(sample_label()) + later) fails :too_new(3)
}

test "other files aren't journals" (bytes: List<u8>) { expect parse(bytes) fails :no_label }

import ./facts { DriveInfo, Project, Wish }

fn sample_label() -> Label {
  Label {
    project: Project { id: "00000000000000aa", copies: 2 },
    drive: DriveInfo { id: "00000000000000bb", name: "Utqiaġvik", place: "school", space: 100 },
  }
}

fn sample_lines() -> List<Line> {
  wish = Wish { recording: facts.recording_id([7; 32]), places: ["school", "hall"] }
  first = line_for(Entry { at: Moment.epoch(), fact: :wish(wish), replaces: [] })
  second = line_for(Entry { at: Moment.epoch(), fact: :copies(3), replaces: [first.id] })
  [first, second]
}

fn unsealed_journal() -> List<u8> {
  start(sample_label()) + sample_lines().flat_map(line => line.text)
}

// The tally's file, once the first `count` entries have been saved.
fn tally_after(count: Size) -> List<u8> {
  tally_line(sample_label().drive.id, tally_of(sample_lines()[..count]))
}

test "a journal reads back as it was written" {
  bytes = concat([unsealed_journal(), seal])
  expect parse(bytes, tally_after(2)) == Contents {
    label: sample_label(),
    lines: sample_lines(),
    tally: :own(tally_of(sample_lines())),
    size: bytes.size,
    is_sealed: true,
  }
}

test "a write that's cut short keeps its whole lines" {
  bytes = unsealed_journal()
  lines = sample_lines()
  begin = start(sample_label()).size
  for size in begin..=bytes.size {
    whole = if size == bytes.size { 2 } else if size >= begin + lines[0].text.size { 1 } else { 0 }
    contents = parse(bytes[..size], tally_after(0))
    expect contents.lines == lines[..whole] and contents.damaged_line is none
    expect contents.size == begin + lines[..whole].sum(line => line.text.size)
    expect contents.is_sealed == (whole == 0)
  }
}

test "lines after a hole in an unfinished write are left out" {
  var bytes = unsealed_journal()
  bytes[start(sample_label()).size + 40] = 0
  expect parse(bytes, tally_after(0)).lines.is_empty()
}

test "damage to any byte of a sealed entry is noticed, even if the tally is out of date" {
  for at in start(sample_label()).size..unsealed_journal().size {
    var bytes = concat([unsealed_journal(), seal])
    bytes[at] ^= 1
    expect parse(bytes, tally_after(0)).damaged_line is not none

    pardoned = concat([bytes, pardon, seal])
    counted = tally_line(sample_label().drive.id, tally_of(parse(bytes, []).lines))
    expect parse(pardoned, counted).damaged_line is none
    expect parse(pardoned, []).damaged_line is not none
  }
}

test "damage to any stretch of the saved entries is noticed, with a tally or without" {
  whole = concat([unsealed_journal(), each("", seal)])
  tally = if each(true, false) { tally_after(2) } else { List<u8>() }
  length = each(1, 40, 4096)
  for from in first_line(whole).size..unsealed_journal().size {
    var bytes = copy whole
    for at in from..min(from + length, bytes.size) { bytes[at] = 0 }
    contents = parse(bytes, tally)
    expect contents.damaged_line is not none and contents.size == bytes.size
  }
}

test "a journal that's cut anywhere is damaged, or falls short of its tally" {
  bytes = unsealed_journal()
  for size in first_line(bytes).size..bytes.size {
    contents = parse(bytes[..size], tally_after(2))
    expect contents.size == size
    if size == bytes.size - 1 {
      expect contents.damaged_line == 4 and contents.lines == sample_lines()
    } else {
      expect contents.tally is :own(saved) and not begins_with(contents.lines, saved)
    }
  }
}

test "a tally stands for the entries themselves, in any order" {
  lines = sample_lines()
  expect begins_with(lines.reversed(), tally_of(lines)) and begins_with(lines, tally_of(lines[..1]))
  expect not begins_with(lines.reversed(), tally_of(lines[..1]))
}

test "a tally that's damaged, or another drive's, isn't believed" {
  for at in 0..tally_after(2).size {
    var tally = tally_after(2)
    tally[at] ^= 1
    expect parse(unsealed_journal(), tally).tally is :absent
  }

  expect parse(unsealed_journal(), tally_line("00000000000000cc", Tally {})).tally is :absent
  expect tally_after(0).size == tally_after(2).size
}

test "another drive's tally is owed, until its entries are found together" {
  lines = sample_lines()
  from = each(0..=2)
  due = lines[from..each(from..=2)]
  earlier = tally_line("00000000000000cc", tally_of(due))
  expect parse(unsealed_journal(), earlier).tally is :absent
  expect parse(start(sample_label()), earlier).tally is :absent

  kept = lines[each(0, 1)]
  tally = parse(start(sample_label()) + kept.text, earlier).tally
  expect tally == if due.all(line => line == kept) { :absent } else { :earlier(tally_of(due)) }
}

test "an entry from a later version is refused, and not skipped" {
  later = with_checksum(`{"at":"2030-01-01T00:00:00Z","fact":{"season":"winter"},"replaces":[]}`)
  expect parse(start(sample_label()) + later, []) fails :too_new(3)
}

test "other files aren't journals" (bytes: List<u8>) { expect parse(bytes, []) fails :no_label }

// Journals and tallies that are damaged, cut short, missing or put back to an older copy: how
// they're refused and mended, what's left when an entry is lost, and how a label is replaced.
import sim
import server/scenarios {
  power_loss, read_file, read_file_bytes, remove_file, run_command, write_file,
}
import ./scene {
  adding, journal_bytes, journal_text, kept_on, meet, on_machine, refusal_of, rows, stories, tell,
  three_drives, unfinished,
}

// What can happen to a journal at one of its lines.
type Harm =
  | flip  // a bit near the line's start
  | flip_newline
  | zero_end     // the 40 bytes that end with the line
  | zero_block   // the 512 that do
  | zero_onward  // the line and all after it
  | cut_end      // the journal stops 40 bytes short of the line's end
  | cut_within   // it stops just after the line's start
  | cut_before
  | delete

// Harms the line that has the byte at this offset.
fn harm_line(drive: Str, offset: Int, harm: Harm) {
  var bytes = journal_bytes(drive)
  start = bytes[..offset].cut_last('\n').0.size + 1
  end = start + bytes[start..].cut('\n').0.size + 1
  match harm {
    :flip => bytes[start + 5] ^= 1
    :flip_newline => bytes[end - 1] ^= 1
    :zero_end => for at in end - 40..end { bytes[at] = 0 }
    :zero_block => for at in end - 512..end { bytes[at] = 0 }
    :zero_onward => for at in start..bytes.size { bytes[at] = 0 }
    :cut_end => bytes.truncate(end - 40)
    :cut_within => bytes.truncate(start + 5)
    :cut_before => bytes.truncate(start)
    :delete => bytes.remove_range(start, end)
  }

  write_file("{drive}/journal", bytes)
}

fn harm_last_line(drive: Str, harm: Harm) { harm_line(drive, journal_bytes(drive).size - 1, harm) }

fn with_withdrawn_raven() {
  three_drives()
  tell("school", "Raven")
  _ = stories("withdraw school Raven")
}

test "a damaged journal stops the drive, until the others have filled it in" with scenarios {
  on_machine(() => {
    three_drives()
    tell("school", "Raven")
    _ = stories("meet school hall")
    _ = stories("withdraw school Raven")
    _ = stories("meet school archive")
    _ = stories("join spare --from archive --name spare --place hall --space 1k")
    damaged = journal_text("spare").replace(`"places":[]`, `"places":{}`)
    write_file("spare/journal", damaged)
    expect refusal_of("meet hall spare").starts_with("spare/journal is damaged at line ")
    expect refusal_of("status spare").starts_with("spare/journal is damaged at line ")

    _ = stories("meet spare archive --accept-damage")
    expect read_file("spare/journal") is some(mended) and mended.starts_with(damaged)
    _ = stories("meet hall spare")
    expect kept_on("Raven") == ""
  })
}

test "a drive that's restored from a backup catches up" with scenarios {
  on_machine(() => {
    three_drives()
    backup = journal_text("hall")
    tell("school", "Raven")
    _ = stories("meet school hall")
    _ = stories("withdraw school Raven")
    _ = stories("meet school hall")

    write_file("hall/journal", backup)
    write_file(scene.file_of("hall", "Raven"), scene.sound("Raven"))
    _ = stories("meet school hall")
    expect kept_on("Raven") == ""
  })
}

test "a withdrawal at the end of a journal isn't lost without a word" with scenarios {
  on_machine(() => {
    with_withdrawn_raven()
    power_loss()
    harm_last_line("school", each(Harm.all))
    harmed = journal_bytes("school")
    for command in ["meet school hall", "meet hall school", "status school", "copies school 3"] {
      expect refusal_of(command).ends_with(damage_advice)
    }

    expect refusal_of("get school Raven out.wav").ends_with(damage_advice)
    expect kept_on("Raven") == "school" and journal_bytes("school") == harmed
  })
}

test "a drive with no tally refuses a bad last line, and otherwise gets one" with scenarios {
  on_machine(() => {
    with_withdrawn_raven()
    whole = journal_bytes("school")
    remove_file("school/tally")
    harm_last_line("school", :zero_end)
    expect refusal_of("meet school hall").starts_with("school/journal is damaged at line ")

    write_file("school/journal", whole)
    _ = stories("copies school 3")
    harm_last_line("school", :cut_before)
    expect refusal_of("meet school hall").starts_with("the journal on school has lost entries")
  })
}

test "whatever fails in a drive's first write with a tally, it isn't taken for damage"
    with scenarios {
  set_time_limit(120s)
  on_machine(() => {
    three_drives()
    tell("school", "Raven")
    remove_file("hall/tally")
    simulate(() => _ = run_command("meet hall school"))
    power_loss()
    _ = meet("hall school")
    expect kept_on("Raven") == "school hall"
  })
}

test "the end of a journal is filled in from a drive that had heard it" with scenarios {
  on_machine(() => {
    three_drives()
    tell("school", "Raven")
    _ = meet("school hall")
    _ = stories("withdraw school Raven")
    _ = stories("join spare --from school --name spare --place hall --space 1k")
    harm_last_line("spare", each(Harm.all))
    harmed = journal_bytes("spare")

    _ = meet("spare school --accept-damage")
    expect journal_bytes("spare").starts_with(harmed)
    expect meet("spare hall") == [`removed "Raven" from hall, as wished`]
  })
}

test "a meeting that mends a withdrawal's line passes it on, and removes nothing" with scenarios {
  on_machine(() => {
    three_drives()
    tell("school", "Raven", "school hall")
    _ = meet("school hall archive")
    _ = stories("withdraw school Raven")
    _ = meet("school archive")
    write_file("archive/journal", journal_bytes("archive").replace(`"places":[]`, `"plXces":[]`))
    expect stories("meet archive hall school --accept-damage") == """
      1 recording. The project wants 2 copies of each.

      Drives:
        archive  at archive  0 B of 1.0 kB    here
        hall     at hall     100 B of 1.0 kB  here
        school   at school   0 B of 1.0 kB    here

      Unfinished withdrawals:
        "Raven" (8735cb147f25)  waiting for hall

      No drive needs fetching.

      Nothing was copied or removed, since a wish that no other drive had heard may have been lost.
      Check `list`, record any such wish again, and then run `meet` without --accept-damage.

      """
  })
}

test "whatever fails while a journal is filled in, it's refused until it's whole" with scenarios {
  set_time_limit(120s)
  on_machine(() => {
    three_drives()
    tell("school", "Raven")
    _ = meet("school hall")
    _ = stories("withdraw school Raven")
    backup = journal_bytes("archive")
    _ = meet("school archive")
    write_file("archive/journal", backup)
    if each(true, false) { harm_last_line("archive", :zero_end) }
    simulate(() => _ = run_command("meet archive school --accept-damage"))
    power_loss()

    outcome = run_command("meet archive hall")
    if outcome.exit_code == 0 {
      expect kept_on("Raven") == ""
    } else {
      expect outcome.stderr.contains(damage_advice) and kept_on("Raven") == "hall"
    }

    _ = meet("archive school --accept-damage")
    _ = meet("archive hall")
    expect kept_on("Raven") == ""
  })
}

test "a folder whose journal was moved away can join under a new name" with scenarios {
  on_machine(() => {
    three_drives()
    tell("school", "Raven")
    _ = meet("school hall")
    remove_file("hall/journal")
    _ = stories("join hall --from school --name second --place hall --space 1k")
    expect meet("school hall") == ["verified 1 copy on second"]
  })
}

test "when a wish is lost to damage, there's a chance to record it again before any file changes"
    with scenarios {
  on_machine(() => {
    with_withdrawn_raven()
    is_taken_back = each(false, true)
    if is_taken_back { _ = stories("allow school Raven school") }
    harm_last_line("school", each(:zero_end, :cut_before))
    expect stories("meet school hall --accept-damage").contains("record any such wish again")
    expect kept_on("Raven") == "school"

    _ = stories(if is_taken_back { "allow school Raven school" } else { "withdraw school Raven" })
    _ = meet("school hall")
    expect kept_on("Raven") == if is_taken_back { "school" } else { "" }
  })
}

test "a journal that has lost just its last byte can be used once it's mended" with scenarios {
  on_machine(() => {
    with_withdrawn_raven()
    _ = stories("copies hall 3")
    bytes = journal_bytes("school")
    write_file("school/journal", bytes[..bytes.size - 1])
    _ = meet("school hall --accept-damage")
    expect stories("list school") == stories("list hall")
    expect meet("school hall") == [`removed "Raven" from school, as wished`]
  })
}

test "wherever a journal is damaged, once it's mended it says what the others do" with scenarios {
  set_time_limit(120s)
  run_as_written()  // It does its own damage.
  on_machine(() => {
    with_withdrawn_raven()

    // The second time, the journal has been mended before.
    for round in 0..2 {
      _ = stories("copies hall {3 + round}")
      var bytes = journal_bytes("school")
      ends = List.filled_by(bytes.size, at => at).filter(at => bytes[at] == '\n')
      at = if round == 0 { ends[each(2..ends.size)] - each(0, 1, 40) } else { ends[ends.size - 1] }
      if each(true, false) { bytes.truncate(at) } else { bytes[at] ^= 1 }
      write_file("school/journal", bytes)

      _ = meet("school hall --accept-damage")
      expect stories("list school") == stories("list hall")
      expect stories("status school").contains("wants {3 + round} copies")
    }
  })
}

// Damages each of the school's entries that has this text.
fn lose_entries_with(text: Str) {
  write_file("school/journal", journal_bytes("school").replace(text, "lost"))
  _ = meet("school --accept-damage")
}

test "a withdrawal is carried out even if the recording's title is lost" with scenarios {
  on_machine(() => {
    with_withdrawn_raven()
    lose_entries_with("Raven")
    if each(false, true) { lose_entries_with("holding") }
    expect unfinished("school").size == 1
      and unfinished("school")[0].ends_with("waiting for school")

    _ = meet("school")
    expect kept_on("Raven") == "" and unfinished("school").is_empty()
  })
}

test "a withdrawal from one place still waits, if the wish that it replaced is lost"
    with scenarios {
  on_machine(() => {
    three_drives()
    tell("school", "Raven")
    _ = meet("school hall")
    _ = stories("allow school Raven school hall")
    lose_entries_with(`["archive","hall","school"]`)
    expect unfinished("school") == [`"Raven" waiting for hall`]
  })
}

test "a recording whose title is lost can be named by its id, and added again" with scenarios {
  on_machine(() => {
    three_drives()
    tell("school", "Raven")
    lose_entries_with("Raven")
    expect rows(stories("meet school hall"), "Short of copies")
      == [`"untitled" 1 of 2 allowed at archive, hall, school`]

    _ = stories("get school 8735cb147f25 found.wav")
    expect read_file_bytes("found.wav") == read_file_bytes("Raven.wav")
    teller = each("Aana", "Taata")
    tell("school", "Raven", teller: teller)
    expect meet("school hall") == [`copied "Raven" from school to hall`]
    expect stories("list hall --storyteller {teller}").contains("Raven")
  })
}

test "adding a recording whose title is lost doesn't undo its withdrawal" with scenarios {
  on_machine(() => {
    with_withdrawn_raven()
    lose_entries_with("Raven")
    expect refusal_of(adding("school", "Raven")).contains("has other wishes")
    _ = meet("school hall")
    expect kept_on("Raven") == ""
  })
}

// README.md's first three steps for a damaged first line. Someone may leave that line out.
fn rejoin_school(drops_first_line: Bool = false) {
  moved = journal_bytes("school")
  remove_file("school/journal")
  _ = stories("join school --from hall --name second --place school --space 1k")
  put_back = if drops_first_line { moved.cut('\n').1 else [] } else { moved[..] }
  write_file("school/journal", journal_bytes("school") + put_back)
}

// Changes the last place where the school's journal has this text.
fn spoil_last(text: Str) {
  var bytes = journal_bytes("school")
  at = List.filled_by(bytes.size, at => at).last_where(at => bytes[at..].starts_with(text))
    else panic("the journal has that text")
  bytes[at + 2] = 'X'
  write_file("school/journal", bytes)
}

test "a withdrawal outlasts a damaged label, by the steps in README.md" with scenarios {
  on_machine(() => {
    with_withdrawn_raven()
    spoil_last("project")
    rejoin_school()
    _ = meet("school hall --accept-damage")
    expect stories("list school").contains("nowhere")
    for command in ["lost", "retire"] { _ = stories("{command} school school") }

    _ = meet("school hall")
    expect kept_on("Raven") == "" and unfinished("hall") == [`"Raven" waiting for school (lost)`]
  })
}

test "a journal that's put back whole, but for its label, has no damage to accept" with scenarios {
  on_machine(() => {
    with_withdrawn_raven()
    rejoin_school(drops_first_line: true)
    _ = stories("lost school school")
    _ = meet("school hall")
    expect kept_on("Raven") == "" and unfinished("hall") == [`"Raven" waiting for school (lost)`]
  })
}

test "a journal that's damaged at both ends is still refused once its label is replaced"
    with scenarios {
  on_machine(() => {
    with_withdrawn_raven()
    spoiled = each(`"at"`, "saved")
    for text in ["project", spoiled] { spoil_last(text) }
    if each(false, true) { remove_file("school/tally") }
    expect refusal_of("meet school hall") == "school/journal doesn't begin with a drive's label"

    rejoin_school(drops_first_line: each(true, false))
    repaired = journal_bytes("school")
    for command in ["lost school school", "meet school hall", "list school"] {
      expect refusal_of(command).ends_with(damage_advice)
    }

    _ = meet("school hall --accept-damage")
    expect journal_bytes("school").starts_with(repaired) and kept_on("Raven") == "school"
    expect stories("list hall").contains("nowhere") == (spoiled == "saved")
  })
}

test "damage that was accepted doesn't excuse later damage, on a drive with no tally"
    with scenarios {
  on_machine(() => {
    with_withdrawn_raven()
    spoil_last("saved")
    _ = meet("school --accept-damage")
    remove_file("school/tally")
    spoil_last(`"places":[]`)
    expect refusal_of("meet school hall").ends_with(damage_advice)

    _ = meet("school --accept-damage")
    _ = stories("withdraw school Raven")
  })
}

// Harms the school's journal at the withdrawal's line, or the seal above it.
fn harm_withdrawal(harm: Harm, is_seal: Bool) {
  bytes = journal_bytes("school")
  wish = bytes.find_bytes(`"places":[]`) else panic("it has a withdrawal")
  harm_line("school", if is_seal { bytes[..wish].cut_last('\n').0.size } else { wish }, harm)
}

type TallyState = whole | missing | damaged
type Repair = not_needed | by_readme | without_first_line | not_put_back

test "whatever mishaps come together, a withdrawal is heeded or its journal is refused"
    with scenarios {
  set_time_limit(120s)
  run_as_written()  // It does its own damage.
  (harm, tally, repair) = (each(Harm.all), each(TallyState.all), each(Repair.all))

  // With no tally, only a bad line can show a loss, so the old journal has to be put back whole.
  is_unseen = if repair is :not_needed { harm is :cut_before } else { repair is not :by_readme }
  if tally is not :whole and is_unseen { return }

  on_machine(() => {
    with_withdrawn_raven()
    withdrawal = concat(["\n", journal_bytes("school").trim_end().cut_last('\n').1 else [], "\n"])
    if each(false, true) {
      write_file("school/journal", journal_bytes("school").replace("received", "lost"))
      _ = meet("school --accept-damage")
    }

    _ = stories("copies school 3")
    harm_withdrawal(harm, is_seal: each(false, true))
    is_whole = journal_bytes("school").contains(withdrawal) and repair is not :not_put_back
    if tally is :missing { remove_file("school/tally") }
    if tally is :damaged { write_file("school/tally", "noise") }
    if repair is not :not_needed {
      spoil_last("project")
      if repair is :not_put_back { write_file("school/journal", "") }
      rejoin_school(drops_first_line: repair is :without_first_line)
    }

    harmed = journal_bytes("school")
    outcome = run_command("meet school hall")
    if outcome.exit_code == 0 {
      expect kept_on("Raven") == ""
    } else {
      expect outcome.stderr.contains(damage_advice) and kept_on("Raven") == "school"
      expect refusal_of("meet hall school").ends_with(damage_advice)
      _ = meet("school hall --accept-damage")
    }

    expect journal_bytes("school").starts_with(harmed)
    expect stories("list school") == stories("list hall")
    if is_whole { expect stories("list hall").contains("nowhere") }
  })
}

test "whatever fails while a label is replaced, the old journal's loss isn't forgotten"
    with scenarios {
  set_time_limit(120s)
  on_machine(() => {
    with_withdrawn_raven()
    remove_file("school/journal")
    joining = "join school --from hall --name second --place school --space 1k"
    simulate(() => _ = run_command(joining))
    power_loss()
    _ = run_command(joining)
    expect refusal_of("meet school hall").ends_with(damage_advice)

    _ = meet("school hall --accept-damage")
    expect stories("status hall").contains("second")
    _ = stories("lost school school")
  })
}

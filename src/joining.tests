// A `join` that's refused, fails or is cut short.
import io
import sim
import server/scenarios {
  check_concurrent, main_host, power_loss, read_file, remove_file, run_command, write_file,
}
import ./scene {
  adding, journal_lines, journal_text, limit_rows, meet, on_machine, refusal_of, stories, tell,
  three_drives,
}

const joining = "join shed --from school --place shed --space 1M"

// Aana's limit leaves out the shed, and is finished.
fn with_limit(places: Str = "school hall") {
  three_drives()
  tell("school", "Raven", "school hall")
  _ = stories("limit school Aana {places}")
  _ = meet("school hall archive")
}

test "a join that's refused as busy sets up nothing" with scenarios {
  on_machine(() => {
    with_limit()
    before = read_file("school/journal")
    is_reader = each(true, false)
    main_host().run_function(() => {
      file = io.open_to_write("school/journal")
      file.lock(shared: is_reader)
      expect refusal_of(joining) == "school is busy with another command"
      file.unlock()
      expect not io.exists("shed")
    })

    expect read_file("school/journal") == before
    expect stories(joining) == "shed has joined the project, at shed.\n"
    expect refusal_of(adding("shed", "Owl", "shed")).ends_with("Aana's limit leaves out")
    expect limit_rows("school") == ["Aana hall, school finished"]
  })
}

test "a join that the other drive has no room to record is finished by running it again"
    with scenarios {
  on_machine(() => {
    with_limit()
    size = journal_text("school").size
    usual = main_host().edit_disk(disk => replace(edit disk.max_file_size, size))
    expect run_command(joining).exit_code == 1
    main_host().edit_disk(disk => { disk.max_file_size = usual })

    options = `--name "shed" --place "shed" --space 1000000`
    for command in [
      adding("shed", "Owl", "shed"),
      "status shed",
      "meet shed hall",
      "join barn --from shed --place barn --space 1M",
      "join shed --from school --place hall --name shed --space 1M",
    ] {
      expect refusal_of(command) == "shed hasn't finished joining. Run `join` again, with {options}"
    }

    _ = stories(joining)
    expect refusal_of(adding("shed", "Owl", "shed")).ends_with("Aana's limit leaves out")
    expect stories("status school").contains("at shed")
    expect limit_rows("school") == ["Aana hall, school finished"]
  })
}

// Leaves a drive as if only this much of its journal had been written.
fn keep_lines(drive: Str, count: Int) {
  write_file("{drive}/journal", journal_lines(drive)[..count].join(""))
  remove_file("{drive}/tally")
}

// Stops a join just after the school has heard of the shed.
fn half_join() {
  _ = stories(joining)
  keep_lines("shed", journal_lines("shed").size - 1)
}

test "whatever fails in a join, a drive that works is known and keeps the limit, and it can be finished"
    with scenarios {
  set_time_limit(120s)
  on_machine(() => {
    three_drives()
    tell("school", "Raven", "school hall")
    if each(false, true) { half_join() }
    _ = stories("limit school Aana school hall")
    _ = meet("school hall archive")
    outcome = simulate(() => run_command(joining))
    power_loss()

    _ = refusal_of(adding("shed", "Owl", "shed"))
    if run_command("status shed").exit_code == 0 {
      expect stories("status school").contains("at shed")
    }

    if outcome.exit_code != 0 {
      again = run_command(joining)
      if again.exit_code != 0 {
        expect again.stderr.contains("run `meet school shed`")
        _ = meet("school shed")
      }
    }

    expect refusal_of(adding("shed", "Owl", "shed")).ends_with("Aana's limit leaves out")
    expect stories("status school").count("at shed") == 1
    expect limit_rows("school") == ["Aana hall, school finished"]
  })
}

test "a second try finishes a join that the other drive never recorded" with scenarios {
  on_machine(() => {
    with_limit("school")
    (had, tally) =
      (journal_lines("school").size, read_file("school/tally") else panic("it has one"))
    _ = stories(joining)
    keep_lines("school", had)
    write_file("school/tally", tally)

    // That leaves out the shed's own entry, its hearing of the limit, and the seal above each.
    keep_lines("shed", journal_lines("shed").size - 4)
    expect refusal_of("status shed").starts_with("shed hasn't finished joining")

    expect stories(joining) == "shed has joined the project, at shed.\n"
    expect stories("limit shed Aana --lift") == "Aana's recordings (1 known) have no limit.\n"
    expect stories("status shed") == """
      1 recording. The project wants 2 copies of each.

      Drives:
        archive  at archive  0 B of 1.0 kB    away
        hall     at hall     0 B of 1.0 kB    away
        school   at school   100 B of 1.0 kB  away
        shed     at shed     0 B of 1.0 MB    here

      Short of copies:
        "Raven" (8735cb147f25)  1 of 2  allowed at hall, school

      Fetch next:
        hall    from hall    to receive 1 recording
        school  from school  to supply 1 recording

      """
  })
}

test "wherever a project's first join stops, its first drive still works" with scenarios {
  on_machine(() => {
    _ = stories("init school --place school --space 1M")
    half_join()
    keep_lines("school", each(2..=journal_lines("school").size))
    _ = stories("status school")
    _ = stories(joining)
    expect stories("status school").count("at shed") == 1
  })
}

test "wherever a second try stops, the drive doesn't work before it has heard a new limit"
    with scenarios {
  on_machine(() => {
    three_drives()
    tell("school", "Raven", "school hall")
    half_join()
    had = journal_lines("shed").size
    _ = stories("limit school Aana school hall")
    _ = stories(joining)
    keep_lines("shed", each(had..=journal_lines("shed").size))
    _ = refusal_of(adding("shed", "Owl", "shed"))
  })
}

test "a journal with just a label, as older builds left, finishes joining too" with scenarios {
  on_machine(() => {
    with_limit()
    _ = stories("join shed --from hall --place shed --space 1M")
    keep_lines("shed", 2)
    _ = stories(joining)
    expect refusal_of(adding("shed", "Owl", "shed")).ends_with("Aana's limit leaves out")
  })
}

test "a working drive can't join, and is left as it was" with scenarios {
  on_machine(() => {
    three_drives()
    _ = stories("init other --place shed --space 1M")
    folder = each("school", "hall", "other")
    before = (read_file("{folder}/journal"), read_file("school/journal"))
    expect refusal_of("join {folder} --from school --place shed --space 1M")
      == "{folder} already has a journal"
    expect (read_file("{folder}/journal"), read_file("school/journal")) == before
  })
}

test "a join beside another command acts as if one ran after the other" with scenarios {
  set_time_limit(120s)
  on_machine(() => {
    with_limit()
    check_concurrent(
      joining,
      each(joining, "join barn --from school --place barn --space 1M", "limit school Aana hall"),
      reads: ["status school", "status shed"],
      busy: ["is busy"],
    )
  })
}

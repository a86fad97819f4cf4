// A kill, a power cut or a failing disk, at each file operation of a command.
import io
import sim
import server/scenarios { main_host, power_loss, read_file, run_command, write_file }
import ./scene {
  adding, file_of, journal_text, kept_on, limit_rows, meet, on_machine, sound, stories, tell,
  three_drives, unfinished,
}

fn has_bytes(drive: Str, title: Str) -> Bool {
  read_file(file_of(drive, title)) is not none
    or read_file("{drive}/recordings/.incoming") is not none
}

test "whatever fails in a copy, a withdrawal waits for the drive that got any of it"
    with scenarios {
  set_time_limit(120s)
  on_machine(() => {
    three_drives()
    tell("school", "Raven")
    simulate(() => _ = run_command("meet hall school"))
    power_loss()
    expect kept_on("Raven").starts_with("school")
    expect read_file(file_of("hall", "Raven")) is none or kept_on("Raven") == "school hall"

    _ = stories("withdraw school Raven")
    _ = meet("school")
    if has_bytes("hall", "Raven") { expect unfinished("school") == [`"Raven" waiting for hall`] }

    _ = meet("school hall")
    expect not has_bytes("hall", "Raven") and unfinished("school").is_empty()
  })
}

test "whatever fails in a removal, it isn't confirmed before it has happened" with scenarios {
  set_time_limit(120s)
  on_machine(() => {
    three_drives()
    tell("school", "Raven")
    _ = meet("school hall")
    _ = stories("withdraw school Raven")
    simulate(() => _ = run_command("meet school hall"))
    power_loss()
    for drive in ["school", "hall"] {
      if has_bytes(drive, "Raven") { expect unfinished("school").any(row => row.contains(drive)) }
    }

    _ = meet("school hall")
    power_loss()
    expect kept_on("Raven") == "" and unfinished("hall").is_empty()
  })
}

test "whatever fails while room is made, two copies are left" with scenarios {
  set_time_limit(120s)
  on_machine(() => {
    three_drives()
    tell("school", "Raven")
    _ = meet("school hall")
    _ = stories("space school 0")
    simulate(() => _ = run_command("meet school hall archive"))
    power_loss()
    expect kept_on("Raven").words().count() >= 2

    _ = meet("school hall archive")
    expect kept_on("Raven") == "hall archive"
  })
}

test "whatever fails in an add, it's kept if it said so, and can be run again" with scenarios {
  set_time_limit(120s)
  on_machine(() => {
    three_drives()
    command = adding("school", "Raven")
    outcome = simulate(() => run_command(command))
    power_loss()
    if outcome.exit_code == 0 { expect kept_on("Raven") == "school" }
    if has_bytes("school", "Raven") { expect stories("list school").contains("Raven") }

    _ = stories(command)
    expect meet("school hall") == [`copied "Raven" from school to hall`]
  })
}

test "a copy that was just made by hand outlasts a power cut, once another has gone for it"
    with scenarios {
  on_machine(() => {
    three_drives(copies: 1)
    tell("school", "Raven")
    _ = stories(each("space school 0", "allow school Raven hall"))

    // Like `cp`, this leaves the bytes in the system's cache.
    main_host().run_function(() => {
      folder = io.Folder.open_to_edit(".")
      folder.make_folders("hall/recordings")
      folder.save(file_of("hall", "Raven"), sound("Raven"), durable: false)
    })

    _ = meet("school hall")
    main_host().edit_disk(disk => disk.restart(0))
    expect kept_on("Raven") == "hall"
  })
}

test "wherever a merge stops, a withdrawal waits for the drive that the recording was added on"
    with scenarios {
  on_machine(() => {
    three_drives()
    tell("school", "Raven")
    heard = journal_text("hall")
    all = journal_text("school")
    news = all.lines()[1..].filter(line => not heard.contains(line))
    write_file("hall/journal", heard + news[..each(0..=news.size)].map(line => "{line}\n").join(""))

    outcome = run_command("withdraw hall 8735cb147f25")
    if outcome.exit_code == 0 {
      expect unfinished("hall").any(row => row.ends_with("waiting for school"))
    } else {
      expect outcome.stderr.contains("no known recording")
    }
  })
}

test "whatever fails, a limit isn't finished with a recording outside it, and costs no last copy"
    with scenarios {
  set_time_limit(120s)
  on_machine(() => {
    three_drives(copies: 1)
    tell("school", "Raven", "school")
    _ = stories("limit school Aana school hall")
    _ = meet("school hall")
    tell("archive", "Loon")
    simulate(() => _ = run_command("meet school archive"))
    power_loss()
    expect kept_on("Loon") != ""
    for drive in ["school", "archive"] {
      if has_bytes("archive", "Loon") {
        expect limit_rows(drive).all(row => row.contains("waiting for archive"))
      }
    }

    _ = meet("school archive")
    expect kept_on("Loon") == "school" and limit_rows("school") == ["Aana hall, school finished"]
  })
}

test "wherever a merge stops, a limit waits for a drive whose recording isn't known to be hers yet"
    with scenarios {
  on_machine(() => {
    three_drives()
    tell("school", "Raven", "school")
    _ = stories("limit school Aana school hall")
    _ = meet("school hall")
    tell("archive", "Loon", "archive")
    heard = journal_text("hall")
    _ = meet("school archive")
    all = journal_text("school")
    news = all.lines()[1..].filter(line => not heard.contains(line))
    write_file("hall/journal", heard + news[..each(0..=news.size)].map(line => "{line}\n").join(""))
    expect limit_rows("hall") == ["Aana hall, school waiting for archive"]
  })
}

// What the commands have in common: which drives can meet, how news and settings travel, wrong
// command lines, and commands that fail or run at once.
import server/scenarios {
  check_all_or_nothing, check_concurrent, read_file, run_command, write_file,
}
import ./scene { journal_text, on_machine, refusal_of, stories, tell, three_drives }

test "news travels from drive to drive" with scenarios {
  on_machine(() => {
    three_drives()
    _ = stories("copies archive 3")
    _ = stories("space archive 2k")
    _ = stories("meet archive school")
    expect not stories("status hall").contains("archive")

    _ = stories("meet hall school")
    expect stories("status hall") == """
      0 recordings. The project wants 3 copies of each.

      Drives:
        archive  at archive  0 B of 2.0 kB  away
        hall     at hall     0 B of 1.0 kB  here
        school   at school   0 B of 1.0 kB  away

      No drive needs fetching.

      """
  })
}

test "of two counts that were set apart, the larger stands" with scenarios {
  on_machine(() => {
    three_drives()
    _ = stories("copies school 3")
    _ = stories("copies hall 1")
    expect stories("meet hall school").contains("wants 3 copies")
    _ = stories("copies hall 1")
    expect stories("meet hall school").contains("wants 1 copy")
  })
}

test "status writes nothing, and nor does a second meeting" with scenarios {
  on_machine(() => {
    three_drives()
    before = read_file("hall/journal")
    _ = stories("status hall archive")
    expect read_file("hall/journal") == before

    _ = stories("meet hall archive")
    merged = read_file("hall/journal")
    _ = stories("meet hall archive")
    expect merged != before and read_file("hall/journal") == merged
  })
}

test "only different drives of one project can meet" with scenarios {
  on_machine(() => {
    three_drives()
    _ = stories("init other --place city --space 1k")
    write_file("clone/journal", journal_text("hall"))
    write_file("empty/note", "")
    expect refusal_of("meet hall other") == "city and hall belong to different projects"
    expect refusal_of("meet hall ./hall") == "./hall is named twice"
    expect refusal_of("meet hall clone") == "two of these folders are copies of the drive hall"
    expect refusal_of("meet hall empty") == "empty has no journal. Is the drive connected?"
    expect refusal_of("init hall --place hall --space 1k") == "hall already has a journal"
    expect refusal_of("join new --from hall --place SCHOOL --space 1k")
      == "there's already a drive named SCHOOL. Choose another with --name"
  })
}

test "a wrong command line exits with 2" with scenarios {
  on_machine(() => {
    expect run_command("init a --place a --space 1k --copies 0").exit_code == 2
    expect run_command("init a --place a --space -1").exit_code == 2
    expect run_command("init a --place ' ' --space 1k").exit_code == 2
    expect run_command("meet").exit_code == 2

    // Leaving out the places mustn't pass for a withdrawal.
    expect run_command("allow a Raven").exit_code == 2
    expect run_command("add a a.wav --title Raven --storyteller Aana").exit_code == 2
    for reach in [
      "",
      "hall --nowhere",
      "hall --lift",
      "--nowhere --lift",
      "hall --nowhere --lift",
    ] {
      expect run_command("limit a Aana {reach}").exit_code == 2
    }
  })
}

test "an option that takes one value can't be given twice, even with the same one" with scenarios {
  on_machine(() => {
    three_drives()
    tell("school", "Raven")
    write_file("owl.wav", "owl story\n")
    before = read_file("school/journal")
    command = each(
      "init new --place shed --space 1k --name shed --copies 2",
      "join new --from school --place shed --space 1k --name shed",
      "add school owl.wav --title Owl --storyteller Aana --allow school --allow hall",
      "list school --storyteller Aana",
    )
    words = command.words().list()
    for at, option in words {
      if not option.starts_with("--") or option == "--allow" { continue }

      other = if option == "--storyteller" { "Taata" } else { "3" }
      for again in ["{option} {words[at + 1]}", "{option} {other}", "{option}={other}"] {
        outcome = run_command("{command} {again}")
        expect outcome.exit_code == 2 and outcome.stdout == ""
        expect outcome.stderr.contains("{option} was given twice")
      }
    }

    expect read_file("school/journal") == before and read_file("new/journal") is none
    _ = stories(command)
  })
}

test "an option that takes no value can be repeated" with scenarios {
  on_machine(() => {
    three_drives()
    tell("school", "Raven")
    expect stories("meet school --verify --verify").starts_with("verified 1 copy")
    expect stories("meet school --accept-damage --accept-damage").contains("Nothing was copied")
    expect stories("limit school Aana --nowhere --nowhere").contains("are withdrawn")
    expect stories("limit school Aana --lift --lift").contains("have no limit")
  })
}

test "whatever fails, a setting is the old one or the new one" with scenarios {
  on_machine(() => {
    three_drives()
    check_all_or_nothing("copies school 3", reads: ["status school"], ignored_files: [
      "school/journal",
    ])
  })
}

table Concurrent | arguments: Str {
  copies         | "copies school 3"
  withdraw       | "withdraw school Raven"
  limit          | "limit school Aana school"
  meet           | "meet hall school"
  status         | "status school hall"
}

test "two commands at once act as if one ran after the other" with scenarios {
  set_time_limit(120s)
  on_machine(() => {
    three_drives()
    tell("school", "Raven")
    check_concurrent(
      each(Concurrent.all).arguments,
      each(Concurrent.all).arguments,
      reads: ["status school", "status hall", "list hall"],
      busy: ["is busy"],
    )
  })
}

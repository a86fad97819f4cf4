// Being done with a drive that's gone for good.
import server/scenarios { check_all_or_nothing, check_concurrent, read_file }
import ./scene {
  id_of, kept_on, limit_rows, meet, on_machine, refusal_of, retire, roll_call, stories, tell,
  three_drives, unfinished, with_raven_copied_to,
}

// KEPT ON, for the first recording.
fn listed_on(drives: Str) -> Text {
  lines = stories("list {drives}").lines()
  lines[1][lines[0].size - "KEPT ON".size..]
}

test "only a drive that's marked as lost can be retired" with scenarios {
  on_machine(() => {
    with_raven_copied_to("hall")
    _ = stories("lost hall archive")
    before = read_file("school/journal")
    name = each("archive", "school")
    expect refusal_of("retire school {name}") == "{name} isn't marked as lost"
    expect refusal_of("retire school hal") == "no known drive is called hal"
    expect read_file("school/journal") == before
  })
}

test "a retired drive leaves the report and the list, whatever is repeated" with scenarios {
  on_machine(() => {
    with_raven_copied_to("hall")
    _ = stories("lost school hall")
    expect listed_on("school") == "hall (lost), school"
    for _ in 0..2 {
      expect stories("retire school HALL") == "hall is retired.\n"
      expect stories("lost school hall")
        == "The copies on hall won't count unless it turns up again.\n"
      expect roll_call("school") == "archive away, school here" and listed_on("school") == "school"
    }

    expect listed_on("archive") == "hall, school"
    _ = stories("lost archive hall")
    expect meet(each("school archive", "archive school"))
      == [`copied "Raven" from school to archive`]
    expect roll_call("archive") == "archive here, school away"
    expect listed_on("archive") == "archive, school" and kept_on("Raven") == "school hall archive"
  })
}

test "a retired drive's place can still be named" with scenarios {
  on_machine(() => {
    with_raven_copied_to("hall")
    retire("school", "hall")
    tell("school", "Seal", "school hall")
    expect stories("allow school Raven school hall").contains("may be kept at hall, school.\n")
    expect stories("limit school Aana hall").contains("may be kept only at hall.\n")
  })
}

test "no copy goes on the strength of one on a retired drive" with scenarios {
  on_machine(() => {
    with_raven_copied_to("hall")
    _ = stories("allow hall Raven hall")
    _ = meet("hall archive")
    retire("archive", "hall")
    _ = stories("copies school 1")
    _ = stories("space school 0")
    expect meet("school archive").is_empty() and kept_on("Raven") == "school hall"
  })
}

test "withdrawals and limits still wait for a retired drive, which may yet turn up" with scenarios {
  on_machine(() => {
    with_raven_copied_to("hall")
    retire("school", "hall")
    retire("school", "archive")
    _ = stories(each("withdraw school Raven", "allow school Raven school hall"))
    _ = stories("limit school Aana school hall")
    _ = meet("school")
    expect unfinished("school") == [`"Raven" waiting for hall (lost)`]
    expect limit_rows("school") == ["Aana hall, school waiting for archive (lost), hall (lost)"]
    expect stories("status school").ends_with("No drive needs fetching.\n")

    _ = meet("school hall archive")
    expect unfinished("school").is_empty()
      and limit_rows("school") == ["Aana hall, school finished"]
  })
}

test "a retired drive that turns up is neither lost nor retired, and its copies count"
    with scenarios {
  on_machine(() => {
    with_raven_copied_to("hall")
    retire("school", "hall")
    expect roll_call("school hall") == "archive away, hall here, school here"
    expect roll_call("school") == "archive away, school here"

    _ = meet("school hall")
    expect meet("school archive").is_empty() and listed_on("archive") == "hall, school"
    expect roll_call("archive") == "archive here, hall away, school away"
    expect refusal_of("retire archive hall") == "hall isn't marked as lost"

    _ = stories("lost archive hall")
    expect roll_call("archive") == "archive here, hall lost, school away"
  })
}

test "a drive that was retired in one place and seen in another stays retired, until it's connected"
    with scenarios {
  on_machine(() => {
    with_raven_copied_to("hall")
    _ = stories("lost archive hall")
    _ = meet("school archive")
    _ = stories("retire school hall")
    _ = meet("archive hall")
    _ = meet(each("school archive", "archive school"))
    expect roll_call("school") == "archive away, school here"
    expect roll_call("archive") == "archive here, school away"

    _ = meet("hall archive")
    _ = meet("archive school")
    expect roll_call("school") == "archive away, hall away, school here"
  })
}

test "whatever fails, a drive is retired or is still just lost" with scenarios {
  on_machine(() => {
    with_raven_copied_to("hall")
    _ = stories("lost school hall")
    check_all_or_nothing(
      "retire school hall",
      reads: ["status school", "list school"],
      ignored_files: ["school/journal"],
    )
  })
}

test "retiring a drive while another command runs acts as if one ran after the other"
    with scenarios {
  set_time_limit(120s)
  on_machine(() => {
    with_raven_copied_to("hall")
    _ = stories("lost school hall")
    check_concurrent(
      "retire school hall",
      each("retire school hall", "lost school hall", "meet hall school", "meet archive school"),
      reads: ["status school", "status archive", "list school"],
      busy: ["is busy"],
    )
  })
}

test "a name is free once its drive is retired, and then means the new drive" with scenarios {
  on_machine(() => {
    with_raven_copied_to("hall")
    joining = "join new --from school --place hall --space 1k"
    taken = "there's already a drive named hall. Choose another with --name"
    _ = stories("lost school hall")
    expect refusal_of(joining) == taken
    _ = stories("retire school hall")
    expect refusal_of("join new --from {each("archive", "hall")} --place hall --space 1k") == taken

    _ = stories(joining)
    expect refusal_of("join newer --from school --place hall --space 1k") == taken
    expect refusal_of("retire school hall") == "hall isn't marked as lost"
    expect refusal_of("lost new hall") == "hall is right here"
    expect stories("retire school {id_of("hall")}") == "hall is retired.\n"
    expect meet("school new") == [`copied "Raven" from school to hall`]
    expect roll_call("school") == "archive away, hall away, school here"
    expect listed_on("school") == "hall, school"

    // The new drive can't confirm for the old one.
    _ = stories("withdraw school Raven")
    _ = meet("school new")
    expect unfinished("school") == [`"Raven" waiting for hall (lost)`]
  })
}

test "retiring can be repeated, however many drives have had the name" with scenarios {
  on_machine(() => {
    with_raven_copied_to("hall")
    retire("school", "hall")
    for number, name in ["HALL", "Hall", "hALL"] {
      _ = stories("join new{number} --from school --name {name} --place hall --space 1k")
      retire("school", name)
      expect stories("retire school hall") == "{name} is retired.\n"
    }

    expect roll_call("school") == "archive away, school here"
  })
}

test "the hall's drive is replaced, and the school's spare turns up again" with scenarios {
  on_machine(() => {
    three_drives(space: 1_000_000)
    _ = stories("join spare --from school --name spare --place school --space 1M")
    _ = meet("school hall archive")
    tell("school", "Raven", "archive hall school", bytes: "raven story\n")
    tell("hall", "Whale", "hall", teller: "Taata", bytes: "whale story\n")
    _ = meet("school hall")
    tell("spare", "Seal", "hall school", teller: "Taata", bytes: "seal story\n")
    _ = meet("school spare")
    for name in ["hall", "spare"] { _ = stories("lost school {name}") }

    expect refusal_of("retire school archive").contains("lost")
    expect stories("retire school HALL") == "hall is retired.\n"
    expect stories("retire school spare") == "spare is retired.\n"
    expect stories("meet school archive") == """
      copied "Raven" (ea9c480effb6) from school to archive
      3 recordings. The project wants 2 copies of each.

      Drives:
        archive  at archive  12 B of 1.0 MB  here
        school   at school   23 B of 1.0 MB  here

      Short of copies:
        "Whale" (58245279d5af)  0 of 2  allowed at hall
        "Seal" (5565a4bc6996)   1 of 2  allowed at hall, school

      No drive needs fetching.

      """
    expect stories("list archive") == """
      ID            TITLE  STORYTELLER  SIZE  ALLOWED AT             KEPT ON
      ea9c480effb6  Raven  Aana         12 B  archive, hall, school  archive, school
      5565a4bc6996  Seal   Taata        11 B  hall, school           school
      58245279d5af  Whale  Taata        12 B  hall                   no drive

      """
    expect stories("join new --from archive --place hall --space 1M")
      == "hall has joined the project, at hall.\n"
    expect stories("meet archive new spare") == """
      3 recordings. The project wants 2 copies of each.

      Drives:
        archive  at archive  12 B of 1.0 MB  here
        hall     at hall     0 B of 1.0 MB   here
        school   at school   23 B of 1.0 MB  away
        spare    at school   11 B of 1.0 MB  here

      Short of copies:
        "Whale" (58245279d5af)  0 of 2  allowed at hall

      No drive needs fetching.

      """
    expect stories("lost archive hall")
      == "The copies on hall won't count unless it turns up again.\n"
    expect roll_call("archive") == "archive here, hall lost, school away, spare away"
  })
}

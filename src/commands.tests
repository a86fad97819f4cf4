// Putting recordings in, getting them out, and recording wishes.
import server/scenarios { check_all_or_nothing, read_file, write_file }
import ./scene {
  adding, file_of, kept_on, on_machine, refusal_of, rows, sound, stories, tell, three_drives,
  unfinished,
}

test "a recording comes back as it went in" with scenarios {
  on_machine(() => {
    three_drives()
    tell("school", "Raven", "school HALL school")
    expect stories("list school") == """
      ID            TITLE  STORYTELLER  SIZE   ALLOWED AT    KEPT ON
      8735cb147f25  Raven  Aana         100 B  hall, school  school

      """
    _ = stories("get school raven by-title.wav")
    _ = stories("get school 8735cb147f25 by-id.wav")
    expect read_file("by-title.wav") == sound("Raven") and read_file("by-id.wav") == sound("Raven")
    expect refusal_of("get school Raven by-id.wav") == "by-id.wav: it already exists"
  })
}

test "a recording isn't saved on the drive that it came from" with scenarios {
  on_machine(() => {
    three_drives()
    tell("hall", "Raven", "school hall")
    out = each("hall/listen.wav", "hall/recordings/../listen.wav", "school/../hall/listen.wav")
    expect refusal_of("get hall Raven {out}").contains("inside")
    expect read_file("hall/listen.wav") is none

    for beside in ["hall/../listen.wav", "hall.wav"] { _ = stories("get hall Raven {beside}") }
    expect read_file("listen.wav") == sound("Raven") and read_file("hall.wav") == sound("Raven")
  })
}

test "a saved file comes with the places that every standing wish names" with scenarios {
  on_machine(() => {
    three_drives()
    tell("school", "Raven", "school hall")
    _ = stories("meet school hall")
    expect stories("get hall Raven hall/../listen.wav") == """
      Saved "Raven" (8735cb147f25) as hall/../listen.wav.
      No withdrawal reaches that file. Keep it only at hall, school.

      """
    _ = stories("allow hall Raven school hall")
    _ = stories("allow school Raven school archive")
    _ = stories("meet school hall")
    expect stories("get school Raven again.wav").ends_with("Keep it only at school.\n")
  })
}

test "a place is the same however its accents are typed" with scenarios {
  on_machine(() => {
    _ = stories("init school --place Utqia\u{121}vik --space 1k")
    tell("school", "Raven", "utqiag\u{307}vik")
  })
}

test "a recording isn't added against its wishes, or without room" with scenarios {
  on_machine(() => {
    three_drives(space: 199)
    expect refusal_of(adding("school", "Raven", "hall"))
      == "school is at school, where this recording isn't allowed"
    expect refusal_of(adding("school", "Raven", "school hal")) == "no known drive is kept at hal"
    expect kept_on("Raven") == "" and not stories("list school").contains("Raven")

    tell("school", "Raven", "school")
    expect refusal_of(adding("school", "Raven", "school hall")).contains("has other wishes")
    expect refusal_of(adding("school", "Whale")) == "school has no room for 100 B"
  })
}

test "a folder isn't added, and is called a folder" with scenarios {
  on_machine(() => {
    three_drives()
    write_file("tapes/notes.txt", "side A\n")
    before = read_file("school/journal")
    expect refusal_of("add school tapes --title Whale --storyteller Aana --allow school")
      .contains("folder")
    expect read_file("school/journal") == before
  })
}

test "a damaged copy isn't handed out, and adding the original mends it" with scenarios {
  on_machine(() => {
    three_drives(space: 100)
    tell("school", "Raven")
    write_file(file_of("school", "Raven"), sound("Ravel"))
    expect refusal_of("get school Raven out.wav").ends_with("on school is damaged")
    expect read_file("out.wav") is none

    tell("school", "Raven")
    expect kept_on("Raven") == "school"
  })
}

test "a title that two recordings share names neither" with scenarios {
  on_machine(() => {
    three_drives()
    tell("school", "Raven")
    tell("school", "RAVEN")
    expect refusal_of("get school Raven out.wav")
      == "2 recordings are called Raven. Name one by its id"
    expect refusal_of("get school Whale out.wav") == "no known recording is called Whale"
  })
}

test "a withdrawn recording is listed, and can't be taken out or added again" with scenarios {
  on_machine(() => {
    three_drives()
    tell("school", "Raven")
    expect stories("withdraw school Raven") == """
      "Raven" (8735cb147f25) is withdrawn.
      It stays on school until `meet` removes it there.

      """
    expect unfinished("school") == [`"Raven" waiting for school`]
    expect refusal_of("get school Raven out.wav").ends_with("isn't allowed at school")
    expect refusal_of(adding("school", "Raven")).contains("has other wishes")

    // It's still withdrawn from the hall and the archive.
    expect stories("allow school Raven school") == """
      "Raven" (8735cb147f25) may be kept at school.
      The withdrawal waits for a `meet` with school.

      """
    _ = stories("meet school")
    expect unfinished("school").is_empty() and kept_on("Raven") == "school"
  })
}

test "each unfinished withdrawal has a line, with all the drives that it waits for" with scenarios {
  on_machine(() => {
    three_drives()
    for title in ["Raven", "Tulugaġa", "Seal"] { tell("school", title) }
    _ = stories("meet school hall")
    _ = stories("withdraw school Raven")
    _ = stories("allow school Tulugaġa hall")
    expect stories("status school").contains("""

      Unfinished withdrawals:
        "Raven" (8735cb147f25)     waiting for hall, school
        "Tulugaġa" (d4ba302e44d6)  waiting for hall, school, once an allowed drive has verified a copy

      Short of copies:
      """)
  })
}

test "the same recording, added twice with different wishes, is a question to ask" with scenarios {
  on_machine(() => {
    three_drives()
    tell("school", "Raven", "school")
    tell("hall", "Raven", "school hall")
    expect rows(stories("meet school hall"), "Wishes that disagree")
      == [`"Raven" ask Aana: hall, school OR school`]

    _ = stories("allow hall Raven hall school")
    expect rows(stories("meet school hall"), "Wishes that disagree").is_empty()
  })
}

test "whatever fails, a withdrawal that was reported is kept" with scenarios {
  on_machine(() => {
    three_drives()
    tell("school", "Raven")
    command = each("withdraw school Raven", "limit school Aana --nowhere")
    check_all_or_nothing(command, reads: ["list school"], ignored_files: ["school/journal"])
  })
}

fn titles_by(teller: Str, drives: Str) -> List<Text> {
  listed = stories("list {drives} --storyteller {teller}").lines()
  listed[1..].map(row => Text(row.words().list()[1]))
}

test "one storyteller's recordings are listed, however her name is typed" with scenarios {
  on_machine(() => {
    three_drives()
    tell("school", "Raven", teller: "A\u{121}naq")
    tell("school", "Seal", teller: "Taata")
    tell("hall", "Loon", "hall", teller: "AG\u{307}NAQ")
    expect titles_by("a\u{121}naq", "school hall") == ["Loon", "Raven"]
    expect refusal_of("list school --storyteller Agnaq") == "no known recording is told by Agnaq"
  })
}

test "the same bytes belong to two storytellers only if they were added apart" with scenarios {
  on_machine(() => {
    three_drives()
    tell("school", "Raven")
    before = read_file("school/journal")
    expect refusal_of(adding("school", "Raven", teller: "Taata"))
      == `that's "Raven" (8735cb147f25), which is told by Aana`
    expect read_file("school/journal") == before
    expect refusal_of("list school --storyteller Taata") == "no known recording is told by Taata"

    tell("hall", "Raven", "hall", teller: "Taata")
    expect titles_by(each("Aana", "Taata"), each("school hall", "hall school")) == ["Raven"]
  })
}

test "bytes can be added again under any name that they belong to" with scenarios {
  on_machine(() => {
    three_drives()
    tell("school", "Raven", "school hall", bytes: "raven story\n")
    _ = stories("meet school hall")
    again = "add school Raven.wav --title Crow --allow hall --allow school --storyteller"
    expect refusal_of("{again} Taata").contains("Aana")
    expect stories("{again} AANA") == "\"Raven\" (ea9c480effb6) is on school.\n"
    expect stories("list school") == """
      ID            TITLE  STORYTELLER  SIZE  ALLOWED AT    KEPT ON
      ea9c480effb6  Raven  Aana         12 B  hall, school  hall, school

      """

    tell("school", "Seal")
    tell("hall", "Seal", teller: "Taata")
    _ = stories("meet school hall")
    for teller in ["aana", "TAATA"] { tell("school", "Seal", teller: teller) }
    expect refusal_of(adding("school", "Seal", teller: "Amau")).ends_with("told by Aana")
  })
}

// One wish for all of a storyteller's recordings.
import server/scenarios { read_file, write_file }
import ./scene {
  adding, file_of, kept_on, limit_rows, meet, on_machine, refusal_of, rows, sound, stories, tell,
  three_drives, unfinished, with_raven_copied_to,
}

fn short_of_copies(drives: Str) -> List<Text> {
  rows(stories("status {drives}"), "Short of copies")
}

test "a limit says what it has recorded, and changes no file" with scenarios {
  on_machine(() => {
    with_raven_copied_to("archive")
    tell("school", "Whale")
    tell("school", "Seal", teller: "Taata")
    expect stories("limit school AANA school HALL school") == """
      AANA's recordings (2 known) may be kept only at hall, school.
      The withdrawal waits for a `meet` with archive, hall, school.

      """
    expect stories("limit school Taata --nowhere") == """
      Taata's recordings (1 known) are withdrawn.
      The withdrawal waits for a `meet` with archive, hall, school.

      """
    expect stories("limit school aana --lift") == "aana's recordings (2 known) have no limit.\n"
    expect kept_on("Raven") == "school archive" and kept_on("Seal") == "school"
  })
}

test "a limit needs a known storyteller and known places" with scenarios {
  on_machine(() => {
    with_raven_copied_to("archive")
    before = read_file("school/journal")
    expect refusal_of("limit school Ana {each("hall", "--nowhere", "--lift")}")
      == "no known recording is told by Ana"
    expect refusal_of("limit school Aana school hal") == "no known drive is kept at hal"
    expect read_file("school/journal") == before
  })
}

test "a limit binds a recording that was added where it wasn't known, and nobody else's"
    with scenarios {
  on_machine(() => {
    with_raven_copied_to("archive")
    tell("hall", "Whale")
    tell("hall", "Seal", teller: "Taata")
    _ = stories("limit school Aana school hall")
    _ = meet("school archive")
    expect meet("hall archive") == [`copied "Seal" from hall to archive`]
    expect kept_on("Raven") == "school" and kept_on("Whale") == "hall"
  })
}

test "every list of places shows what a limit leaves, and a lift gives the rest back"
    with scenarios {
  on_machine(() => {
    with_raven_copied_to("archive")
    _ = stories("limit school Aana school hall")
    expect stories("list school").contains("100 B  hall, school  archive, school")
    expect short_of_copies("school") == [`"Raven" 1 of 2 allowed at hall, school`]
    expect stories("get school Raven out.wav").ends_with("Keep it only at hall, school.\n")
    _ = stories("allow hall Raven archive school")
    _ = stories("allow school Raven archive hall school")
    expect rows(stories("status school hall"), "Wishes that disagree")
      == [`"Raven" ask Aana: hall, school OR school`]

    _ = meet("school hall archive")
    _ = stories("limit school Aana --lift")
    expect meet("school archive") == [`copied "Raven" from school to archive`]
  })
}

test "`get` doesn't read from a drive outside the limit" with scenarios {
  on_machine(() => {
    with_raven_copied_to("archive")
    _ = stories("limit archive Aana school")
    expect refusal_of("get archive Raven out.wav").ends_with("isn't allowed at archive")
  })
}

test "`add` is refused outside the limit, whoever's name the same bytes are given" with scenarios {
  on_machine(() => {
    with_raven_copied_to("archive")
    _ = stories("limit archive aana hall school")
    if each(false, true) {
      _ = stories("limit hall Aana --lift")
      _ = meet("hall archive")
    }

    before = read_file("archive/journal")
    for command in [
      adding("archive", "Fox", teller: "AANA"),
      adding("archive", "Raven", teller: "Taata"),
    ] {
      expect refusal_of(command).ends_with("'s limit leaves out")
    }

    expect read_file("archive/journal") == before and kept_on("Fox") == ""
    tell("archive", "Fox", teller: "Taata")
  })
}

test "`add` and `allow` record the places as typed, and say which are left out" with scenarios {
  on_machine(() => {
    with_raven_copied_to("archive")
    _ = stories("limit school AANA school")
    for _ in 0..2 {
      expect stories(adding("school", "Whale"))
        .ends_with("is on school.\nAANA's limit leaves out archive, hall.\n")
    }

    expect stories("allow school Whale school").ends_with("with school.\n")
    expect stories("allow school Whale school hall") == """
      "Whale" (12d1019f9bc0) may be kept at school.
      The withdrawal waits for a `meet` with school.
      AANA's limit leaves out hall.

      """
    _ = stories("limit school Aana --lift")
    expect short_of_copies("school") == [`"Whale" 1 of 2 allowed at hall, school`]
  })
}

test "a recording that's left with no place keeps its copies, and moves once it has one"
    with scenarios {
  on_machine(() => {
    with_raven_copied_to("archive")
    _ = stories("allow school Raven archive school")
    _ = stories("limit school Aana hall")
    _ = stories("space school 0")
    expect meet("school hall archive").is_empty() and kept_on("Raven") == "school archive"
    expect unfinished("hall") == [`"Raven" waiting for archive, school, once a place is allowed`]

    _ = stories("allow hall Raven hall")
    _ = meet("school hall archive")
    expect kept_on("Raven") == "hall"
  })
}

test "--nowhere removes the last copy, and `allow` doesn't undo it" with scenarios {
  on_machine(() => {
    with_raven_copied_to("archive")
    _ = stories("limit school Aana --nowhere")
    expect stories("allow school Raven school") == """
      "Raven" (8735cb147f25) is withdrawn.
      It stays on archive, school until `meet` removes it there.
      Aana's limit leaves out school.

      """
    _ = meet("school archive")
    expect kept_on("Raven") == "" and short_of_copies("school").is_empty()
  })
}

test "no copy goes for a limit on the strength of one that was read before it" with scenarios {
  on_machine(() => {
    with_raven_copied_to("archive")
    _ = meet("school archive --verify")
    _ = stories("limit school Aana archive")
    _ = stories(each("limit archive Aana school", "allow archive Raven school"))
    expect meet("school").is_empty() and meet("archive").is_empty()
    expect meet("school archive").is_empty() and kept_on("Raven") == "school archive"
  })
}

test "while limits disagree, a copy goes only where all allow, and is removed where all forbid"
    with scenarios {
  on_machine(() => {
    with_raven_copied_to("archive")
    _ = stories("limit school Aana school hall")
    _ = stories("limit hall Aana --nowhere")
    expect meet("school hall archive") == [`removed "Raven" from archive, as wished`]
    expect unfinished("hall") == [`"Raven" waiting for school, once the wishes agree`]
    expect short_of_copies("hall") == [`"Raven" 0 of 2 allowed at nowhere OR hall, school`]

    _ = stories("limit archive Aana school hall")
    expect meet("school hall archive") == [`copied "Raven" from school to hall`]
  })
}

test "bytes that two storytellers added apart are bound by both limits" with scenarios {
  on_machine(() => {
    three_drives(copies: 3)
    _ = meet("school hall archive")
    tell("school", "Raven")
    tell("archive", "Raven", teller: "Taata")
    _ = stories("limit school Aana school hall")
    _ = stories("limit archive Taata archive hall")
    _ = meet("school hall archive")
    expect kept_on("Raven") == "hall"
    expect stories("allow hall Raven school hall archive")
      .ends_with("at hall.\nAana's limit leaves out archive.\nTaata's limit leaves out school.\n")

    _ = stories("limit hall {each("Aana", "Taata")} --nowhere")
    expect meet("hall") == [`removed "Raven" from hall, as wished`]
  })
}

test "each limit waits for every drive to be at a meeting, even one that's wider" with scenarios {
  on_machine(() => {
    with_raven_copied_to("archive")
    for places in ["archive, school", "archive, school", "archive, hall, school"] {
      _ = stories("limit school Aana {places.replace(",", "")}")
      expect limit_rows("school hall archive")
        == ["Aana {places} waiting for archive, hall, school"]
      expect meet(each("school", "school --accept-damage")).is_empty()
      expect limit_rows("school") == ["Aana {places} waiting for archive, hall"]
      expect unfinished("school").is_empty()

      expect meet("school archive").is_empty() and meet("archive hall").is_empty()
      expect limit_rows("school") == ["Aana {places} waiting for hall"]
      expect limit_rows("hall") == ["Aana {places} finished"]
      _ = meet("school hall")
    }

    before = read_file("school/journal")
    _ = meet("school hall")
    expect read_file("school/journal") == before

    _ = stories("limit school Aana --lift")
    expect not stories("status school").contains("limits")
  })
}

test "a drive hears a limit by joining, but the one that it joins from doesn't" with scenarios {
  on_machine(() => {
    with_raven_copied_to("archive")
    _ = stories("limit school Aana archive school")
    _ = stories("join spare --from school --name spare --place hall --space 1k")
    _ = stories("join early --from hall --name early --place hall --space 1k")
    expect limit_rows(each("school", "spare"))
      == ["Aana archive, school waiting for archive, hall, school"]
    _ = meet("school hall archive")
    expect limit_rows("school") == ["Aana archive, school waiting for early"]
  })
}

test "a limit waits for a drive that has heard, while it holds a recording outside it"
    with scenarios {
  on_machine(() => {
    with_raven_copied_to("archive")
    _ = stories("limit school Aana archive school")
    write_file(file_of("hall", "Raven"), sound("Raven"))
    _ = meet("school hall archive --accept-damage")
    expect limit_rows("school") == ["Aana archive, school waiting for hall"]
    expect unfinished("school")[0].starts_with(`"Raven" waiting for hall,`)

    _ = meet("school hall")
    expect limit_rows("school") == ["Aana archive, school finished"]

    // A recording's own wish isn't the limit's business.
    _ = stories("withdraw school Raven")
    expect limit_rows("school") == ["Aana archive, school finished"]
  })
}

test "limits are listed by name, and those that disagree with a lift last" with scenarios {
  on_machine(() => {
    with_raven_copied_to("archive")
    tell("school", "Seal", "school", teller: "Taata")
    _ = stories("limit school Taata school")
    _ = stories("limit school aana school")
    _ = stories("limit hall aana --lift")
    _ = stories("limit archive aana --nowhere")
    expect stories("meet school hall archive").contains("""
        school   at school   200 B of 1.0 kB  here

      Storytellers' limits:
        aana   nowhere OR school OR anywhere  waiting for archive, school
        Taata  school                         finished

      Unfinished withdrawals:
      """)
  })
}

test "Aana keeps none of hers at the archive, and Taata withdraws them all" with scenarios {
  on_machine(() => {
    three_drives(space: 1_000_000)
    _ = meet("school hall")
    tell("school", "Raven", "archive hall school", bytes: "raven song\n")
    tell(
      "school",
      "Seal",
      "archive hall school",
      teller: "Taata",
      bytes: "seal hunt at the ice edge\n",
    )
    tell("archive", "Loon", "archive", bytes: "loon call\n")
    _ = meet("school archive")
    tell("hall", "Whale", "archive hall school", bytes: "whale feast\n")
    write_file("fox.wav", "fox story\n")

    expect stories("limit school Aana school hall") == """
      Aana's recordings (2 known) may be kept only at hall, school.
      The withdrawal waits for a `meet` with archive, hall, school.

      """
    expect stories("meet school archive") == """
      removed "Raven" (c05da0b67603) from archive, as wished
      3 recordings. The project wants 2 copies of each.

      Drives:
        archive  at archive  36 B of 1.0 MB  here
        hall     at hall     0 B of 1.0 MB   away
        school   at school   37 B of 1.0 MB  here

      Storytellers' limits:
        Aana  hall, school  waiting for archive, hall

      Unfinished withdrawals:
        "Loon" (c1fe6eb233f7)  waiting for archive, once a place is allowed

      Short of copies:
        "Loon" (c1fe6eb233f7)   0 of 2  allowed at nowhere
        "Raven" (c05da0b67603)  1 of 2  allowed at hall, school

      Fetch next:
        hall  from hall  to confirm 1 withdrawal, receive 1 recording

      """
    expect stories("allow archive Loon archive hall") == """
      "Loon" (c1fe6eb233f7) may be kept at hall.
      It stays on archive until `meet` removes it there.
      Aana's limit leaves out archive.

      """
    expect stories("meet hall archive") == """
      copied "Loon" (c1fe6eb233f7) from archive to hall
      removed "Loon" (c1fe6eb233f7) from archive, as wished
      4 recordings. The project wants 2 copies of each.

      Drives:
        archive  at archive  26 B of 1.0 MB  here
        hall     at hall     22 B of 1.0 MB  here
        school   at school   37 B of 1.0 MB  away

      Storytellers' limits:
        Aana  hall, school  finished

      Short of copies:
        "Loon" (c1fe6eb233f7)   1 of 2  allowed at hall
        "Raven" (c05da0b67603)  1 of 2  allowed at hall, school
        "Whale" (700f80952739)  1 of 2  allowed at hall, school

      Fetch next:
        school  from school  to supply 1 recording, receive 1 recording

      """
    expect refusal_of("add archive fox.wav --title Fox --storyteller AANA --allow archive")
      == "archive is at archive, which Aana's limit leaves out"
    expect stories("list archive --storyteller aana") == """
      ID            TITLE  STORYTELLER  SIZE  ALLOWED AT    KEPT ON
      c1fe6eb233f7  Loon   Aana         10 B  hall          hall
      c05da0b67603  Raven  Aana         11 B  hall, school  school
      700f80952739  Whale  Aana         12 B  hall, school  hall

      """
    expect stories("limit hall Taata --nowhere") == """
      Taata's recordings (1 known) are withdrawn.
      The withdrawal waits for a `meet` with archive, hall, school.

      """
    expect stories("meet hall archive") == """
      removed "Seal" (0a72fa82179a) from archive, as wished
      4 recordings. The project wants 2 copies of each.

      Drives:
        archive  at archive  0 B of 1.0 MB   here
        hall     at hall     22 B of 1.0 MB  here
        school   at school   37 B of 1.0 MB  away

      Storytellers' limits:
        Aana   hall, school  finished
        Taata  nowhere       waiting for school

      Unfinished withdrawals:
        "Seal" (0a72fa82179a)  waiting for school

      Short of copies:
        "Loon" (c1fe6eb233f7)   1 of 2  allowed at hall
        "Raven" (c05da0b67603)  1 of 2  allowed at hall, school
        "Whale" (700f80952739)  1 of 2  allowed at hall, school

      Fetch next:
        school  from school  to confirm 2 withdrawals, supply 1 recording, receive 1 recording

      """
  })
}

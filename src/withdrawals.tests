// A withdrawal from only some places, which holders at the other places have to confirm too.
import server/scenarios { write_file }
import ./scene {
  file_of, kept_on, meet, on_machine, sound, stories, tell, to_fetch, unfinished,
  with_raven_copied_to,
}

test "a narrower wish waits for a holder that could still copy to the place left out"
    with scenarios {
  on_machine(() => {
    with_raven_copied_to("hall")
    _ = stories("copies school 3")
    _ = meet("school hall")
    _ = stories("allow school Raven school hall")
    expect meet("school").is_empty()
    expect unfinished("school") == [`"Raven" waiting for hall`]
    expect to_fetch("school") == ["hall from hall to confirm 1 withdrawal"]

    // The hall hasn't heard, so its confirmation comes with news of another holder.
    expect meet("hall archive") == [`copied "Raven" from hall to archive`]
    expect meet("school hall").is_empty()
    expect unfinished("school") == [`"Raven" waiting for archive`]
    expect meet("archive hall") == [`removed "Raven" from archive, as wished`]
    expect unfinished("hall").is_empty() and kept_on("Raven") == "school hall"
  })
}

test "each holder confirms at its next meeting, without a word" with scenarios {
  on_machine(() => {
    with_raven_copied_to("hall")
    expect stories("allow school Raven school hall") == """
      "Raven" (8735cb147f25) may be kept at hall, school.
      The withdrawal waits for a `meet` with hall, school.

      """
    expect stories("meet school archive") == """
      1 recording. The project wants 2 copies of each.

      Drives:
        archive  at archive  0 B of 1.0 kB    here
        hall     at hall     100 B of 1.0 kB  away
        school   at school   100 B of 1.0 kB  here

      Unfinished withdrawals:
        "Raven" (8735cb147f25)  waiting for hall

      Fetch next:
        hall  from hall  to confirm 1 withdrawal

      """
    expect stories("meet hall archive") == """
      1 recording. The project wants 2 copies of each.

      Drives:
        archive  at archive  0 B of 1.0 kB    here
        hall     at hall     100 B of 1.0 kB  here
        school   at school   100 B of 1.0 kB  away

      No drive needs fetching.

      """
    expect stories("allow hall Raven school hall")
      == "\"Raven\" (8735cb147f25) may be kept at hall, school.\n"
  })
}

test "both kinds of holder are awaited, and a keeper is only sent for once" with scenarios {
  on_machine(() => {
    with_raven_copied_to("hall")
    expect stories("allow school Raven hall") == """
      "Raven" (8735cb147f25) may be kept at hall.
      It stays on school until `meet` removes it there.
      The withdrawal waits for a `meet` with hall.

      """
    expect stories("meet school") == """
      1 recording. The project wants 2 copies of each.

      Drives:
        archive  at archive  0 B of 1.0 kB    away
        hall     at hall     100 B of 1.0 kB  away
        school   at school   100 B of 1.0 kB  here

      Unfinished withdrawals:
        "Raven" (8735cb147f25)  waiting for hall, school, once an allowed drive has verified a copy

      Short of copies:
        "Raven" (8735cb147f25)  1 of 2  allowed at hall

      Fetch next:
        hall  from hall  to verify 1 copy that a withdrawal waits for

      """
  })
}

test "only allowing the place again ends the wait, and a holder needn't hear the wishes since"
    with scenarios {
  on_machine(() => {
    with_raven_copied_to("hall")
    _ = stories("join spare --from school --name spare --place city --space 1k")
    _ = stories("allow school Raven school hall")
    if each(false, true) { _ = meet("school hall") }
    before = unfinished("school")
    for places in ["hall school", "school hall city"] {
      _ = stories("allow school Raven {places}")
      expect unfinished("school") == before
    }

    _ = stories("allow school Raven school hall city archive")
    expect unfinished("school").is_empty()

    // To take it away again is a new withdrawal.
    _ = stories("allow school Raven school hall city")
    expect unfinished("school") == [`"Raven" waiting for hall, school`]
  })
}

test "a wish that was made apart doesn't allow the place again" with scenarios {
  on_machine(() => {
    with_raven_copied_to("hall")
    _ = stories("allow school Raven school hall")
    _ = stories("allow archive Raven school hall archive")
    _ = meet("school archive")
    expect unfinished("school") == [`"Raven" waiting for hall`]
  })
}

test "a holder confirms by itself, even in a meeting that only mends journals" with scenarios {
  on_machine(() => {
    with_raven_copied_to("hall")
    _ = stories("allow school Raven school hall")
    expect meet(each("school", "school --accept-damage")).is_empty()
    expect unfinished("school") == [`"Raven" waiting for hall`]
  })
}

test "a damaged copy confirms, but no other copy goes on the strength of it" with scenarios {
  on_machine(() => {
    with_raven_copied_to("hall")
    _ = stories("allow archive Raven hall")
    write_file(file_of("hall", "Raven"), each("Rav", sound("Ravel")))
    expect meet("hall archive", exit_code: 3) == [`warning: "Raven" is damaged on hall`]
    expect meet("school archive").is_empty() and kept_on("Raven") == "school"
    expect unfinished("school")
      == [`"Raven" waiting for school, once an allowed drive has verified a copy`]
  })
}

test "a lost holder is waited for, and never fetched" with scenarios {
  on_machine(() => {
    with_raven_copied_to("hall")
    _ = stories("lost school hall")
    expect stories("allow school Raven school hall").ends_with("with hall (lost), school.\n")
    _ = meet("school")
    expect unfinished("school") == [`"Raven" waiting for hall (lost)`]
    expect to_fetch("school").is_empty()
  })
}

test "a copy that was written, and has never been read, lets no other go" with scenarios {
  on_machine(() => {
    with_raven_copied_to("hall")
    _ = stories("allow archive Raven archive")
    tell("archive", "Raven", "archive")
    _ = stories("join spare --from archive --name spare --place hall --space 1k")
    expect meet("hall spare").is_empty()

    _ = meet("archive spare")
    expect meet("hall spare") == [`removed "Raven" from hall, as wished`]
  })
}

test "a new copy is read at the meeting that makes it, if a withdrawal may need it" with scenarios {
  on_machine(() => {
    with_raven_copied_to("hall")
    _ = stories("allow school Raven school archive")
    expect meet("school archive") == [`copied "Raven" from school to archive`]
    _ = stories("lost archive school")
    _ = stories("join spare --from archive --name spare --place hall --space 1k")
    expect meet("hall spare") == [`removed "Raven" from hall, as wished`]
  })
}

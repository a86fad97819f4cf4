// Which drive the report says to fetch.
import server/scenarios
import ./scene {
  limit_rows, meet, on_machine, refusal_of, stories, tell, three_drives, to_fetch, unfinished,
}

test "only a drive that may take a recording, and has room, is worth fetching" with scenarios {
  on_machine(() => {
    three_drives()
    tell("school", "Raven", "school hall")
    expect to_fetch("school") == ["hall from hall to receive 1 recording"]

    _ = stories("space hall 99")
    _ = meet("school hall")
    expect to_fetch("school").is_empty()
  })
}

test "a withdrawal comes before any number of copies" with scenarios {
  on_machine(() => {
    three_drives()
    tell("school", "Raven")
    _ = meet("school hall")
    tell("school", "Whale", "school archive")
    tell("school", "Seal", "school archive")
    _ = stories("withdraw school Raven")
    expect to_fetch("school")
      == ["hall from hall to confirm 1 withdrawal", "archive from archive to receive 2 recordings"]
  })
}

test "a recording with one copy comes before others that are short" with scenarios {
  on_machine(() => {
    three_drives(copies: 3)
    tell("school", "Raven")
    tell("school", "Whale")
    _ = meet("school hall")
    tell("school", "Seal", "school hall")
    expect to_fetch("school")
      == ["hall from hall to receive 1 recording", "archive from archive to receive 2 recordings"]
  })
}

test "a source is fetched when none is here" with scenarios {
  on_machine(() => {
    three_drives()
    tell("school", "Raven", "school")
    _ = meet("school hall")
    _ = stories("allow hall Raven school hall")
    expect to_fetch("hall") == ["school from school to supply 1 recording"]
  })
}

test "a keeper is fetched when a removal waits for it" with scenarios {
  on_machine(() => {
    three_drives()
    tell("school", "Raven")
    _ = meet("school hall")
    _ = stories("allow school Raven hall")
    expect to_fetch("school") == ["hall from hall to verify 1 copy that a withdrawal waits for"]
  })
}

test "a crowded drive sends for the drives that could vouch for a drop" with scenarios {
  on_machine(() => {
    three_drives()
    tell("school", "Raven")
    _ = meet("school hall")
    _ = stories("space school 0")
    expect to_fetch("school hall") == ["archive from archive to help make room on 1 drive"]
    _ = meet("school hall archive")
    expect to_fetch("school").is_empty()
  })
}

test "a lost drive's copies are made again, but a withdrawal still waits for it" with scenarios {
  on_machine(() => {
    three_drives()
    tell("school", "Raven")
    _ = meet("school hall")
    expect refusal_of("lost school school") == "school is right here"
    _ = stories("lost school hall")
    expect to_fetch("school") == ["archive from archive to receive 1 recording"]
    expect meet("school archive") == [`copied "Raven" from school to archive`]

    _ = stories("withdraw school Raven")
    _ = meet("school archive")
    expect unfinished("school") == [`"Raven" waiting for hall (lost)`]
      and to_fetch("school").is_empty()

    expect meet("hall archive") == [`removed "Raven" from hall, as wished`]
    expect not stories("status archive").contains("lost") and unfinished("archive").is_empty()
  })
}

test "a drive that a withdrawal waits for is fetched, when all else that it needs is here"
    with scenarios {
  on_machine(() => {
    three_drives()
    tell("school", "Raven")
    _ = meet("school hall")
    _ = stories("allow school Raven {each("school", "archive")}")
    expect to_fetch("school archive") == ["hall from hall to confirm 1 withdrawal"]
  })
}

test "a withdrawal's drive is fetched, when a removal here will make room for the recording"
    with scenarios {
  on_machine(() => {
    three_drives(space: 100)
    tell("school", "Raven")
    _ = meet("school hall")
    tell("archive", "Whale")
    _ = stories("withdraw archive Whale")
    _ = stories("allow school Raven archive")
    expect to_fetch("school archive") == ["hall from hall to confirm 1 withdrawal"]
  })
}

test "a drive is fetched to hear each storyteller's limits, unless it's lost" with scenarios {
  on_machine(() => {
    three_drives(copies: 1)
    tell("school", "Raven")
    tell("school", "Seal", teller: "Taata")
    _ = meet("school hall archive")
    _ = stories("limit school Aana school")
    _ = stories("limit archive Aana school archive")
    _ = meet("school archive")
    _ = stories("limit school Taata school")
    expect to_fetch("school")
      == ["hall from hall to confirm 2 withdrawals", "archive from archive to confirm 1 withdrawal"]

    _ = stories("limit school Taata --lift")
    expect to_fetch("school") == ["hall from hall to confirm 1 withdrawal"]

    _ = stories("lost school hall")
    expect limit_rows("school") == ["Aana archive, school OR school waiting for hall (lost)"]
    expect to_fetch("school").is_empty()
    expect stories("limit school Aana school").ends_with("with archive, hall (lost), school.\n")
  })
}

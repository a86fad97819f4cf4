// What happens to the files when drives meet.
import server/scenarios { main_host, read_file, remove_file, write_file }
import ./scene {
  file_of, kept_on, meet, on_machine, rows, sound, stories, tell, three_drives, unfinished,
}

test "a recording is copied until there are enough, counting drives that are away" with scenarios {
  on_machine(() => {
    three_drives()
    tell("school", "Raven")
    expect meet("school hall") == [`copied "Raven" from school to hall`]
    expect meet("hall archive").is_empty()

    _ = stories("copies archive 3")
    expect meet("hall archive") == [`copied "Raven" from hall to archive`]
    expect kept_on("Raven") == "school hall archive"
  })
}

test "a recording stays short rather than go where it isn't allowed" with scenarios {
  on_machine(() => {
    three_drives(copies: 3)
    tell("school", "Raven", "school hall")
    expect rows(stories("meet school hall archive"), "Short of copies")
      == [`"Raven" 2 of 3 allowed at hall, school`]
    expect kept_on("Raven") == "school hall"
  })
}

test "a wish that arrives with the target stops the copy" with scenarios {
  on_machine(() => {
    three_drives(space: 100)
    tell("school", "Raven", "school archive")
    _ = meet("school hall")
    _ = stories("allow hall Raven school")
    _ = meet("hall archive")
    expect meet("school archive").is_empty() and kept_on("Raven") == "school"
  })
}

test "while wishes disagree, a copy goes only where both allow" with scenarios {
  on_machine(() => {
    three_drives(copies: 3)
    tell("school", "Raven", "school")
    _ = meet("school hall")
    _ = stories("allow school Raven school hall archive")
    _ = stories("allow hall Raven school hall")
    expect meet("school hall archive") == [`copied "Raven" from school to hall`]
  })
}

test "a second place is better than a second drive at the first" with scenarios {
  on_machine(() => {
    three_drives()
    _ = stories("join spare --from school --name spare --place school --space 9k")
    tell("school", "Raven")
    expect meet("school spare hall") == [`copied "Raven" from school to hall`]
  })
}

test "the last room goes to the recording with the fewest copies" with scenarios {
  on_machine(() => {
    three_drives(copies: 3)
    _ = stories("space archive 100")
    tell("school", "Raven")
    _ = meet("school hall")
    tell("school", "Whale")
    expect meet("school archive") == [`copied "Whale" from school to archive`]
  })
}

test "damage isn't passed on: another source is used, and mends the first" with scenarios {
  on_machine(() => {
    three_drives()
    tell("school", "Raven")
    _ = meet("school hall")
    write_file(file_of("school", "Raven"), sound("Ravel"))
    _ = stories("copies school 3")
    expect meet("school archive", exit_code: 3) == [`warning: "Raven" is damaged on school`]
    expect read_file(file_of("archive", "Raven")) is none
    expect read_file(file_of("school", "Raven")) == sound("Ravel")

    _ = meet("school hall archive", exit_code: 3)
    expect kept_on("Raven") == "school hall archive"
  })
}

test "a disk that's really full is reported, and the meeting goes on" with scenarios {
  on_machine(() => {
    three_drives(space: 1_000_000)
    tell("school", "Raven")
    write_file("long.wav", "x".repeat(100_000))
    _ = stories("add school long.wav --title Long --storyteller Aana --allow school --allow hall")
    main_host().edit_disk(disk => { disk.free_bytes = 50_000 })

    done = meet("school hall archive", exit_code: 3)
    expect done.size == 2 and done[0].starts_with(`warning: couldn't copy "Long" to hall: `)
    expect done[1] == `copied "Raven" from school to archive`
    expect stories("list hall").lines()[1].ends_with("hall, school           school")
  })
}

test "a disk with no room for its journal confirms nothing, until it has some" with scenarios {
  on_machine(() => {
    three_drives()
    tell("school", "Raven")
    _ = stories("withdraw school Raven")
    main_host().edit_disk(disk => { disk.free_bytes = 0 })
    expect scene.refusal_of("meet school") == "school/journal: the disk is full"
    expect unfinished("school") == [`"Raven" waiting for school`]

    main_host().edit_disk(disk => { disk.free_bytes = 10_000 })
    expect meet("school") == [`removed "Raven" from school, as wished`]
  })
}

test "a copy that was deleted or cut short is noticed and made again" with scenarios {
  on_machine(() => {
    three_drives(copies: 3)
    tell("school", "Raven")
    _ = meet("school hall archive")
    remove_file(file_of("school", "Raven"))
    write_file(file_of("hall", "Raven"), "Rav")
    expect meet("school hall archive", exit_code: 3) == [
      `warning: "Raven" is missing on school`,
      `warning: "Raven" is damaged on hall`,
      `copied "Raven" from archive to hall`,
      `copied "Raven" from hall to school`,
    ]
    expect meet("school hall archive").is_empty() and kept_on("Raven") == "school hall archive"
  })
}

test "--verify finds damage that keeps a file's size" with scenarios {
  on_machine(() => {
    three_drives()
    tell("school", "Raven")
    _ = meet("school hall")
    write_file(file_of("hall", "Raven"), sound("Ravel"))
    expect meet("school hall").is_empty()
    expect meet("school hall --verify", exit_code: 3) == [
      "verified 1 copy on school",
      `warning: "Raven" is damaged on hall`,
      `copied "Raven" from school to hall`,
    ]
  })
}

test "a recording copied by hand is put on record, and other files are left alone" with scenarios {
  on_machine(() => {
    three_drives()
    tell("school", "Raven")
    write_file(file_of("hall", "Raven"), sound("Raven"))
    write_file("hall/recordings/notes.txt", "hello")
    write_file("hall/recordings/.incoming", "Rav")
    expect meet("school hall") == ["verified 1 copy on hall", "left alone 1 unknown file on hall"]
    expect read_file("hall/recordings/notes.txt") == "hello"
    expect read_file("hall/recordings/.incoming") is none
  })
}

test "a withdrawal is unfinished until the last holder confirms it" with scenarios {
  on_machine(() => {
    three_drives(copies: 3)
    tell("school", "Raven")
    _ = meet("school hall")
    _ = meet("hall archive")
    _ = stories("withdraw school Raven")
    expect meet("school") == [`removed "Raven" from school, as wished`]
    expect unfinished("school") == [`"Raven" waiting for hall`]

    // The school only now hears that the hall passed a copy on.
    expect meet("school hall") == [`removed "Raven" from hall, as wished`]
    expect unfinished("school") == [`"Raven" waiting for archive`]

    _ = meet("hall archive")
    expect kept_on("Raven") == "" and unfinished("hall").is_empty()
    expect unfinished("school") == [`"Raven" waiting for archive`]
    _ = meet("school hall")
    expect unfinished("school").is_empty()
  })
}

test "a recording moves to where it's now allowed before it's removed" with scenarios {
  on_machine(() => {
    three_drives()
    tell("school", "Raven")
    _ = stories("allow school Raven archive")
    expect meet("school hall").is_empty()
    expect unfinished("school")
      == [`"Raven" waiting for school, once an allowed drive has verified a copy`]
    expect meet("school archive")
      == [`copied "Raven" from school to archive`, `removed "Raven" from school, as wished`]
  })
}

test "a forbidden copy goes without the keeper, once the keeper has heard" with scenarios {
  on_machine(() => {
    three_drives()
    tell("school", "Raven")
    _ = meet("school archive")
    _ = stories("allow school Raven school")
    _ = meet("school hall")
    expect meet("hall archive") == [`removed "Raven" from archive, as wished`]
  })
}

test "two drives with opposite wishes don't each give way to the other" with scenarios {
  on_machine(() => {
    three_drives()
    tell("school", "Raven")
    _ = meet("school hall")
    _ = stories("allow school Raven hall")
    _ = stories("allow hall Raven school")
    expect meet("school").is_empty() and meet("hall").is_empty() and meet("school hall").is_empty()
    expect unfinished("school") == [`"Raven" waiting for hall, school, once the wishes agree`]
  })
}

test "a withdrawal removes nothing while a wish that was made apart stands beside it"
    with scenarios {
  on_machine(() => {
    three_drives()
    tell("school", "Raven", "school hall")
    _ = meet("school hall archive")
    _ = stories("withdraw school Raven")
    _ = stories("allow hall Raven school hall")
    expect stories("meet school hall") == """
      1 recording. The project wants 2 copies of each.

      Drives:
        archive  at archive  0 B of 1.0 kB    away
        hall     at hall     100 B of 1.0 kB  here
        school   at school   100 B of 1.0 kB  here

      Unfinished withdrawals:
        "Raven" (8735cb147f25)  waiting for hall, school, once the wishes agree

      Wishes that disagree:
        "Raven" (8735cb147f25)  ask Aana: nowhere OR hall, school

      Short of copies:
        "Raven" (8735cb147f25)  0 of 2  allowed at nowhere OR hall, school

      No drive needs fetching.

      """
  })
}

test "a forbidden copy mends the allowed one before it goes" with scenarios {
  on_machine(() => {
    three_drives()
    tell("school", "Raven")
    _ = meet("school hall")
    _ = stories("copies school 1")
    _ = stories("allow school Raven hall")
    write_file(file_of("hall", "Raven"), sound("Ravel"))
    _ = meet("school hall", exit_code: 3)
    expect kept_on("Raven") == "hall"
  })
}

test "a removal that fails isn't confirmed" with scenarios {
  on_machine(() => {
    three_drives()
    tell("school", "Raven")
    _ = stories("withdraw school Raven")
    remove_file(file_of("school", "Raven"))
    write_file("{file_of("school", "Raven")}/inside", sound("Raven"))
    expect meet("school", exit_code: 3)[1]
      .starts_with(`warning: couldn't remove "Raven" from school`)
    expect unfinished("school") == [`"Raven" waiting for school`]
  })
}

// Raven is on all three drives, which is one more than is wanted, and the school is full.
fn with_spare_raven() {
  three_drives(copies: 3)
  _ = stories("space school 100")
  tell("school", "Raven")
  _ = meet("school hall archive")
  _ = stories("copies hall 2")
}

test "a spare copy stays until its room is needed" with scenarios {
  on_machine(() => {
    with_spare_raven()
    expect meet("school hall archive").is_empty()

    tell("hall", "Whale", "school hall")
    expect meet("school hall archive")
      == [`dropped "Raven" from school, to save space`, `copied "Whale" from hall to school`]
  })
}

test "copies on drives that are away don't justify a drop" with scenarios {
  on_machine(() => {
    with_spare_raven()
    _ = stories("space school 0")
    expect meet("school hall").is_empty() and meet("school archive").is_empty()
    expect meet("school hall archive") == [`dropped "Raven" from school, to save space`]
  })
}

test "a copy isn't dropped on the word of one that has gone bad" with scenarios {
  on_machine(() => {
    with_spare_raven()
    _ = stories("space school 0")
    write_file(file_of("hall", "Raven"), sound("Ravel"))
    expect meet("school hall archive", exit_code: 3) == [
      `warning: "Raven" has gone bad on hall`,
      `copied "Raven" from school to hall`,
      `dropped "Raven" from school, to save space`,
    ]
    expect kept_on("Raven") == "hall archive"
  })
}

test "an emptied drive sends for a third, and mends a bad copy before it drops its own"
    with scenarios {
  on_machine(() => {
    with_spare_raven()
    write_file(file_of("hall", "Raven"), sound("Ravel"))
    expect stories("space school 0") == "school may now hold 0 B.\n"
    expect stories("meet school hall") == """
      1 recording. The project wants 2 copies of each.

      Drives:
        archive  at archive  100 B of 1.0 kB  away
        hall     at hall     100 B of 1.0 kB  here
        school   at school   100 B of 0 B     here

      Fetch next:
        archive  from archive  to help make room on 1 drive

      """
    expect stories("meet school hall archive --verify", exit_code: 3) == """
      verified 1 copy on school
      warning: "Raven" (8735cb147f25) is damaged on hall
      verified 1 copy on archive
      copied "Raven" (8735cb147f25) from school to hall
      dropped "Raven" (8735cb147f25) from school, to save space
      1 recording. The project wants 2 copies of each.

      Drives:
        archive  at archive  100 B of 1.0 kB  here
        hall     at hall     100 B of 1.0 kB  here
        school   at school   0 B of 0 B       here

      No drive needs fetching.

      """
  })
}

test "a recording that may go anywhere moves aside for one that may not" with scenarios {
  on_machine(() => {
    three_drives()
    _ = stories("space school 100")
    tell("school", "Raven")
    _ = meet("school hall")
    tell("hall", "Whale", "school hall")
    expect meet("school hall archive") == [
      `copied "Raven" from school to archive`,
      `dropped "Raven" from school, to save space`,
      `copied "Whale" from hall to school`,
    ]
  })
}

test "nothing is dropped for a recording that still wouldn't fit" with scenarios {
  on_machine(() => {
    with_spare_raven()
    write_file("long.wav", "x".repeat(101))
    _ = stories("add hall long.wav --title Long --storyteller Aana --allow school --allow hall")
    expect meet("school hall archive").is_empty()
  })
}

// Telling apart drives that share a name.
import random
import server/scenarios { main_host, remove_file, run_command, write_file }
import ./scene {
  adding, file_of, id_of, journal_text, meet, on_machine, refusal_of, retire, roll_call, rows,
  sound, stories, tell, three_drives, unfinished, with_raven_copied_to,
}

test "drives that joined apart under one name are told apart by their ids" with scenarios {
  on_machine(() => {
    three_drives()
    _ = stories("join spare --from hall --name spare --place hall --space 1k")
    _ = stories("join other --from archive --name spare --place archive --space 1k")
    _ = meet("hall archive")
    choices =
      refusal_of("lost hall spare").trim_prefix("2 drives are called spare. Name one by its id: ")
    _ = stories("lost hall {choices.first_bytes(16)}")
    expect stories("status hall").count("lost") == 1
  })
}

test "a drive that turns up after its name was reused is told apart by its id" with scenarios {
  on_machine(() => {
    with_raven_copied_to("hall")
    retire("school", "hall")
    _ = stories("join new --from school --place hall --space 1k")
    _ = meet("school hall")
    expect roll_call("school") == "archive away, hall away, hall away, school here"
    expect refusal_of("lost school hall")
      .starts_with("2 drives are called hall. Name one by its id")

    for command in ["lost", "retire"] { _ = stories("{command} school {id_of("hall")}") }
    expect roll_call("new school") == "archive away, hall here, school here"
  })
}

test "a replaced drive that turns up is shown with its id, and so is its replacement"
    with scenarios {
  on_machine(() => {
    three_drives(space: 1_000_000)
    tell("school", "Raven", "school hall", bytes: "raven story\n")
    _ = meet("school hall archive")
    for command in ["lost", "retire"] { _ = stories("{command} school hall") }
    _ = stories("join new --from school --place hall --space 2M")
    expect meet("school new") == [`copied "Raven" from school to hall`]
    _ = meet("school hall")

    (found, new) = ("hall ({id_of("hall")})", "hall ({id_of("new")})")
    both = [found, new].sorted().join(", ")
    expect stories("list school") == """
      ID            TITLE  STORYTELLER  SIZE  ALLOWED AT    KEPT ON
      ea9c480effb6  Raven  Aana         12 B  hall, school  {both}, school

      """
    expect stories("withdraw school Raven") == """
      "Raven" (ea9c480effb6) is withdrawn.
      It stays on {both}, school until `meet` removes it there.

      """
    halls = [
      "{new}  at hall     12 B of 2.0 MB  away",
      "{found}  at hall     0 B of 1.0 MB   here",
    ].sorted()
    expect stories("meet school hall") == """
      removed "Raven" (ea9c480effb6) from school, as wished
      removed "Raven" (ea9c480effb6) from {found}, as wished
      1 recording. The project wants 2 copies of each.

      Drives:
        archive                  at archive  0 B of 1.0 MB   away
        {halls[0]}
        {halls[1]}
        school                   at school   0 B of 1.0 MB   here

      Unfinished withdrawals:
        "Raven" (ea9c480effb6)  waiting for {new}

      Fetch next:
        {new}  from hall  to confirm 1 withdrawal

      """
    _ = stories("lost school {id_of("new")}")
    expect unfinished("school") == ["\"Raven\" waiting for {new} (lost)"]

    _ = stories("retire school {id_of("new")}")
    expect unfinished("school") == [`"Raven" waiting for hall (lost)`]
    expect not stories("status school").contains(found)
  })
}

const twins: List<Text> = ["a", "b", "c"]

fn name_of(folder: Str) -> Str {
  if folder == "c" { "TWIN" } else { "twin" }
}

fn shown(folder: Str) -> Text { "{name_of(folder)} ({id_of(folder)})" }

// Three drives join apart under one name, each in a folder and at a place that `twins` has.
fn with_twins() {
  three_drives()
  for index, member in ["school", "hall", "archive"] {
    twin = twins[index]
    _ = stories("join {twin} --from {member} --name {name_of(twin)} --place {twin} --space 1k")
  }

  _ = meet("school hall archive a b c")
}

// Draws a command, and may first spoil a file or set the disk to fail.
fn any_command(edit rng: random.Rng) -> Text {
  (twin, other) = (twins[rng.below(3)], twins[rng.below(3)])
  match rng.below(12) {
    0 => write_file(file_of(twin, "Raven"), sound("Ravel"))
    1 => remove_file(file_of(twin, "Raven"))
    2 => write_file("{twin}/recordings/notes", "side A")
    3 | 4 => _ = run_command("space {twin} {rng.below(2) * 1000}")
    5 => _ = run_command("lost {twin} {id_of(other)}")
    6 | 7 => {
      changes = rng.below(40)
      main_host().edit_disk(disk => { disk.failing_changes = [changes] })
    }
    else => _ = run_command(adding(twin, "Raven", "a b c"))
  }

  match rng.below(12) {
    0 => "status {twin}"
    1 => "list {twin}"
    2 => "withdraw {twin} Raven"
    3 => "allow {twin} Raven {other}"
    4 | 5 => "allow {twin} Raven a b c"
    6 => "limit {twin} Aana a b {other}"
    7 => "meet {twin}"
    else => "meet a b c"
  }
}

test "whatever happens, a shared name is never shown without its drive's id" with scenarios {
  set_time_limit(120s)
  run_as_written()
  var rng = random.new(u64(each(0..40)))
  on_machine(() => {
    with_twins()
    for _ in 0..40 {
      command = any_command(edit rng)
      outcome = run_command(command)
      main_host().edit_disk(disk => { disk.failing_changes = [] })

      var rest = outcome.stdout + outcome.stderr
      for twin in twins { rest = rest.replace(shown(twin), "") }
      expect not rest.lower_ascii().contains("twin") and not rest.contains(id_of("school"))

      for row in rows(outcome.stdout, "Drives").filter(row => row.ends_with("here")) {
        expect twins.any(twin => {
          command.words().has(twin) and row.starts_with("{shown(twin)} at {twin} ")
        })
      }
    }
  })
}

test "drives with one name go in order of their ids, which come before any other note"
    with scenarios {
  on_machine(() => {
    with_twins()
    for twin in ["a", "b"] { _ = stories(adding(twin, "Raven", "a b")) }
    _ = meet(each("school a b", "school b a"))
    _ = stories("withdraw school Raven")
    [first, second] = twins[..2].sorted_by(twin => id_of(twin)) else panic("there are two")
    expect rows(stories("status school"), "Fetch next")
      == [first, second].map(twin => "{shown(twin)} from {twin} to confirm 1 withdrawal")

    write_file(file_of(first, "Raven"), "noise")
    _ = meet(first, exit_code: 3)
    _ = meet("school {first} --accept-damage", exit_code: 3)
    _ = stories("lost school {id_of(first)}")
    expect stories("list school").ends_with("{shown(first)} (lost) (not whole), {shown(second)}\n")
  })
}

test "a refusal says which of the drives with that name it's about" with scenarios {
  on_machine(() => {
    with_twins()
    command = each("meet", "status", "list")
    backup = journal_text("a")
    write_file("clone/journal", backup)
    _ = stories("init other --place city --name twin --space 1k")
    expect refusal_of("{command} a other") == "twin and {shown("a")} belong to different projects"
    expect refusal_of("{command} other a") == "{shown("a")} and twin belong to different projects"
    expect refusal_of("{command} a clone").ends_with("copies of the drive {shown("a")}")

    _ = stories("copies a 3")
    write_file("a/journal", backup)
    expect refusal_of("{command} b a").starts_with("the journal on {shown("a")} has lost entries")
  })
}

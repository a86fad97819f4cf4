// Telling apart drives that share a name.
import server/scenarios
import ./scene { add_bytes, id_of, meet, on_machine, stories, three_drives, unfinished }

test "a replaced drive that turns up is shown with its id, and so is its replacement"
    with scenarios {
  on_machine(() => {
    three_drives(space: 1_000_000)
    add_bytes("school", "Raven", "Aana", "raven story\n", "school hall")
    _ = meet("school hall archive")
    for command in ["lost", "retire"] { _ = stories("{command} school hall") }
    _ = stories("join new --from school --place hall --space 2M")
    expect meet("school new") == [`copied "Raven" from school to hall`]
    _ = meet("school hall")

    (found, new) = ("hall ({id_of("hall")})", "hall ({id_of("new")})")
    both = [found, new].sorted().join(", ")
    expect stories("list school") == """
      ID            TITLE  STORYTELLER  SIZE  ALLOWED AT    KEPT ON
      ea9c480effb6  Raven  Aana         12 B  hall, school  {both}, school

      """
    expect stories("withdraw school Raven") == """
      "Raven" (ea9c480effb6) is withdrawn.
      It stays on {both}, school until `meet` removes it there.

      """
    halls = [
      "{new}  at hall     12 B of 2.0 MB  away",
      "{found}  at hall     0 B of 1.0 MB   here",
    ].sorted()
    expect stories("meet school hall") == """
      removed "Raven" (ea9c480effb6) from school, as wished
      removed "Raven" (ea9c480effb6) from {found}, as wished
      1 recording. The project wants 2 copies of each.

      Drives:
        archive                  at archive  0 B of 1.0 MB   away
        {halls[0]}
        {halls[1]}
        school                   at school   0 B of 1.0 MB   here

      Unfinished withdrawals:
        "Raven" (ea9c480effb6)  waiting for {new}

      Fetch next:
        {new}  from hall  to confirm 1 withdrawal

      """
    _ = stories("lost school {id_of("new")}")
    expect unfinished("school") == ["\"Raven\" waiting for {new} (lost)"]

    _ = stories("retire school {id_of("new")}")
    expect unfinished("school") == [`"Raven" waiting for hall (lost)`]
    expect not stories("status school").contains(found)
  })
}

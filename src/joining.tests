// A `join` that's refused, fails or is cut short.
import io
import server/scenarios { main_host, read_file, run_command }
import ./scene { adding, limit_rows, meet, on_machine, refusal_of, stories, tell, three_drives }

const joining = "join shed --from school --place shed --space 1M"

// Aana's limit leaves out the shed, and is finished.
fn with_limit() {
  three_drives()
  tell("school", "Raven", "school hall")
  _ = stories("limit school Aana school hall")
  _ = meet("school hall archive")
}

test "a join that's refused as busy sets up nothing" with scenarios {
  on_machine(() => {
    with_limit()
    before = read_file("school/journal")
    is_reader = each(true, false)
    main_host().run_function(() => {
      file = io.open("school/journal")
      file.lock(shared: is_reader)
      expect refusal_of(joining) == "school is busy with another command"
      file.unlock()
      expect not io.exists("shed")
    })

    expect read_file("school/journal") == before
    expect stories(joining) == "shed has joined the project, at shed.\n"
    expect refusal_of(adding("shed", "Owl", "shed")).ends_with("Aana's limit leaves out")
    expect limit_rows("school") == ["Aana hall, school finished"]
  })
}

test "a join that the other drive has no room to record is finished by running it again"
    with scenarios {
  on_machine(() => {
    with_limit()
    size = (read_file("school/journal") else panic("it has a journal")).size
    usual = main_host().edit_disk(disk => replace(edit disk.max_file_size, size))
    expect run_command(joining).exit_code == 1
    main_host().edit_disk(disk => { disk.max_file_size = usual })

    for command in [
      adding("shed", "Owl", "shed"),
      "status shed",
      "meet shed hall",
      "join barn --from shed --place barn --space 1M",
      "join shed --from school --place hall --name shed --space 1M",
    ] {
      expect refusal_of(command)
        == "shed hasn't finished joining. Run `join` again, with --name shed --place shed --space 1000000"
    }

    _ = stories(joining)
    expect refusal_of(adding("shed", "Owl", "shed")).ends_with("Aana's limit leaves out")
    expect stories("status school").contains("at shed")
    expect limit_rows("school") == ["Aana hall, school finished"]
  })
}

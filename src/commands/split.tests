// What split writes, and what it leaves alone.

import sim
import server/scenarios {
  CommandResult, check_concurrent, read_file, read_file_bytes, run_command, write_file,
}
import ../main { complaint, example_files, example_report, with_example }
import ../samples { example_stream }
import ../splitter

fn folder_in_use() -> CommandResult { complaint(2, "--out has to be a new or empty folder") }

test "split gives back the files that were joined" with scenarios {
  with_example(() => {
    write_file("back/{splitter.drafts_name}/a.data", "left by a run that was killed")
    expect run_command("split good -o back") == CommandResult { stdout: example_report }
    for name in example_files {
      expect read_file_bytes("back/{name}") is some(bytes) and read_file_bytes("in/{name}") == bytes
    }

    expect read_file_bytes("back/{splitter.drafts_name}/a.data") is none
  })
}

test "split leaves no files from a stream that's faulty at its very end" with scenarios {
  with_example(() => {
    expect run_command("split - -o back", input: example_stream() + [0])
      == complaint(1, "at byte 1880: there's more after the last frame")
    for name in example_files {
      expect read_file_bytes("back/{name}") is none
      expect read_file_bytes("back/{splitter.drafts_name}/{name}") is none
    }
  })
}

test "split doesn't overwrite tracks" with scenarios {
  with_example(() => { expect run_command("split good -o in") == folder_in_use() })
}

// People have rsync keep unfinished downloads in a folder named .partial. split once used that name
// for its drafts, and so deleted whatever was there, even the stream that it had been given.
test "split doesn't delete a download that's in a folder named .partial" with scenarios {
  with_example(() => {
    download = example_stream()[..1800]
    write_file("back/.partial/film.weave", download)
    outcome = run_command("split back/.partial/film.weave -o back")
    expect read_file_bytes("back/.partial/film.weave") == download
    expect outcome == folder_in_use()
  })
}

test "split refuses a folder that has anyone else's file, and leaves that alone" with scenarios {
  drafts = splitter.drafts_name
  path = each(
    "notes",
    ".hidden",
    "a.data",
    "old/a.data",
    ".partial",
    ".partial/a.data",
    "{drafts}",
    "{drafts}/notes",
    "{drafts}/old/a.data",
    "{drafts}/a.data/notes",
  )

  with_example(() => {
    write_file("back/{path}", "mine")
    outcome = run_command("split {each("good", "in/notes.txt")} -o back")
    expect read_file("back/{path}") == "mine"
    expect outcome == folder_in_use()
  })
}

test "split doesn't replace a file that's saved in its folder while it runs" with scenarios {
  with_example(() => {
    path = "back/{each("a.data", "b.frames")}"
    operation = each(1..=120)
    (_, saved) = sim.pause_at_file_operation(
      operation,
      1m,
      () => run_command("split good -o back"),
      _ => write_file(path, "mine"),
    )
    if saved is not none { expect read_file_bytes(path) == "mine".bytes }
    if operation == 120 { expect saved is none }  // So no operation was left out.
  })
}

test "a split that's killed can be run again, unless it has moved a file into place"
    with scenarios {
  with_example(() => {
    operation = each(1..=120)
    (_, killed) = sim.pause_at_file_operation(
      operation,
      1m,
      () => run_command("split good -o back"),
      caller => sim.kill(caller),
    )
    if operation == 120 { expect killed is none }  // So no operation was left out.

    has_moved_any = example_files.any(name => read_file_bytes("back/{name}") is not none)
    expect run_command("split good -o back")
      == if has_moved_any { folder_in_use() } else { CommandResult { stdout: example_report } }
  })
}

test "two splits into one folder act as if one ran after the other" with scenarios {
  with_example(() => check_concurrent("split good -o back", "split good -o back"))
}

test "whatever fails, split leaves no wrong file, and no folder that passes for complete"
    with scenarios {
  with_example(() => {
    exit_code = simulate(() => run_command("split good -o back").exit_code)
    present = example_files.filter(name => read_file_bytes("back/{name}") is not none)
    for name in present {
      expect read_file_bytes("back/{name}") == read_file_bytes("in/{name}")
    }

    is_complete = present.size == example_files.size
    expect is_complete or exit_code != 0
    expect run_command("join back -r 2M -o again").exit_code == if is_complete { 0 } else { 2 }
  })
}

// What join does if the tracks' files change while it runs.

import file_details
import io
import sim
import server/scenarios { main_host, read_file, read_file_bytes, run_command, write_file }
import ../main { example_files, list_of, with_tracks }
import ../samples { track }

// What someone else may do to a file in the folder "in". The folder "next" has a new version of it.
type Change = replace | edit_in_place | remove | remake_with_same_time | swap_folder

fn make_change(change: Change, name: Str) {
  (path, next): (Path, Path) = ("in/{name}", "next/{name}")
  match change {
    :replace => io.rename(next, path)
    :edit_in_place => io.open_to_write(path).write_at(0, io.read(next))
    :remove => io.remove(path)
    :remake_with_same_time => {
      time = (io.stat(path) else panic("it's missing")).modified
      io.remove(path)
      io.save(path, io.read(next))
      file_details.set_times(path, time, time)
    }
    :swap_folder => {
      io.rename("in", "previous")
      io.rename("next", "in")
    }
  }
}

test "join doesn't weave a track's old list with its new data" with scenarios {
  (old_track, new_track) = (track("a", 9, [(2, 1), (2, 1)]), track("a", 9, [(4, 2)]))
  with_tracks([old_track], () => {
    write_file("next/a.frames", list_of(new_track))
    write_file("next/a.data", "WXYZ")
    operation = each(1..=60)
    (joined, replaced) = sim.pause_at_file_operation(
      operation,
      1m,
      () => run_command("join in -r 2M -o out"),
      _ => main_host().run_function(() => {
        io.rename("next/a.frames", "in/a.frames")
        io.rename("next/a.data", "in/a.data")
      }),
    )
    if operation == 60 { expect replaced is none }  // So no operation was left out.

    if joined.exit_code == 0 {
      expect run_command("split out -o back").exit_code == 0
      expect read_file("back/a.frames")
        == list_of(if read_file("back/a.data") == "WXYZ" { new_track } else { old_track })
    } else {
      expect joined.exit_code == 2 and read_file_bytes("out") is none
    }
  })
}

test "whenever a file changes before join saves, it weaves the new tracks or refuses them"
    with scenarios {
  (change, name) = (each(Change.all), each(example_files))
  with_tracks([track("a", 9, [(1, 1), (3, 1)]), track("b", 9, [(2, 1)])], () => {
    // Each file keeps its size, and there's one more track.
    for newer in [track("a", 9, [(3, 2), (1, 2)]), track("b", 9, [(2, 2)]), track("c", 9, [])] {
      write_file("next/{newer.name}.frames", list_of(newer))
      write_file("next/{newer.name}.data", "x".repeat(newer.frames.sum(frame => Int(frame.size))))
    }

    expect run_command("join in -r 2M -o before").exit_code == 0
    write_file("saved/out", "mine")
    operation = each(1..=60)
    (joined, was_saving) = sim.pause_at_file_operation(
      operation,
      1m,
      () => run_command("join in -r 2M -o saved/out"),
      _ => main_host().run_function(() => {
        make_change(change, name)
        io.list_names("saved") != ["out"] or io.read("saved/out") != "mine".bytes
      }),
    )
    if operation == 60 { expect was_saving is none }  // So no operation was left out.

    if joined.exit_code != 0 {
      culprit = if change is :swap_folder { "weave: in" } else { name }
      expect joined.exit_code == 2 and joined.stderr.contains(culprit)
      expect read_file("saved/out") == "mine"
    } else if read_file_bytes("saved/out") == read_file_bytes("before") {
      expect was_saving != false
    } else {
      expect run_command("join in -r 2M -o after") == joined
      expect read_file_bytes("saved/out") == read_file_bytes("after")
    }
  })
}

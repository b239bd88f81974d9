// Separates a stream into a folder of tracks, in the form that folders.stet reads.

import io
import ./checker { Summary }
import ./complaints { Unusable }
import ./folders { data_suffix, list_suffix }
import ./stream_files
import ./tracks

// Files are written in this subfolder, and only moved out once the whole stream has passed.
pub const drafts_name = ".weave-drafts"
const flush_size = 1 << 18

// A file that's written in large pieces.
type Draft { name: Text, file: io.File, pending: List<u8> = [] }

fn Draft.new(drafts: io.Folder, name: Str) -> Draft {
  Draft { name, file: drafts.create_new(name, replacing: none) }
}

fn Draft.add(edit self, bytes: [u8]) {
  @pending.extend(bytes)
  if @pending.size >= flush_size { @flush() }
}

fn Draft.flush(edit self) {
  @file.add(@pending)
  @pending.clear()
}

type TrackDrafts { data: Draft, list: Draft }

// The folder has to be new or empty, so that the original tracks can't be overwritten.
pub fn split(take input: io.Reader, out: Path) -> Summary {
  // Every file begins as a draft, and none is moved into place unless the whole stream has passed.
  claim before io.Folder.create_new(self: parent) {
    any io.Folder.subfolder(_, name) returned drafts {
      name == drafts_name and parent.name == drafts.name
    }
  }

  claim before io.Folder.rename_new { stream_files.check returned _ }

  // Only the drafts are cleared away, and never from a folder that has anything else.
  claim before io.Folder.remove_tree(_, name, _) { name == drafts_name and is_unused returned true }

  // None of these can replace a file.
  claim never uses files except [
    files.read,
    io.Folder.open_or_create,
    io.Folder.subfolder,
    io.Folder.lock,
    io.Folder.make_folders,
    io.Folder.create_new,
    io.File.add,
    io.Folder.rename_new,
    io.Folder.remove,
    io.Folder.remove_tree,
  ]

  folder = io.Folder.open_or_create(out)
  _lock = folder.lock()
  if not is_unused(folder) {
    fail Unusable { message: "--out has to be a new or empty folder" }
  }

  folder.remove_tree(drafts_name)  // A run that was killed leaves it behind.
  folder.make_folders(drafts_name)
  summary = fill(folder, input) catch failure {
    folder.remove_tree(drafts_name)
    fail failure
  }

  folder.remove(drafts_name)
  summary
}

// Returns whether a folder has nothing in it, apart from the drafts of a run that was killed.
fn is_unused(folder: io.Folder) -> Bool {
  folder.list().all(
    entry => entry.name == drafts_name
      and entry.stat.kind is :folder
      and folder.list(drafts_name).all(is_draft)
  )
}

fn is_draft(entry: io.Entry) -> Bool {
  entry.stat.kind is :file and folders.has_track_suffix(entry.name)
}

fn fill(folder: io.Folder, take input: io.Reader) -> Summary {
  drafts = folder.subfolder(drafts_name)
  var outputs = List<TrackDrafts>()
  summary = stream_files.check(input, event => match event {
    :track(header) => {
      var list = Draft.new(drafts, "{header.name}{list_suffix}")
      list.add(tracks.buffer_line(header.buffer))
      outputs.push(TrackDrafts { data: Draft.new(drafts, "{header.name}{data_suffix}"), list })
    }
    :piece(piece) => {
      edit output = outputs[piece.track]
      output.data.add(piece.bytes)
      if piece.is_last { output.list.add(tracks.frame_line(piece.frame)) }
    }
  })

  for edit output in outputs {
    output.data.flush()
    output.list.flush()
  }

  // The lists go last. If this stops partway, some data has no list, and so join refuses the folder
  // and doesn't take it for a complete one with fewer tracks.
  for output in outputs {
    drafts.rename_new(output.data.name, output.data.name, into: folder)
  }

  for output in outputs {
    drafts.rename_new(output.list.name, output.list.name, into: folder)
  }

  summary
}

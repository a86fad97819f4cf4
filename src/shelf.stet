// The files of the recordings on one drive. Each is named by its id, and appears whole or not at
// all.
import io
import sha256 { Sha256 }
import ./facts { DriveId, Name, Place, Recording, RecordingId }

const recordings = "recordings"

// The one name under which a copy is written, so that an interrupted copy is easy to find.
const incoming = "recordings/.incoming"

pub type Shelf {
  pub readonly drive: DriveId,
  pub readonly name: Name,
  pub readonly place: Place,
  folder: io.Folder,
}

// The bytes that were read aren't the recording.
pub data Mismatch {}

pub fn Shelf.new(drive: facts.DriveInfo, take folder: io.Folder) -> Shelf {
  Shelf { drive: drive.id, name: drive.name, place: drive.place, folder }
}

fn path_of(recording: RecordingId) -> Text { "{recordings}/{recording}" }

// Passes each piece of the file to `add`, and returns the id and size of what it passed.
fn read_through<E>(file: io.File, add: fn([u8]) fails E) -> (RecordingId, Size) {
  var hash = Sha256.new()
  file.read_with(piece => {
    hash.add(piece)
    add(piece)
  })

  (facts.recording_id(hash.digest()), Size(hash.size()))
}

pub fn identify(file: io.File) -> (RecordingId, Size) {
  read_through(file, _ => {})
}

// Passes the file on, and then fails unless it was the recording.
pub fn pour(file: io.File, recording: RecordingId, add: fn([u8]) fails io.Error) {
  claim if succeeds { last read_through returned (id, _) and id == recording }

  if read_through(file, add).0 != recording { fail Mismatch {} }
}

pub fn Shelf.open(self, recording: RecordingId) -> io.File { @folder.open(path_of(recording)) }

// Removes any part of a copy that was interrupted. Makes the folder's names durable, and the bytes
// of the one recording that's named.
pub fn Shelf.settle(self, including: RecordingId? = none) {
  // Any code may call this, so it mustn't be a way to remove a recording.
  claim before io.Folder.remove(_, path, _) { path == incoming }
  claim never uses files except [io.Folder.make_folders, io.Folder.remove, io.Folder.sync]

  @folder.make_folders(recordings)
  @folder.remove(incoming, durable: false)
  if including is some(recording) { @folder.sync(path_of(recording)) }
  @folder.sync(recordings)
}

// The size of each file on the shelf, by its name.
pub fn Shelf.sizes(self) -> Map<Text, Int> {
  @settle()
  Map.of(@folder.list(recordings), entry => (entry.name, entry.stat.size))
}

// A damaged file of that name is only replaced once the new one is known to be whole.
pub fn Shelf.receive(self, recording: RecordingId, source: io.File) {
  claim before io.Folder.rename(_, from, to, is_durable, _) {
    pour(_, recording, _) returned _
      and from == incoming
      and to == path_of(recording)
      and is_durable
  }

  claim if succeeds { io.Folder.rename returned _ }

  @settle()
  @folder.stage_with(path_of(recording), at: incoming, add => pour(source, recording, add))
  @folder.rename(incoming, path_of(recording))
}

// When this returns, no part of the recording is on the shelf, even after a power cut.
pub fn Shelf.remove(self, recording: RecordingId) {
  claim if succeeds {
    io.Folder.remove(path: path_of(recording)) returned _
      and io.Folder.remove(path: incoming) returned _
      and after io.Folder.remove returned _ { io.Folder.sync(path: recordings) returned _ }
  }

  claim before io.Folder.remove(_, path, _) { path == path_of(recording) or path == incoming }

  @folder.remove(path_of(recording), durable: false)
  @settle()
}

pub type Condition = whole | damaged | missing

// Reads all of a copy. One that can't be read is as good as damaged.
pub fn Shelf.examine(self, recording: RecordingId) -> Condition {
  claim if succeeds and result is :whole { last identify returned (id, _) and id == recording }
  claim if succeeds and last identify returned (id, _) and id == recording { result is :whole }
  claim if succeeds { Shelf.open failed _ or identify called }
  claim before Shelf.open(_, id) { id == recording }

  // Other copies are removed on the strength of this one, so what was read is on the disk itself.
  claim if succeeds and result is :whole {
    after identify returned _ {
      io.Folder.sync(path: path_of(recording)) returned _
        and io.Folder.sync(path: recordings) returned _
    }
  }

  // A file that can't be read may still be there, so only the system's word that it isn't will do.
  claim if succeeds and result is :missing {
    (any Shelf.open failed error { error.reason is :missing })
      or (any identify failed error { error.reason is :missing })
  }

  (found, _) = identify(@open(recording)) catch e {
    @settle()
    return if e.reason is :missing { :missing } else { :damaged }
  }

  // A file that someone has just put here may only be in the system's cache.
  @settle(including: recording)
  if found == recording { :whole } else { :damaged }
}

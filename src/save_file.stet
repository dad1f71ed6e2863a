// The file that the player asked to keep her progress in.
import io
import json
import ./app { App }
import ./progress { Progress }

// `contents` is what the file held when this run last read or wrote it, and `saved` is that as
// progress. `unconfirmed` is from a save that failed, but may have replaced the file first.
pub type SaveFile {
  path: Path,
  contents: List<u8>?,
  unconfirmed: List<u8>? = none,
  has_written: Bool = false,
  pub readonly saved: Progress,
}

// A missing file is a new game. One that can't be read or understood is a failure, since saving
// would erase it.
pub fn SaveFile.open(path: Path) -> SaveFile {
  contents = io.read(path) catch io.Error { reason: :missing, .. } {
    return SaveFile { path, contents: none, saved: progress.of(App()) }
  }

  saved = json.decode_saved<Progress>(contents)
  SaveFile { path, contents, saved }
}

// Saves if there's anything new. If another run has saved since, it fails and leaves that work
// alone. The last save also makes sure that what this run wrote before is still there.
pub fn SaveFile.keep(edit self, state: App, is_last: Bool = false) {
  latest = progress.of(state)
  if latest == @saved and @unconfirmed is none and not (is_last and @has_written) { return }
  encoded = json.encode(latest).into_bytes()
  io.update(@path, found => {
    if found is some(bytes) and bytes != @contents and bytes != @unconfirmed {
      fail io.error(@path, :changed)
    }

    (@contents, @unconfirmed) = (found.map(held => copy held), encoded)
    encoded
  })

  (@contents, @unconfirmed, @has_written, @saved) = (encoded, none, true, latest)
}

// Saves a puzzle's files.
import io
import ./sheets { Sheet }

// The old files all go before the first new one is saved. A run that's cut short may leave some
// missing, but never leaves one puzzle's key beside another's pictures.
pub fn save(folder: Path, files: [Sheet]) {
  io.make_folders(folder)
  _lock = io.lock("{folder}/")
  io.remove("{folder}/{sheets.continued_name}")  // The old puzzle may have it, and the new one not.
  for file in files { io.remove("{folder}/{file.file_name}") }
  for file in files { io.save("{folder}/{file.file_name}", file.contents) }
}

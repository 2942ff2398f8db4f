// Saves a puzzle's files.
import io
import ./sheets { Sheet }

// The old files all go before the first new one is saved. A run that's cut short may leave some
// missing, but never leaves one puzzle's key beside another's pictures.
pub fn save(path: Path, files: [Sheet]) {
  folder = io.Folder.open_or_create(path)
  _lock = folder.lock()
  folder.remove(sheets.continued_name)  // The old puzzle may have it, and the new one not.
  for file in files { folder.remove(file.file_name) }
  for file in files { folder.save(file.file_name, file.contents) }
}

// Saves statements. This is the only module that writes to the disk.
import io

// Saves the text under the first free name, and returns that file. It never replaces a file, so no
// choice of folder can harm a case or an earlier statement. Only the officer can read the file.
pub fn save_statement(folder: Path, text: Str) -> Path {
  io.make_folders(folder)
  var number = 0
  loop {
    number += 1
    file: Path = "{folder}/amendment-{number}.txt"
    if io.exists(file) { continue }

    // Another counter may have taken the name since.
    io.save_new_private(file, text) catch io.Error { reason: :exists, .. } { continue }
    return file
  }
}

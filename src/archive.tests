import system { FakeDisk }
import tasks

with Fs, Disk, FileInfo, FileControl = FakeDisk.new()

test "counters that save at the same moment each get a file of their own" {
  run_as_written()
  texts: List<Text> = ["one", "two", "three"]
  files = tasks.map(texts, text => save_statement("out", text))
  expect files.map(file => io.read_text(file)) == texts
}

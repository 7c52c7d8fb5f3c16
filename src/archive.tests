import system { FakeDisk }
import tasks

with Fs, Disk, FileInfo, FileControl = FakeDisk.new()

test "counters that save at the same moment each get a file of their own" {
  run_as_written()
  texts: List<Text> = ["one", "two", "three"]
  files = tasks.map(texts, text => save_statement("out", text))
  expect files.map(file => io.read_text(file)) == texts
}

test "a statement is still saved on a shared disk that has no modes or links" {
  Fs.fixed_mode = each<Int?>(none, 0o777)
  Fs.supports_links = each(true, false)
  Fs.supports_new_renames = each(true, false)
  run_as_written()
  expect io.read_text(save_statement("out", "one")) == "one"
}

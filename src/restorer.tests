import system { FakeDisk }
import ./disk

with Fs, Disk, FileInfo, FileControl = FakeDisk.new()

fn restorer_to(destination: Path) -> Restorer {
  top = io.Folder.open_to_read("heap")
  listing = disk.list(top)
  Restorer(top, "heap", listing.tree, destination, Inputs { inventory: "list", decisions: "heard" })
}

test "a copy has the file's bytes and its modified time" {
  size = each(0, 1, piece_bytes, piece_bytes + 1)
  contents = List.filled_by(size, at => u8(at % 251))
  Fs.time = 1_000_000_000_123_456_789
  Fs.write_file("heap/1/2", contents)
  var restorer = restorer_to("new/out")
  Fs.time += 5_000_000_000
  expect not io.exists("new")
  expect restorer.restore("1/2", "2019/news/a") == :confirmed
  expect io.read("new/out/2019/news/a") == contents
  expect io.stat("new/out/2019/news/a")?.modified == io.stat("heap/1/2")?.modified
  expect io.list_names("new/out/2019/news") == ["a"]
}

test "a file at the path is replaced, and its permissions are kept" {
  mode = each(0o600, 0o444)
  Fs.write_file("heap/1", "new")
  Fs.write_file("out/a", "the old one")
  file_details.chmod("out/a", mode)
  var restorer = restorer_to("out")
  expect restorer.restore("1", "a") == :confirmed
  expect io.read_text("out/a") == "new"
  expect file_details.metadata("out/a", follow: false)?.mode == mode
}

test "a file that has changed since the survey isn't restored" {
  Fs.write_file("heap/1", "abc")
  Fs.write_file("out/a", "old")
  var restorer = restorer_to("out")
  (contents, later) = each(("ab", 0), ("abcd", 0), ("xyz", 1_000_000_000))
  Fs.time += later
  io.save("heap/1", contents)
  expect restorer.restore("1", "a") fails io.Error { reason: :changed, .. }
  expect io.read_text("out/a") == "old" and io.list_names("out") == ["a"]
}

test "a copy that fills the disk leaves the old file, and room for the next" {
  Fs.write_file("heap/1", "a long recording")
  Fs.write_file("heap/2", "short")
  Fs.write_file("out/a", "old")
  var restorer = restorer_to("out")
  Fs.free_bytes = 10
  expect restorer.restore("1", "a") fails io.Error { reason: :full, .. }
  expect restorer.restore("2", "b") == :confirmed
  expect io.read_text("out/a") == "old" and io.list_names("out") == ["a", "b"]
}

test "no folder is made for a file that can't be opened" {
  Fs.write_file("heap/1", "abc")
  file_details.chmod("heap/1", 0)
  var restorer = restorer_to("out")
  expect restorer.restore("1", "news/a") fails io.Error { reason: :denied, .. }
  expect not io.exists("out")
}

test "a link in the way is neither followed nor replaced" {
  Fs.write_file("heap/1", "abc")
  Fs.write_file("heap/2", "other")
  io.make_folders("out")
  file_details.make_symlink("../heap/2", "out/a")
  file_details.make_symlink("../heap", "out/news")
  var restorer = restorer_to("out")
  expect restorer.restore("1", each("a", "news/2")) fails io.Error { reason: :link, .. }
  expect io.read_text("heap/2") == "other"
  expect io.list("out").map(entry => entry.stat.kind) == [:link, :link]
}

test "a folder or a pipe at the path stays, as does a file where a folder is needed" {
  Fs.write_file("heap/1", "abc")
  Fs.write_file("out/file", "mine")
  io.make_folders("out/folder")
  file_details.make_pipe("out/pipe", 0o600)
  var restorer = restorer_to("out")
  expect restorer.restore("1", "file/a") fails io.Error { reason: :not_folder, .. }
  expect restorer.restore("1", "folder") fails io.Error { reason: :is_folder, .. }
  expect restorer.restore("1", "pipe") fails io.Error { reason: :not_file, .. }
  expect io.list("out").map(entry => entry.stat.kind) == [:file, :folder, :pipe]
}

test "nothing is replaced or added among the recovered files, however the path gets there" {
  Fs.write_file("heap/1", "abc")
  Fs.write_file("heap/2/3", "other")
  file_details.make_symlink("heap/2", "link")
  routes: [(Path, Str); 8] = [
    ("heap", "2/3"),
    ("heap", "news/a"),
    ("heap/2", "3"),
    ("heap/new/out", "a"),
    ("link", "3"),
    ("link/out", "a"),
    (".", "heap/2/3"),
    (".", "heap/news/a"),
  ]
  (destination, entry) = routes[each(0..routes.size)]
  before = io.walk("heap", _ => true).map(found => found.stat)
  var restorer = restorer_to(destination)
  expect restorer.restore("1", entry) fails Refusal.among_recovered
  expect io.walk("heap", _ => true).map(found => found.stat) == before
}

test "a copy can go beside the recovered folder" {
  Fs.write_file("heap/1", "abc")
  var restorer = restorer_to(".")
  expect restorer.restore("1", "heaps/a") == :confirmed
  expect io.read_text("heaps/a") == "abc"
}

test "replacing a hard link to a recovered file leaves that file's contents" {
  Fs.write_file("heap/1", "abc")
  Fs.write_file("heap/2", "other")
  io.make_folders("out")
  file_details.make_hard_link("heap/2", "out/a")
  var restorer = restorer_to("out")
  expect restorer.restore("1", "a") == :confirmed
  expect io.read_text("out/a") == "abc" and io.read_text("heap/2") == "other"
}

test "decisions that were saved again during the run aren't replaced" {
  Fs.write_file("heap/1", "abc")
  io.save("heard", "first round")
  var restorer = restorer_to(".")
  io.save("heard", "second round")
  expect restorer.restore("1", "heard") fails Refusal.is_decisions
  expect io.read_text("heard") == "second round"
}

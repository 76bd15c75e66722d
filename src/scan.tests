import file_details
import system { FakeDisk }
import ./checksum
import ./helpers { decisions_csv }
import ./inventory

with Fs, Disk, FileInfo, FileControl = FakeDisk.new()

fn scan_heap(heard: Str = "") -> Scan {
  (listed, _) = inventory.parse("path,size,checksum\na,9,cbf43926\nb,9,cksum:1\nc,3,\n")
  (decided, _) = decisions.parse(decisions_csv(heard))
  top = io.Folder.open_to_read("heap")
  Scan(top, disk.list(top), listed, Naming {}, zone.Zone.new_utc(), decided)
}

test "only files whose size has a checksum are summed, by each algorithm that it has" {
  Fs.write_file("heap/1/2", "123456789")
  Fs.write_file("heap/3", "abc")
  scanned = scan_heap()
  [folder, summed, unread] = scanned.recovery.items else panic("expected three items")
  expect folder.file is none and summed.path == "1/2" and unread.file?.size == 3
  expect (try summed.file).checksums
    == [try checksum.parse("cbf43926"), try checksum.parse("cksum:930766865")]
  expect (try unread.file).checksums.is_empty() and scanned.skipped.is_empty()
}

test "links and pipes are reported and left alone" {
  Fs.write_file("outside/1", "123456789")
  io.make_folders("heap")
  file_details.make_symlink("../outside", "heap/1")
  file_details.make_pipe("heap/2", 0o600)
  scanned = scan_heap()
  expect scanned.recovery.items.is_empty()
  expect scanned.skipped == [
    Skipped { path: "1", reason: "not a regular file (link)", is_failure: false },
    Skipped { path: "2", reason: "not a regular file (pipe)", is_failure: false },
  ]
}

test "the scan goes on past what it can't read, and says so" {
  for path in ["heap/1", "heap/2/3", "heap/4"] { Fs.write_file(path, "123456789") }
  file_details.chmod("heap/1", 0)
  file_details.chmod("heap/2", 0)
  scanned = scan_heap()
  expect scanned.skipped == [
    Skipped { path: "1", reason: "access is denied", is_failure: true },
    Skipped { path: "2", reason: "access is denied", is_failure: true },
  ]
  expect scanned.recovery.items.map(item => item.file?.checksums.size) == [0, none, 2]
}

test "a file that can't be read can only be decided to be an entry with no checksum" {
  Fs.write_file("heap/1", each("123456789", "12"))
  file_details.chmod("heap/1", 0)
  expect scan_heap("1 is c").recovery.items[0].was_recognized()
  expect scan_heap("1 is a") fails decisions.BadDecision {
    line: 2,
    message: `"1" couldn't be read to check the checksum of "a"`,
  }
}

test "paths become a tree, whichever way their top is written" {
  (inventory, unused) = parse("path,size\n/news/a.wav,1\n./news//b.wav,2\nempty/,\n\"c, d\",0\n")
  expect inventory.entries.map(entry => entry.path).join("|")
    == "|news|news/a.wav|news/b.wav|empty|c, d"
  news = try inventory.find("news")
  expect inventory.children[news].map(id => inventory.entries[id].name()) == ["a.wav", "b.wav"]
  expect inventory.entries[try inventory.find("news/b.wav")].parent == news
  expect inventory.entries[try inventory.find("empty")].file is none
  expect unused.is_empty()
}

test "columns are found by name, as a spreadsheet writes them" {
  (inventory, unused) =
    parse("\u{feff}Date;Title;Size;Checksum;Path\r\n2019-03-04;News; 7 ;cbf43926;a\r\n")
  expect inventory.entries[1].file
    == Listed { size: 7, modified: dates.parse("2019-03-04"), checksum: checksum.parse("cbf43926") }
  expect unused == ["title"]
}

expect parse("path\tsize\n\"a, b\"\t1\n").0.find("a, b") is not none

table bad_row(fault: Fault) -> Str? {
  :no_columns    => none
  :bad_path      => "../b,1,,"
  :bad_size      => "b,-1,,"
  :bad_date      => "b,1,yesterday,"
  :bad_checksum  => "b,1,,abc"
  :repeated_path => "./x/a,1,,"
  :inside_file   => "x/a/b,1,,"
}

test "a bad row is refused, with its line" {
  fault = each(Fault.all)
  row = bad_row(fault) else return
  expect parse("path,size,modified,checksum\nx/a,1,,\n{row}\n") fails Invalid { line: 3, message }
    and message == fault.message
}

expect parse("") fails Invalid { line: 1, .. }
expect parse("a.wav,12\n") fails Invalid { line: 1, .. }
expect parse("path,size\na,1,2\n") fails Invalid { line: 2, .. }
expect parse("path,size\na/b,1\na,1\n") fails Invalid { line: 3, .. }
expect parse("path,size\na,99999999999999999999\n") fails Invalid { line: 2, .. }

test "a damaged inventory is read or refused, and never panics" (at: u8, byte: u8) {
  var bytes =
    copy "path,size,modified,checksum\n\"a/b\",12,2019-03-04 10:30:15Z,cksum:5\nc/,,,\n".bytes
  bytes[Int(at) % bytes.size] = byte
  _ = parse(bytes.utf8_lossy()) catch Invalid(_) { return }
}

test "an entry is found by its label, and by no other spelling" {
  (listed, _) = parse("path,size\n./x/a,1\n")
  expect ["./", "x/", "x/a"].filter_map(label => Int(try listed.find_label(label))) == [0, 1, 2]
  expect listed.find_label(each("", ".", "/", "x", "x//", "./x/a", "x/a/", "x/A", "x/a ")) is none
}

import ./helpers { inventory_of, recovery_of }

const heading = "recovered,verdict,entry\n"

// Returns why these rows are refused, or "" if they aren't.
fn refusal_of(rows: Str) -> Text {
  var recovery = recovery_of("1/2 5 c1, 3 5 c2, 4 5 unread, 5/, lost+found/")
  inventory = inventory_of("x/a 5, x/b 5, x/y/c 9, x-old/a 5, summed 5 c1, other 5 c1")
  {
    attach(parse("{heading}{rows}").0, inventory, edit recovery)
    check_checksums(recovery, inventory)
  } catch e {
    return "{e.line}: {e.message}"
  }

  ""
}

test "the file is read as the inventory is" {
  text = "\u{feff}Entry,note, Recovered ,VERDICT\r\n\r\n,hum,\" a\"\"\", unlisted \r\n"
  (read, unused) = parse(text.replace(",", each(",", ";", "\t")))
  expect read == [Decision { line: 3, recovered: " a\"", verdict: :unlisted, entry: "" }]
  expect unused == ["note"]
}

test "the heading is line 1, and has to name the columns" {
  expect parse(heading).0.is_empty()
  expect parse(each("", "3,unlisted,\n", "recovered,verdict\n")) fails BadDecision { line: 1, .. }
}

test "of repeated rows, the first is kept" {
  (read, _) = parse("{heading}3,unlisted,\n4,unlisted,\n3,unlisted,\n")
  expect read.map(decision => decision.line) == [2, 3]
}

test "a bad row, an unknown verdict and a path that isn't there are refused" {
  expect refusal_of("3,unlisted,\n{each("4,unlisted", "4,unlisted,,", "\"4")}").starts_with("3: ")
  expect refusal_of("3,{each("maybe", "", "IS")},").starts_with("2: the verdict must be ")
  expect refusal_of("3,unlisted,x/a") == "2: the entry must be left empty for an unlisted item"
  expect refusal_of("1,unlisted,") == `2: the surveyed folder has no file "1"`
  expect refusal_of("./,unlisted,") == `2: the surveyed folder has no folder "./"`
  expect refusal_of("3,is,./x/a") == `2: the inventory has no file "./x/a"`
  expect refusal_of("1/,is,") == `2: the inventory has no file ""`
}

test "a file can't be a folder, and a container can't be anything" {
  expect refusal_of(each("3,is,x/", "3,is,./", "1/,is,x/a", "3,not,x/", "1/,not,x/a"))
    == "2: one path is a file, and the other is a folder"
  expect refusal_of("{each("3", "1/")},in,x/a") == `2: "x/a" is a file, so nothing was in it`
  expect refusal_of("lost+found/,is,x/")
    == `2: "lost+found/" is a container, so it can't be identified`
  expect refusal_of("1/,is,./\n3,is,x/y/c\nlost+found/,unlisted,") == ""
}

test "a decided file needs its entry's checksum" {
  expect refusal_of("1/2,is,summed\n4,is,x/a") == ""
  expect refusal_of("3,is,summed\n4,is,other") == `2: "3" doesn't have the checksum of "summed"`
  expect refusal_of("4,is,other\n3,is,summed")
    == `2: "4" couldn't be read to check the checksum of "other"`
}

test "a clash is refused at the later line, which names the earlier" {
  (one, other) = each(
    ("3,is,x/a", "3,is,x/b"),
    ("3,is,x/a", "4,is,x/a"),
    ("1/,is,./", "5/,is,./"),
    ("3,is,x/a", "3,unlisted,"),
    ("3,in,./", "3,unlisted,"),
    ("3,is,x/a", "3,not,x/a"),
    ("3,is,x/a", "3,in,x/y/"),
    ("3,is,x-old/a", "3,in,x/"),
    ("1/,is,x/", "1/,in,x/"),
    ("1/,is,./", "1/,in,./"),
  )
  (earlier, later) = each((one, other), (other, one))
  expect refusal_of("1/2,unlisted,\n{earlier}\n{earlier}\n{later}")
    .starts_with("5: this clashes with line 3, which says that \"{earlier.cut(',').0}\" ")
}

test "decisions that leave an item something, or simply nothing, don't clash" {
  expect refusal_of("3,in,./\n3,in,x/\n3,is,x/y/c\n3,not,x/a\n4,not,x/y/c") == ""
  expect refusal_of("3,unlisted,\n3,not,x/a\n4,in,x/\n4,in,x-old/") == ""
}

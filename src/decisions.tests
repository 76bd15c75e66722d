import ./helpers { recovery_of }

const heading = "recovered,verdict,entry\n"

// Returns why these rows are refused, or "" if they aren't.
fn refusal_of(rows: Str) -> Text {
  var recovery = recovery_of("1/2 5 c1, 3 5 c2, 4 5 unread, 5/, lost+found/")
  attach(parse("{heading}{rows}").0, edit recovery) catch e { return "{e.line}: {e.message}" }
  ""
}

test "the file is read as the inventory is" {
  text = "\u{feff}Entry,note, Recovered ,VERDICT\r\n\r\n,hum,\" a\"\"\", unlisted \r\n"
  (read, unused) = parse(text.replace(",", each(",", ";", "\t")))
  expect read == [Decision { line: 3, recovered: " a\"", verdict: :unlisted, entry: "" }]
  expect unused == ["note"]
}

test "the heading is line 1, and has to name the columns" {
  expect parse(heading).0.is_empty()
  expect parse(each("", "3,unlisted,\n", "recovered,verdict\n")) fails BadDecision { line: 1, .. }
}

test "of repeated rows, the first is kept" {
  (read, _) = parse("{heading}3,unlisted,\n4,unlisted,\n3,unlisted,\n")
  expect read.map(decision => decision.line) == [2, 3]
}

test "a bad row, an unknown verdict and a path that isn't there are refused" {
  expect refusal_of("3,unlisted,\n{each("4,unlisted", "4,unlisted,,", "\"4")}").starts_with("3: ")
  expect refusal_of("3,{each("maybe", "")},").starts_with("2: the verdict must be ")
  expect refusal_of("3,unlisted,x/a") == "2: the entry must be left empty for an unlisted item"
  expect refusal_of("1,unlisted,") == `2: the surveyed folder has no file "1"`
  expect refusal_of("./,unlisted,") == `2: the surveyed folder has no folder "./"`
}

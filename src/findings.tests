import ./dating { Dating }
import ./helpers { with_deduction }

fn findings_of(listed: Str, recovered: Str, dates: Dating? = :kept, heard: Str = "") -> Findings {
  with_deduction(listed, recovered, dates, heard, (_, deduced) => Findings(deduced, 5))
}

test "the evidence can be followed from a match to the one that forced it" {
  [folder, first, second] = findings_of("x/a 1, x/b 5, y/b 5", "1/2 1, 1/3 5").identified
    else panic("expected three matches")
  expect folder.original.entry == "x/" and folder.evidence == ["holding 1/2 leaves 1"]
  expect first.evidence == ["its size, 1 byte, fits 1 entry"]
  expect second.evidence == ["its size, 5 bytes, fits 2 entries", "being in 1/ leaves 1"]
}

test "a file with one candidate says why it isn't firm" {
  (listed, recovered, why) = each(
    ("a 5", "1 5, 2 5", "2 fits that entry too"),
    ("a 5 c1", "1 5 unread", "it couldn't be read to check the checksum"),
    ("a 0", "1 0, 2 0", "it's empty, so it may be any recording that lost its contents"),
    ("x/a 1, y/b 2", "1/2 1, 1/3 2", "only its size speaks for it"),
    ("a 5 d1 c1, b 5", "1 5 d1 c2", "it may be a damaged or second copy of a"),
    ("a 5, b 5 d1", "1 5 d2, 2 5 d1, 3 5 d1", "a file that would be left over fits that entry too"),
  )
  expect findings_of(listed, recovered).doubtful[0].evidence.last() == "not firm: {why}"
}

test "an empty file with an odd date is doubted for being empty" {
  expect findings_of("a 0 d1, b 5 d2", "1 0, 2 5 d2", dates: none).doubtful[0].evidence == [
    "its size, 0 bytes, fits 1 entry",
    "not firm: it's empty, so it may be any recording that lost its contents",
  ]
}

test "a folder whose contents conflict says so" {
  expect findings_of("x/a 1, y/b 2", "1/a 1, 1/b 2").unmatched[0].evidence
    == ["its contents point to different folders, or to one that another folder claims"]
}

test "a lost entry points to a doubtful file that has its checksum" {
  expect findings_of("x/moved 5 c1, y/lost 5, y/b 6", "y/2 5 c1, y/3 6").lost
    == [Lost { entry: "x/moved", size: 5, resembled_by: "y/2" }]
}

test "an entry that only neighbors rule out is the first candidate, and the evidence says why" {
  findings = findings_of("y/lost 5, y/b 6, x/moved 5 c1", "1/2 5 c1, 1/3 6")
  expect findings.lost.is_empty()
  expect findings.doubtful[0].candidates.map(candidate => candidate.entry) == ["x/moved", "y/lost"]
  expect findings.doubtful[0].evidence[1..]
    == ["being in 1/ leaves 1", "its checksum outweighs being in 1/, which makes 2"]
}

test "a lost entry points to a doubtful file that has its checksum and an odd date" {
  listed = "x/moved 5 d1 c1, y/lost 5 d2, y/b 6 d3"
  findings = findings_of(listed, "1/2 5 c1, 1/3 6 d3", dates: none)
  expect findings.lost == [Lost { entry: "x/moved", size: 5, resembled_by: "1/2" }]
  expect findings.doubtful[0].evidence.last_items(2) == [
    "not firm: its date differs, so it may be a newer recording",
    "not firm: it may be a damaged or second copy of x/moved",
  ]
}

test "a lead by checksum outranks a near miss, and a doubtful file an unmatched one" {
  listed = "x/a 5 c1, y/b 5, z/c 5, z/d 5"
  expect findings_of(listed, "y/1 5 c1, y/b 5, z/a 4").lost[0].resembled_by == "y/1"
  expect findings_of(listed, "y/1 5 c1, y/b 5, z/2 5 c1").lost[0].resembled_by == "z/2"
}

test "the first file with the checksum is the lead, if its decisions allow that" {
  (heard, lead) = each(
    ("y/1 in p/", "y/1"),
    ("y/2 in p/", "y/1"),
    ("y/1 in p/y/, y/2 in p/", "y/2"),
    ("y/1 unlisted, y/2 not p/x/a", "y/3"),
  )
  listed = "p/x/a 5 c1, p/y/b 5, p/y/c 5, p/y/d 5"
  findings = findings_of(listed, "y/1 5 c1, y/2 5 c1, y/3 5 c1", heard: heard)
  expect findings.lost == [Lost { entry: "p/x/a", size: 5, resembled_by: lead }]
}

test "with no checksum to go by, the lead is the last file that resembles just that entry" {
  // 2 may be a damaged copy of a, and it's the only near miss of 1 and 3.
  listed = "a 5 d1 c1, b 5"
  expect findings_of(listed, "1 4 d1, 2 5 d1 c2").lost[0].resembled_by == "2"
  expect findings_of(listed, "2 5 d1 c2, 3 4 d1").lost[0].resembled_by == "3"
}

test "copies of one recording don't make up for the loss of others" {
  listed = "a 5 d1, b 5 d2, c 5 d3, d 5 d4"
  findings = findings_of(listed, "1 5 d1, 2 5 d1, 3 5 d1, 4 5", dates: none)
  expect findings.partly_lost == [PartlyLost { entries: ["b", "c", "d"], doubtful_files: 1 }]
  expect findings.among_doubtful == ["a"]
}

test "a near miss is the lost entry that's most like the file" {
  listed = "x/a 1, x/b 5 d1 c1, y/b 5 d2 c2"
  (recovered, entry, difference) =
    each(("1/a 1, 1/b 4 d1 c1", "x/b", "size"), ("1 5 d2 c7", "y/b", "checksum"))
  [near] = findings_of(listed, recovered).unmatched[0].near_misses else panic("expected just one")
  expect near.entry == entry and near.differs == [difference]
}

type Place = top | in_folder | in_subfolder | in_named_folder | absent

fn Place.notation(self, name: Str, size: Int) -> Text {
  match self {
    :top => "{name} {size}"
    :in_folder => "1/{name} {size}"
    :in_subfolder => "1/2/{name} {size}"
    :in_named_folder => "x/{name} {size}"
    :absent => ""
  }
}

test "in trees of every shape, a firm match shows the step that left one candidate" {
  listed = [each(Place.all).notation("a", 1), each(Place.all).notation("b", each(1, 2))]
  recovered = [each(Place.all).notation("7", 1), each(Place.all).notation("8", 2)]
  for found in findings_of(listed.join(","), recovered.join(",")).identified {
    expect found.evidence.any(
      step => ["fits 1 entry", "leaves 1", "leave 1"].any(ending => step.ends_with(ending))
    )
  }
}

test "the decisions are a step only if they remove a candidate, and follow the item's own clues" {
  listed = "a 5 c1, b 5 c1, c 5 c2"
  expect findings_of(listed, "1 5 c2", heard: "1 not a, 1 in ./") == findings_of(listed, "1 5 c2")
  expect findings_of(listed, "best 5 c1", heard: "best not a").identified[0].evidence[2..]
    == ["its checksum outweighs a changed name or date, which makes 2", "your decisions leave 1"]
}

test "a folder that's given up and then reopened keeps the step of its decisions" {
  // 1/2 only has a say once b has taken y/b.
  findings = findings_of("x/a 0 d1, y/b 0", "1/2 0 d1, b 0", heard: "1/ not ./")
  expect findings.identified[0].evidence == ["your decisions leave 2", "holding 1/2 leaves 1"]
}

test "a decided file that's the odd one out says that its place wasn't used" {
  findings =
    findings_of("x/a 1, x/b 2, y/c 5", "1/2 1, 1/3 2, 1/4 5", heard: "1/4 is y/c, 1/4 in y/")
  expect findings.identified[3].evidence == [
    "line 2 of your decisions says so",
    "its place in 1/ conflicts with other evidence, and wasn't used",
  ]
}

test "a near miss that's ruled out gives way to the next, and no longer points to the file" {
  (heard, expected) = each(
    ("", "x/a"),
    ("1 not x/a", "x/y/b z/c"),
    ("1 in x/, 1 not x/a", "x/y/b"),
    ("1 in x/y/, 1 in x/", "x/y/b"),
    ("1 in x/, 1 in z/", ""),
    ("1 unlisted", ""),
  )
  findings = findings_of("x/a 5 d1 c1, x/y/b 5 c2, z/c 5 c3", "1 5 d1 c7", heard: heard)
  expect findings.unmatched[0].near_misses.map(near => near.entry).join(" ") == expected
  expect findings.unmatched[0].near_miss_count == expected.words().count()
  expect findings.lost.all(lost => (lost.resembled_by is not none) == (lost.entry == expected))
}

test "a long list of near misses is cut short after the decisions have had their say" {
  listed = "a 5, b 5, c 5, d 5, e 5, f 5, g 5, h 5, i 6"
  found = findings_of(listed, "new 5", heard: "new not b, new not h, new not i").unmatched[0]
  expect found.near_misses.map(near => near.entry) == ["a", "c", "d", "e", "f"]
  expect found.near_miss_count == 6
}

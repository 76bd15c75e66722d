import ./dating { Dating }
import ./helpers { with_deduction }
import ./worlds

// Writes "1=a" for a firm match, "1?a|b" for candidates, and "1?" for an item that has none.
fn outcome(listed: Str, recovered: Str, dates: Dating? = none, heard: Str = "") -> Text {
  with_deduction(listed, recovered, dates, heard, (_, deduced) => {
    var words = List<Text>()
    for id: ItemId, item in deduced.recovery.items {
      paths = deduced.pools.entries(deduced.lists[id].choices)
        .map(entry => deduced.inventory.entries[entry].path)
      sign = if deduced.matches.by_item.has(id) { "=" } else { "?" }
      words.push("{item.path}{sign}{paths.sorted().join("|")}")
    }

    words.join(" ")
  })
}

test "any one clue can single out an entry" {
  expect outcome("a 5, b 6", "1 6, 2 7") == "1=b 2?"
  expect outcome("a 5, b 5", "b 5") == "b=b"
  expect outcome("a 5 d1, b 5 d2", "1 5 d2") == "1=b"
  expect outcome("a 5 c1, b 5 c2", "1 5 c2") == "1=b"
}

test "a conflicting checksum rules out an otherwise perfect match" {
  expect outcome("a 5 d1 c1", "a 5 d1 c2") == "a?"
}

test "a checksum that couldn't be checked leaves the match open" {
  expect outcome("a 5 d1 c1", "a 5 d1 unread") == "a?a"
}

test "a checksum outweighs a changed name or date" {
  expect outcome("a 5 d1 c1, b 6 d2", "2 6 d2, renamed 5 d7 c1") == "2=b renamed=a"
}

test "equal fits stay candidates, on either side" {
  expect outcome("a 5, b 5", "1 5") == "1?a|b"
  expect outcome("a 5, b 5", "1 5, 2 5") == "1?a|b 2?a|b"
  expect outcome("a 5", "1 5, 2 5") == "1?a 2?a"
  expect outcome("a 5 c1", "1 5 c1, 2 5 c1") == "1?a 2?a"
}

test "a rival with fewer clues loses" { expect outcome("a 5", "1 5, a 5") == "1? a=a" }

test "one match leads to the next" {
  expect outcome("a 5, b 5 d1, c 5 d1 c3", "1 5 d1, 2 5 d1 c3, a 5") == "1=b 2=c a=a"
}

test "a certain file identifies its folder, and so its siblings" {
  expect outcome("x/a 1, x/b 5, y/b 5", "1/2 1, 1/3 5") == "1=x 1/2=x/a 1/3=x/b"
}

test "a match reaches cousins through the folders above" {
  expect outcome("x/p/a 1, x/q/b 5, y/q/b 5", "1/2/3 1, 1/4/5 5")
    == "1=x 1/2=x/p 1/2/3=x/p/a 1/4=x/q 1/4/5=x/q/b"
}

test "doubtful files can identify a folder together" {
  expect outcome("x/a 1, x/b 2, y/a 1, z/b 2", "1/a 1, 1/b 2") == "1=x 1/a=x/a 1/b=x/b"
}

test "an identified folder settles its twin, and that settles a loose file" {
  expect outcome("x/a 1, x/b 5, x/c 6, y/b 5, y/c 6, z/b 5", "1/2 1, 3/4 5, 3/5 6, 6 5, 1/7 5")
    == "1=x 1/2=x/a 1/7=x/b 3=y 3/4=y/b 3/5=y/c 6=z/b"
}

test "twin folders stay candidates, and so do twins in an identified folder" {
  expect outcome("x/a 5, y/a 5", "1/a 5, 2/a 5") == "1?x|y 1/a?x/a|y/a 2?x|y 2/a?x/a|y/a"
  expect outcome("x/a 5, x/b 5", "1/2 5") == "1=x 1/2?x/a|x/b"
}

test "a file that's newer than the inventory doesn't disturb its folder" {
  expect outcome("x/a 1, x/b 5, y/b 5", "1/a 1, 1/b 5, 1/new 5") == "1=x 1/a=x/a 1/b=x/b 1/new?"
}

test "a folder whose name isn't in the inventory is just a container" {
  expect outcome("x/a 1, x/b 5, y/b 5", "found/1 1, found/2 5")
    == "found? found/1=x/a found/2?x/b|y/b"
}

test "lost+found says nothing about its contents, even if the inventory lists it" {
  listed = "lost+found/, x/a 3 d1, x/b 4 d2, y/c 5"
  expect outcome(listed, "lost+found/1 3 d1, lost+found/2 4, lost+found/3 5")
    == "lost+found? lost+found/1=x/a lost+found/2?x/b lost+found/3=y/c"
}

test "a nameless folder isn't identified with nothing to go by" {
  expect outcome("x/a 1, x/y/b 5", "1/2 1, 1/3/") == "1=x 1/2=x/a 1/3?"
}

test "a folder that may be the top says nothing about a numbered one around it" {
  listed = "a 5, x/a 5, x/y/a 5"
  expect outcome(listed, "1/2/a 5") == "1? 1/2?|x|x/y 1/2/a?a|x/a|x/y/a"
  expect outcome(listed, "x/2/a 5") == "x=x x/2=x/y x/2/a=x/y/a"
  expect outcome(listed, "1/2/a 5", heard: "1/ is ./") == "1= 1/2=x 1/2/a=x/a"
}

test "a folder that turns out not to be the top speaks for all of those around it" {
  expect outcome("a 5, x/y/z/b 5", "1/2/3/4 5, a 5")
    == "1=x 1/2=x/y 1/2/3=x/y/z 1/2/3/4=x/y/z/b a=a"
}

test "the top is judged by itself if it doesn't fit in the folder around it" {
  expect outcome("a 1, b 5, x/c 2, y/b 5", "1/2/3 1, 1/2/4 5, 1/c 2")
    == "1=x 1/2= 1/2/3=a 1/2/4=b 1/c=x/c"
}

test "a file that was moved is outvoted, and then needs more than its size" {
  listed = "x/a 1, x/b 2, x/c 5, y/c 5, y/moved 7"
  rest = "1=x 1/2=x/a 1/3=x/b 1/4=x/c"
  expect outcome(listed, "1/2 1, 1/3 2, 1/4 5, 1/moved 7") == "{rest} 1/moved=y/moved"
  expect outcome(listed, "1/2 1, 1/3 2, 1/4 5, 1/5 7") == "{rest} 1/5?y/moved"
}

test "a folder that's split evenly decides nothing for its other files" {
  expect outcome("x/a 1, x/c 5, y/b 2, y/c 5", "1/a 1, 1/b 2, 1/c 5")
    == "1?x|y 1/a=x/a 1/b=y/b 1/c?x/c|y/c"
}

test "a conflict that appears late undoes what the folder had decided" {
  listed = "x/a 1, x/b 2, x/c 3, x/p 7, y/a 1, y/b 2, y/c 3, y/q 8, z/c 3"
  expect outcome(listed, "1/a 1, 1/b 2, 1/c 3, 2/p 7, 3/q 8")
    == "1? 1/a?x/a|y/a 1/b?x/b|y/b 1/c?x/c|y/c|z/c 2=x 2/p=x/p 3=y 3/q=y/q"
}

test "two folders with the same claim settle nothing, unless one is far fuller" {
  listed = "x/a 1, x/b 2, x/c 3, x/d 5, y/d 5"
  expect outcome(listed, "1/a 1, 1/d 5, 2/c 3") == "1? 1/a=x/a 1/d?x/d|y/d 2? 2/c=x/c"
  expect outcome(listed, "1/a 1, 1/b 2, 1/d 5, 2/c 3") == "1=x 1/a=x/a 1/b=x/b 1/d=x/d 2? 2/c=x/c"
}

test "a file among its old neighbors beats a loose one, but a folder can't vouch for its only file" {
  expect outcome("x/a 1, x/b 5", "1/2 1, 1/3 5, 4 5") == "1=x 1/2=x/a 1/3=x/b 4?"
  expect outcome("x/a 1, x/b 5", "1/3 5, 4 5").ends_with(" 1/3?x/b 4?x/b")
}

test "a file's rival in its own folder doesn't count it as a neighbor" {
  expect outcome("x/a 5", "1/a 5, 1/2 5") == "1=x 1/2? 1/a=x/a"
}

test "neighbors don't choose between two files in one folder" {
  // 1/2/4 loses its place in a vote, though its folder turns out to be the one that it voted for.
  listed = "b 4, y/e 2 d1, y/x/b 2 d1 c1, y/x/d 3"
  expect outcome(listed, "1/b 4, 1/2/3 2 d1 c1, 1/2/4 2 d1 c2, 1/2/d 3")
    == "1= 1/2? 1/2/3=y/x/b 1/2/4=y/e 1/2/d=y/x/d 1/b=b"
}

test "rivals for one entry fare the same in any one folder as they do loose" {
  listed = "x/y/a 5 {each("", "d1")} {each("", "c1")}, x/y/b 6, x/c 7"
  rivals = ["7", "8", "a"].filter_map(
    name => "{name} 5 {try each(none, some("c1"), some("d1 c1"), some("d1 unread"))}"
  )
  (folder, neighbor) =
    each(("1/", ""), ("1/", "1/b 6"), ("y/", ""), ("1/2/", ""), ("1/2/", "1/c 7"))
  boxed =
    outcome(listed, (rivals.map(rival => "{folder}{rival}") + [Text(neighbor)]).join(","), :mixed)
  for verdict in outcome(listed, rivals.join(","), :mixed).words() {
    expect boxed.words().has("{folder}{verdict}")
  }
}

test "a contested file doesn't identify its folder" {
  expect outcome("x/a 1, x/b 5", "1/3 5, 4 5") == "1? 1/3?x/b 4?x/b"
}

test "a file that was once suspect narrows its folder and its siblings when it's matched" {
  // At first 1/2 makes the folder y, where the two files are one too many.
  expect outcome("x/a 5 c1, y/b 5", "1/2 5 c2, 1/3 5 c1") == "1=x 1/2? 1/3=x/a"
  expect outcome("a 1", "1/2/3 1") == "1? 1/2= 1/2/3=a"
}

test "a duplicate inside a folder leaves its other files identified" {
  expect outcome("x/a 1, x/b 5, x/c 6, y/b 5, y/c 6", "1/2 1, 1/3 5, 1/4 5, 1/5 6")
    == "1=x 1/2=x/a 1/3?x/b 1/4?x/b 1/5=x/c"
}

test "getting down to one candidate first doesn't beat an equal fit" {
  // 1 can only be a. So can one of 2 and 3, since they can't both be b.
  expect outcome("a 5, b 5 d1", "1 5 d2, 2 5 d1, 3 5 d1", :kept) == "1?a 2?a|b 3?a|b"
}

test "a file with many candidates doesn't hide that others are too many for theirs" {
  // Three files have kept the name a, which two entries have. 4 says nothing about that.
  stray = each("", "4 5 d1")
  listed = "x/a 5, y/a 5 d1, p 5 d1, q 5 d1"
  expect outcome(listed, "m/a 5 d2, n/a 5 d1, o/a 5 d1, {stray}", :kept)
    .ends_with("m? m/a?x/a n? n/a?x/a|y/a o? o/a?x/a|y/a")
}

test "a stray file of a common size doesn't unsettle better matches" {
  expect outcome("x/a 1, x/b 5, y/c 2, y/d 5", "1/2 1, 1/3 5, 4/5 2, 4/6 5, 7 5")
    == "1=x 1/2=x/a 1/3=x/b 4=y 4/5=y/c 4/6=y/d 7?"
}

test "an entry with the file's checksum is preferred to one with none" {
  expect outcome("a 5 c1, b 5", "1 5 c1") == "1=a"
  expect outcome("a 5 c1, b 5 c1, c 5", "1 5 c1") == "1?a|b"
  expect outcome("x/a 5 c1, x/b 6, y/a 5, y/b 6", "1/2 5 c1, 1/3 6") == "1=x 1/2=x/a 1/3=x/b"
}

test "copies prefer the entries with their checksum, if there are enough for them all" {
  expect outcome("a 5 c1, b 5 c1, c 5", "1 5 c1, 2 5 c1") == "1?a|b 2?a|b"
}

test "a checksum doesn't choose between two entries that both have it" {
  expect outcome("a 5 c1, b 5 d1 c1", "1 5 d1 c1") == "1?a|b"
  expect outcome("a 5 c1, b 5 d1 c1, c 5", "1 5 d1 c1") == "1?a|b"
}

test "a jingle that was in two folders may be either, and its folder goes by its neighbors" {
  expect outcome("x/jingle 5 c1, y/jingle 5, y/b 6", "1/jingle 5 c1, 1/3 6")
    == "1=y 1/3=y/b 1/jingle?x/jingle|y/jingle"
  expect outcome("x/jingle 5 c1, y/jingle 5", "1 5 c1, 2 5 c1")
    == "1?x/jingle|y/jingle 2?x/jingle|y/jingle"
}

test "a folder alone doesn't name a file that has another entry's checksum" {
  expect outcome("x/moved 5 c1, y/lost 5, y/b 6", "1/2 5 c1, 1/3 6")
    == "1=y 1/2?x/moved|y/lost 1/3=y/b"
}

test "an overruled file keeps its entry if nothing is left in its folder" {
  expect outcome("x/moved 5 c1, y/a 5, y/b 6", "1/2 5 c1, 1/a 5, 1/b 6")
    == "1=y 1/2?x/moved 1/a=y/a 1/b=y/b"
}

test "an overruled file still narrows its folder, and keeps a worse fit from the entry there" {
  listed = "x/j 5 c1, y/j 5, y/b 6, z/b 6"
  expect outcome(listed, "1/j 5 c1, 1/b 6, 2 5") == "1=y 1/b=y/b 1/j?x/j|y/j 2?y/j"
}

test "overruled files count among those that may be too many for an entry" {
  // If 1/2 or 1/6 is b, the loose b is left over, and it fits y/b as well as 1/7 does.
  listed = "b 1 c3, x/b 1 d3, y/b 1 d3 c3, y/c 1 c1, y/d 1 c2"
  inside = "1/2 1 c3, 1/3 1 c2, 1/4 1 d3 c1, 1/6 1 c3, 1/7 1 d3 c3, 1/a 1 c1"
  expect outcome(listed, "{inside}, 2/8 1 c3, a 1 d3 c1, b 1 c3", :mixed).contains(" 1/7?")
}

test "a match that's withheld doesn't let another jingle mislead its neighbor" {
  listed = "p/j 5 c1, q/j 5, q/n 6, x/j 5, x/g 7 d1 c2, y/m 5, y/g 7"
  recovered = "1/j 5 c1, 1/n 6, j 5, 2/3 5, 2/g 7 c2"
  expect with_odd_dates(listed, "{recovered} {each("", "d1")}").contains(" 2/3?x/j|y/m ")
}

test "an entry with a file's checksum can be lost to another file, another entry or its date" {
  recovered = "1/j 5 d2 c1, 1/b 6"
  expected = "1=y 1/b=y/b 1/j=y/j"
  expect outcome("x/j 5 c1, y/j 5, y/b 6", "{recovered}, 2 5 c1") == "{expected} 2=x/j"
  expect outcome("x/j 5 c1, y/j 5 {each("c1", "d2")}, y/b 6", recovered) == expected
  expect outcome("x/j 5 d2 c1, y/j 5 d2, y/b 6", recovered).ends_with(" 1/j?x/j|y/j")
}

test "an entry with a file's checksum can be lost to a kept name or a decision that rules it out" {
  listed = "p/x/j 5 c1, q/x/j 5, q/x/b 6"
  expect outcome(listed, "q/1/j 5 c1, q/1/b 6").ends_with("/j=q/x/j")
  expect outcome(listed, "x/j 5 c1, x/b 6").ends_with("/j?p/x/j|q/x/j")

  recovered = "1/2/j 5 c1, 1/2/b 6"
  for heard in ["1/2/j not p/x/j", "1/2/ not p/x/", "1/2/ in q/", "1/ is q/", "1/2/b is q/x/b"] {
    expect outcome(listed, recovered, heard: heard).ends_with("/j=q/x/j")
  }

  for heard in ["1/2/ in ./", "1/2/ not q/", "1/2/b not p/x/j"] {
    expect outcome(listed, recovered, heard: heard).ends_with("/j?p/x/j|q/x/j")
  }
}

test "a second copy or a damaged one doesn't take a lost recording's name" {
  expect outcome("a 5 c1, b 5", "1 5 c1, a 5 c1") == "1?b a=a"
  expect outcome("a 5 d1 c1, b 5", "1 5 d1 c2") == "1?b"
}

test "a file under another name or date waits while another may be the original" {
  expect outcome("a 5 c1, b 5", "1 5 c1, best 5 c1") == "1?a|b best?a"
  expect outcome("a 5 d1 c1, b 5", "1 5 d1 c1, a 5 d2 c1", :kept) == "1?a|b a?a"
}

test "a renamed file that fits better than the other doesn't wait" {
  expect outcome("a 5 d1 c1, b 5", "1 5 c1, best 5 d1 c1", :mixed) == "1?b best=a"
  expect outcome("x/a 5 c1, x/n 1, b 5", "1/best 5 c1, 1/n 1, 2 5 c1")
    == "1=x 1/best=x/a 1/n=x/n 2?b"
}

test "a copy isn't backed by its own original" {
  expect outcome("x/a 5 c1, x/b 5", "1/2 5 c1, 1/best 5 c1") == "1=x 1/2?x/a|x/b 1/best?x/a"
  expect outcome("x/y/a 5 c1, x/y/z/b 5", "1/2/3 5 c1, 1/best 5 c1")
    == "1?x|x/y 1/2?x/y|x/y/z 1/2/3?x/y/a|x/y/z/b 1/best?x/y/a"
}

test "a file that's out of place is no neighbor of a renamed one above it" {
  listed = "x/a 5 c1, x/b 1, x/c 2, x/y/d 3, x/y/e 4, x/y/f 6"
  recovered = "1/b 1, 1/c 2, 1/best 5 c1, 1/y/d 3, 1/y/e 4, 1/y/f 6, 1/y/2 5 c1"
  expect outcome(listed, recovered).contains(" 1/best=x/a ")
}

test "a renamed file speaks for its folder once the other has turned out to be elsewhere" {
  expect outcome("x/a 5 c1, y/a 5, y/n 1", "1/a 5 c1, 1/n 1, 2/best 5 c1")
    == "1=y 1/a=y/a 1/n=y/n 2=x 2/best=x/a"
  expect outcome("w/a 5 c1, x/a 5 c1, y/a 5, y/n 1", "1/a 5 c1, 1/n 1, 2/best 5 c1")
    == "1=y 1/a?w/a|x/a|y/a 1/n=y/n 2?w|x 2/best?w/a|x/a"
}

test "a copy takes back what it said of its folder, if the original gains a neighbor" {
  // 2/4 only has a say once b has taken w/b.
  listed = "w/a 5 d1 c1, x/a 5 d1 c1, w/k 0 d2, x/k 0 d2, w/b 0"
  recovered = "1/best 5 d1 c1, 2/3 5 c1, 2/4 0 d2"
  expect outcome(listed, recovered, :mixed).starts_with("1?w|x 1/best?w/a|x/a ")
  expect outcome(listed, "{recovered}, b 0", :mixed).starts_with("1? 1/best?w/a|x/a ")
}

test "a copy that doesn't fit its folder is judged by itself, and doesn't unsettle it" {
  expect outcome("x/a 5 c1, b 5, y/n 1", "1/2 1, 1/best 5 c1, 3 5 c1")
    == "1=y 1/2=y/n 1/best?x/a 3?b|x/a"
}

test "the order of two identical recordings in the inventory doesn't matter" {
  listed = each("a 5 d1 c1, b 5 c1", "b 5 c1, a 5 d1 c1")
  expect outcome(listed, "1 5 d1 c1, a 5 d1 c1") == "1=b a=a"
}

// A file with no day has that of the recovery, which is odd once another file's date fits.
fn with_odd_dates(listed: Str, recovered: Str) -> Text {
  outcome("{listed}, kept 99 d1", "{recovered}, kept 99 d1").trim_suffix(" kept=kept")
}

test "an odd date rules no entry out, and the other clues narrow as usual" {
  expect with_odd_dates("a 5 d1, b 5 d2, c 5, d 6 d1", "1 5") == "1?a|b|c"
  expect with_odd_dates("a 5 d1 c1, b 5 d2", "1 5 c2") == "1?b"
  expect with_odd_dates("a 5 d1, b 5 d2", "1 5, 2 5 d1") == "1?b 2=a"
  expect with_odd_dates("x/a 1, x/b 5 d1, y/b 5 d2", "1/2 1, 1/3 5") == "1=x 1/2=x/a 1/3?x/b"
}

test "a file with an odd date is only firm with the entry's checksum, or if the entry has no date" {
  expect with_odd_dates("a 5 d1, b 5 d2", "a 5") == "a?a"
  expect with_odd_dates("a 5 d1 c1, b 5 d2", "1 5 c1") == "1=a"
  expect with_odd_dates("a 5, b 5 d2", "a 5") == "a=a"
}

test "a date that fits some entry of its size still rules the others out" {
  expect with_odd_dates("a 5 d1, b 5 d2", "1 5 d1, 2 5 d1, 3 7") == "1?a 2?a 3?"
}

test "a file that may be newer says nothing about its folder" {
  expect with_odd_dates("x/a 5 d1", "1/2 5") == "1? 1/2?x/a"
  expect with_odd_dates("x/a 5 d1, x/b 5", "1/2 5") == "1? 1/2?x/a|x/b"
  expect with_odd_dates("x/a 1, y/b 5 d1", "1/2 1, 1/3 5") == "1=x 1/2=x/a 1/3?"
}

test "a file with an odd date speaks for its folder once it has no such candidate left" {
  // Here it's the checksum, another match and the folder itself that drop them.
  expect with_odd_dates("x/p/a 5 d1 c1, y/b 5 d2", "1/2/3 5 c1") == "1=x 1/2=x/p 1/2/3=x/p/a"
  expect with_odd_dates("x/a 5, y/b 5 d2", "1/2 5, 3/b 5 d2") == "1=x 1/2=x/a 3=y 3/b=y/b"
  expect with_odd_dates("x/a 1, x/b 5, y/a 1, z/b 5 d1", "1/2 1, 1/3 5") == "1=x 1/2=x/a 1/3=x/b"
}

test "a file that gains a say narrows its folder, even if nothing is ever matched" {
  listed = "w/a 1, x/a 1, x/b 5, y/a 1, y/b 5, z/b 5 d1, p 9 d1, q 9 d1"
  expect outcome(listed, "1/2 1, 1/3 5, 4 9 d1") == "1?x|y 1/2?x/a|y/a 1/3?x/b|y/b 4?p|q"
}

test "a file with an odd date gives way to one whose date fits, whatever its other clues" {
  expect outcome("a 5 d1", "1 5 d1, a 5") == "1=a a?"
  expect outcome("a 5 d1 c1", "1 5 d1 c1, a 5 c1") == "1=a a?"
  expect outcome("x/a 1, x/b 5 d1", "1/2 1, 1/3 5, 4 5 d1") == "1=x 1/2=x/a 1/3? 4=x/b"
}

test "a file with an odd date doesn't unsettle a match by being one too many" {
  expect outcome("x/a 1, x/t 5 d1, y/t 5 d1, z/t 5 d1", "1/2 1, 1/3 5 d1, 4 5, p/t 5 d1, q/t 5 d1")
    .starts_with("1=x 1/2=x/a 1/3=x/t ")
}

test "a file with an odd date doesn't hide that there are too many others" {
  expect outcome("a 5 d1, b 5 d1 c1, y 5 d2, z 5 d2", "1 5 d1, 2 5 d1 unread, 3 5 d1 unread, 4 5")
    .starts_with("1?a ")
}

test "a checksum doesn't let an odd date take an entry that a fitting date is left wanting" {
  expect outcome("a 5 d1 c1, b 5", "1 5 d1 c1, a 5 c1") == "1?a|b a?a"
  expect outcome("a 5 d1 c1, b 5 d1 c1", "1 5 d1 c1, a 5 c1") == "1=b a=a"
}

test "a moved file with an odd date is still known by its checksum" {
  expect with_odd_dates("x/a 1, y/moved 5 d1 c1, z/b 5 d2", "1/2 1, 1/3 5 c1")
    == "1=x 1/2=x/a 1/3=y/moved"
}

test "a checksum isn't preferred if that would strand a neighbor with an odd date" {
  expect with_odd_dates("x/j 5 d1 c1, y/j 5 d2, y/n 6 d2", "1/2 5 c1, 1/3 6")
    == "1? 1/2?x/j|y/j 1/3?y/n"
  expect with_odd_dates("x/j 5 c1, y/j 5, y/n 6 d2", "1/2 5 c1, 1/3 6")
    == "1?x|y 1/2?x/j|y/j 1/3?y/n"
}

test "a newer recording can keep a checksum from being preferred, though that file's date fits" {
  expect outcome("x/a 5 d1, y/a 5 d1 c1", "1/2 5 d1 c1") == "1=y 1/2=y/a"
  expect outcome("x/a 5 d1, y/a 5 d1 c1", "1/2 5 d1 c1, 1/3 5 c7") == "1?x|y 1/2?x/a|y/a 1/3?x/a"
}

test "a checksum is still preferred if the neighbor keeps a candidate, or fits beside none" {
  jingles = "x/j 5 d1 c1, y/j 5 d2"
  expect with_odd_dates("{jingles}, x/n 6 d1, y/n 6 d2", "1/2 5 c1, 1/3 6") == "1=x 1/2=x/j 1/3?x/n"
  expect with_odd_dates("{jingles}, z/n 6 d2", "1/2 5 c1, 1/3 6") == "1=x 1/2=x/j 1/3?"
  expect with_odd_dates("{jingles}, y/n 6 d2", "2 5 c1, 3 6") == "2=x/j 3?y/n"
  expect with_odd_dates("{jingles}, y/n 6 d2", "found/2 5 c1, found/3 6")
    == "found? found/2=x/j found/3?y/n"
  expect with_odd_dates("{jingles}, y/s/n 6 d2", "1/2 5 c1, 1/3/4 6")
    == "1=x 1/2=x/j 1/3? 1/3/4?y/s/n"
  expect with_odd_dates("x/p/j 5 d1 c1, y/p/j 5 d2, y/q/n 6 d2", "1/2/3 5 c1, 1/2/4 6")
    == "1=x 1/2=x/p 1/2/3=x/p/j 1/2/4?"
}

test "a checksum that makes its folder the archive's top strands nothing above it" {
  expect outcome("a 5 d1 c1, x/b 5, n 6 d2", "1/2/3 5 d1 c1, 1/4 6") == "1? 1/2= 1/2/3=a 1/4?n"
}

test "a neighbor that's a folder away isn't stranded either" {
  expect with_odd_dates("x/s/j 5 d1 c1, y/s/j 5 d2, y/n 6 d2", "1/2/3 5 c1, 1/4 6")
    == "1? 1/2? 1/2/3?x/s/j|y/s/j 1/4?y/n"
  expect with_odd_dates("x/j 5 d1 c1, x/s/, y/j 5 d2, y/s/n 6 d2", "1/2 5 c1, 1/s/3 6")
    == "1?x|y 1/2?x/j|y/j 1/s?x/s|y/s 1/s/3?y/s/n"
}

test "two checksums don't strand a neighbor together, nor one with a folder that's taken" {
  intros = "a/i 4 d1, b/i 4 d1 c1, c/i 4 d1 c1"
  outros = "a/o 5 d1, c/o 5 d1 c2, d/o 5 d1 c2"
  neighbors = "a/n 6 d1, b/n 6 d1, d/n 6 d1"
  expect with_odd_dates("{intros}, {outros}, {neighbors}", "1/2 4 c1, 1/3 5 c2, 1/4 6")
    == "1? 1/2?a/i|b/i|c/i 1/3?a/o|c/o|d/o 1/4?a/n|b/n|d/n"
  expect with_odd_dates("{intros}, {neighbors}", "1/2 4 c1, 1/4 6, b/")
    == "1? 1/2?a/i|b/i|c/i 1/4?a/n|b/n|d/n b=b"
}

test "a checksum isn't preferred if what follows from that strands a neighbor" {
  // Preferring x or y for 1/2 would leave 1/3 only y, and 1/4 only x.
  listed = "w/j 4 d1, x/j 4 d1 c1, y/j 4 d1 c1, w/k 5 d1, y/k 5, w/n 6 d1, x/n 6 d1"
  expect with_odd_dates(listed, "1/2 4 c1, 1/3 5, 1/4 6")
    == "1? 1/2?w/j|x/j|y/j 1/3?w/k|y/k 1/4?w/n|x/n"
}

test "a neighbor that fits beside all of a file's candidates can still be stranded" {
  // With b taken, preferring the checksums would make the folder d.
  listed = "a/i 4, b/i 4 c1, c/i 4 d2, d/i 4 d3 c1, a/o 5, b/o 5 d1 c2, a/n 6 d1, b/n 6 d1"
  expect with_odd_dates(listed, "1/i 4 c1, 1/3 5 c2, 1/n 6, b/").contains(" 1/n?a/n|b/n")
}

test "two checksums that would each strand a neighbor aren't preferred" {
  listed = "x/i 4 d1 c1, y/i 4 d2, y/o 5 d2, z/o 5 d3 c2, y/n 6 d2"
  expect with_odd_dates(listed, "1/2 4 c1, 1/3 5 c2, 1/4 6") == "1? 1/2?x/i|y/i 1/3?y/o|z/o 1/4?y/n"
}

test "an empty file needs its entry's name or date" {
  expect outcome("x/a 0", "1/2 0") == "1? 1/2?x/a"
  expect outcome("x/a 0", "1/a 0") == "1=x 1/a=x/a"
  expect outcome("x/a 0 d1", "1/2 0 d1") == "1=x 1/2=x/a"
  expect outcome("x/a 0, x/b 5", "1/2 0, 1/b 5") == "1=x 1/2?x/a 1/b=x/b"
}

test "an empty file says nothing about its folder until it has the name or date of each candidate" {
  expect outcome("x/a 0 d1, y/b 0", "1/2 0 d1") == "1? 1/2?x/a|y/b"
  expect outcome("x/a 0 d1, y/b 0", "1/2 0 d1, b 0") == "1=x 1/2=x/a b=y/b"
}

test "a decided file is its entry, whatever its size, name, date, rivals or twins" {
  expect outcome("a 5, b 5", "1 5, 2 5", heard: "1 is b") == "1=b 2=a"
  expect outcome("a 5 d1", "a 5 d1, other 4 d2", :kept, heard: "other is a") == "a? other=a"
  expect outcome("a 5 c1, b 5", "1 5 c1, best 5 c1", heard: "best is a") == "1?b best=a"
  expect outcome("a 5, b 5", "1 5, 2 5, 3 5", heard: "1 is a") == "1=a 2?b 3?b"
}

test "a decided file narrows its folder, even if it's empty or its date is odd" {
  listed = "x/a 4 d1, x/b 5, y/a 4 d1, y/b 5, k 9 d1"
  expect outcome(listed, "1/2 {each(0, 3, 4)}, 1/3 5, k 9 d1", heard: "1/2 is y/a")
    == "1=y 1/2=y/a 1/3=y/b k=k"
}

test "a decided item that's outvoted keeps its entry, and the majority keeps the folder" {
  listed = "x/a 1, x/b 2, x/c 5, y/c 5, y/z/"
  expect outcome(listed, "1/2 1, 1/3 2, 1/4 5", heard: "1/4 is y/c")
    == "1=x 1/2=x/a 1/3=x/b 1/4=y/c"
  expect outcome(listed, "1/2 1, 1/3 2, 1/4/", heard: "1/4/ is y/z/")
    == "1=x 1/2=x/a 1/3=x/b 1/4=y/z"
}

test "a decided folder keeps its entry, and narrows just the contents that fit there" {
  listed = "x/a 1, x/b 2, x/c 5, y/c 5"
  expect outcome(listed, "1/a 1, 1/3 2, 1/4 5", heard: "1/ is y/") == "1=y 1/3?x/b 1/4=y/c 1/a=x/a"
  expect outcome(listed, "1/, x/a 1", heard: "1/ is x/") == "1=x x? x/a=x/a"
  expect outcome("x/a 5 d1, x/b 0, y/, k 9 d1", "1/2 5, 1/3 0, k 9 d1", heard: "1/ is y/")
    == "1=y 1/2?x/a 1/3?x/b k=k"
}

test "a decided folder vouches for its only file" {
  expect outcome("x/a 1, x/b 5", "1/3 5, 4 5", heard: "1/ is x/") == "1=x 1/3=x/b 4?"
}

test "an unlisted item is no original or neighbor, and says nothing about what's around it" {
  expect outcome("a 5 c1, b 5", "1 5 c1, best 5 c1", heard: "1 unlisted") == "1? best=a"
  listed = "x/a 1, x/b 5, y/b 5"
  expect outcome(listed, "1/2 1, 1/3 5", heard: "1/2 unlisted") == "1?x|y 1/2? 1/3?x/b|y/b"
  expect outcome(listed, "x/2 1, x/3 5", heard: "x/ unlisted") == "x? x/2=x/a x/3?x/b|y/b"
}

test "every `not` and `in` of an item applies, at any depth" {
  listed = "a 5, x/a 5, x/y/a 5, x/y/z/a 5, x-old/a 5"
  expect outcome(listed, "1 5", heard: "1 in x/, 1 not x/y/a") == "1?x/a|x/y/z/a"
  expect outcome(listed, "1 5", heard: "1 in x/y/, 1 in ./, 1 not x/y/a") == "1=x/y/z/a"
  expect outcome(listed, "1 5", heard: "1 in x/, 1 in x-old/") == "1?"
}

test "a folder isn't below itself, and its limits reach its contents" {
  listed = "a 5, x/a 5, x/y/a 5"
  expect outcome(listed, "1/2 5", heard: "1/ in x/") == "1=x/y 1/2=x/y/a"
  expect outcome(listed, "1/2 5", heard: "1/ in ./, 1/ not x/y/") == "1=x 1/2=x/a"
}

test "the old rules say whether what's left is firm" {
  expect outcome("a 0, b 0", "1 0", heard: "1 not a") == "1?b"
  expect outcome("x/y/", "1/", heard: "1/ in x/") == "1?"
}

test "a file is no copy of an entry that's ruled out, but may be one of the next" {
  expect outcome("a 5 c1, x/b 5", "1 5 c1", heard: each("1 not a", "1 in x/")) == "1=x/b"
  expect outcome("a 5 d1 c1, b 5", "1 5 d1 c2", heard: "1 not a") == "1=b"
  expect outcome("a 5 d1 c1, b 5, c 5 d1 c3", "1 5 d1 c{each(1, 2)}", heard: "1 not a") == "1?b"
}

test "whatever came back, a firm match is unique, verified and forced by its evidence" (seed: u64) {
  for world in worlds.with_strays(seed) {
    world.deduce((_, deduced) => {
      for id: ItemId, item in deduced.recovery.items {
        list = deduced.lists[id]
        candidates = deduced.pools.entries(list.choices)
        is_shown = list.evidence.steps().last()?.left == candidates.size
        world.confirm(is_shown, "the evidence of {item.path} leaves its candidates")
        if deduced.matches.by_item.get(id) is some(entry) {
          world.confirm(candidates == [entry], "{item.path} has no candidate but its match")
        }

        for entry in candidates {
          is_free = (deduced.matches.by_entry.get(entry) else id) == id
          is_possible = deduced.fit(id, entry).checksum is not :differs
          world.confirm(is_free and is_possible, "{item.path} can still be each candidate")
        }
      }
    })
  }
}

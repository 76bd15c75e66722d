import ./helpers { inventory_of, recovery_of }

// Returns the judgment, and which files still have a date.
fn dated(files: Str, chosen: Dating? = none) -> (DateJudgment, List<Bool>) {
  var recovery = recovery_of(files)
  judgment = judge_dates(edit recovery, inventory_of("a 5 d1 c1, b 5 d2, c 6 d3"), chosen)
  (judgment, recovery.items.map(item => item.file?.modified is not none))
}

test "dates are taken as kept if one fits an entry of its size" {
  expect dated("1 5 d2, 2 7") == (:taken_as(:kept), [true, true])
  expect dated("1 5 d3, 2 6") == (:taken_as(:lost), [false, false])
}

test "the guess is unsure if a file has the size of a dated entry, and the date of none" {
  expect dated("1 5 d2, 2 6") == (:unsure(1, 0), [true, true])
  expect judgment_on("a 5 d1 c1, b 5, c 6", "1 5 d1, 2 5 c1, 3 5 d2, 4 6, 5 7") == :unsure(2, 0)
  expect judgment_on("a 5 d1, c 6", "1 5 d1, 4 6") == :taken_as(:kept)
}

test "dates that the checksums show to be shifted aren't used" {
  expect dated("1 5 d2 c1, 2 6 d3") == (:taken_as(:lost), [false, false])
  expect dated("1 5 d1 c1, 2 6 d3") == (:taken_as(:kept), [true, true])
}

test "the archivist's choice overrides the guess" {
  expect dated("1 5 d2, 2 6", :mixed) == (:taken_as(:mixed), [true, false])
  expect dated("1 5 d2, 2 6", :lost) == (:taken_as(:lost), [false, false])
  expect dated("1 5, 2 6", :kept) == (:taken_as(:kept), [true, true])
}

fn judgment_on(listed: Str, files: Str, chosen: Dating? = none) -> DateJudgment {
  var recovery = recovery_of(files)
  judge_dates(edit recovery, inventory_of(listed), chosen)
}

test "dates seem shifted if more files of a unique size are a little out than agree" {
  listed = "a 1 d5 t0, b 2 d5 t0, c 3 d5 t0"
  expect judgment_on(listed, "1 1 d5 t0, 2 2 d5 t60, 3 3 d5 t-1") == :shifted
  expect judgment_on(listed, "1 1 d5 t0, 2 2 d5 t60") is not :shifted
  expect judgment_on(listed, "1 1 d5 t0, 2 2 d5 t60, 3 3") is not :shifted
  expect judgment_on(listed, "2 2 d5 t60", :kept) == :taken_as(:kept)
}

test "an unsure verdict counts the files that seem shifted, though they were outvoted" {
  listed = "a 1 d5 t0, b 2 d5 t0, c 3 d5 t0, d 4 d5, e 5 d5 t0, f 5 d5 t0"
  expect judgment_on(listed, "1 1 d5 t0, 2 2 d5 t60, 3 3, 4 4 d6, 5 5 d5 t60") == :unsure(4, 1)
}

test "a shift is of 24 hours or less" {
  expect judgment_on("a 1 d5 t0", "1 1 d5 t{each(-1440, 1440)}") == :shifted
  expect judgment_on("a 1 d5 t0", "1 1 d5 t{each(-1441, 1441)}") == :taken_as(:lost)
}

test "only an entry with a size of its own and a time of day has a say in a shift" {
  listed = each("a 1 d5", "a 1 d5 t0, b 1", "b 1, a 1 d5 t0", "a 1 d5 t0, b 1 d5 t0, c 1 d5 t0")
  expect judgment_on(listed, "1 1 d5 t-60") == :taken_as(:lost)
  expect judgment_on("{listed}, z 2 d5 t0", "1 1 d5 t0, 2 2 d5 t60") == :shifted
}

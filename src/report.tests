// These tests judge the printed report, on made-up archives of any shape.
import json
import random
import ./audit { Audit, is_folder }
import ./worlds {
  Facts, Printed, Tree, World, cksum_of_nothing, folder_of, is_within, name_of, path_in, pick,
  recovery_day,
}

fn World.confirm_truth(self) {
  printed = @survey()
  reported = printed.entries()
  for path, original in @truth {
    entries = reported.get(path) else panic("every item is reported")

    // A folder may hold nothing that shows which one it was.
    is_unknown = path.ends_with("/") and entries.is_empty()
    @confirm(is_unknown or entries.has(original), "{path} keeps its entry")
  }

  for lost in printed.findings.lost {
    @confirm(not @truth.values().has(lost.entry), "{lost.entry} isn't lost")
  }
}

test "an intact item is given no other name, and its entry isn't called lost" (seed: u64) {
  for world in worlds.intact(seed) + worlds.with_seasons(seed) {
    world.confirm_truth()
    world.confirm(not world.history().has_conflict, "no evidence conflicts")
  }
}

test "an intact file that has a say keeps the true entry of each folder around it" (seed: u64) {
  for world in worlds.with_seasons(seed) {
    audit = Audit(world)
    for file, _ in world.truth {
      entries = audit.entries_of(file)
      if is_folder(file)
          or audit.may_be_newer(file, entries)
          or audit.may_be_emptied(file, entries) {
        continue
      }

      for item, original in world.truth {
        if not is_within(file, item) { continue }
        world.confirm(audit.entries_of(item).has(original), "{file} speaks for {item}")
      }
    }
  }
}

type HalfHours = Int where -48 <= it <= 48

test "a shift of up to a day costs no recording its true entry, if one has a size of its own" (
  seed: u64,
  shift: HalfHours,
) {
  world = worlds.shifted(seed, 30 * shift)
  world.confirm_truth()
  world.confirm(not world.history().has_conflict, "no evidence conflicts")
}

test "decisions that are right cost no intact item its entry" (seed: u64) {
  undecided =
    worlds.intact(seed) + worlds.with_renamed_copy(seed) + worlds.with_emptied_recording(seed)
  for world in worlds.with_true_decisions(undecided, seed) { world.confirm_truth() }
}

test "a later copy under another name costs no intact item its entry" (seed: u64) {
  for world in worlds.with_renamed_copy(seed) { world.confirm_truth() }
}

test "a recording that came back empty costs no intact item its entry" (seed: u64) {
  for world in worlds.with_emptied_recording(seed) { world.confirm_truth() }
}

test "numbered folders around the archive's top change nothing that's said of it" (seed: u64) {
  for drawn in worlds.intact(seed) {
    inner = drawn.truth.keys().first_where(path => drawn.truth[path] == worlds.top) else continue
    var world = World { ..drawn }
    world.recovered.retain((path, _) => is_within(path, inner))
    world.truth.retain((path, _) => is_within(path, inner))
    expected = json.encode(world.survey())

    for depth in 1..=2 {
      world = world.with_outer_folders()
      world.confirm_truth()
      var printed = world.survey()
      printed.findings.unmatched.remove_range(0, depth)
      is_same = json.encode(printed).replace(inner.repeat(depth + 1), inner) == expected
      world.confirm(is_same, "the outer folders are unmatched, and change nothing")
    }
  }
}

test "whichever jingles have checksums, a neighbor with an odd date keeps a candidate" (seed: u64) {
  for world in worlds.with_jingles(seed) {
    audit = Audit(world)
    for (file, evidence) in audit.printed.evidence() {
      // A jingle's own checksum can still point it away from its folder.
      if evidence.any(step => step.starts_with("preferring")) { continue }
      is_stranded = audit.has_odd_date(file) and audit.entries_of(file).is_empty()
      world.confirm(not is_stranded, "{file} has a candidate")
    }
  }
}

fn matches_by_date(printed: Printed) -> Set<Text> {
  dated = printed.findings.identified.filter(found => found.original.agrees.has("date"))
  Set.of(dated.map(found => "{found.recovered} = {found.original.entry}"))
}

fn files_that_preferred(printed: Printed) -> List<Text> {
  printed.evidence().filter_map(((file, evidence)) => {
    if evidence.any(step => step.starts_with("preferring")) { file } else { none }
  })
}

test "a newer recording changes no match of a file whose date fits" (seed: u64) {
  var rng = random.new(~seed)
  for drawn in worlds.with_strays(seed, is_dated: true) {
    var world = World { ..drawn, dates: none }
    before = world.survey()
    neighbor = pick(edit rng, world.recovered.keys().filter(item => not is_folder(item)))
    newer = path_in(folder_of(neighbor), pick(edit rng, ["#77", "a", "b"]))
    if world.recovered.has(newer) { continue }
    world.recovered[newer] = Facts { size: rng.between(0, 2), day: recovery_day, sum: 77 }
    after = world.survey()

    // It can't be told from an intact neighbor, so it may keep a checksum from being preferred.
    has_kept_one = files_that_preferred(before).any(file => {
      is_within(file, "{newer.cut('/').0}/") and not files_that_preferred(after).has(file)
    })

    (had, has) = (matches_by_date(before), matches_by_date(after))
    world.confirm(if has_kept_one { had.has_all(has) } else { has == had }, "{newer} changes none")
  }
}

// Whether something other than its neighbors can have cost the file that entry.
fn may_have_lost(world: World, audit: Audit, file: Str, entry: Str) -> Bool {
  left = audit.entries_of(file)
  is_dated_elsewhere = not left.is_empty()
    and left.all(other => audit.agrees(file, other, "date"))
    and not audit.agrees(file, entry, "date")
  is_dated_elsewhere
    or left.any(other => audit.agrees(file, other, "checksum"))
    or audit.printed.findings.identified.any(found => found.original.entry == entry)
    or not world.allows(file, entry)
    or is_known_to_differ(world, folder_of(file), folder_of(entry))
}

// Whether a kept name or a decision can have told the recovered folder from the listed one.
fn is_known_to_differ(world: World, folder: Str, listed: Str) -> Bool {
  if folder == worlds.top { return false }
  (not name_of(folder).has('#') and name_of(folder) != name_of(listed))
    or world.heard.any(said => said.item == folder)
    or world.heard.any(said => said.verdict == "is" and is_within(said.item, folder))
    or is_known_to_differ(world, folder_of(folder), folder_of(listed))
}

test "neighbors alone cost no file an entry that has its checksum, and fits it" (seed: u64) {
  days = worlds.with_like_days(seed) + worlds.messy_days(seed)
  for world in days + worlds.messy(seed) + worlds.crowded(seed) + worlds.decided(seed) {
    audit = Audit(world)
    for file, _ in world.recovered {
      for entry, _ in world.listed {
        if not audit.agrees(file, entry, "checksum") { continue }
        if not audit.clues(file, entry, agree: false).is_empty() { continue }
        is_kept = audit.entries_of(file).has(entry)
        world.confirm(is_kept or may_have_lost(world, audit, file, entry), "{file} keeps {entry}")
      }
    }
  }
}

test "a repeated jingle costs no intact item its entry, unless a checksum is preferred" (
  seed: u64,
) {
  days = worlds.with_like_days(seed)
  for world in days + worlds.with_true_decisions(days, seed) {
    steps = world.survey().evidence().flat_map(((_, evidence)) => evidence)
    if not steps.any(step => step.starts_with("preferring")) { world.confirm_truth() }
  }
}

test "a lost entry leads to the first unidentified file that may be it by its checksum" (
  seed: u64,
) {
  for world in worlds.messy_days(seed) + worlds.crowded(seed) + worlds.decided(seed) {
    audit = Audit(world)
    findings = audit.printed.findings
    unidentified = findings.doubtful.map(found => found.recovered)
      + findings.unmatched.map(found => found.recovered)
    for lost in findings.lost {
      lead = unidentified.first_where(file => {
        ["size", "checksum"].all(clue => audit.agrees(file, lost.entry, clue))
          and world.allows(file, lost.entry)
      }) else continue

      world.confirm(lost.resembled_by == lead, "{lost.entry} leads to {lead}")
    }
  }
}

test "no match or candidate has another size, or a conflicting checksum" (seed: u64) {
  for world in worlds.messy(seed) {
    for path, entries in world.survey().entries() {
      for entry in entries {
        found = try world.recovered.get(path)
        listed = world.listed.get(entry) else none
        world.confirm(found?.size == listed?.size, "{path} has the size of {entry}")
        if found?.sum is some(sum) and listed?.sum is some(recorded) {
          world.confirm(sum == recorded, "{path} has the checksum of {entry}")
        }
      }
    }
  }
}

test "every item and every file of the inventory is reported just once" (seed: u64) {
  for world in worlds.messy(seed) + worlds.nameless(seed) + worlds.decided(seed) {
    findings = world.survey().findings
    items = findings.identified.map(found => found.recovered)
      + findings.doubtful.map(found => found.recovered)
      + findings.unmatched.map(found => found.recovered)
    world.confirm(items.sorted() == world.recovered.keys().sorted(), "each item is there once")

    matched = findings.identified.map(found => found.original.entry)
    world.confirm(Set.of(matched).size == matched.size, "no entry is given twice")
    is_shown = findings.identified.all(found => not found.evidence.is_empty())
    world.confirm(is_shown, "each match shows its evidence")

    in_doubt = findings.among_doubtful + findings.partly_lost.flat_map(group => group.entries)
    candidates = findings.doubtful.flat_map(found => found.candidates.map(other => other.entry))
    world.confirm(Set.of(in_doubt) == Set.of(files_among(candidates)), "a candidate is in doubt")
    entries = files_among(matched) + in_doubt + findings.lost.map(lost => lost.entry)
    world.confirm(entries.sorted() == files_among(world.listed.keys()), "each entry is there once")
  }
}

test "as many entries are called partly lost as the doubtful files can't be" (seed: u64) {
  for world in worlds.messy(seed) + worlds.crowded(seed) + worlds.decided(seed) {
    audit = Audit(world)
    findings = audit.printed.findings
    files = audit.doubtful_files()
    for group in findings.partly_lost {
      most = audit.most_placed(files, entry => group.entries.has(entry))
      world.confirm(group.doubtful_files == most, "{most} of {group.entries} can be there")
    }

    hoped = findings.among_doubtful.size + findings.partly_lost.sum(group => group.doubtful_files)
    world.confirm(hoped == audit.most_placed(files, _ => true), "{hoped} entries can be there")
  }
}

fn files_among(paths: [Text]) -> List<Text> {
  paths.filter(path => not path.ends_with("/")).sorted()
}

// Returns a line for each verdict on an item or an entry, in no particular order.
fn verdicts(printed: Printed) -> Set<Text> {
  findings = printed.findings
  var lines = Set.of(["dates {printed.dates}"])
  lines.extend(findings.identified.map(found => "{found.recovered} = {found.original.entry}"))
  for found in findings.doubtful {
    lines.extend(found.candidates.map(candidate => "{found.recovered} may be {candidate.entry}"))
  }

  lines.extend(findings.unmatched.map(found => "{found.recovered} is unmatched"))
  lines.extend(findings.among_doubtful.map(entry => "{entry} is among the doubtful"))
  lines.extend(findings.lost.map(lost => "{lost.entry} is lost"))
  lines
}

// Puts two copies of a file or a folder in its place, named #71 and #72.
fn with_twins(tree: Tree, original: Str) -> Tree {
  var doubled: Tree = Map()
  for path, file in tree {
    if not is_within(path, original) {
      doubled[path] = file
      continue
    }

    below = path.trim_prefix(original.trim_suffix("/"))
    for twin in ["#71", "#72"] { doubled[path_in(folder_of(original), twin) + below] = file }
  }

  doubled
}

fn World.confirm_tie(self) {
  lines = verdicts(@survey())
  for line in lines {
    if not line.contains("#7") { continue }
    @confirm(not line.contains(" = "), "no twin is identified, as in {line}")
    @confirm(lines.has(line.replace("#71", "#72")), "what's said of #71 is said of #72: {line}")
    @confirm(lines.has(line.replace("#72", "#71")), "what's said of #72 is said of #71: {line}")
  }
}

test "twin files or folders in the inventory stay candidates together" (seed: u64) {
  var rng = random.new(seed)
  for world in worlds.intact(seed) + worlds.messy(seed) {
    listed = with_twins(world.listed, pick(edit rng, world.listed.keys()))
    World { ..world, listed }.confirm_tie()
  }
}

test "twin files or folders in the recovery keep the same candidates" (seed: u64) {
  var rng = random.new(seed)
  for world in worlds.intact(seed) + worlds.with_seasons(seed) + worlds.messy(seed) {
    original = rng.choice(world.recovered.keys()) else continue
    World { ..world, recovered: with_twins(world.recovered, original) }.confirm_tie()
  }
}

test "no file that's loose, or beside a match, is left over if it fits just as well" (seed: u64) {
  for world in worlds.messy(seed) + worlds.crowded(seed) {
    audit = Audit(world)
    findings = audit.printed.findings
    for file in audit.left_over_files() {
      // A file that has an entry's checksum is a copy of that one, and no rival for the others.
      is_copy = world.listed.any((entry, _) => audit.agrees(file, entry, "checksum"))
      for found in findings.identified {
        is_beside = folder_of(file) == folder_of(found.recovered)
          and not audit.is_out_of_place(found.recovered)
        if folder_of(file) != worlds.top and not is_beside { continue }

        entry = found.original.entry
        fits = audit.agrees(file, entry, if is_copy { "checksum" } else { "size" })
          and audit.clues(file, entry, agree: false).is_empty()
        is_beaten = not fits or audit.fits_better(found.recovered, file, entry)
        world.confirm(is_beaten, "{found.recovered} fits {entry} better than {file}")
      }
    }
  }
}

test "what's in lost+found is judged as if it were loose, whatever was listed there" (seed: u64) {
  var rng = random.new(seed)
  for drawn in worlds.intact(seed) + worlds.messy(seed) {
    var listed =
      Map.of_pairs(drawn.listed.map((path, file) => (path.replace("z/", "lost+found/"), file)))
    if rng.chance(0.5) { listed["lost+found/"] = none }
    loose = World { ..drawn, listed }

    box = pick(edit rng, ["lost+found/", "disk/lost+found/"])
    recovered = Map.of_pairs(drawn.recovered.map((path, file) => ("{box}{path}", file)))
    world = World { ..loose, recovered }
    boxed = verdicts(world.survey())
    for line in verdicts(loose.survey()) {
      world.confirm(boxed.has(line) or boxed.has("{box}{line}"), line)
    }
  }
}

test "a report is the same whether or not the empty entries have checksums" (seed: u64) {
  for drawn in worlds.messy(seed) {
    world = drawn.with_empty_files(listed_sum: cksum_of_nothing)
    unsummed = drawn.with_empty_files()
    world.confirm(world.survey() == unsummed.survey(), "the checksum of nothing changes nothing")
  }
}

test "no verdict depends on the numbering, or on the inventory's order" (seed: u64) {
  var rng = random.new(seed)
  for world in worlds.messy(seed) + worlds.with_strays(seed) + worlds.decided(seed) {
    var rows = world.listed.map((path, file) => (Text(path), file))
    rng.shuffle(edit rows)
    shuffled = World {
      listed: Map.of_pairs(rows),
      recovered: Map.of_pairs(world.recovered.map((path, file) => (renumbered(path), file))),
      dates: world.dates,
      heard: world.heard.map(said => worlds.Said { ..said, item: renumbered(said.item) }),
    }

    expected = Set.of(verdicts(world.survey()).map(line => renumbered(line)))
    world.confirm(verdicts(shuffled.survey()) == expected, "the order changes nothing")
  }
}

// Only the recovery's names have digits, so this reverses their order.
fn renumbered(text: Str) -> Text {
  text.bytes.map(byte => if byte.is_digit() { '9' - byte + '0' } else { byte }).utf8_lossy()
}

// Returns the verdicts in a report's text, and each step of its evidence.
fn read_back(text: Str) -> (Set<Text>, List<Text>) {
  var lines = Set<Text>(), steps = List<Text>()
  for section in text.split_text("\n\n") {
    rows = section.lines().map(row => row.cut_text("  (").0)
    var item = ""
    for row in rows[1..] {
      if row.strip_prefix("    - ") is some(step) { steps.push("{item}: {step}") }
      if row.strip_prefix("    ? ") is some(entry) { lines.add("{item} may be {entry}") }
      if row.strip_prefix("Dates: ") is some(dates) {
        lines.add("dates {dates.trim_prefix("taken as ").cut(',').0}")
      }

      if row.starts_with(" ") { continue }
      item = row.cut(' ').0
      match rows[0] {
        "IDENTIFIED" => lines.add(row)
        "UNMATCHED" => lines.add("{item} is unmatched")
        "PROBABLY AMONG THE DOUBTFUL FILES" => lines.add("{item} is among the doubtful")
        "SEEMS LOST" => lines.add("{item} is lost")
        else => {}
      }
    }
  }

  (lines, steps)
}

test "the text gives the same verdicts and evidence as the JSON" (seed: u64) {
  for world in worlds.messy(seed) {
    printed = world.survey()
    (lines, steps) = read_back(world.report().as_text())
    world.confirm(lines == verdicts(printed), "the verdicts are the same")
    evidence = printed.evidence().flat_map(((item, own)) => own.map(step => "{item}: {step}"))
    world.confirm(steps == evidence, "the evidence is the same")
  }
}

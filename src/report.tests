// These tests judge the printed report, on made-up archives of any shape.
import ./worlds

test "an intact item is given no other name, and its entry isn't called lost" (seed: u64) {
  for world in worlds.intact(seed) {
    printed = world.survey()
    for path, entries in printed.entries() {
      // A folder may hold nothing that shows which one it was.
      is_unknown = path.ends_with("/") and entries.is_empty()
      world.confirm(is_unknown or entries.has(try world.truth.get(path)), "{path} keeps its entry")
    }

    for lost in printed.findings.lost {
      world.confirm(not world.truth.values().has(lost.entry), "{lost.entry} isn't lost")
    }
  }
}

test "no match or candidate has another size, or a conflicting checksum" (seed: u64) {
  for world in worlds.messy(seed) {
    for path, entries in world.survey().entries() {
      for entry in entries {
        found = try world.recovered.get(path)
        listed = world.listed.get(entry) else none
        world.confirm(found?.size == listed?.size, "{path} has the size of {entry}")
        if found?.sum is some(sum) and listed?.sum is some(recorded) {
          world.confirm(sum == recorded, "{path} has the checksum of {entry}")
        }
      }
    }
  }
}

test "every item and every file of the inventory is reported just once" (seed: u64) {
  for world in worlds.messy(seed) {
    findings = world.survey().findings
    items = findings.identified.map(found => found.recovered)
      + findings.doubtful.map(found => found.recovered)
      + findings.unmatched.map(found => found.recovered)
    world.confirm(items.sorted() == world.recovered.keys().sorted(), "each item is there once")

    matched = findings.identified.map(found => found.original.entry)
    world.confirm(Set.of(matched).size == matched.size, "no entry is given twice")

    in_doubt = findings.among_doubtful + findings.partly_lost.flat_map(group => group.entries)
    candidates = findings.doubtful.flat_map(found => found.candidates.map(other => other.entry))
    world.confirm(Set.of(in_doubt) == Set.of(files_among(candidates)), "a candidate is in doubt")
    entries = files_among(matched) + in_doubt + findings.lost.map(lost => lost.entry)
    world.confirm(entries.sorted() == files_among(world.listed.keys()), "each entry is there once")
  }
}

fn files_among(paths: [Text]) -> List<Text> {
  paths.filter(path => not path.ends_with("/")).sorted()
}

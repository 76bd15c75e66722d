// The survey goes on until nothing more follows, so no rule can narrow its report any further.
import ./audit { Audit, is_folder }
import ./worlds { World, folder_of, is_within, name_of, top }

fn for_each_item(seed: u64, check: fn(World, Audit, Str)) {
  emptied = worlds.messy(seed).map(world => world.with_empty_files())
  undecided = worlds.intact(seed) + worlds.messy(seed) + worlds.with_jingles(seed) + emptied
  for world in undecided + worlds.messy_days(seed) + worlds.decided(seed) {
    audit = Audit(world)
    for item, _ in world.recovered { check(world, audit, item) }
  }
}

test "no candidate is left that another match or the item's own clues rule out" (seed: u64) {
  for_each_item(seed, (world, audit, item) => {
    for entry in audit.entries_of(item) {
      is_taken = audit.printed.findings.identified.any(
        found => found.original.entry == entry and found.recovered != item
      )
      is_possible = audit.changes(item, entry) == 0
        or audit.agrees(item, entry, "checksum")
        or world.was_recognized(item)
      world.confirm(is_possible and not is_taken, "{item} can still be {entry}")
    }
  })
}

test "no folder can narrow its contents any further, nor they it" (seed: u64) {
  for_each_item(seed, (world, audit, folder) => {
    candidates = audit.entries_of(folder)
    if not is_folder(folder) or candidates.is_empty() { return }
    for child in audit.children(folder) {
      if audit.is_out_of_place(child) { continue }
      places = Set.of(audit.entries_in_place(child).map(entry => folder_of(entry)))
      is_inside = candidates.has_all(places) and not audit.entries_of(child).has(top)
      world.confirm(is_inside, "{folder} has narrowed {child}")
      world.confirm(
        not audit.speaks(child) or places == candidates,
        "{child} has narrowed {folder}",
      )
    }

    has_grounds =
      world.was_recognized(folder) or audit.children(folder).any(child => audit.speaks(child))
    world.confirm(has_grounds or not name_of(folder).has('#'), "something speaks for {folder}")
  })
}

test "an item with one candidate says why it isn't firm, and doesn't beat all its rivals" (
  seed: u64,
) {
  for_each_item(seed, (world, audit, item) => {
    doubtful = audit.printed.findings.doubtful
    found = doubtful.first_where(each_found => each_found.recovered == item) else return
    [candidate] = found.candidates else return
    why = found.evidence.first_where(step => step.starts_with("not firm: ")) else ""
    world.confirm(not why.is_empty(), "{item} says why it isn't firm")

    rivals = world.recovered.keys()
      .filter(other => other != item and audit.entries_in_place(other) == audit.entries_of(item))
    if rivals.any(rival => why == "not firm: {rival} fits that entry too") {
      is_held_back = rivals.any(rival => not audit.fits_better(item, rival, candidate.entry))
      world.confirm(is_held_back, "{item} has a rival that it doesn't beat")
    }
  })
}

test "an altered file waits just while another may be its original, and names one" (seed: u64) {
  undecided = worlds.with_renamed_copy(seed) + worlds.messy(seed) + worlds.crowded(seed)
  for world in undecided + worlds.decided(seed) {
    audit = Audit(world)
    for found in audit.printed.findings.doubtful {
      file = found.recovered
      originals = found.candidates.flat_map(candidate => audit.originals(file, candidate.entry))
      is_waiting = audit.history.copies.has(file)
      world.confirm(is_waiting != originals.is_empty(), "{file} waits for {originals}")
      if is_waiting and found.candidate_count == 1 {
        is_named =
          originals.any(other => found.evidence.last() == "not firm: {other} fits that entry too")
        world.confirm(is_named, "{file} names one of {originals}")
      }
    }
  }
}

// Whether a file with an odd date, under one folder with the item, fits there beside one of the
// item's candidates, but not beside them all. It may fit beside them all if it was stranded by what
// followed from the preference.
fn has_odd_neighbor(world: World, audit: Audit, item: Str) -> Bool {
  world.recovered.keys().any(other => {
    if other == item or not audit.has_odd_date(other) { return false }
    var folder = folder_of(item)
    while not is_within(other, folder) and folder != top { folder = folder_of(folder) }
    if folder == top { return false }
    (own, needed) = (places(audit, item, folder), places(audit, other, folder))
    needed.has_any(own) and (not needed.has_all(own) or audit.history.unpreferred.has(item))
  })
}

// What a folder around the item would be, for each of the item's candidates.
fn places(audit: Audit, item: Str, folder: Str) -> Set<Text> {
  var entries = audit.entries_of(item).keys(), at = Text(item)
  while at != folder {
    entries = entries.map(entry => folder_of(entry))
    at = folder_of(at)
  }

  Set.of(entries)
}

test "a checksum is preferred, unless too many files have it or a neighbor needs it not to be" (
  seed: u64,
) {
  for_each_item(seed, (world, audit, item) => {
    candidates = audit.entries_in_place(item)
    if audit.preferred(item, candidates) == candidates { return }
    if not audit.history.overruled.is_empty() and audit.history.unpreferred.has(item) { return }
    confirmed = candidates.keys().filter(entry => audit.agrees(item, entry, "checksum"))
    is_crowded = confirmed.any(entry => {
      confirmed.size < world.recovered.count((other, _) => {
        audit.entries_of(other).has(entry) and audit.agrees(other, entry, "checksum")
      })
    })

    world.confirm(
      is_crowded or has_odd_neighbor(world, audit, item),
      "{item} has used its checksum",
    )
  })
}

test "an intact file only loses its say in its folder by a date that misleads" (seed: u64) {
  for world in worlds.intact(seed) {
    audit = Audit(world)
    for file, original in world.truth {
      if is_folder(file) or audit.speaks(file) { continue }
      has_anothers_date = not audit.agrees(file, original, "date")
        and world.listed.any((entry, _) => audit.agrees(file, entry, "date"))
      world.confirm(audit.has_odd_date(file) or has_anothers_date, "{file} has its say")
    }
  }
}

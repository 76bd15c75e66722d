// These tests judge the printed report against the decisions, on made-up archives of any shape.
import random
import ./audit { Audit }
import ./dating { Dating }
import ./helpers { decide, inventory_of, recovery_of }
import ./worlds { World, folder_of, heard_notation, notation }

test "a report contradicts no decision, right or wrong" (seed: u64) {
  for world in worlds.decided(seed) {
    audit = Audit(world)
    findings = audit.printed.findings
    for said in world.heard {
      item = said.item
      var linked = audit.entries_of(item).keys()
      for found in findings.unmatched {
        if found.recovered == item { linked.extend(found.near_misses.map(near => near.entry)) }
      }

      for found in findings.doubtful {
        if found.recovered != item { continue }
        linked.extend(found.evidence.filter_map(step => Text(try step.cut_text(" copy of ").1)))
      }

      for lost in findings.lost {
        if lost.resembled_by == item { linked.push(lost.entry) }
      }

      world.confirm(linked.all(entry => said.allows(entry)), "{item} may be any of {linked}")
      world.confirm(said.verdict != "is" or audit.is_identified(item), "{item} is identified")
    }
  }
}

test "an `is` or an `unlisted` is its item's whole evidence, and nothing else is cited" (
  seed: u64,
) {
  for world in worlds.decided(seed) {
    for (item, evidence) in world.survey().evidence() {
      is_right = if world.citation(item) is some(citation) {
        evidence.filter(step => not (world.was_recognized(item) and step.starts_with("its place")))
          == [citation]
      } else {
        not evidence.any(step => step.starts_with("line "))
      }

      world.confirm(is_right, "{item} has the evidence {evidence}")
    }
  }
}

fn without_line_numbers(report: Str) -> List<Text> {
  report.lines().map(line => Text(line.cut_text(" of your decisions ").1 else line))
}

test "reordering or repeating the rows changes only line numbers" (seed: u64) {
  var rng = random.new(seed)
  for world in worlds.decided(seed) {
    var heard = world.heard + world.heard
    rng.shuffle(edit heard)
    (before, after) = (world.report().as_text(), World { ..world, heard }.report().as_text())
    world.confirm(without_line_numbers(before) == without_line_numbers(after), "no more changes")
  }
}

test "decisions don't change what's made of the dates" (seed: u64) {
  for world in worlds.decided(seed) {
    undecided = World { ..world, heard: [] }
    world.confirm(world.report().dates == undecided.report().dates, "the dates are as they were")
  }
}

test "an unlisted file has no more effect on the others than one that isn't there" (seed: u64) {
  var rng = random.new(seed)
  for drawn in worlds.messy(seed) + worlds.crowded(seed) {
    file = rng.choice(drawn.recovered.keys().filter(path => not path.ends_with("/"))) else continue

    // It does count toward a guess at the dates.
    var without = World { ..drawn, dates: drawn.dates else Dating.mixed }
    world = World { ..without, heard: [worlds.Said { item: file, verdict: "unlisted", entry: "" }] }
    _ = without.recovered.swap_remove(file)

    var findings = world.survey().findings
    findings.unmatched.retain(found => found.recovered != file)
    world.confirm(findings == without.survey().findings, "{file} has no effect")
  }
}

test "a decided folder sets apart just the files that have no candidate in it" (seed: u64) {
  for world in worlds.decided(seed) {
    audit = Audit(world)
    for (item, evidence) in audit.printed.evidence() {
      folder = folder_of(item)
      if not world.was_recognized(folder) { continue }
      world.confirm(not evidence.has("being in {folder} leaves none"), "{item} isn't stranded")
      if item.ends_with("/") or not audit.is_out_of_place(item) { continue }
      world.confirm(
        not audit.entries_of(item).any(entry => audit.entries_of(folder).has(folder_of(entry))),
        "{item} doesn't fit its folder",
      )
    }
  }
}

test "one more decision is refused just if it can't be right, and at its own line" (seed: u64) {
  var rng = random.new(seed)
  for world in worlds.decided(seed) {
    said = world.draw_decision(edit rng) else continue
    var recovery = recovery_of(world.found_notation()), line: Int? = none
    inventory = inventory_of(notation(world.listed))
    decide(heard_notation(world.heard + [said]), inventory, edit recovery) catch e { line = e.line }
    expected: Int? = if world.accepts(said) { none } else { world.heard.size + 2 }
    world.confirm(line == expected, "{said} is judged rightly")
  }
}

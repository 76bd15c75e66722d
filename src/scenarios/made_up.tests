// The made-up archives of worlds.tests, written to the disk.
import crc
import json
import time
import server/scenarios { CommandResult, main_host, run_command, write_file }
import ../helpers
import ../main { on_machine, restored, write_dated }
import ../worlds { World }

fn contents(size: Int, sum: Int) -> Text { "{Char(u8(sum))}".repeat(size) }

fn write_world(world: World) {
  var rows = "path,size,modified,checksum\n"
  for path, file in world.listed {
    facts = file else {
      rows.add("{path},,,\n")
      continue
    }

    date = facts.day.map(day => "{time.Date.from_day_number(day)}") else ""
    sum = facts.sum.map(number => crc.crc32(0, contents(facts.size, number)).hex(8)) else ""
    rows.add("{path},{facts.size},{date},{sum}\n")
  }

  write_file("list.csv", rows)
  write_file("heard.csv", helpers.decisions_csv(worlds.heard_notation(world.heard)))
  main_host().edit_disk(fake => fake.folders["heap"] = true)
  for path, file in world.recovered {
    facts = file else {
      main_host().edit_disk(fake => fake.folders["heap/{path.trim_suffix("/")}"] = true)
      continue
    }

    (some(day), some(sum)) = (facts.day, facts.sum) else panic("the file can be read")
    noon = "{time.Date.from_day_number(day)}T12:00:00Z"
    write_dated("heap/{path}", contents(facts.size, sum), noon)
  }
}

// The other tests of made-up archives skip the disk, to try many more of them.
test "a made-up archive on the disk gets the report that the other tests judge" (seed: u64)
    with scenarios {
  is_decided = each(false, true)
  drawn_worlds = if is_decided { worlds.rightly_decided(seed) } else { worlds.messy(seed) }
  world = drawn_worlds.last_where(
    drawn => drawn.recovered.all((_, file) => file is none or file?.sum is not none)
  ) else return
  var command =
    "list.csv heap --candidates 999" + (world.dates.map(dates => " --dates {dates.name}") else "")
  if is_decided { command.add(" --decisions heard.csv") }
  on_machine(() => {
    write_world(world)
    expect run_command(command) == CommandResult { stdout: world.report().as_text() }
    expect run_command("{command} --json") == CommandResult { stdout: world.report().as_json() }
  })
}

test "restoring a made-up archive copies just what's identified, and changes no report" (seed: u64)
    with scenarios {
  world = worlds.rightly_decided(seed)
      .last_where(drawn => drawn.recovered.all((_, file) => file is none or file?.sum is not none))
    else return
  command = "list.csv heap --decisions heard.csv"
  on_machine(() => {
    write_world(world)
    printed = run_command("{command} --json").stdout
    expected = json.parse(printed).at("findings").at("identified").items().filter_map(found => {
      facts = try try world.recovered.get(found.at("recovered").text())
      "{found.at("original").at("entry").text()}={contents(facts.size, try facts.sum)}"
    })

    stderr = "survey: files restored: {expected.size} of {expected.size}\n"
    for format in ["", "--json"] {
      plain = run_command("{command} {format}")
      expect run_command("{command} {format} --restore out")
        == CommandResult { stdout: plain.stdout, stderr: plain.stderr + stderr }
      expect restored() == expected.sorted()
    }
  })
}

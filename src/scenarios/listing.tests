// Listing a recovery that can't all be read, or that changes meanwhile.
import io
import sim
import server/scenarios { CommandResult, main_host, run_command, write_file }
import ../main { sample_inventory, with_heap, with_sample }

fn rename_or_remove(path: Str, new_path: Str?) {
  heap = io.Folder.open_to_edit("heap")
  if new_path is some(to) { heap.rename(path, to) } else { heap.remove(path) }
}

// Makes the change just before the survey's file operation with that number, if it has so many.
fn survey_changing(operation: Int, path: Str, new_path: Str?) -> CommandResult? {
  (surveyed, change) = sim.pause_at_file_operation(
    operation,
    1m,
    () => run_command("list.csv heap"),
    _ => main_host().run_function(() => rename_or_remove(path, new_path) catch e { panic("{e}") }),
  )

  if change is none { none } else { surveyed }
}

test "a file that can't be looked up is reported, and the rest are surveyed" with scenarios {
  with_sample(() => {
    main_host().edit_disk(fake => fake.denied = ["heap/1"])
    surveyed = run_command("list.csv heap")
    expect surveyed.exit_code == 1 and surveyed.stdout.contains("This survey is incomplete")
    expect surveyed.stdout.ends_with("NOT READ\n1: access is denied\n")
    expect surveyed.stdout.contains("2 = news/tue.wav")
  })
}

test "a name that goes during the listing is reported, and the rest are surveyed" with scenarios {
  is_renamed = each(false, true)
  name = if is_renamed { "900" } else { "notes.tmp" }
  with_heap("path,size,checksum\nmon/news.wav,4,\n", [], () => {
    for number in 0..100 { write_file("heap/100/{number}", "") }
    write_file("heap/900/901", "news")
    write_file("heap/notes.tmp", "")
    surveyed = survey_changing(60, name, if is_renamed { "mon" } else { none })
      else panic("that is among the files of 100/")
    expect surveyed.exit_code == 1
    expect surveyed.stdout.ends_with("\nNOT READ\n{name}: no such file or folder\n")
    expect surveyed.stdout.contains(if is_renamed { "\nnotes.tmp\n" } else { "\n900/901 = mon/" })
  })
}

test "whichever name goes, and whenever, the report accounts for every file" with scenarios {
  operation = each(1..=60)
  gone = each("b", "b/d", "b/d/e", "b/f", "g")
  files = ["a", "b/c", "b/d/e", "b/f", "g"]
  with_heap(sample_inventory, [], () => {
    for file in files {
      write_file("heap/{file}", if file == "b/f" { "987654321" } else { "" })
    }

    outcome = survey_changing(operation, gone, "{gone}x")
    if operation == 60 { expect outcome is none }  // So no operation was left out.
    surveyed = outcome else return

    (findings, not_read) = surveyed.stdout.cut_text("\nNOT READ\n")
    unread = (not_read else "").lines().map(line => line.trim_suffix(": no such file or folder"))
    expect surveyed.exit_code == if unread.is_empty() { 0 } else { 1 }
    expect unread.all(path => path.starts_with(gone))
    for file in files {
      expect findings.lines().has(file)
        or findings.lines().has(file.replace(gone, "{gone}x"))
        or unread.any(path => file.starts_with(path))
    }
  })
}

// What the survey makes of dates that were kept, reset or shifted.
import server/scenarios { CommandResult, run_command, write_file }
import ../main { on_machine, with_heap, write_dated }

test "dates that are all taken as lost, or as kept, leave no doubt" with scenarios {
  as_lost = """
    Recovered files: 2 identified, 0 doubtful, 0 unmatched
    Inventory files: 2 found, 0 in doubt, 0 seemingly lost
    Dates: taken as lost, so no date was used

    IDENTIFIED
    1 = a.wav  (same size)
        - its size, 3 bytes, fits 1 entry
    2 = b.wav  (same size)
        - its size, 4 bytes, fits 1 entry

    """
  as_kept = """
    Recovered files: 0 identified, 0 doubtful, 1 unmatched
    Inventory files: 0 found, 0 in doubt, 1 seemingly lost
    Dates: taken as kept, so a date that differs rules an entry out

    UNMATCHED
    2
        - its size, 4 bytes, fits 1 entry
        - its date leaves none
        ~ b.wav  (same size; different date)

    SEEMS LOST
    b.wav  (4 bytes; but see 2 above)

    """
  with_heap("path,size,modified\nb.wav,4,2019-03-05\n", [("2", "bbbb")], () => {
    expect run_command("list.csv heap --dates kept") == CommandResult { stdout: as_kept }

    write_file("list.csv", "path,size,modified\na.wav,3,2019-03-04 09:00\nb.wav,4,2019-03-05 09:00")
    write_file("heap/1", "aaa")
    expect run_command("list.csv heap") == CommandResult { stdout: as_lost }
  })
}

test "a recording whose date was reset is doubtful, and isn't called lost" with scenarios {
  expected = """
    Recovered files: 1 identified, 1 doubtful, 0 unmatched
    Inventory files: 1 found, 1 in doubt, 0 seemingly lost
    Dates: unsure, with 1 file whose date fits no entry of its size. --dates mixed (they were reset) or --dates kept (they're newer) would settle them

    IDENTIFIED
    1 = a.wav  (same size, date)
        - its size, 3 bytes, fits 1 entry

    DOUBTFUL
    2 may be
        ? b.wav  (same size; different date)
        - its size, 4 bytes, fits 1 entry
        - not firm: its date differs, so it may be a newer recording

    PROBABLY AMONG THE DOUBTFUL FILES
    b.wav

    """
  with_heap("path,size,modified\na.wav,3,2019-03-04\nb.wav,4,2019-03-05\n", [], () => {
    write_dated("heap/1", "aaa", "2019-03-04T12:00:00Z")
    write_dated("heap/2", "bbbb", "2027-01-07T12:00:00Z")
    expect run_command("list.csv heap") == CommandResult { stdout: expected }
    expect run_command("list.csv heap --json").stdout.starts_with(`{"dates":"unsure","findings":`)
    expect run_command("list.csv heap --dates mixed").stdout.contains("\n2 = b.wav  (same size)\n")
    expect run_command("list.csv heap --dates {each("unsure", "shifted")}").exit_code == 2

    write_dated("heap/3", "ccc", "2027-01-07T12:00:00Z")
    printed = run_command("list.csv heap").stdout
    expect printed.contains("\nDates: unsure, with 2 files whose dates fit no entry of their size.")
    expect printed.contains("\n1 = a.wav  ") and printed.contains("\nUNMATCHED\n3\n")
  })
}

test "preferring a checksum doesn't call an intact neighbor lost" with scenarios {
  jingles = """
    path,size,modified,checksum
    mon/jingle.wav,6,2019-03-04,ee7e744a
    tue/jingle.wav,6,2019-03-05,
    tue/news.wav,7,2019-03-05,
    x.wav,3,2019-03-06,
    """
  with_heap(jingles, [], () => {
    write_dated("heap/101/102", "jingle", "2027-01-07T12:00:00Z")
    write_dated("heap/101/103", "tuesday", "2027-01-07T12:00:00Z")
    write_dated("heap/104", "xxx", "2019-03-06T12:00:00Z")
    printed = run_command("list.csv heap").stdout
    expect not printed.contains("SEEMS LOST") and not printed.contains("101/ = ")
    expect printed.contains("\n104 = x.wav  ")
    expect printed.contains(
      "\n101/102 may be\n    ? mon/jingle.wav  (same size, checksum; different date)\n"
        + "    ? tue/jingle.wav  (same size; different date)\n"
    )
    expect printed.contains("\n101/103 may be\n    ? tue/news.wav  (same size; different date)\n")
  })
}

test "dates that are an hour out aren't used" with scenarios {
  shifted = """
    path,size,modified
    nine.wav,4,2019-03-04 09:00
    ten.wav,4,2019-03-04 10:00
    talk.wav,6,2019-03-04 12:30
    """
  with_heap(shifted, [], () => {
    write_dated("heap/1", "nine", "2019-03-04T10:00:00Z")
    write_dated("heap/2", "ten.", "2019-03-04T11:00:00Z")
    write_dated("heap/3", "a talk", "2019-03-04T13:30:00Z")
    undated = run_command("list.csv heap --dates lost").stdout
    expect undated.contains("\n3 = talk.wav  (same size)\n")
    for file in ["1", "2"] {
      expect undated.contains("\n{file} may be\n    ? nine.wav  (same size)\n    ? ten.wav  ")
    }

    expect run_command("list.csv heap --dates kept").stdout.contains("\n1 = ten.wav  ")
    expect run_command("list.csv heap").stdout
      == undated.replace("Dates: taken as lost, so", "Dates: they seem shifted, so")
    expect run_command("list.csv heap --json") == run_command("list.csv heap --json --dates lost")
  })
}

test "a shift in only some dates gets a warning" with scenarios {
  warning = "survey: files that seem shifted in time: 1. "
    + "If a clock was out, as in summer time, use --dates lost\n"
  seasons = """
    path,size,modified
    talk.wav,6,2019-07-04 12:30
    winter.wav,7,2019-01-04 12:30
    """
  with_heap(seasons, [], () => {
    write_dated("heap/1", "a talk", "2019-07-04T13:30:00Z")
    write_dated("heap/2", "in snow", "2019-01-04T12:30:00Z")
    surveyed = run_command("list.csv heap {each("", "--json")}")
    expect surveyed.stderr == warning and surveyed.exit_code == 0
    expect surveyed.stdout.contains("unsure") and not surveyed.stdout.contains("shifted")
    expect run_command("list.csv heap --dates {each("kept", "mixed", "lost")}").stderr == ""
  })
}

table Clockwork | modified: Str {
  on_time       | "2019-07-04T12:30:20Z"
  hour_late     | "2019-07-04T13:30:00Z"
  day_early     | "2019-07-03T12:30:00Z"
  over_a_day    | "2019-07-05T12:31:00Z"
}

test "a shift is either acted on or warned of, with its count" (files: [Clockwork; 5])
    with scenarios {
  shifted = files.count(file => file is :hour_late | :day_early)
  is_outvoted = 0 < shifted <= files.count(file => file is :on_time)
  on_machine(() => {
    var rows = "path,size,modified\n"
    for size, file in files {
      rows.add("take{size},{size},2019-07-04 12:30\n")
      write_dated("heap/{size}", "x".repeat(size), file.modified)
    }

    write_file("list.csv", rows)
    surveyed = run_command("list.csv heap")
    expect surveyed.exit_code == 0
    expect surveyed.stdout.contains("they seem shifted") == (shifted > 0 and not is_outvoted)
    warning = if is_outvoted { "survey: files that seem shifted in time: {shifted}" } else { "" }
    expect surveyed.stderr.cut('.').0 == warning
  })
}

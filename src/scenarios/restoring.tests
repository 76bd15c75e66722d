// --restore: what's copied, what's refused, and what a failure leaves.
import file_details
import io
import sim
import time
import server/scenarios {
  CommandResult, check_concurrent, main_host, power_loss, read_file, run_command, start_command,
  write_file,
}
import ../main { on_machine, restored, run_with_decisions, with_heap, with_sample, write_dated }

fn has_folder(path: Str) -> Bool { main_host().edit_disk(fake => fake.is_folder(path)) }

fn modified(path: Path) -> Moment? {
  main_host().run_function(() => io.stat(path)?.modified.moment() catch e { panic("{e}") })
}

test "the identified files are restored, and the next round corrects a name" with scenarios {
  first = """
    Recovered files: 2 identified, 1 doubtful, 1 unmatched
    Inventory files: 2 found, 2 in doubt, 0 seemingly lost
    Dates: taken as lost, so no date was used

    IDENTIFIED
    101/ = news/
        - holding 101/102 leaves 1
    101/102 = news/intro.wav  (same size)
        - its size, 3 bytes, fits 1 entry
    101/103 = news/mon.wav  (same size)
        - its size, 4 bytes, fits 3 entries
        - being in 101/ leaves 1

    DOUBTFUL
    104 may be
        ? jazz/a.wav  (same size)
        ? jazz/b.wav  (same size)
        - its size, 4 bytes, fits 3 entries
        - other matches, such as 101/103 = news/mon.wav, leave 2

    UNMATCHED
    105
        - its size, 2 bytes, fits 0 entries

    PARTLY LOST
    At least 1 of these 2:
        jazz/a.wav
        jazz/b.wav

    """
  second = """
    Recovered files: 2 identified, 0 doubtful, 2 unmatched
    Inventory files: 2 found, 0 in doubt, 2 seemingly lost
    Dates: taken as lost, so no date was used

    IDENTIFIED
    101/ = news/
        - holding 101/102 leaves 1
    101/102 = news/intro.wav  (same size)
        - its size, 3 bytes, fits 1 entry
    105 = news/mon.wav  (different size)
        - line 2 of your decisions says so

    UNMATCHED
    101/103
        - line 3 of your decisions says that it isn't in the inventory
    104
        - line 4 of your decisions says that it isn't in the inventory

    SEEMS LOST
    jazz/a.wav  (4 bytes)
    jazz/b.wav  (4 bytes)

    """
  stderr = "survey: files restored: 2 of 2\n"
  archive = "path,size\nnews/intro.wav,3\nnews/mon.wav,4\njazz/a.wav,4\njazz/b.wav,4\n"
  heap = [("101/102", "abc"), ("101/103", "abcd"), ("104", "efgh"), ("105", "xy")]
  with_heap(archive, heap, () => {
    write_file("out/notes.txt", "my notes")
    expect run_command("list.csv heap --restore out") == CommandResult { stdout: first, stderr }
    expect restored() == ["news/intro.wav=abc", "news/mon.wav=abcd", "notes.txt=my notes"]
    expect not has_folder("out/jazz")

    heard = "105,is,news/mon.wav\n101/103,unlisted,\n104,unlisted,\n"
    expect run_with_decisions(heard, "--restore out") == CommandResult { stdout: second, stderr }
    expect restored() == ["news/intro.wav=abc", "news/mon.wav=xy", "notes.txt=my notes"]
  })
}

test "a copy stays when its file is no longer identified" with scenarios {
  with_sample(() => {
    expect run_with_decisions("3,is,jazz/a.wav\n", "--restore out").exit_code == 0
    expect run_command("list.csv heap --restore out").stderr == "survey: files restored: 2 of 2\n"
    expect restored() == ["jazz/a.wav=ab", "news/mon.wav=123456789", "news/tue.wav=987654321"]
  })
}

test "with nothing identified, no folder is made" with scenarios {
  stdout = """
    Recovered files: 0 identified, 1 doubtful, 0 unmatched
    Inventory files: 0 found, 2 in doubt, 0 seemingly lost
    Dates: taken as lost, so no date was used

    DOUBTFUL
    1 may be
        ? a.wav  (same size)
        ? b.wav  (same size)
        - its size, 3 bytes, fits 2 entries

    PARTLY LOST
    At least 1 of these 2:
        a.wav
        b.wav

    """
  with_heap("path,size\na.wav,3\nb.wav,3\n", [("1", "abc")], () => {
    expect run_command("list.csv heap --restore out")
      == CommandResult { stdout, stderr: "survey: files restored: 0 of 0\n" }
    expect not has_folder("out")
  })
}

test "nothing is restored after bad input, or a report that was lost" with scenarios {
  with_sample(() => {
    refused = run_with_decisions("9,is,jazz/a.wav\n", "--restore out")
    expect refused.exit_code == 2 and refused.stdout == ""
    expect refused.stderr.contains("decisions line 2") and not refused.stderr.contains("restored")

    unread = start_command("list.csv heap --restore out")
    unread.close_output()
    expect unread.wait_for_exit(1m) == 3 and not unread.stderr().contains("restored")
    expect not has_folder("out")
  })
}

test "an incomplete survey is restored too, and 4 outranks its 1" with scenarios {
  with_sample(() => {
    main_host().edit_disk(fake => fake.denied = ["heap/4"])
    incomplete = run_command("list.csv heap")
    expect incomplete.exit_code == 1
    expect run_command("list.csv heap --restore out") == CommandResult {
      ..incomplete,
      stderr: "{incomplete.stderr}survey: files restored: 2 of 2\n",
    }

    stderr = """
      survey: some files or folders couldn't be read
      survey: not restored: news/mon.wav: it would be among the recovered files
      survey: not restored: news/tue.wav: it would be among the recovered files
      survey: files restored: 0 of 2

      """
    expect run_command("list.csv heap --restore heap")
      == CommandResult { ..incomplete, exit_code: 4, stderr }
    expect run_command("list.csv heap --restore list.csv").exit_code == 4
  })
}

test "a folder in one copy's way doesn't stop the others" with scenarios {
  stdout = """
    Recovered files: 2 identified, 0 doubtful, 0 unmatched
    Inventory files: 2 found, 0 in doubt, 0 seemingly lost
    Dates: taken as lost, so no date was used

    IDENTIFIED
    1 = a.wav  (same size)
        - its size, 3 bytes, fits 1 entry
    2 = b.wav  (same size)
        - its size, 4 bytes, fits 1 entry

    """
  stderr = """
    survey: not restored: a.wav: out/a.wav: it's a folder
    survey: files restored: 1 of 2

    """
  with_heap("path,size\na.wav,3\nb.wav,4\n", [("1", "abc"), ("2", "abcd")], () => {
    write_file("out/a.wav/keep.txt", "keep me")
    expect run_command("list.csv heap --restore out")
      == CommandResult { exit_code: 4, stdout, stderr }
    expect restored() == ["a.wav/keep.txt=keep me", "b.wav=abcd"]
  })
}

test "the inventory and the decisions aren't replaced, and the others are copied" with scenarios {
  archive = """
    path,size
    inventory.csv,3
    decisions.csv,5
    a.wav,6
    b.wav,6
    """
  stdout = """
    Recovered files: 3 identified, 0 doubtful, 0 unmatched
    Inventory files: 3 found, 0 in doubt, 1 seemingly lost
    Dates: taken as lost, so no date was used

    IDENTIFIED
    101 = inventory.csv  (same size)
        - its size, 3 bytes, fits 1 entry
    102 = decisions.csv  (same size)
        - its size, 5 bytes, fits 1 entry
    103 = b.wav  (same size)
        - line 2 of your decisions says so

    SEEMS LOST
    a.wav  (6 bytes)

    """
  stderr = """
    survey: not restored: inventory.csv: it would replace the inventory
    survey: not restored: decisions.csv: it would replace your decisions
    survey: files restored: 1 of 3

    """
  heard = "recovered,verdict,entry\n103,is,b.wav\n"
  command = "inventory.csv heap --decisions decisions.csv"
  on_machine(() => {
    write_file("inventory.csv", archive)
    write_file("decisions.csv", heard)
    write_file("heap/101", "abc")
    write_file("heap/102", "abcde")
    write_file("heap/103", "abcdef")
    expect run_command("{command} --restore .") == CommandResult { exit_code: 4, stdout, stderr }
    expect read_file("inventory.csv") == archive and read_file("decisions.csv") == heard
    expect read_file("b.wav") == "abcdef"
    expect run_command(command) == CommandResult { stdout }
  })
}

test "a run leaves its inputs as they were, by whatever paths it meets them" with scenarios {
  is_inventory = each(true, false)
  input =
    each("notes/mine", "./heap/../notes/mine", "/here/notes/mine", "shelf/mine", "soft", "hard")
  (destination, entry) =
    each((".", "notes/mine"), ("/here", "NOTES/Mine"), ("notes", "mine"), ("shelf", "mine"))
  archive = "path,size\n{entry},1\nother,2\n"
  heard = "recovered,verdict,entry\n"
  (mine, operands) = if is_inventory {
    (archive, "{input} heap --decisions heard.csv")
  } else {
    (Text(heard), "list.csv heap --decisions {input}")
  }

  with_sample(() => {
    main_host().edit_disk(fake => fake.ignores_case = true)
    write_file("list.csv", archive)
    write_file("heard.csv", heard)
    write_file("notes/mine", mine)
    main_host()
      .run_function(
        () => {
          file_details.make_symlink("notes", "shelf")
          file_details.make_symlink("shelf/mine", "soft")
          file_details.make_hard_link("notes/mine", "hard")
        } catch e {
          panic("{e}")
        }
      )

    outcome = run_command("{operands} --restore {destination}")
    expect read_file("notes/mine") == mine
    expect outcome.exit_code == 4 and outcome.stderr.starts_with("survey: not restored: {entry}: ")
    expect outcome.stderr.ends_with("survey: files restored: 1 of 2\n")
  })
}

test "a path that isn't restored is spelled as in the report" with scenarios {
  with_sample(() => {
    write_file("list.csv", "path,size\n\"late é\nshow\u{1b}[1m\",1\n")
    expect run_command("list.csv heap --restore heap").stderr
      .starts_with("survey: not restored: late é\\x0ashow\\x1b[1m: ")
  })
}

test "on a disk that ignores case, one copy doesn't replace another" with scenarios {
  expected = """
    survey: not restored: news/a.wav: this disk takes it for the same path as News/A.wav
    survey: files restored: 1 of 2

    """
  with_sample(() => {
    write_file("list.csv", "path,size\nNews/A.wav,2\nnews/a.wav,1\n")
    main_host().edit_disk(fake => fake.ignores_case = true)
    for _round in 0..2 {
      expect run_command("list.csv heap --restore out").stderr == expected
      expect restored() == ["News/A.wav=ab"]
    }
  })
}

test "whatever fails, a path is as it was or has the whole copy, and the next run finishes"
    with scenarios {
  finished: List<Text> = ["news/mon.wav=123456789", "news/tue.wav=987654321"]
  with_sample(() => {
    write_dated("heap/1", "123456789", "2019-03-04T10:30:00Z")
    write_dated("out/news/mon.wav", "old", "2026-01-01T00:00:00Z")
    outcome = simulate(() => run_command("list.csv heap --restore out"))
    if each(false, true) { power_loss() }

    monday = (read_file("out/news/mon.wav") else "", modified("out/news/mon.wav"))
    tuesday = read_file("out/news/tue.wav")
    expect monday == ("old", time.parse("2026-01-01T00:00:00Z"))
      or monday == ("123456789", time.parse("2019-03-04T10:30:00Z"))
    expect tuesday is none or tuesday == "987654321"
    if outcome.stderr.contains("not restored: news/mon.wav") { expect monday.0 == "old" }
    if outcome.stderr.contains("not restored: news/tue.wav") { expect tuesday is none }
    if outcome.exit_code == 0 { expect restored() == finished }

    expect run_command("list.csv heap --restore out").exit_code == 0
    power_loss()
    expect restored() == finished
  })
}

test "two runs can restore to one folder at once" with scenarios {
  with_sample(() => check_concurrent("list.csv heap --restore out", "list.csv heap --restore out"))
}

test "a recording that's rewritten at any point isn't restored under its old name" with scenarios {
  with_sample(() => {
    write_file("list.csv", "path,size,checksum\na,9,cbf43926\n")
    operation = each(1..=80)
    rewritten = each("1234", "abcdefghi")
    (_, change) = sim.pause_at_file_operation(
      operation,
      1m,
      () => run_command("list.csv heap --restore out"),
      _ => write_dated("heap/1", rewritten, "2028-01-01T00:00:00Z"),
    )

    if operation == 80 { expect change is none }  // So no operation was left out.
    expect restored() == [] or restored() == ["a=123456789"]
  })
}

test "a copy gets a warning, and isn't counted, if the disk fails after the rename" with scenarios {
  expected = """
    survey: may not survive a power cut: news/tue.wav: out/news/tue.wav: the system reported an error
    survey: files restored: 1 of 2

    """
  with_sample(() => {
    write_file("out/news/mon.wav", "old")
    outcome = simulate(
      replay: "error(Disk.close, 6, failed(other))",
      () => run_command("list.csv heap --restore out"),
    )
    expect outcome.exit_code == 4 and outcome.stderr == expected
    expect read_file("out/news/tue.wav") == "987654321"
  })
}

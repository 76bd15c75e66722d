// What the report looks like, as text and as JSON.
import json
import server/scenarios { CommandResult, run_command, write_file }
import ../main { survey_heap, with_sample }

test "the report has each kind of finding, with its evidence" with scenarios {
  expected = """
    Recovered files: 2 identified, 1 doubtful, 1 unmatched
    Inventory files: 2 found, 2 in doubt, 1 seemingly lost
    Dates: taken as lost, so no date was used

    IDENTIFIED
    1 = news/mon.wav  (same size, checksum)
        - its size, 9 bytes, fits 2 entries
        - other matches, such as 2 = news/tue.wav, leave 1
    2 = news/tue.wav  (same size)
        - its size, 9 bytes, fits 2 entries
        - ruling out conflicting checksums leaves 1

    DOUBTFUL
    3 may be
        ? jazz/a.wav  (same size)
        ? jazz/b.wav  (same size)
        - its size, 2 bytes, fits 2 entries

    UNMATCHED
    4
        - its size, 1 byte, fits 0 entries

    PARTLY LOST
    At least 1 of these 2:
        jazz/a.wav
        jazz/b.wav

    SEEMS LOST
    jazz/c.wav  (3 bytes)

    """
  with_sample(() => {
    expect run_command("list.csv heap") == CommandResult { stdout: expected }
  })
}

test "the report can be JSON" with scenarios {
  with_sample(() => {
    printed = json.parse(run_command("list.csv heap --json --dates mixed").stdout)
    expect printed.at("dates").text() == "mixed"
    first = printed.at("findings").at("identified").item(0)
    expect first.at("recovered").text() == "1"
      and first.at("original").at("entry").text() == "news/mon.wav"
    expect printed.at("findings").at("lost").item(0).at("size").int() == 3
  })
}

test "the JSON has the candidates, the near misses and the leads" with scenarios {
  archive = """
    path,size
    a.wav,4
    b.wav,4
    talk.wav,9
    """
  surveyed = survey_heap(archive, [("101", "abcd"), ("talk.wav", "12345")], options: "--json")
  expected = [
    `{"dates":"lost","findings":{"identified":[],`,
    `"doubtful":[{"recovered":"101","candidate_count":2,"candidates":[`,
    `{"entry":"a.wav","agrees":["size"],"differs":[]},`,
    `{"entry":"b.wav","agrees":["size"],"differs":[]}],`,
    `"evidence":["its size, 4 bytes, fits 2 entries"]}],`,
    `"unmatched":[{"recovered":"talk.wav","near_miss_count":1,`,
    `"near_misses":[{"entry":"talk.wav","agrees":["name"],"differs":["size"]}],`,
    `"evidence":["its size, 5 bytes, fits 0 entries"]}],`,
    `"among_doubtful":[],"partly_lost":[{"entries":["a.wav","b.wav"],"doubtful_files":1}],`,
    `"lost":[{"entry":"talk.wav","size":9,"resembled_by":"talk.wav"}]},"skipped":[]}`,
    "\n",
  ].join("")
  expect surveyed == CommandResult { stdout: expected }
}

test "a long list of candidates is cut short" with scenarios {
  with_sample(() => {
    expect run_command("list.csv heap --candidates 1").stdout
      .contains("(same size)\n    ? and 1 more\n")
    expect run_command("list.csv heap --candidates 0").exit_code == 2
  })
}

test "what's in lost+found is loose, and a short list counts the other candidates" with scenarios {
  archive = """
    path,size
    news/intro.wav,3
    news/mon.wav,4
    jazz/a.wav,4
    jazz/b.wav,4
    """
  surveyed = survey_heap(
    archive,
    [("lost+found/#11", "abc"), ("lost+found/#12", "abcd")],
    options: "--candidates 1",
  )
  expected = """
    Recovered files: 1 identified, 1 doubtful, 0 unmatched
    Inventory files: 1 found, 3 in doubt, 0 seemingly lost
    Dates: taken as lost, so no date was used

    IDENTIFIED
    lost+found/#11 = news/intro.wav  (same size)
        - its size, 3 bytes, fits 1 entry

    DOUBTFUL
    lost+found/#12 may be
        ? news/mon.wav  (same size)
        ? and 2 more
        - its size, 4 bytes, fits 3 entries

    UNMATCHED
    lost+found/
        - its name leaves none

    PARTLY LOST
    At least 2 of these 3:
        news/mon.wav
        jazz/a.wav
        jazz/b.wav

    """
  expect surveyed == CommandResult { stdout: expected }
}

test "a name can't forge a line or control the terminal" with scenarios {
  with_sample(() => {
    write_file("heap/é\nSEEMS LOST\u{1b}", "x")
    expect run_command("list.csv heap").stdout.contains("\né\\x0aSEEMS LOST\\x1b\n")
  })
}

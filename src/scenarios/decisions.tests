// The archivist's decisions: their file, and then `is`, `unlisted`, `not` and `in`.
import server/scenarios { CommandResult, run_command, write_file }
import ../main { run_with_decisions, survey_heap, with_heap, with_sample, write_dated }

// Nothing tells Monday from Tuesday.
const two_days = """
  path,size
  mon/news.wav,4
  mon/talk.wav,5
  tue/news.wav,4
  tue/talk.wav,5
  """

test "a file with no decisions changes no report" with scenarios {
  with_sample(() => {
    options = each("", "--json")
    expect run_with_decisions("", options) == run_command("list.csv heap {options}")
  })
}

test "bad or missing decisions stop the survey with 2" with scenarios {
  with_sample(() => {
    expect run_with_decisions("4,unlisted,\n5,unlisted,\n") == CommandResult {
      exit_code: 2,
      stderr: "survey: decisions line 3: the surveyed folder has no file \"5\"\n",
    }

    expect run_command("list.csv heap --decisions nowhere")
      == CommandResult { exit_code: 2, stderr: "survey: \"nowhere\": no such file or folder\n" }
  })
}

test "an unknown column of the decisions gets a warning" with scenarios {
  with_sample(() => {
    write_file("heard.csv", "recovered,verdict,entry,note\n")
    expect run_command("list.csv heap --decisions heard.csv").stderr
      == "survey: ignoring the decisions' column note\n"
  })
}

test "one decided file settles its folder, and the survey goes on from there" with scenarios {
  surveyed = survey_heap(
    two_days,
    [("101/102", "news"), ("101/103", "talk1"), ("104", "talk2")],
    heard: "101/102,is,tue/news.wav\n",
  )
  expected = """
    Recovered files: 3 identified, 0 doubtful, 0 unmatched
    Inventory files: 3 found, 0 in doubt, 1 seemingly lost
    Dates: taken as lost, so no date was used

    IDENTIFIED
    101/ = tue/
        - holding 101/102 leaves 1
    101/102 = tue/news.wav  (same size)
        - line 2 of your decisions says so
    101/103 = tue/talk.wav  (same size)
        - its size, 5 bytes, fits 2 entries
        - being in 101/ leaves 1
    104 = mon/talk.wav  (same size)
        - its size, 5 bytes, fits 2 entries
        - other matches, such as 101/103 = tue/talk.wav, leave 1

    SEEMS LOST
    mon/news.wav  (4 bytes)

    """
  expect surveyed == CommandResult { stdout: expected }
}

test "a decided folder settles its contents, and the first of its rows is cited" with scenarios {
  surveyed = survey_heap(
    two_days,
    [("101/102", "news"), ("101/103", "talk1"), ("104", "talk2")],
    heard: "101/,is,mon/\n101/,is,mon/\n",
  )
  expected = """
    Recovered files: 3 identified, 0 doubtful, 0 unmatched
    Inventory files: 3 found, 0 in doubt, 1 seemingly lost
    Dates: taken as lost, so no date was used

    IDENTIFIED
    101/ = mon/
        - line 2 of your decisions says so
    101/102 = mon/news.wav  (same size)
        - its size, 4 bytes, fits 2 entries
        - being in 101/ leaves 1
    101/103 = mon/talk.wav  (same size)
        - its size, 5 bytes, fits 2 entries
        - being in 101/ leaves 1
    104 = tue/talk.wav  (same size)
        - its size, 5 bytes, fits 2 entries
        - other matches, such as 101/103 = mon/talk.wav, leave 1

    SEEMS LOST
    tue/news.wav  (4 bytes)

    """
  expect surveyed == CommandResult { stdout: expected }
}

test "a recording that was cut short can be decided" with scenarios {
  surveyed = survey_heap(
    "path,size\ntalk.wav,9\nident.wav,4\n",
    [("104", "abcd"), ("105", "efgh")],
    heard: "104,is,talk.wav\n",
  )
  expected = """
    Recovered files: 2 identified, 0 doubtful, 0 unmatched
    Inventory files: 2 found, 0 in doubt, 0 seemingly lost
    Dates: taken as lost, so no date was used

    IDENTIFIED
    104 = talk.wav  (different size)
        - line 2 of your decisions says so
    105 = ident.wav  (same size)
        - its size, 4 bytes, fits 1 entry

    """
  expect surveyed == CommandResult { stdout: expected }
}

test "a decision can't overrule a checksum, or give an entry twice" with scenarios {
  archive = "path,size,checksum\njazz/live.wav,9,cbf43926\n"
  heap = [("105", each("12345678X", "1234", ""))]
  with_heap(archive, heap, () => {
    expect run_with_decisions("105,is,jazz/live.wav\n") == CommandResult {
      exit_code: 2,
      stderr: "survey: decisions line 2: \"105\" doesn't have the checksum of \"jazz/live.wav\"\n",
    }

    write_file("list.csv", "path,size\njazz/a.wav,4\njazz/b.wav,4\n")
    write_file("heap/104", "abcd")
    write_file("heap/105", "efgh")
    expect run_with_decisions("104,is,jazz/a.wav\n105,is,jazz/a.wav\n") == CommandResult {
      exit_code: 2,
      stderr: "survey: decisions line 3: "
        + "this clashes with line 2, which says that \"104\" is \"jazz/a.wav\"\n",
    }
  })
}

test "a decided file of another size is read, which doesn't sway the dates" with scenarios {
  with_heap("path,size,date,checksum\na,8,2019-03-04,cbf43926\nb,9,2019-03-05,\n", [], () => {
    write_dated("heap/1", "123456789", "2019-03-05T12:00:00Z")
    printed = run_with_decisions("1,is,a\n").stdout
    expect printed.contains("\n1 = a  (same checksum; different size, date)\n")
    expect printed.lines()[2] == run_command("list.csv heap").stdout.lines()[2]
  })
}

test "an unlisted file is nobody's rival" with scenarios {
  surveyed = survey_heap(
    "path,size\njazz/a.wav,4\n",
    [("104", "abcd"), ("105", "efgh")],
    heard: "105,unlisted,\n",
  )
  expected = """
    Recovered files: 1 identified, 0 doubtful, 1 unmatched
    Inventory files: 1 found, 0 in doubt, 0 seemingly lost
    Dates: taken as lost, so no date was used

    IDENTIFIED
    104 = jazz/a.wav  (same size)
        - its size, 4 bytes, fits 1 entry

    UNMATCHED
    105
        - line 2 of your decisions says that it isn't in the inventory

    """
  expect surveyed == CommandResult { stdout: expected }
}

test "ruling out one twin settles both" with scenarios {
  surveyed = survey_heap(
    "path,size\njazz/a.wav,4\njazz/b.wav,4\n",
    [("104", "abcd"), ("105", "efgh")],
    heard: "104,not,jazz/a.wav\n",
  )
  expected = """
    Recovered files: 2 identified, 0 doubtful, 0 unmatched
    Inventory files: 2 found, 0 in doubt, 0 seemingly lost
    Dates: taken as lost, so no date was used

    IDENTIFIED
    104 = jazz/b.wav  (same size)
        - its size, 4 bytes, fits 2 entries
        - your decisions leave 1
    105 = jazz/a.wav  (same size)
        - its size, 4 bytes, fits 2 entries
        - other matches, such as 104 = jazz/b.wav, leave 1

    """
  expect surveyed == CommandResult { stdout: expected }
}

test "an `in` and a `not` are one step" with scenarios {
  archive = """
    path,size
    2019/mon/news.wav,4
    2019/tue/news.wav,4
    2019/wed/news.wav,4
    2019-extra/news.wav,4
    """
  surveyed =
    survey_heap(archive, [("104", "news")], heard: "104,in,2019/\n104,not,2019/wed/news.wav\n")
  expected = """
    Recovered files: 0 identified, 1 doubtful, 0 unmatched
    Inventory files: 0 found, 2 in doubt, 2 seemingly lost
    Dates: taken as lost, so no date was used

    DOUBTFUL
    104 may be
        ? 2019/mon/news.wav  (same size)
        ? 2019/tue/news.wav  (same size)
        - its size, 4 bytes, fits 4 entries
        - your decisions leave 2

    PARTLY LOST
    At least 1 of these 2:
        2019/mon/news.wav
        2019/tue/news.wav

    SEEMS LOST
    2019/wed/news.wav  (4 bytes)
    2019-extra/news.wav  (4 bytes)

    """
  expect surveyed == CommandResult { stdout: expected }
}

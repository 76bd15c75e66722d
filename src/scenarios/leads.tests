// The file that a lost entry points to, with `but see`.
import server/scenarios { CommandResult, run_command, write_file }
import ../main { survey_heap, with_sample }

// Monday's news has the checksum of "news". Tuesday's recordings only have its size.
const summed_news = """
  path,size,checksum
  mon/news.wav,4,1dd39950
  tue/a.wav,4,
  tue/b.wav,4,
  """

test "a damaged file and the entry that it resembles point to each other" with scenarios {
  with_sample(() => {
    write_file("heap/c.wav", "x")
    printed = run_command("list.csv heap").stdout
    expect printed.contains("    ~ jazz/c.wav  (same name; different size)\n")
    expect printed.ends_with("jazz/c.wav  (3 bytes; but see c.wav above)\n")
  })
}

test "a lost entry points to the last file that has it as its only near miss" with scenarios {
  archive = """
    path,size,checksum
    jazz/live.wav,9,cbf43926
    """
  surveyed = survey_heap(archive, [("101", "12345678X"), ("102", "12345678Y")])
  expected = """
    Recovered files: 0 identified, 0 doubtful, 2 unmatched
    Inventory files: 0 found, 0 in doubt, 1 seemingly lost
    Dates: taken as lost, so no date was used

    UNMATCHED
    101
        - its size, 9 bytes, fits 1 entry
        - ruling out conflicting checksums leaves none
        ~ jazz/live.wav  (same size; different checksum)
    102
        - its size, 9 bytes, fits 1 entry
        - ruling out conflicting checksums leaves none
        ~ jazz/live.wav  (same size; different checksum)

    SEEMS LOST
    jazz/live.wav  (9 bytes; but see 102 above)

    """
  expect surveyed == CommandResult { stdout: expected }
}

test "a lost entry points to a moved file that has its checksum" with scenarios {
  surveyed = survey_heap(summed_news, [("tue/101", "news")])
  expected = """
    Recovered files: 0 identified, 1 doubtful, 0 unmatched
    Inventory files: 0 found, 2 in doubt, 1 seemingly lost
    Dates: taken as lost, so no date was used

    IDENTIFIED
    tue/ = tue/  (same name)
        - its name leaves 1

    DOUBTFUL
    tue/101 may be
        ? tue/a.wav  (same size)
        ? tue/b.wav  (same size)
        - its size, 4 bytes, fits 3 entries
        - being in tue/ leaves 2

    PARTLY LOST
    At least 1 of these 2:
        tue/a.wav
        tue/b.wav

    SEEMS LOST
    mon/news.wav  (4 bytes; but see tue/101 above)

    """
  expect surveyed == CommandResult { stdout: expected }
}

test "a lost entry points to the first such file with no decision against it" with scenarios {
  archive = summed_news + "\ntue/c.wav,4,"
  surveyed = survey_heap(
    archive,
    [("tue/101", "news"), ("tue/102", "news"), ("tue/103", "news")],
    heard: "tue/101,not,mon/news.wav\n",
  )
  expected = """
    Recovered files: 0 identified, 3 doubtful, 0 unmatched
    Inventory files: 0 found, 3 in doubt, 1 seemingly lost
    Dates: taken as lost, so no date was used

    IDENTIFIED
    tue/ = tue/  (same name)
        - its name leaves 1

    DOUBTFUL
    tue/101 may be
        ? tue/a.wav  (same size)
        ? tue/b.wav  (same size)
        ? tue/c.wav  (same size)
        - its size, 4 bytes, fits 4 entries
        - your decisions leave 3
    tue/102 may be
        ? tue/a.wav  (same size)
        ? tue/b.wav  (same size)
        ? tue/c.wav  (same size)
        - its size, 4 bytes, fits 4 entries
        - being in tue/ leaves 3
    tue/103 may be
        ? tue/a.wav  (same size)
        ? tue/b.wav  (same size)
        ? tue/c.wav  (same size)
        - its size, 4 bytes, fits 4 entries
        - being in tue/ leaves 3

    PROBABLY AMONG THE DOUBTFUL FILES
    tue/a.wav
    tue/b.wav
    tue/c.wav

    SEEMS LOST
    mon/news.wav  (4 bytes; but see tue/102 above)

    """
  expect surveyed == CommandResult { stdout: expected }
}

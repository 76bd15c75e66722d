// Files that came back empty, and entries that always were.
import server/scenarios { CommandResult, run_command }
import ../main { survey_heap, with_heap }

const two_shows = """
  path,size
  jazz/.keep,0
  jazz/show.wav,4
  news/talk.wav,9
  news/show.wav,4
  """

test "a recording that came back empty isn't known by the checksum of nothing" with scenarios {
  archive = "path,size,checksum\nx/.keep,0,00000000\nx/c,3,\ny/talk,9,\ny/b,3,\n"
  heap = [("1/talk", ""), ("1/2", "bbb")]
  with_heap(archive, heap, () => {
    printed = run_command("list.csv heap").stdout
    expect printed.contains("\n1/2 may be\n    ? x/c  (same size)\n    ? y/b  (same size)\n")
    expect printed.ends_with("\ny/talk  (9 bytes; but see 1/talk above)\n")
  })
}

test "two empty entries fit equally, though only one has a checksum" with scenarios {
  with_heap("path,size,checksum\na,0,00000000\nb,0,\nconflicting,0,cbf43926\n", [("1", "")], () => {
    expect run_command("list.csv heap").stdout
      .contains("\n1 may be\n    ? a  (same size)\n    ? b  (same size)\n    - ")
  })
}

test "a recording that came back empty names neither itself nor its neighbor" with scenarios {
  surveyed = survey_heap(two_shows, [("101/102", ""), ("101/103", "news")])
  expected = """
    Recovered files: 0 identified, 2 doubtful, 0 unmatched
    Inventory files: 0 found, 3 in doubt, 1 seemingly lost
    Dates: taken as lost, so no date was used

    DOUBTFUL
    101/ may be
        ? jazz/
        ? news/
        - holding 101/103 leaves 2
    101/102 may be
        ? jazz/.keep  (same size)
        - its size, 0 bytes, fits 1 entry
        - not firm: it's empty, so it may be any recording that lost its contents
    101/103 may be
        ? jazz/show.wav  (same size)
        ? news/show.wav  (same size)
        - its size, 4 bytes, fits 2 entries

    PROBABLY AMONG THE DOUBTFUL FILES
    jazz/.keep

    PARTLY LOST
    At least 1 of these 2:
        jazz/show.wav
        news/show.wav

    SEEMS LOST
    news/talk.wav  (9 bytes)

    """
  expect surveyed == CommandResult { stdout: expected }
}

test "an empty file is still narrowed by its folder" with scenarios {
  surveyed =
    survey_heap(two_shows, [("101/102", ""), ("101/103", "news"), ("101/104", "123456789")])
  expected = """
    Recovered files: 2 identified, 0 doubtful, 1 unmatched
    Inventory files: 2 found, 0 in doubt, 2 seemingly lost
    Dates: taken as lost, so no date was used

    IDENTIFIED
    101/ = news/
        - holding 101/104 leaves 1
    101/103 = news/show.wav  (same size)
        - its size, 4 bytes, fits 2 entries
        - being in 101/ leaves 1
    101/104 = news/talk.wav  (same size)
        - its size, 9 bytes, fits 1 entry

    UNMATCHED
    101/102
        - its size, 0 bytes, fits 1 entry
        - being in 101/ leaves none
        ~ jazz/.keep  (same size)

    SEEMS LOST
    jazz/.keep  (0 bytes; but see 101/102 above)
    jazz/show.wav  (4 bytes)

    """
  expect surveyed == CommandResult { stdout: expected }
}

test "an empty file with its name is identified, and so is its folder" with scenarios {
  surveyed = survey_heap(two_shows, [("101/.keep", ""), ("101/103", "jazz")])
  expected = """
    Recovered files: 2 identified, 0 doubtful, 0 unmatched
    Inventory files: 2 found, 0 in doubt, 2 seemingly lost
    Dates: taken as lost, so no date was used

    IDENTIFIED
    101/ = jazz/
        - holding 101/.keep leaves 1
    101/.keep = jazz/.keep  (same size, name)
        - its size, 0 bytes, fits 1 entry
    101/103 = jazz/show.wav  (same size)
        - its size, 4 bytes, fits 2 entries
        - being in 101/ leaves 1

    SEEMS LOST
    news/talk.wav  (9 bytes)
    news/show.wav  (4 bytes)

    """
  expect surveyed == CommandResult { stdout: expected }
}

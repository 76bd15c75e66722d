// Files that compete for one entry, as an original and its copy do.
import server/scenarios { CommandResult, run_command }
import ../main { survey_heap, with_heap }

// Only Monday's talk has a checksum, which is that of "monday".
const summed_talk = """
  path,size,checksum
  mon/talk.wav,6,dfd22d09
  mon/news.wav,4,
  tue/talk.wav,6,
  tue/news.wav,4,
  """

test "a renamed copy doesn't take the original's entry, or name its own folder" with scenarios {
  loose = """
    Recovered files: 0 identified, 3 doubtful, 0 unmatched
    Inventory files: 0 found, 4 in doubt, 0 seemingly lost
    Dates: taken as lost, so no date was used

    DOUBTFUL
    101/ may be
        ? mon/
        ? tue/
        - holding 101/news.wav leaves 2
    101/news.wav may be
        ? mon/news.wav  (same size, name)
        ? tue/news.wav  (same size, name)
        - its size, 4 bytes, fits 2 entries
    101/talk.wav may be
        ? mon/talk.wav  (same size, name, checksum)
        ? tue/talk.wav  (same size, name)
        - its size, 6 bytes, fits 2 entries
    best.wav may be
        ? mon/talk.wav  (same size, checksum; different name)
        - its size, 6 bytes, fits 2 entries
        - its name leaves none
        - its checksum outweighs a changed name or date, which makes 1
        - not firm: 101/talk.wav fits that entry too

    PROBABLY AMONG THE DOUBTFUL FILES
    mon/talk.wav
    tue/talk.wav

    PARTLY LOST
    At least 1 of these 2:
        mon/news.wav
        tue/news.wav

    """
  boxed = loose
    .replace("best.wav", "105/best.wav")
    .replace(
      "\nPROBABLY",
      "\nUNMATCHED\n105/\n    - nothing in it shows which folder it was\n\nPROBABLY",
    )
  (path, expected) = each(("best.wav", loose), ("105/best.wav", boxed))
  heap = [("101/talk.wav", "monday"), ("101/news.wav", "mons"), (path, "monday")]
  with_heap(summed_talk, heap, () => {
    expect run_command("list.csv heap") == CommandResult { stdout: expected }
  })
}

test "a renamed file is identified if no other has its checksum" with scenarios {
  surveyed = survey_heap(summed_talk, [
    ("101/talk.wav", "second"),
    ("101/news.wav", "tues"),
    ("best.wav", "monday"),
  ])
  expected = """
    Recovered files: 3 identified, 0 doubtful, 0 unmatched
    Inventory files: 3 found, 0 in doubt, 1 seemingly lost
    Dates: taken as lost, so no date was used

    IDENTIFIED
    101/ = tue/
        - holding 101/talk.wav leaves 1
    101/news.wav = tue/news.wav  (same size, name)
        - its size, 4 bytes, fits 2 entries
        - being in 101/ leaves 1
    101/talk.wav = tue/talk.wav  (same size, name)
        - its size, 6 bytes, fits 2 entries
        - ruling out conflicting checksums leaves 1
    best.wav = mon/talk.wav  (same size, checksum; different name)
        - its size, 6 bytes, fits 2 entries
        - its name leaves none
        - its checksum outweighs a changed name or date, which makes 1

    SEEMS LOST
    mon/news.wav  (4 bytes)

    """
  expect surveyed == CommandResult { stdout: expected }
}

test "a file with the entry's name beats a rival that has only its size" with scenarios {
  archive = """
    path,size
    a.wav,4
    """
  surveyed = survey_heap(archive, [("101", "efgh"), ("a.wav", "abcd")])
  expected = """
    Recovered files: 1 identified, 0 doubtful, 1 unmatched
    Inventory files: 1 found, 0 in doubt, 0 seemingly lost
    Dates: taken as lost, so no date was used

    IDENTIFIED
    a.wav = a.wav  (same size, name)
        - its size, 4 bytes, fits 1 entry
        - it fits better than 101

    UNMATCHED
    101
        - its size, 4 bytes, fits 1 entry
        - other matches, such as a.wav = a.wav, leave none

    """
  expect surveyed == CommandResult { stdout: expected }
}

test "a second copy doesn't take a lost recording's name" with scenarios {
  archive = """
    path,size,checksum
    a.wav,4,md5:508c75c8507a2ae5223dfd2faeb98122
    b.wav,4,
    """
  surveyed = survey_heap(archive, [("101", "news"), ("a.wav", "news")])
  expected = """
    Recovered files: 1 identified, 1 doubtful, 0 unmatched
    Inventory files: 1 found, 1 in doubt, 0 seemingly lost
    Dates: taken as lost, so no date was used

    IDENTIFIED
    a.wav = a.wav  (same size, name, checksum)
        - its size, 4 bytes, fits 2 entries
        - its name leaves 1

    DOUBTFUL
    101 may be
        ? b.wav  (same size)
        - its size, 4 bytes, fits 2 entries
        - other matches, such as a.wav = a.wav, leave 1
        - not firm: it may be a damaged or second copy of a.wav

    PROBABLY AMONG THE DOUBTFUL FILES
    b.wav

    """
  expect surveyed == CommandResult { stdout: expected }
}

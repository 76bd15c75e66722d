// What folders say of their contents, above all a folder that may be the archive's top.
import server/scenarios { CommandResult, run_command, write_file }
import ../main { survey_heap, with_heap }

// The top folder and old/ have recordings of the same names and sizes.
const top_and_old = """
  path,size
  news.wav,4
  talk.wav,5
  old/news.wav,4
  old/talk.wav,5
  """

test "the archive's top folder shows its evidence, though it's the only folder" with scenarios {
  expected = """
    Recovered files: 1 identified, 0 doubtful, 0 unmatched
    Inventory files: 1 found, 0 in doubt, 0 seemingly lost
    Dates: taken as lost, so no date was used

    IDENTIFIED
    101/ = ./
        - holding 101/102 leaves 1
    101/102 = a.wav  (same size)
        - its size, 3 bytes, fits 1 entry

    """
  expected_json = concat([
    `{"dates":"lost","findings":{"identified":[`,
    `{"recovered":"101/","original":{"entry":"./","agrees":[],"differs":[]},`,
    `"evidence":["holding 101/102 leaves 1"]},`,
    `{"recovered":"101/102","original":{"entry":"a.wav","agrees":["size"],"differs":[]},`,
    `"evidence":["its size, 3 bytes, fits 1 entry"]}],`,
    `"doubtful":[],"unmatched":[],"among_doubtful":[],"partly_lost":[],"lost":[]},"skipped":[]}`,
    "\n",
  ])
  with_heap("path,size\na.wav,3\n", [("101/102", "abc")], () => {
    expect run_command("list.csv heap") == CommandResult { stdout: expected }
    expect run_command("list.csv heap --json").stdout.bytes == expected_json

    write_file("heap/101/100", "newer")
    expect run_command("list.csv heap").stdout
      == expected.replace("0 unmatched", "1 unmatched")
        + "\nUNMATCHED\n101/100\n    - its size, 5 bytes, fits 0 entries\n"
  })
}

test "the top folder's evidence can be a doubtful file" with scenarios {
  surveyed = survey_heap("path,size\na.wav,3\nb.wav,3\n", [("101/102", "abc")])
  expected = """
    Recovered files: 0 identified, 1 doubtful, 0 unmatched
    Inventory files: 0 found, 2 in doubt, 0 seemingly lost
    Dates: taken as lost, so no date was used

    IDENTIFIED
    101/ = ./
        - holding 101/102 leaves 1

    DOUBTFUL
    101/102 may be
        ? a.wav  (same size)
        ? b.wav  (same size)
        - its size, 3 bytes, fits 2 entries

    PARTLY LOST
    At least 1 of these 2:
        a.wav
        b.wav

    """
  expect surveyed == CommandResult { stdout: expected }
}

test "a numbered folder around the archive's top doesn't outweigh its checksums" with scenarios {
  archive = """
    path,size,checksum
    news.wav,4,1dd39950
    talk.wav,5,c247b102
    old/news.wav,4,
    old/talk.wav,5,
    """
  surveyed = survey_heap(archive, [("100/101/news.wav", "news"), ("100/101/talk.wav", "talk!")])
  expected = """
    Recovered files: 2 identified, 0 doubtful, 0 unmatched
    Inventory files: 2 found, 0 in doubt, 2 seemingly lost
    Dates: taken as lost, so no date was used

    IDENTIFIED
    100/101/ = ./
        - holding 100/101/news.wav leaves 1
    100/101/news.wav = news.wav  (same size, name, checksum)
        - its size, 4 bytes, fits 2 entries
        - preferring entries that have its checksum leaves 1
    100/101/talk.wav = talk.wav  (same size, name, checksum)
        - its size, 5 bytes, fits 2 entries
        - preferring entries that have its checksum leaves 1

    UNMATCHED
    100/
        - nothing in it shows which folder it was

    SEEMS LOST
    old/news.wav  (4 bytes)
    old/talk.wav  (5 bytes)

    """
  expect surveyed == CommandResult { stdout: expected }
}

test "a folder inside a numbered one may still be the archive's top" with scenarios {
  surveyed = survey_heap(top_and_old, [("100/101/news.wav", "news"), ("100/101/talk.wav", "talk!")])
  expected = """
    Recovered files: 0 identified, 2 doubtful, 0 unmatched
    Inventory files: 0 found, 4 in doubt, 0 seemingly lost
    Dates: taken as lost, so no date was used

    DOUBTFUL
    100/101/ may be
        ? ./
        ? old/
    100/101/news.wav may be
        ? news.wav  (same size, name)
        ? old/news.wav  (same size, name)
        - its size, 4 bytes, fits 2 entries
    100/101/talk.wav may be
        ? talk.wav  (same size, name)
        ? old/talk.wav  (same size, name)
        - its size, 5 bytes, fits 2 entries

    UNMATCHED
    100/
        - nothing in it shows which folder it was

    PARTLY LOST
    At least 1 of these 2:
        news.wav
        old/news.wav
    At least 1 of these 2:
        talk.wav
        old/talk.wav

    """
  expect surveyed == CommandResult { stdout: expected }
}

test "an outer folder that's known by its other contents narrows the inner one" with scenarios {
  archive = top_and_old + "\nintro.wav,3"
  surveyed = survey_heap(archive, [
    ("100/101", "abc"),
    ("100/102/news.wav", "olds"),
    ("100/102/talk.wav", "older"),
  ])
  expected = """
    Recovered files: 3 identified, 0 doubtful, 0 unmatched
    Inventory files: 3 found, 0 in doubt, 2 seemingly lost
    Dates: taken as lost, so no date was used

    IDENTIFIED
    100/ = ./
        - holding 100/101 leaves 1
    100/101 = intro.wav  (same size)
        - its size, 3 bytes, fits 1 entry
    100/102/ = old/
        - being in 100/ leaves 1
    100/102/news.wav = old/news.wav  (same size, name)
        - its size, 4 bytes, fits 2 entries
        - being in 100/102/ leaves 1
    100/102/talk.wav = old/talk.wav  (same size, name)
        - its size, 5 bytes, fits 2 entries
        - being in 100/102/ leaves 1

    SEEMS LOST
    news.wav  (4 bytes)
    talk.wav  (5 bytes)

    """
  expect surveyed == CommandResult { stdout: expected }
}

test "a file that's outvoted in its folder isn't firm by its size alone" with scenarios {
  archive = """
    path,size
    news/a.wav,1
    news/b.wav,2
    jazz/moved.wav,7
    """
  surveyed = survey_heap(archive, [("101/102", "a"), ("101/103", "bb"), ("101/104", "1234567")])
  expected = """
    Recovered files: 2 identified, 1 doubtful, 0 unmatched
    Inventory files: 2 found, 1 in doubt, 0 seemingly lost
    Dates: taken as lost, so no date was used

    IDENTIFIED
    101/ = news/
        - holding 101/102 leaves 1
    101/102 = news/a.wav  (same size)
        - its size, 1 byte, fits 1 entry
    101/103 = news/b.wav  (same size)
        - its size, 2 bytes, fits 1 entry

    DOUBTFUL
    101/104 may be
        ? jazz/moved.wav  (same size)
        - its size, 7 bytes, fits 1 entry
        - its place in 101/ conflicts with other evidence, and wasn't used
        - not firm: only its size speaks for it

    PROBABLY AMONG THE DOUBTFUL FILES
    jazz/moved.wav

    """
  expect surveyed == CommandResult { stdout: expected }
}

test "files whose folder is split evenly are judged by themselves" with scenarios {
  archive = """
    path,size
    news/a.wav,1
    jazz/b.wav,2
    """
  surveyed = survey_heap(archive, [("101/a.wav", "a"), ("101/b.wav", "bb")])
  expected = """
    Recovered files: 2 identified, 0 doubtful, 0 unmatched
    Inventory files: 2 found, 0 in doubt, 0 seemingly lost
    Dates: taken as lost, so no date was used

    IDENTIFIED
    101/a.wav = news/a.wav  (same size, name)
        - its size, 1 byte, fits 1 entry
        - its place in 101/ conflicts with other evidence, and wasn't used
    101/b.wav = jazz/b.wav  (same size, name)
        - its size, 2 bytes, fits 1 entry
        - its place in 101/ conflicts with other evidence, and wasn't used

    UNMATCHED
    101/
        - its contents point to different folders, or to one that another folder claims

    """
  expect surveyed == CommandResult { stdout: expected }
}

// Files whose neighbors point away from the entry with their checksum.
import json
import server/scenarios { CommandResult, run_command }
import ../main { survey_heap, with_heap }
import ../worlds

// Only Monday has checksums, which are those of "news" and "talk!".
const summed_monday = """
  path,size,checksum
  mon/news.wav,4,1dd39950
  mon/talk.wav,5,c247b102
  tue/news.wav,4,
  tue/talk.wav,5,
  """

// 101/ is Monday's folder, and `talk` is its intact talk.
fn expect_mondays_talk(talk: Str) {
  printed = json.decode<worlds.Printed>(run_command("list.csv heap --json --candidates 1").stdout)
  expect printed.entries()["101/{talk}"] == Set.of([Text("mon/talk.wav")])
  expect printed.findings.lost.all(lost => lost.entry != "mon/talk.wav")
}

test "a damaged neighbor doesn't cost a file the entry with its checksum" with scenarios {
  (news, talk) = each(("news.wav", "talk.wav"), ("102", "103"))
  wednesday = each("", "\nwed/news.wav,4,\nwed/talk.wav,5,")
  with_heap(summed_monday + wednesday, [("101/{news}", "neXX"), ("101/{talk}", "talk!")], () => {
    expect_mondays_talk(talk)
  })
}

test "a newer neighbor doesn't cost a file the entry with its checksum" with scenarios {
  archive = """
    path,size,checksum
    mon/talk.wav,5,c247b102
    tue/talk.wav,5,
    tue/intro.wav,3,
    """
  with_heap(archive, [("101/talk.wav", "talk!"), ("101/102", "new")], () => {
    expect_mondays_talk("talk.wav")
  })
}

test "a folder's kept name can cost a file the entry with its checksum" with scenarios {
  surveyed = survey_heap(summed_monday, [("tue/news.wav", "tues"), ("tue/talk.wav", "talk!")])
  expected = """
    Recovered files: 2 identified, 0 doubtful, 0 unmatched
    Inventory files: 2 found, 0 in doubt, 2 seemingly lost
    Dates: taken as lost, so no date was used

    IDENTIFIED
    tue/ = tue/  (same name)
        - its name leaves 1
    tue/news.wav = tue/news.wav  (same size, name)
        - its size, 4 bytes, fits 2 entries
        - ruling out conflicting checksums leaves 1
    tue/talk.wav = tue/talk.wav  (same size, name)
        - its size, 5 bytes, fits 2 entries
        - being in tue/ leaves 1

    SEEMS LOST
    mon/news.wav  (4 bytes)
    mon/talk.wav  (5 bytes)

    """
  expect surveyed == CommandResult { stdout: expected }
}

test "an overruled file has its entry back, and a checksum is still preferred elsewhere"
    with scenarios {
  archive = summed_monday + "\njazz/live.wav,9,cbf43926\njazz/studio.wav,9,"
  surveyed = survey_heap(archive, [
    ("101/news.wav", "neXX"),
    ("101/talk.wav", "talk!"),
    ("104", "123456789"),
  ])
  expected = """
    Recovered files: 2 identified, 1 doubtful, 0 unmatched
    Inventory files: 2 found, 2 in doubt, 2 seemingly lost
    Dates: taken as lost, so no date was used

    IDENTIFIED
    101/ = tue/
        - holding 101/news.wav leaves 1
    101/news.wav = tue/news.wav  (same size, name)
        - its size, 4 bytes, fits 2 entries
        - ruling out conflicting checksums leaves 1
    104 = jazz/live.wav  (same size, checksum)
        - its size, 9 bytes, fits 2 entries
        - preferring entries that have its checksum leaves 1

    DOUBTFUL
    101/talk.wav may be
        ? mon/talk.wav  (same size, name, checksum)
        ? tue/talk.wav  (same size, name)
        - its size, 5 bytes, fits 2 entries
        - being in 101/ leaves 1
        - its checksum outweighs being in 101/, which makes 2

    PARTLY LOST
    At least 1 of these 2:
        mon/talk.wav
        tue/talk.wav

    SEEMS LOST
    mon/news.wav  (4 bytes)
    jazz/studio.wav  (9 bytes)

    """
  expect surveyed == CommandResult { stdout: expected }
}

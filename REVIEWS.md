# Reviews

## 2027-01-08, of 37a20ed

I ran the built program on 60,000 small archives, with files lost, emptied, renumbered or redated,
with and without decisions, and compared each restored copy. No intact file was misnamed or called
lost. A quarter had added files or wrong decisions, and there I checked only the exit code, the
copies, and that each entry is accounted for. Other archives, with a damaged file or a duplicated
folder, gave bugs 1 and 2.

I also tried odd CSV, names, dates and zones, all five checksums, 300 nested folders, and 14 kinds of
archive with about 40,000 to 80,000 files (under 3 s each). For `--restore` I tried links, `..`,
folders inside each other, a 4.4 GB file, kills, three runs at once, and files changed after the
survey. I didn't try unreadable files (I ran as root), a disk that ignores case, or a power cut.

### Bug 1. One damaged recording misnames its intact neighbors, even against their checksums

    mkdir -p heap/101; printf neXX > heap/101/news.wav; printf 'talk!' > heap/101/talk.wav
    printf '%s\n' path,size,checksum mon/news.wav,4,1dd39950 mon/talk.wav,5,c247b102 \
      tue/news.wav,4, tue/talk.wav,5, > inventory.csv
    tmp/main inventory.csv heap --restore out

This is Monday's folder, with its news damaged (it was `news`). The inventory is up to date, and the
talk is intact and has the checksum of mon/talk.wav.

**Right:** 101/talk.wav is mon/talk.wav, or is doubtful with that candidate. Rule 5 of NOTES.md says
that an intact recording isn't misnamed or called lost. The accepted limits let a damaged file get a
wrong name itself, but only an empty file or an identical recording may misname its neighbors.

**It printed** `101/ = tue/` and `101/talk.wav = tue/talk.wav  (same size, name)`, listed mon/talk.wav
under SEEMS LOST with no lead, and exited with 0. Monday's talk was restored as out/tue/talk.wav, and
replaced the real one when I had put that there. Nothing says that it has Monday's checksum, and the
match isn't one of the `(same size)` ones that README.md says to listen to.

- With 24 such files in the folder, one damaged file gave all 23 intact ones Tuesday's names.
- In a year of hourly recordings, with checksums for the first half and no dates, 92 damaged files of
  8,088 put 1,052 intact ones under SEEMS LOST. With no damage, or with dates kept, it was none.
- A file that's cut short does the same, with no checksums. List mon/news.wav,8, mon/talk.wav,5,
  tue/news.wav,4 and tue/talk.wav,5. Monday comes back as 101/102 (the news, cut to 4 bytes) and
  101/103 (the talk). It says `101/103 = tue/talk.wav`, and that mon/talk.wav seems lost. Here the
  survey can't tell, so this one may be a limit for the owner to accept.

### Bug 2. A recording that came back twice is also given a lost recording's name

    mkdir heap; printf aaaa > heap/a.wav; printf aaaa > heap/101
    printf '%s\n' path,size a.wav,4 b.wav,4 > inventory.csv
    tmp/main inventory.csv heap --restore out

**Right:** 101 isn't firmly b.wav. It's a.wav, byte for byte and intact, so rule 5 covers it. The
limit in README.md is for "a newer or damaged recording", and this is neither.

**It printed** `101 = b.wav  (same size)` and `2 found, 0 in doubt, 0 seemingly lost`, so the loss of
b.wav is hidden. out/b.wav got a.wav's bytes, and replaced the real b.wav when I had put that there.
The report is the same if 101 is a hard link to a.wav. A folder that came back twice can likewise get
a lost folder's name. README.md's advice to listen to a `(same size)` match would catch this example.

### Bug 3 (small). A hidden partial copy can stay for good

Restore one file of 1.5 GB. Start a second run to the same folder 0.1 s after the first, and kill the
second with `kill -9` 0.3 s later. Let the first finish, and restore once more.

**Right:** no `.saving~` file is left, since README.md says "the next copy to that path removes it".

**It left** 487 MB in `.a.wav.771d47b55300ae10-2.saving~`, and said `files restored: 1 of 1`. After a
kill with no other run going, the next copy did remove the file.

### For the owner to decide

These are as README.md or NOTES.md says. I saw each happen.

- **The accepted limits can now cost a file.** Shifted dates, a date reset to another entry's,
  identical recordings and an emptied file each gave an intact recording a wrong name, as a firm
  match. Since they were accepted, `--restore` has come, and it replaces whatever has that name.
  An `is` for a file that was cut short also replaces a whole one. If FOLDER holds recordings that
  survived, or came from a backup, they're gone. Should a replaced file with other contents be kept,
  or at least be named on standard error?
- **`--restore .` can replace the inventory, the decisions and the report that it's writing,** if
  identified entries have those paths. It exits with 0, and the listening notes are lost. Should the
  run's own inputs be refused?
- **A link can turn a good survey into bad input.** With `archive/rec` a link to a recovery elsewhere,
  `survey inventory.csv archive/rec` works, but adding `--restore archive` gives no report, exit
  code 2, and advice to edit package.stet. The ticket wants the same report with the option as
  without it. Only NOTES.md gives this exception.
- **A file that's swapped after the survey for one of the same size and time** is restored under the
  first one's name, with no warning. That takes someone changing the recovery during a run.

### What's called proved

In a scratch copy, `stet prove` still passed with each of these slips, so README.md now calls these
parts only tested. The committed code has none of them.

- `--dates lost` goes on using the dates.
- The first of two equally fitting files gets the entry.
- A copy is emptied after its bytes are written, and before it gets its name.

## 2027-01-08, a second review, of 09e571b

The code is as it was for the first review, so its bugs stand, and I number mine from 4.

- **Small archives.** I ran 110,000 with mixed date formats and checksums, right decisions on folders,
  an `is` for files cut short, unlisted files, or unreadable files. None had a wrong name or a false
  loss. Others, inside extra folders or with a file moved, added or doubled, gave bugs 4 and 5, and
  two more cases of bugs 1 and 2.
- **Failing disks.** In 3,200 runs of `--restore`, strace failed a system call or killed the program
  at one. Each path was left as it was, or had the whole copy and its time. Those runs, and changing
  the recovery while it was being listed, gave bug 6.
- **Large archives.** About 100 mixed ones, of 35,000 to 300,000 files, gave bug 7.
- Nothing was wrong with repeated columns, piped inputs, closed outputs, a limit on file size, a name
  of 254 bytes, or dates in 1901 and 2440.

I didn't try a disk that ignores case, or a power cut, and didn't check what README.md calls proved.

### Bug 4. One more numbered folder around the recovery misnames intact recordings

    mkdir -p heap/100/101
    printf news > heap/100/101/news.wav; printf 'talk!' > heap/100/101/talk.wav
    printf '%s\n' path,size,checksum news.wav,4,1dd39950 talk.wav,5,c247b102 \
      old/news.wav,4, old/talk.wav,5, > inventory.csv
    tmp/main inventory.csv heap --restore out

101/ is the archive's top, and 100/ is the folder that held it on the disk. old/ was lost. Unlike in
bug 1, nothing is damaged, and both files have their own entries' names and checksums.

**Right:** they're news.wav and talk.wav, by rule 5. A survey of heap/100 says so.

**It printed** `100/ = ./`, `100/101/ = old/` and `100/101/news.wav = old/news.wav  (same size, name)`,
and the same for the talk. Both true entries were under SEEMS LOST with no lead, both files were
restored into out/old/, and it exited with 0.

It needs a subfolder that the top's contents also fit. The names are just as wrong with no checksums,
where rule 3 wants a tie, or if the archivist made the outer folder and called it `recovered1` or
`20270108`. `--container 100` avoids it, but nothing in the report suggests that, and README.md
offers it for folders of unrelated files.

### Bug 5. A moved recording is called lost, with no lead, though its checksum was found

    mkdir -p heap/tue; printf news > heap/tue/101
    printf '%s\n' path,size,checksum mon/news.wav,4,1dd39950 tue/a.wav,4, tue/b.wav,4, > inventory.csv
    tmp/main inventory.csv heap

Monday's news was moved to tue/ after the inventory was made.

**Right:** the report connects tue/101 with mon/news.wav, whose checksum it has, at least as a lead.
Without the row for tue/b.wav it does: `mon/news.wav  (4 bytes; but see tue/101 above)`.

**It printed** a bare `mon/news.wav  (4 bytes)` under SEEMS LOST, and offered only tue/a.wav and
tue/b.wav for the file. The checksum is never mentioned, even if it's a SHA-256, so the archivist
gives up a recording that the survey has read. In a made-up year with no dates, checksums on half of
the entries and 66 moved files, 21 entries were called lost in this way.

### Bug 6. A name that goes during the listing stops the survey, or silently drops a folder

    mkdir -p heap/100 heap/900; (cd heap/100; seq 100000 | xargs touch); touch heap/notes.tmp
    printf news > heap/900/901; printf '%s\n' path,size mon/news.wav,4 > inventory.csv
    (sleep 0.1; rm heap/notes.tmp) & tmp/main inventory.csv heap
    (sleep 0.1; mv heap/900 heap/mon) & tmp/main inventory.csv heap

**Right:** each run gives a report with that name under NOT READ, and exits with 1, which README.md
gives for when "some of the folder couldn't be read". It does that if the lookup gets an I/O error.

**The first run printed** no report, only `survey: "notes.tmp": no such file or folder`, and exited
with 2. **The second** left the folder and its recording out, listed mon/news.wav under SEEMS LOST,
gave no warning, and exited with 0, against rule 6.

Both also happen with nothing changed, if strace makes the lookup of a listed name fail with ENOENT.
So one such file on a damaged disk would stop every survey.

### Bug 7 (small). Many copies of one jingle take minutes if a few of its entries lack a checksum

    mkdir heap; python3 -c 'print("path,size,checksum")
    for i in range(87600):
      print(f"{i}/ident.wav,4," + ("1dd39950" if i % 10 else ""))
      if i % 7: open(f"heap/{i}", "w").write("news")' > inventory.csv
    tmp/main inventory.csv heap

That's ten years of an hourly station ident, of which 75,085 came back loose.

**Right:** a few seconds. It takes 1.2 s if every entry has the checksum.

**It took** 42 s. It took as long with dates kept, one date for all of the idents, and a show for each
hour. Twice that archive, 300,000 files, took 248 s. README.md gives 20 s for a million with dates.

### More cases of bugs 1 and 2

- **A newer or moved file misnames its neighbor, as the damaged one does in bug 1.** List
  `mon/talk.wav,5,c247b102`, `tue/talk.wav,5,` and `tue/intro.wav,3,`. Monday comes back as 101/, with
  talk.wav (`talk!`) and a new file 102 of 3 bytes. It says `101/talk.wav = tue/talk.wav`, and that
  mon/talk.wav seems lost. The accepted limit only lets the newer file get a wrong name itself.
- **The second copy in bug 2 can take the name of a recording that's there under that name.** List
  a.wav and b.wav, both of 4 bytes and dated 2019-03-04. a.wav and its copy 101 keep that date, and
  b.wav is intact but its date was reset. It says `101 = b.wav  (same size, date)` and `it fits better
  than b.wav`, leaves b.wav unmatched, and restores a.wav's bytes under both names.

### For the owner to decide

These are as README.md or NOTES.md says. I saw each happen.

- **A daily jingle can make the survey throw away dates that are all right.** If only some of its
  entries have its checksum, the other days' copies seem to contradict the dates. In an intact year of
  numbered hourly files, with checksums on 2% of the entries, it said `Dates: taken as lost` and
  identified 176 of 8,760. `--dates kept` identified them all, but the report doesn't suggest it. When
  only Tuesday came back, and only Monday's jingle had the checksum, Tuesday's files got Monday's names,
  though each had Tuesday's date to the minute. Should a file count against the dates if it has the
  size and date of an entry with no checksum?
- **A file that's still at its own path isn't identified if its name is a number.** With no dates,
  news/0900.wav and news/1000.wav of one size are both doubtful, and aren't restored, even with
  `--inner-names`. That option does identify them once news/ is renamed 101/. Should there be a way
  to say that such names are real in a named folder too?

# Reviews

## 2027-01-08, of 37a20ed

I ran the built program on 60,000 small archives, with files lost, emptied, renumbered or redated,
with and without decisions, and compared each restored copy. No intact file was misnamed or called
lost. A quarter had added files or wrong decisions, and there I checked only the exit code, the
copies, and that each entry is accounted for. Other archives, with a damaged file or a duplicated
folder, gave bugs 1 and 2.

I also tried odd CSV, names, dates and zones, all five checksums, 300 nested folders, and 14 kinds of
archive with about 40,000 to 80,000 files (under 3 s each). For `--restore` I tried links, `..`,
folders inside each other, a 4.4 GB file, kills, three runs at once, and files changed after the
survey. I didn't try unreadable files (I ran as root), a disk that ignores case, or a power cut.

### Bug 1. One damaged recording misnames its intact neighbors, even against their checksums

    mkdir -p heap/101; printf neXX > heap/101/news.wav; printf 'talk!' > heap/101/talk.wav
    printf '%s\n' path,size,checksum mon/news.wav,4,1dd39950 mon/talk.wav,5,c247b102 \
      tue/news.wav,4, tue/talk.wav,5, > inventory.csv
    tmp/main inventory.csv heap --restore out

This is Monday's folder, with its news damaged (it was `news`). The inventory is up to date, and the
talk is intact and has the checksum of mon/talk.wav.

**Right:** 101/talk.wav is mon/talk.wav, or is doubtful with that candidate. Rule 5 of NOTES.md says
that an intact recording isn't misnamed or called lost. The accepted limits let a damaged file get a
wrong name itself, but only an empty file or an identical recording may misname its neighbors.

**It printed** `101/ = tue/` and `101/talk.wav = tue/talk.wav  (same size, name)`, listed mon/talk.wav
under SEEMS LOST with no lead, and exited with 0. Monday's talk was restored as out/tue/talk.wav, and
replaced the real one when I had put that there. Nothing says that it has Monday's checksum, and the
match isn't one of the `(same size)` ones that README.md says to listen to.

- With 24 such files in the folder, one damaged file gave all 23 intact ones Tuesday's names.
- In a year of hourly recordings, with checksums for the first half and no dates, 92 damaged files of
  8,088 put 1,052 intact ones under SEEMS LOST. With no damage, or with dates kept, it was none.
- A file that's cut short does the same, with no checksums. List mon/news.wav,8, mon/talk.wav,5,
  tue/news.wav,4 and tue/talk.wav,5. Monday comes back as 101/102 (the news, cut to 4 bytes) and
  101/103 (the talk). It says `101/103 = tue/talk.wav`, and that mon/talk.wav seems lost. Here the
  survey can't tell, so this one may be a limit for the owner to accept.

### Bug 2. A recording that came back twice is also given a lost recording's name

    mkdir heap; printf aaaa > heap/a.wav; printf aaaa > heap/101
    printf '%s\n' path,size a.wav,4 b.wav,4 > inventory.csv
    tmp/main inventory.csv heap --restore out

**Right:** 101 isn't firmly b.wav. It's a.wav, byte for byte and intact, so rule 5 covers it. The
limit in README.md is for "a newer or damaged recording", and this is neither.

**It printed** `101 = b.wav  (same size)` and `2 found, 0 in doubt, 0 seemingly lost`, so the loss of
b.wav is hidden. out/b.wav got a.wav's bytes, and replaced the real b.wav when I had put that there.
The report is the same if 101 is a hard link to a.wav. A folder that came back twice can likewise get
a lost folder's name. README.md's advice to listen to a `(same size)` match would catch this example.

### Bug 3 (small). A hidden partial copy can stay for good

Restore one file of 1.5 GB. Start a second run to the same folder 0.1 s after the first, and kill the
second with `kill -9` 0.3 s later. Let the first finish, and restore once more.

**Right:** no `.saving~` file is left, since README.md says "the next copy to that path removes it".

**It left** 487 MB in `.a.wav.771d47b55300ae10-2.saving~`, and said `files restored: 1 of 1`. After a
kill with no other run going, the next copy did remove the file.

### For the owner to decide

These are as README.md or NOTES.md says. I saw each happen.

- **The accepted limits can now cost a file.** Shifted dates, a date reset to another entry's,
  identical recordings and an emptied file each gave an intact recording a wrong name, as a firm
  match. Since they were accepted, `--restore` has come, and it replaces whatever has that name.
  An `is` for a file that was cut short also replaces a whole one. If FOLDER holds recordings that
  survived, or came from a backup, they're gone. Should a replaced file with other contents be kept,
  or at least be named on standard error?
- **`--restore .` can replace the inventory, the decisions and the report that it's writing,** if
  identified entries have those paths. It exits with 0, and the listening notes are lost. Should the
  run's own inputs be refused?
- **A link can turn a good survey into bad input.** With `archive/rec` a link to a recovery elsewhere,
  `survey inventory.csv archive/rec` works, but adding `--restore archive` gives no report, exit
  code 2, and advice to edit package.stet. The ticket wants the same report with the option as
  without it. Only NOTES.md gives this exception.
- **A file that's swapped after the survey for one of the same size and time** is restored under the
  first one's name, with no warning. That takes someone changing the recovery during a run.

### What's called proved

In a scratch copy, `stet prove` still passed with each of these slips, so README.md now calls these
parts only tested. The committed code has none of them.

- `--dates lost` goes on using the dates.
- The first of two equally fitting files gets the entry.
- A copy is emptied after its bytes are written, and before it gets its name.

# survey

A disk recovery often gives an archive its recordings back under meaningless numbers. This program
works out which is which, by comparing them with an old inventory of the archive. It goes by sizes,
surviving names, dates, checksums and which files came back together. Each certain match narrows the
choices for its folder and the other files there, until nothing more follows.

It prints a report of what it identified, what is still doubtful and what seems lost. It can also copy
the identified recordings to their old names. It never changes the recovered files.

## Running it

Give it the inventory and the folder of recovered files. From the top of this project, these commands
build it, make up a small recovery with its inventory, and survey that:

    stet build
    mkdir -p tmp/heap/101
    printf abc > tmp/heap/101/102; printf abcd > tmp/heap/101/103
    printf efgh > tmp/heap/104; printf 12345678X > tmp/heap/105
    printf '%s\n' path,size,checksum news/intro.wav,3, news/mon.wav,4, \
      jazz/a.wav,4, jazz/b.wav,4, jazz/live.wav,9,cbf43926 > tmp/inventory.csv
    tmp/main tmp/inventory.csv tmp/heap

The survey prints:

    Recovered files: 2 identified, 1 doubtful, 1 unmatched
    Inventory files: 2 found, 2 in doubt, 1 seemingly lost
    Dates: taken as lost, so no date was used

    IDENTIFIED
    101/ = news/
        - holding 101/102 leaves 1
    101/102 = news/intro.wav  (same size)
        - its size, 3 bytes, fits 1 entry
    101/103 = news/mon.wav  (same size)
        - its size, 4 bytes, fits 3 entries
        - being in 101/ leaves 1

    DOUBTFUL
    104 may be
        ? jazz/a.wav  (same size)
        ? jazz/b.wav  (same size)
        - its size, 4 bytes, fits 3 entries
        - other matches, such as 101/103 = news/mon.wav, leave 2

    UNMATCHED
    105
        - its size, 9 bytes, fits 1 entry
        - ruling out conflicting checksums leaves none
        ~ jazz/live.wav  (same size; different checksum)

    PARTLY LOST
    At least 1 of these 2:
        jazz/a.wav
        jazz/b.wav

    SEEMS LOST
    jazz/live.wav  (9 bytes; but see 105 above)

An *entry* is a file or a folder of the inventory, and an *item* is one that was recovered. A
*candidate* is an entry that an item may be, and a match is *firm* when the item is identified. A
file's *neighbors* are the other items in the folders around it.

`-` marks a step of the evidence, `?` a candidate, and `~` a lost entry that the file nearly fits.
`but see` names a file that may be the lost one after all. That's the first file in the report
that isn't identified, has its size and checksum, and has no decision against it. If there's none,
it's a file that nearly fits.

| Option | Use it |
|-|-|
| `--decisions FILE` | to say what you heard, as below |
| `--restore FOLDER` | to copy each identified file to its old path below that folder, as below |
| `--dates kept`, `mixed` or `lost` | to say that the recovery kept all, some or none of the dates. Otherwise the survey guesses, and its Dates line says what it found |
| `--inner-names` | if names such as 0900.wav inside a numbered folder are real, as they are after e2fsck |
| `--nameless 'carved_*'` | for made-up names other than the likes of 123, #123, f123.wav and FILE0123.CHK |
| `--container 'dir*'` | for folders that the recovery filled with unrelated files. lost+found is always one |
| `--candidates N` | to list more or fewer than 5 candidates for each file |
| `--json` | to get the same report for a script |

It exits with 0 after a full survey, with 1 if some of the folder couldn't be read or went during the
survey (the report says what, under NOT READ), with 2 for bad input, with 3 if the report couldn't be
written, and with 4 if a file couldn't be restored, even after an incomplete survey. With 2 or 3,
nothing is copied.

## A round of listening

Say that you play 104, and hear that it's the second jazz show. 105 turns out to be a new recording.
Write that down, and run the survey again:

    printf '%s\n' recovered,verdict,entry 104,is,jazz/b.wav 105,unlisted, > tmp/decisions.csv
    tmp/main tmp/inventory.csv tmp/heap --decisions tmp/decisions.csv

After the matches in 101/, it now prints:

    104 = jazz/b.wav  (same size)
        - line 2 of your decisions says so

    UNMATCHED
    105
        - line 3 of your decisions says that it isn't in the inventory

    SEEMS LOST
    jazz/a.wav  (4 bytes)
    jazz/live.wav  (9 bytes)

The survey goes on from an `is` as from any firm match, so hearing one file in a doubtful folder
can settle the rest. Keep adding rows to the same file, round after round.

| A row such as | Says that the item |
|-|-|
| `101/102,is,tue/news.wav` or `103/,is,mon/` | is that entry, whatever its size, name, date, place or rivals |
| `104,not,jazz/a.wav` | isn't that entry, nor a damaged or second copy of it |
| `105,in,2019/` | was somewhere below that folder, at any depth |
| `106,unlisted,` | isn't in the inventory |

The file is read as the inventory is, and its heading is line 1. Write paths as the report does: a
folder's ends in `/`, and `./` is the archive's top. An item may have several rows of `not` and `in`,
and the usual rules say whether what they leave is firm.

A bad decision stops the survey with 2, and names its line. That's a bad row, a path that isn't
there or is of the wrong kind, rows that clash, an `is` for a container, or an `is` whose entry has a
checksum that the file lacks or can't be read to check. So if a file has gone from the recovery, take
out its rows too.

## Putting the recordings back

    tmp/main tmp/inventory.csv tmp/heap --decisions tmp/decisions.csv --restore tmp/out

That prints the same report. Then it copies each identified file, with its modified time, to
news/intro.wav, news/mon.wav and jazz/b.wav below tmp/out, making folders only as they're needed. A
file with an `is` counts, even if it was cut short. Standard error ends with:

    survey: files restored: 3 of 3

Run it again after each round of listening. It copies every identified file each time. A decision may
have corrected a name, so **a file that's already at a copy's path is replaced. Everything else there
stays, even a copy from an earlier round that's no longer identified.** So after a correction, the
copy under the wrong name is yours to remove, unless another file has taken that name.

If a file can't be restored, its path stays as it was, the others are still copied, and you get a
line such as:

    survey: not restored: news/mon.wav: tmp/out/news/mon.wav: it's a folder

**Restore to a folder of its own,** since a wrong name, or a recording that was cut short, can replace
a good file. No copy is put among the recovered files. None replaces the inventory or the decisions,
however their paths are spelled or linked, but a saved report can be replaced. The one exception is an
input with the very name of a copy's hidden `.saving~` file (see below), which is removed. An input
that's named by a link in that folder, and lies outside it, is refused as bad input. Name the place
that it leads to instead.

An interrupted copy leaves its path as it was too. It can leave a hidden file beside it, whose name
ends in `.saving~`. The next copy to that path removes whatever has that name, though one can stay if
two runs overlapped. On a disk with no journal, such as FAT or exFAT, a power cut can lose both the
old file and the new one, so restore again after one. A recovered file that's swapped during the run
for one of the same size and time is copied with no warning.

## Dates

Without `--dates`, the report's Dates line says one of these.

| It says | JSON's `dates` | When |
|-|-|-|
| they seem shifted | `lost` | Files of a size that just one entry has are mostly out by 24 hours or less. No date is used |
| taken as lost | `lost` | No file has the date of an entry of its size, or the checksums contradict the dates. No date is used |
| unsure | `unsure` | Some files have the size of a dated entry, but the date of none. It counts them |
| taken as kept | `kept` | Otherwise |

A reset date can't be told from that of a recording made after the inventory. So when the survey is
unsure, each of those files keeps its candidates, but needs the checksum of a dated entry to be
firmly matched to it. Settle them with `--dates mixed` if their dates were reset, or with
`--dates kept` if they're newer.

If it's unsure, and any file of a size that just one entry has is out by 24 hours or less, it also
writes this on standard error, even with `--json`. That changes neither the report nor the exit code.

    survey: files that seem shifted in time: 1. If a clock was out, as in summer time, use --dates lost

## The inventory

It's a CSV file, separated by commas, semicolons or tabs, whose first row names the columns.

| Column | Holds |
|-|-|
| `path` | the file's path, with `/` between folders. A path that ends in `/` is a folder |
| `size` | its size in bytes |
| `modified` or `date` (optional) | `2019-03-04`, `2019-03-04 10:30` or `2019-03-04T10:30:15+01:00`. With no offset it's local time, so set `TZ` to the archive's zone |
| `checksum` (optional) | CRC-32, MD5, SHA-1 or SHA-256 in hex, bare or as `md5:…`, or POSIX's `cksum:930766865` |

A backslash doesn't separate folders. A time with ten decimals is refused, and so is a spreadsheet's
empty row of commas.

## How far to trust it

A match by elimination supposes that the file is somewhere in the inventory. A newer or damaged
recording that fits a lost entry in every known way gets that entry's name. So listen to a match
that says only `(same size)` before you rely on it.

A file that has an entry's size and checksum, and no name or date that differs, keeps that entry
whatever its neighbors say. If they point to another folder, it's doubtful, with that entry first,
since it may be a repeat. It can still lose the entry to another file, another entry with its
checksum, a decision, the kept name of a folder around it, or its own date.

The survey takes your decisions on trust, so a wrong one can misname its neighbors too.

Dates that are all a little out, as in the wrong time zone, give each hourly recording its
neighbor's name. The survey uses no date if it sees such a shift. It can see one by checksums, or,
up to 24 hours, by files whose size just one entry has, if that entry gives a time of day. Other
shifts can go unnoticed, such as a longer one, or one in an archive whose sizes all repeat. If you
suspect one, use `--dates lost`.

An intact recording can also get a wrong name, or seem lost, in these cases.
- **A second copy** of a file or a folder can take another's name.
- **A damaged or newer file** can misname neighbors whose entries have no checksum, or whose names
  or dates have changed. While the dates are `unsure`, it can even cost a neighbor whose date was
  reset the entry with its checksum. Use `--dates mixed` for that.
- **A folder that may be the archive's top** is still taken for one when a folder further out is
  identified. If x/100/ holds only 101/, then 101/ may be the top even though x/ is known. A jingle
  from the top that's repeated in 101/ can then misname its neighbors.
- **A repeated jingle** can make right dates seem lost, if only some of its entries have its
  checksum. Use `--dates kept`.
- **Summer time.** If only some dates are out, and no more of those files show it than agree, the
  dates are still used. You get the warning above if any file shows it. Use `--dates lost`.
- **A date that was reset to another entry's** looks kept. If the inventory has entries from the day
  of the recovery, use `--dates lost`.
- **Identical recordings.** An entry with a file's checksum is preferred to one with none. If only
  the lost one's entry has it, the file can get that name, and misname its folder and its neighbors.
  It isn't preferred if that would leave no candidate to a neighbor whose date fits no entry of its
  size, and which fits beside another of the file's candidates.
- **A recording that came back empty** can still pass for an empty entry of its own name or date,
  and so misname its folder and its neighbors.

A name such as 0900.wav is taken for a made-up one, so that file can be doubtful at its own path.
`--inner-names` only helps inside a numbered folder. It takes #123 for a real name there, unless you
give `--nameless '#*'` too.

Folders that are nested deeper than the limit on open files (`ulimit -n`) go under NOT READ.

## What is proved

The compiler proves these rules for every input. They take the inventory, the files and the decisions
as the program read them. Most of the claims are on `Report.new`, in src/report.stet.
- Each file and folder that was found is in the report just once, as identified, doubtful or
  unmatched.
- No entry is given to two recovered files or folders.
- An item with an `is` is identified as that entry. No match or candidate goes against a `not`, an
  `in` or an `unlisted`. Each decision applies to the item that it names.
- A file is judged by the size and the checksums that were read at its own path.
- An identified file has its entry's checksum, if the entry has one.
- Unless it has an `is`, an identified file also has its entry's size. If it's empty, it has the
  entry's name or date. If their dates differ, and the Dates line says `kept` or `unsure`, it has the
  entry's checksum.
- Each candidate has the file's size. If the file's checksums were computed, none conflicts.
- When two recovered files fit one entry equally, the rule that compares their clues picks no winner.
  That the survey gives it the right clues, and follows its answer, is only tested.
- When two entries in one folder have the same size, date and checksum, neither is identified, unless
  a surviving name or a decision names one of them. A list of candidates has both or neither, unless
  it has reached the limit of `--candidates`.
- The Dates line gives your choice of `--dates`, and says `mixed` only if you chose it. That `lost`
  and `mixed` really set dates aside is only tested.

The rules on an entry's single match, and on a match's checksum, size and date, hold because the
program checks each match as it records it, and stops if one fails. It also checks on every run that
an item with one candidate is either identified or given a reason.

These rules of restoring are proved too, in src/main.stet and src/restorer.stet.
- The program makes no call that changes a file without `--restore`, or before the report has been
  written. Reading a file can still update its access time, so mount the recovery read-only if that
  matters.
- It only tries to restore a file under the name that the report gives it.
- No copy gets its name until every byte of the recovered file has been written out, supposing that
  nothing changes that file meanwhile. That the finished copy holds just those bytes is only tested.

## What is only tested

No proof says that a match is the right one, that a file's true entry stays a candidate, or that
anything without an `is` is identified.

**Reading and printing** are only tested. That covers reading the inventory and the decisions, refusing
bad ones, listing the folder, and reporting a name that goes meanwhile. It also covers reading dates,
warning of a shift, telling real names from made-up ones, choosing which files to read, computing their
checksums, and writing the report as text or JSON.

**The rest of restoring** is only tested. The tests check that every identified file is copied to the
right path with its time, that one which has changed is refused, and that the recovered files, the
inventory and the decisions are left alone. They also check that a kill, a power cut or a failing disk
leaves a path either as it was or with the whole copy.

**The reasoning** is tested on thousands of made-up archives. Some are intact, and in others files were
copied, damaged, moved, renamed or added. The tests read each report, and check these things.

*Intact recordings keep their entries,* apart from the cases under "How far to trust it".
- If the inventory is up to date and its recordings all differ, an intact file keeps its true entry,
  whichever dates were reset. It still does if another file came back empty, or if there's a later
  copy under another name that has no neighbors of its own.
- Such a copy isn't used to identify its folder while another file may be its original. Nor is an
  empty file, while it has a candidate whose name and date it both lacks.
- Neighbors alone never cost a file an entry that it fits, checksum and all.
- A repeated jingle costs no intact item its entry, unless the evidence shows that an entry was
  preferred for having a file's checksum.
- Say that several days share their jingles, and one day came back. Preferring the entry with a
  jingle's checksum then still leaves a candidate to each neighbor whose date was reset.
- A newer recording takes no dated entry from a file that has that date.

*Ties stay ties,* as long as no decision settles them.
- Two recovered files or folders that nothing tells apart have the same candidates, and neither is
  identified. Two such folders of the inventory stay candidates together.
- When there are more files than entries, a match has to fit better than a file that could be left
  over. The tests check that for a left-over file that's in no folder, or in the same folder as the
  match, unless the report says that the match's place there wasn't used.
- No verdict depends on the inventory's order, on the recovery's numbers, on being in lost+found, or on
  the checksum of an empty file. Numbered folders that hold only the archive's top change nothing
  that's said of it.

*The evidence is true.* Each match shows its evidence, and a separate checker follows the steps from
the whole inventory down to what's reported. That checker has two limits.
- It takes the survey's word for the order of the matches, and for which items were too uncertain to
  help identify their folders.
- When evidence conflicts, the survey sets some of it aside and starts again, and the checker only
  sees the last attempt. So where a step says that an item's place conflicts with other evidence, it
  only checks that the archive isn't intact. Where a step says that a file would be left over, it only
  checks that another file fits the entry.

*Nothing more follows.* No match, clue, folder or checksum could narrow the report any further. That
check has three limits.
- If a match was withheld because a left-over file fits too, the tests don't ask whether it had to be.
- If an entry with a file's checksum wasn't preferred for a neighbor's sake, they only check that
  there is such a neighbor.
- Once any file's neighbors have contradicted its checksum, the survey stops preferring some other
  files' checksums. The tests take its word for which files those are.

*Everything is accounted for.*
- Every file of the inventory is in the report once. PARTLY LOST counts as many as would be missing if
  the candidates were shared out in the best way.
- A lost entry's `but see` names the first unidentified file that has its size and checksum, and no
  decision against it.

*Decisions are respected,* whether they're right or wrong.
- No `~` line, and no remark that a file may be a copy, contradicts a decision. An item's evidence
  cites only its own line.
- The order of the rows changes only line numbers, and the Dates line stays as it was. An unlisted
  file affects the others no more than a missing one. A file with no decisions in it changes no report.
- Right decisions cost no intact item its entry.

## Time and memory

A million files with dates took 20 s and 1.4 GB, apart from reading large files for their checksums.
With half of their dates reset, they took 25 s and 1.8 GB. A decision on every file added about 12 s
and 0.3 GB.

Three kinds of archive cost far more, and their cost grows faster than their size.
- 100,000 files of one size with no dates took up to 15 s and 1.5 GB.
- A chain of 4,000 matches that each depend on the last took 4 s, and twice as many take four times as
  long.
- 75,000 copies of one jingle that came back in no folder took 42 s, when a few of its entries lacked
  a checksum.

Restoring 100,000 small files took 42 s, mostly waiting for the disk, and one of 5 GB took 7 s and
13 MB. Restoring a million adds about 0.3 GB.

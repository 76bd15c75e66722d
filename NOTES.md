# Notes

## Open questions
- Should rule 16 also cover a file whose date was reset, while the Dates line says `unsure`? I took
  that as a date that differs. So a damaged neighbor can still cost it a dated entry with its
  checksum. `--dates mixed` protects it.
- Should an identified folder further out show that an inner one isn't the top? I took it not to. So
  x/100/101/, with nothing else in 100/, may be the top even though x/ is identified, just as with
  `--container 100`. A repeat there of a jingle from the top can then misname its neighbors.

## Rules that must always hold
1. No inventory entry is given to two recovered files.
2. A file is never matched to an entry whose checksum it contradicts, however well the rest fits.
3. When two recordings fit equally, both stay candidates. Neither order nor numbering breaks a tie.
   A decision can.
4. Every firm match, of a file or a folder, shows the evidence that forced it. Each step is true.
5. If the inventory is up to date and the decisions are right, a recording that came back intact
   isn't given another recording's name, and isn't called lost. That holds if the recovery reset
   some of the dates, too. The owner has accepted the limits that README.md lists under "How far to
   trust it".
6. Every recovered file and every file in the inventory is accounted for in the report.
7. The survey never changes the recovered files. So a copy whose path is inside the recovered folder
   isn't restored.
8. Unless the archivist chose `--dates mixed` or `lost`, or the survey used no date, no file gets
   the name of an entry whose date differs without having its checksum, except by an `is`.
9. The survey goes on until nothing more follows. Each firm match narrows its folder and its
   siblings, unless the report says that its place wasn't used.
10. A later copy under another name never takes an entry from an original with that checksum which
    fits it at least as well, unless a decision says so.
11. An empty file with neither an entry's name nor its date is never identified, and never decides
    which folder it's in, except by an `is`.
12. A report never contradicts one of the archivist's decisions, and cites none that wasn't made.
13. With no decisions, a report is what the other rules alone make it.
14. A restored file is the whole of the recovered file that the report gives that name. A failed or
    interrupted copy leaves that path as it was.
15. Without `--restore`, the survey writes no file.
16. Neighbors alone never make a recording seem lost when an otherwise fitting file has its
    checksum, and no other entry does.
17. A run never changes its own inventory or decisions.
18. Every name that was listed is in the report.

## Other rules
- A size that no other entry has is enough for a firm match, unless the file is empty.
- An empty file is firmly matched only to an entry whose name or date it has. It keeps any other
  candidate, and says nothing about its folder while it has one. Its folder still narrows it. If such
  an entry is its last candidate, being empty is the only reason given.
- A file whose checksum rules out entry A can be firmly matched to B, unless it has A's date and not
  B's.
- A kept name or date that differs rules an entry out, unless the file has that entry's checksum.
  An odd date isn't a kept one, here or in the next rule.
- A file whose kept name or date differs from an entry's isn't firmly matched to it while another
  file with that entry's checksum has it as a candidate, unless it fits better than that file.
  Meanwhile it says nothing about its folder, and is judged by itself if nothing there fits. If
  that's its last candidate, its evidence ends by naming such a file.
- An empty entry with the checksum of an empty file counts as having no checksum.
- Names are compared byte for byte. The extension of a made-up name is ignored.
- A date is compared as exactly as it's written, and a time with seconds may be off by two.
- Without `--dates`, no date is used if no file's fits an entry of its size, if the files known by
  checksum mostly have other entries' dates, or if the dates seem shifted.
- To find a shift, take each file whose size just one entry has, where that entry gives a time of
  day. The dates seem shifted if more of these differ from that time, by 24 hours or less, than
  agree with it. JSON's `dates` is then `lost`.
- Otherwise, without `--dates`, a file's date is *odd* if the file has the size of a dated entry and
  the date of none. If there are any, the Dates line counts them, and JSON's `dates` is `unsure`.
- A file with an odd date says nothing about its folder while it has a candidate whose date differs
  and whose checksum it doesn't have. Its folder still narrows it, even to no candidates. But if it
  has an entry's checksum and nothing in that folder fits, it's judged by itself.
- A file with an odd date gives way to one whose date fits the entry, whatever its other clues. Even
  with the entry's checksum, it isn't firm while a doubtful file fits that entry, date and all.
- One fit is better than another only if it has all of the other's clues (name, date, checksum,
  neighbors that fit), and one more. Neighbors never choose between two files in one folder, and a
  possible original doesn't count as its copy's neighbor.
- An entry that has a file's checksum is preferred to one with no checksum, once structure has had
  its say. For the file to be the other one, it needs neighbors that fit, and its name or date, and
  mustn't be overruled. Entries that both have the checksum both stay candidates, even if only one
  of them has a date.
- A file with an entry's size and checksum, and no name or date that differs, keeps that entry as its
  match or a candidate. It can only lose it to:
  - another file that's firmly matched to it
  - another candidate whose checksum it has, of any algorithm
  - its own date, if the entry is undated, and every candidate that's left has that date
  - a decision on the file or on a folder around it, or an `is` that identifies such a folder from
    inside
  - the kept name of a folder around it
- If only its neighbors rule that entry out, the file is *overruled*. Its folder still goes by them,
  and the file keeps its say there. But it stays doubtful, with that entry listed first, by the step
  `its checksum outweighs being in 101/`. That candidate narrows nothing, and no later copy waits
  for it. No checksum is preferred to settle what a match for the file would have settled.
- A checksum isn't preferred if that would leave no candidate to a neighbor with an odd date that
  fits beside another of the file's candidates. That covers a neighbor in a folder above or below,
  and one that's only left with none by what follows from the preference. Each preference is also
  weighed by itself, so a numbered folder of unrelated files with odd dates needs `--container`.
- A folder whose kept name isn't in the inventory, such as one that was renamed, says nothing about
  its contents. A file that fits no entry says nothing about its folder.
- A folder that may be the archive's top says nothing about a numbered folder around it, even by an
  `is`. The outer folder's other contents can still identify it, and it then narrows the inner one.
  If no candidate fits there, the inner one is judged by itself.
- A container says nothing about its contents and is never identified, even if its name is listed.
- An item that was refused its last candidate, or left with none, says nothing about its folder
  from then on, unless it's firmly matched after all.
- If a folder's contents point to different places, the odd ones out are judged by themselves, or
  all are if there's no majority. Such a file needs more than its size to be firm.
- Of two folders with the same last candidate, one wins if over twice as many of its items fit.
  Otherwise the contents of both are judged by themselves.
- If any group of files has too few entries for them, a match stands only if it fits better than the
  files that could be left over. Those files make up for no entry under PARTLY LOST.
- A lost entry's lead is the report's first doubtful or unmatched file that has its size and checksum,
  and no decision of its own against it. So a doubtful file comes before an unmatched one. If there's
  none, it's the last file that has it as its only near miss, or is said to be perhaps a copy of it.
- A file that can't be read is never firmly matched to an entry that has a checksum.
- Links, pipes and devices are listed and never opened. Each hard link counts as a file. Disks
  mounted inside the folder are surveyed too.
- A name that was listed, but is gone when it's looked up or opened, goes under NOT READ. If it had
  been looked up, it's also surveyed, as a file that can't be read or a folder with nothing in it.
- A bad row or a repeated path stops the survey. An unknown column gets a warning.
- A byte of a name that isn't printable text appears as \xNN. In JSON, a byte that isn't UTF-8 is
  the character U+10FE00 plus that byte.
- A decision's paths are spelled just as the report spells them, so `./a.wav` isn't `a.wav`, but a
  byte that the report shows as \xNN is written as itself. A verdict is in lower case.
- A link, a pipe or anything that couldn't be looked up counts as a path that isn't there.
- An `is` takes its entry from the other lists before any folder narrows them. The item has one vote
  in its folder, even if it's empty or its date is odd, and keeps its entry if it's outvoted. It
  doesn't win a tie, even with a spare copy beside it.
- A decided folder keeps its entry, and counts as a neighbor for the contents that fit there. The
  others are judged by themselves, however many they are, even if they're empty or have odd dates.
- A file is read to check an `is` if the entry has a checksum, even if their sizes differ.
- A folder isn't below itself. A `not` or an `in` for a folder limits only the folder's candidates,
  which narrow its contents as usual. Two `in`s that share no entry leave none, and aren't a clash.
- If `not` and `in` remove a candidate, the evidence gets one step, `your decisions leave 2`. It
  follows the steps on size, name, date and conflicting or outweighing checksums, and precedes the
  rest. If they rule out a file's nearest misses, the next nearest are shown.
- An unlisted item has no near miss, is nobody's rival, original or neighbor, and says nothing about
  its folder or its contents. It still counts for the Dates line.
- Of repeated decisions, the first is cited. Their order changes only line numbers.
- Only one bad decision is reported. Bad rows are looked for first, and checksums last, so that a
  slip is found before any recording is read.
- A file isn't restored if its size or modified time has changed since the survey listed it.
- The folder of `--restore` may be a link, but no link below it is followed. A link, a pipe or a
  device in a copy's way stays, and that file isn't restored.
- So do the inventory, the decisions, and any hard link to either.
- Any other file at a copy's path is replaced, even a read-only one. Its permissions go to the copy,
  and its other hard links keep their contents. A copy at a free path gets the usual permissions of
  a new file.
- If the disk takes two entries' paths for one, as it may `A.wav` and `a.wav`, only the first in the
  report is restored.
- A folder for `--restore` that can't be made or written isn't bad input. Each copy fails instead.
- No folder is made for a file that can't be opened. One that was made for a copy that then failed
  stays.
- `not restored` spells a path as the text report does. The count of restored files comes last, and
  its numbers have no commas.
- If the disk fails just after a whole copy got its name, the copy stays, and standard error gets
  `survey: may not survive a power cut: `, its path and the reason. It isn't counted as restored,
  and the exit code is 4.
- An input that's named by a link inside the folder of `--restore`, and leads out of it, is refused
  as bad input. Name the place that it leads to instead.

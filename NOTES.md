# Notes

## Open question
- What should a run say of a copy when it can't tell whether the copy got its name? That takes two
  disk errors in a row: one just after the rename, and one when the path is looked up to see. Today it
  says `not restored` and exits with 4, though the path may have the whole copy, while README.md says
  that such a path stays as it was. I left it, since the answers weren't to change. The test "whatever
  fails, a path is as it was…" can find it in a long search with `--for`.

## Rules that must always hold
1. No inventory entry is given to two recovered files.
2. A file is never matched to an entry whose checksum it contradicts, however well the rest fits.
3. When two recordings fit equally, both stay candidates. A decision can break the tie, but neither
   order nor numbering does. One fit is better than another only if it has all of the other's clues
   (name, date, checksum, neighbors that fit), and one more. Neighbors never choose between two files
   in one folder, and a possible original doesn't count as its copy's neighbor.
4. Every firm match, of a file or a folder, shows the evidence that forced it. Each step is true.
5. If the inventory is up to date and the decisions are right, a recording that came back intact
   isn't given another recording's name, and isn't called lost. That holds if the recovery reset
   some of the dates, too. The owner has accepted the limits that README.md lists under "How far to
   trust it".
6. The report accounts for every file in the inventory, and every name that was listed in the
   recovery. A name that's gone when it's looked up or opened goes under NOT READ. If it had been
   looked up, it's also surveyed, as a file that can't be read or a folder with nothing in it.
7. Unless the archivist chose `--dates mixed` or `lost`, or the survey used no date, no file gets
   the name of an entry whose date differs without having its checksum, except by an `is`.
8. The survey goes on until nothing more follows. Each firm match narrows its folder and its
   siblings, unless the report says that its place wasn't used.
9. A later copy never takes an entry from an original that fits it at least as well, unless a
   decision says so. That is, a file whose kept name or date differs from an entry's isn't firmly
   matched to it while another file with that entry's checksum has it as a candidate, unless it fits
   better than that file. Meanwhile it says nothing about its folder, and is judged by itself if
   nothing there fits. If that's its last candidate, its evidence ends by naming such a file.
10. Except by an `is`, an empty file is firmly matched only to an entry whose name or date it has. It
    keeps any other candidate, and says nothing about its folder while it has one. Its folder still
    narrows it. If such an entry is its last candidate, being empty is the only reason given.
11. Neighbors alone never make a recording seem lost when an otherwise fitting file has its
    checksum, and no other entry does. A file with an entry's size and checksum, and no name or date
    that differs, keeps that entry as its match or a candidate. It can only lose it to:
    - another file that's firmly matched to it
    - another candidate whose checksum it has, of any algorithm
    - its own date, if the entry is undated, and every candidate that's left has that date
    - a decision on the file or on a folder around it, or an `is` that identifies such a folder from
      inside
    - the kept name of a folder around it
12. A report never contradicts one of the archivist's decisions, and cites none that wasn't made.
13. A restored file is the whole of the recovered file that the report gives that name. A failed or
    interrupted copy leaves that path as it was.
14. Without `--restore`, the survey writes no file.
15. A run never changes its inputs: the recovered files, the inventory and the decisions. So a copy
    that would be inside the recovered folder, or would replace one of the other two or a hard link
    to it, isn't restored. The one exception is an inventory or a file of decisions that has the very
    name of a copy's hidden `.saving~` file, which is removed as a leftover.

## Other rules

### Clues
- A size that no other entry has is enough for a firm match, unless the file is empty.
- A kept name or date that differs rules an entry out, unless the file has that entry's checksum.
- Names are compared byte for byte. The extension of a made-up name is ignored.
- A date is compared as exactly as it's written, and a time with seconds may be off by two.
- An empty entry with the checksum of an empty file counts as having no checksum.
- A file that can't be read is never firmly matched to an entry that has a checksum.
- A file whose checksum rules out entry A can be firmly matched to B, unless it has A's date and not
  B's.
- An entry that has a file's checksum is preferred to one with no checksum, once structure has had
  its say. For the file to be the other one, it needs neighbors that fit, and its name or date, and
  mustn't be overruled (see Folders). Entries that both have the checksum both stay candidates, even
  if only one of them has a date.
- If any group of files has too few entries for them, a match stands only if it fits better than the
  files that could be left over. Those files make up for no entry under PARTLY LOST.
- If no file leads from a lost entry by its checksum, the lead is the last file, in the order of
  their paths, that has it as its only near miss, or is said to be perhaps a copy of it.

### Dates
A file's date is *odd* if the Dates line says `unsure`, and counts that file. An odd date isn't a
kept one.
- The checksums contradict the dates if the files known by checksum mostly have other entries' dates.
- The dates seem shifted if more files show a shift than agree with their entry's time of day. A file
  that's out by more than 24 hours counts for neither side.
- A file with an odd date says nothing about its folder while it has a candidate whose date differs
  and whose checksum it doesn't have. Its folder still narrows it, even to no candidates. But if it
  has an entry's checksum and nothing in that folder fits, it's judged by itself.
- A file with an odd date gives way to one whose date fits the entry, whatever its other clues. Even
  with the entry's checksum, it isn't firm while a doubtful file fits that entry, date and all.
- The neighbor with an odd date that keeps a checksum from being preferred may be in a folder above
  or below, and may only be left with no candidate by what follows from the preference. Each
  preference is also weighed by itself, so a numbered folder of unrelated files with odd dates needs
  `--container`.

### Folders
- A folder whose kept name isn't in the inventory, such as one that was renamed, says nothing about
  its contents. Nor does a container, which is never identified, even if its name is listed.
- A file that fits no entry says nothing about its folder. Nor does an item that was refused its last
  candidate, or left with none, from then on, unless it's firmly matched after all.
- A folder that may be the archive's top says nothing about a numbered folder around it, even by an
  `is`. The outer folder's other contents can still identify it, and it then narrows the inner one.
  If no candidate fits there, the inner one is judged by itself.
- If a folder's contents point to different places, the odd ones out are judged by themselves, or
  all are if there's no majority. Such a file needs more than its size to be firm.
- Of two folders with the same last candidate, one wins if over twice as many of its items fit.
  Otherwise the contents of both are judged by themselves.
- If only its neighbors rule out the entry of rule 11, a file is *overruled*. Its folder still goes
  by them, and the file keeps its say there. It has that entry back by the step `its checksum
  outweighs being in 101/`. That candidate narrows nothing, and no later copy waits for it. No
  checksum is preferred to settle what a match for the file would have settled.

### Decisions
- A decision's paths are spelled just as the report spells them, so `./a.wav` isn't `a.wav`, but a
  byte that the report shows as \xNN is written as itself. A verdict is in lower case.
- A link, a pipe or anything that couldn't be looked up counts as a path that isn't there.
- Only one bad decision is reported. Bad rows are looked for first, and checksums last, so that a
  slip is found before any recording is read.
- Of repeated decisions, the first is cited.
- A file is read to check an `is` if the entry has a checksum, even if their sizes differ.
- An `is` takes its entry from the other lists before any folder narrows them. The item has one vote
  in its folder, even if it's empty or its date is odd, and keeps its entry if it's outvoted. It
  doesn't win a tie, even with a spare copy beside it.
- A folder with an `is` counts as a neighbor for the contents that fit there. The others are judged
  by themselves, however many they are, even if they're empty or have odd dates.
- A folder isn't below itself. A `not` or an `in` for a folder limits only the folder's candidates,
  which narrow its contents as usual. Two `in`s that share no entry leave none, and aren't a clash.
- If `not` and `in` remove a candidate, the evidence gets one step, `your decisions leave 2`. It
  follows the steps on size, name, date and conflicting or outweighing checksums, and precedes the
  rest. If they rule out a file's nearest misses, the next nearest are shown.
- An unlisted item has no near miss, is nobody's rival, original or neighbor, and says nothing about
  its folder or its contents. It still counts for the Dates line.

### Reading and printing
- Links, pipes and devices are listed and never opened. Each hard link counts as a file. Disks
  mounted inside the folder are surveyed too.
- A bad row or a repeated path stops the survey. An unknown column gets a warning.
- A byte of a name that isn't printable text appears as \xNN, in the text report and after `not
  restored`. In JSON, a byte that isn't UTF-8 is the character U+10FE00 plus that byte.

### Restoring
- A file isn't restored if its size or modified time has changed since the survey listed it.
- The folder of `--restore` may be a link, but no link below it is followed. A link, a pipe or a
  device in a copy's way stays, and that file isn't restored.
- Even a read-only file at a copy's path is replaced. Its permissions go to the copy, and its other
  hard links keep their contents. A copy at a free path gets the usual permissions of a new file.
- If the disk takes two entries' paths for one, as it may `A.wav` and `a.wav`, only the first in the
  report is restored.
- A folder for `--restore` that can't be made or written isn't bad input. Each copy fails instead.
- No folder is made for a file that can't be opened. One that was made for a copy that then failed
  stays.
- The numbers in the count of restored files have no commas.
- If the disk fails just after a whole copy got its name, the copy stays, and standard error gets
  `survey: may not survive a power cut: `, its path and the reason. It isn't counted as restored,
  and the exit code is 4.

# Notes

## Open questions
- The spec gives no format for the inventory. It's read as CSV, with the columns path, size,
  modified and checksum.
- The spec calls the program a survey, so it only reports. It doesn't rename or copy anything.

## Rules that must always hold
1. No inventory entry is given to two recovered files.
2. A file is never matched to an entry whose checksum it contradicts, however well the rest fits.
3. When two recordings fit equally, both stay candidates. Neither order nor numbering breaks a tie.
4. Every firm match shows the evidence that forced it.
5. A recording that came back intact isn't given a wrong name, and isn't called lost.
6. Every recovered file and every inventory entry is accounted for in the report.
7. The survey never changes the recovered files.

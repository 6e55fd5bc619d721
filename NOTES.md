# Notes

## Open questions
SPEC.md is a brief, so each of these was decided here. The owner should confirm them before the first real run.

- **What do the billing files and the inventories look like?** No format is given. README.md describes the ones that were chosen.
- **Should a file be trimmed if its count or total was wrong to begin with?** For now it is, since the age limit still applies, and the report gives the stated and the actual figure.
- **Should an inventory be corrected for files that the program didn't change?** For now it isn't, since a row that disagrees may be the only sign of a lost delivery.
- **Should a file with several hard links be changed?** For now it's left alone and reported, since its other names would keep the records that the report called removed.

## Rules that must always hold
1. A record that's still within its retention period survives, byte for byte and in order, even if the run crashes or a delivery arrives during it.
2. After a run, no record is older than the cutoff, except in the files and folders that the report says it couldn't finish.
3. The kept and removed counts add up to the original count, and every removed record is reported under its day and type.
4. A line whose date can't be read is kept and flagged.
5. A rewritten file's count and total lines, and its inventory row, match what's left in it.
6. A file that has changed is always examined again.
7. A dry run changes nothing.

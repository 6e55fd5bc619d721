# Notes

## Rules that must always hold
1. A record that's held, or still within its type's retention period, survives, byte for byte and in order, even if the run crashes or a delivery arrives during it. That's so whoever runs the program. The only exceptions are those that README.md lists under "Records that can be lost".
2. After a run, no other record with a readable date remains in a billing file, except in the files and folders that the report says it couldn't finish. Only this run's policy decides that. A change that an interrupted run had made stands, and one that it had only planned is decided afresh.
3. The kept and removed counts add up to the original count, and every removed record is reported under its day and type. No journal is cleared until that report has been printed, and synced if it's in a file that can be.
4. A held record counts as kept everywhere. The numbers held are exact at every run, for the same files as the "Records" line.
5. A line whose date can't be read, or that's taken for joined records, survives byte for byte and is flagged at every run. Every flag about a line names that line: in the file as the run left it, or as it was if the run deleted it.
6. A rewritten file's count and total lines match what's left in it. So does its inventory row, and a deleted file's is dropped, by the time that a run exits with 0. If a changed file has several rows, they all stay byte for byte, and it's flagged.
7. A file that has changed is always examined again. This relies on Linux updating its ctime, which tmpfs may not do for a write through a memory mapping.
8. A dry run changes nothing, and nor does a run whose options or policy are refused. A dry run lists the same "Not finished" lines as the real run would, wherever reading alone can show them.
9. A companion is deleted only if its billing file has been, by the same run, and only with `--delete-companions`. It has at most 4,096 bytes, no `|`, and no byte below 32 except tab, CR and LF.
10. A `.expire` that isn't root's, its folder's owner's or the running user's is left alone, with that folder's files. No journal acts on another folder's file.
11. A change is left for lack of room only if it doesn't fit by itself, beside the run's journals. No change starts until there's room to record it.

## Other rules
### Billing files
- A record's day is the one that's written in it. Its time and time zone are ignored, but the date is unreadable if what follows it doesn't start with a digit, as in `2019-12-31 to 2024-01-01`. Such a date still shows that its record was joined to another.
- A line with a carriage return inside it, or a count or total with ASCII letters in its figure, is treated as having an unreadable date, since it may be several lines run together. So is a count or total whose next field is a date, if its figure has anything but digits, signs, points, commas and spaces.
- A record with an unreadable amount still expires by its date, unless it's taken for joined records. While it's kept, it's flagged and adds nothing to a total.
- A wrong count or total is flagged with the stated and the actual figure. Its file is still trimmed or deleted, but isn't corrected if it has nothing to remove. A flagged file is read and flagged again at every run.
- A rewritten total has two decimal places, or more if it needs them. A rewritten count has no leading zeros. A byte-order mark goes with the first line, if that's removed.
- A file with no records is kept. No count line, total line or inventory is ever added, and no folder of the user's is removed.
- A file with a line of more than 256 MiB, or a link or a pipe that's named like a billing file, is left alone and reported as not finished.

### Cutoffs and policies
- Counting back by months to a day that doesn't exist gives that month's last day.
- A policy's keywords are in capitals. A limit is in lower case, with one space between its two words, so `1 day` and `90  days` are refused. Its number is read as the options' are, so `+90 days` is accepted.
- A comment may be indented, and a line of only spaces and tabs is blank. A `#` later in a line is part of its field. `*` is special only as a hold's whole value, so `KEEP|*|…` is for the type that's spelled `*`.
- A policy with no KEEP or HOLD line is accepted, even if it's only a byte-order mark. That mark is only skipped at the very start. A carriage return that's the file's last byte ends its line, as in a billing file.
- A policy counts as unreadable if it's reached by a symbolic link that's inside the tree and leads out of it.

### Changing a file
- A trimmed file or an updated inventory keeps its owner, group, ACL and permissions, which don't include its set-ID and sticky bits. An owner who isn't in its group can't keep that, so it gets their group, and a mode that gives nobody more access. It gets a new modification time.
- A billing file or an inventory is never changed if it has several hard links, since its other names would keep its old contents, or if it's open for writing or Linux won't say. Nor is it rewritten on a file system that can't swap two files in one step, such as NFS. What that holds up is reported as not finished.
- If Linux won't say whether a file is being written, an interrupted change to it is neither kept nor undone. Its whole folder is reported as not finished, until root or the file's owner runs the program on a local disk.
- If deliveries reach a file both just before and just after it's changed, one version is set aside as `NAME.N.rescued`. Every run reports it until someone merges and removes it.
- A journal counts as damaged if it names anything but its own folder's billing files, its inventory and numbered files in `.expire`. A folder that's left alone, for a damaged journal or another user's `.expire`, has none of its billing files counted or flagged.

### Inventories
- The row of a file that the program didn't change is never corrected, since it may be the only sign of a lost delivery.
- If a delivery changes or brings back a file before the run has updated its row, the row waits, and the file is reported as not finished. What was removed from it is still counted.
- If a changed file's row may have run together with another, the inventory is left alone and reported as not finished, and the first run after it's mended updates it. The signs are a carriage return inside the line, or a further name ending in `.cdr` with a count and three more fields after it.
- A changed file's missing row is flagged with that change, even after a crash, and not at later runs. That includes a row that a delivery takes away before the run has corrected it, unless the inventory is then reported as not finished.
- An inventory that's a symbolic link, isn't a regular file or may not be read gives no such flag, then or later, and is reported as not finished. If the disk fails to read one, its folder's changes wait for a later run, so that no flag is missed.

### Companions
- A companion that can't be read, or may be open for writing, stays and is reported as not finished. It still counts under "not billing files".
- A companion with other hard links is deleted, and its other names stay.
- A companion whose name appears after the run has listed its folder stays, with no line in the report. So does one whose billing file a delivery has already brought back.

### The report
- Its counts leave out the files that couldn't be read or changed. Those that were read still have their lines flagged.
- Whatever stops a file's change is listed under that file's name. A failure that stops its whole folder has a line of its own too, which is usually for `.expire` or the journal.
- A change that only fits once later ones in its folder have freed room is listed after them, so the dry run's order then differs.
- Changes that an earlier run may not have reported are listed apart, at the end of the next real run's report. They appear in both reports if that run was stopped just after printing, or overlapped this one from another level of the tree.
- If a power cut interrupts a file's change, and a delivery replaces that file before the next run, the old file's removals are reported only if that run finds it whole in `.expire`.
- A type is shown as its record spells it, with any spaces that matching ignored. One that isn't UTF-8 has each byte outside ASCII written as `\xNN`, and shares a row of removals with one that's really spelled that way. A policy's types and names are written the same way, but are sorted by their own bytes and never share a row.
- Control characters are shown as U+FFFD. The columns aren't lined up if any type is over 80 bytes long.

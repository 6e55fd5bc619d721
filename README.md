# expire

`expire` removes old records from a tree of billing files. Late deliveries mean that a file's name and date say little about what's in it, so the program goes by the dates inside. It keeps a file if none of its records has expired, deletes it if all have, and otherwise trims it. It corrects count lines, total lines and folder inventories to match, and reports the numbers removed by day and record type. It runs on Linux.

## Running it
These commands build the program and try it on one small file:

    stet build
    mkdir -p tmp/bills
    printf 'SMS|2019-12-31|0.10\nVOICE|2024-02-02|2.50\nCOUNT|2\nTOTAL|2.60\n' > tmp/bills/a.cdr
    tmp/main tmp/bills --before 2020-01-01 --dry-run
    tmp/main tmp/bills --before 2020-01-01

The first run only shows what would happen. The second trims the file, and prints this report:

    Removed records dated before 2020-01-01
    Files: 0 kept, 1 trimmed, 0 deleted
    Records: 2 = 1 kept + 1 removed

    Removed by day and type:
      2019-12-31  SMS  1

    Changes:
      trim tmp/bills/a.cdr: 1 removed, 1 kept

    Examined: 1 read, 0 unchanged, 0 not billing files

Every run needs exactly one of the first three options below. A limit that's given twice is refused, even with the same value, and so is a cutoff that's later than today.

| Option | What it does |
|-|-|
| `--before DATE` | It removes records dated before that day, which is the *cutoff*. Those of the day itself are kept. |
| `--keep-days N` | It sets the cutoff N days before today, in the local time zone. |
| `--keep-months N` | It sets the cutoff N months before today. |
| `--dry-run`, `-n` | It prints the report, and changes nothing. |
| `--policy FILE` | It gives record types their own cutoffs, and places legal holds. **Give it to every run,** as the warning under [A policy](#a-policy) explains. |
| `--delete-companions` | It deletes a billing file's [companions](#companions), such as `a.cdr.md5`, along with it. |

Run it as root or as the files' owner, on a local disk, so that it can tell whether a sender is still writing a file. A file that's open for writing is left for a later run. Runs on the same folder wait for each other. If a run is interrupted, just run it again, and don't delete any `.expire` folder in between. Read the [limits](#limits) before you use it on real records.

Two sections of a report need your attention. "Flagged" lists lines and inventory rows that a person should look at. "Not finished" lists what the run had to leave, with the reason, so expired records may remain there.

| Exit code | What it means |
|-|-|
| 0 | The limit was applied to every billing file, and nothing is flagged. |
| 1 | The limit was applied to every billing file, but something is listed under "Flagged". |
| 2 | The run couldn't start, and changed nothing. |
| 3 | Something is listed under "Not finished", or the report couldn't be printed or synced, or a journal couldn't be cleared. Mend the cause, if it lasts, and run again. |

## The files
A billing file's name ends in `.cdr`, in either case. Other files are only counted, unless they're deleted as companions, and symbolic links below the top are never followed. A billing file's lines end in LF or CR LF, in any encoding that extends ASCII. There are four kinds:

    HDR|anything
    TYPE|DATE|AMOUNT|anything
    COUNT|records since the previous COUNT line
    TOTAL|sum of the amounts since the previous TOTAL line

A date is `YYYY-MM-DD`, which a `T` or a space and a time may follow. An amount has up to six decimal places. Any other line that isn't blank is a record with an unreadable date, and is kept and flagged.

A delivery that's appended to a file with no final line ending joins two records, as in `SMS|2019-12-31|0.10VOICE|2024-02-02|2.50`. So a record whose third field is neither empty nor a readable amount, and whose fourth field is a readable date, is treated as having an unreadable date, whatever its two dates are. It's kept and flagged, counts as one record, adds nothing to a total, and gives no date to an inventory row.

A folder's inventory is the file `INVENTORY`, which has a row for each billing file:

    NAME|RECORDS|TOTAL|OLDEST DATE|NEWEST DATE|anything

When a file is trimmed its row is corrected, and when it's deleted its row is dropped. If the inventory can't be changed just then, the row *waits* for a later run. The file's change also goes ahead in these two cases:
- If no line's first field is exactly its name, the file is flagged with `no row in its inventory`. No row is added, and no other spelling, such as `./a.cdr`, is guessed at.
- If it has several rows, they all stay byte for byte, since one may be for another delivery. The run that would have updated them flags it with `several rows in its inventory`. They aren't flagged again until the file is next changed, so their figures have to be corrected by hand.

## A policy
`--policy FILE` gives record types their own cutoffs, and places legal holds:

    # Blank lines, and lines that start with #, are skipped.
    KEEP|DATA|90 days
    KEEP|VOICE|84 months
    KEEP|SMS|from 2020-01-01
    HOLD|case-17|447700900123|2019-01-01|2019-12-31

**Warning: only this run's policy applies.** If a hold is lifted, a period is shortened or `--policy` is left out, the next run removes what has then expired, for good, even from files that haven't changed. So give `--policy` to every run, and try each edit with `--dry-run`.

- **`KEEP|TYPE|LIMIT`** gives that type its own cutoff, worked out as for `--keep-days`, `--keep-months` or `--before`. One of those options is still required, and sets the cutoff for every other type. A type's may be earlier or later than that.
- **`HOLD|NAME|VALUE|FIRST DAY|LAST DAY`** covers each record, of any type, that's dated within those days inclusive and has VALUE as a whole field after its third. An empty day leaves that end open. The VALUE `*` covers every record of those days. Several lines may share a NAME.

A covered record that's past its cutoff is *held*. It counts as kept in counts, totals, inventory rows and flags. Holding isn't itself a flag or unfinished work, and a line with an unreadable date never counts as held.

Spaces and tabs around a policy's fields are ignored, as are those around a record's type or field when matching. Otherwise matching is byte for byte. The policy may have CR LF endings and a byte-order mark.

The run changes nothing and exits with 2 if `--policy` is given twice, or its file is unreadable or has no bytes. It does the same, giving the line's number and the reason, at the first line that has:
- another keyword, or too few or too many fields;
- an empty type, name or value;
- a second KEEP for one type;
- a limit in none of the three forms, or one that the options would refuse;
- a day that isn't a real `YYYY-MM-DD`, or a first day after the last;
- a carriage return inside it, even in a comment.

The report's first line ends `, except as FILE says`. These sections come just before "Examined", each only if the policy has such lines:

    Cutoffs by type:
      DATA: 2021-01-01
      VOICE: 2015-01-01

    Held past their cutoff: 3
      audit: 2
      case-17: 2
      case-18: 0

Both list every type or name, in byte order. A held record counts once in the heading, and once under each name that covers it. The counts are for the same files as the "Records" line.

## Companions
With `--delete-companions`, a run that deletes a billing file also deletes its companions, such as `a.cdr.md5` and `a.cdr.ok`. A companion is a regular file in the same folder whose name is the billing file's whole name, then a dot, then at least one more character. Names match byte for byte.

- Folders and symbolic links are never companions. Nor are billing files, such as `a.cdr.2.cdr`, or deliveries that were set aside, whose names end in `.rescued`.
- A name that fits several billing files belongs to the longest, whether or not that's there. So `a.cdr.2.cdr.ok` only goes with `a.cdr.2.cdr`.
- Companions stay if their billing file is kept, is trimmed, couldn't be deleted or was gone before the run.

A companion is deleted only if it's a short note: at most 4,096 bytes, with no `|`, and no byte below 32 except tab, CR and LF. Any other stays, whatever its dates, and counts under "not billing files". It's listed under "Not finished", as in `t/a.cdr.part: it may hold records`, unless it has a line about writers. That rule can take a few records for a note, as the [limits](#records-that-can-be-lost) say, so try `--dry-run` first.

Under "Changes", each gets a line straight after its billing file's, in byte order:

    delete t/a.cdr: 2 removed
    delete t/a.cdr.md5: companion
    delete t/a.cdr.ok: companion

A deleted companion isn't counted under "Files", "Records" or "not billing files". It needs no inventory row, and any row that it has stays. One that can't be deleted, or may be open for writing, is listed under "Not finished" with the reason. Its billing file's deletion stands, so it has to be cleared by hand. A dry run gives the same lines and counts, as far as reading can show them.

## How it works
The program keeps its own files in a `.expire` folder beside the billing files.

- **An index** has each file's range of dates, and the oldest date under each of a policy's cutoffs. A file is read again when one of its records is past its cutoff, even if it's held, or when its device, inode, size, mtime or ctime differs. It's also read when the KEEP lines name other types than in the last real run. Any `.expire/index` may be deleted by hand.
- **A journal** lists changes before they're made, so that after a crash the next run can finish the inventories and report what was removed. It's cleared once the report has been printed. If the output is a regular file, as with `> report.txt`, that file is synced first. If the disk fails to do that, the journals are kept, and the next run reports those changes again.
- **A file is moved aside before it's discarded,** in one step with putting its trimmed version in place. It's then checked for writers and against a checksum, and put back if a delivery got there first.

A `.expire` is trusted only if it belongs to root, its folder's owner or whoever runs the program. Any other is left alone, with that folder's files, and listed under "Not finished" as `t/.expire: it belongs to another user`. Subfolders are still done. Only its owner may write in one that the program makes.

On a nearly full disk, under a quota or with few inodes left, changes are made in smaller batches. One that still doesn't fit is tried again after the rest of its folder, and then listed under "Not finished", as in `t/a.cdr: the disk is full`. An index grows only after a run's changes, and only if they all had room.

## Limits
### Records that can be lost
- Placeholder dates such as `1970-01-01` expire like any other.
- A record that's joined to another line anywhere but after its amount, such as after free text or to a header, isn't recognized. It shares the fate of that line, with no flag. So does one whose own date is unreadable, or whose type reads as more of the amount, as `7` or `E1` would.
- A policy matches byte for byte, so a line that's cut short or padded with rubbish can lose its hold or its type's period, with no flag.
- A run reads its policy once, before it waits for any other run. A new hold doesn't undo a change that an interrupted run had already made.
- Records in a companion are lost if they pass for a short note, such as a few in base64 or with commas for bars, or a delivery that was cut short before its first bar.
- A companion that a sender writes or replaces in the moment between its check and its deletion is lost.
- A folder's owner can harm that folder's files through its `.expire`. So can anyone who may write in a folder that isn't sticky, since they can replace it during a run. Both could delete those files anyway.
- The mode of a `.expire` that's already there isn't checked or changed. If an older version made it under a umask such as 002, run `chmod -R go-w` on it.
- Files with numbers for names are removed from a trusted `.expire`, and billing files there are ignored, so keep nothing of your own in it.

### Records that can stay
- Exit code 0 says nothing of compressed files or linked folders, which only count under "not billing files".
- Linux says whether a file is open for writing only to root or its owner, and only on a local disk. Otherwise each file that needed changing is left alone, and listed under "Not finished" with `can't tell whether it's being written`. So another user's run, or any run on NFS, may remove nothing.
- A harmless companion stays if it's long or binary, as a signature may be. Only the run that deletes its billing file lists a companion that stays, so any expired records in it remain until it's cleared by hand.
- An interrupted run may leave some companions behind, or leave their deletion unlisted. No later run makes up for that.

### Rewritten files and inventories
- A rewritten file loses its set-ID and sticky bits.
- A trim overwrites a total that it doesn't understand, such as a grand total, and flags it just once.
- A changed file's only row is corrected or dropped with no flag, even if it disagreed with the file. That's so even if a sender has put a new delivery's row in place of one that's waiting, or added it while a file with no row is waiting. A lost or cut-short delivery then leaves no sign.
- A waiting row is forgotten if the inventory is away for a run.

### The report
- A dry run lists the same "Not finished" lines as the real run would, wherever reading alone can show them. It doesn't foresee a write that's refused or fails, as on a full disk, or the outcome of a change that a crash interrupted.
- Names that aren't UTF-8 can look alike in the report.
- A power cut can lose a report that goes to a pipe, as with `| tee`, or to a terminal. It can also lose a file that the program has no way to sync: one that its user may not read, one whose file system can't sync, or any file if /proc isn't mounted.
- The report's folder isn't synced, so a new report relies on the file system to save its name with it, as ext4, XFS and Btrfs do.

### Locks and `.expire`
- A run waits for a lock without limit, even its caller's, as under `flock t`.
- Root's `.expire` stops the folder's owner from changing files there.
- Anyone who can add files to a folder can hold up its expiry by making a `.expire`. So does a run by one sender in a shared folder. Each run lists it until it's removed, or given to root if you trust what's in it.
- The index and the journal can usually be read by all, and damage to a journal can go unnoticed.

### Full disks
- A trim needs room for its trimmed copy, and an inventory for its new one. Every change, even a deletion, needs room for `.expire` and two copies of the journal. So a disk with no room at all can't be cleared.
- A journal grows by a line for each changed file, and stays until the report is printed. So changes that free little may take several runs. So may a change that needs the room which a later folder frees.
- An index that's already there isn't removed to make room.
- A run finds out what fits by trying it, so it may fill the disk for a moment.

### Time and memory
- Millions of flags take much memory, and thousands of KEEP lines slow a run. HOLD lines that share a value, or have `*`, are tried one by one.
- An index that has grown is held in memory until the run ends, at about 80 bytes for each of its files.
- On one core, trimming a 5 GB file of 80 million records took 18 s and 13 MB of memory. Trimming 80 million records under holds on 10,000 values took 58 s and 14 MB. That many holds took 1.0 to 1.5 times as long as ten, depending on how many more records they held.
- On a slower disk, trimming a folder of 100,000 small files took 24 s and 210 MB, and a run took 0.7 s once they were in the index. Deleting 100,000 small files and their 200,000 companions from one folder took 34 s and 190 MB.

## What's proved, and what's only tested
Each proof is about one step, such as deciding a line's fate or adding up a count. That each step's result reaches the next, and then the right file or the report, is only tested. So no proof covers a whole run, or a crash.

These rules are proved:
- **Reading a line.** Headers, blank lines, counts and totals are told from records as described above and in NOTES.md. A record's type, date and amount come from its first three fields, and records that are recognized as joined have no date or amount. Whether an amount is readable, and what number it is, are only tested.
- **Keeping records.** A record is dropped exactly when it's dated before its type's cutoff and no hold covers it. Every other record is passed on byte for byte and in order. A join that isn't recognized counts as one record here, so its second half can still be lost.
- **Reading a policy.** A policy that's accepted has every HOLD line of its file, with that line's name, value and days. Each type with a KEEP line has its own cutoff. That it's the cutoff which the line asks for, that the policy has nothing more, and which policies are refused, are only tested.
- **The numbers held.** A held record counts once in the total, and once under each name that covers it. Adding files together keeps those numbers exact.
- **The numbers removed.** Each removal is counted under its own day and type, and stays there when files are added together. The kept and removed counts add up to the original count, for each file and for the run. Naming a type that isn't UTF-8 is only tested.
- **Counts and totals.** A count or total line gets the exact figure for the records kept since the last line of its kind, and keeps its other bytes.
- **Inventories.** The count, total and range of dates that are worked out for a file are those of its kept records. Updating an inventory writes the figures that it's given, drops the rows of files that it's told were deleted, and keeps every other line byte for byte. Choosing the rows, giving each its own file's figures, and noticing missing, repeated or joined rows, are only tested.
- **Flags.** A line is flagged exactly when it has no readable date, is kept with no readable amount, or states a wrong count or total. The flag has the line's number from both before and after a trim. A flag that reaches the report is in its text, and the exit code then isn't 0. That the flags of each changed or unfinished file reach it is only tested.
- **Which files change.** A billing file is picked for a change only if it has a record to remove, and for deletion only if it has none to keep. It or an inventory is picked only if it was found to have no other hard links and nobody writing it. Its change doesn't start until any new copy has been synced, and a journal that lists the change has been saved. None of this covers companions.
- **Companions.** A file is deleted as a companion only if all of these hold:
  - This run has checked that its deletion of the billing file went through. That the check is right, and that the journal has that deletion, are only tested.
  - Its name is that file's name, a dot and something more, and doesn't end in `.cdr` or `.rescued`.
  - Linux has just said that nobody has it open for writing.
  - It has just been read, and was a short note.

  Of the billing files that a name fits, the longest is worked out as its owner. That it goes with that one alone, that every companion is found, that each one which stays is listed, that only regular files go, and that none goes without the option, are only tested.
- **Skipping unchanged files.** A file's entry in the index is used only if its device, inode, size, mtime and ctime all match, and the entry's dates show no record past its type's cutoff under this run's policy. A file that's read gets no entry if it's flagged, is known to be open for writing, or changed in the last two seconds. That an entry has its file's true dates, and that unchanged files are in fact skipped, are only tested.
- **The cutoff.** It's the given date, or exactly the given number of days or months before today, and is never later than today.
- **A dry run** only reads and locks files.
- **Clearing the journals.** A real run clears them only after it has written to its output, and then synced it or found that it can't be opened or synced at all. That what it writes is the whole report, and that the file it syncs is its output, are only tested.

The rest is only tested:
- Tests cover reading the options and today's date, finding the files, asking the system about them, splitting them into lines and writing their trimmed copies. They also cover printing the report's numbers and its list of changes.
- Drawn trees with inventories go through several runs, with a moving cutoff, and with deliveries and changes of policy between them. The files, the report and the exit code are compared with a model's.
- Runs with and without `--delete-companions` are compared with the same model, and tried on drawn folders of overlapping names, links and folders.
- A dry run has to list what the real run can't finish, on drawn folders with links, open or unreadable files, other users' files, joined rows and damaged journals.
- Runs meet planted journals, a journal and an index from an earlier version, and another user's `.expire` that appears at each point in turn.
- Runs go through kills, power cuts, full or failing disks and overlapping runs, on a simulated machine. Deliveries append, overwrite or rename, at each point of a run, and between a crash and the next run. The policy changes then too.
- On drawn folders and free space, a change may be left only if it doesn't fit by itself. Quotas and a shortage of inodes are faked by a tracer, and no disk is really filled.
- Scripts try owners, groups, modes, ACLs, links, pipes, open writers, large files and a report that can't be synced, on a real file system. A run by a user other than root is only simulated.

One rule is checked as the program runs: a billing file or an inventory is discarded only if it still has the size and checksum that it had when it was read. A companion has no such check, so one that a sender starts to write between its own check and its deletion is lost.

## Changing it
`stet prove --thorough` checks the proofs, and `stet test --thorough --scripts` runs the tests. NOTES.md has the rules that a change must keep. These modules of src/ are the places to start reading:

- `main` reads the options, and `tree` visits each folder. A dry run then goes to `preview`, and a real run to `sweep`.
- `survey` finds the files with expired records, and `sieve` decides the fate of each line.
- `expiry` changes the billing files, in batches that `backlog` sizes, and `restock` then corrects the inventory.
- Both make their changes through `changer`, which has `journal` write them down before `exchange` moves a file.
- `report` prints the outcome, in words from `flags` and `problem`.

The tests share helpers.tests and sample_tree.tests. The model in model.tests and the spec functions are written apart from the code that they check, and have to stay apart.

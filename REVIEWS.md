# Reviews

## 2027-01-08, of b3dee1b
Four bugs were seen, and none of them loses a record. Each command below is `tmp/main t --before 2020-01-01`, run as root on ext4.

### What was tried
- 3,000 runs on drawn trees, with policies, companions, odd names and odd bytes. The files and counts matched a separate model's, and each dry run had its real run's lines.
- A kill, a disk error or a full disk at each file call of a small run, 840 in all. The next run always finished the work, and every removal was reported.
- Eight senders appending while 21,000 runs overlapped, 2,000 of them killed. No retained record was lost or reordered.
- Odd options, time zones, dates and amounts; links, pipes, immutable files and a 6,000-byte path; reports to a socket, a terminal, and closed, full or deleted files; 5,000 folders, 300,000 holds and a million flags.
- Not tried: other users, NFS, power cuts and a disk that's really full.

### Bugs
1. **On a disk that shows no free space, a large folder takes minutes in place of seconds.**
   - Input: 20,000 files that each hold `SMS|2019-12-31|1`, and an inventory with their rows. The disk reports 0 blocks available but still takes writes, as ext4 does for root once only its reserve is left. That report was faked, by `strace -f --seccomp-bpf -e trace=fstatfs -P "$PWD/t" -e inject=fstatfs:poke_exit=@arg2=HEX`, where HEX is Python's `struct.pack('<5q', 0xef53, 4096, 66053021, 3000000, 0).hex()`.
   - Right: a few seconds. The same run took 4 s when the faked report showed room, and a full disk is just when root would run this.
   - Seen: 254 s. 2,500 files took 7 s, 5,000 took 26 s and 10,000 took 73 s, so the 100,000 that README.md times would take an hour or more.
2. **A file that couldn't be trimmed isn't named in the report.**
   - Input: `t/a.cdr` holds `SMS|2019-12-31|1` and `SMS|2024-01-01|2`, and is append-only (`chattr +a`).
   - Right: "Not finished" names `t/a.cdr`, as it does a file that can't be deleted. By rule 2 of NOTES.md, expired records remain only where the report says.
   - Seen: exit 3, with just `t/.expire/1: access is denied`. No such file is left, and `a.cdr` is nowhere in the report. An immutable file and an append-only inventory do the same. So does a trimmed copy that there's no room for (`strace -f -e inject=pwrite64:error=ENOSPC:when=1`), with `t/.expire/1: the disk is full`.
3. **A large run is slow if its inventory is replaced meanwhile.**
   - Input: 100,000 files as in bug 1, on a disk with room. Once the first is gone, an `INVENTORY` that has only `new.cdr|1|1.00||` is renamed into place. A folder's first inventory arriving then does the same.
   - Right: about 20 s. With that inventory there from the start, the same 100,000 flags took 15 to 23 s, with 4 s of user time.
   - Seen: the flags were right, but took 85 to 100 s, with 58 s of user time.
4. **A trimmed file or an updated inventory loses its set-group-ID, set-user-ID and sticky bits.** This seldom matters for such files.
   - Input: the two lines of bug 2 in a file of mode 2664.
   - Right: 2664, since NOTES.md says that it keeps its mode.
   - Seen: 664, with exit 0. Likewise, 4755 became 755, and 1644 became 644.

### For the owner to decide
Each of these was seen, and gave exit 0 with no flag. README.md or NOTES.md already names those in the first list.
- **Unrecognized joins lose retained records.** `SMS|2019-12-31|0.10|447VOICE|2024-02-02|2.50` was deleted, and so was `SMS|2019-12-31|0.1001|2024-02-02|2.50`. So was a file of expired records whose header was `HDR|xVOICE|2024-02-02|2.50`. Records that a hold can match by value always have a fourth field, so a join after one is never recognized.
- **Companions are deleted unread.** `a.cdr.1`, `a.cdr.gz` and a closed `a.cdr.part`, each with a record of 2026, went with `a.cdr`. So did the run's own policy, named `a.cdr.policy`. Rule 1 of NOTES.md still calls joins its one exception.
- **A policy that's only a newline lifts every hold,** as after `echo > policy`, though one with no bytes is refused. A hold whose value ends in a pasted no-break space holds nothing, and the only sign is its count of 0.
- **A new hold doesn't save what an interrupted run had moved aside.** The old file was still whole in `.expire` when the run with the hold destroyed it.
- **On tmpfs, a write through a memory mapping is missed,** and the expired record stayed. On ext4 it was noticed.
- **A user's own `.expire` folder** lost its file named `2019`, and a billing file in it was ignored.

They don't name these:
- **A file that's cut short can vanish along with the only sign of it.** `a.cdr` had one expired record and no count line, and its row was `a.cdr|500|90.00|2019-12-31|2024-02-02`. Both were deleted. Should a row that disagreed with its file be flagged, as a wrong count line is?
- **Two rows for one file both get its whole figures.** `a.cdr|1|0.10||` and `a.cdr|1|2.50||`, from two deliveries, each became `a.cdr|1|2.50|…`, so the inventory adds up to twice what's there.
- **A companion that's written just after its check is still deleted.** With the removal delayed by strace, a record that was appended to `a.cdr.part` in that gap was lost. A billing file would have been put back.
- **A repeated limit takes its last value.** `--keep-days 3000 --keep-days 30` keeps 30 days, though two different limit options, or two policies, are refused.
- **Root's run leaves a `.expire` that's root's,** in a folder that's another user's (mode 700 under umask 077). That should stop the owner's later runs from changing anything there, though no such run was tried.

## 2027-01-08, a second review, of 6a84d6e
The code is as it was above, so those four bugs still stand. Four more were seen, and the first loses retained records. Each command is again `tmp/main t --before 2020-01-01`, run as root on ext4.

### What was tried
- A `.expire` that's another user's, a link or a file, and a journal that's a pipe. A journal cut at each of its 386 bytes, and with each of its 3,088 bits flipped (on tmpfs): none gave a panic or lost a retained record.
- Rows that wait for a later run, with deliveries and moves in between.
- A nearly full disk, a quota and a shortage of inodes. These were faked by a tracer that refused what wouldn't fit, and gave the room back as files went.
- Default ACLs, extended attributes, leases, outside locks, misspelled options, and a policy from a pipe. Only the locks gave any trouble.
- 100,000 trims with only 64 open files allowed (23 s), a trim in each of 20,000 folders (103 s), a tree 3,000 deep, a 200 MiB line, 10,000 KEEP lines and five million flags.
- Not tried: running as another user, NFS, power cuts and a disk that's really full.

### Bugs
1. **Anyone who can add a file to a folder can make root's run destroy retained records that aren't theirs, with exit 0 and no line in the report.**
   - Input: `t` is a drop box of mode 1777. `t/sub` is root's, of mode 700, and `t/sub/b.cdr` holds `VOICE|2026-02-02|2.50`. A sender adds `t/.expire/journal`, of their own making. Root made it here, and gave it and `.expire` to user 1000.
   - To make that journal, kill a run that's about to delete `xxxxx.cdr` in a scratch tree, with `strace -f -e trace=renameat2 -P xxxxx.cdr -e inject=renameat2:signal=KILL:error=EIO`. In the journal that's left, replace `.expire/1` with `sub/b.cdr`, and then the first `xxxxx.cdr` with `.expire/1`.
   - Right: `b.cdr` survives, by rule 1. That user can't even list `t/sub`, and README.md advises running as root. NOTES.md warns only about what's inside `.expire`.
   - Seen: the dry run said `1 kept`. The real run deleted `b.cdr`, and printed `Records: 0 = 0 kept + 0 removed`. With `.expire/x` as the second replacement, it moved `b.cdr` into that user's folder, where they could read it at mode 644.
   - No journal is needed to harm a file that's being trimmed. With `.expire` theirs, an empty file of theirs was renamed over `.expire/1` just before the swap, which strace delayed. Root's `a.cdr`, of mode 600, ended up empty and theirs. The report said `1 removed, 1 kept`, with exit 0.
2. **A folder on a nearly full disk is never trimmed or cleared, though there's room for any one change hundreds of times over.** Every later run fails the same way, just when the space is needed.
   - Input: 1,000 files in one folder, each with an `SMS`, a `VOICE` and a `DATA` record for every day of 2019. The disk has 5 MiB free, and says so. The project's simulator shows it too: 100 files with 1,140 different pairs of day and type, after `set_free_bytes(500_000)`.
   - Right: all are deleted. NOTES.md says that a deletion needs only a little room, and the same files in ten folders were all deleted with 5 MiB free.
   - Seen: three runs in a row deleted nothing, and gave exit 3 with `t/.expire/journal: the disk is full`. So did one with 10 MiB free.
   - The same happens under a quota, or with few inodes left. 200 files held `SMS|2019-12-31|1`, and 200 more held that and `SMS|2024-01-01|2`. With 100 blocks of quota or 100 inodes to spare, three runs changed nothing. With those 100 blocks reported as the disk's free space, one run finished.
3. **A new delivery's inventory row is dropped or overwritten, if an older file of that name left its row waiting.**
   - Input: `a.cdr` holds `SMS|2019-12-31|1`, and its row is `a.cdr|1|1.00||`. A sender has `INVENTORY` open, so the run deletes the file and exits with 3. The sender then appends `a.cdr|500|90.00|2026-01-01|2026-01-31` and closes it, but its new `a.cdr` is late or lost. Run again.
   - Right: the new row stays, or the report mentions it. It's for a file that the program never changed, and NOTES.md keeps such rows as the only sign of a lost delivery.
   - Seen: the inventory was emptied, with exit 0 and nothing listed. If the new `a.cdr` has come but is cut short, to just `SMS|2026-01-01|1`, both rows become `a.cdr|1|1.00|2026-01-01|2026-01-01`, again with no word. NOTES.md does leave such a row "for the next run", but the 499 missing records can no longer be noticed.
4. **The real run deletes a billing file that the dry run said it would leave.** Its records have expired, but the owner approves a real run on the dry run's word.
   - Input: `t/in/a.cdr` and `t/in/a.cdr.orig` each hold `SMS|2019-12-31|1`, and `t/out/a.cdr` is a hard link to the second. Add `--delete-companions`.
   - Right: both runs have the same lines and counts, by rule 7 and the ticket. Reading shows that the only other link is a companion that will go.
   - Seen: the dry run gave 1 deleted and exit 3, with `t/out/a.cdr: it has other hard links`. The real run gave 2 deleted and exit 0.

### For the owner to decide
Each of these was seen. README.md or NOTES.md already names those in the first list, or gives the rule that leads to them.
- **A damaged line can lose its hold or its type's period,** with no flag. Under a hold on `447700900123`, a file that was cut short at `SMS|2019-06-01|0.10|4477009` was deleted. Under `KEEP|VOICE|from 2010-01-01`, so were calls of 2019 that came after NUL padding or a DOS end-of-file byte. So was `SMS|2019-12-31 23:5VOICE|2024-02-02|2.50`, where a delivery follows a cut.
- **Some slips in a policy are accepted, and protect nothing:** `KEEP|*|…`, a value such as `44*`, and a HOLD that's appended to a comment with no line ending. So is a policy that's still open for writing.
- **A total that isn't understood is overwritten.** A grand total after two subtotals became `TOTAL|0.00`, and so did `TOTAL|3,50` over a kept amount of `2,50`. Only that run flags the total.
- **Expired records stay, with exit 0,** in a folder that's reached by a symbolic link, and in `b.cdr.gz`. Both only count as "not billing files", while exit 0 is said to mean that the limit was applied everywhere.
- **A short row that's joined to a deleted file's row goes with it,** with exit 0. That was `a.cdr.ok|0|0.00||`.
- **HOLD lines with `*` are slow.** With 3,000 of them, two million records took 15 s in place of 0.3 s.

They don't name these:
- **A hold that's added while a run waits for its lock doesn't count.** The run deleted the record two seconds after the hold was saved.
- **A run can wait without limit.** A large dry run whose output isn't being read, as in a pager, holds up the real run. `flock t tmp/main t …` waits for itself. The message that then comes on standard error speaks of WASI and `.saving~` files.
- **Damage to a journal often goes unnoticed.** Every cut was caught, but 460 of the flipped bits gave exit 0 with a wrong report, or with the files left otherwise than they should be, as with a trimmed file's row never corrected.
- **A waiting row is forgotten if the inventory is away for one run,** as when it's moved out to be mended. Once it was back, its old figures stayed for good, with exit 0.
- **Placeholder dates expire with no flag,** such as `1970-01-01`, and `0026-03-01` for 2026.
- **The report can't tell apart names that aren't UTF-8.** `caf\xe9.cdr` was deleted and `caf\xe8.cdr` was flagged, and both were shown with the same U+FFFD.
- **Flags take a lot of memory.** A 330 MB file with decimal commas, and every other record expired, took 1.3 GB and gave a report of 214 MB. At that rate, README.md's 80 million records would take over 10 GB.
- **With very many KEEP lines, the index slows a run.** With 10,000 of them, 100,000 unchanged files took 26 s to skip, and under 5 s to read.
- **The index and the journal are mode 644** under the usual umask, though they have the totals and dates of files of mode 600.

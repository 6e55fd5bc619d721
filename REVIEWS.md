# Reviews

## 2027-01-08, of b3dee1b
Four bugs were seen, and none of them loses a record. Each command below is `tmp/main t --before 2020-01-01`, run as root on ext4.

### What was tried
- 3,000 runs on drawn trees, with policies, companions, odd names and odd bytes. The files and counts matched a separate model's, and each dry run had its real run's lines.
- A kill, a disk error or a full disk at each file call of a small run, 840 in all. The next run always finished the work, and every removal was reported.
- Eight senders appending while 21,000 runs overlapped, 2,000 of them killed. No retained record was lost or reordered.
- Odd options, time zones, dates and amounts; links, pipes, immutable files and a 6,000-byte path; reports to a socket, a terminal, and closed, full or deleted files; 5,000 folders, 300,000 holds and a million flags.
- Not tried: other users, NFS, power cuts and a disk that's really full.

### Bugs
1. **On a disk that shows no free space, a large folder takes minutes in place of seconds.**
   - Input: 20,000 files that each hold `SMS|2019-12-31|1`, and an inventory with their rows. The disk reports 0 blocks available but still takes writes, as ext4 does for root once only its reserve is left. That report was faked, by `strace -f --seccomp-bpf -e trace=fstatfs -P "$PWD/t" -e inject=fstatfs:poke_exit=@arg2=HEX`, where HEX is Python's `struct.pack('<5q', 0xef53, 4096, 66053021, 3000000, 0).hex()`.
   - Right: a few seconds. The same run took 4 s when the faked report showed room, and a full disk is just when root would run this.
   - Seen: 254 s. 2,500 files took 7 s, 5,000 took 26 s and 10,000 took 73 s, so the 100,000 that README.md times would take an hour or more.
2. **A file that couldn't be trimmed isn't named in the report.**
   - Input: `t/a.cdr` holds `SMS|2019-12-31|1` and `SMS|2024-01-01|2`, and is append-only (`chattr +a`).
   - Right: "Not finished" names `t/a.cdr`, as it does a file that can't be deleted. By rule 2 of NOTES.md, expired records remain only where the report says.
   - Seen: exit 3, with just `t/.expire/1: access is denied`. No such file is left, and `a.cdr` is nowhere in the report. An immutable file and an append-only inventory do the same. So does a trimmed copy that there's no room for (`strace -f -e inject=pwrite64:error=ENOSPC:when=1`), with `t/.expire/1: the disk is full`.
3. **A large run is slow if its inventory is replaced meanwhile.**
   - Input: 100,000 files as in bug 1, on a disk with room. Once the first is gone, an `INVENTORY` that has only `new.cdr|1|1.00||` is renamed into place. A folder's first inventory arriving then does the same.
   - Right: about 20 s. With that inventory there from the start, the same 100,000 flags took 15 to 23 s, with 4 s of user time.
   - Seen: the flags were right, but took 85 to 100 s, with 58 s of user time.
4. **A trimmed file or an updated inventory loses its set-group-ID, set-user-ID and sticky bits.** This seldom matters for such files.
   - Input: the two lines of bug 2 in a file of mode 2664.
   - Right: 2664, since NOTES.md says that it keeps its mode.
   - Seen: 664, with exit 0. Likewise, 4755 became 755, and 1644 became 644.

### For the owner to decide
Each of these was seen, and gave exit 0 with no flag. README.md or NOTES.md already names those in the first list.
- **Unrecognized joins lose retained records.** `SMS|2019-12-31|0.10|447VOICE|2024-02-02|2.50` was deleted, and so was `SMS|2019-12-31|0.1001|2024-02-02|2.50`. So was a file of expired records whose header was `HDR|xVOICE|2024-02-02|2.50`. Records that a hold can match by value always have a fourth field, so a join after one is never recognized.
- **Companions are deleted unread.** `a.cdr.1`, `a.cdr.gz` and a closed `a.cdr.part`, each with a record of 2026, went with `a.cdr`. So did the run's own policy, named `a.cdr.policy`. Rule 1 of NOTES.md still calls joins its one exception.
- **A policy that's only a newline lifts every hold,** as after `echo > policy`, though one with no bytes is refused. A hold whose value ends in a pasted no-break space holds nothing, and the only sign is its count of 0.
- **A new hold doesn't save what an interrupted run had moved aside.** The old file was still whole in `.expire` when the run with the hold destroyed it.
- **On tmpfs, a write through a memory mapping is missed,** and the expired record stayed. On ext4 it was noticed.
- **A user's own `.expire` folder** lost its file named `2019`, and a billing file in it was ignored.

They don't name these:
- **A file that's cut short can vanish along with the only sign of it.** `a.cdr` had one expired record and no count line, and its row was `a.cdr|500|90.00|2019-12-31|2024-02-02`. Both were deleted. Should a row that disagreed with its file be flagged, as a wrong count line is?
- **Two rows for one file both get its whole figures.** `a.cdr|1|0.10||` and `a.cdr|1|2.50||`, from two deliveries, each became `a.cdr|1|2.50|…`, so the inventory adds up to twice what's there.
- **A companion that's written just after its check is still deleted.** With the removal delayed by strace, a record that was appended to `a.cdr.part` in that gap was lost. A billing file would have been put back.
- **A repeated limit takes its last value.** `--keep-days 3000 --keep-days 30` keeps 30 days, though two different limit options, or two policies, are refused.
- **Root's run leaves a `.expire` that's root's,** in a folder that's another user's (mode 700 under umask 077). That should stop the owner's later runs from changing anything there, though no such run was tried.

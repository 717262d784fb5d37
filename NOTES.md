# Notes

## Open questions
- Is rule 14 worth looser limits in package.stet? They deny a name for the destination that goes
  through a link inside that very folder, such as `out/latest/..`, or through `/proc/self/cwd`. Such a
  join changes nothing. `may edit args` would allow the first, and only `may edit anything` the second,
  but the limits would then no longer protect the source or the drives (rule 6), so they stay.

## Rules that must always hold
1. Every byte of every file is assigned to exactly one drive.
2. No drive's planned load exceeds its stated capacity. A kept drive's is the one it was written with.
3. A file is cut only if it's too large for every new drive, or keeps a piece on a kept drive.
4. A file takes its real name during reassembly only when all its pieces have arrived and passed
   their checksums, even if the power fails on the way.
5. Whatever order the drives come in, I get back the tree that was planned, and until then I'm told
   just which drives are still needed.
6. Nothing of mine is overwritten or removed: not in the source, on a drive or at the destination.
   That includes anything that I added to a reassembly or a retired drive, or edited there.
7. A join never changes the permissions of a destination that I made myself, even if I move a
   reassembly into it. Nor does it remove one. That holds by whatever name I give it.
8. "Complete" means that every planned file, folder and link is there separately, under its own name.
9. No new plan puts more in a folder of a FAT32 drive than it can hold.
10. In any order, the kept and new drives give exactly the newest plan's tree, with its permissions
    and times, and nothing outdated left over.
11. A drive that the plan still needs is never cleared.
12. A stick that's half cleared or half written never passes `check`.
13. `join` never says "complete" after passing over a drive that it couldn't identify.
14. How I spell the destination's name never changes what a join does.

## Other rules
- A file is too large for a drive if it doesn't fit there with just the index and its own folders, or
  is over the drive's limit for one file. One that would fit on some empty drive is never cut, even if
  planning then fails.
- Packing is a search with a limit, so a very tight set may be refused though some packing exists.
- A folder fits on a drive even if a file in it has to be cut there, as on FAT32.
- `plan` refuses a drive whose limit for one file is below the room that's set aside for the index,
  even if that drive wouldn't have been used.
- `block=` and `max-file=` override `fat32` and `exfat`, in any order. A drive that says `fat32`
  keeps its limit for one folder, whatever else it says.
- A FAT32 folder holds 65,536 entries. It takes two itself. Each file, piece or folder that the drive
  stores directly in it takes one, and one more for every 13 UTF-16 units of its stored name, rounded
  up. If the packing goes over that, `plan` fails without looking for another. An older plan that
  goes over it can still be read.
- A folder that would fit on an empty drive is split only if a search finds no packing that keeps
  every such folder whole. That search has a limit too, which a large, tight set can reach. Even
  then, no folder is left split if one drive has room for the rest of it.
- A new drive that isn't needed is listed as unused, and gets no index.
- The allowances are generous: 256 bytes for a name and 4 more for each of its bytes, and a block for
  a folder on each drive that has some of it. Each drive in use is also charged for the index as a
  file, and for the two folders that hold it and the tree.
- Permissions, modification times, empty folders and symbolic links come back. Owners, set-id and
  sticky bits, ACLs and extended attributes don't. Hard links come back as separate files, and sparse
  files are filled in.
- Links are never followed inside the tree, and come back with the same target, even one outside it.
- Pipes, sockets and devices are left out with a warning. Anything unreadable fails the plan, and so
  does a file that ends before its stated size.
- A plan is a snapshot. A file that has changed or gone since fails the write, which advises `replan`,
  and a new one isn't shipped.
- Files on a drive get the default permissions and aren't encrypted. Links and empty folders are only
  in the index.
- On a drive, a name that FAT refuses, that has a ~, or that differs from another only in case gets a
  stand-in such as `a_b~12`. A piece is named like `film.mov~7.part2`.
- `write` refuses a drive with less free space than its planned load. If the drive has a `spread`
  folder, it checks it when it's the same drive of the same set, and otherwise refuses, unless
  `--reuse` may clear it.
- `check` calls a file damaged if bytes have been added to its end. `join` still takes the bytes that
  were planned, if they pass their checksum. Both ignore files on the drive that aren't the set's.
- A killed `write` leaves `spread-unfinished-SET`, which the next write of that set removes.
- The destination has to be new, empty, part of the way through this set, or the finished tree.
- `join` makes only the last folder in the destination's name, and none if that name ends in `.` or
  `..`, with or without a slash. Messages show the name much as it was typed.
- `join` advises moving or renaming something only in a destination that has its work folder. In any
  other, it names an entry that differs from the drive's plan, and advises a drive of the newest plan
  or a new folder. If the top has other names, or an entry is just missing, it says "isn't empty".
- A disk is also said to ignore case if it takes two encodings of an accent for the same name. The
  refusal names the first clash, or else the first link. It leaves a reassembly that was under way as
  it is, and otherwise removes the work folder, and the destination too if that run made it.
- An entry that the destination lists under another spelling keeps the tree from being complete.
- Until the tree is complete, the destination has a work folder, `.spread-SET`, and what `join` creates
  is private to the user. Permissions are set at the end, or a warning says that the disk refused.
- The destination gets the time of the source's top, whoever made it, even in a join into the
  finished tree.
- A drive without exactly one `drive-N` folder can't be identified, so it too keeps `join` from taking
  any. Of two drives of different sets, the message names both, since either may be the wrong one.
- A damaged file or piece is named and skipped, the rest of its drive is taken, and the drive stays on
  the list of those needed.
- During a reassembly, a file that has arrived is recognized without being read if it has its planned
  size, and its time is within two seconds, inclusive, of the planned one. Otherwise it goes by its
  checksum. One that's removed is needed again, and one that differs stops the join until it's moved.
  Damage that keeps the size and such a time is found at the end, when every file is read back.
- If an interrupted join has set permissions that keep their owner out, the next join lifts them
  until it ends. `status`, and a join into the finished tree, don't, and fail with "access is denied".

### Planning again
- A plan's new drives are those given by `-d`. All of PLAN's drives that aren't kept are retired, even
  unused ones, and stay so. New drives are numbered on from PLAN's highest, and at least one is used.
- A file keeps its pieces on kept drives if its path and all its contents are as PLAN has them,
  whatever its permissions and time. `replan` reads such files to find out, even without `--out`.
- What a cut file had on retired drives is cut afresh for the new ones.
- A kept drive's line in the table counts the files and pieces still taken from it, which may be none.
- Keeping an unknown, unused or retired drive fails. So does keeping every drive that PLAN takes files
  from, since those would finish the older tree. Keeping no drive is always allowed.
- `write` refuses a kept or a retired drive, and says which it is.
- `replan` refuses a source whose top has the name of a work folder of the same line of plans, since
  `join` would take it for its own and remove it (rule 6).

### Reusing a retired stick
- `write --reuse` clears only a drive that PLAN lists as retired, and that was written from a plan that
  PLAN descends from. Of a kept one it says "kept". Any other is refused as it is without `--reuse`.
- Without `--reuse`, the refusal of a retired drive advises it.
- Nothing is cleared if drive N is kept, retired or unused, or the source folder can't be opened.
- Nor is it if the source is inside the stick's `spread` folder, or that folder has a file, folder or
  link that the retired drive wasn't written with (rule 6). The message names the first such thing.
- Nor is it if one of the drive's own files or pieces differs from what was written, even by bytes at
  its end, or can't be read. Each is named. It may be missing, or have another time or permissions.
- Free space is judged, and the source's files are read, after the clearing. So a write that fails for
  either leaves the stick with no drive.
- What an interrupted clearing leaves of the retired drive is in PLAN's `spread-unfinished-SET`. That
  has been searched already, and the next write removes it without looking again.

### Joining after a newer plan
- `join` and `status` go by the newest plan that the reassembly has met. Two plans are different sets
  unless one descends from the other.
- Of the drives in one command, the first with the newest plan is taken first, and judges a
  finished tree.
- A kept drive gives only what that plan takes from it. A retired one is skipped with a warning.
- A join that stops at something in the way has still met its plan. One whose tree is refused for its
  names or links hasn't, and leaves the reassembly as it was.
- When a newer plan arrives, files that are right by it stay, even if they came from a retired drive.
  So do waiting pieces that it still takes from kept drives. Other waiting pieces are dropped.
- There's one exception, for rule 10. If the older plan has a file wholly on drives that the newer one
  keeps, and the newer one takes it from others, it's outdated even if it's right. That happens when a
  file has changed or gone for a plan in between, and then come back.
- What it drops or changes is removed only if it's as the older plan had it: a file by its checksums,
  a link by its target, a folder once it's empty. Anything else there stops the join until it's moved.
  For a folder, the message names the first thing that's left in it.
- A folder that I added stops the join too, if the newer plan brings one of that name with a
  permission that mine lacks.
- A newer plan's work folder is `.spread-FIRST-SET`, where FIRST is the set that its line began with.
- A join that's interrupted as it removes its work folder leaves a finished tree. Only a drive that
  was written from that very plan clears up the rest. One that's interrupted before it has saved its
  index is carried on by any drive of the line, unless something has been added to the destination.

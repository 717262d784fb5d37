# Notes

## Rules that must always hold
1. Every byte of every file is assigned to exactly one drive.
2. No drive's planned load exceeds its stated capacity. A kept drive's is the one it was written with.
3. A file is cut only if it's too large for every new drive, or keeps a piece on a kept drive.
4. A file takes its real name during reassembly only when all its pieces have arrived and passed
   their checksums, even if the power fails on the way.
5. Whatever order the kept and new drives come in, I get back exactly the newest plan's tree, with its
   permissions and times, and nothing outdated left over. Until then I'm told just which drives are
   still needed.
6. Nothing of mine is overwritten or removed: not in the source, on a drive or at the destination.
   That includes a destination that I made myself, and anything that I added to a reassembly or a
   retired drive, or edited there.
7. A join never changes the permissions of a destination that I made myself, even if I move a
   reassembly into it.
8. "Complete" means that every planned file, folder and link is there separately, under its own name,
   and that `join` has passed over no drive that it couldn't identify.
9. No new plan puts more in a folder of a FAT32 drive than it can hold.
10. A drive that the plan still needs is never cleared.
11. A stick that's half cleared or half written never passes `check`.
12. How I spell the destination's name never changes what a join does, except that the limits in
    package.stet deny the few kinds of name that README.md lists. A join by one of those changes nothing.

## Other rules
These are the ones that neither SPEC.md nor README.md gives.

### Planning
- A file is too large for a drive if it doesn't fit there with just the index and its own folders, or
  is over the drive's limit for one file. One that would fit on some empty drive is never cut, even if
  planning then fails.
- Packing is a search with a limit, so a very tight set may be refused though some packing exists.
- A folder that would fit on an empty drive is split only if a search finds no packing that keeps
  every such folder whole. That search has a limit too, which a large, tight set can reach. Even
  then, no folder is left split if one drive has room for the rest of it. A folder fits on a drive
  even if a file in it has to be cut there, as on FAT32.
- The allowances are generous: 256 bytes for a name and 4 more for each of its bytes, and a block for
  a folder on each drive that has some of it. Each drive in use is also charged for the index as a
  file, and for the two folders that hold it and the tree.
- An unused drive gets no index.
- `plan` refuses a drive whose limit for one file is below the room that's set aside for the index,
  even if that drive wouldn't have been used.
- `block=` and `max-file=` override `fat32` and `exfat`, in any order. A drive that says `fat32`
  keeps its limit for one folder, whatever else it says.
- A FAT32 folder holds 65,536 entries. It takes two itself. Each file, piece or folder that the drive
  stores directly in it takes one, and one more for every 13 UTF-16 units of its stored name, rounded
  up. If the packing goes over that, `plan` fails without looking for another.

### What's shipped
- Permissions, modification times, empty folders and symbolic links come back. Owners, set-id and
  sticky bits, ACLs and extended attributes don't. Hard links come back as separate files, and sparse
  files are filled in.
- Links are never followed inside the tree, and come back with the same target, even one outside it.
- Pipes, sockets and devices are left out with a warning. Anything unreadable fails the plan, and so
  does a file that ends before its stated size.
- A plan is a snapshot. A file that has changed or gone since fails the write, which advises `replan`,
  and a new one isn't shipped.

### Writing and checking
- Files on a drive get the default permissions and aren't encrypted. Links and empty folders are only
  in the index.
- On a drive, a name that FAT refuses, that has a ~, or that differs from another only in case gets a
  stand-in such as `a_b~12`. A piece is named like `film.mov~7.part2`.
- `write` refuses a drive with less free space than its planned load. When it refuses a number that's
  kept or retired, it says which of those it is.
- If the stick has a `spread` folder, `write` checks it when it's the same drive of the same set, and
  otherwise refuses, unless `--reuse` may clear it. Without `--reuse`, the refusal of a retired drive
  advises it. With `--reuse`, that of a kept drive says "kept".
- A killed `write` leaves `spread-unfinished-SET`, which the next write of that set removes without
  looking in it. What an interrupted clearing leaves of a retired drive is in there too.
- `check` calls a file damaged if bytes have been added to its end. `join` still takes the bytes that
  were planned, if they pass their checksum. Both ignore files on the drive that aren't the set's.

### Joining
- The destination has to be new, empty, part of the way through this set, or the finished tree.
- `join` makes only the last folder in the destination's name, and none if that name ends in `.` or
  `..`, with or without a slash. Messages show the name much as it was typed.
- Until the tree is complete, the destination has a work folder, `.spread-SET`, and what `join` creates
  is private to the user. Permissions are set at the end, or a warning says that the disk refused.
- The destination gets the time of the source's top, whoever made it, even in a join into the
  finished tree.
- A drive without exactly one `drive-N` folder can't be identified, so it too keeps `join` from taking
  any. Of two drives of different sets, the message names both, since either may be the wrong one.
- A disk is also said to ignore case if it takes two encodings of an accent for the same name. The
  refusal names the first clash, or else the first link. It leaves a reassembly that was under way as
  it is, and otherwise removes the work folder, and the destination too if that run made it.
- A file that has arrived is recognized without being read if it has its planned size, and its time
  is within two seconds, inclusive, of the planned one. One that's removed is needed again, and one
  that differs stops the join until it's moved. Damage that keeps the size and such a time is found
  only at the end.
- `join` advises moving or renaming something only in a destination that has its work folder. In any
  other, it names an entry that differs from the drive's plan, and advises a drive of the newest plan
  or a new folder. If the top has other names, or an entry is just missing, it says "isn't empty".
- If an interrupted join has set permissions that keep their owner out, the next join lifts them
  until it ends. `status`, and a join into the finished tree, don't, and fail with "access is denied".

### Planning again
- Even PLAN's unused drives are retired, and a retired drive stays so.
- Keeping an unknown, unused or retired drive fails. Keeping no drive is always allowed.
- A file keeps its pieces on kept drives if its path and all its contents are as PLAN has them,
  whatever its permissions and time. What a cut file had on retired drives is cut afresh for the new
  ones.
- A kept drive's line in the table counts the files and pieces still taken from it, which may be none.
- `replan` refuses a source whose top has the name of a work folder of the same line of plans, since
  `join` would take it for its own and remove it (rule 6).

### Reusing a retired stick
- Nothing is cleared if the source folder can't be opened, or is inside the stick's `spread` folder.
- The refusal names each of the drive's own files or pieces that can't be read or differs from what
  was written, even by bytes at its end, and the first file, folder or link that has been added. One
  of its own may be missing, or have another time or permissions.
- Free space is judged, and the source's files are read, after the clearing. So a write that fails for
  either leaves the stick with no drive.

### Joining after a newer plan
- Of the drives in one command, the first with the newest plan is taken first, and judges a
  finished tree.
- A join that stops at something in the way has still met its plan. One whose tree is refused for its
  names or links hasn't.
- When a newer plan arrives, files that are right by it stay, even if they came from a retired drive.
  So do waiting pieces that it still takes from kept drives. Other waiting pieces are dropped.
- There's one exception, for rule 5. If the older plan has a file wholly on drives that the newer one
  keeps, and the newer one takes it from others, it's outdated even if it's right.
- If something is left in an outdated folder, the message names the first such thing.
- A folder that I added stops the join if the newer plan brings one of that name with a permission
  that mine lacks.
- A newer plan's work folder is `.spread-FIRST-SET`, where FIRST is the set that its line began with.
- A join that's interrupted as it removes its work folder leaves a finished tree. Only a drive that
  was written from that very plan clears up the rest. One that's interrupted before it has saved its
  index is carried on by any drive of the line, unless something has been added to the destination.

# Reviews

## 2027-01-07, at 52864e6
Three bugs, each seen in the built program.

**Tried, and found right:**
- About 12,000 random runs of plan, write, check, up to three replans, `write --reuse` and join, with
  odd names, links, modes and times, and edits that keep a file's size and time. The last join began
  with a drive of the newest plan. Each tree came back exactly, and no kept drive was cleared.
- About 1,250 sets built from a known packing, on mixed formats, with 5% to 30% to spare. All were
  planned. With 50,000 files on up to 200 drives, no plan or refusal took over four seconds.
- Kills and Ctrl-C during `write --reuse`, kills during `join`, two joins at once, and a 40-drive join.
- A stick, a plan and a `spread` folder reached through links, a piped plan, a pipe in a file's place,
  a source inside the stick, and extreme sizes for `-d`.

Not tried: a real FAT or exFAT drive, a full disk, a power cut, or a user other than root.

### Bugs
**1. The kept drives alone can finish an older tree, with an outdated file in it.** Here a file is
moved out of the source, put back, and later edited.

    mkdir src usb1 usb4 usb6
    for f in a b c; do yes $f | head -c 40000 > src/$f; done
    spread plan src -d 100kB -d 60kB --out p1
    spread write p1 1 --from src --to usb1
    mv src/b .
    spread replan p1 --from src --keep 1 -d 60kB --out p2
    mv b src
    spread replan p2 --from src --keep 1 -d 60kB -d 60kB --out p3
    spread write p3 4 --from src --to usb4
    echo edit >> src/b
    spread replan p3 --from src --keep 1 --keep 4 -d 60kB --out p4
    spread write p4 6 --from src --to usb6
    spread join usb1 --into out
    spread join usb4 --into out
    spread join usb6 --into out

- Right: `out` ends up equal to `src`, or the last `replan` refuses to keep those drives. These are
  just p4's kept and new drives, which by rule 10 in NOTES.md give its tree in any order.
- Seen: the join of `usb4` prints "complete" and exits 0, with no warning, and `out/b` lacks the edit.
  The join of `usb6` then exits 1, saying to move `out/b` away. Once it's moved, it says that `out`
  "isn't empty".

Bugs 2 and 3 each start from this:

    mkdir -p src/docs usb1 usb2 usb3; chmod 755 src
    echo stays > src/a.txt; echo draft > src/docs/b.txt
    spread plan src -d 18kB -d 22kB --out one.plan
    spread write one.plan 1 --from src --to usb1
    spread write one.plan 2 --from src --to usb2

**2. If a newer drive's index is damaged at its start, `join` gives the older tree without a word.**

    echo final > src/docs/b.txt
    spread replan one.plan --from src --keep 1 -d 22kB --out two.plan
    spread write two.plan 3 --from src --to usb3
    truncate -s 0 usb3/spread/index
    spread join usb1 usb2 usb3 --into out

- Right: exit 1, naming the index, with no drive taken. NOTES.md says "If a drive has a newer plan's
  index and it's damaged, none is taken", and that's what happens if it's cut to 100 bytes instead.
- Seen: "complete", exit 0, nothing on stderr, and `out/docs/b.txt` says "draft". It's the same if the
  index's first byte or first sector is zeroed, or the index is missing.

**3. `join` can open up a private folder that I made myself.** Seen each time on ext4.

    spread join usb1 --into out
    mkdir hold; mv out/* out/.spread-* hold; rmdir out
    mkdir -m 700 private; mv hold/* hold/.spread-* private
    spread join usb2 --into private

- Right: `private` stays 700, by rule 7.
- Seen: "complete", and `private` is 755, so everyone can read it. A team's folder went from 2770 to
  755. It also happens when a reassembly is copied away, removed, and copied back into a new folder.
  In the runs where I looked, the new folder had been given the removed one's inode number.

### For the owner to decide
These look deliberate, but could hurt a user. I tried each.
- **An edit made on a retired stick is lost.** Text added to `usb2/spread/drive-2/docs/b.txt` was
  cleared by `write --reuse` with no warning. NOTES.md asks about this too.
- **A retired drive that's sent anyway can finish the older tree.** Joined one at a time, drives 1 and
  2 print "complete". Drive 3 then says to move a file away, though only a new folder will help.
- **Drives that are named after the one that finishes the tree are ignored in silence,** even one of
  another set or of a sibling plan, or a path that doesn't exist. The answer is "complete" and exit 0,
  so a user could wipe a stick that was never joined.
- **An interrupted write's leftovers outlive a `replan`.** After Ctrl-C in `write --reuse`, a `replan`
  and a write of the newer plan, 68 MB stayed in `spread-unfinished-SET`. No command mentions it, and
  it takes room that the next plan counts on.
- **`--reuse` with the wrong folder for `--from`** clears the retired drive before it fails.
- **`plan` says "use exfat" though an exFAT drive with room was given.** 17,000 empty files with names
  of 33 characters fail with `-d 8GB,fat32 -d 16GB,exfat`, and are planned with the second drive alone.
- **"Any written drive has a copy" of a damaged index isn't so after a `replan`.** With a kept drive's
  index copied onto a new drive, `check` says that it "should have exactly one drive-N folder".
- **A file that I put in `.spread-SET` is removed** when the join finishes, despite rule 6.

## 2027-01-07, at ebb14f2
A second review of the same code, which looked where the first didn't. Two small bugs, each seen in the
built program. Neither loses data. The three above are still open.

**Tried, and found right:**
- About 13,000 runs with a kill, "no space" or an I/O error injected by `strace` at each file call of
  `join`, `write --reuse` and `replan`. Running the command again finished the job, apart from bug 2.
- About 11,000 random lines of up to four plans, with cut files, into a reassembly that was under way
  as each plan arrived. Joins were killed, arrived files removed and waiting pieces damaged. Each plan
  was met by one of its new drives first. Every tree came back, and `status` agreed with `join`.
- Root without its privileges, so that permissions apply: modes such as 000, 070 and 555, a team's
  folder with another owner, and parent folders that can't be listed.
- 600,000 files through plan, replan, `--reuse` and join, none of which took over 35 seconds. A file of
  over 4 GiB through a `fat32` plan.
- Names that aren't UTF-8 or that resemble their escapes, a link of 4,095 bytes, extreme times, and
  signals during `plan`, `check` and `join`.

Not tried: a real FAT or exFAT drive, a really full disk, a power cut, or a user other than root.

### Bugs
Both bugs, and the first three gaps below, start from this:

    mkdir -p src/docs usb1 usb2 usb3
    echo stays > src/a.txt; echo draft > src/docs/b.txt
    spread plan src -d 18kB -d 22kB --out one.plan
    spread write one.plan 1 --from src --to usb1
    spread write one.plan 2 --from src --to usb2

**1. `join` can't reassemble into the current folder by the name `.`.**

    mkdir here; cd here
    spread join ../usb1 ../usb2 --into .

- Right: "complete". The destination is empty, which NOTES.md allows. `--into ../here` works, and so
  does `.` as the folder of `plan`, `replan`, `write`, `check` and `status`, or as a drive of `join`.
- Seen: exit 1 with `".": the path or the operation is invalid`, and nothing is joined. It's the same
  for `./`, `..` and `../here/.`, and in a reassembly that's under way, where `status .` works.

**2. A kept drive's join that's interrupted at its end asks for itself again, for ever.** The `strace`
line kills it just before it removes its emptied work folder.

    echo final > src/docs/b.txt
    spread replan one.plan --from src --keep 1 -d 22kB --out two.plan
    spread write two.plan 3 --from src --to usb3
    spread join usb3 --into out
    strace -f -o /dev/null -e inject=unlinkat:signal=KILL:when=10 spread join usb1 --into out
    spread join usb1 --into out

- Right: it finishes, as README.md says under "Interruptions". Or, since NOTES.md leaves this clearing
  up to a drive of the newer plan, it asks for one of those. Joining `usb3` does finish it.
- Seen: exit 1 each time, with `"out" isn't empty: join the drive that was interrupted again`, though
  that's the drive that was given. `status` says that no reassembly is under way, so nothing points to
  `usb3`. A kill a moment later leads to the second gap below instead.

### For the owner to decide
These look deliberate, but could hurt a user. I tried each.
- **The newest drive can call an older finished tree "complete".** Finish the tree, then
  `rm src/docs/b.txt; chmod 600 src/a.txt`, replan with `--keep 1`, and join drives 1 and 3 into it. The
  answer is "complete" and exit 0, with no warning. But `docs/b.txt` is still there, and `a.txt` is
  still 644. So a file that was withdrawn or made private stays with whoever got the tree.
- **Joining a kept drive once more tells me to break a finished tree.** Without the kill in bug 2, the
  first join of `usb1` says "complete", and the second says to move `out/docs/b.txt` away, which is the
  right, newest file. Once it's moved, even `usb3` says that `out` "isn't empty: name a new folder".
- **`replan` takes the wrong folder for `--from` without a warning,** such as an empty mount point. The
  only sign is the zeros in its table. Joining its drive then removes every file that had arrived, and
  says "complete".
- **`check` advises wiping drives that are still good.** It says "remove its spread folder, and write it
  again" of a kept drive whose only damage is in an outdated file, though `join` can use that drive.
  Once it's wiped, neither plan can write it: the newer says "kept", and the older "has changed". It
  gives the same advice for a sound drive with a file that I merely lack permission to read.
- **A refusal can take far longer than a plan, if a file has to be cut.** With 200,000 photos in one
  folder and a 30 GB film, 205 drives of 4700MB were planned in 6 seconds, and 198 were refused in 72.
- **Paths of over 4,096 bytes are slow.** A chain of 1,000 folders named `ddd`, with a file in each,
  joined in 1 second, and one of 1,100 in 27. One of 1,500, with names of four letters, took 2 minutes
  to plan and over 5 to join.
- **`--out` in a folder that doesn't exist fails only after every file has been read,** which for a
  large source could waste hours.

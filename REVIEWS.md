# Reviews

## 2027-01-07, at 52864e6
It found three bugs, which have been fixed. Gaps that have since been closed are left out here too.

**Tried, and found right:**
- About 12,000 random runs of plan, write, check, up to three replans, `write --reuse` and join, with
  odd names, links, modes and times, and edits that keep a file's size and time. The last join began
  with a drive of the newest plan. Each tree came back exactly, and no kept drive was cleared.
- About 1,250 sets built from a known packing, on mixed formats, with 5% to 30% to spare. All were
  planned. With 50,000 files on up to 200 drives, no plan or refusal took over four seconds.
- Kills and Ctrl-C during `write --reuse`, kills during `join`, two joins at once, and a 40-drive join.
- A stick, a plan and a `spread` folder reached through links, a piped plan, a pipe in a file's place,
  a source inside the stick, and extreme sizes for `-d`.

Not tried: a real FAT or exFAT drive, a full disk, a power cut, or a user other than root.

### For the owner to decide
These look deliberate, but could hurt a user. I tried each.
- **A retired drive that's sent anyway can finish the older tree.** Joined one at a time, drives 1 and
  2 print "complete". The newer tree then needs a new folder.
- **An interrupted write's leftovers outlive a `replan`.** After Ctrl-C in `write --reuse`, a `replan`
  and a write of the newer plan, 68 MB stayed in `spread-unfinished-SET`. No command mentions it, and
  it takes room that the next plan counts on.
- **`--reuse` with the wrong folder for `--from`** clears the retired drive before it fails.
- **`plan` says "use exfat" though an exFAT drive with room was given.** 17,000 empty files with names
  of 33 characters fail with `-d 8GB,fat32 -d 16GB,exfat`, and are planned with the second drive alone.
- **"Any written drive has a copy" of a damaged index isn't so after a `replan`.** With a kept drive's
  index copied onto a new drive, `check` says that it "should have exactly one drive-N folder".
- **A file that I put in `.spread-SET` is removed** when the join finishes, despite rule 6.

## 2027-01-07, at ebb14f2
A second review of the same code, which looked where the first didn't. It found two small bugs, and one
has been fixed. The other was seen in the built program, and loses no data.

**Tried, and found right:**
- About 13,000 runs with a kill, "no space" or an I/O error injected by `strace` at each file call of
  `join`, `write --reuse` and `replan`. Running the command again finished the job, apart from the
  bug below.
- About 11,000 random lines of up to four plans, with cut files, into a reassembly that was under way
  as each plan arrived. Joins were killed, arrived files removed and waiting pieces damaged. Each plan
  was met by one of its new drives first. Every tree came back, and `status` agreed with `join`.
- Root without its privileges, so that permissions apply: modes such as 000, 070 and 555, a team's
  folder with another owner, and parent folders that can't be listed.
- 600,000 files through plan, replan, `--reuse` and join, none of which took over 35 seconds. A file of
  over 4 GiB through a `fat32` plan.
- Names that aren't UTF-8 or that resemble their escapes, a link of 4,095 bytes, extreme times, and
  signals during `plan`, `check` and `join`.

Not tried: a real FAT or exFAT drive, a really full disk, a power cut, or a user other than root.

### The bug
It and the first two gaps below start from this:

    mkdir -p src/docs usb1 usb2 usb3
    echo stays > src/a.txt; echo draft > src/docs/b.txt
    spread plan src -d 18kB -d 22kB --out one.plan
    spread write one.plan 1 --from src --to usb1
    spread write one.plan 2 --from src --to usb2

**A kept drive's join that's interrupted at its end asks for itself again, for ever.** The `strace`
line kills it just before it removes its emptied work folder.

    echo final > src/docs/b.txt
    spread replan one.plan --from src --keep 1 -d 22kB --out two.plan
    spread write two.plan 3 --from src --to usb3
    spread join usb3 --into out
    strace -f -o /dev/null -e inject=unlinkat:signal=KILL:when=10 spread join usb1 --into out
    spread join usb1 --into out

- Right: it finishes, as README.md says under "Interruptions". Or, since NOTES.md leaves this clearing
  up to a drive of the newer plan, it asks for one of those. Joining `usb3` does finish it.
- Seen: exit 1 each time, with `"out" isn't empty: join the drive that was interrupted again`, though
  that's the drive that was given. `status` says that no reassembly is under way, so nothing points to
  `usb3`.

### For the owner to decide
These look deliberate, but could hurt a user. I tried each.
- **The newest drive can call an older finished tree "complete".** Finish the tree, then
  `rm src/docs/b.txt; chmod 600 src/a.txt`, replan with `--keep 1`, and join drives 1 and 3 into it. The
  answer is "complete" and exit 0, with no warning. But `docs/b.txt` is still there, and `a.txt` is
  still 644. So a file that was withdrawn or made private stays with whoever got the tree.
- **`replan` takes the wrong folder for `--from` without a warning,** such as an empty mount point. The
  only sign is the zeros in its table. Joining its drive then removes every file that had arrived, and
  says "complete".
- **`check` advises wiping drives that are still good.** It says "remove its spread folder, and write it
  again" of a kept drive whose only damage is in an outdated file, though `join` can use that drive.
  Once it's wiped, neither plan can write it: the newer says "kept", and the older "has changed". It
  gives the same advice for a sound drive with a file that I merely lack permission to read.
- **A refusal can take far longer than a plan, if a file has to be cut.** With 200,000 photos in one
  folder and a 30 GB film, 205 drives of 4700MB were planned in 6 seconds, and 198 were refused in 72.
- **Paths of over 4,096 bytes are slow.** A chain of 1,000 folders named `ddd`, with a file in each,
  joined in 1 second, and one of 1,100 in 27. One of 1,500, with names of four letters, took 2 minutes
  to plan and over 5 to join.
- **`--out` in a folder that doesn't exist fails only after every file has been read,** which for a
  large source could waste hours.

#!/bin/bash
# Plans a folder of invoices on each side of FAT32's limit for one folder.
set -eu

fail() { echo "$*"; exit 1; }

mkdir -p src/invoices
seq -f 'src/invoices/Invoice 2026-%06g scanned.pdf' 16383 | xargs -d '\n' touch
"$PROGRAM" plan src -d 32GB,fat32 > /dev/null

touch 'src/invoices/Invoice 2026-016384 scanned.pdf'
for drive in 32GB,fat32 32GB,fat32,block=4096 32GB,max-file=1TB,fat32; do
  code=0
  "$PROGRAM" plan src -d $drive --out plan > loads 2> error || code=$?
  [ "$code" = 1 ] || fail "$drive: plan exited with $code"
  grep -q 'src/invoices has too many names for drive 1.*exfat' error || fail "$(cat error)"
  [ ! -e plan ] && [ ! -s loads ] || fail "$drive: there's a plan"
done

# The last has FAT32's block and limit for one file, but isn't FAT32.
for drive in 32GB 32GB,exfat 32GB,block=32KiB,max-file=4294967295; do
  "$PROGRAM" plan src -d $drive > /dev/null
done

# Only the drive that gets the folder matters, and the top counts as a folder too.
"$PROGRAM" plan src -d 1MB,fat32 -d 32GB > /dev/null
if "$PROGRAM" plan src/invoices -d 1kB -d 32GB,fat32 2> error; then fail "the top was accepted"; fi
grep -q 'src/invoices has too many names for drive 2' error || fail "$(cat error)"

# A newer plan is held to the limit too, but only for what goes on its new drives.
"$PROGRAM" plan src -d 32GB --out plan > /dev/null
if "$PROGRAM" replan plan --from src -d 32GB,fat32 2> error; then fail "replan accepted it"; fi
grep -q 'src/invoices has too many names for drive 2' error || fail "$(cat error)"
"$PROGRAM" plan src -d 5MB -d 5MB --out halves > /dev/null
"$PROGRAM" replan halves --from src --keep 1 -d 32GB,fat32 > /dev/null

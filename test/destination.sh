#!/bin/bash
# Joins 100 MB from ten drives into a team's folder, with times rounded as on NTFS between the runs.
set -eu

fail() { echo "$*"; exit 1; }

# Returns the bytes that this shell and its finished children have read.
bytes_read() { awk '$1 == "rchar:" { print $2 }' /proc/$$/io; }

[ -r /proc/$$/io ] || { echo "this system doesn't count what a process reads" > "$SKIP_FILE"; exit 0; }

mkdir src out
for number in $(seq 10); do head -c 10000000 /dev/urandom > "src/$number"; done
touch -d '2026-01-01 12:00:00.123456789' src/*
chmod 777 src
chmod 2770 out
"$PROGRAM" plan src $(printf -- '-d 11MB %.0s' $(seq 10)) -o plan > /dev/null
for number in $(seq 10); do
  mkdir "d$number"
  "$PROGRAM" write plan "$number" --from src --to "d$number" > /dev/null
done

before=$(bytes_read)
for number in $(seq 9); do
  "$PROGRAM" join "d$number" --into out > /dev/null || [ $? = 3 ]
  touch -d '2026-01-01 12:00:00.123456700' out/*
  "$PROGRAM" status out > /dev/null || [ $? = 3 ]
done
"$PROGRAM" join d10 --into out > /dev/null

# Each file is read from its drive, and read back at the end.
megabytes=$((($(bytes_read) - before) / 1000000))
[ "$megabytes" -ge 200 ] && [ "$megabytes" -lt 210 ] || fail "the joins read $megabytes MB"
[ "$(stat -c %a out)" = 2770 ] || fail "the folder's mode became $(stat -c %a out)"
diff -r src out

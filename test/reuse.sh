#!/bin/bash
# Reuses a real folder that holds a retired drive of 20,000 files, stopping the write on the way.
set -eu

fail() { echo "$*"; exit 1; }

reuse() { "$PROGRAM" write 2.plan 2 --from src --to stick --reuse; }

for folder in $(seq 40); do
  mkdir -p "src/$folder"
  head -c 50000 /dev/urandom | split -b 100 -a 3 - "src/$folder/why?"
done
head -c 5000000 /dev/urandom > src/film
echo odd > "src/$(printf 'not\377utf8')"

# This is deeper than the longest path that the system accepts.
(
  cd src
  for _ in $(seq 250); do mkdir twenty-letter-folder && cd -P twenty-letter-folder; done
  echo bottom > file
)

mkdir stick fresh
echo red | tee stick/label > fresh/label
"$PROGRAM" plan src -d 1GB,max-file=3MB -o 1.plan > /dev/null
"$PROGRAM" write 1.plan 1 --from src --to stick > /dev/null
rm -r src/1 src/twenty-letter-folder
"$PROGRAM" replan 1.plan --from src -d 1GB -o 2.plan > /dev/null

echo mine > stick/spread/drive-1/40/notes
if reuse 2> error; then fail "my notes were cleared"; fi
grep -q '40/notes.*move it away' error || fail "$(cat error)"
rm stick/spread/drive-1/40/notes

piece=$(echo stick/spread/drive-1/film*.part2)
echo mine >> "$piece"
if reuse 2> error; then fail "my edit was cleared"; fi
grep -q 'film.*part2.*move it away' error || fail "$(cat error)"
truncate -s -5 "$piece"
"$PROGRAM" check stick > /dev/null

# Kill it as soon as the retired drive has lost its name. On a busy machine it may finish first.
"$PROGRAM" write 2.plan 2 --from src --to stick --reuse > /dev/null &
while [ -e stick/spread/drive-1 ] && kill -0 $! 2> /dev/null; do sleep 0.01; done
kill -KILL $! 2> /dev/null || true
wait $! 2> /dev/null || true
[ ! -e stick/spread/drive-1 ] || fail "the retired drive is still there"

[ "$(reuse)" = 'drive 2 is written' ] || fail "the write didn't finish"
"$PROGRAM" write 2.plan 2 --from src --to fresh > /dev/null
diff -r fresh stick
"$PROGRAM" join stick --into out > /dev/null
diff -r src out

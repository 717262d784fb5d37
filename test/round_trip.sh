#!/bin/bash
# Ships an awkward tree through real folders, and compares what comes back.
set -eu

fail() { echo "$*"; exit 1; }

# Lists each entry's kind, mode, time, link target and path.
describe() { (cd "$1" && find . -printf '%y %m %T@ %l %p\n' | LC_ALL=C sort); }

mkdir -p src/empty/nested src/locked src/Case src/case src/.spread-0123456789abcdef
head -c 5000000 /dev/urandom > 'src/Case/film: one?.mov'
head -c 900000 /dev/urandom > src/case/photo
for name in "$(printf 'not\377utf8')" "$(printf 'two\nlines')" -dash 'film~1' 'dot.' "$(printf '%0255d' 0)"; do
  echo "$name" > "src/$name"
done
: > src/locked/nothing
printf '#!/bin/sh\n' > src/run
ln src/run src/locked/hard-link
ln -s /etc/passwd src/absolute
ln -s ../../nowhere/./x src/case/dangling
ln -s .. src/empty/loop
mkfifo src/pipe
chmod 755 src/run
chmod 400 src/locked/nothing
chmod 555 src/locked
chmod 750 src
touch -d '1969-07-20 20:17:40.123456789' src/case/photo src/empty
trap 'chmod -R u+w .' EXIT

"$PROGRAM" plan src -d 2MB,fat32 -d 3MB -d 2MB,max-file=500kB -d 1MB -o plan > loads 2> warnings
grep -q 'left out.*pipe' warnings || fail "no warning about the pipe"
describe src | grep -av '^p ' > expected
rm src/pipe

drives=$(awk 'NR > 1 && $NF != "unused" { print $1 }' loads | sort -rn)
for number in $drives; do
  mkdir "d$number"
  "$PROGRAM" write plan "$number" --from src --to "d$number" > /dev/null
  "$PROGRAM" check "d$number" > /dev/null
done

code=3
for number in $drives; do
  [ "$code" = 3 ] || fail "join exited with $code before drive $number"
  code=0
  "$PROGRAM" join "d$number" --into out > /dev/null || code=$?
done
[ "$code" = 0 ] || fail "the last join exited with $code"

diff -r --no-dereference src out
describe out | diff -a expected -

# A link that's planted in a reassembly doesn't lead a write out of it.
mkdir elsewhere
"$PROGRAM" join d1 --into planted > /dev/null || [ $? = 3 ]
rm -r planted/Case
ln -s ../elsewhere planted/Case
if "$PROGRAM" join d2 d3 d4 --into planted 2> error; then fail "the link was accepted"; fi
grep -q 'move it away' error || fail "$(cat error)"
rmdir elsewhere

# A tree may be deeper than the longest path that the system accepts.
mkdir deep deep-drive
(
  cd deep
  for _ in $(seq 250); do mkdir twenty-letter-folder && cd -P twenty-letter-folder; done
  echo bottom > file
)
"$PROGRAM" plan deep -d 1GB -o deep.plan > /dev/null
"$PROGRAM" write deep.plan 1 --from deep --to deep-drive > /dev/null
"$PROGRAM" join deep-drive --into deep-out > /dev/null
[ "$(describe deep)" = "$(describe deep-out)" ] || fail "the deep tree differs"

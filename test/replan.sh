#!/bin/bash
# Plans a folder of 10,000 files three times, and joins it through real folders. One reassembly
# skips the middle plan.
set -eu

fail() { echo "$*"; exit 1; }

# Lists each entry's kind, mode, time, link target and path.
describe() { (cd "$1" && find . -printf '%y %m %T@ %l %p\n' | LC_ALL=C sort); }

write() { mkdir "d$2" && "$PROGRAM" write "$1" "$2" --from src --to "d$2" > /dev/null; }

expect_source() {
  diff -r --no-dereference src "$1"
  [ "$(describe src)" = "$(describe "$1")" ] || fail "$1 has other modes or times"
}

for folder in $(seq 20); do
  mkdir -p "src/$folder"
  head -c 500000 /dev/urandom | split -b 1000 -a 3 - "src/$folder/why?"
done
head -c 80000000 /dev/urandom > src/film
ln -s 1 src/latest
"$PROGRAM" plan src -d 50MB -d 50MB -d 50MB -o 1.plan > /dev/null
for number in 1 2 3; do write 1.plan "$number"; done
"$PROGRAM" join d1 d2 --into skipping > /dev/null || [ $? = 3 ]

# This edit keeps the file's size and time.
cp -p 'src/2/why?aaa' times
head -c 1000 /dev/urandom > 'src/2/why?aaa'
touch -r times 'src/2/why?aaa'
rm -r src/1 src/3
echo 'now a file' > src/3
chmod 600 src/4/*
touch -d 2020-01-01 src/5/*
ln -sfn 2 src/latest
"$PROGRAM" replan 1.plan --from src --keep 1 --keep 2 -d 30MB -d 30MB -o 2.plan > loads
[ "$(grep -c kept loads)" = 2 ] || fail "$(cat loads)"
for number in 4 5; do write 2.plan "$number"; done
"$PROGRAM" join d1 d2 d3 d4 d5 --into middle > /dev/null 2> warnings
grep -q 'drive 3.*retired' warnings || fail "no warning about drive 3"
expect_source middle

mv src/6 src/six
"$PROGRAM" replan d4/spread/index --from src --keep 1 --keep 2 --keep 4 -d 50MB -o 3.plan > /dev/null
write 3.plan 6

# Only what has arrived from drives 1 and 2 can stand in for them.
rm -r d1 d2
[ "$("$PROGRAM" join d6 --into skipping)" = 'still needs drive 4' ] || fail "drive 4 isn't asked for"
"$PROGRAM" join d4 --into skipping > /dev/null
expect_source skipping

#!/bin/bash
# Joins from inside the destination. The simulated machine can't change its working folder.
set -eu

fail() { echo "$*"; exit 1; }

# Takes the exit code and the answer to expect, and then join's arguments.
expect_join() {
  local code=0 answer
  answer=$("$PROGRAM" join "${@:3}" 2>&1) || code=$?
  [ "$code $answer" = "$1 $2" ] || fail "join ${*:3} gave $code: $answer"
}

describe() { (cd "$1" && find . -mindepth 1 -printf '%p %m %T@\n' | sort); }

expect_source() {
  diff -r src "$1"
  [ "$(describe "$1")" = "$(describe src)" ] || fail "$1 has other modes or times"
  [ "$(stat -c '%a %y' "$1")" = "$2 $(stat -c %y src)" ] || fail "$1 is $(stat -c '%a %y' "$1")"
}

mkdir -p src/docs usb1 usb2
chmod 751 src
echo stays > src/a.txt
echo draft > src/docs/b.txt
"$PROGRAM" plan src -d 18kB -d 22kB --out one.plan > /dev/null
for number in 1 2; do "$PROGRAM" write one.plan "$number" --from src --to "usb$number" > /dev/null; done

for name in . ./ ../here/.; do
  mkdir -m 2770 here
  (cd here && expect_join 0 complete ../usb1 ../usb2 --into "$name")
  (cd here/docs && expect_join 0 complete ../../usb1 --into ..)
  expect_source here 2770
  rm -r here
done

expect_join 3 "still needs drive 2" usb1 --into out
(cd out && expect_join 3 "still needs drive 2" ../usb1 --into .)
(cd out/docs && expect_join 0 complete ../../usb2 --into ..)
expect_source out 751

# Linux can't give the real path of this destination, which has over 4,096 bytes.
top=$(pwd -P) step=$(printf '%0100d' 0) name=$(printf '%0250d' 0)
cd "$top"
while [ ${#PWD} -lt 3900 ]; do mkdir "$step" && cd "$step"; done
mkdir "$name"
expect_join 3 "still needs drive 2" "$top/usb1" --into "$name"
expect_join 0 complete "$top/usb2" --into "$name/."
cd "$top" && rm -r "$step"

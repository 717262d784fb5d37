#!/bin/bash
# Moves a reassembly into a private folder that's made just after join's own is removed. Disks such as
# ext4 give it the same inode number.
set -eu

fail() { echo "$*"; exit 1; }

mkdir -p src/docs d1 d2
chmod 755 src
echo stays > src/a.txt
echo draft > src/docs/b.txt
"$PROGRAM" plan src -d 18kB -d 22kB -o plan > /dev/null
for number in 1 2; do "$PROGRAM" write plan "$number" --from src --to "d$number" > /dev/null; done

# Another program may take the number first, so this is tried several times.
for _ in $(seq 10); do
  "$PROGRAM" join d2 --into out > /dev/null || [ $? = 3 ]
  mkdir hold
  mv out/* out/.spread-* hold
  rmdir out
  mkdir -m 700 private
  mv hold/* hold/.spread-* private
  "$PROGRAM" join d1 --into private > /dev/null
  [ "$(stat -c %a private)" = 700 ] || fail "my folder's mode became $(stat -c %a private)"
  diff -r src private
  rm -r hold private
done

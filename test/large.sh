#!/bin/sh
# Fills drives to the brim with many small files, long names and one large file, and checks that the
# room that they really take is within each capacity.
set -eu

block=$(stat -f -c %S .)
long=$(printf '%0200d' 0)
for folder in $(seq 40); do
  mkdir -p "src/$folder/short" "src/$folder/long"
  head -c 300000 /dev/urandom | split -b 1000 -a 3 - "src/$folder/short/"
  head -c 200 /dev/urandom | split -b 1 -a 3 - "src/$folder/long/$long"
done
head -c 150000000 /dev/urandom > src/large

capacity=$((5000 * block + 40000000))
drives=$(for _ in $(seq 12); do echo "-d $capacity,block=$block"; done)
"$PROGRAM" plan src $drives -o plan > loads

mounts=
for number in $(awk 'NR > 1 && $NF != "unused" { print $1 }' loads); do
  mkdir "d$number"
  "$PROGRAM" write plan "$number" --from src --to "d$number" > /dev/null
  used=$(du -s -B1 "d$number/spread" | cut -f1)
  [ "$used" -le "$capacity" ] || { echo "drive $number takes $used of $capacity"; exit 1; }
  mounts="d$number $mounts"
done

"$PROGRAM" join $mounts --into out > /dev/null
diff -r src out

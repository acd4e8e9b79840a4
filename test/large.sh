#!/bin/sh
# Captures and restores a world of 5,000 files, one of which has 50 MB.
set -eu

mkdir -p game/regions
head -c 50000000 /dev/urandom > game/world.db
head -c 20000000 /dev/urandom | split -b 4000 -a 4 - game/regions/r
cp -r game good

"$PROGRAM" --vault vault capture game
rm -r game/regions
"$PROGRAM" --vault vault capture game | grep -F SUSPICIOUS
"$PROGRAM" --vault vault restore game 1
diff -r game good

# After three whole saves, one of the large file alone leaves every region behind.
for level in 2 3; do
  echo "$level" >> game/world.db
  touch game/regions/*
  "$PROGRAM" --vault vault capture game --settle 50ms
done
echo 4 >> game/world.db
"$PROGRAM" --vault vault capture game --settle 50ms | grep -F 'was left behind and 4997 more'
test "$("$PROGRAM" --vault vault show game 7 | grep -c ', left behind$')" = 5000

# The large file and 1,000 regions are put back, and the other regions are left as they are.
echo 5 >> game/regions/raaaa
cp game/regions/raaaa newer
"$PROGRAM" --vault vault restore game 1 --only world.db $(cd game && ls regions/* | tail -n 1000 | sed 's/^/--only /')
cmp game/world.db good/world.db
cmp game/regions/raaaa newer
test "$("$PROGRAM" --vault vault show game 9 | grep -c ', left behind$')" = 3999

#!/bin/sh
# Tries the built program's commands on a real disk.
set -eu
export XDG_DATA_HOME="$PWD/data"

# Runs a command, and checks its exit code and a piece of what it prints.
expect() {
  expected_code=$1 text=$2
  shift 2
  code=0
  "$PROGRAM" "$@" > out 2>&1 || code=$?
  if [ "$code" != "$expected_code" ] || ! grep -qF -- "$text" out; then
    echo "$*: expected code $expected_code and '$text', but got $code: $(cat out)"
    exit 1
  fi
}

mkdir -p game/profile
head -c 300000 /dev/urandom > game/hero.sav
echo 'world 1' > "game/profile/$(printf 'caf\351')"
cp -r game good
expect 0 'capture 1' capture game

truncate -s 1000 game/hero.sav
expect 0 'SUSPICIOUS: hero.sav shrank' capture game

rm -r game
expect 0 'trusted; pinned' list game
expect 0 'restored capture 1' restore game 1
diff -r game good

# Either record stands in for the other.
sed -i 's/hero.sav/herm.sav/' data/guardian/*/catalog.json
expect 0 'is damaged' restore game 1
rm data/guardian/*/spare.json
expect 0 'is damaged or missing' restore game 1
diff -r game good

# A restore keeps a file's mode, and refuses a file that's open or is a link.
chmod 640 game/hero.sav
expect 0 'restored capture 2' restore game 2
test "$(stat -c '%a %s' game/hero.sav)" = '640 1000'
expect 1 '"hero.sav" is open for writing' restore game 1 3>> game/hero.sav
echo 'private' > outside
ln -sf ../outside game/hero.sav
expect 1 '"hero.sav" is a link' restore game 1
expect 0 "hero.sav isn't protected" capture game
test "$(cat outside)" = private

# A file that has gone takes its folder with it, when that capture is restored.
mkdir -p racer/save1
echo 'lap 1' | tee racer/index > racer/save1/a
expect 0 'capture 1' capture racer --settle 50ms
rm -r racer/save1
expect 0 'save1/a is gone' capture racer --settle 50ms
expect 0 'restored capture 1' restore racer 1
expect 0 'removed' restore racer 2
test "$(ls -A racer)" = index

# A deleted folder is found through a link above it, and isn't taken for another of the same name.
mkdir -p card/quest elsewhere
ln -s card saves
echo 'level 1' > card/quest/a.sav
expect 0 'capture 1' capture saves/quest
rm -r card/quest
expect 0 'restored capture 1' restore saves/quest 1
test "$(cat card/quest/a.sav)" = 'level 1'
(cd elsewhere && PWD=$(dirname "$PWD") expect 1 'there are no captures' restore game 1)

# A save that's cut short is found by the files' real times. A chmod or a restore isn't a write.
mkdir quest
for level in 1 2 3; do
  echo "level $level" | tee quest/a.sav > quest/b.sav
  echo harbor > quest/c.sav
  expect 0 "capture $level" capture quest --settle 50ms
done
echo 'level 4' > quest/a.sav
chmod 600 quest/b.sav
expect 0 'b.sav was left behind, c.sav was left behind.' capture quest --settle 50ms
expect 0 'restored capture 4' restore quest 4
echo 'level 4' > quest/b.sav
expect 0 'SUSPICIOUS: c.sav was left behind.' capture quest --settle 50ms
expect 0 'b.sav: 8 B, written' show quest 7
echo harbor > quest/c.sav
test "$("$PROGRAM" capture quest --settle 50ms)" = 'capture 8: a.sav, b.sav, c.sav'

# `--only` doesn't so much as rewrite another file, and takes an odd name as `show` prints it.
echo 'world 2' | tee game/profile/* > game/other.sav
before=$(stat -c '%i %y %z' game/other.sav)
rm game/hero.sav
expect 0 'restored capture 1: profile/caf' restore game 1 --only "$("$PROGRAM" show game 1 | sed -n '2s/:.*//p')"
test "$(cat game/profile/*)" = 'world 1'
test "$(stat -c '%i %y %z' game/other.sav)" = "$before"
test ! -e game/hero.sav

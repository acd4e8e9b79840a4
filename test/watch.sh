#!/bin/sh
# Watches a real folder, while a pretend game saves, is killed halfway, and then never lets up.
set -eu

# Waits up to a minute for the watcher to print some text.
await() {
  for _ in $(seq 600); do
    if grep -qF -- "$1" said; then return; fi
    sleep 0.1
  done
  echo "expected '$1', but the watcher said: $(cat said)"
  exit 1
}

# Saves as a careful game does, by renaming each file into place.
save() {
  for name in hero world; do
    echo "level $1" > "game/$name.tmp"
    mv "game/$name.tmp" "game/$name.sav"
  done
}

mkdir game
save 1
echo started > game/game.log
timeout 300 "$PROGRAM" --vault vault watch game --settle 2s >> said 2>&1 &
watcher=$!
trap 'kill "$watcher"' EXIT
await 'game.log is a log'
await 'capture 1: hero.sav, world.sav'

save 2
echo saved >> game/game.log
await 'capture 2: hero.sav, world.sav'

echo 'level 3' > game/hero.sav
: > game/world.sav
await 'SUSPICIOUS: world.sav is blank'
"$PROGRAM" --vault vault restore game 2
test "$(cat game/hero.sav game/world.sav)" = "$(printf 'level 2\nlevel 2')"
test "$(echo $(ls -A game))" = 'game.log hero.sav world.sav'

# A game renames its last numbered folder, to remove it or to reuse it. Its last save isn't watched.
write_folder() {
  mkdir -p "numbered/save$1"
  echo "level $1" | tee "numbered/save$1/a" > "numbered/save$1/b"
}
write_folder 1
: > said
timeout 300 "$PROGRAM" --vault vault watch numbered --settle 2s >> said 2>&1 &
second_watcher=$!
trap 'kill "$watcher" "$second_watcher"' EXIT
await 'capture 1:'
write_folder 2
mv numbered/save1 numbered/old
rm -r numbered/old
await 'capture 2:'
mv numbered/save2 numbered/save3
write_folder 3
await 'capture 3:'
kill "$second_watcher"
wait "$second_watcher" || true
trap 'kill "$watcher"' EXIT
mv numbered/save3 numbered/save4
write_folder 4
"$PROGRAM" --vault vault capture numbered --settle 50ms
test "$("$PROGRAM" --vault vault list numbered | sed 1,2d | sed 's/.* //' | xargs)" = 'trusted trusted trusted trusted'
"$PROGRAM" --vault vault restore numbered 1
test "$(ls -A numbered)" = save1

# An emulator rewrites its save many times in each settling time, until it's told to stop.
mkdir emulator
echo 'frame 1000' > emulator/game.srm
timeout 300 "$PROGRAM" --vault vault watch emulator --settle 500ms >> said 2>&1 &
second_watcher=$!
trap 'touch stop; kill "$watcher" "$second_watcher"' EXIT
await 'capture 1: game.srm'
timeout 120 sh -c 'n=1000; until [ -e stop ]; do n=$((n + 1)); echo "frame $n" 1<> emulator/game.srm; sleep 0.15; done' &
emulator=$!
await 'game.srm keeps changing'
await 'game.srm - unsettled'
touch stop
wait "$emulator"
"$PROGRAM" --vault vault capture emulator --settle 500ms
"$PROGRAM" --vault vault list emulator | sed -n 3p | grep -F trusted

# While a large file is rewritten in place without a break, no capture of it may be a mix.
mkdir busy
head -c 20000000 /dev/zero | tr '\0' a > a
tr a b < a > b
cp a busy/big.sav
timeout 6 sh -c 'while :; do for f in b a; do dd if=$f of=busy/big.sav bs=64k conv=notrunc status=none; done; done' &
writer=$!
sleep 0.5
if "$PROGRAM" --vault busy-vault capture busy --settle 100ms 2> refusal; then
  # The writer was held up for the whole copy, so the file is some of one letter and then the other.
  test "$(cat busy-vault/*/copies/* | tr -s ab | wc -c)" -le 2
else
  grep -qF 'changed during the copy' refusal
  test -z "$(ls -A busy-vault/*/copies)"
fi
wait "$writer" || true

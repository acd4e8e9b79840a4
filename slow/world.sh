#!/bin/sh
# Watches a world of 40,000 files, a fifth of which change in each save, and times each command.
# It takes minutes, so run it by hand in an empty folder, with the built program's path in PROGRAM.
set -eu
saves=${1:-25} most_seconds=15

# Rewrites level.dat, and that many of the regions.
save() {
  { echo level.dat; shuf -i 1-40000 -n "$1" | sed 's|^|regions/r|'; } | awk -v level="$2" '{
    file = "game/" $0
    printf "%-200s", "level " level " of " $0 > file
    close(file)
  }'
}

# Waits for the watcher to announce that capture.
await() {
  until grep -qF "capture $1:" said; do
    kill -0 "$watcher"
    sleep 0.1
  done
}

timed() {
  began=$(date +%s)
  "$@" > out
  took=$(($(date +%s) - began))
  echo "$took s: $*"
  test "$took" -le "$most_seconds"
}

mkdir -p game/regions
save 40000 1
timeout $((60 + saves * 20)) "$PROGRAM" --vault vault watch game --settle 1s > said 2>&1 &
watcher=$!
trap 'kill "$watcher"' EXIT
await 1
for level in $(seq 2 $((saves + 1))); do
  save 8000 "$level"
  timed await "$level"
done
kill "$watcher"
trap - EXIT

timed "$PROGRAM" --vault vault list game
save 0 0
timed "$PROGRAM" --vault vault capture game --settle 1s
timed "$PROGRAM" --vault vault restore game "$saves" --only level.dat
grep -qF "level $saves of" game/level.dat

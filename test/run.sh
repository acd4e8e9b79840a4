#!/bin/sh
# Tries the built program's commands on a real disk.
set -eu
export XDG_DATA_HOME="$PWD/data"

# Runs a command, and checks its exit code and a piece of what it prints.
expect() {
  expected_code=$1 text=$2
  shift 2
  code=0
  "$PROGRAM" "$@" > out 2>&1 || code=$?
  if [ "$code" != "$expected_code" ] || ! grep -qF -- "$text" out; then
    echo "$*: expected code $expected_code and '$text', but got $code: $(cat out)"
    exit 1
  fi
}

mkdir -p game/profile
head -c 300000 /dev/urandom > game/hero.sav
echo 'world 1' > "game/profile/$(printf 'caf\351')"
cp -r game good
expect 0 'capture 1' capture game

truncate -s 1000 game/hero.sav
expect 0 'SUSPICIOUS: hero.sav shrank' capture game

rm -r game
expect 0 'trusted; pinned' list game

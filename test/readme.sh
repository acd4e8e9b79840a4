#!/bin/sh
# Runs the examples in README.md, and checks that they print what it shows, apart from dates and
# paths.
set -eu

guardian() { "$PROGRAM" "$@"; }
undated() { sed -E 's/[0-9]{4}-[0-9]{2}-[0-9]{2} [0-9:]{8}/DATE/; s|^/.*/|PATH/|'; }

sed -n 's/^    //p' "$(dirname "$0")/../README.md" > shown
grep -q '^\$ guardian' shown
mkdir demo
sed -n 's/^\$ //p' shown | while IFS= read -r command; do
  printf '$ %s\n' "$command"
  (cd demo && eval "$command" 2>&1 < /dev/null) || echo "exit code $?"
done | undated > printed

undated < shown | diff - printed

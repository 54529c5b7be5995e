#!/bin/sh
# An optimizer can hide work that the other builds repeat, so this runs growth.stet in those too.
set -eu
folder=$(mktemp -d)
trap 'rm -rf "$folder"' EXIT
failed=0
for flag in --dev --min; do
  stet build test/growth.stet $flag -o "$folder/growth" >"$folder/report" 2>&1 ||
    { cat "$folder/report"; exit 1; }
  "$folder/growth" || { echo "That was in: stet build $flag"; failed=1; }
done
exit $failed

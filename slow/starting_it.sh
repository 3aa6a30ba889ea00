#!/bin/sh
# Runs test/starting_it.mjs on what `stet build` makes, where the gate gives it a development build.
# The build takes over a minute, and port 8080 has to be free.
set -eu
cd "$(dirname "$0")/.."
project=$PWD
stet build

empty=$(mktemp -d)
trap 'rm -r "$empty"' EXIT
cd "$empty"
unset PORT
PROGRAM="$project/tmp/main" URL=http://127.0.0.1:8080 "$project/test/starting_it.mjs"
echo "starting_it: passed."

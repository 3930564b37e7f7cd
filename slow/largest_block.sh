#!/bin/sh
# Runs test/large_block.py at a size that's too slow for the gate. Run it from the project's top.
set -eu
stet build
project=$PWD
scratch=$(mktemp -d)
trap 'rm -rf "$scratch"' EXIT
cd "$scratch"
export PORT="${PORT:-8123}"
unset DATABASE_URL  # The script needs an empty database.
URL="http://127.0.0.1:$PORT" PROGRAM="$project/tmp/main" DATA="$scratch/data" \
  "$project/kit/bin/with-database" python3 "$project/test/large_block.py" 500 40

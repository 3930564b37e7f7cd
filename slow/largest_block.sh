#!/bin/sh
# Runs the scripts for a block of 500 households, which are too slow for the gate. Run it from the
# project's top.
set -eu
stet build
project=$PWD
scratch=$(mktemp -d)
trap 'rm -rf "$scratch"' EXIT
cd "$scratch"
export PORT="${PORT:-8123}"
unset DATABASE_URL  # Each script needs an empty database.

run() {
  URL="http://127.0.0.1:$PORT" PROGRAM="$project/tmp/main" DATA="$(mktemp -d -p "$scratch")" \
    PYTHONPATH="$project/test" "$project/kit/bin/with-database" python3 "$@"
}

run "$project/test/large_block.py" 500 40
run "$project/slow/lapsed_offers.py"
run "$project/slow/lapsed_offers.py" 30

#!/bin/sh
# Runs the scripts that are too slow for the gate. Start it from the project's top.
set -e
stet build
data=$(mktemp -d)
trap 'rm -rf "$data"' EXIT
export PROGRAM="$PWD/tmp/main" PORT="${PORT:-8099}"
for script in full_size long_history brought_in far_start; do
  DATA="$data/$script" URL="http://127.0.0.1:$PORT" stet run "slow/$script.stet"
done

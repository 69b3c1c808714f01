#!/bin/sh
# Runs each of test/flood.sh's floods for 90 seconds. Run `stet build` first.
cd "$(dirname "$0")/.." || exit
export PROGRAM="${PROGRAM:-tmp/main}" PORT="${PORT:-8099}" FLOOD_SECONDS=90
FLOODS="same_name standing_yes new_names long_names" exec test/flood.sh

#!/bin/sh
# Runs every shape of day in test/largest_day.py, which would take the gate over a minute.
set -e
cd "$(dirname "$0")/.."
stet build
folder=$(mktemp -d)
trap 'rm -r "$folder"' EXIT
export PORT="${PORT:-8089}"
DATA="$folder/data" PROGRAM=tmp/main URL="http://127.0.0.1:$PORT" python3 test/largest_day.py --every-shape

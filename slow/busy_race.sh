#!/bin/sh
# test/busy_race.py, with 50,000 runners and 500,000 readings. It needs what largest.sh does.
set -e
exec "$(dirname "$0")/../test/busy_race.py" --runners 50000

#!/bin/sh
# test/busy_race.sh, with 50,000 runners and 500,000 readings. It needs what largest.sh does.
set -e
SCENE=busy_race exec "$(dirname "$0")/../test/marathon.py" 50000 10 150

#!/bin/sh
# Mats and people who keep refreshing don't starve ten swaps, and no batch waits for them all.
set -e
SCENE=busy_race exec "$(dirname "$0")/marathon.py"

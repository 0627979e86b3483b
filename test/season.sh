#!/bin/sh
# Searches are quick in the 16th race of 20,000 runners, and don't hold up a reading. It needs psql.
set -e
SCENE=season exec "$(dirname "$0")/marathon.py" 20000 4 150

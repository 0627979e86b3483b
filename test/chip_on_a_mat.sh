#!/bin/sh
# A runner can be looked up after their chip has been read a million times.
set -e
SCENE=chip_on_a_mat exec "$(dirname "$0")/marathon.py"

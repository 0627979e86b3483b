#!/bin/sh
# One copy of the server shows no winner whom another's correction then replaces with no referee.
set -e
SCENE=two_copies exec "$(dirname "$0")/marathon.py"

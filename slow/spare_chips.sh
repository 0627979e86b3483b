#!/bin/sh
# A box of spare chips doesn't fill an event, at the real quotas. It needs what largest.sh does.
set -e
SCENE=spare_chips exec "$(dirname "$0")/../test/marathon.py"

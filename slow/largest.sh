#!/bin/sh
# The largest event that the quotas allow: 100,000 runners and 3,000,000 readings. It needs PROGRAM,
# PORT and an empty database in DATABASE_URL, as the scripts in test/ do.
set -e
exec "$(dirname "$0")/../test/marathon.py" --runners 100000 --checkpoints 30 --fastest-pace 3600

#!/bin/sh
# The largest event that the quotas allow: 100,000 runners and 3,000,000 readings. It needs PROGRAM,
# PORT, URL and an empty database in DATABASE_URL, as the scripts in test/ do.
set -e
exec "$(dirname "$0")/../test/marathon.py" 100000 30 3600

#!/bin/sh
# A new race needs no upkeep of the database, whatever races came before it. It needs psql.
set -e
for sizes in '[2, 2, 2]' '[60]' "[$(seq -s , 1 80)]" '[5000, 5000, 5000]' '[3, 10000, 300]'; do
  echo "After races of $sizes runners:"
  SCENE=history HISTORY=$sizes "$(dirname "$0")/marathon.py" 5000 4 150
  psql -Xq "$DATABASE_URL" -c 'set client_min_messages = warning; drop owned by current_user'
done

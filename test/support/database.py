"""Reaches the server's database directly, with psql."""
import os
import subprocess
from contextlib import redirect_stdout

TABLES = ["runner", "bib", "chip", "reading"]


def sql(statement):
    assert subprocess.call(["psql", "-Xq", os.environ["DATABASE_URL"], "-c", statement]) == 0


def run_earlier_races(staff, marathons):
    """Has Postgres analyze these races, as it would between two, and none that comes after them."""
    for table in TABLES:
        sql(f"alter table {table} set (autovacuum_enabled = false)")
    with redirect_stdout(None):
        for marathon in marathons:
            marathon.run(staff)
    sql(f"vacuum analyze {', '.join(TABLES)}")


def analyze():
    sql(f"analyze {', '.join(TABLES)}")


def drop_everything():
    sql("set client_min_messages = warning; drop owned by current_user")

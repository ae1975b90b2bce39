"""Plays the scorer for two minutes, for the teams in roster.csv. Usage: scorer.py FEED"""
import random
import sys
import time
from datetime import datetime, timedelta, timezone

court = {"HAW": ["0", "3", "11", "23", "34"], "OWL": ["00", "7", "13", "23", "50"]}
bench = {"HAW": ["5", "33", "42"], "OWL": ["2", "21", "32"]}


def add(*words):
    """Opens the feed for each line, since an editor's save may have replaced the file."""
    with open(sys.argv[1], "a") as feed:
        print(*words, file=feed)


for team, numbers in court.items():
    add("lineup", team, *numbers)

for team in ["HAW", "OWL"] * 3:
    time.sleep(5)
    start = datetime.now(timezone.utc) + timedelta(seconds=7)
    end = start + timedelta(seconds=6)
    add("replay", start.isoformat(), end.isoformat())
    time.sleep(15)
    off = court[team].pop(random.randrange(5))
    on = bench[team].pop(0)
    court[team].append(on)
    bench[team].append(off)
    add("sub", team, off, on)

"""Plays the scorer for two minutes, for the teams in roster.csv. Usage: scorer.py FEED"""
import random
import sys
import time
from datetime import datetime, timedelta, timezone

court = {"HAW": ["0", "3", "11", "23", "34"], "OWL": ["00", "7", "13", "23", "50"]}
bench = {"HAW": ["5", "33", "42"], "OWL": ["2", "21", "32"]}

with open(sys.argv[1], "a", buffering=1) as feed:
    for team, numbers in court.items():
        print("lineup", team, *numbers, file=feed)

    for team in ["HAW", "OWL"] * 3:
        time.sleep(5)
        start = datetime.now(timezone.utc) + timedelta(seconds=7)
        end = start + timedelta(seconds=6)
        print("replay", start.isoformat(), end.isoformat(), file=feed)
        time.sleep(15)
        off = court[team].pop(random.randrange(5))
        on = bench[team].pop(0)
        court[team].append(on)
        bench[team].append(off)
        print("sub", team, off, on, file=feed)

#!/usr/bin/env python3
"""Runs the demo's scorer, and at each of its pauses replaces the feed, as many editors do."""
import runpy
import sys
import tempfile
from pathlib import Path
from unittest.mock import patch

with tempfile.TemporaryDirectory() as folder:
    feed, draft = Path(folder, "feed.txt"), Path(folder, "draft.txt")

    def save_over_feed(_seconds):
        draft.write_text(feed.read_text())
        draft.replace(feed)

    sys.argv = ["scorer.py", str(feed)]
    with patch("time.sleep", save_over_feed):
        runpy.run_path(str(Path(__file__).parent.parent / "demo" / "scorer.py"))

    kinds = [line.split()[0] for line in feed.read_text().splitlines()]
    assert kinds == ["lineup"] * 2 + ["replay", "sub"] * 6, kinds

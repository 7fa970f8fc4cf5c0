#!/usr/bin/env python3
# Kills the built publisher again and again as it switches live stories to their updates, while
# inotify shows what enters the titles and a reader keeps fetching them. A slow machine can only
# make things late, which this allows.
import os
import pathlib
import random
import time

from newsroom import embargo, running, stamp, write_draft
from witness import Witness

TITLES = ["herald", "post", "sun"]
LIVE = TITLES[:2]  # The update adds the Sun.
STORIES = [f"story-{n}" for n in range(30)]
HEAD_START = 2


def hand_in(command, story, version, titles, release, **terms):
    files = ["index.html", f"{version}.txt"]
    embargoes = dict.fromkeys(titles, {"embargo": stamp(release)})
    write_draft(story, embargoes, dict.fromkeys(files, version), files=files, **terms)
    embargo(command, "draft")


switched = set()
last_preview = {}


# This fails if a live story is missing even for an instant.
def read_everything():
    for story in STORIES:
        for title in LIVE:
            now = time.time()
            folder = f"site/public/{title}/{story}"
            os.stat(folder)
            try:
                version = pathlib.Path(folder, "index.html").read_text()
            except FileNotFoundError:  # The reader was in the old folder as that was deleted.
                version = pathlib.Path(folder, "index.html").read_text()
            if version == "full":
                switched.add((title, story))
            else:
                assert (title, story) not in switched, (title, story)
                last_preview[title, story] = now


def run_for(seconds):
    with running("run") as publisher:
        end = time.time() + seconds
        while time.time() < end:
            assert publisher.poll() is None
            read_everything()


embargo("init", *TITLES)
witness = Witness(TITLES)
for story in STORIES:
    hand_in("submit", story, "preview", LIVE, 0)
embargo("catch-up")
read_everything()
release = time.time() + 3
head_start = {"title": "herald", "length": f"{HEAD_START}s"}
for story in STORIES:
    hand_in("schedule", story, "full", TITLES, release, head_start=head_start)
run_for(release - time.time() - 0.3)

# The publisher is down at the embargo, and then keeps crashing as it catches up.
time.sleep(1.3)
read_everything()
longest = 0.03
while "update:" in embargo("status"):
    assert time.time() < release + 50
    run_for(random.uniform(0, longest))
    longest *= 1.02
embargo("catch-up")
witness.catch_up()

for title, story, file, when in witness.files:
    if file == "full.txt":
        assert when >= release, (title, story, when)
        assert title == "herald" or when >= last_preview["herald", story] + HEAD_START, (story, when)
assert not witness.changes, witness.changes

# Each folder came in whole, once for each version.
assert len(witness.arrivals) == len(STORIES) * (len(LIVE) + len(TITLES))
for title in TITLES:
    for story in STORIES:
        assert set(os.listdir(f"site/public/{title}/{story}")) == {"index.html", "full.txt"}
        assert any(seen[:3] == (title, story, "full.txt") for seen in witness.files)
status = embargo("status")
assert "OVERDUE" not in status and status.count("; updated at ") == len(STORIES) * len(LIVE)

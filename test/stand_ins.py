#!/usr/bin/env python3
# Kills the built publisher again and again as licenses begin and end, while a reader keeps fetching
# the pictures, and then changes a large story's pictures. A slow machine can only make things late,
# which this allows.
import os
import pathlib
import random
import time

from newsroom import embargo, running, stamp, write_draft
from witness import Witness

STORIES = [f"story-{n}" for n in range(20)]
YEAR = 365 * 24 * 3600


def submit(story, embargoes, pictures, begins, ends):
    terms = {"from": stamp(begins), "until": stamp(ends), "stand_in": "logo.jpg"}
    write_draft(
        story,
        {title: {"embargo": stamp(at)} for title, at in embargoes.items()},
        {file: file for file in ["index.html", "logo.jpg"] + pictures},
        pictures=dict.fromkeys(pictures, terms),
    )
    embargo("submit", "draft")


def edition(title, story):
    folder = pathlib.Path("site/public", title, story)
    return {file.name: file.read_text() for file in folder.iterdir()}


def read_pictures(begins):
    for story in STORIES:
        folder = f"site/public/herald/{story}"
        os.stat(folder)  # The picture may be missing for a moment, but the story may not.
        try:
            held = pathlib.Path(folder, "minister.jpg").read_text()
        except FileNotFoundError:
            continue
        assert held == "logo.jpg" or (held == "minister.jpg" and time.time() >= begins), story


embargo("init", "herald", "post")
witness = Witness(["herald", "post"])
begins = time.time() + 3
ends = begins + 2
for story in STORIES:
    submit(story, {"herald": 0, "post": ends + YEAR}, ["minister.jpg"], begins, ends)
embargo("catch-up")

while time.time() < ends + 0.5:
    with running("run") as publisher:
        kill_at = time.time() + random.uniform(0, 0.1)
        while time.time() < kill_at:
            assert publisher.poll() is None
            read_pictures(begins)
embargo("catch-up")
witness.catch_up()

assert not witness.changes, witness.changes
assert {title for title, _, _ in witness.arrivals} == {"herald"}
assert {file for _, _, file, _ in witness.files} == {"index.html", "minister.jpg"}
for story in STORIES:
    assert edition("herald", story) == {"index.html": "index.html", "minister.jpg": "logo.jpg"}

# Many pictures share one stand-in in many titles, until a correction renews their licenses.
titles = [f"title-{n}" for n in range(40)]
pictures = [f"{n}.jpg" for n in range(200)]
embargo("init", *titles)
for until, held in [(ends, ["logo.jpg"] * len(pictures)), (ends + YEAR, pictures)]:
    submit("gallery", dict.fromkeys(titles, 0), pictures, begins, until)
    embargo("catch-up")
    for title in titles:
        assert edition(title, "gallery") == {"index.html": "index.html"} | dict(zip(pictures, held))
    assert "OVERDUE" not in embargo("status")

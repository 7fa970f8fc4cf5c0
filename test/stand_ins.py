#!/usr/bin/env python3
# Kills the built publisher again and again as licenses begin and end, while a reader keeps fetching
# the pictures, and then changes a large story's pictures. A slow machine can only make things late,
# which this allows.
import datetime
import json
import os
import pathlib
import random
import subprocess
import time

from witness import Witness

COMMAND = [os.environ["PROGRAM"], "--site", "site"]
STORIES = [f"story-{n}" for n in range(20)]
YEAR = 365 * 24 * 3600


def embargo(*arguments):
    return subprocess.check_output(COMMAND + list(arguments), text=True)


def stamp(seconds):
    return datetime.datetime.fromtimestamp(seconds, datetime.timezone.utc).isoformat()


def submit(story, embargoes, pictures, begins, ends):
    terms = {"from": stamp(begins), "until": stamp(ends), "stand_in": "logo.jpg"}
    plan = {
        "story": story,
        "files": ["index.html"],
        "pictures": dict.fromkeys(pictures, terms),
        "titles": {title: {"embargo": stamp(at)} for title, at in embargoes.items()},
    }
    pathlib.Path("draft/plan.json").write_text(json.dumps(plan))
    for file in ["index.html", "logo.jpg"] + pictures:
        pathlib.Path("draft", file).write_text(file)
    embargo("submit", "draft")


def edition(title, story):
    folder = pathlib.Path("site/public", title, story)
    return {file.name: file.read_text() for file in folder.iterdir()}


def read_pictures(begins):
    for story in STORIES:
        folder = f"site/public/herald/{story}"
        os.stat(folder)  # The picture may be missing for a moment, but the story may not.
        try:
            held = pathlib.Path(folder, "minister.jpg").read_text()
        except FileNotFoundError:
            continue
        assert held == "logo.jpg" or (held == "minister.jpg" and time.time() >= begins), story


os.mkdir("draft")
embargo("init", "herald", "post")
witness = Witness(["herald", "post"])
begins = time.time() + 3
ends = begins + 2
for story in STORIES:
    submit(story, {"herald": 0, "post": ends + YEAR}, ["minister.jpg"], begins, ends)
embargo("catch-up")

while time.time() < ends + 0.5:
    publisher = subprocess.Popen(COMMAND + ["run"], stdout=subprocess.DEVNULL)
    try:
        kill_at = time.time() + random.uniform(0, 0.1)
        while time.time() < kill_at:
            assert publisher.poll() is None
            read_pictures(begins)
    finally:
        publisher.kill()
        publisher.wait()
embargo("catch-up")
witness.catch_up()

assert not witness.changes, witness.changes
assert {title for title, _, _ in witness.arrivals} == {"herald"}
assert {file for _, _, file, _ in witness.files} == {"index.html", "minister.jpg"}
for story in STORIES:
    assert edition("herald", story) == {"index.html": "index.html", "minister.jpg": "logo.jpg"}

# Many pictures share one stand-in in many titles, until a correction renews their licenses.
titles = [f"title-{n}" for n in range(40)]
pictures = [f"{n}.jpg" for n in range(200)]
embargo("init", *titles)
for until, held in [(ends, ["logo.jpg"] * len(pictures)), (ends + YEAR, pictures)]:
    submit("gallery", dict.fromkeys(titles, 0), pictures, begins, until)
    embargo("catch-up")
    for title in titles:
        assert edition(title, "gallery") == {"index.html": "index.html"} | dict(zip(pictures, held))
    assert "OVERDUE" not in embargo("status")

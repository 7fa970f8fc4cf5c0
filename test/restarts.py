#!/usr/bin/env python3
# Kills the built publisher again and again across real embargoes, while inotify shows the names
# that enter a title's folder or a story's. A slow machine can only make things late, which this
# allows.
import collections
import os
import pathlib
import random
import time

from newsroom import embargo, running, stamp, write_draft
from witness import Witness

TITLES = ["herald", "post"]
GALLERIES = [f"gallery-{n}" for n in range(10)]  # These gain a picture after they're published.
STORIES = [f"story-{n}" for n in range(40)] + GALLERIES
HEAD_START = 2
LATE_PICTURE = 6


def submit(story, release):
    licenses = {
        "photo.jpg": (0, release + 3),
        "ended.jpg": (0, release),
        "late.jpg": (release + (LATE_PICTURE if story in GALLERIES else 86400), release + 99999),
    }
    write_draft(
        story,
        {title: {"embargo": stamp(release)} for title in TITLES},
        dict.fromkeys(["index.html", "notes.txt", *licenses], story),
        pictures={file: {"from": stamp(a), "until": stamp(b)} for file, (a, b) in licenses.items()},
        head_start={"title": "herald", "length": f"{HEAD_START}s"},
    )
    embargo("submit", "draft")


def run_until(is_done):
    with running("run") as publisher:
        deadline = time.time() + 50
        while not is_done():
            assert time.time() < deadline and publisher.poll() is None
            time.sleep(0.002)


def editions():
    return [pathlib.Path("site/public", title, story) for title in TITLES for story in STORIES]


def is_final(folder):
    expected = {"index.html", "late.jpg"} if folder.name in GALLERIES else {"index.html"}
    return folder.exists() and set(os.listdir(folder)) == expected


embargo("init", *TITLES)
witness = Witness(TITLES)
release = time.time() + 4
for story in STORIES + ["withdrawn"]:
    submit(story, release)
submit("tomorrow", release + 86400)
embargo("withdraw", "withdrawn")
run_until(lambda: time.time() > release - 0.5)

# The publisher is down at the embargo, and then keeps crashing as it catches up.
time.sleep(1.5)
last_absent = dict.fromkeys(STORIES, release)
for _ in range(60):
    now = time.time()
    for story in set(STORIES) - set(os.listdir("site/public/herald")):
        last_absent[story] = now
    end = now + random.uniform(0, 0.04)
    run_until(lambda: time.time() > end)
    for folder in editions():
        assert not folder.exists() or (folder / "index.html").read_text() == folder.name

run_until(lambda: all(is_final(folder) for folder in editions()))
witness.catch_up()

# A gallery's folder is replaced once for its late picture, unless it had that from the start.
arrivals = collections.Counter((title, name) for title, name, _ in witness.arrivals)
for folder in editions():
    count = arrivals[folder.parent.name, folder.name]
    assert count == 1 or (count == 2 and folder.name in GALLERIES), (folder, count)
for title, name, when in witness.arrivals:
    assert name in STORIES and when >= release, (title, name, when)
    assert title == "herald" or when >= last_absent[name] + HEAD_START, (name, when)
for title, name, file, when in witness.files:
    is_late_picture = file == "late.jpg" and name in GALLERIES and when >= release + LATE_PICTURE
    assert file in ["index.html", "photo.jpg"] or is_late_picture, (title, name, file, when)
assert not witness.changes, witness.changes
assert "OVERDUE" not in embargo("status")

# The witness has looked into every edition, and it does see a file that's there for an instant.
seen = {(title, name) for title, name, file, _ in witness.files if file == "index.html"}
assert seen == set(arrivals)
for folder in editions():
    (folder / ".planted").touch()
    (folder / ".planted").unlink()
witness.catch_up()
assert {(title, name) for title, name, file, _ in witness.changes if file == ".planted"} == seen

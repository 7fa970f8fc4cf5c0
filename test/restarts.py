#!/usr/bin/env python3
# Kills the built publisher again and again across real embargoes, while inotify shows every name
# that enters a public folder. A slow machine can only make things late, which this allows.
import ctypes
import datetime
import json
import os
import pathlib
import random
import struct
import subprocess
import threading
import time

COMMAND = [os.environ["PROGRAM"], "--site", "site"]
TITLES = ["herald", "post"]
STORIES = [f"story-{n}" for n in range(40)]
HEAD_START = 2
IN_MOVED_TO, IN_CREATE = 0x80, 0x100

arrivals = []  # (title, name, time)


def embargo(*arguments):
    return subprocess.check_output(COMMAND + list(arguments), text=True)


def stamp(seconds):
    return datetime.datetime.fromtimestamp(seconds, datetime.timezone.utc).isoformat()


def submit(story, release):
    plan = {
        "story": story,
        "files": ["index.html"],
        "pictures": {"photo.jpg": {"from": stamp(0), "until": stamp(release + 3)}},
        "titles": {title: {"embargo": stamp(release)} for title in TITLES},
        "head_start": {"title": "herald", "length": f"{HEAD_START}s"},
    }
    for file, text in [("plan.json", json.dumps(plan)), ("index.html", story), ("photo.jpg", "")]:
        pathlib.Path("draft", file).write_text(text)
    embargo("submit", "draft")


def start_watching():
    libc = ctypes.CDLL(None)
    watcher = libc.inotify_init()
    titles = {}
    for title in TITLES:
        path = f"site/public/{title}".encode()
        titles[libc.inotify_add_watch(watcher, path, IN_MOVED_TO | IN_CREATE)] = title

    def watch():
        while events := os.read(watcher, 65536):
            while events:
                watch_id, _, _, size = struct.unpack_from("iIII", events)
                name = events[16 : 16 + size].rstrip(b"\0").decode()
                arrivals.append((titles[watch_id], name, time.time()))
                events = events[16 + size :]

    threading.Thread(target=watch, daemon=True).start()


def run_until(is_done):
    publisher = subprocess.Popen(COMMAND + ["run"], stdout=subprocess.DEVNULL)
    try:
        deadline = time.time() + 50
        while not is_done():
            assert time.time() < deadline and publisher.poll() is None
            time.sleep(0.002)
    finally:
        publisher.kill()
        publisher.wait()


def editions():
    return [pathlib.Path("site/public", title, story) for title in TITLES for story in STORIES]


os.mkdir("draft")
embargo("init", *TITLES)
start_watching()
release = time.time() + 4
for story in STORIES + ["withdrawn"]:
    submit(story, release)
submit("tomorrow", release + 86400)
embargo("withdraw", "withdrawn")
run_until(lambda: time.time() > release - 0.5)

# The publisher is down at the embargo, and then keeps crashing as it catches up.
time.sleep(1.5)
last_absent = dict.fromkeys(STORIES, release)
for _ in range(60):
    now = time.time()
    for story in set(STORIES) - set(os.listdir("site/public/herald")):
        last_absent[story] = now
    end = now + random.uniform(0, 0.04)
    run_until(lambda: time.time() > end)
    for folder in editions():
        assert not folder.exists() or (folder / "index.html").read_text() == folder.name

run_until(
    lambda: len(arrivals) >= len(editions())
    and all(folder.exists() and os.listdir(folder) == ["index.html"] for folder in editions())
)
assert len(arrivals) == len(editions()), arrivals
for title, name, when in arrivals:
    assert name in STORIES and when >= release, (title, name, when)
    assert title == "herald" or when >= last_absent[name] + HEAD_START, (name, when)
assert "OVERDUE" not in embargo("status")

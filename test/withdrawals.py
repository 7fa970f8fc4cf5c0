#!/usr/bin/env python3
# Withdraws stories on a real disk while no byte can be written, or while their lock is held.
import fcntl
import os
import pathlib
import resource

from newsroom import embargo, write_draft

# These are as long as names can be, and differ only at their ends.
TITLES = ["t" * 254 + end for end in "ab"]
ON_FULL_DISK, LOCKED, KEPT = ["s" + "é" * 124 + end for end in "abc"]


def forbid_writes():
    resource.setrlimit(resource.RLIMIT_FSIZE, (0, 0))


def shown():
    return [set(os.listdir(f"site/public/{title}")) for title in TITLES]


embargo("init", *TITLES)
for story in [ON_FULL_DISK, LOCKED, KEPT]:
    terms = dict.fromkeys(TITLES, {"embargo": "2020-01-01T00:00:00Z"})
    write_draft(story, terms, {"index.html": "news"})
    embargo("submit", "draft")
embargo("catch-up")
backup = {record: record.read_bytes() for record in pathlib.Path("site/private/records").iterdir()}

printed = embargo("withdraw", ON_FULL_DISK, "--title", TITLES[0], preexec_fn=forbid_writes)
assert printed.startswith(f"{ON_FULL_DISK}: withdrawn from {TITLES[0]}\n")

lock = os.open(f"site/private/stories/{LOCKED}", os.O_RDONLY)
fcntl.flock(lock, fcntl.LOCK_EX)
assert embargo("withdraw", LOCKED, timeout=15).startswith(f"{LOCKED}: withdrawn from every title\n")
os.close(lock)

expected = [{KEPT}, {KEPT, ON_FULL_DISK}]
assert shown() == expected
for record, saved in backup.items():
    record.write_bytes(saved)
assert embargo("catch-up") == "" and shown() == expected
assert embargo("status").count(": withdrawn at ") == 3

# Records what enters the public folders of the site in site/, as inotify reports it.
import contextlib
import ctypes
import os
import select
import struct
import threading
import time

IN_MODIFY, IN_MOVED_TO, IN_CREATE, IN_Q_OVERFLOW = 0x2, 0x80, 0x100, 0x4000
EVENTS = IN_MODIFY | IN_MOVED_TO | IN_CREATE
libc = ctypes.CDLL(None)


class Witness:
    """Each time is when the witness heard of an event, so it's never too early."""

    def __init__(self, titles):
        self.arrivals = []  # (title, name, time) of whatever enters a title's folder
        self.files = []  # (title, story, file, time) of what a story's folder arrives with
        self.changes = []  # the same, of what's made or written in one that's already public
        self.inotify = libc.inotify_init1(os.O_NONBLOCK | os.O_CLOEXEC)
        self.titles = {self.watch(f"site/public/{title}"): title for title in titles}
        self.editions = {}

        # A watch follows its folder through a rename. Watching folders while they're still private
        # leaves no gap just after one goes public.
        self.private = {self.watch("site/private/stories"): "site/private/stories"}
        self.turn = threading.Lock()
        self.thread = threading.Thread(target=self.follow, daemon=True)
        self.thread.start()

    def watch(self, path):
        return libc.inotify_add_watch(self.inotify, path.encode(), EVENTS)

    def follow(self):
        while select.select([self.inotify], [], []):
            self.catch_up()

    def catch_up(self):
        assert self.thread.is_alive(), "the witness has failed"
        with self.turn, contextlib.suppress(BlockingIOError):
            while events := os.read(self.inotify, 65536):
                while events:
                    watch_id, mask, _, size = struct.unpack_from("iIII", events)
                    assert not mask & IN_Q_OVERFLOW, "events were lost"
                    if mask & EVENTS:
                        self.note(watch_id, events[16 : 16 + size].rstrip(b"\0").decode())
                    events = events[16 + size :]

    def note(self, watch_id, name):
        if watch_id in self.titles:
            self.note_arrival(self.titles[watch_id], name)
        elif watch_id in self.editions:
            self.changes.append((*self.editions[watch_id], name, time.time()))
        elif watch_id in self.private:
            path = f"{self.private[watch_id]}/{name}"
            if name == "staging":
                self.watch(path)
            elif name != "revisions":
                self.private[self.watch(path)] = path

    def note_arrival(self, title, name):
        self.arrivals.append((title, name, time.time()))
        path = f"site/public/{title}/{name}"
        self.editions[self.watch(path)] = (title, name)
        with contextlib.suppress(FileNotFoundError, NotADirectoryError):
            self.files += [(title, name, file, time.time()) for file in os.listdir(path)]

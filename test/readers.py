#!/usr/bin/env python3
# The rules hold whatever the reader of the reports does. Each case has a site of its own.
import concurrent.futures
import contextlib
import os
import pathlib
import select
import socket
import time

from newsroom import embargo, running, stamp, write_draft

TITLES = ["herald", "post"]
STORIES = [f"story-{n}" for n in range(5)]
PATIENCE = 30


def wait_until(is_done):
    deadline = time.time() + PATIENCE
    while not is_done():
        assert time.time() < deadline
        time.sleep(0.01)


class Site:
    def __init__(self, name):
        self.path = pathlib.Path(name)
        self.run("init", *TITLES)

    def run(self, *arguments):
        return embargo(*arguments, site=self.path)

    def start(self, output, *arguments):
        """Both of the command's streams go to the output."""
        return running(*arguments, site=self.path, stdout=output, stderr=output)

    def submit(self, story, expires=4e9):
        terms = {"embargo": stamp(0), "expires": stamp(expires)}
        draft = f"{self.path}-draft"
        write_draft(story, dict.fromkeys(TITLES, terms), {"index.html": story}, draft)
        self.run("submit", draft)

    def editions(self):
        return [name for title in TITLES for name in os.listdir(self.path / "public" / title)]

    def add_damaged_record(self):
        """Its problem is logged before any other story has had its turn."""
        (self.path / "private/records/damaged.json").write_text("")

    def leave_expired_stories(self):
        expires = time.time() + 3
        for story in STORIES:
            self.submit(story, expires)
        self.run("catch-up")
        time.sleep(max(expires - time.time(), 0))
        return len(self.editions())


def fill(reader, writer):
    os.set_blocking(writer, False)
    for size in [4096, 1]:
        with contextlib.suppress(BlockingIOError):
            while os.write(writer, b"\n" * size):
                pass
    os.set_blocking(writer, True)
    return reader, writer


def full_pipe():
    return fill(*os.pipe())


def full_socket():
    return fill(*(end.detach() for end in socket.socketpair()))


def closed_pipe():
    reader, writer = os.pipe()
    os.close(reader)
    return None, writer


def full_disk():
    return None, os.open("/dev/full", os.O_WRONLY)


def finish(process, reader, writer):
    """Reads at last, if there's a reader, and returns the lines."""
    os.close(writer)
    lines = [] if reader is None else [line for line in open(reader) if line != "\n"]
    process.wait(PATIENCE)
    return lines


def publisher_follows_the_clock(site, reader, writer):
    site.add_damaged_record()
    site.submit("lasting")
    with site.start(writer, "run") as process:
        wait_until(lambda: site.editions() == ["lasting"] * 2)
        site.submit("lasting", expires=time.time() + 2)
        wait_until(lambda: site.editions() == [])
        process.terminate()
        assert process.wait(PATIENCE) == 1


def withdrawal_is_carried_out(site, reader, writer):
    site.submit("budget")
    site.run("catch-up")
    with site.start(writer, "withdraw", "budget") as process:
        wait_until(lambda: site.editions() == [])
        site.run("catch-up")  # So it holds no lock while it waits for its reader.
        lines = finish(process, reader, writer)
        assert (process.returncode, len(lines)) == ((1, 0) if reader is None else (0, 3)), lines


def catch_up_takes_everything_down(site, reader, writer):
    expired = site.leave_expired_stories()
    site.add_damaged_record()
    with site.start(writer, "catch-up") as process:
        wait_until(lambda: site.editions() == [])
        lines = finish(process, reader, writer)
        assert process.returncode == 1
        if reader is not None:
            assert sum("taken down" in line for line in lines) == expired, lines
            assert sum("is damaged" in line for line in lines) == 1, lines


def delays_are_reported_after_a_kill(site, reader, writer):
    site.submit("budget")
    with site.start(writer, "run"):
        wait_until(lambda: site.run("status").count("after its embargo") == 2)
    assert site.run("catch-up").count("budget: published") == 2
    assert site.run("catch-up") == ""


def reader_that_returns_hears_the_publisher(site, reader, writer):
    site.submit("budget")
    with site.start(writer, "run"):
        wait_until(lambda: len(site.editions()) == 2)
        heard = b""
        while b"post/budget: published" not in heard:
            assert select.select([reader], [], [], PATIENCE)[0], heard.strip()
            heard += os.read(reader, 65536)


CASES = [
    publisher_follows_the_clock,
    withdrawal_is_carried_out,
    catch_up_takes_everything_down,
    delays_are_reported_after_a_kill,
]
OUTPUTS = [full_pipe, full_socket, closed_pipe, full_disk]


def try_case(case, output):
    try:
        case(Site(f"{case.__name__}-{output.__name__}"), *output())
    except Exception as problem:
        raise AssertionError(f"{case.__name__} failed with a {output.__name__}") from problem


with concurrent.futures.ThreadPoolExecutor(len(OUTPUTS)) as pool:
    attempts = [pool.submit(try_case, case, output) for case in CASES for output in OUTPUTS]
    attempts.append(pool.submit(try_case, reader_that_returns_hears_the_publisher, full_pipe))
    for attempt in attempts:
        attempt.result()

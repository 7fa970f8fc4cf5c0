#!/usr/bin/env python3
# Puts a copy in the site's place while the publisher runs, and a story is about to expire.
import os
import subprocess
import time

from newsroom import embargo, running, stamp, write_draft


def check(folder, setup, replacement):
    os.mkdir(folder)
    subprocess.check_call(setup, shell=True, cwd=folder)
    embargo("init", "herald", "post", cwd=folder)
    terms = {"embargo": "2020-01-01T00:00:00Z", "expires": stamp(int(time.time()) + 4)}
    write_draft("b", {"herald": terms, "post": terms}, {"index.html": "news"}, f"{folder}/draft")
    embargo("submit", "draft", cwd=folder)

    pipes = {"stdout": subprocess.PIPE, "stderr": subprocess.PIPE}
    with running("run", cwd=folder, **pipes) as publisher:
        assert "herald/b: " in publisher.stdout.readline()
        subprocess.check_call(replacement, shell=True, cwd=folder)
        _, problems = publisher.communicate(timeout=5)
        assert publisher.returncode == 1 and "no longer leads to" in problems, problems


# The lock keeps the publisher from changing what `cp` is reading.
check("folder", "mkdir site", "mv site old; flock old/private/stories/b cp -a old site")
check("link", "mkdir old new; ln -s old site", "ln -s new next; mv -T next site")

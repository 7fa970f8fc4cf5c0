#!/usr/bin/env python3
# Puts a copy in the site's place while the publisher runs, and a story is about to expire.
import json
import os
import pathlib
import subprocess
import time

COMMAND = [os.environ["PROGRAM"], "--site", "site"]


def check(folder, setup, replacement):
    os.makedirs(f"{folder}/draft")
    subprocess.check_call(setup, shell=True, cwd=folder)
    subprocess.check_call(COMMAND + ["init", "herald", "post"], cwd=folder)
    expiry = time.strftime("%Y-%m-%dT%H:%M:%SZ", time.gmtime(time.time() + 4))
    terms = {"embargo": "2020-01-01T00:00:00Z", "expires": expiry}
    plan = {"story": "b", "files": ["index.html"], "titles": {"herald": terms, "post": terms}}
    pathlib.Path(f"{folder}/draft/plan.json").write_text(json.dumps(plan))
    pathlib.Path(f"{folder}/draft/index.html").write_text("news")
    subprocess.check_call(COMMAND + ["submit", "draft"], cwd=folder)

    pipes = {"stdout": subprocess.PIPE, "stderr": subprocess.PIPE}
    publisher = subprocess.Popen(COMMAND + ["run"], cwd=folder, text=True, **pipes)
    try:
        assert "herald/b: " in publisher.stdout.readline()
        subprocess.check_call(replacement, shell=True, cwd=folder)
        _, problems = publisher.communicate(timeout=5)
        assert publisher.returncode == 1 and "no longer leads to" in problems, problems
    finally:
        publisher.kill()


# The lock keeps the publisher from changing what `cp` is reading.
check("folder", "mkdir site", "mv site old; flock old/private/stories/b cp -a old site")
check("link", "mkdir old new; ln -s old site", "ln -s new next; mv -T next site")

# Helpers for the scripts that run the built program. The site is in site/, unless one is given.
import contextlib
import datetime
import json
import os
import pathlib
import subprocess


def command(*arguments, site="site"):
    return [os.environ["PROGRAM"], "--site", site, *arguments]


def embargo(*arguments, site="site", **options):
    """Runs a command that has to succeed, and returns what it printed."""
    return subprocess.check_output(command(*arguments, site=site), encoding="utf-8", **options)


@contextlib.contextmanager
def running(*arguments, site="site", stdout=subprocess.DEVNULL, **options):
    """Starts a command, and kills it when the block ends."""
    process = subprocess.Popen(command(*arguments, site=site), stdout=stdout, text=True, **options)
    try:
        yield process
    finally:
        process.kill()
        process.wait()


def stamp(seconds):
    return datetime.datetime.fromtimestamp(seconds, datetime.timezone.utc).isoformat()


def write_draft(story, titles, texts, folder="draft", **fields):
    """Writes the plan, and then each file's text. Unless `files` is given, it lists index.html."""
    plan = {"story": story, "files": ["index.html"], "titles": titles} | fields
    os.makedirs(folder, exist_ok=True)
    for file, text in ({"plan.json": json.dumps(plan)} | texts).items():
        pathlib.Path(folder, file).write_text(text)

#!/usr/bin/env python3
# Saves a story's next version into its folder while the preview's video is being copied.
import glob
import os
import pathlib
import signal
import subprocess

from newsroom import embargo, running, write_draft


# Both versions have the same sizes and dates, as after `cp -p` from a reproducible export.
def save_version(year, text):
    terms = dict.fromkeys(["herald", "post"], {"embargo": f"{year}-01-01T00:00:00Z"})
    write_draft("b", terms, {"index.html": text}, files=["video.mp4", "index.html"])
    for path in ["draft/plan.json", "draft/index.html"]:
        os.utime(path, (0, 0))


embargo("init", "herald", "post")
save_version(2020, "preview")
pathlib.Path("draft/video.mp4").write_bytes(bytes(100_000_000))

with running("submit", "draft", stderr=subprocess.PIPE) as submission:
    while submission.poll() is None and not glob.glob("site/private/stories/b/revisions/*"):
        pass
    submission.send_signal(signal.SIGSTOP)
    save_version(2090, "secrets")
    submission.send_signal(signal.SIGCONT)
    _, problems = submission.communicate()

embargo("catch-up")
shown = [page.read_text() for page in pathlib.Path("site/public").glob("*/b/index.html")]
if submission.returncode == 0:
    assert shown == ["preview", "preview"], shown
else:
    assert submission.returncode == 1 and "changed" in problems, problems
    assert "index.html" in problems or "plan.json" in problems, problems
    assert shown == os.listdir("site/private/records") == []
    assert os.listdir("site/private/stories/b/revisions") == []

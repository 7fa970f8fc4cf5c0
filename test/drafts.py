#!/usr/bin/env python3
# Saves a story's next version into its folder while the preview's video is being copied.
import glob
import json
import os
import pathlib
import signal
import subprocess

COMMAND = [os.environ["PROGRAM"], "--site", "site"]


# Both versions have the same sizes and dates, as after `cp -p` from a reproducible export.
def save_version(year, text):
    terms = dict.fromkeys(["herald", "post"], {"embargo": f"{year}-01-01T00:00:00Z"})
    plan = {"story": "b", "files": ["video.mp4", "index.html"], "titles": terms}
    for path, contents in [("draft/plan.json", json.dumps(plan)), ("draft/index.html", text)]:
        pathlib.Path(path).write_text(contents)
        os.utime(path, (0, 0))


subprocess.check_call(COMMAND + ["init", "herald", "post"])
os.mkdir("draft")
pathlib.Path("draft/video.mp4").write_bytes(bytes(100_000_000))
save_version(2020, "preview")

submission = subprocess.Popen(COMMAND + ["submit", "draft"], stderr=subprocess.PIPE, text=True)
while submission.poll() is None and not glob.glob("site/private/stories/b/revisions/*"):
    pass
submission.send_signal(signal.SIGSTOP)
save_version(2090, "secrets")
submission.send_signal(signal.SIGCONT)
_, problems = submission.communicate()

subprocess.check_call(COMMAND + ["catch-up"])
shown = [page.read_text() for page in pathlib.Path("site/public").glob("*/b/index.html")]
if submission.returncode == 0:
    assert shown == ["preview", "preview"], shown
else:
    assert submission.returncode == 1 and "changed" in problems, problems
    assert "index.html" in problems or "plan.json" in problems, problems
    assert shown == os.listdir("site/private/records") == []
    assert os.listdir("site/private/stories/b/revisions") == []

#!/usr/bin/env python3
"""Presses Ctrl-C while $PROGRAM is in the middle of a table that would take gigabytes."""
import json
import os
import signal
import subprocess
import time
from pathlib import Path

survey = json.loads((Path(__file__).parent.parent / "examples" / "survey.json").read_text())
survey["goal"].update(spacing_blur_us=0.5, spacing_blur_percent=0, sampling_loss_percent=0, max_trials=10**9)
survey["memory"]["batch_mib"] = 10**9
Path("fine.json").write_text(json.dumps(survey))
Path("scratch").mkdir()

# A script that's run in the background ignores Ctrl-C, and the program would inherit that.
signal.signal(signal.SIGINT, signal.SIG_DFL)

command = [os.environ["PROGRAM"], "fine.json", "--out", "scratch/plan"]
run = subprocess.Popen(command, stdout=subprocess.PIPE, stderr=subprocess.PIPE)
try:
    while not any(table.stat().st_size for table in Path("scratch").rglob("*.csv")):
        assert run.poll() is None, "it ended before it wrote a table"
        time.sleep(0.01)
    run.send_signal(signal.SIGINT)
    printed = run.communicate(timeout=60)
finally:
    run.kill()

assert (run.returncode, printed) == (-signal.SIGINT, (b"", b"")), (run.returncode, printed)
assert os.listdir("scratch") == [], f"it left {os.listdir('scratch')}"

#!/usr/bin/env python3
"""Pauses one run as it saves, and starts another into the same folder."""
import contextlib
import os
import pathlib
import signal
import subprocess
import time

from support.film import EXAMPLES


def start(folder, *options):
    return subprocess.Popen([os.environ["PROGRAM"], EXAMPLES / "caver.json", folder, *options])


def contents(folder):
    return {path.name: path.read_bytes() for path in pathlib.Path(folder).iterdir()}


first = start("shared", "--mesh")
while first.poll() is None and not os.path.exists("shared/frame-00000.svg"):
    time.sleep(0.001)

first.send_signal(signal.SIGSTOP)
second = start("shared", "--min-bulk", "85")
with contextlib.suppress(subprocess.TimeoutExpired):
    second.wait(5)

first.send_signal(signal.SIGCONT)
assert [first.wait(), second.wait(), start("alone", "--min-bulk", "85").wait()] == [0, 0, 0]
assert contents("shared") == contents("alone"), "the folder doesn't hold just the later run's film"

#!/usr/bin/env python3
"""Among 4,000 members, one writes so fast that Linux drops events."""
import os
import signal
import time
from pathlib import Path

from running import has_setting, program, report_of, set_up_crowd, text_of, wait_for, wait_until

SETTLE = 2
QUEUE_SIZE = int(Path("/proc/sys/fs/inotify/max_queued_events").read_text())


def write_notes():
    """Makes twice as many events as Linux will queue: a write and a close each time."""
    for _ in range(QUEUE_SIZE):
        with open("in/n/notes.txt", "ab", buffering=0) as file:
            file.write(b"x")


def flood(daemon):
    # Stopping the program makes sure of a loss, however fast it is.
    daemon.send_signal(signal.SIGSTOP)
    write_notes()
    daemon.send_signal(signal.SIGCONT)
    write_notes()


set_up_crowd(range(1, 4001))
os.mkdir("in/n")

with program("--settle", f"{SETTLE}s") as daemon:
    wait_until(lambda: len(list(Path("out/reports").glob("*.txt"))) == 4000)
    Path("in/bolt.intent").write_text("port 5000 vlan 100\nend\n")
    wait_until(lambda: "conflict" in report_of("bolt"))

    flood(daemon)
    Path("in/floor36/member100.intent").write_text("port 100\nend\n")
    Path("in/cafe.intent").write_text("port 5001 vlan 4001\nend\n")
    began = time.monotonic()
    while not has_setting("port 5001 vlan 4001 cafe"):
        assert time.monotonic() < began + 30, "the flood held up a new member"
        flood(daemon)
    print(f"the new member had its tag after {time.monotonic() - began:.1f} s")

    while time.monotonic() < began + 3 * SETTLE:
        flood(daemon)
    assert has_setting("vlan 100 member100")
    wait_for("vlan 100 bolt")
    assert text_of("log").count("events were lost") == 1

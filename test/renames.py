#!/usr/bin/env python3
"""Bolt renames a folder that has 3,000 others in it, and Acme still gets a free tag in time."""
import os
import threading
import time

from running import (
    has_setting, program, repeating, report_of, run_once, save, set_up_neighbors, swap, text_of,
    wait_for, wait_until,
)


def ask_for(tags):
    save("in/f1/acme.intent", f"port 1 vlan {tags}\nend\n")


for roster in [["--roster", "roster"], []]:
    set_up_neighbors(3000)
    with program("--settle", "1s", "--rescan", "1h", *roster):
        wait_until(lambda: report_of("bolt"))
        swap(1000)
        ask_for("100 101")
        wait_for("port 1 vlan 101 acme", 5)
        assert has_setting("vlan 101 acme")

        with repeating(swap):
            ask_for("100 101 102")
            wait_for("port 1 vlan 102 acme", 15)

    ask_for("100 101 102 103")
    threading.Timer(0.6, swap, [1000]).start()
    began = time.monotonic()
    assert run_once("--rescan", "1h", *roster) == 0 and time.monotonic() - began < 6
    assert has_setting("vlan 103 acme") and "remove" not in text_of("log")

# A flood that never pauses, but that Linux has room for, doesn't even delay what Acme gives up.
set_up_neighbors(1)
with program("--roster", "roster", "--settle", "1s", "--rescan", "1h"):
    wait_until(lambda: report_of("bolt"))
    with repeating(lambda: (swap(), time.sleep(0.002))):
        os.remove("in/f1/acme.intent")
        wait_until(lambda: not has_setting("vlan 100 acme"), 15)
    assert "events were lost" not in text_of("log")
    assert run_once() == 1 and "another copy" in text_of("log")  # The lock was the marker.

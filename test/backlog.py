#!/usr/bin/env python3
"""Acme's file keeps going away for half a period, while Bolt buries the watch in renames."""
import os
import threading
import time

from running import (
    has_setting, program, report_of, save, set_up_neighbors, swap, text_of, wait_for, wait_until,
)

ACME = "in/f1/acme.intent"

set_up_neighbors(1000)
save("in/f2/bolt.intent", "port 5 vlan 100 200\nend\n")
with program("--roster", "roster", "--settle", "2s", "--rescan", "1h"):
    wait_until(lambda: "conflict" in report_of("bolt"))
    threading.Timer(0.5, swap, [3000]).start()
    deadline = time.monotonic() + 30
    while time.monotonic() < deadline:
        os.rename(ACME, "away")
        time.sleep(1)
        os.rename("away", ACME)
        time.sleep(0.1)
        assert "remove" not in text_of("log") and not has_setting("vlan 100 bolt"), text_of("log")

    os.rename(ACME, "away")
    wait_for("vlan 100 bolt", 6)

#!/usr/bin/env python3
"""A folder whose path is too long to watch is unreadable, which only matters without a roster."""
import contextlib
import os

from running import has_setting, report_of, run_once, save, set_up_neighbors, text_of

NAME = "d" * 250

set_up_neighbors()
assert run_once() == 0

# Linux takes no path this long, so each folder is made from inside the one before.
with contextlib.chdir("in/f2"):
    for _ in range(20):
        os.mkdir(NAME)
        os.chdir(NAME)
save("in/f1/acme.intent", "port 1\nend\n")

assert run_once() == 3 and has_setting("vlan 100 acme")
unread = [line for line in text_of("log").splitlines() if line.startswith(f"the folder f2/{NAME}/")]
assert len(unread) == 1 and unread[0].endswith(" can't be read"), text_of("log")
assert report_of("acme").startswith("problem: nothing can be given up while the folder f2/")

save("log", "")
assert run_once("--roster", "roster") == 0
changes = [line for line in text_of("log").splitlines() if line.startswith(("add ", "remove "))]
assert changes == ["remove port 1 vlan 100 acme", "remove vlan 100 acme"], changes

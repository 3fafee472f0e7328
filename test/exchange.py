#!/usr/bin/env python3
"""Bolt keeps exchanging a folder with a link, and that holds back nobody else."""
import ctypes
import os
import time

from running import (
    has_setting, program, repeating, run_once, save, set_up_neighbors, text_of, wait_for,
)

AT_FDCWD = -100
RENAME_EXCHANGE = 2
libc = ctypes.CDLL(None)


def exchange():
    assert libc.renameat2(AT_FDCWD, b"in/f2/d", AT_FDCWD, b"in/f2/l", RENAME_EXCHANGE) == 0


# The link leads out of the tree, or to Acme's folder.
for target, runs in [(os.getcwd(), 5), ("../f1", 1)]:
    set_up_neighbors()
    os.mkdir("in/f2/d")
    os.symlink(target, "in/f2/l")
    save("in/f1/acme.intent", "port 1 vlan 100 101\nend\n")
    with repeating(exchange):
        for _ in range(runs):
            began = time.monotonic()
            assert run_once("--roster", "roster") == 0, text_of("log")
            assert time.monotonic() - began < 5 and has_setting("vlan 101 acme")

        with program("--roster", "roster", "--settle", "1s", "--rescan", "1h"):
            for tags in ["102", "102 103"]:
                save("in/f1/acme.intent", f"port 1 vlan 100 101 {tags}\nend\n")
                wait_for(f"vlan {tags[-3:]} acme", 5)
    assert "remove" not in text_of("log") and "will try again" not in text_of("log"), text_of("log")

#!/usr/bin/env python3
"""Files that would make a reader wait hold up nobody but their own members."""
import fcntl
import os
import signal
from pathlib import Path

from running import has_setting, program, report_of, text_of, wait_for, wait_until

# Linux lets a lease's holder keep a reader waiting for 45 s, so this has to be well below that.
PATIENCE = 15


def lease(path):
    file = os.open(path, os.O_RDONLY)
    fcntl.fcntl(file, fcntl.F_SETLEASE, fcntl.F_WRLCK)
    return file


signal.signal(signal.SIGIO, signal.SIG_IGN)  # This is how Linux asks for a lease back.
Path("in").mkdir()
Path("in/acme.intent").write_text("port 1 vlan 100\nend\n")
Path("in/bolt.intent").write_text("port 2 vlan 200\nend\n")
with program("--settle", "500ms"):
    wait_for("port 2 vlan 200 bolt")
    Path("in/cole.intent").write_text("port 3 vlan 100 200\nend\n")
    wait_for("port 3 cole")

    # Even a short wait for each of this many would add up.
    Path("extras").mkdir()
    for number in range(500):
        Path(f"extras/extra{number}.intent").write_text("end\n")
        lease(f"extras/extra{number}.intent")
    os.mkfifo("extras/pipe.intent")
    acme_lease = lease("in/acme.intent")
    os.rename("extras", "in/extras")

    os.remove("in/bolt.intent")
    wait_for("vlan 200 cole", PATIENCE)
    problem = "problem: acme.intent can't be read: it's busy"
    wait_until(lambda: problem in report_of("acme") and problem in text_of("log"), PATIENCE)
    assert has_setting("port 1 vlan 100 acme")

    os.close(acme_lease)
    Path("in/acme.intent").write_text("port 1\nend\n")
    wait_for("vlan 100 cole", PATIENCE)
    assert "CAP_LEASE" not in text_of("log")

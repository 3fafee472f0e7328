#!/usr/bin/env python3
"""The roster is followed through real saves with no rescan, and keeps strangers' files shut."""
import fcntl
import os
import shutil
import signal
import time
from pathlib import Path

from running import has_setting, program, report_of, text_of, wait_for, wait_until

ROSTER = Path("etc/roster")
ACME = Path("in/f1/acme/acme.intent")


def roster(acme_tags):
    return (
        f"member acme in f1/acme ports 1-1000000000 vlans {acme_tags}\n"
        "member bolt in f2 ports 5 vlans 100-109\nend\n"
    )


def complaints():
    return sum(line.startswith("roster:") for line in text_of("log").splitlines())


def churn_until(is_done):
    deadline = time.monotonic() + 30
    while not is_done():
        assert time.monotonic() < deadline, text_of("log")
        os.makedirs("in/f3/tmp/inner")
        time.sleep(0.002)
        shutil.rmtree("in/f3/tmp")


for folder in ["etc", "in/f1/acme", "in/f2"]:
    os.makedirs(folder)
ROSTER.write_text(roster("100-109"))
ACME.write_text("port 1 vlan 100 101 102 103\nend\n")

# Linux tells a lease's holder when anyone tries to open the file.
opened = []
signal.signal(signal.SIGIO, lambda *_: opened.append(True))
for name in ["acme", "zed"]:
    Path(f"in/f2/{name}.intent").write_text("end\n")
    fcntl.fcntl(os.open(f"in/f2/{name}.intent", os.O_RDONLY), fcntl.F_SETLEASE, fcntl.F_WRLCK)

with program("--roster", ROSTER, "--settle", "500ms", "--rescan", "1h"):
    wait_for("vlan 103 acme")
    Path("in/f2/bolt.intent").write_text("port 5 vlan 100 101 102 103\nend\n")
    wait_for("port 5 bolt")

    Path("etc/draft").write_text(roster("101-109"))
    os.rename("etc/draft", ROSTER)
    wait_for("vlan 100 bolt")

    ROSTER.unlink()
    wait_until(lambda: complaints() == 1)
    with open(ROSTER, "wb", buffering=0) as file:
        file.write(roster("102-109").encode())
        wait_until(lambda: complaints() == 2)
        assert has_setting("vlan 101 acme")
    wait_for("vlan 101 bolt")

    shutil.rmtree("etc")
    wait_until(lambda: complaints() == 3)
    os.mkdir("etc")
    ROSTER.write_text(roster("103"))
    wait_for("vlan 102 bolt")

    ACME.unlink()
    wait_until(lambda: "f2/acme.intent isn't in the folder" in report_of("acme"))
    assert not opened and text_of("log").count("ignored ") == 2

    os.remove("in/f2/acme.intent")
    churn_until(lambda: has_setting("vlan 103 bolt"))
    assert complaints() == 3 and "will try again" not in text_of("log")

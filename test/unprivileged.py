#!/usr/bin/env python3
"""The program runs as a building would run it: with no privileges, on files that it doesn't own.

It stays the same user. It loses root's capabilities, and the files are given to someone else,
which is all that Linux looks at when it's asked whether a file is open for writing.
"""
import ctypes
import os
import sys
import time
from pathlib import Path

from running import has_setting, program, report_of, run_once, text_of, wait_for, wait_until

MEMBER_ID = 12345
PR_CAPBSET_DROP = 24
CAP_LEASE = 28
ACME = Path("in/acme.intent")


def drop_capabilities(kept):
    for capability in range(int(Path("/proc/sys/kernel/cap_last_cap").read_text()) + 1):
        if capability != kept:
            assert ctypes.CDLL(None).prctl(PR_CAPBSET_DROP, capability, 0, 0, 0) == 0


def unprivileged(*more, kept=None):
    options = ["--settle", "500ms", "--rescan", "200ms", *more]
    return program(*options, preexec_fn=lambda: drop_capabilities(kept))


def save_by_rename(path, text):
    draft = Path("in/.draft")
    draft.write_text(text)
    os.chown(draft, MEMBER_ID, MEMBER_ID)
    os.rename(draft, path)


def expect_acme_keeps(tag, problem="may still be open"):
    wait_until(lambda: problem in report_of("acme") or not holds(tag))
    time.sleep(1.5)
    assert holds(tag)


def holds(tag):
    return has_setting(f"port 1 vlan {tag} acme")


def lease_warnings():
    return sum("CAP_LEASE" in line for line in text_of("log").splitlines())


os.umask(0o022)
Path("in").mkdir()
try:
    save_by_rename(ACME, "port 1 vlan 100 101\nend\n")
except OSError as error:
    Path(os.environ["SKIP_FILE"]).write_text(f"only root can give a file away: {error}")
    sys.exit()

# The tree has a disk of its own, whose lost+found the program may not read.
Path("in/lost+found").mkdir(0o700)
os.chown("in/lost+found", MEMBER_ID, MEMBER_ID)

with unprivileged():
    wait_for("port 1 vlan 100 acme")
    save_by_rename("in/bolt.intent", "port 2 vlan 100 101\nend\n")
    wait_for("port 2 bolt")

    with open(ACME, "r+b", buffering=0) as file:
        file.write(b"port 1 vlan 200")
        expect_acme_keeps(100)
    wait_for("vlan 100 bolt")
assert lease_warnings() == 1

# The writer begins while the program isn't running, so the watch never sees it.
with open(ACME, "r+b", buffering=0) as file:
    file.write(b"port 1 vlan 200 102")
    Path("out/reports/acme.txt").unlink()
    with unprivileged():
        expect_acme_keeps(101)
        save_by_rename(ACME, "port 1 vlan 200\nend\n")
        wait_for("vlan 101 bolt")
assert lease_warnings() == 2

# The watch takes any writer's close for the end of a save. CAP_LEASE is enough to know better.
with unprivileged(kept=CAP_LEASE):
    with open(ACME, "r+b", buffering=0) as file:
        file.write(b"port 1 vlan 300")
        open(ACME, "ab").close()
        expect_acme_keeps(200, problem="is still open")
    wait_for("port 1 vlan 300 acme")
assert lease_warnings() == 2

# Nor will Linux say whether another user's roster is open.
ROSTER = Path("in/roster")
save_by_rename(ROSTER, "member acme in . ports 1 vlans 300\nend\n")
with open(ROSTER, "r+b", buffering=0) as file:
    file.write(b"member acme in . ports 1 vlans 400")
    with unprivileged("--roster", ROSTER):
        expect_acme_keeps(300, problem="overdue")
        assert has_setting("port 2 bolt") and "saved again" in text_of("log")
        file.close()
        wait_until(lambda: not holds(300) and not has_setting("port 2 bolt"))

# A single run never sees the save, so it takes CAP_LEASE to give anything up.
os.remove("in/bolt.intent")
save_by_rename(ACME, "port 1 vlan 500\nend\n")
assert run_once(preexec_fn=lambda: drop_capabilities(None)) == 0 and holds(500)
save_by_rename(ACME, "port 1\nend\n")
assert run_once(preexec_fn=lambda: drop_capabilities(None)) == 3 and holds(500)
assert "CAP_LEASE" in report_of("acme") and "again" not in report_of("acme")
assert run_once(preexec_fn=lambda: drop_capabilities(CAP_LEASE)) == 0 and not holds(500)

assert "lost+found" not in text_of("log")

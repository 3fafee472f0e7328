#!/usr/bin/env python3
"""README.md's commands for a preview show the difference, and leave the real folder alone."""
import contextlib
import os
import re
import subprocess
from pathlib import Path

from running import ROSTER, save

README = (Path(__file__).parent.parent / "README.md").read_text()
COMMANDS = re.search(r"### Previewing a roster\n.*?\n\n((?:    [^\n]*\n)+)", README, re.S)[1]


def contents(folder):
    return {path: path.read_bytes() for path in Path(folder).rglob("*") if path.is_file()}


def check_preview(link):
    save("intents/f1/acme.intent", "port 1 vlan 100\nend\n")
    save("intents/f2/bolt.intent", "port 5 vlan 200\nend\n")
    save("new-roster", ROSTER.replace("member bolt", "# member bolt"))
    os.mkdir("out")
    os.symlink(os.environ["PROGRAM"], "out/port-intent")
    subprocess.run("out/port-intent intents state --once --settle 1s".split(), check=True)
    if link == "state":
        os.rename("state", "real")
        os.symlink("real", "state")
    elif link == "preview":
        os.symlink("state", "preview")

    before = contents("state")
    shown = subprocess.run(COMMANDS, shell=True, stdout=subprocess.PIPE, text=True).stdout
    assert contents("state") == before, link
    gone = [line[2:] for line in shown.splitlines() if line.startswith("< ")]
    assert gone == ["port 5 bolt", "vlan 200 bolt", "port 5 vlan 200 bolt"], shown
    assert "Only in state/reports: bolt.txt" in shown, shown


for link in ["state", "preview", "neither"]:
    os.mkdir(link)
    with contextlib.chdir(link):
        check_preview(link)

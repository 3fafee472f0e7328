#!/usr/bin/env python3
"""README.md's commands for a preview show the difference, and leave the real folder alone."""
import contextlib
import os
import subprocess
from pathlib import Path

from running import ROSTER, program, readme_commands, run_once, save, text_of

FOLDERS = ("intents", "state")


def contents(folder):
    return {path: path.read_bytes() for path in Path(folder).rglob("*") if path.is_file()}


def set_up():
    save("intents/f1/acme.intent", "port 1 vlan 100\nend\n")
    save("intents/f2/bolt.intent", "port 5 vlan 200\nend\n")
    assert run_once(folders=FOLDERS) == 0


def preview(roster):
    """Returns the exit code of the single run, and what the diff shows."""
    save("new-roster", roster)
    before = contents("state")
    _, run, diff = [
        subprocess.run(line, shell=True, stdout=subprocess.PIPE, text=True)
        for line in readme_commands("Previewing a roster")
    ]
    assert contents("state") == before, os.getcwd()
    return run.returncode, diff.stdout


def check_striking_off(link):
    if link == "state":
        os.rename("state", "real")
        os.symlink("real", "state")
    elif link == "preview":
        os.symlink("state", "preview")

    _, shown = preview(ROSTER.replace("member bolt", "# member bolt"))
    gone = [line[2:] for line in shown.splitlines() if line.startswith("< ")]
    assert gone == ["port 5 bolt", "vlan 200 bolt", "port 5 vlan 200 bolt"], shown
    assert "Only in state/reports: bolt.txt" in shown, shown


for link in ["state", "preview", "neither"]:
    os.mkdir(link)
    with contextlib.chdir(link):
        set_up()
        check_striking_off(link)

# The program may be running meanwhile.
set_up()
with program(folders=FOLDERS):
    exit_code, _ = preview(ROSTER.replace(" vlans 100 200-209", ""))
assert exit_code == 3
assert text_of("preview/reports/bolt.txt") == "refused: vlan 200 isn't allowed\nholds port 5\n"
assert "vlan 200 bolt" in text_of("state/switch.conf").splitlines()
assert text_of("state/reports/bolt.txt").startswith("ok\n")

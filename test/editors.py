#!/usr/bin/env python3
"""Members save without a break, each in its own way, while a rival waits for all of their tags."""
import os
import threading
import time
from pathlib import Path

from running import has_setting, program, text_of, wait_for


def intent(number):
    return f"port {number} vlan {100 + number}\nend\n"


def through_temporary_file(path, text):
    Path(f"{path}.tmp").write_text(text)
    os.rename(f"{path}.tmp", path)


def with_backup(path, text):
    os.rename(path, f"{path}~")
    time.sleep(0.1)
    path.write_text(text)
    os.remove(f"{path}~")


def slowly(path, text):
    # The first part is "port N vlan 10", and it stays for longer than a settle period.
    path.write_text(text[:14])
    time.sleep(2.5)
    with open(path, "a") as file:
        file.write(text[14:])


def in_place(path, text):
    # Until the second write, the file parses and leaves the tag out.
    with open(path, "r+b", buffering=0) as file:
        file.write(text[:6].ljust(15).encode())
        time.sleep(2.5)
        file.seek(0)
        file.write(text.encode())


def with_folder_away(path, _text):
    os.rename(path.parent, "away")
    time.sleep(0.1)
    os.rename("away", path.parent)


def keep_saving(save, number, deadline):
    while time.monotonic() < deadline:
        save(paths[number], intent(number))
    finished.append(number)


ways = dict(enumerate([through_temporary_file, with_backup, slowly, in_place, with_folder_away], 1))
paths = {number: Path(f"in/{number}/member{number}.intent") for number in ways}
finished = []
for number, path in paths.items():
    path.parent.mkdir(parents=True)
    path.write_text(intent(number))

with program("--settle", "2s", "--rescan", "100ms"):
    wait_for("vlan 105 member5")
    Path("in/rival.intent").write_text("port 9 vlan 101 102 103 104 105\nend\n")
    wait_for("port 9 rival")

    deadline = time.monotonic() + 6
    editors = [threading.Thread(target=keep_saving, args=(ways[n], n, deadline)) for n in ways]
    for editor in editors:
        editor.start()
    for editor in editors:
        editor.join()
    assert sorted(finished) == list(ways)

    # Once this has been pushed, all of the saves have settled too.
    Path("in/last.intent").write_text("port 10\nend\n")
    wait_for("port 10 last")
    log = text_of("log")
    assert not any(line.startswith("remove ") for line in log.splitlines()), log
    assert all(has_setting(f"vlan {100 + number} member{number}") for number in ways)

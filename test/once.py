#!/usr/bin/env python3
"""Single runs end by themselves, whatever the members do meanwhile, and at the largest size."""
import os
import shutil
from pathlib import Path

from running import (
    ROSTER, TAGS, has_setting, repeating, report_of, run_once, save, save_giant, set_up_crowd,
    text_of,
)

save("in/f1/acme.intent", "port 1 vlan 100\nend\n")
save("in/f2/bolt.intent", "port 5 vlan 200\nend\n")
assert run_once() == 0 and has_setting("port 5 vlan 200 bolt")

# Bolt saves as fast as it can, and Acme's change still applies.
save("in/f1/acme.intent", "port 1 vlan 100 101\nend\n")
with repeating(lambda: save("in/f2/bolt.intent", "port 5\nend\n")):
    assert run_once() == 3
assert has_setting("vlan 101 acme") and has_setting("vlan 200 bolt")
assert report_of("bolt").startswith("problem: ")

# The technician leaves the roster open.
save("roster", ROSTER)
with open("roster", "a"):
    assert run_once("--roster", "roster") == 1

# Opening a named pipe would wait for its other end.
for name, exit_code in [("in/pipe.intent", 3), ("out/reports/acme.txt", 1), ("out/lock", 1)]:
    Path(name).unlink(missing_ok=True)
    os.mkfifo(name)
    assert run_once() == exit_code, name
    os.remove(name)

shutil.rmtree("in")
shutil.rmtree("out")
set_up_crowd()
assert run_once() == 0 and text_of("out/switch.conf").count("\n") == 3 * len(TAGS)

save_giant()
assert run_once() == 3 and report_of("giant").count("conflict: ") == len(TAGS)

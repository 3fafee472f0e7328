#!/usr/bin/env python3
"""Single runs end by themselves, whatever the members do meanwhile, and at the largest size."""
import os
import shutil
import subprocess
from pathlib import Path

from running import has_setting, program, repeating, report_of, run_once, save, text_of

TAGS = range(1, 4095)
MAX_FILE_BYTES = 1 << 20

save("in/f1/acme.intent", "port 1 vlan 100\nend\n")
save("in/f2/bolt.intent", "port 5 vlan 200\nend\n")
assert run_once() == 0 and has_setting("port 5 vlan 200 bolt")

# README.md's preview of a roster, beside the running program.
save("roster", "member acme in f1 ports 1 vlans 100\nmember bolt in f2 ports 5\nend\n")
with program():
    subprocess.run(["cp", "-RL", "out", "preview"], check=True)
    assert run_once("--roster", "roster", out="preview") == 3
assert text_of("preview/reports/bolt.txt") == "refused: vlan 200 isn't allowed\nholds port 5\n"
assert has_setting("vlan 200 bolt") and report_of("bolt").startswith("ok\n")

# Bolt saves as fast as it can, and Acme's change still applies.
save("in/f1/acme.intent", "port 1 vlan 100 101\nend\n")
with repeating(lambda: save("in/f2/bolt.intent", "port 5\nend\n")):
    assert run_once() == 3
assert has_setting("vlan 101 acme") and has_setting("vlan 200 bolt")
assert report_of("bolt").startswith("problem: ")

# The technician leaves the roster open.
with open("roster", "a"):
    assert run_once("--roster", "roster") == 1

# Opening a named pipe would wait for its other end.
for name, exit_code in [("in/pipe.intent", 3), ("out/reports/acme.txt", 1), ("out/lock", 1)]:
    Path(name).unlink(missing_ok=True)
    os.mkfifo(name)
    assert run_once() == exit_code, name
    os.remove(name)

shutil.rmtree("in")
shutil.rmtree("out")
for tag in TAGS:
    save(f"in/floor{tag % 64}/member{tag}.intent", f"port {tag} vlan {tag}\nend\n")
assert run_once() == 0 and text_of("out/switch.conf").count("\n") == 3 * len(TAGS)

every_tag = " ".join(map(str, TAGS))
text = "".join(f"port {port} vlan {every_tag}\n" for port in range(5001, 5055)) + "end"
save("in/giant.intent", text.ljust(MAX_FILE_BYTES))
assert run_once() == 3 and report_of("giant").count("conflict: ") == len(TAGS)

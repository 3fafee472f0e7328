#!/usr/bin/env python3
"""README.md's first example runs as it's shown."""
import subprocess

from running import program, readme_commands, text_of, wait_until

*set_up, start = readme_commands("Running it")
for line in set_up:
    subprocess.run(line, shell=True, check=True)

command, *folders = start.split()
assert command == "out/port-intent"
with program(folders=folders):
    wait_until(lambda: text_of("state/reports/acme.txt").startswith("ok\n"))
    assert "port 1 vlan 100 acme" in text_of("state/switch.conf").splitlines()
    assert "add port 1 vlan 100 acme" in text_of("log").splitlines()

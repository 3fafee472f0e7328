#!/usr/bin/env python3
"""A member for every tag, and then a file of the largest size that asks for all of their tags."""
import os
import subprocess
import time
from pathlib import Path

TAGS = range(1, 4095)
MAX_FILE_BYTES = 1 << 20


def wait_for_lines(name, count):
    began = time.monotonic()
    path = Path(name)
    while not path.exists() or path.read_bytes().count(b"\n") != count:
        assert time.monotonic() < began + 60, f"{name} doesn't have {count} lines"
        time.sleep(0.1)
    print(f"{name} had {count} lines after {time.monotonic() - began:.1f} s")


for tag in TAGS:
    path = Path(f"in/floor{tag % 64}/member{tag}.intent")
    path.parent.mkdir(parents=True, exist_ok=True)
    path.write_text(f"port {tag} vlan {tag}\nend\n")

command = [os.environ["PROGRAM"], "in", "out", "--settle", "1s"]
daemon = subprocess.Popen(command, stderr=open("log", "w"))
try:
    wait_for_lines("out/switch.conf", 3 * len(TAGS))

    ports = range(5001, 5055)
    every_tag = " ".join(map(str, TAGS))
    text = "".join(f"port {port} vlan {every_tag}\n" for port in ports) + "end"
    assert len(text) <= MAX_FILE_BYTES
    Path("in/giant.intent").write_text(text.ljust(MAX_FILE_BYTES))
    wait_for_lines("out/reports/giant.txt", len(TAGS) + len(ports))
    assert Path("out/reports/member7.txt").read_text().startswith("conflict: vlan 7 ")

    for floor in range(64):
        os.rename(f"in/floor{floor}", f"left{floor}")
    wait_for_lines("out/switch.conf", len(ports) + len(TAGS) + len(ports) * len(TAGS))
    assert daemon.poll() is None
finally:
    daemon.kill()
    daemon.wait()

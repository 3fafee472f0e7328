#!/usr/bin/env python3
"""A roster of the largest size, with a member for every tag and one that has 100,000 ranges."""
import time
from pathlib import Path

from running import program, report_of, text_of, wait_for, wait_until

TAGS = range(1, 4095)
MAX_FILE_BYTES = 1 << 20
PORTS = range(10_000, 95_000)


def save(name, text):
    assert len(text) <= MAX_FILE_BYTES
    Path(name).parent.mkdir(parents=True, exist_ok=True)
    Path(name).write_text(text.ljust(MAX_FILE_BYTES) if len(text) > 1000 else text)


def save_roster(first_port):
    listed = "".join(f"member m{tag} in floor{tag % 64} ports {tag} vlans {tag}\n" for tag in TAGS)
    every_other = " ".join(map(str, reversed(range(first_port, first_port + 200_000, 2))))
    save("roster", f"{listed}member giant in . ports {every_other}\nend\n")


for tag in TAGS:
    save(f"in/floor{tag % 64}/m{tag}.intent", f"port {tag} vlan {tag}\nend\n")
save("in/giant.intent", "".join(f"port {port}\n" for port in PORTS) + "end\n")

save_roster(PORTS[0])
with program("--roster", "roster", "--settle", "1s"):
    began = time.monotonic()
    wait_until(lambda: report_of("giant").count("refused: ") == len(PORTS) // 2, 60)
    print(f"half of the ports were refused after {time.monotonic() - began:.1f} s")

    began = time.monotonic()
    save_roster(PORTS[1])
    wait_for(f"port {PORTS[-1]} giant", 60)
    print(f"they were swapped for the others after {time.monotonic() - began:.1f} s")
    assert text_of("out/switch.conf").count("\n") == 3 * len(TAGS) + len(PORTS) // 2

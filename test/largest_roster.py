#!/usr/bin/env python3
"""A roster of the largest size, with a member for every tag and one that has 100,000 ranges."""
import time

from running import (
    TAGS, floor_of, program, report_of, save_largest, set_up_crowd, text_of, wait_for, wait_until,
)

PORTS = range(10_000, 95_000)


def save_roster(first_port):
    listed = "".join(
        f"member member{tag} in {floor_of(tag)} ports {tag} vlans {tag}\n" for tag in TAGS
    )
    every_other = " ".join(map(str, reversed(range(first_port, first_port + 200_000, 2))))
    save_largest("roster", f"{listed}member giant in . ports {every_other}\nend\n")


set_up_crowd()
save_largest("in/giant.intent", "".join(f"port {port}\n" for port in PORTS) + "end\n")

save_roster(PORTS[0])
with program("--roster", "roster", "--settle", "1s"):
    began = time.monotonic()
    wait_until(lambda: report_of("giant").count("refused: ") == len(PORTS) // 2, 60)
    print(f"half of the ports were refused after {time.monotonic() - began:.1f} s")

    began = time.monotonic()
    save_roster(PORTS[1])
    wait_for(f"port {PORTS[-1]} giant", 60)
    print(f"they were swapped for the others after {time.monotonic() - began:.1f} s")
    assert text_of("out/switch.conf").count("\n") == 3 * len(TAGS) + len(PORTS) // 2

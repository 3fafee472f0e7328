#!/usr/bin/env python3
"""A member for every tag, and then a file of the largest size that asks for all of their tags."""
import os
import time

from running import (
    GIANT_PORTS, TAGS, floor_of, program, report_of, save_giant, set_up_crowd, text_of, wait_until,
)


def wait_for_lines(name, count):
    began = time.monotonic()
    wait_until(lambda: text_of(name).count("\n") == count, 60)
    print(f"{name} had {count} lines after {time.monotonic() - began:.1f} s")


set_up_crowd()
with program("--settle", "1s"):
    wait_for_lines("out/switch.conf", 3 * len(TAGS))

    save_giant()
    wait_for_lines("out/reports/giant.txt", len(TAGS) + len(GIANT_PORTS))
    assert report_of("member7").startswith("conflict: vlan 7 ")

    for floor in sorted(set(map(floor_of, TAGS))):
        os.rename(f"in/{floor}", floor)
    wait_for_lines("out/switch.conf", len(GIANT_PORTS) + len(TAGS) + len(GIANT_PORTS) * len(TAGS))

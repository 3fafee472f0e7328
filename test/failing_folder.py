#!/usr/bin/env python3
"""Linux fails each call of one kind on Bolt's folder, and that holds back nobody else."""
import os
import shutil
import subprocess
import sys
from pathlib import Path

from running import has_setting, report_of, run_once, save, set_up_neighbors, text_of

if not shutil.which("strace") or subprocess.run(["strace", "-o", "trace", "true"]).returncode:
    Path(os.environ["SKIP_FILE"]).write_text("strace is needed to inject the errors")
    sys.exit()


def check(calls, error, *options):
    set_up_neighbors()
    save("in/f1/acme.intent", "port 1 vlan 100 101\nend\n")
    strace = ["strace", "-f", "-o", "trace", "-P", os.path.abspath("in/f2"), "-P", "f2"]
    exit_code = run_once(*options, under=[*strace, "-e", f"inject={calls}:error={error}"])

    log = f"{calls} {error} {options}: {text_of('log')}"
    assert exit_code == 3 and "the folder f2 can't be read" in log and "remove" not in log, log
    assert has_setting("port 1 vlan 101 acme") and report_of("acme").startswith("ok\n"), log
    assert has_setting("port 5 vlan 200 bolt") and report_of("bolt").startswith("problem: "), log


for roster in [["--roster", "roster"], []]:
    for error in ["EIO", "EBUSY", "ENOENT"]:
        check("getdents64", error, *roster)

    # This is how a network disk looks once its server has gone.
    check("%%stat,openat2", "ESTALE", *roster)

"""Runs the built program for a script, on the folders `in` and `out`."""
import contextlib
import os
import re
import shutil
import subprocess
import threading
import time
from pathlib import Path

TAGS = range(1, 4095)
MAX_FILE_BYTES = 1 << 20
GIANT_PORTS = range(5001, 5055)

ROSTER = """\
member acme in f1 ports 1-4 vlans 100-109
member bolt in f2 ports 5-8 vlans 100 200-209
end
"""


@contextlib.contextmanager
def program(*options, folders=("in", "out"), **how):
    with open("log", "a") as log:
        daemon = subprocess.Popen([os.environ["PROGRAM"], *folders, *options], stderr=log, **how)
    try:
        yield daemon
        assert daemon.poll() is None, text_of("log")
    finally:
        daemon.kill()
        daemon.wait()


def run_once(*options, folders=("in", "out"), under=(), **how):
    """Returns the exit code of a run with --once. `under` is a command that starts the program."""
    command = [*under, os.environ["PROGRAM"], *folders, "--once", "--settle", "1s", *options]
    began = time.monotonic()
    with open("log", "a") as log:
        exit_code = subprocess.run(command, stderr=log, timeout=30, **how).returncode
    print(f"a single run exited with {exit_code} after {time.monotonic() - began:.1f} s")
    return exit_code


def readme_commands(heading):
    """Returns the first commands under this heading of README.md, and installs what they run."""
    os.makedirs("out", exist_ok=True)
    os.symlink(os.environ["PROGRAM"], "out/port-intent")
    readme = (Path(__file__).parent.parent / "README.md").read_text()
    return re.search(rf"# {heading}\n.*?\n\n((?:    [^\n]*\n)+)", readme, re.S)[1].splitlines()


def save(name, text):
    Path(name).parent.mkdir(parents=True, exist_ok=True)
    Path(name).write_text(text)


def save_largest(name, text):
    """Saves the text, padded to the largest size that a member's file or the roster may have."""
    assert len(text) <= MAX_FILE_BYTES
    save(name, text.ljust(MAX_FILE_BYTES))


def save_giant():
    """Adds a member that asks for every tag, on as many ports as fit in its file."""
    every_tag = " ".join(map(str, TAGS))
    lines = "".join(f"port {port} vlan {every_tag}\n" for port in GIANT_PORTS)
    save_largest("in/giant.intent", f"{lines}end")


def floor_of(tag):
    return f"floor{tag % 64}"


def set_up_crowd(tags=TAGS):
    """Adds a member for each tag, which asks for it on the port of the same number."""
    for tag in tags:
        save(f"in/{floor_of(tag)}/member{tag}.intent", f"port {tag} vlan {tag}\nend\n")


def set_up_neighbors(subfolders=0):
    """Starts afresh, with a tag each for Acme and Bolt, and this many folders in Bolt's `f2/a`."""
    for folder in ["in", "out"]:
        shutil.rmtree(folder, ignore_errors=True)
    save("log", "")
    save("roster", ROSTER)
    save("in/f1/acme.intent", "port 1 vlan 100\nend\n")
    save("in/f2/bolt.intent", "port 5 vlan 200\nend\n")
    save("out/switch.conf", "port 1 vlan 100 acme\nport 5 vlan 200 bolt\n")
    for number in range(subfolders):
        os.makedirs(f"in/f2/a/{number}")


def swap(times=1):
    for _ in range(times):
        os.rename("in/f2/a", "in/f2/b")
        os.rename("in/f2/b", "in/f2/a")


@contextlib.contextmanager
def repeating(action):
    is_over = threading.Event()

    def repeat():
        while not is_over.is_set():
            action()

    thread = threading.Thread(target=repeat)
    thread.start()
    try:
        yield
    finally:
        is_over.set()
        thread.join()


def text_of(name):
    return Path(name).read_text() if Path(name).exists() else ""


def has_setting(line):
    return line in text_of("out/switch.conf").splitlines()


def report_of(member):
    return text_of(f"out/reports/{member}.txt")


def wait_until(is_done, seconds=30):
    deadline = time.monotonic() + seconds
    while not is_done():
        assert time.monotonic() < deadline, f"gave up after {seconds} s: {text_of('log')}"
        time.sleep(0.05)


def wait_for(setting, seconds=30):
    wait_until(lambda: has_setting(setting), seconds)

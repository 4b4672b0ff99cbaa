#!/usr/bin/env python3
"""Kills Python three times in a large screen, with a proposal and without. The report has to match an
undisturbed one. An argument sets the number of hops."""
import os
import re
import signal
import subprocess
import sys
import time
from contextlib import suppress
from pathlib import Path

from support.regions import write_proposal, write_region

COMMAND = [os.environ["PROGRAM"], "hops.csv", "patterns"]
PROPOSAL = ["--proposal", "proposal.csv"]

# Without --thorough, scripts get a development build, whose runtime prints this in a long screen.
DEVELOPMENT_NOTE = re.compile(r"note: Testing a `guarded claim` in `Patterns` is slow, so this development build .*\n")


def check_large_region(hop_count):
    hops, _ = write_region(hop_count, 60)
    check_killed_midway(COMMAND, hop_count)
    write_proposal(hops, 1)
    check_killed_midway(COMMAND + PROPOSAL, hop_count)


def check_killed_midway(command, hop_count):
    started = time.monotonic()
    undisturbed = subprocess.run(command, capture_output=True, text=True)
    seconds = time.monotonic() - started
    assert (undisturbed.returncode, DEVELOPMENT_NOTE.sub("", undisturbed.stderr)) == (1, ""), undisturbed.stderr
    print(f"{hop_count} hops in {seconds:.1f} s.", undisturbed.stdout.splitlines()[-1])

    # A pipe would fill up while nobody reads it, and keep the program from ending.
    with open("out", "w") as out, open("err", "w") as err:
        run = subprocess.Popen(command, stdout=out, stderr=err)
    killed = []
    try:
        for _ in range(3):
            killed.append(busy_python(run, killed))
            os.kill(killed[-1], signal.SIGKILL)
        run.wait()
    finally:
        run.kill()
    stderr = Path("err").read_text()
    assert stderr.count("starts a new one") == 3, stderr
    assert run.returncode == 1 and Path("out").read_text() == undisturbed.stdout, stderr


def busy_python(run, killed):
    """Waits until a new Python process has worked for a quarter of a second, which is well past its
    start however loaded the machine is, and returns its id."""
    while run.poll() is None:
        # A process that was killed may vanish as it's read.
        with suppress(FileNotFoundError, ProcessLookupError):
            for pid in set(descendants(run.pid)) - set(killed):
                command, _, rest = Path(f"/proc/{pid}/stat").read_text().rpartition(")")
                user_ticks, system_ticks = map(int, rest.split()[11:13])
                if "python" in command and user_ticks + system_ticks > os.sysconf("SC_CLK_TCK") / 4:
                    return pid
        time.sleep(0.02)
    raise AssertionError("the screen ended before it could be disturbed")


def descendants(pid):
    for children in Path(f"/proc/{pid}/task").glob("*/children"):
        for child in map(int, children.read_text().split()):
            yield child
            yield from descendants(child)


check_large_region(int(sys.argv[1]) if len(sys.argv) > 1 else 4000)

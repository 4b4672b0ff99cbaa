#!/usr/bin/env python3
"""Runs the built program on made-up regions: a small one beside a plain model, and a large one
whose Python process is killed midway. An argument sets the large one's number of hops."""
import csv
import math
import os
import random
import re
import signal
import subprocess
import sys
import time
from collections import namedtuple
from pathlib import Path

COMMAND = [os.environ["PROGRAM"], "hops.csv", "patterns"]
End = namedtuple("End", "site latitude longitude height_m antenna frequency_mhz power_dbm")
Hop = namedtuple("Hop", "name bandwidth noise_figure a b")


def write_region(hop_count, model_count):
    rng = random.Random(hop_count)
    os.makedirs("patterns", exist_ok=True)
    patterns = {}
    for number in range(model_count):
        gain = rng.randint(28, 45)
        rows = [(0, 0)] + [(angle, rng.uniform(0.7, 1.1) * decibels) for angle, decibels in
                           [(1, 3), (3, 18), (8, 27), (25, 38), (60, 45), (100, 62), (180, 65)]]
        patterns[f"m{number}"] = (gain, rows)
        with open(f"patterns/m{number}.pat", "w") as file:
            file.write(f"GAIN {gain}\n" + "".join(f"{angle} {db}\n" for angle, db in rows))

    def end(site, latitude, longitude, frequency):
        model = rng.choice(list(patterns))
        return End(site, latitude, longitude, rng.randint(20, 400), model, frequency, rng.randint(5, 27))

    hops = []
    for number in range(hop_count):
        latitude, longitude = rng.uniform(50, 52), rng.uniform(-1.5, 1.5)
        low = rng.choice([7128, 13000]) + 7 * rng.randrange(20)
        a = end("West", latitude, longitude, low)
        b = end("East", latitude + rng.uniform(-0.2, 0.2), longitude + rng.uniform(0.01, 0.3), low + 154)
        hops.append(Hop(f"H{number}", rng.choice([7, 14, 28, 56]), rng.randint(3, 7), *rng.sample([a, b], 2)))

    with open("hops.csv", "w", newline="") as file:
        writer = csv.writer(file)
        writer.writerow(["hop", "bandwidth_mhz", "noise_figure_db"]
                        + [f"{side}_{field}" for side in "ab" for field in End._fields])
        writer.writerows([*hop[:3], *hop.a, *hop.b] for hop in hops)
    return hops, patterns


# The model works in watts and plain ratios, and finds angles by the law of cosines.
def point(end):
    major, minor = 6378137.0, 6356752.314245
    latitude, longitude = math.radians(end.latitude), math.radians(end.longitude)
    reduced = math.atan(minor / major * math.tan(latitude))
    out = major * math.cos(reduced) + end.height_m * math.cos(latitude)
    up = minor * math.sin(reduced) + end.height_m * math.sin(latitude)
    return out * math.cos(longitude), out * math.sin(longitude), up


def meters(a, b):
    return math.dist(point(a), point(b))


def gain_toward(patterns, antenna, aim, target):
    a, b, opposite = meters(antenna, aim), meters(antenna, target), meters(aim, target)
    angle = math.degrees(math.acos((a * a + b * b - opposite * opposite) / (2 * a * b)))
    gain, rows = patterns[antenna.antenna]
    for (low, at_low), (high, at_high) in zip(rows, rows[1:]):
        if angle <= high:
            return 10 ** ((gain - at_low - (at_high - at_low) * (angle - low) / (high - low)) / 10)


def model(hops, patterns):
    """Returns each receiver's degradation and its interferers, worst first."""
    directions = [(hop, *ends) for hop in hops for ends in [(hop.a, hop.b), (hop.b, hop.a)]]
    results = {}
    for hop, wanted, receiver in directions:
        heard = []
        for other, sender, aim in directions:
            top = min(wanted.frequency_mhz + hop.bandwidth / 2, sender.frequency_mhz + other.bandwidth / 2)
            bottom = max(wanted.frequency_mhz - hop.bandwidth / 2, sender.frequency_mhz - other.bandwidth / 2)
            if other is hop or top <= bottom:
                continue
            watts = 10 ** (sender.power_dbm / 10) / 1000 * (top - bottom) / other.bandwidth
            watts *= gain_toward(patterns, sender, aim, receiver) * gain_toward(patterns, receiver, wanted, sender)
            watts *= (299.792458 / sender.frequency_mhz / (4 * math.pi * meters(sender, receiver))) ** 2
            heard.append((watts, other.name))
        noise = 1.380649e-23 * 290 * hop.bandwidth * 1e6 * 10 ** (hop.noise_figure / 10)
        degradation = 10 * math.log10((noise + sum(watts for watts, _ in heard)) / noise)
        results[hop.name, receiver.site] = (degradation, [name for _, name in sorted(heard, reverse=True)])
    return results


def check_against_model():
    results = model(*write_region(300, 8))
    expected = {receiver: result for receiver, result in results.items() if result[0] > 1}
    assert 50 < len(expected) < len(results) - 50, "the region should have both kinds of receiver"

    run = subprocess.run(COMMAND, capture_output=True, text=True)
    assert (run.returncode, run.stderr) == (1, ""), run
    *sections, summary = run.stdout.split("\n\n")
    for section, receiver in zip(sections, sorted(expected, key=expected.get, reverse=True), strict=True):
        title, _, _, *contributors = section.splitlines()
        hop, site, decibels = re.fullmatch(r"(\w+) at (\w+), \d+ MHz: degraded by (\S+) dB", title).groups()
        degradation, interferers = expected[receiver]
        assert (hop, site) == receiver, (title, receiver)
        assert abs(float(decibels) - degradation) < 0.006, (title, degradation)
        assert [line.split()[0] for line in contributors] == interferers[:3], (section, interferers[:3])
    pair_count = sum(len(interferers) for _, interferers in results.values())
    assert summary.endswith(f"Pairs: {pair_count:,} judged, 0 not judged\n"), summary


def check_killed_midway(hop_count):
    write_region(hop_count, 60)
    started = time.monotonic()
    undisturbed = subprocess.run(COMMAND, capture_output=True, text=True)
    seconds = time.monotonic() - started
    assert (undisturbed.returncode, undisturbed.stderr) == (1, ""), undisturbed.stderr
    print(f"{hop_count} hops in {seconds:.1f} s.", undisturbed.stdout.splitlines()[-1])

    # A pipe would fill up while nobody reads it, and keep the program from ending.
    with open("out", "w") as out, open("err", "w") as err:
        run = subprocess.Popen(COMMAND, stdout=out, stderr=err)
    try:
        os.kill(busy_python(run), signal.SIGKILL)
        run.wait()
    finally:
        run.kill()
    stderr = Path("err").read_text()
    assert "starts a new one" in stderr, stderr
    assert run.returncode == 1 and Path("out").read_text() == undisturbed.stdout, stderr


def busy_python(run):
    """Waits until the program's Python process has worked for a quarter of a second, which is well
    into the screen however loaded the machine is, and returns its id."""
    while run.poll() is None:
        for pid in descendants(run.pid):
            name, _, rest = Path(f"/proc/{pid}/stat").read_text().rpartition(")")
            user_ticks, system_ticks = map(int, rest.split()[11:13])
            if "python" in name and user_ticks + system_ticks > os.sysconf("SC_CLK_TCK") / 4:
                return pid
        time.sleep(0.02)
    raise AssertionError("the screen ended before it could be disturbed")


def descendants(pid):
    for children in Path(f"/proc/{pid}/task").glob("*/children"):
        for child in map(int, children.read_text().split()):
            yield child
            yield from descendants(child)


check_against_model()
check_killed_midway(int(sys.argv[1]) if len(sys.argv) > 1 else 2000)

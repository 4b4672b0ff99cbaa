#!/usr/bin/env python3
"""Runs the built program on made-up regions: two small ones beside a plain model, and a large one
whose Python process is killed three times. Each is also given a proposal. An argument sets the large
one's number of hops."""
import csv
import math
import os
import random
import re
import signal
import subprocess
import sys
import time
from collections import Counter, namedtuple
from contextlib import suppress
from pathlib import Path

COMMAND = [os.environ["PROGRAM"], "hops.csv", "patterns"]
PROPOSAL = ["--proposal", "proposal.csv"]
UNUSABLE = ["bad-gain", "bad-table", "missing"]

# Without --thorough, scripts get a development build, whose runtime prints this in a long screen.
DEVELOPMENT_NOTE = re.compile(r"note: Testing a `guarded claim` in `Patterns` is slow, so this development build .*\n")

End = namedtuple("End", "site latitude longitude height_m antenna frequency_mhz power_dbm")
Hop = namedtuple("Hop", "name bandwidth noise_figure a b")
Pair = namedtuple("Pair", "watts hop site meters transmit_angle receive_angle")
Result = namedtuple("Result", "hop site megahertz degradation watts noise judged unjudged")
COLUMNS = ["hop", "bandwidth_mhz", "noise_figure_db"] + [f"{side}_{field}" for side in "ab" for field in End._fields]


def write_region(hop_count, model_count):
    rng = random.Random(hop_count)
    os.makedirs("patterns", exist_ok=True)
    patterns = {}
    for number in range(model_count):
        gain = rng.randint(28, 45)
        rows = [(0, 0)] + [(angle, rng.uniform(0.7, 1.1) * decibels) for angle, decibels in
                           [(1, 3), (3, 18), (8, 27), (25, 38), (60, 45), (100, 62), (180, 65)]]
        patterns[f"m{number}"] = (gain, rows)
        with open(f"patterns/m{number}.pat", "w") as file:
            file.write(f"GAIN {gain}\n" + "".join(f"{angle} {db}\n" for angle, db in rows))

    def end(site, latitude, longitude, frequency):
        model = rng.choice(list(patterns))
        return End(site, latitude, longitude, rng.randint(20, 400), model, frequency, rng.randint(5, 27))

    hops = []
    for number in range(hop_count):
        latitude, longitude = rng.uniform(50, 52), rng.uniform(-1.5, 1.5)
        low = rng.choice([7128, 13000]) + 7 * rng.randrange(20)
        a = end("West", latitude, longitude, low)
        b = end("East", latitude + rng.uniform(-0.2, 0.2), longitude + rng.uniform(0.01, 0.3), low + 154)
        hops.append(Hop(f"H{number}", rng.choice([7, 14, 28, 56]), rng.randint(3, 7), *rng.sample([a, b], 2)))
    write_hops(hops)
    return hops, patterns


def write_awkward_region():
    """Its hops meet at masts, some are one-way, and three of its models are unusable."""
    _, patterns = write_region(0, 8)
    Path("patterns/bad-gain.pat").write_text("GAIN lots\n0 0\n180 50\n")
    Path("patterns/bad-table.pat").write_text("GAIN 30\n0 0\n90 -1\n180 50\n")
    rng = random.Random(1)
    masts = [(f"Mast{number}", rng.uniform(50, 52), rng.uniform(-1.5, 1.5)) for number in range(60)]

    # Powers and noise figures are fractions, or antennas in one place would tie.
    def end(mast, frequency):
        model = rng.choice(UNUSABLE if rng.random() < 0.02 else list(patterns))
        return End(*mast, rng.choice([100, 103]), model, frequency, rng.uniform(5, 27))

    hops = []
    for number in range(300):
        first, second = rng.sample(masts, 2)
        low = 7128 + 14 * rng.randrange(80)
        a, b = end(first, low), end(second, low + rng.choice([0, 154, 154]))
        if rng.random() < 0.25:
            b = b._replace(frequency_mhz=None, power_dbm=None)
        hops.append(Hop(f"H{number}", rng.choice([7, 14, 28, 56]), rng.uniform(3, 7), *rng.sample([a, b], 2)))
    write_hops(hops)
    return hops, patterns


def cells(hop):
    return [*hop[:3], *hop.a, *hop.b]


def write_hops(hops):
    with open("hops.csv", "w", newline="") as file:
        csv.writer(file).writerows([COLUMNS, *map(cells, hops)])


def write_proposal(hops, count):
    """Proposes `count` of each kind of change. Returns its rows, and the hops after it."""
    rng = random.Random(count)

    def both_ends(hop, change):
        return hop._replace(a=change(hop.a), b=change(hop.b))

    def retuned(end, megahertz=0, decibels=0):
        if not end.frequency_mhz:
            return end
        return end._replace(frequency_mhz=end.frequency_mhz + megahertz, power_dbm=end.power_dbm + decibels)

    def moved(end):
        return retuned(end, decibels=rng.uniform(-9, 9))._replace(latitude=end.latitude + rng.uniform(-0.2, 0.2))

    kinds = [
        ("add", lambda hop: both_ends(hop, moved)._replace(name=f"{hop.name}x")),
        ("change", lambda hop: both_ends(hop, lambda end: retuned(end, megahertz=42))),
        ("change", lambda hop: both_ends(hop, lambda end: retuned(end, decibels=rng.uniform(-9, 9)))),
        ("change", lambda hop: hop._replace(noise_figure=hop.noise_figure - 0.5)),
        ("change", lambda hop: hop._replace(a=hop.a._replace(site="Renamed"))),
        ("change", lambda hop: hop._replace(a=hop.b, b=hop.a)),
        ("withdraw", lambda hop: hop),
    ]
    chosen = rng.sample(hops, count * len(kinds))
    rows = [(action, change(hop)) for (action, change), hop in zip(kinds * count, chosen)]
    with open("proposal.csv", "w", newline="") as file:
        csv.writer(file).writerows([["action", *COLUMNS]] + [[action, *cells(hop)] for action, hop in rows])

    after = {hop.name: hop for hop in hops}
    for action, hop in rows:
        if action == "withdraw":
            del after[hop.name]
        else:
            after[hop.name] = hop
    return rows, list(after.values())


# The model works in watts and plain ratios, and finds angles by the law of cosines.
def point(end):
    major, minor = 6378137.0, 6356752.314245
    latitude, longitude = math.radians(end.latitude), math.radians(end.longitude)
    reduced = math.atan(minor / major * math.tan(latitude))
    out = major * math.cos(reduced) + end.height_m * math.cos(latitude)
    up = minor * math.sin(reduced) + end.height_m * math.sin(latitude)
    return out * math.cos(longitude), out * math.sin(longitude), up


def meters(a, b):
    return math.dist(point(a), point(b))


def off_axis(antenna, aim, target):
    a, b, opposite = meters(antenna, aim), meters(antenna, target), meters(aim, target)
    if b == 0:
        return 0
    return math.degrees(math.acos(max(-1, min(1, (a * a + b * b - opposite * opposite) / (2 * a * b)))))


def gain_at(pattern, angle, margin):
    gain, rows = pattern
    for (low, at_low), (high, at_high) in zip(rows, rows[1:]):
        if angle <= high:
            measured = 10 ** ((gain - at_low - (at_high - at_low) * (angle - low) / (high - low)) / 10)
            return min(measured * 10 ** (margin / 10), 10 ** (gain / 10))


def model(hops, patterns, margin):
    """Returns a Result for each receiver, with its judged pairs worst first."""
    directions = [(hop, sender, receiver) for hop in hops for sender, receiver in [(hop.a, hop.b), (hop.b, hop.a)]
                  if sender.frequency_mhz]
    results = []
    for hop, wanted, receiver in directions:
        judged, unjudged = [], 0
        for other, sender, aim in directions:
            top = min(wanted.frequency_mhz + hop.bandwidth / 2, sender.frequency_mhz + other.bandwidth / 2)
            bottom = max(wanted.frequency_mhz - hop.bandwidth / 2, sender.frequency_mhz - other.bandwidth / 2)
            if other is hop or top <= bottom:
                continue
            if sender.antenna not in patterns or receiver.antenna not in patterns:
                unjudged += 1
                continue
            watts = 10 ** (sender.power_dbm / 10) / 1000 * (top - bottom) / other.bandwidth
            distance = meters(sender, receiver)
            angles = off_axis(sender, aim, receiver), off_axis(receiver, wanted, sender)
            if distance > 0:
                gains = (gain_at(patterns[sender.antenna], angles[0], margin)
                         * gain_at(patterns[receiver.antenna], angles[1], margin))
                watts *= min(1, gains * (299.792458 / sender.frequency_mhz / (4 * math.pi * distance)) ** 2)
            judged.append(Pair(watts, other.name, sender.site, distance, *angles))
        noise = 1.380649e-23 * 290 * hop.bandwidth * 1e6 * 10 ** (hop.noise_figure / 10)
        total = sum(pair.watts for pair in judged)
        degradation = 10 * math.log10((noise + total) / noise)
        results.append(Result(hop.name, receiver.site, wanted.frequency_mhz, degradation, total, noise,
                              sorted(judged, reverse=True), unjudged))
    return results


def rise(was, now):
    """Adds up how far each hop's I/N went up."""
    differences = Counter()
    for sign, result in [(1, now), (-1, was)]:
        for pair in result.judged:
            differences[pair.hop] += sign * pair.watts / result.noise
    return sum(difference for difference in differences.values() if difference > 0)


def proposal_model(licensed, after, proposed, patterns, allowed, margin):
    """Returns each reached receiver's verdict, and its Results before and after, by hop and site."""
    sent = [(end.frequency_mhz, hop.bandwidth) for hop in licensed + after for end in [hop.a, hop.b]
            if hop.name in proposed and end.frequency_mhz]
    widths = {hop.name: hop.bandwidth for hop in after}
    before = {(result.hop, result.site): result for result in model(licensed, patterns, margin)}
    reached = []
    for now in sorted(model(after, patterns, margin)):
        if now.hop not in proposed and all(abs(now.megahertz - center) >= (widths[now.hop] + width) / 2
                                           for center, width in sent):
            continue
        was = before.get((now.hop, now.site))
        if now.unjudged or was and was.unjudged:
            verdict = "unknown"
        elif now.degradation > allowed and (not was or was.degradation <= allowed
                                            or 1 + rise(was, now) > 10 ** (allowed / 10)):
            verdict = "harmed"
        elif was and was.degradation > allowed >= now.degradation:
            verdict = "relieved"
        else:
            verdict = "unharmed"
        reached.append((verdict, was, now))
    return reached


def dbm(watts):
    return 10 * math.log10(watts * 1000)


def name(result):
    return f"{result.hop} at {result.site}, {result.megahertz} MHz"


def not_judged(result):
    count = len(result.judged) + result.unjudged
    return f"{result.unjudged} of {count} pair{'s' * (count != 1)} not judged"


def expect_line(line, *parts):
    """A part is either text, or a number and how far the printed one may be from it."""
    pattern = "".join(re.escape(part) if isinstance(part, str) else r"(-?[\d.]+)" for part in parts)
    match = re.fullmatch(pattern, " ".join(line.split()))
    numbers = [part for part in parts if not isinstance(part, str)]
    assert match, (line, parts)
    assert all(abs(float(text) - value) < error for text, (value, error) in zip(match.groups(), numbers)), (line, parts)


def figure(result):
    return ["at least " if result.unjudged else "", (result.degradation, 0.006), " dB"]


def both_figures(was, now):
    return [*(figure(was) + [" before"] if was else ["new"]), ", ", *figure(now), " after"]


def pair_counts(results):
    judged, unjudged = sum(len(result.judged) for result in results), sum(result.unjudged for result in results)
    return f"{judged:,} judged, {unjudged:,} not judged"


def expect_section(section, result, title_parts, named):
    title, totals, *rest = section.splitlines()
    count = len(result.judged)
    expect_line(title, f"{name(result)}: ", *title_parts)
    expect_line(totals, "interference ", (dbm(result.watts), 0.051),
                f" dBm from {count} transmitter{'s' * (count != 1)}, noise ", (dbm(result.noise), 0.051), " dBm")
    if result.unjudged:
        expect_line(rest.pop(0), not_judged(result))
    for line, pair in zip(rest[1:], named, strict=True):
        expect_line(line, f"{pair.hop} {pair.site} ", (dbm(pair.watts), 0.051),
                    " ", (100 * pair.watts / result.watts, 0.501), "% ", (pair.meters / 1000, 0.051),
                    " ", (pair.transmit_angle, 0.051), " ", (pair.receive_angle, 0.051))


def expect_unusable(section, unusable):
    title, *lines = section.splitlines()
    assert title == "Unusable antenna models:" and sorted(line.split(":")[0].strip() for line in lines) == unusable


def margin_option(margin):
    return ["--margin", str(margin)] if margin else []


def margin_line(margin):
    return f"Antenna margin: {margin} dB\n" if margin else ""


def expect_report(report, results, allowed, worst, unusable, margin):
    degraded = sorted((result for result in results if result.degradation > allowed),
                      key=lambda result: -result.degradation)
    unknown = [result for result in results if result.degradation <= allowed and result.unjudged]
    clear = len(results) - len(degraded) - len(unknown)
    assert len(degraded) > 50 and clear > 50, "the region should have both kinds of receiver"

    *sections, summary = report.split("\n\n")
    if unusable:
        expect_unusable(sections.pop(), unusable)
        title, *lines = sections.pop().splitlines()
        assert title == "Not fully screened:"
        assert sorted(lines) == sorted(f"  {name(result)}: {not_judged(result)}" for result in unknown), lines
    for section, result in zip(sections, degraded, strict=True):
        expect_section(section, result, ["degraded by ", *figure(result)], result.judged[:worst])
    assert summary == (f"Receivers: {len(degraded)} degraded by more than {allowed} dB, {clear} clear, "
                       f"{len(unknown)} unknown\nPairs: {pair_counts(results)}\n{margin_line(margin)}"), summary


def check_proposal(hops, patterns, allowed, worst, unusable, margin):
    rows, after = write_proposal(hops, 4)
    proposed = {hop.name for _, hop in rows}
    reached = proposal_model(hops, after, proposed, patterns, allowed, margin)
    harmed, relieved, unharmed, unknown = ([(was, now) for verdict, was, now in reached if verdict == wanted]
                                           for wanted in ["harmed", "relieved", "unharmed", "unknown"])
    assert harmed and relieved and unharmed and bool(unknown) == bool(unusable), "every verdict should come up"

    run = subprocess.run(COMMAND + PROPOSAL + ["--allowed", str(allowed), "--worst", str(worst), *margin_option(margin)],
                         capture_output=True, text=True)
    assert run.returncode == (3 if unknown else 1), run
    *sections, summary = run.stdout.split("\n\n")
    for was, now in sorted(harmed, key=lambda pair: -pair[1].degradation):
        named = now.judged[:worst]
        if not any(pair.hop in proposed for pair in named):
            named += [pair for pair in now.judged if pair.hop in proposed][:1]
        expect_section(sections.pop(0), now, ["harmed, ", *both_figures(was, now)], named)
    for wanted, listed in [("Relieved:", relieved),
                           ("Proposed and unharmed:", [(was, now) for was, now in unharmed if now.hop in proposed]),
                           ("Not fully screened:", unknown)]:
        if listed:
            title, *lines = sections.pop(0).splitlines()
            assert title == wanted, title
            for line, (was, now) in zip(lines, listed, strict=True):
                expect_line(line, f"{name(now)}: ", *both_figures(was, now))
    if unusable:
        expect_unusable(sections.pop(0), unusable)
    assert not sections, sections
    assert summary == (f"Proposal: 4 added, 20 changed, 4 withdrawn, with {allowed} dB allowed\n"
                       f"Receivers reached: {len(harmed)} harmed, {len(relieved)} relieved, "
                       f"{len(unharmed)} unharmed, {len(unknown)} unknown\n"
                       f"Pairs before: {pair_counts([was for _, was, _ in reached if was])}\n"
                       f"Pairs after: {pair_counts([now for _, _, now in reached])}\n{margin_line(margin)}"), summary


def check_against_model(margin):
    hops, patterns = write_region(300, 8)
    results = model(hops, patterns, margin)
    run = subprocess.run(COMMAND + margin_option(margin), capture_output=True, text=True)
    assert (run.returncode, run.stderr) == (1, ""), run
    expect_report(run.stdout, results, allowed=1, worst=3, unusable=[], margin=margin)
    check_proposal(hops, patterns, allowed=1, worst=1, unusable=[], margin=margin)


def check_awkward_region(margin):
    hops, patterns = write_awkward_region()
    results = model(hops, patterns, margin)
    distances = {round(pair.meters, 3) for result in results for pair in result.judged}
    assert {0, 3} <= distances, "some antennas should share a place, and some only a mast"
    assert len(results) < 2 * len(hops) - 50, "some hops should be one-way"
    assert any(result.unjudged and result.degradation > 2.5 for result in results), "some should say 'at least'"

    run = subprocess.run(COMMAND + ["--allowed", "2.5", "--worst", "5", *margin_option(margin)],
                         capture_output=True, text=True)
    assert run.returncode == 3, run
    expect_report(run.stdout, results, allowed=2.5, worst=5, unusable=UNUSABLE, margin=margin)
    check_proposal(hops, patterns, allowed=2.5, worst=2, unusable=UNUSABLE, margin=margin)


def check_large_region(hop_count):
    hops, _ = write_region(hop_count, 60)
    check_killed_midway(COMMAND, hop_count)
    write_proposal(hops, 1)
    check_killed_midway(COMMAND + PROPOSAL, hop_count)


def check_killed_midway(command, hop_count):
    started = time.monotonic()
    undisturbed = subprocess.run(command, capture_output=True, text=True)
    seconds = time.monotonic() - started
    assert (undisturbed.returncode, DEVELOPMENT_NOTE.sub("", undisturbed.stderr)) == (1, ""), undisturbed.stderr
    print(f"{hop_count} hops in {seconds:.1f} s.", undisturbed.stdout.splitlines()[-1])

    # A pipe would fill up while nobody reads it, and keep the program from ending.
    with open("out", "w") as out, open("err", "w") as err:
        run = subprocess.Popen(command, stdout=out, stderr=err)
    killed = []
    try:
        for _ in range(3):
            killed.append(busy_python(run, killed))
            os.kill(killed[-1], signal.SIGKILL)
        run.wait()
    finally:
        run.kill()
    stderr = Path("err").read_text()
    assert stderr.count("starts a new one") == 3, stderr
    assert run.returncode == 1 and Path("out").read_text() == undisturbed.stdout, stderr


def busy_python(run, killed):
    """Waits until a new Python process has worked for a quarter of a second, which is well past its
    start however loaded the machine is, and returns its id."""
    while run.poll() is None:
        # A process that was killed may vanish as it's read.
        with suppress(FileNotFoundError, ProcessLookupError):
            for pid in set(descendants(run.pid)) - set(killed):
                command, _, rest = Path(f"/proc/{pid}/stat").read_text().rpartition(")")
                user_ticks, system_ticks = map(int, rest.split()[11:13])
                if "python" in command and user_ticks + system_ticks > os.sysconf("SC_CLK_TCK") / 4:
                    return pid
        time.sleep(0.02)
    raise AssertionError("the screen ended before it could be disturbed")


def descendants(pid):
    for children in Path(f"/proc/{pid}/task").glob("*/children"):
        for child in map(int, children.read_text().split()):
            yield child
            yield from descendants(child)


if __name__ == "__main__":
    check_against_model(margin=0)
    check_awkward_region(margin=0)
    check_large_region(int(sys.argv[1]) if len(sys.argv) > 1 else 4000)

"""Makes up regions and proposals, and writes their files in the working folder."""
import csv
import os
import random
from collections import namedtuple
from pathlib import Path

UNUSABLE = ["bad-gain", "bad-table", "missing"]

End = namedtuple("End", "site latitude longitude height_m antenna frequency_mhz power_dbm")
Hop = namedtuple("Hop", "name bandwidth noise_figure a b")
COLUMNS = ["hop", "bandwidth_mhz", "noise_figure_db"] + [f"{side}_{field}" for side in "ab" for field in End._fields]


def write_region(hop_count, model_count):
    rng = random.Random(hop_count)
    os.makedirs("patterns", exist_ok=True)
    patterns = {}
    for number in range(model_count):
        gain = rng.randint(28, 45)
        rows = [(0, 0)] + [(angle, rng.uniform(0.7, 1.1) * decibels) for angle, decibels in
                           [(1, 3), (3, 18), (8, 27), (25, 38), (60, 45), (100, 62), (180, 65)]]
        patterns[f"m{number}"] = (gain, rows)
        with open(f"patterns/m{number}.pat", "w") as file:
            file.write(f"GAIN {gain}\n" + "".join(f"{angle} {db}\n" for angle, db in rows))

    def end(site, latitude, longitude, frequency):
        model = rng.choice(list(patterns))
        return End(site, latitude, longitude, rng.randint(20, 400), model, frequency, rng.randint(5, 27))

    hops = []
    for number in range(hop_count):
        latitude, longitude = rng.uniform(50, 52), rng.uniform(-1.5, 1.5)
        low = rng.choice([7128, 13000]) + 7 * rng.randrange(20)
        a = end("West", latitude, longitude, low)
        b = end("East", latitude + rng.uniform(-0.2, 0.2), longitude + rng.uniform(0.01, 0.3), low + 154)
        hops.append(Hop(f"H{number}", rng.choice([7, 14, 28, 56]), rng.randint(3, 7), *rng.sample([a, b], 2)))
    write_hops(hops)
    return hops, patterns


def write_awkward_region():
    """Its hops meet at masts, some are one-way, and three of its models are unusable."""
    _, patterns = write_region(0, 8)
    Path("patterns/bad-gain.pat").write_text("GAIN lots\n0 0\n180 50\n")
    Path("patterns/bad-table.pat").write_text("GAIN 30\n0 0\n90 -1\n180 50\n")
    rng = random.Random(1)
    masts = [(f"Mast{number}", rng.uniform(50, 52), rng.uniform(-1.5, 1.5)) for number in range(60)]

    # Powers and noise figures are fractions, or antennas in one place would tie.
    def end(mast, frequency):
        model = rng.choice(UNUSABLE if rng.random() < 0.02 else list(patterns))
        return End(*mast, rng.choice([100, 103]), model, frequency, rng.uniform(5, 27))

    hops = []
    for number in range(300):
        first, second = rng.sample(masts, 2)
        low = 7128 + 14 * rng.randrange(80)
        a, b = end(first, low), end(second, low + rng.choice([0, 154, 154]))
        if rng.random() < 0.25:
            b = b._replace(frequency_mhz=None, power_dbm=None)
        hops.append(Hop(f"H{number}", rng.choice([7, 14, 28, 56]), rng.uniform(3, 7), *rng.sample([a, b], 2)))
    write_hops(hops)
    return hops, patterns


def cells(hop):
    return [*hop[:3], *hop.a, *hop.b]


def write_hops(hops):
    with open("hops.csv", "w", newline="") as file:
        csv.writer(file).writerows([COLUMNS, *map(cells, hops)])


def write_proposal(hops, count):
    """Proposes `count` of each kind of change. Returns its rows, and the hops after it."""
    rng = random.Random(count)

    def both_ends(hop, change):
        return hop._replace(a=change(hop.a), b=change(hop.b))

    def retuned(end, megahertz=0, decibels=0):
        if not end.frequency_mhz:
            return end
        return end._replace(frequency_mhz=end.frequency_mhz + megahertz, power_dbm=end.power_dbm + decibels)

    def moved(end):
        return retuned(end, decibels=rng.uniform(-9, 9))._replace(latitude=end.latitude + rng.uniform(-0.2, 0.2))

    kinds = [
        ("add", lambda hop: both_ends(hop, moved)._replace(name=f"{hop.name}x")),
        ("change", lambda hop: both_ends(hop, lambda end: retuned(end, megahertz=42))),
        ("change", lambda hop: both_ends(hop, lambda end: retuned(end, decibels=rng.uniform(-9, 9)))),
        ("change", lambda hop: hop._replace(noise_figure=hop.noise_figure - 0.5)),
        ("change", lambda hop: hop._replace(a=hop.a._replace(site="Renamed"))),
        ("change", lambda hop: hop._replace(a=hop.b, b=hop.a)),
        ("withdraw", lambda hop: hop),
    ]
    chosen = rng.sample(hops, count * len(kinds))
    rows = [(action, change(hop)) for (action, change), hop in zip(kinds * count, chosen)]
    with open("proposal.csv", "w", newline="") as file:
        csv.writer(file).writerows([["action", *COLUMNS]] + [[action, *cells(hop)] for action, hop in rows])

    after = {hop.name: hop for hop in hops}
    for action, hop in rows:
        if action == "withdraw":
            del after[hop.name]
        else:
            after[hop.name] = hop
    return rows, list(after.values())

#!/usr/bin/env python3
"""A call can also fail without ending Python, as when memory runs out. Nothing is reloaded then, so
the screen asks the same pattern object again. This tries that on the Python module itself."""
import itertools

from support.legacy_pattern import outcome_of


def outcome(lines, failing_read):
    return outcome_of("".join(f"{line}\n" for line in lines), failing_read)


def check_samples():
    malformed = ["GAIN 40", "0 0", "junk", "0 0", "180 500"]
    assert outcome(malformed, failing_read=3) == "a.pat, line 3: expected an angle and a discrimination\n"
    sound = ["GAIN 40", "0 0", "90 30", "180 50"]
    assert outcome(sound, failing_read=3) == (40, [15, 50])


def check_every_short_file():
    """Wherever the failure comes, the retry gives just what an undisturbed pattern does."""
    for size in range(6):
        for lines in itertools.product(["GAIN 40", "0 0", "90 30", "180 50", "junk", "# note"], repeat=size):
            undisturbed = outcome(lines, failing_read=0)
            for failing_read in range(1, size + 1):
                assert outcome(lines, failing_read) == undisturbed, (lines, failing_read)


check_every_short_file()
check_samples()

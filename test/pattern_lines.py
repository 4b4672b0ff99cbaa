#!/usr/bin/env python3
"""Tries every short pattern with every mix of line ends, on the Python module itself. Each has to give
the answers, or the message and line, that it gives with LF alone, even if a read fails and is retried."""
import itertools

from support.legacy_pattern import outcome_of

LINES = ["GAIN 40", "0 0", "90 30 # lobe", "\ufeff180 50", "# note", ""]
ENDS = ["\n", "\r\n", "\r"]


def check(lines):
    expected = outcome_of("".join(f"{line}\n" for line in lines))
    for ends in itertools.product(ENDS, repeat=len(lines)):
        # A CR and then an empty line's LF would be one CR LF.
        if any((end, line, next_end) == ("\r", "", "\n") for end, line, next_end in zip(ends, lines[1:], ends[1:])):
            continue
        contents = "".join(line + end for line, end in zip(lines, ends))
        for failing_read in range(3):
            assert outcome_of(contents, failing_read) == expected, (contents, failing_read)


def check_other_characters():
    """Python's text ends a line at these too, but a pattern's comment goes on."""
    for character in "\v\f\x1c\x1d\x1e\x85\u2028\u2029":
        assert outcome_of(f"GAIN 40\r0 0\r# a{character}90 30\r180 60") == (40, [15, 60]), character


for size in range(5):
    for lines in itertools.product(LINES, repeat=size):
        check(lines)
for lines in itertools.permutations(LINES[1:]):
    check([LINES[0], *lines])
check_other_characters()

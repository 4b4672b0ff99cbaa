#!/usr/bin/env python3
"""A call can also fail without ending Python, as when memory runs out. Nothing is reloaded then, so
the screen asks the same pattern object again. This tries that on the Python module itself."""
import io
import itertools
import sys
from contextlib import redirect_stderr
from pathlib import Path
from unittest import mock

sys.dont_write_bytecode = True
sys.path.insert(0, str(Path(__file__).resolve().parent.parent / "legacy"))
from antenna_pattern import AntennaPattern


class FailingFile(io.BytesIO):
    """Runs out of memory once, just after its `failing_read`th line has been read."""

    def __init__(self, contents, failing_read):
        super().__init__(contents.encode())
        self._reads_left = failing_read

    def __next__(self):
        line = super().__next__()
        self._reads_left -= 1
        if self._reads_left == 0:
            raise MemoryError
        return line


def ask_twice(question):
    try:
        return question()
    except MemoryError:
        return question()


def outcome_of(contents, failing_read):
    """Returns the pattern's gain and some of its discriminations, or its last words."""
    pattern = AntennaPattern("a.pat", FailingFile(contents, failing_read))
    with redirect_stderr(io.StringIO()) as log:
        try:
            return ask_twice(pattern.boresight_gain), ask_twice(lambda: pattern.discrimination([45, 180]))
        except SystemExit:
            return log.getvalue()


def outcome(lines, failing_read):
    return outcome_of("".join(f"{line}\n" for line in lines), failing_read)


def check_samples():
    malformed = ["GAIN 40", "0 0", "junk", "0 0", "180 500"]
    assert outcome(malformed, failing_read=3) == "a.pat, line 3: expected an angle and a discrimination\n"
    sound = ["GAIN 40", "0 0", "90 30", "180 50"]
    assert outcome(sound, failing_read=3) == (40, [15, 50])


def check_every_short_file():
    """Wherever the failure comes, the retry gives just what an undisturbed pattern does."""
    for size in range(6):
        for lines in itertools.product(["GAIN 40", "0 0", "90 30", "180 50", "junk", "# note"], repeat=size):
            undisturbed = outcome(lines, failing_read=0)
            for failing_read in range(1, size + 1):
                assert outcome(lines, failing_read) == undisturbed, (lines, failing_read)


if __name__ == "__main__":
    with mock.patch("os._exit", sys.exit):
        check_every_short_file()
        check_samples()

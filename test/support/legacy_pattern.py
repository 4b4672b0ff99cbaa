"""Questions the Python module itself, in this process, and survives a malformed file."""
import io
import os
import sys
from contextlib import redirect_stderr
from pathlib import Path

sys.dont_write_bytecode = True
sys.path.insert(0, str(Path(__file__).resolve().parents[2] / "legacy"))
from antenna_pattern import AntennaPattern

# This is how the module ends the process, and unlike the real one, it can be caught.
os._exit = sys.exit


class FailingFile(io.BytesIO):
    """Runs out of memory once, just after its `failing_read`th line has been read, or never for 0."""

    def __init__(self, contents, failing_read):
        super().__init__(contents.encode())
        self._reads_left = failing_read

    def __next__(self):
        line = super().__next__()
        self._reads_left -= 1
        if self._reads_left == 0:
            raise MemoryError
        return line


def answer(contents, question, failing_read=0):
    """Returns the pattern's answer, or its last words."""
    with redirect_stderr(io.StringIO()) as log:
        try:
            return question(AntennaPattern("a.pat", FailingFile(contents, failing_read)))
        except SystemExit:
            return log.getvalue()


def outcome_of(contents, failing_read=0):
    """Returns the pattern's gain and some of its discriminations, or its last words. A call that runs
    out of memory is made again, as the screen would."""
    def gain_and_discriminations(pattern):
        return ask_twice(pattern.boresight_gain), ask_twice(lambda: pattern.discrimination([45, 180]))

    return answer(contents, gain_and_discriminations, failing_read)


def ask_twice(question):
    try:
        return question()
    except MemoryError:
        return question()

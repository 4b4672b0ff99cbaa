"""Reads antenna pattern files into pattern objects, and interpolates them.

A file has the boresight gain in dBi, and then a table of off-axis angles in
degrees, each with its discrimination in dB. A # begins a comment. A line ends
at LF, at CR LF, or at a lone CR.

    GAIN 38.5
    0    0
    2.5  25
    180  65

The angles rise from 0 to 180. The discrimination is 0 at first, and is never
negative. A number has an optional sign, the digits 0 to 9 with at most one
point, and an optional exponent.

Careful: this module treats a malformed file as fatal, as the batch scripts of
its day did. It prints the reason and ends the whole process. A table is only
read when it's first consulted, so that can happen long after loading.
"""
import math
import os
import re
import sys
import threading
from bisect import bisect_right

# float() takes more than this, such as 3_5 for 35, and the digits of other scripts.
_NUMBER = re.compile(r"[+-]?([0-9]+(\.[0-9]*)?|\.[0-9]+)([eE][+-]?[0-9]+)?")


def _lines_of(stream):
    # A binary file splits only at LF. Bytes split at LF, CR LF and CR, and unlike text, at no others.
    for piece in stream:
        yield from piece.splitlines()


class AntennaPattern:
    def __init__(self, name, stream):
        """`stream` is the file, seekable and open in binary mode, and `name` is for messages."""
        self._name = name
        self._stream = stream
        self._lock = threading.Lock()
        self._lines = None
        self._line_number = 0
        self._gain = None
        self._segments = None
        self._starts = None

    def boresight_gain(self):
        with self._lock:
            if self._gain is None:
                self._read_gain()
        return self._gain

    def discrimination(self, angles):
        """Returns the discrimination at each angle, along a straight line between two rows."""
        with self._lock:
            if self._segments is None:
                self._read_gain()
                self._read_table()

        starts, segments = self._starts, self._segments
        values = []
        for angle in angles:
            start, end, at_start, at_end = segments[bisect_right(starts, angle) - 1]
            part = (angle - start) / (end - start)

            # Neither term can be negative, however it's rounded.
            values.append((1.0 - part) * at_start + part * at_end)
        return values

    def _read_gain(self):
        # An earlier read may have been cut short, as by a MemoryError.
        self._stream.seek(0)
        self._lines = _lines_of(self._stream)
        self._line_number = 0
        words = self._next_words()
        if len(words) != 2 or words[0].upper() != "GAIN":
            self._fatal("expected GAIN and a number")
        self._gain = self._number(words[1])
        if abs(self._gain) > 100.0:
            self._fatal("the gain has to be from -100 to 100 dBi")

    def _read_table(self):
        if self._next_row() != (0.0, 0.0):
            self._fatal("the table has to begin with 0 dB at 0 degrees")

        segments = []
        start, at_start = 0.0, 0.0
        for end, at_end in iter(self._next_row, None):
            if end <= start:
                self._fatal("the angles have to rise")
            if at_end < 0.0:
                self._fatal("a discrimination can't be negative")
            segments.append((start, end, at_start, at_end))
            start, at_start = end, at_end
        if start != 180.0:
            self._fatal("the table has to end at 180 degrees")

        self._starts = [segment[0] for segment in segments]
        self._segments = segments

    def _next_row(self):
        words = self._next_words()
        if not words:
            return None
        if len(words) != 2:
            self._fatal("expected an angle and a discrimination")
        return self._number(words[0]), self._number(words[1])

    def _next_words(self):
        """Returns the words of the next line that has any, or none at the end of the file."""
        for line in self._lines:
            self._line_number += 1
            words = line.decode("utf-8-sig", "replace").partition("#")[0].split()
            if words:
                return words
        return []

    def _number(self, word):
        number = float(word) if _NUMBER.fullmatch(word) else math.nan
        if not math.isfinite(number):
            self._fatal("%r isn't a number" % word)
        return number

    def _fatal(self, reason):
        sys.stderr.write("%s, line %d: %s\n" % (self._name, self._line_number, reason))
        sys.stderr.flush()
        os._exit(1)

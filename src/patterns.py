"""The Python side of patterns.stet."""
from __future__ import annotations

import io

from antenna_pattern import AntennaPattern


class Pattern:
    def __init__(self, pattern: AntennaPattern):
        self._pattern = pattern

    @staticmethod
    def load(file_name: str, contents: bytes) -> Pattern:
        return Pattern(AntennaPattern(file_name, io.BytesIO(contents)))

    def boresight_gain(self) -> float:
        return self._pattern.boresight_gain()

    def discrimination(self, angles: list[float]) -> list[float]:
        return self._pattern.discrimination(angles)

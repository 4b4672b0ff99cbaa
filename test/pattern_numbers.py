#!/usr/bin/env python3
"""Tries every short word as a pattern's gain, as an angle and as a discrimination, on the Python
module itself. Each has to be read as the number that it spells, or else make the file malformed."""
import itertools
import math
from decimal import Decimal

from support.legacy_pattern import answer

# The last two are an Arabic-Indic 3 and a full-width 3.
CHARACTERS = "03.+-eE_,\u0663\uff13"
OTHER_WORDS = ["1.8e+2", "270E-1", "-1.5e-01", "1.2.3", "1e1e1", "1e1.0", "1e1_0", "0x1f", "3dB", "3\u00b2",
               "\u22123", "3\0", "inf", "-Infinity", "nan", "1e999"]


def unsigned(text):
    return text[1:] if text.startswith(("+", "-")) else text


def is_digits(text):
    return text != "" and set(text) <= set("0123456789")


def spelled(word):
    """An optional sign, the digits 0 to 9 with at most one point, and an optional exponent."""
    mantissa, has_exponent, exponent = word.replace("E", "e").partition("e")
    if not is_digits(unsigned(mantissa).replace(".", "", 1)) or (has_exponent and not is_digits(unsigned(exponent))):
        return None
    number = float(Decimal(word))
    return number if math.isfinite(number) else None


def check(word):
    number = spelled(word)
    gain = answer(f"GAIN {word}\n", lambda pattern: pattern.boresight_gain())
    at_angle = answer(f"GAIN 0\n0 0\n{word} 7\n180 9\n", lambda pattern: pattern.discrimination([number or 0]))
    at_180 = answer(f"GAIN 0\n0 0\n180 {word}\n", lambda pattern: pattern.discrimination([180]))
    if number is None:
        expected = [f"a.pat, line {line}: {word!r} isn't a number\n" for line in (1, 3, 3)]
    else:
        expected = [
            number if abs(number) <= 100 else "a.pat, line 1: the gain has to be from -100 to 100 dBi\n",
            [7] if 0 < number < 180 else f"a.pat, line {3 if number <= 0 else 4}: the angles have to rise\n",
            [number] if number >= 0 else "a.pat, line 3: a discrimination can't be negative\n",
        ]
    assert [gain, at_angle, at_180] == expected, (word, gain, at_angle, at_180)


for size in range(1, 6):
    for characters in itertools.product(CHARACTERS, repeat=size):
        check("".join(characters))
for word in OTHER_WORDS:
    check(word)

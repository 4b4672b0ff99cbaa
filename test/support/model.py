"""A slow, plain model of both kinds of run, which shares nothing with the program. It works in watts
and plain ratios, and finds angles by the law of cosines."""
import math
from collections import Counter, namedtuple

Pair = namedtuple("Pair", "watts hop site meters transmit_angle receive_angle")
Result = namedtuple("Result", "hop site megahertz degradation watts noise judged unjudged")


def point(end):
    major, minor = 6378137.0, 6356752.314245
    latitude, longitude = math.radians(end.latitude), math.radians(end.longitude)
    reduced = math.atan(minor / major * math.tan(latitude))
    out = major * math.cos(reduced) + end.height_m * math.cos(latitude)
    up = minor * math.sin(reduced) + end.height_m * math.sin(latitude)
    return out * math.cos(longitude), out * math.sin(longitude), up


def meters(a, b):
    return math.dist(point(a), point(b))


def off_axis(antenna, aim, target):
    a, b, opposite = meters(antenna, aim), meters(antenna, target), meters(aim, target)
    if b == 0:
        return 0
    return math.degrees(math.acos(max(-1, min(1, (a * a + b * b - opposite * opposite) / (2 * a * b)))))


def gain_at(pattern, angle, margin):
    gain, rows = pattern
    for (low, at_low), (high, at_high) in zip(rows, rows[1:]):
        if angle <= high:
            measured = 10 ** ((gain - at_low - (at_high - at_low) * (angle - low) / (high - low)) / 10)
            return min(measured * 10 ** (margin / 10), 10 ** (gain / 10))


def screen_model(hops, patterns, margin):
    """Returns a Result for each receiver, with its judged pairs worst first."""
    directions = [(hop, sender, receiver) for hop in hops for sender, receiver in [(hop.a, hop.b), (hop.b, hop.a)]
                  if sender.frequency_mhz]
    results = []
    for hop, wanted, receiver in directions:
        judged, unjudged = [], 0
        for other, sender, aim in directions:
            top = min(wanted.frequency_mhz + hop.bandwidth / 2, sender.frequency_mhz + other.bandwidth / 2)
            bottom = max(wanted.frequency_mhz - hop.bandwidth / 2, sender.frequency_mhz - other.bandwidth / 2)
            if other is hop or top <= bottom:
                continue
            if sender.antenna not in patterns or receiver.antenna not in patterns:
                unjudged += 1
                continue
            watts = 10 ** (sender.power_dbm / 10) / 1000 * (top - bottom) / other.bandwidth
            distance = meters(sender, receiver)
            angles = off_axis(sender, aim, receiver), off_axis(receiver, wanted, sender)
            if distance > 0:
                gains = (gain_at(patterns[sender.antenna], angles[0], margin)
                         * gain_at(patterns[receiver.antenna], angles[1], margin))
                watts *= min(1, gains * (299.792458 / sender.frequency_mhz / (4 * math.pi * distance)) ** 2)
            judged.append(Pair(watts, other.name, sender.site, distance, *angles))
        noise = 1.380649e-23 * 290 * hop.bandwidth * 1e6 * 10 ** (hop.noise_figure / 10)
        total = sum(pair.watts for pair in judged)
        degradation = 10 * math.log10((noise + total) / noise)
        results.append(Result(hop.name, receiver.site, wanted.frequency_mhz, degradation, total, noise,
                              sorted(judged, reverse=True), unjudged))
    return results


def rise(was, now):
    """Adds up how far each hop's I/N went up."""
    differences = Counter()
    for sign, result in [(1, now), (-1, was)]:
        for pair in result.judged:
            differences[pair.hop] += sign * pair.watts / result.noise
    return sum(difference for difference in differences.values() if difference > 0)


def proposal_model(licensed, after, proposed, patterns, allowed, margin):
    """Returns each reached receiver's verdict, and its Results before and after, by hop and site."""
    sent = [(end.frequency_mhz, hop.bandwidth) for hop in licensed + after for end in [hop.a, hop.b]
            if hop.name in proposed and end.frequency_mhz]
    widths = {hop.name: hop.bandwidth for hop in after}
    before = {(result.hop, result.site): result for result in screen_model(licensed, patterns, margin)}
    reached = []
    for now in sorted(screen_model(after, patterns, margin)):
        if now.hop not in proposed and all(abs(now.megahertz - center) >= (widths[now.hop] + width) / 2
                                           for center, width in sent):
            continue
        was = before.get((now.hop, now.site))
        if now.unjudged or was and was.unjudged:
            verdict = "unknown"
        elif now.degradation > allowed and (not was or was.degradation <= allowed
                                            or 1 + rise(was, now) > 10 ** (allowed / 10)):
            verdict = "harmed"
        elif was and was.degradation > allowed >= now.degradation:
            verdict = "relieved"
        else:
            verdict = "unharmed"
        reached.append((verdict, was, now))
    return reached

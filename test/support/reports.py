"""Checks each line of a report against the model's results."""
import math
import re
from collections import Counter


def dbm(watts):
    return 10 * math.log10(watts * 1000)


def name(result):
    return f"{result.hop} at {result.site}, {result.megahertz} MHz"


def not_judged(result):
    count = len(result.judged) + result.unjudged
    return f"{result.unjudged} of {count} pair{'s' * (count != 1)} not judged"


def expect_line(line, *parts):
    """A part is either text, or a number and how far the printed one may be from it."""
    pattern = "".join(re.escape(part) if isinstance(part, str) else r"(-?[\d.]+)" for part in parts)
    match = re.fullmatch(pattern, " ".join(line.split()))
    numbers = [part for part in parts if not isinstance(part, str)]
    assert match, (line, parts)
    assert all(abs(float(text) - value) < error for text, (value, error) in zip(match.groups(), numbers)), (line, parts)


def figure(result):
    return ["at least " if result.unjudged else "", (result.degradation, 0.006), " dB"]


def both_figures(was, now):
    return [*(figure(was) + [" before"] if was else ["new"]), ", ", *figure(now), " after"]


def pair_counts(results):
    judged, unjudged = sum(len(result.judged) for result in results), sum(result.unjudged for result in results)
    return f"{judged:,} judged, {unjudged:,} not judged"


def expect_section(section, result, title_parts, named):
    title, totals, *rest = section.splitlines()
    count = len(result.judged)
    expect_line(title, f"{name(result)}: ", *title_parts)
    expect_line(totals, "interference ", (dbm(result.watts), 0.051),
                f" dBm from {count} transmitter{'s' * (count != 1)}, noise ", (dbm(result.noise), 0.051), " dBm")
    if result.unjudged:
        expect_line(rest.pop(0), not_judged(result))
    for line, pair in zip(rest[1:], named, strict=True):
        expect_line(line, f"{pair.hop} {pair.site} ", (dbm(pair.watts), 0.051),
                    " ", (100 * pair.watts / result.watts, 0.501), "% ", (pair.meters / 1000, 0.051),
                    " ", (pair.transmit_angle, 0.051), " ", (pair.receive_angle, 0.051))


def expect_unusable(section, unusable):
    title, *lines = section.splitlines()
    assert title == "Unusable antenna models:" and sorted(line.split(":")[0].strip() for line in lines) == unusable


def margin_line(margin):
    return f"Antenna margin: {margin} dB\n" if margin else ""


def expect_plain_report(report, results, allowed, worst, unusable, margin):
    degraded = sorted((result for result in results if result.degradation > allowed),
                      key=lambda result: -result.degradation)
    unknown = [result for result in results if result.degradation <= allowed and result.unjudged]
    clear = len(results) - len(degraded) - len(unknown)
    assert len(degraded) > 50 and clear > 50, "the region should have both kinds of receiver"

    *sections, summary = report.split("\n\n")
    if unusable:
        expect_unusable(sections.pop(), unusable)
        title, *lines = sections.pop().splitlines()
        assert title == "Not fully screened:"
        assert sorted(lines) == sorted(f"  {name(result)}: {not_judged(result)}" for result in unknown), lines
    for section, result in zip(sections, degraded, strict=True):
        expect_section(section, result, ["degraded by ", *figure(result)], result.judged[:worst])
    assert summary == (f"Receivers: {len(degraded)} degraded by more than {allowed} dB, {clear} clear, "
                       f"{len(unknown)} unknown\nPairs: {pair_counts(results)}\n{margin_line(margin)}"), summary


def expect_proposal_report(report, reached, rows, allowed, worst, unusable, margin):
    proposed, actions = {hop.name for _, hop in rows}, Counter(action for action, _ in rows)
    harmed, relieved, unharmed, unknown = ([(was, now) for verdict, was, now in reached if verdict == wanted]
                                           for wanted in ["harmed", "relieved", "unharmed", "unknown"])
    assert harmed and relieved and unharmed and bool(unknown) == bool(unusable), "every verdict should come up"

    *sections, summary = report.split("\n\n")
    for was, now in sorted(harmed, key=lambda pair: -pair[1].degradation):
        named = now.judged[:worst]
        if not any(pair.hop in proposed for pair in named):
            named += [pair for pair in now.judged if pair.hop in proposed][:1]
        expect_section(sections.pop(0), now, ["harmed, ", *both_figures(was, now)], named)
    for wanted, listed in [("Relieved:", relieved),
                           ("Proposed and unharmed:", [(was, now) for was, now in unharmed if now.hop in proposed]),
                           ("Not fully screened:", unknown)]:
        if listed:
            title, *lines = sections.pop(0).splitlines()
            assert title == wanted, title
            for line, (was, now) in zip(lines, listed, strict=True):
                expect_line(line, f"{name(now)}: ", *both_figures(was, now))
    if unusable:
        expect_unusable(sections.pop(0), unusable)
    assert not sections, sections
    assert summary == (f"Proposal: {actions['add']} added, {actions['change']} changed, "
                       f"{actions['withdraw']} withdrawn, with {allowed} dB allowed\n"
                       f"Receivers reached: {len(harmed)} harmed, {len(relieved)} relieved, "
                       f"{len(unharmed)} unharmed, {len(unknown)} unknown\n"
                       f"Pairs before: {pair_counts([was for _, was, _ in reached if was])}\n"
                       f"Pairs after: {pair_counts([now for _, _, now in reached])}\n{margin_line(margin)}"), summary

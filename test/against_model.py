#!/usr/bin/env python3
"""Checks both kinds of report against the model, on two small regions, with a margin and without."""
import os
import subprocess

from support.model import proposal_model, screen_model
from support.regions import UNUSABLE, write_awkward_region, write_proposal, write_region
from support.reports import expect_plain_report, expect_proposal_report


def run_screen(margin, *options):
    margin_option = ["--margin", str(margin)] if margin else []
    return subprocess.run([os.environ["PROGRAM"], "hops.csv", "patterns", *options, *margin_option],
                          capture_output=True, text=True)


def check_proposal(hops, patterns, allowed, worst, unusable, margin):
    rows, after = write_proposal(hops, 4)
    proposed = {hop.name for _, hop in rows}
    reached = proposal_model(hops, after, proposed, patterns, allowed, margin)
    run = run_screen(margin, "--proposal", "proposal.csv", "--allowed", str(allowed), "--worst", str(worst))
    assert run.returncode == (3 if unusable else 1), run
    expect_proposal_report(run.stdout, reached, rows, allowed, worst, unusable, margin)


def check_ordinary_region(margin):
    hops, patterns = write_region(300, 8)
    results = screen_model(hops, patterns, margin)
    run = run_screen(margin)
    assert (run.returncode, run.stderr) == (1, ""), run
    expect_plain_report(run.stdout, results, allowed=1, worst=3, unusable=[], margin=margin)
    check_proposal(hops, patterns, allowed=1, worst=1, unusable=[], margin=margin)


def check_awkward_region(margin):
    hops, patterns = write_awkward_region()
    results = screen_model(hops, patterns, margin)
    distances = {round(pair.meters, 3) for result in results for pair in result.judged}
    assert {0, 3} <= distances, "some antennas should share a place, and some only a mast"
    assert len(results) < 2 * len(hops) - 50, "some hops should be one-way"
    assert any(result.unjudged and result.degradation > 2.5 for result in results), "some should say 'at least'"

    run = run_screen(margin, "--allowed", "2.5", "--worst", "5")
    assert run.returncode == 3, run
    expect_plain_report(run.stdout, results, allowed=2.5, worst=5, unusable=UNUSABLE, margin=margin)
    check_proposal(hops, patterns, allowed=2.5, worst=2, unusable=UNUSABLE, margin=margin)


check_ordinary_region(margin=0)
check_ordinary_region(margin=2.5)
check_awkward_region(margin=0)
check_awkward_region(margin=4)

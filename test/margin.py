#!/usr/bin/env python3
"""Checks both kinds of report against region.py's model, on its two small regions, with a margin."""
from region import check_against_model, check_awkward_region

check_against_model(margin=2.5)
check_awkward_region(margin=4)

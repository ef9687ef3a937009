#!/usr/bin/env python3
"""Checks that `analyze` doesn't make a batch take over twice as long. Run it on a quiet machine."""
import os, sys
sys.path.append(os.path.join(os.path.dirname(__file__), "../test"))
from batches import TWENTIES, check_twenty

for request, last_step in TWENTIES:
    before, after = check_twenty(request, last_step=""), check_twenty(request, last_step)
    assert after <= 2 * before, f"{before:.1f} s became {after:.1f} s after {last_step}"

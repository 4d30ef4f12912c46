#!/usr/bin/env python3
"""Releases a gauge for each public call, with only the other calls that it can't do without.

A release proves what its program reaches, so a gauge with fewer calls gets a different search.
"""

import sys
from pathlib import Path

sys.path.insert(0, str(Path(__file__).resolve().parent.parent / "test"))

from support.gauge import CALLS, check_gauge

NEEDS = {"Plan": [], "Flash": [], "reopen": ["Flash", "take_chip"]}

for call in CALLS:
    check_gauge([*NEEDS.get(call, ["Flash"]), call])

#!/usr/bin/env python3
"""Releases one gauge that makes every public call."""

from support.gauge import CALLS, check_gauge

check_gauge(list(CALLS))

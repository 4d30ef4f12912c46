#!/usr/bin/env python3
"""Releases each of README.md's examples as a program of its own, and checks what it prints."""

import re

from support.releasing import PACKAGE, check_release

EXAMPLE_OUTPUTS = [
    [
        "No write will take over 2.2ms",
        "That one took 0.2ms",
        "It reads back: true",
        "Discarding it took 0.2ms",
        "Now it's empty: true",
    ],
    ["The power went", "Reopening took at most 2.5ms", "The page is still there: true"],
]

examples = re.findall(r"```stet\n(.*?)```", (PACKAGE / "README.md").read_text(), re.DOTALL)
for number, (source, expected) in enumerate(zip(examples, EXAMPLE_OUTPUTS, strict=True), 1):
    check_release(f"README.md's example {number}", source, expected)

#!/usr/bin/env python3
"""Releases the demo as a program of its own, and checks what it prints."""

from support.releasing import PACKAGE, check_release

demo = (PACKAGE / "demo/main.stet").read_text()
source = demo.replace("import steadyflash", "import local/steadyflash")
check_release("the demo", source, (PACKAGE / "demo/output.txt").read_text().splitlines())

#!/usr/bin/env python3
"""Checks that the slowest write or discard runs no more instructions on a larger chip.

Callgrind counts each write by itself, so the result doesn't depend on the machine's load, and a
search that's only made now and then can't hide in an average. Whole writes are counted, so it
doesn't matter which function the search is in.
"""

import os
import shutil
import subprocess
import sys
import tempfile
from pathlib import Path

# This is enough for the queue of each chip below to go around its ring several times.
WRITES = 8192


def slowest_call(program, call, blocks, pages_per_block, capacity, order):
    """Returns the most instructions that any one call of Flash.write or Flash.discard ran."""
    report = program.with_name("callgrind.out")
    subprocess.run(
        [
            "valgrind",
            "--quiet",
            "--tool=callgrind",
            # Callgrind loses one of these two options if their patterns are spelled alike.
            f"--toggle-collect=*.Flash.{call}#*",
            f"--dump-after=steadyflash.Flash.{call}#*",
            "--combine-dumps=yes",
            f"--callgrind-out-file={report}",
            program,
            *map(str, [blocks, pages_per_block, capacity, WRITES, order]),
        ],
        check=True,
    )
    with report.open() as lines:
        totals = [int(line.split()[1]) for line in lines if line.startswith("totals:")]

    counts = [total for total in totals if total > 0]
    if len(counts) != WRITES:
        sys.exit(f"callgrind counted {len(counts)} {call}s, and not {WRITES}")
    return max(counts)


def comparisons(program):
    """Yields a description, and the slowest call on a small chip and on a large one."""
    # With the same share of live pages for each block, both chips make the same number of copies.
    # On a full chip, every discard has to choose a block.
    for call, order, shares in [("write", "scattered", [1, 3, 4]), ("discard", "discarding", [4])]:
        for share in shares:
            small, large = (
                slowest_call(program, call, blocks, 4, (blocks - 1) * share, order)
                for blocks in [16, 512]
            )
            yield f"{call}s on 16 or 512 blocks, {share}/4 full", small, large

    # Larger blocks take more copies, and a longer look for each. Writing in order leaves none.
    small, large = (
        slowest_call(program, "write", 16, pages, 4 * pages, "in_order") for pages in [4, 128]
    )
    yield "blocks of 4 or 128 pages, with no copies", small, large


def main():
    if not shutil.which("valgrind"):
        Path(os.environ["SKIP_FILE"]).write_text("counting instructions needs valgrind")
        return 0

    has_grown = False
    with tempfile.TemporaryDirectory() as folder:
        program = Path(folder, "workload")
        # A development build doesn't inline Flash.write, so callgrind can find it by its name.
        subprocess.run(["stet", "build", "--dev", "bench/workload.stet", "-o", program], check=True)
        for description, small, large in comparisons(program):
            print(f"{description}: {small} or {large} instructions")
            has_grown |= large > small

    return "a call does more work on a larger chip" if has_grown else 0


if __name__ == "__main__":
    sys.exit(main())

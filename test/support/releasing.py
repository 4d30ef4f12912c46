"""Releases programs that have added the package as README.md says, and runs them.

Such a release proves the package's type claims and `proved require` lines again, and `stet add`
leaves proofs/found/ behind. Its search differs from ours, and from one program to the next, so a
proof that only just passes here may fail for a user. None is allowed to take a long search.
"""

import subprocess
import sys
import tempfile
from pathlib import Path

PACKAGE = Path(__file__).resolve().parents[2]


def check_release(description, source, expected, given=""):
    """Exits unless a new program with this main file is released, and prints the expected lines."""
    print(f"releasing {description}", flush=True)
    with tempfile.TemporaryDirectory() as folder:
        gauge = Path(folder, "gauge")
        run(["stet", "new", gauge, "tool", "empty"], folder)
        run(["stet", "add", PACKAGE, "local/steadyflash"], gauge)
        (gauge / "src/main.stet").write_text(source)

        # A user's machine has none of the proofs that are in this one's cache.
        run(["stet", "release", "--fresh"], gauge)
        if long_searches := sorted(path.name for path in gauge.glob("proofs/found/*")):
            sys.exit(f"these proofs took a long search: {', '.join(long_searches)}")

        printed = run([gauge / "out/main"], gauge, given).splitlines()
        if printed != expected:
            sys.exit(f"it printed {printed}, and not {expected}")


def run(command, folder, given=""):
    done = subprocess.run(command, cwd=folder, input=given, capture_output=True, text=True)
    if done.returncode != 0:
        sys.exit(f"{done.stdout}{done.stderr}{command[0]} exited with {done.returncode}")
    return done.stdout

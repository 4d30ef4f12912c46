#!/usr/bin/env python3
"""Releases the demo, and a gauge that makes every public call, as programs of their own.

The gauge reads its chip from its input, so its release has to hold for every chip.
"""

from release import PACKAGE, check_release

DEMO_OUTPUT = [
    "8192 pages were refused, but 7366 work",
    "A write copies up to 10 pages, and takes up to 2.45ms",
    "The power went during reading 25007",
    "Reopening took 207.05ms, of at most 207.25ms",
    "The slowest of 50000 writes took 2.45ms, and the mean was 0.884ms",
    "7360 of 7360 counters hold their latest reading",
]

GAUGE_INPUT = "3 4 1  25 200 2000  8 2875"

GAUGE_START = """\
import io
import local/steadyflash { Geometry, Timings }

fn main() {
  numbers = io.read_stdin().words().filter_map(word => word.to_int())
  geometry = Geometry { blocks: numbers[0], pages_per_block: numbers[1], page_size: numbers[2] }
  timings = Timings { read: 1us * numbers[3], program: 1us * numbers[4], erase: 1us * numbers[5] }
  capacity = numbers[6]
  deadline = 1us * numbers[7]
"""

# The lines that make each call, and what they print, with or without the calls before them.
CALLS = {
    "Plan": (
        ['Console.print("{steadyflash.Plan(geometry, timings, capacity, deadline).max_delay}")'],
        "2.875ms",
    ),
    "Flash": (
        [
            "var flash = steadyflash.Flash(geometry, timings, capacity, deadline)",
            'Console.print("{flash.plan().max_reopening} {flash.page_size()} {flash.elapsed()}")',
        ],
        "3.175ms 1 0s",
    ),
    "read": (['Console.print("{flash.read(0) is none}")'], "true"),
    "read_into": (
        ["var buffer = [u8(0)]", 'Console.print("{flash.read_into(0, edit buffer)}")'],
        "false",
    ),
    "write": (['Console.print("{flash.write(0, [1])}")'], "0.2ms"),
    "discard": (['Console.print("{flash.discard(1)}")'], "0s"),
    "cut_power": (["flash.cut_power(after: 1ms)", 'Console.print("{flash.has_chip()}")'], "true"),
    "take_chip": (["var chip = flash.take_chip()", 'Console.print("{chip.is_present()}")'], "true"),
    "reopen": (
        [
            "start = chip.elapsed()",
            "flash = steadyflash.Flash.reopen(edit chip, capacity, deadline, cut_after: 1s)",
            'Console.print("{flash.elapsed() - start}")',
        ],
        "0.3ms",
    ),
}


def check_gauge(calls):
    body = "".join(f"  {line}\n" for call in calls for line in CALLS[call][0])
    expected = [CALLS[call][1] for call in calls]
    description = f"a gauge that calls {', '.join(calls)}"
    check_release(description, GAUGE_START + body + "}\n", expected, GAUGE_INPUT)


def main():
    check_gauge(list(CALLS))
    demo = (PACKAGE / "demo/main.stet").read_text()
    source = demo.replace("import steadyflash", "import local/steadyflash")
    check_release("the demo", source, DEMO_OUTPUT)


if __name__ == "__main__":
    main()

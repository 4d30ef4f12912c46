"""Writes and releases a gauge that makes a choice of the public calls.

The gauge reads its chip from its input, so its release has to hold for every chip.
"""

from .releasing import check_release

GAUGE_INPUT = "3 4 1  25 200 2000  8 2875"

GAUGE_START = """\
import io
import local/steadyflash { Geometry, Timings }

fn main() {
  numbers = io.read_stdin().words().filter_map(word => word.to_int())
  geometry = Geometry { blocks: numbers[0], pages_per_block: numbers[1], page_size: numbers[2] }
  timings = Timings { read: 1us * numbers[3], program: 1us * numbers[4], erase: 1us * numbers[5] }
  capacity = numbers[6]
  deadline = 1us * numbers[7]
"""

# The lines that make each call, and what they print, with or without the calls before them.
CALLS = {
    "Plan": (
        ['Console.print("{steadyflash.Plan(geometry, timings, capacity, deadline).max_delay}")'],
        "2.875ms",
    ),
    "Flash": (
        [
            "var flash = steadyflash.Flash(geometry, timings, capacity, deadline)",
            'Console.print("{flash.plan().max_reopening} {flash.page_size()} {flash.elapsed()}")',
        ],
        "3.175ms 1 0s",
    ),
    "read": (['Console.print("{flash.read(0) is none}")'], "true"),
    "read_into": (
        ["var buffer = [u8(0)]", 'Console.print("{flash.read_into(0, edit buffer)}")'],
        "false",
    ),
    "write": (['Console.print("{flash.write(0, [1])}")'], "0.2ms"),
    "discard": (['Console.print("{flash.discard(1)}")'], "0s"),
    "cut_power": (["flash.cut_power(after: 1ms)", 'Console.print("{flash.has_chip()}")'], "true"),
    "take_chip": (["var chip = flash.take_chip()", 'Console.print("{chip.is_present()}")'], "true"),
    "reopen": (
        [
            "start = chip.elapsed()",
            "flash = steadyflash.Flash.reopen(edit chip, capacity, deadline, cut_after: 1s)",
            'Console.print("{flash.elapsed() - start}")',
        ],
        "0.3ms",
    ),
}


def check_gauge(calls):
    body = "".join(f"  {line}\n" for call in calls for line in CALLS[call][0])
    expected = [CALLS[call][1] for call in calls]
    description = f"a gauge that calls {', '.join(calls)}"
    check_release(description, GAUGE_START + body + "}\n", expected, GAUGE_INPUT)

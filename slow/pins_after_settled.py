#!/usr/bin/env -S python3 -B
"""Takes minutes, so the gate leaves it out. Set PROGRAM to the built server, and PORT to a free one."""
import sys
from pathlib import Path

sys.path.insert(0, str(Path(__file__).parent.parent / "test"))
from support.client import Call
from support.maps import block_scenario, first_half_as_it_is
from support.runner import run_tests


def test_holding_half_the_map_still_after_the_search_has_settled():
    call = Call(block_scenario(250, 200, 10_000), seconds=3_600)
    call.read_until("settled")
    call.pin_all(first_half_as_it_is(call.scenario))
    call.stop()


if __name__ == "__main__":
    run_tests(globals())

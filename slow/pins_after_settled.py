#!/usr/bin/env -S python3 -B
"""Takes minutes, so the gate leaves it out. Set PROGRAM to the built server, and PORT to a free one."""
import sys
from pathlib import Path

sys.path.insert(0, str(Path(__file__).parent.parent / "test"))
from largest import Call, make_blocks, run_tests
from pins import pin_all


def test_holding_half_the_map_still_after_the_search_has_settled():
    call = Call(make_blocks(250, 200, 10_000), seconds=3_600)
    call.read_until("settled")
    pin_all(call, [(d["id"], d["owner"]) for d in call.scenario["districts"][:25_000]])
    call.stop()


if __name__ == "__main__":
    run_tests(globals())

#!/usr/bin/env -S python3 -B
"""Sends the built server pins by the thousand."""
import json
import socket
from concurrent.futures import ThreadPoolExecutor

from support.client import Call, encode
from support.maps import block_scenario, first_half_as_it_is
from support.runner import run_tests


def hold_half_still(call):
    assert call.first["imbalance_hours"] == 2046.19
    call.pin_all(first_half_as_it_is(call.scenario))
    while call.latest["imbalance_hours"] >= 1400:
        call.read_until("proposal")
    call.check(call.latest)
    call.stop()


def test_holding_half_the_map_still_from_the_start():
    hold_half_still(Call(block_scenario(250, 200, 10_000), seconds=30))


def test_holding_half_the_map_still_during_the_search():
    call = Call(block_scenario(250, 200, 10_000), seconds=30)
    call.read_until("proposal")
    hold_half_still(call)


def test_pins_are_all_answered_before_the_connection_ends():
    call = Call(block_scenario(50, 40, 400))
    call.socket.sendall(b"".join(encode("pin", "q", district=name) for name in call.districts))
    call.socket.shutdown(socket.SHUT_WR)
    for name in call.districts:
        assert call.read_until("pinned")["district"] == name


def test_a_stream_of_pins_leaves_other_calls_their_turns():
    call = Call(block_scenario(250, 200, 0))
    call.restore(call.first)
    pin = encode("pin", "q", district="d0")
    other = encode("solve", "other", **block_scenario(50, 40, 400))
    with ThreadPoolExecutor(1) as pool:
        pool.submit(call.socket.sendall, pin + other + pin * 200_000 + encode("stop", "other"))
        while (reply := json.loads(call.lines.readline()))["type"] != "done":
            pass
    assert reply["proposals"] > 1


if __name__ == "__main__":
    run_tests(globals())

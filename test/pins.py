#!/usr/bin/env -S python3 -B
"""Sends the built server pins by the thousand."""
import json
import socket
import time
from concurrent.futures import ThreadPoolExecutor

from largest import Call, encode, make_blocks, run_tests


def pin_all(call, pins):
    """Expects each to be acknowledged, in order and within 10 seconds."""
    requests = b"".join(encode("pin", "q", district=d, representative=r) for d, r in pins)
    sent_at = time.monotonic()
    with ThreadPoolExecutor(1) as pool:
        pool.submit(call.socket.sendall, requests)
        for district, representative in pins:
            reply = call.read_until("pinned")
            assert (reply["district"], reply["representative"]) == (district, representative)
            assert time.monotonic() < sent_at + 10, f"{len(call.pins)} pins were acknowledged"
            call.pins[district] = representative


def hold_half_still(call):
    assert call.first["imbalance_hours"] == 2046.19
    pin_all(call, [(d["id"], d["owner"]) for d in call.scenario["districts"][:25_000]])
    while call.latest["imbalance_hours"] >= 1400:
        call.read_until("proposal")
    call.check(call.latest)
    call.stop()


def test_holding_half_the_map_still_from_the_start():
    hold_half_still(Call(make_blocks(250, 200, 10_000), seconds=30))


def test_holding_half_the_map_still_during_the_search():
    call = Call(make_blocks(250, 200, 10_000), seconds=30)
    call.read_until("proposal")
    hold_half_still(call)


def test_pins_are_all_answered_before_the_connection_ends():
    call = Call(make_blocks(50, 40, 400))
    call.socket.sendall(b"".join(encode("pin", "q", district=name) for name in call.districts))
    call.socket.shutdown(socket.SHUT_WR)
    for name in call.districts:
        assert call.read_until("pinned")["district"] == name


def test_a_stream_of_pins_leaves_other_calls_their_turns():
    call = Call(make_blocks(250, 200, 0))
    call.restore(call.first)
    pin = encode("pin", "q", district="d0")
    other = encode("solve", "other", **make_blocks(50, 40, 400))
    with ThreadPoolExecutor(1) as pool:
        pool.submit(call.socket.sendall, pin + other + pin * 200_000 + encode("stop", "other"))
        while (reply := json.loads(call.lines.readline()))["type"] != "done":
            pass
    assert reply["proposals"] > 1


if __name__ == "__main__":
    run_tests(globals())

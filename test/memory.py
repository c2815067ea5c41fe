#!/usr/bin/env -S python3 -B
"""Runs the built server short of memory."""
import json
import time
from concurrent.futures import ThreadPoolExecutor

from support.client import Call, encode, open_resting_call
from support.maps import grid, random_scenario
from support.runner import run_tests, with_memory


@with_memory("256M")
def test_request_too_large_for_memory_spares_other_calls():
    call = Call(random_scenario(grid(5, 5), 2, 0.1))
    huge = random_scenario(grid(5, 5), 2, 0.1)
    huge["districts"][0]["neighbors"] = ["x"] * 4_000_000
    call.socket.sendall(encode("solve", "huge", **huge))
    refusal = call.read_until("error")
    assert (refusal["call"], refusal["code"]) == ("huge", "failed"), refusal
    call.stop()


@with_memory("256M")
def test_searches_that_outgrow_memory_spare_a_small_call():
    call = Call(random_scenario(grid(5, 5), 2, 0.1))
    call.read_until("settled")
    scenario = random_scenario(grid(250, 200), 1000, 0.1, id_size=64)
    growing = {f"large{number}" for number in range(9)}
    requests = b"".join(encode("solve", name, seconds=600, **scenario) for name in growing)
    full_grown = set()
    with ThreadPoolExecutor(1) as pool:
        pool.submit(call.socket.sendall, requests)
        while growing:
            reply = json.loads(call.lines.readline())
            # By now, a call remembers as many plans as it ever will.
            if reply.get("number") == 33:
                full_grown.add(reply["call"])
            if reply["call"] in full_grown or reply["type"] in ("error", "done"):
                growing.discard(reply["call"])

    assert full_grown
    call.send("stop")
    assert encode("done", "q", reason="stopped", proposals=call.latest["number"]) in call.lines


@with_memory("384M")
def test_lines_that_there_is_no_room_for_spare_open_calls():
    calls = [Call(random_scenario(grid(5, 5), 2, 0.1)) for _ in range(12)]
    ballast = random_scenario(grid(100, 100), 1, 0)
    for call in calls:
        call.read_until("settled")
        for number in range(4):
            open_resting_call(call.socket, call.lines, f"ballast{number}", ballast)
    for call in calls:
        call.socket.sendall(b" " * (15 << 20))
    for _ in range(8):
        time.sleep(1)
        for call in calls:
            call.socket.sendall(b" ")

    refusals = []
    for call in calls:
        call.send("stop")
        reply = call.read_until("done", "error")
        if reply["type"] == "error":
            refusals.append((reply.get("call"), reply["code"]))
            call.stop()
    assert set(refusals) == {(None, "busy")}


if __name__ == "__main__":
    run_tests(globals())

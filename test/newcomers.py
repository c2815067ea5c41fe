#!/usr/bin/env -S python3 -B
"""Fills the built server with new calls, while one of the largest size is searching."""
import json
import time
from concurrent.futures import ThreadPoolExecutor
from contextlib import ExitStack, contextmanager
from itertools import count, repeat

from support.client import connect, encode, open_resting_call
from support.maps import block_scenario, exact_scenario, with_travel
from support.runner import run_tests, with_memory


@contextmanager
def large_call_that_goes_on_searching():
    scenario = block_scenario(250, 200, 10_000)
    kinds = []
    with connect() as client, client.makefile("rb") as lines, ThreadPoolExecutor(1) as pool:

        def read_to_the_end():
            while not (line := lines.readline()).startswith(b'{"type":"done"'):
                kinds.append(line.split(b'"', 4)[3])
            return json.loads(line)

        client.sendall(encode("solve", "q", tolerance_percent=0, seconds=200, **scenario))
        assert lines.readline() == encode("started", "q")
        ending = pool.submit(read_to_the_end)
        try:
            yield
        finally:
            client.sendall(encode("stop", "q"))
        assert ending.result()["reason"] == "stopped", ending.result()
        assert set(kinds) == {b"proposal"}


def open_calls_until_refused(connections, scenario):
    for number in count():
        if number % 16 == 0:
            client = connections.enter_context(connect())
            lines = connections.enter_context(client.makefile("rb"))
        if code := open_resting_call(client, lines, f"new{number}", scenario):
            assert code == "busy", code
            return number


def densest_scenario():
    borders = [(at, hub) for at in range(20, 50_000) for hub in range(20)]
    return with_travel(exact_scenario(borders, [0] * 50_000, [0], 0), 10_000)


@with_memory("180M")
def test_densest_newcomer_is_told_busy_with_room_for_only_one_copy_of_it():
    with ExitStack() as connections:
        assert open_calls_until_refused(connections, densest_scenario()) == 0


@with_memory("512M")
def test_newcomers_are_refused_before_a_large_call_ends():
    with ExitStack() as connections, large_call_that_goes_on_searching():
        assert open_calls_until_refused(connections, block_scenario(100, 100, 0)) > 16
        time.sleep(10)


@with_memory("512M")
def test_no_size_or_crowd_of_newcomers_ends_a_large_call():
    scenarios = [densest_scenario(), block_scenario(250, 200, 0), block_scenario(75, 60, 0)]
    with ExitStack() as connections, large_call_that_goes_on_searching():
        with ThreadPoolExecutor(4) as pool:
            crowd = [block_scenario(100, 100, 0)] * 4
            assert sum(pool.map(open_calls_until_refused, repeat(connections), crowd)) > 16
        for scenario in scenarios:
            open_calls_until_refused(connections, scenario)

    # What they held comes free again, and the largest newcomers take it up.
    time.sleep(1)
    with ExitStack() as connections, large_call_that_goes_on_searching():
        for scenario in scenarios:
            open_calls_until_refused(connections, scenario)
        time.sleep(1)


if __name__ == "__main__":
    run_tests(globals())

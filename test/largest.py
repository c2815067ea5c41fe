#!/usr/bin/env -S python3 -B
"""Sends the built server the largest scenarios and the longest lines that it allows."""
import json
import random
import time

from support.client import Call, connect, encode
from support.maps import exact_scenario, grid, hubs, random_scenario, with_travel
from support.runner import run_tests


def undo_moves(scenario, pin_count):
    """Pins moved districts back to today's owners while the search runs, which always succeeds."""
    call = Call(scenario)
    moves = call.read_until("proposal")["moves"]
    assert call.latest["imbalance_hours"] < call.first["imbalance_hours"]
    for move in random.Random(1).choices(moves, k=pin_count):
        assert call.pin(move["district"], move["from"])
    call.restore(call.first)
    call.stop()


def test_most_districts_and_representatives_with_longest_ids():
    undo_moves(random_scenario(grid(250, 200), 1000, 0.1, id_size=64), 1)


def test_most_neighbors():
    undo_moves(random_scenario(hubs(50_000, 20), 10, 0.5), 1)


def test_longest_chain():
    undo_moves(random_scenario(grid(50_000, 1), 2, 1), 1)


def tighten_limit(scenario):
    """Starts from territories that are over their limit, and lowers one during the search."""
    call = Call(scenario)
    assert call.first["moves"]
    assert call.read_until("proposal")["imbalance_hours"] < call.first["imbalance_hours"]
    busiest = max(call.first["territories"], key=lambda territory: territory["hours"])
    assert call.limit(busiest["representative"], busiest["longest_trip"] * 9 // 10)
    call.stop()


def test_most_districts_under_a_limit():
    scenario = with_travel(random_scenario(grid(250, 200), 1000, 0.1), 100)
    tighten_limit(scenario | {"max_trip": 560})


def test_most_neighbors_under_a_limit():
    scenario = with_travel(random_scenario(hubs(50_000, 20), 10, 0.5), 10_000)
    tighten_limit(scenario | {"max_trip": 4_700})


def test_longest_trip():
    count = 50_000
    borders = [(at, at + 1) for at in range(count - 1)]
    scenario = exact_scenario(borders, [0] * (count - 1) + [1], [0, count - 1], count)
    for district in scenario["districts"][:-1]:
        district["travel"] = [10_000]
    tighten_limit(scenario | {"max_trip": 499_979_999})


def test_longest_stretch_with_no_visits():
    count = 50_000
    borders = [(at, at + 1) for at in range(count - 1)]
    scenario = exact_scenario(borders, [0] + [1] * (count - 1), [0, count - 1], count - 3)
    for district in scenario["districts"][1:-3]:
        district["hours"] = 0
    call = Call(scenario)
    call.read_until("settled")
    assert call.latest["imbalance_hours"] == 0
    call.stop()


def test_pin_whose_long_corridor_is_over_the_allowance():
    scenario = random_scenario(grid(25_000, 2), 2, 0.001)
    scenario["representatives"] = [{"id": "r0", "home": "d0"}, {"id": "r1", "home": "d25000"}]
    for at, district in enumerate(scenario["districts"]):
        district.update(owner="r0" if at == 0 else "r1", accounts=1 if at < 25_000 else 9)
    call = Call(scenario)
    assert not call.pin("d24999", "r0")
    call.stop()


def test_mending_a_chain_beside_hubs_is_quick():
    """Each district of the chain goes back to r1 in turn, beside 17 hubs that never can."""
    hub_districts, chain = range(4, 21), range(38, 50_000)
    borders = [(1, 3), (3, chain[0]), *zip(chain, chain[1:])]
    borders += [(at, hub) for at in chain for hub in [0, *hub_districts]]
    borders += [(hub, other) for hub in hub_districts for other in [0, hub + 17]]
    owners = [0, 1, 2, 2] + [1] * 17 + [0] * 17 + [1] * len(chain)
    with connect() as client, client.makefile("rb") as lines:
        client.sendall(encode("solve", "q", **exact_scenario(borders, owners, [0, 1, 2], 0)))
        client.settimeout(30)
        refusal = json.loads(lines.readline())
        assert refusal["code"] == "no_plan", refusal


def test_several_large_scenarios_sent_before_reading():
    scenario = random_scenario(grid(250, 200), 1000, 0.1, id_size=64)
    with connect() as client, client.makefile("rb") as lines:
        for call in "abcd":
            client.sendall(encode("solve", call, **scenario))
        for line in lines:
            assert not line.startswith(b'{"type":"error"'), line
            if line == encode("started", "d"):
                return
    raise AssertionError("the connection was closed")


def test_line_over_the_limit():
    call = Call(random_scenario(grid(5, 5), 2, 0.1))
    call.socket.sendall(b" " * (17 << 20))
    assert call.read_until("error")["code"] == "too_long"


def test_longest_line_with_its_ending_in_two_parts():
    call = Call(random_scenario(grid(5, 5), 2, 0.1))
    pin = encode("pin", "q", district="d0").strip()
    for ending, kind in [(b"\r", "pinned"), (b" ", "error")]:
        call.socket.sendall(pin.ljust(16 << 20) + ending)
        time.sleep(0.5)
        call.socket.sendall(b"\n")
        reply = call.read_until(kind)
    assert reply["code"] == "too_long"


if __name__ == "__main__":
    run_tests(globals())

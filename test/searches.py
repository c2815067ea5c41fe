#!/usr/bin/env -S python3 -B
"""Has the built server search maps of everyday sizes, while managers send it requests."""
import json
import random
import statistics
import time
from concurrent.futures import ThreadPoolExecutor

from support.client import Call, encode
from support.maps import grid, random_scenario, with_travel
from support.runner import run_tests


def test_evens_out_a_region():
    call = Call(random_scenario(grid(50, 20), 8, 0.1))
    call.read_until("settled")
    mean = statistics.mean(territory["hours"] for territory in call.latest["territories"])
    assert call.first["imbalance_hours"] > 0.3 * mean
    assert call.latest["imbalance_hours"] <= 0.01 * mean
    call.stop()


def test_evens_out_thousands_of_districts_within_todays_longest_trip():
    call = Call(random_scenario(grid(60, 50), 12, 0.2) | {"max_trip": 31})
    assert max(territory["longest_trip"] for territory in call.first["territories"]) == 31
    mean = statistics.mean(territory["hours"] for territory in call.first["territories"])
    assert not call.first["moves"] and call.first["imbalance_hours"] > 0.5 * mean
    while call.latest["imbalance_hours"] > 0.01 * mean:
        assert call.read_until("proposal", "settled")["type"] == "proposal"
    call.stop()


def test_restore_during_a_search_rests_only_that_call():
    scenario = random_scenario(grid(100, 90), 40, 0.2)
    sent_at = time.monotonic()
    call = Call(scenario, seconds=6)
    started_by = time.monotonic()
    call.read_until("proposal")
    call.socket.sendall(encode("solve", "other", **scenario) + encode("restore", "q", proposal=1))
    replies = []
    while not replies or replies[-1]["type"] != "done":
        replies.append(json.loads(call.lines.readline()))
    assert sent_at + 6 <= time.monotonic() < started_by + 9

    kinds = [(reply["call"], reply["type"]) for reply in replies]
    at = kinds.index(("q", "restored"))
    assert ("q", "settled") not in kinds[:at] and ("other", "proposal") in kinds[at:]
    number = replies[at]["proposal"]
    assert [reply for reply in replies[at + 1 :] if reply["call"] == "q"] == [
        call.first | {"number": number},
        {"type": "settled", "call": "q"},
        {"type": "done", "call": "q", "reason": "time_up", "proposals": number},
    ]


def run_managers(count, scenario_for, take_turn, turns):
    """Runs them all at once. Each has to have a turn whose request is accepted."""

    def manage(seed):
        rng = random.Random(seed)
        call = Call(scenario_for(seed))
        accepted = [take_turn(call, rng) for _ in range(turns)]
        assert any(accepted)
        call.stop()

    with ThreadPoolExecutor(count) as pool:
        list(pool.map(manage, range(count)))


def small_region(seed):
    return random_scenario(grid(20, 20), 6, 0.5, seed=seed)


def pin_at_random(call, rng):
    return call.pin(f"d{rng.randrange(400)}", f"r{rng.randrange(6)}")


def limit_and_pin_at_random(call, rng):
    is_accepted = call.limit(f"r{rng.randrange(6)}", rng.randrange(20, 120))
    pin_at_random(call, rng)
    return is_accepted


def test_many_managers_pin_at_random():
    run_managers(20, small_region, pin_at_random, turns=40)


def test_many_managers_change_limits_and_pin_at_random():
    def with_times(seed):
        return with_travel(small_region(seed), 9)

    run_managers(10, with_times, limit_and_pin_at_random, turns=20)


if __name__ == "__main__":
    run_tests(globals())

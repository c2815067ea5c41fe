#!/usr/bin/env python3
"""Runs the built server on real sockets, and checks every proposal against the spec's rules."""
import heapq
import json
import math
import os
import random
import socket
import statistics
import subprocess
import time
from concurrent.futures import ThreadPoolExecutor
from contextlib import contextmanager
from itertools import repeat

PORT = int(os.environ["PORT"])


def grid(width, height):
    """Returns each district's neighbors, as the other shapes do."""
    return [
        [
            b * width + a
            for a, b in [(x - 1, y), (x + 1, y), (x, y - 1), (x, y + 1)]
            if 0 <= a < width and 0 <= b < height
        ]
        for y in range(height)
        for x in range(width)
    ]


def hubs(count, hub_count):
    """Each of the first few districts borders all of the rest."""
    return [range(hub_count, count) if at < hub_count else range(hub_count) for at in range(count)]


def make_scenario(neighbors, people, share_allowed, id_size=1, seed=1):
    """Grows territories outward from random homes, which leaves them very uneven."""
    rng = random.Random(seed)
    count = len(neighbors)

    def name(prefix, number):
        return f"{prefix}{number}".ljust(id_size, "_")

    homes = rng.sample(range(count), people)
    owners = {home: person for person, home in enumerate(homes)}
    queue = list(homes)
    for at in queue:
        for other in neighbors[at]:
            if other not in owners:
                owners[other] = owners[at]
                queue.append(other)

    districts = [
        {
            "id": name("d", at),
            "neighbors": [name("d", other) for other in neighbors[at] if other < at],
            "hours": rng.randrange(1, 80) / 2,
            "accounts": rng.randrange(1, 10),
            "owner": name("r", owners[at]),
        }
        for at in range(count)
    ]
    return {
        "districts": districts,
        "representatives": [
            {"id": name("r", person), "home": name("d", home)} for person, home in enumerate(homes)
        ],
        "max_accounts_moved": int(share_allowed * sum(d["accounts"] for d in districts)),
    }


def with_travel(scenario, longest):
    rng = random.Random(1)
    for district in scenario["districts"]:
        district["travel"] = [rng.randint(1, longest) for _ in district["neighbors"]]
    return scenario


def make_drawn_scenario(borders, owners, homes, allowance):
    """Makes a scenario from pairs of neighbors. Each district has one hour and one account."""
    districts = [
        {"id": f"d{at}", "neighbors": [], "hours": 1, "accounts": 1, "owner": f"r{owner}"}
        for at, owner in enumerate(owners)
    ]
    for here, there in borders:
        districts[here]["neighbors"].append(f"d{there}")
    return {
        "districts": districts,
        "representatives": [{"id": f"r{at}", "home": f"d{home}"} for at, home in enumerate(homes)],
        "max_accounts_moved": allowance,
    }


def make_blocks(width, height, allowance):
    """Gives each person a block 25 wide and 20 high, with 10, 15 or 20 hours in each district."""
    across = width // 25
    owners = [y // 20 * across + x // 25 for y in range(height) for x in range(width)]
    homes = [y * width + x for y in range(10, height, 20) for x in range(12, width, 25)]
    borders = [(at, to) for at, near in enumerate(grid(width, height)) for to in near if to < at]
    scenario = make_drawn_scenario(borders, owners, homes, allowance)
    for district, owner in zip(scenario["districts"], owners):
        district["hours"] = 10 + 5 * (owner % 3)
    return scenario


def connect():
    return socket.create_connection(("127.0.0.1", PORT), timeout=120)


def encode(kind, call, **fields):
    request = {"type": kind, "call": call, **fields}
    return json.dumps(request, separators=(",", ":")).encode() + b"\n"


class Call:
    """One scenario, on a connection of its own."""

    def __init__(self, scenario, seconds=600):
        self.scenario = scenario
        self.districts = {d["id"]: d for d in scenario["districts"]}
        self.borders = {name: {} for name in self.districts}
        for name, district in self.districts.items():
            for other, travel in zip(district["neighbors"], district.get("travel", repeat(1))):
                self.borders[name][other] = self.borders[other][name] = travel
        self.limits = {
            person["id"]: person.get("max_trip", scenario.get("max_trip", math.inf))
            for person in scenario["representatives"]
        }
        self.pins = {}
        self.latest = None
        self.socket = connect()
        self.lines = self.socket.makefile("rb")
        self.send("solve", seconds=seconds, **scenario)
        self.read_until("started")
        self.first = self.read_until("proposal")

    def send(self, kind, **fields):
        self.socket.sendall(encode(kind, "q", **fields))

    def read_until(self, *kinds):
        while True:
            reply = json.loads(self.lines.readline())
            if reply["type"] == "proposal":
                self.check(reply)
                self.latest = reply
            if reply["type"] in kinds:
                return reply
            assert reply["type"] in ("proposal", "settled"), reply

    def pin(self, district, representative):
        self.send("pin", district=district, representative=representative)
        reply = self.read_until("pinned", "error")
        if reply["type"] == "error":
            assert reply["code"] in ("no_plan", "bad_pin"), reply
            return False
        self.pins[district] = representative
        self.check_what_stands(reply)
        return True

    def limit(self, representative, max_trip):
        self.send("limit", representative=representative, max_trip=max_trip)
        reply = self.read_until("limited", "error")
        if reply["type"] == "error":
            assert reply["code"] == "no_plan", reply
            return False
        self.limits[representative] = max_trip
        self.check_what_stands(reply)
        return True

    def restore(self, proposal):
        self.send("restore", proposal=proposal["number"])
        reply = self.read_until("restored")
        self.check_what_stands(reply)
        assert self.latest == proposal | {"number": reply["proposal"]}
        assert self.lines.readline() == encode("settled", "q")

    def check_what_stands(self, reply):
        if reply["proposal"] == self.latest["number"]:
            self.check(self.latest)
        else:
            assert self.read_until("proposal")["number"] == reply["proposal"]

    def stop(self):
        self.send("stop")
        assert self.read_until("done")["proposals"] == self.latest["number"]

    def find_trips(self, home, owners):
        trips, queue = {home: 0}, [(0, home)]
        while queue:
            trip, district = heapq.heappop(queue)
            if trip > trips[district]:
                continue
            for other, travel in self.borders[district].items():
                if owners[other] == owners[home] and trip + travel < trips.get(other, math.inf):
                    trips[other] = trip + travel
                    heapq.heappush(queue, (trip + travel, other))
        return trips

    def check(self, proposal):
        territories = proposal["territories"]
        owners = {d: t["representative"] for t in territories for d in t["districts"]}
        assert owners.keys() == self.districts.keys()
        assert sum(len(t["districts"]) for t in territories) == len(owners)
        assert self.pins.items() <= owners.items()

        for territory, person in zip(territories, self.scenario["representatives"], strict=True):
            assert territory["representative"] == person["id"]
            trips = self.find_trips(person["home"], owners)
            assert trips.keys() == set(territory["districts"])
            assert territory["hours"] == sum(self.districts[d]["hours"] for d in trips)
            assert territory["longest_trip"] == max(trips.values()) <= self.limits[person["id"]]
            assert territory["farthest"] == max(territory["districts"], key=trips.get)

        moves = [
            {"district": name, "from": d["owner"], "to": owners[name], "accounts": d["accounts"]}
            for name, d in self.districts.items()
            if owners[name] != d["owner"]
        ]
        assert proposal["moves"] == moves
        assert proposal["accounts_moved"] == sum(move["accounts"] for move in moves)
        assert proposal["accounts_moved"] <= self.scenario["max_accounts_moved"]
        deviation = statistics.pstdev(t["hours"] for t in territories)
        assert abs(proposal["imbalance_hours"] - deviation) < 0.00501


def undo_moves(scenario, pin_count):
    """Pins moved districts back to today's owners while the search runs, which always succeeds."""
    call = Call(scenario)
    moves = call.read_until("proposal")["moves"]
    assert call.latest["imbalance_hours"] < call.first["imbalance_hours"]
    for move in random.Random(1).choices(moves, k=pin_count):
        assert call.pin(move["district"], move["from"])
    call.restore(call.first)
    call.stop()


def test_most_districts_and_representatives_with_longest_ids():
    undo_moves(make_scenario(grid(250, 200), 1000, 0.1, id_size=64), 1)


def test_most_neighbors():
    undo_moves(make_scenario(hubs(50_000, 20), 10, 0.5), 1)


def test_longest_chain():
    undo_moves(make_scenario(grid(50_000, 1), 2, 1), 1)


def tighten_limit(scenario):
    """Starts from territories that are over their limit, and lowers one during the search."""
    call = Call(scenario)
    assert call.first["moves"]
    assert call.read_until("proposal")["imbalance_hours"] < call.first["imbalance_hours"]
    busiest = max(call.first["territories"], key=lambda territory: territory["hours"])
    assert call.limit(busiest["representative"], busiest["longest_trip"] * 9 // 10)
    call.stop()


def test_most_districts_under_a_limit():
    scenario = with_travel(make_scenario(grid(250, 200), 1000, 0.1), 100)
    tighten_limit(scenario | {"max_trip": 560})


def test_most_neighbors_under_a_limit():
    scenario = with_travel(make_scenario(hubs(50_000, 20), 10, 0.5), 10_000)
    tighten_limit(scenario | {"max_trip": 4_700})


def test_longest_trip():
    count = 50_000
    borders = [(at, at + 1) for at in range(count - 1)]
    scenario = make_drawn_scenario(borders, [0] * (count - 1) + [1], [0, count - 1], count)
    for district in scenario["districts"][:-1]:
        district["travel"] = [10_000]
    tighten_limit(scenario | {"max_trip": 499_979_999})


def test_longest_stretch_with_no_visits():
    count = 50_000
    borders = [(at, at + 1) for at in range(count - 1)]
    scenario = make_drawn_scenario(borders, [0] + [1] * (count - 1), [0, count - 1], count - 3)
    for district in scenario["districts"][1:-3]:
        district["hours"] = 0
    call = Call(scenario)
    call.read_until("settled")
    assert call.latest["imbalance_hours"] == 0
    call.stop()


def test_pin_whose_long_corridor_is_over_the_allowance():
    scenario = make_scenario(grid(25_000, 2), 2, 0.001)
    scenario["representatives"] = [{"id": "r0", "home": "d0"}, {"id": "r1", "home": "d25000"}]
    for at, district in enumerate(scenario["districts"]):
        district.update(owner="r0" if at == 0 else "r1", accounts=1 if at < 25_000 else 9)
    call = Call(scenario)
    assert not call.pin("d24999", "r0")
    call.stop()


def test_mending_a_chain_beside_hubs_is_quick():
    """Each district of the chain goes back to r1 in turn, beside 17 hubs that never can."""
    hub_districts, chain = range(4, 21), range(38, 50_000)
    borders = [(1, 3), (3, chain[0]), *zip(chain, chain[1:])]
    borders += [(at, hub) for at in chain for hub in [0, *hub_districts]]
    borders += [(hub, other) for hub in hub_districts for other in [0, hub + 17]]
    owners = [0, 1, 2, 2] + [1] * 17 + [0] * 17 + [1] * len(chain)
    with connect() as client, client.makefile("rb") as lines:
        client.sendall(encode("solve", "q", **make_drawn_scenario(borders, owners, [0, 1, 2], 0)))
        client.settimeout(30)
        refusal = json.loads(lines.readline())
        assert refusal["code"] == "no_plan", refusal


def test_evens_out_a_region():
    call = Call(make_scenario(grid(50, 20), 8, 0.1))
    call.read_until("settled")
    mean = statistics.mean(territory["hours"] for territory in call.latest["territories"])
    assert call.first["imbalance_hours"] > 0.3 * mean
    assert call.latest["imbalance_hours"] <= 0.01 * mean
    call.stop()


def test_evens_out_thousands_of_districts_within_todays_longest_trip():
    call = Call(make_scenario(grid(60, 50), 12, 0.2) | {"max_trip": 31})
    assert max(territory["longest_trip"] for territory in call.first["territories"]) == 31
    mean = statistics.mean(territory["hours"] for territory in call.first["territories"])
    assert not call.first["moves"] and call.first["imbalance_hours"] > 0.5 * mean
    while call.latest["imbalance_hours"] > 0.01 * mean:
        assert call.read_until("proposal", "settled")["type"] == "proposal"
    call.stop()


def test_restore_during_a_search_rests_only_that_call():
    scenario = make_scenario(grid(100, 90), 40, 0.2)
    sent_at = time.monotonic()
    call = Call(scenario, seconds=6)
    started_by = time.monotonic()
    call.read_until("proposal")
    call.socket.sendall(encode("solve", "other", **scenario) + encode("restore", "q", proposal=1))
    replies = []
    while not replies or replies[-1]["type"] != "done":
        replies.append(json.loads(call.lines.readline()))
    assert sent_at + 6 <= time.monotonic() < started_by + 9

    kinds = [(reply["call"], reply["type"]) for reply in replies]
    at = kinds.index(("q", "restored"))
    assert ("q", "settled") not in kinds[:at] and ("other", "proposal") in kinds[at:]
    number = replies[at]["proposal"]
    assert [reply for reply in replies[at + 1 :] if reply["call"] == "q"] == [
        call.first | {"number": number},
        {"type": "settled", "call": "q"},
        {"type": "done", "call": "q", "reason": "time_up", "proposals": number},
    ]


def test_many_managers_change_limits_and_pin_at_random():
    def manage(seed):
        rng = random.Random(seed)
        call = Call(with_travel(make_scenario(grid(20, 20), 6, 0.5, seed=seed), 9))
        accepted = []
        for _ in range(20):
            accepted.append(call.limit(f"r{rng.randrange(6)}", rng.randrange(20, 120)))
            call.pin(f"d{rng.randrange(400)}", f"r{rng.randrange(6)}")
        assert any(accepted)
        call.stop()

    with ThreadPoolExecutor(10) as pool:
        list(pool.map(manage, range(10)))


def test_many_managers_pin_at_random():
    def manage(seed):
        rng = random.Random(seed)
        call = Call(make_scenario(grid(20, 20), 6, 0.5, seed=seed))
        accepted = [call.pin(f"d{rng.randrange(400)}", f"r{rng.randrange(6)}") for _ in range(40)]
        assert any(accepted)
        call.stop()

    with ThreadPoolExecutor(20) as pool:
        list(pool.map(manage, range(20)))


def test_several_large_scenarios_sent_before_reading():
    scenario = make_scenario(grid(250, 200), 1000, 0.1, id_size=64)
    with connect() as client, client.makefile("rb") as lines:
        for call in "abcd":
            client.sendall(encode("solve", call, **scenario))
        for line in lines:
            assert not line.startswith(b'{"type":"error"'), line
            if line == encode("started", "d"):
                return
    raise AssertionError("the connection was closed")


def test_line_over_the_limit():
    call = Call(make_scenario(grid(5, 5), 2, 0.1))
    call.socket.sendall(b" " * (17 << 20))
    assert call.read_until("error")["code"] == "too_long"


def test_longest_line_with_its_ending_in_two_parts():
    call = Call(make_scenario(grid(5, 5), 2, 0.1))
    pin = encode("pin", "q", district="d0").strip()
    for ending, kind in [(b"\r", "pinned"), (b" ", "error")]:
        call.socket.sendall(pin.ljust(16 << 20) + ending)
        time.sleep(0.5)
        call.socket.sendall(b"\n")
        reply = call.read_until(kind)
    assert reply["code"] == "too_long"


@contextmanager
def running_server(memory):
    command = [os.environ["PROGRAM"], "--listen", f"127.0.0.1:{PORT}"]
    settings = {"STET_MEMORY": memory} if memory else {}
    with subprocess.Popen(command, stdout=subprocess.PIPE, env=os.environ | settings) as server:
        try:
            assert server.stdout.readline().startswith(b"listening on ")
            yield
        finally:
            server.terminate()
    assert server.returncode == 0


def run_tests(definitions):
    for name, test in definitions.items():
        if name.startswith("test_"):
            started = time.monotonic()
            with running_server(getattr(test, "memory", None)):
                test()
            print(f"{name}: {time.monotonic() - started:.1f}s", flush=True)


if __name__ == "__main__":
    run_tests(globals())

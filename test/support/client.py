"""A manager on a real socket, who checks every proposal against the spec's rules."""
import heapq
import json
import math
import socket
import statistics
import time
from concurrent.futures import ThreadPoolExecutor
from itertools import repeat

from .runner import PORT


def connect():
    return socket.create_connection(("127.0.0.1", PORT), timeout=120)


def encode(kind, call, **fields):
    request = {"type": kind, "call": call, **fields}
    return json.dumps(request, separators=(",", ":")).encode() + b"\n"


class Call:
    """One scenario, on a connection of its own."""

    def __init__(self, scenario, seconds=600):
        self.scenario = scenario
        self.districts = {d["id"]: d for d in scenario["districts"]}
        self.borders = {name: {} for name in self.districts}
        for name, district in self.districts.items():
            for other, travel in zip(district["neighbors"], district.get("travel", repeat(1))):
                self.borders[name][other] = self.borders[other][name] = travel
        self.limits = {
            person["id"]: person.get("max_trip", scenario.get("max_trip", math.inf))
            for person in scenario["representatives"]
        }
        self.pins = {}
        self.latest = None
        self.socket = connect()
        self.lines = self.socket.makefile("rb")
        self.send("solve", seconds=seconds, **scenario)
        self.read_until("started")
        self.first = self.read_until("proposal")

    def send(self, kind, **fields):
        self.socket.sendall(encode(kind, "q", **fields))

    def read_until(self, *kinds):
        while True:
            reply = json.loads(self.lines.readline())
            if reply["type"] == "proposal":
                self.check(reply)
                self.latest = reply
            if reply["type"] in kinds:
                return reply
            assert reply["type"] in ("proposal", "settled"), reply

    def pin(self, district, representative):
        self.send("pin", district=district, representative=representative)
        reply = self.read_until("pinned", "error")
        if reply["type"] == "error":
            assert reply["code"] in ("no_plan", "bad_pin"), reply
            return False
        self.pins[district] = representative
        self.check_what_stands(reply)
        return True

    def pin_all(self, pins):
        """Sends them at once, and expects them acknowledged in order, within 10 seconds."""
        requests = b"".join(encode("pin", "q", district=d, representative=r) for d, r in pins)
        sent_at = time.monotonic()
        with ThreadPoolExecutor(1) as pool:
            pool.submit(self.socket.sendall, requests)
            for district, representative in pins:
                reply = self.read_until("pinned")
                assert (reply["district"], reply["representative"]) == (district, representative)
                assert time.monotonic() < sent_at + 10, f"{len(self.pins)} pins were acknowledged"
                self.pins[district] = representative

    def limit(self, representative, max_trip):
        self.send("limit", representative=representative, max_trip=max_trip)
        reply = self.read_until("limited", "error")
        if reply["type"] == "error":
            assert reply["code"] == "no_plan", reply
            return False
        self.limits[representative] = max_trip
        self.check_what_stands(reply)
        return True

    def restore(self, proposal):
        self.send("restore", proposal=proposal["number"])
        reply = self.read_until("restored")
        self.check_what_stands(reply)
        assert self.latest == proposal | {"number": reply["proposal"]}
        assert self.lines.readline() == encode("settled", "q")

    def check_what_stands(self, reply):
        if reply["proposal"] == self.latest["number"]:
            self.check(self.latest)
        else:
            assert self.read_until("proposal")["number"] == reply["proposal"]

    def stop(self):
        self.send("stop")
        assert self.read_until("done")["proposals"] == self.latest["number"]

    def find_trips(self, home, owners):
        trips, queue = {home: 0}, [(0, home)]
        while queue:
            trip, district = heapq.heappop(queue)
            if trip > trips[district]:
                continue
            for other, travel in self.borders[district].items():
                if owners[other] == owners[home] and trip + travel < trips.get(other, math.inf):
                    trips[other] = trip + travel
                    heapq.heappush(queue, (trip + travel, other))
        return trips

    def check(self, proposal):
        territories = proposal["territories"]
        owners = {d: t["representative"] for t in territories for d in t["districts"]}
        assert owners.keys() == self.districts.keys()
        assert sum(len(t["districts"]) for t in territories) == len(owners)
        assert self.pins.items() <= owners.items()

        for territory, person in zip(territories, self.scenario["representatives"], strict=True):
            assert territory["representative"] == person["id"]
            trips = self.find_trips(person["home"], owners)
            assert trips.keys() == set(territory["districts"])
            assert territory["hours"] == sum(self.districts[d]["hours"] for d in trips)
            assert territory["longest_trip"] == max(trips.values()) <= self.limits[person["id"]]
            assert territory["farthest"] == max(territory["districts"], key=trips.get)

        moves = [
            {"district": name, "from": d["owner"], "to": owners[name], "accounts": d["accounts"]}
            for name, d in self.districts.items()
            if owners[name] != d["owner"]
        ]
        assert proposal["moves"] == moves
        assert proposal["accounts_moved"] == sum(move["accounts"] for move in moves)
        assert proposal["accounts_moved"] <= self.scenario["max_accounts_moved"]
        deviation = statistics.pstdev(t["hours"] for t in territories)
        assert abs(proposal["imbalance_hours"] - deviation) < 0.00501


def open_resting_call(client, lines, name, scenario):
    """Returns the error's code, if the call is refused."""
    client.sendall(encode("solve", name, seconds=600, **scenario))
    while (reply := json.loads(lines.readline()))["type"] not in ("started", "error"):
        pass
    if reply["type"] == "error":
        return reply["code"]
    client.sendall(encode("restore", name, proposal=1))
    while json.loads(lines.readline())["type"] != "restored":
        pass

"""Makes the scenarios that the scripts send."""
import random


def grid(width, height):
    """Returns each district's neighbors, as the other shapes do."""
    return [
        [
            b * width + a
            for a, b in [(x - 1, y), (x + 1, y), (x, y - 1), (x, y + 1)]
            if 0 <= a < width and 0 <= b < height
        ]
        for y in range(height)
        for x in range(width)
    ]


def hubs(count, hub_count):
    """Each of the first few districts borders all of the rest."""
    return [range(hub_count, count) if at < hub_count else range(hub_count) for at in range(count)]


def random_scenario(neighbors, people, share_allowed, id_size=1, seed=1):
    """Grows territories outward from random homes, which leaves them very uneven."""
    rng = random.Random(seed)
    count = len(neighbors)

    def name(prefix, number):
        return f"{prefix}{number}".ljust(id_size, "_")

    homes = rng.sample(range(count), people)
    owners = {home: person for person, home in enumerate(homes)}
    queue = list(homes)
    for at in queue:
        for other in neighbors[at]:
            if other not in owners:
                owners[other] = owners[at]
                queue.append(other)

    districts = [
        {
            "id": name("d", at),
            "neighbors": [name("d", other) for other in neighbors[at] if other < at],
            "hours": rng.randrange(1, 80) / 2,
            "accounts": rng.randrange(1, 10),
            "owner": name("r", owners[at]),
        }
        for at in range(count)
    ]
    return {
        "districts": districts,
        "representatives": [
            {"id": name("r", person), "home": name("d", home)} for person, home in enumerate(homes)
        ],
        "max_accounts_moved": int(share_allowed * sum(d["accounts"] for d in districts)),
    }


def with_travel(scenario, longest):
    rng = random.Random(1)
    for district in scenario["districts"]:
        district["travel"] = [rng.randint(1, longest) for _ in district["neighbors"]]
    return scenario


def exact_scenario(borders, owners, homes, allowance):
    """Has just these borders, owners and homes, with one hour and one account in each district."""
    districts = [
        {"id": f"d{at}", "neighbors": [], "hours": 1, "accounts": 1, "owner": f"r{owner}"}
        for at, owner in enumerate(owners)
    ]
    for here, there in borders:
        districts[here]["neighbors"].append(f"d{there}")
    return {
        "districts": districts,
        "representatives": [{"id": f"r{at}", "home": f"d{home}"} for at, home in enumerate(homes)],
        "max_accounts_moved": allowance,
    }


def block_scenario(width, height, allowance):
    """Gives each person a block 25 wide and 20 high, with 10, 15 or 20 hours in each district."""
    across = width // 25
    owners = [y // 20 * across + x // 25 for y in range(height) for x in range(width)]
    homes = [y * width + x for y in range(10, height, 20) for x in range(12, width, 25)]
    borders = [(at, to) for at, near in enumerate(grid(width, height)) for to in near if to < at]
    scenario = exact_scenario(borders, owners, homes, allowance)
    for district, owner in zip(scenario["districts"], owners):
        district["hours"] = 10 + 5 * (owner % 3)
    return scenario


def first_half_as_it_is(scenario):
    """Returns pins to today's owners, for the first half of the districts."""
    districts = scenario["districts"]
    return [(d["id"], d["owner"]) for d in districts[: len(districts) // 2]]

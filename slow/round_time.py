"""Times one round for 10,000 people and 60,000 donations, and checks its packing lists.

The argument names the drive, or is a number from which to draw what its people ask for. Sizes and
garments are drawn as in test/drive.py.
"""
import sys
import time
from collections import Counter

from drive import PARTS, check_lists, donate, random_garment, random_request, rng
from service import call, list_all, post_all, running_server

PEOPLE = 10_000
MOST_SECONDS = 150  # A round is stopped at twice this.
SHORTFALL = 0.015

DEFAULT_WARMTH = {"head": 3, "torso": 5, "legs": 3, "hands": 3, "feet": 4}
TWO_LAYERS = {"head": 6, "torso": 8, "legs": 6, "hands": 6, "feet": 7}
MOST_ROOM = {**dict.fromkeys(PARTS, 200), "feet": 4}

# What everyone in each drive asks for.
DRIVES = {
    "defaults": {"warmth": DEFAULT_WARMTH, "extra_room": {}},
    "warm": {"warmth": TWO_LAYERS, "extra_room": {}},
    "roomy": {"warmth": TWO_LAYERS, "extra_room": MOST_ROOM},
}


# A drive has its own ranges of warmth and room, from all that's allowed, and each person draws from
# those. So some drives are mixed, and in others everyone asks for much the same.
def drawn_requests(seed):
    rng.seed(seed)
    warmths = sorted(rng.randint(1, 10) for _ in range(2))
    least_room = rng.random()
    return [
        {
            **random_request(number),
            "warmth": {part: rng.randint(*warmths) for part in PARTS},
            "extra_room": {part: round(most * rng.uniform(least_room, 1)) for part, most in MOST_ROOM.items()},
        }
        for number in range(PEOPLE)
    ]


def time_round(name):
    if name.isdigit():
        bodies = drawn_requests(int(name))
    else:
        bodies = [{**random_request(number), **DRIVES[name]} for number in range(PEOPLE)]
    alike = Counter(tuple(random_garment(rng.random()).items()) for _ in range(6 * PEOPLE))
    requests = {reply["id"]: body for body, reply in zip(bodies, post_all("/requests", bodies))}
    donations = {}
    donate([dict(garment, quantity=count) for garment, count in alike.items()], donations)

    started = time.monotonic()
    reply = call("POST", "/rounds")
    seconds = time.monotonic() - started
    print(f"{name}: {reply} in {seconds:.0f} s")
    assert seconds <= MOST_SECONDS
    assert (1 - SHORTFALL) * reply["most_possible"] <= reply["assembled"] <= reply["most_possible"]
    check_lists(list(list_all("/outfits")), requests, donations)


with running_server():
    time_round(sys.argv[1])

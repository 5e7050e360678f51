#!/usr/bin/env python3
"""Saves a round of 10,000 outfits while other people keep working. Nobody's call may fail.

That save takes seconds. A scene can't show what happens meanwhile, since its statements take no time.
"""
import time
from concurrent.futures import ThreadPoolExecutor

from service import call, list_all, post_all, running_server

PEOPLE = 10_000
SIZES = {"head": 54, "torso": 140, "legs": 134, "hands": 5, "feet": 34}
OUTERWEAR = {"hat": 54, "coat": 140, "trousers": 134, "mittens": 5, "boots": 34}
BASE_LAYERS = {"balaclava": 54, "sweater": 140, "leggings": 134, "liners": 5, "socks": 34}

LACKS_TEN_ITEMS = {"name": "Bat", "sizes": SIZES, "warmth": dict.fromkeys(SIZES, 6)}
LACKS_NOTHING = {
    "name": "Bold",
    "sizes": SIZES,
    "owns": [{"kind": kind, "size": size, "warmth": 5} for kind, size in OUTERWEAR.items()],
}


def run_round_during(jobs):
    def repeat(job):
        while not running.done():
            job()
            time.sleep(0.1)

    with ThreadPoolExecutor(1 + len(jobs)) as pool:
        running = pool.submit(call, "POST", "/rounds")
        list(pool.map(repeat, jobs))
    return running.result()


def pack():
    call("POST", f"/outfits/{unpacked.pop()}/packed")


with running_server():
    post_all("/requests", [LACKS_NOTHING] * 3000)
    call("POST", "/rounds")
    unpacked = [outfit["id"] for outfit in list_all("/outfits")]

    post_all("/requests", [LACKS_TEN_ITEMS] * PEOPLE)
    for kind, size in {**OUTERWEAR, **BASE_LAYERS}.items():
        post_all("/donations", [{"kind": kind, "size": size, "warmth": 3, "quantity": 1000}] * (PEOPLE // 1000))

    assert run_round_during([pack] * 3)["assembled"] == PEOPLE

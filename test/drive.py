#!/usr/bin/env python3
"""Runs a whole drive through the built program, and checks its packing lists against the rules.

The sizes are spread over the whole of each scale, which is the planner's slowest case. Set PEOPLE
for a larger drive, which has about six donations for each. Set RETURNS to go on until everyone has
returned a garment and been dressed again, which takes twice as long.
"""
import os
import random
import time
from concurrent.futures import ThreadPoolExecutor

from service import call, list_all, post_all, running_server

PEOPLE = int(os.environ.get("PEOPLE", 1000))

# How far short of `most_possible` a round may be, as README.md gives it. A larger drive gets fewer
# cycles of the auction, which mostly loosens that bound.
SHORTFALL = {1000: 0.01, 10_000: 0.015}.get(PEOPLE, 0.025)

# Each part's outerwear, base layer, smallest size, largest size, and one size up.
PARTS = {
    "head": ("hat", "balaclava", 30, 70, 2),
    "torso": ("coat", "sweater", 44, 230, 6),
    "legs": ("trousers", "leggings", 44, 230, 6),
    "hands": ("mittens", "liners", 0, 14, 1),
    "feet": ("boots", "socks", 14, 54, 1),
}
DEFAULT_ROOM = {"head": 4, "torso": 18, "legs": 12, "hands": 2, "feet": 2}

rng = random.Random(1)


def random_size(part, age):
    _, _, smallest, largest, _ = PARTS[part]
    return smallest + round((largest - smallest) * (0.9 * age + 0.1 * rng.random()))


def random_garment(age):
    part = rng.choice(list(PARTS))
    kind = PARTS[part][rng.random() < 0.35]
    return {"kind": kind, "size": random_size(part, age), "warmth": rng.choice([1, 1, 2, 2, 3, 3, 4, 5])}


def random_request(number):
    age = rng.random()
    owned = 50 if number % 100 == 0 else rng.randrange(6)
    return {
        "name": "Б" * 100,
        "sizes": {part: random_size(part, age) for part in PARTS},
        "warmth": {part: rng.randint(2, 6) for part in PARTS},
        "extra_room": {"feet": rng.randint(0, 4)},
        "owns": [random_garment(age) for _ in range(owned)],
    }


def check_outfit(request, outfit):
    assert all(garment in request["owns"] + request.get("kept", []) for garment in outfit["worn_with"])
    for part, (outerwear, base, _, _, step) in PARTS.items():
        worn = [each for each in outfit["items"] + outfit["worn_with"] if each["kind"] in (outerwear, base)]
        worn.sort(key=lambda each: (each["kind"] == outerwear, each["size"]))
        assert 1 <= len(worn) <= 2 and worn[-1]["kind"] == outerwear
        room = request["extra_room"].get(part, DEFAULT_ROOM[part])
        assert all(0 <= each["size"] - request["sizes"][part] <= room for each in worn)
        assert sum(each["warmth"] for each in worn) >= request["warmth"][part]
        assert all(each.get("is_worn_under") in (None, each is not worn[-1]) for each in worn)
        if len(worn) == 2:
            under, outer = worn
            assert under["kind"] != "boots"
            assert outer["size"] >= under["size"] + (step if under["kind"] == outerwear else 0)


def run_round_while_volunteers_work(donations):
    baby_socks = {"kind": "socks", "size": 14, "warmth": 1}
    started = time.monotonic()
    with ThreadPoolExecutor(1) as pool:
        running = pool.submit(call, "POST", "/rounds")
        while not running.done():
            donate([baby_socks], donations)
            time.sleep(0.1)
    print(f"{running.result()} in {time.monotonic() - started:.1f} s")
    return running.result()


def donate(piles, donations):
    for pile, reply in zip(piles, post_all("/donations", piles)):
        donations.update({id: (pile["kind"], pile["size"], pile["warmth"]) for id in reply["ids"]})


def donate_the_least_for(groups, donations):
    lines = [line for group in groups for line in group["items"]]
    print(f"{sum(group['outfits'] for group in groups)} outfits are asked for, in {len(lines)} lines")
    gifts = [
        {"kind": line["kind"], "size": line["min_size"], "warmth": line["min_warmth"], "quantity": line["quantity"]}
        for line in lines
    ]
    donate(gifts, donations)


def run_drive():
    bodies = [random_request(number) for number in range(PEOPLE)]
    requests = {reply["id"]: body for body, reply in zip(bodies, post_all("/requests", bodies))}
    donations = {}

    # With nothing in stock, the appeal is as large as it gets.
    early = run_round_while_volunteers_work(donations)
    assert call("GET", "/appeal")["waiting"] == PEOPLE - early["assembled"]

    piles = [{**random_garment(rng.random()), "quantity": rng.randint(1, 3)} for _ in range(3 * PEOPLE)]
    donate(piles + [{"kind": "liners", "size": 5, "warmth": 1, "quantity": 1000}], donations)

    first = run_round_while_volunteers_work(donations)
    assert (1 - SHORTFALL) * first["most_possible"] <= first["assembled"] <= first["most_possible"]
    appeal = call("GET", "/appeal")
    assert appeal["waiting"] == first["still_waiting"] == PEOPLE - early["assembled"] - first["assembled"]

    nearest = appeal["wanted"][0]
    donate_the_least_for([nearest], donations)
    second = run_round_while_volunteers_work(donations)
    assert second["assembled"] >= nearest["outfits"]

    outfits = list(list_all("/outfits"))
    assert len(outfits) == early["assembled"] + first["assembled"] + second["assembled"]
    check_lists(outfits, dict(requests), dict(donations))

    donate_the_least_for(call("GET", "/appeal")["wanted"], donations)
    assert run_round_while_volunteers_work(donations)["still_waiting"] == 0
    outfits = list(list_all("/outfits"))
    assert len(outfits) == PEOPLE
    check_lists(outfits, dict(requests), dict(donations))

    raise_the_warmth(outfits, donations)

    if os.environ.get("RETURNS"):
        take_returns_from_everyone([outfit for outfit in outfits if outfit["items"]], requests, donations)


# One garment turns out warmer for every four people. That changes nothing else on any list.
def raise_the_warmth(outfits, donations):
    items = [item for outfit in outfits for item in outfit["items"] if item["warmth"] < 5]

    def correct(item):
        item["warmth"] += 1
        call("PUT", f"/donations/{item['donation_id']}", {key: item[key] for key in ("kind", "size", "warmth")})
        donations[item["donation_id"]] = (item["kind"], item["size"], item["warmth"])

    started = time.monotonic()
    with ThreadPoolExecutor(4) as pool:
        list(pool.map(correct, rng.sample(items, PEOPLE // 4)))
    print(f"{PEOPLE // 4} corrections in {time.monotonic() - started:.1f} s")
    assert list(list_all("/outfits")) == outfits


# Every bag is delivered, and one garment of each is restocked. Everyone is then dressed again.
def take_returns_from_everyone(outfits, requests, donations):
    returned = {outfit["request_id"]: rng.choice(outfit["items"])["donation_id"] for outfit in outfits}

    def deliver_and_return(outfit):
        id = outfit["request_id"]
        call("POST", f"/outfits/{outfit['id']}/packed")
        call("POST", f"/requests/{id}/delivered")
        received = call("POST", f"/requests/{id}/returns", {"restock": [returned[id]]})["received"]
        kept = [item for item in outfit["items"] if item["donation_id"] != returned[id]]
        assert [each["donation_id"] for each in received] == [item["donation_id"] for item in kept]
        requests[id]["kept"] = [{key: item[key] for key in ("kind", "size", "warmth")} for item in kept]
        for item in kept:
            del donations[item["donation_id"]]

    with ThreadPoolExecutor(4) as pool:
        list(pool.map(deliver_and_return, outfits))

    after = run_round_while_volunteers_work(donations)
    assert (1 - SHORTFALL) * after["most_possible"] <= after["assembled"] <= after["most_possible"]
    donate_the_least_for(call("GET", "/appeal")["wanted"], donations)
    assert run_round_while_volunteers_work(donations)["still_waiting"] == 0

    outfits = list(list_all("/outfits"))
    assert not any(item["donation_id"] == returned.get(each["request_id"]) for each in outfits for item in each["items"])
    check_lists(outfits, requests, donations)


# Takes each request and donation that an outfit has out of its dictionary.
def check_lists(outfits, requests, donations):
    for outfit in outfits:
        check_outfit(requests.pop(outfit["request_id"]), outfit)
        for item in outfit["items"]:  # A donation that's used twice is gone the second time.
            assert donations.pop(item["donation_id"]) == (item["kind"], item["size"], item["warmth"])

    assert {each["id"] for each in list_all("/requests") if each["status"] == "waiting"} == set(requests)
    assert {each["id"] for each in list_all("/donations") if "outfit_id" not in each} == set(donations)


if __name__ == "__main__":
    with running_server():
        run_drive()

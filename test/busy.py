#!/usr/bin/env python3
"""Saves a round of 10,000 outfits while other people keep working. Nobody's call may fail.

That save takes seconds. A scene can't show what happens meanwhile, since its statements take no time.
"""
import time
from collections import deque
from concurrent.futures import ThreadPoolExecutor

from service import call, list_all, post_all, running_server

PEOPLE = 10_000
SPARES = 2000
LEAVERS = 200
SIZES = {"head": 54, "torso": 140, "legs": 134, "hands": 5, "feet": 34}
OUTERWEAR = {"hat": 54, "coat": 140, "trousers": 134, "mittens": 5, "boots": 34}
BASE_LAYERS = {"balaclava": 54, "sweater": 140, "leggings": 134, "liners": 5, "socks": 34}

LACKS_TEN_ITEMS = {"name": "Bat", "sizes": SIZES, "warmth": dict.fromkeys(SIZES, 6)}
LACKS_A_LARGE_HAT = {
    "name": "Bold",
    "sizes": {**SIZES, "head": 60},
    "owns": [{"kind": kind, "size": size, "warmth": 5} for kind, size in OUTERWEAR.items()],
}
LACKS_A_HUGE_HAT = {**LACKS_A_LARGE_HAT, "sizes": {**SIZES, "head": 70}}
LACKS_A_HAT_AND_BOOTS = {**LACKS_A_LARGE_HAT, "sizes": {**SIZES, "head": 40, "feet": 20}}
CANT_BE_DRESSED = {"name": "Oyun", "sizes": {**SIZES, "feet": 50}}


def run_round_during(jobs):
    def repeat(job):
        while not running.done():
            job()
            time.sleep(0.1)

    with ThreadPoolExecutor(1 + len(jobs)) as pool:
        running = pool.submit(call, "POST", "/rounds")
        list(pool.map(repeat, jobs))
    running.result()


def pack():
    call("POST", f"/outfits/{unpacked.pop()['id']}/packed")


def pack_and_unpack():
    outfit = unpacked.pop()
    call("POST", f"/outfits/{outfit['id']}/packed")
    call("POST", f"/outfits/{outfit['id']}/unpacked")


def deliver_and_return(fate):
    outfit = unpacked.pop()
    call("POST", f"/outfits/{outfit['id']}/packed")
    call("POST", f"/requests/{outfit['request_id']}/delivered")
    call("POST", f"/requests/{outfit['request_id']}/returns", {fate: [outfit["items"][0]["donation_id"]]})


def deliver_and_undo():
    outfit = unpacked.pop()
    call("POST", f"/outfits/{outfit['id']}/packed")
    call("POST", f"/requests/{outfit['request_id']}/delivered")
    call("POST", f"/requests/{outfit['request_id']}/undelivered")


def deliver_and_leave(outfit):
    hat, boots = (item["donation_id"] for item in outfit["items"])
    call("POST", f"/outfits/{outfit['id']}/packed")
    call("POST", f"/requests/{outfit['request_id']}/delivered")
    call("POST", f"/requests/{outfit['request_id']}/returns", {"discard": [hat]})
    call("DELETE", f"/requests/{outfit['request_id']}")
    return boots


def restock():
    left_behind.rotate()
    call("POST", f"/donations/{left_behind[0]}/restocked")


def submit():
    call("POST", "/requests", CANT_BE_DRESSED)


def rename():
    call("PUT", f"/requests/{unpacked.pop()['request_id']}", {**LACKS_A_LARGE_HAT, "name": "Dorj"})


def correct_request():
    call("PUT", f"/requests/{unpacked.pop()['request_id']}", CANT_BE_DRESSED)


def remove():
    call("DELETE", f"/donations/{unpacked.pop()['items'][0]['donation_id']}")


def correct_donation(size, outlasts):
    outfit = unpacked.pop()
    reply = call("PUT", f"/donations/{outfit['items'][0]['donation_id']}", {"kind": "hat", "size": size, "warmth": 4})
    assert reply.get("outfit_id") == (outfit["id"] if outlasts else None)


def withdraw():
    call("DELETE", f"/requests/{unpacked.pop()['request_id']}")


def correct_waiting():
    call("PUT", f"/requests/{spare_requests.pop()}", CANT_BE_DRESSED)


def withdraw_waiting():
    call("DELETE", f"/requests/{spare_requests.pop()}")


def remove_from_stock():
    call("DELETE", f"/donations/{spare_hats.pop()}")


def correct_in_stock():
    call("PUT", f"/donations/{spare_hats.pop()}", {"kind": "hat", "size": 30, "warmth": 3})


def donate():
    call("POST", "/donations", {"kind": "socks", "size": 14, "warmth": 1})


def open_and_close():
    account = call("POST", "/accounts", {"name": "Saraa", "role": "volunteer"})
    call("POST", f"/accounts/{account['id']}/token")
    call("POST", f"/accounts/{account['id']}/closed")


def read():
    for path in ["/accounts", "/appeal", "/donations", "/outfits", "/requests"]:
        call("GET", path)


with running_server():
    post_all("/requests", [LACKS_A_LARGE_HAT] * 7000)
    post_all("/donations", [{"kind": "hat", "size": 60, "warmth": 3, "quantity": 1000}] * 7)
    call("POST", "/rounds")
    unpacked = list(list_all("/outfits"))

    # These people each discard their hat and are withdrawn, which leaves their boots to restock.
    post_all("/requests", [LACKS_A_HAT_AND_BOOTS] * LEAVERS)
    for kind, size in [("hat", 40), ("boots", 20)]:
        call("POST", "/donations", {"kind": kind, "size": size, "warmth": 5, "quantity": LEAVERS})
    call("POST", "/rounds")
    with ThreadPoolExecutor(4) as pool:
        left_behind = deque(pool.map(deliver_and_leave, list(list_all("/outfits"))[len(unpacked) :]))

    waiting = {request["id"] for request in post_all("/requests", [LACKS_TEN_ITEMS] * PEOPLE)}
    for kind, size in {**OUTERWEAR, **BASE_LAYERS}.items():
        post_all("/donations", [{"kind": kind, "size": size, "warmth": 3, "quantity": 1000}] * (PEOPLE // 1000))

    # The round plans outfits for these too, but some are changed while it runs.
    spare_requests = [request["id"] for request in post_all("/requests", [LACKS_A_HUGE_HAT] * SPARES)]
    piles = post_all("/donations", [{"kind": "hat", "size": 70, "warmth": 3, "quantity": 1000}] * (SPARES // 1000))
    spare_hats = [id for pile in piles for id in pile["ids"]][::-1]

    # These make every other kind of write.
    run_round_during(
        [pack, pack, pack, submit, rename, correct_request, remove, withdraw, donate, open_and_close, read]
        + [correct_waiting, withdraw_waiting, remove_from_stock]
        + [correct_in_stock, lambda: correct_donation(62, outlasts=True), lambda: correct_donation(30, outlasts=False)]
        + [pack_and_unpack, lambda: deliver_and_return("restock"), lambda: deliver_and_return("discard")]
        + [deliver_and_undo, restock]
    )
    dressed = {request["id"]: request for request in list_all("/requests") if request["status"] == "assembled"}
    assert waiting <= dressed.keys()
    assert len(set(spare_requests) - dressed.keys()) <= SPARES - len(spare_hats)
    assert all(request["sizes"] != CANT_BE_DRESSED["sizes"] for request in dressed.values())

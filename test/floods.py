#!/usr/bin/env python3
"""Checks that one person's cheap requests can't make the built server's answers slow."""
import time

from support.built_server import call, signed_in

COUNT = 4000
DAY = "2023-03-01"


def seconds(name, **arguments):
    began = time.monotonic()
    call(name, **arguments)
    return time.monotonic() - began


def hand_in_set(number):
    details = {"ticket": str(number), "customer": "Yui", "design": "", "price": 10_000, "done_on": DAY}
    return call("sets/hand_in", details=details)


def hand_in_repair(set_id):
    details = {"fingers": ["left_ring"], "done_on": DAY, "note": ""}
    call("repairs/hand_in", set_id=set_id, details=details)


with signed_in():
    set_id = hand_in_set(1)
    for _ in range(COUNT):
        hand_in_repair(set_id)
    taken = seconds("review/queue")
    assert taken < 3, f"the review queue took {taken:.1f} s"

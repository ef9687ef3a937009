#!/usr/bin/env python3
"""Sends twenty of the largest loads and comparisons at once, to a server that has one core."""
import os, sys
sys.path.append(os.path.join(os.path.dirname(__file__), "../test"))
import largest
from harness import PROGRAM, admin, at_once, empty_the_database, post, psql, send, serving, statuses

LOAD = post("/populations", largest.POPULATION)
SCHEMES = [post("/schemes", largest.scheme(rate, largest.ADULT_CREDITS)) for rate in (0.3, 0.3001)]
COMPARISON = post("/comparisons", {"population_id": 1, "baseline_id": 1, "proposal_id": 2})
MIXED = [request._replace(key=f"key {at}") for at, request in enumerate([LOAD, COMPARISON] * 10)]

empty_the_database()
with serving("taskset", "-c", str(min(os.sched_getaffinity(0))), PROGRAM):
    assert statuses(map(send, [LOAD, *SCHEMES, COMPARISON])) == [201] * 4
    psql("analyze")
    for requests in [[COMPARISON] * 20, [LOAD] * 20, MIXED]:
        replies, _ = at_once(requests)
        assert statuses(replies) == [201] * 20, replies
    assert [len(admin.get(path + "?limit=100")["items"]) for path in ["/populations", "/comparisons"]] == [31, 31]
empty_the_database()

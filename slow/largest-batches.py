#!/usr/bin/env python3
"""Sends twenty of the largest loads and comparisons at once, to a server that has one core."""
import os, sys
sys.path.append(os.path.join(os.path.dirname(__file__), "../test"))
from harness import PROGRAM, at_once, empty_the_database, get, post, psql, send, serving, statuses

LOAD = post("/populations", {"name": "Largest", "households": [
    {"reference": f"{number:064}", "weight": 0.11, "region": "manawatu_whanganui", "family_type": "other",
     "people": [{"age": 130, "income": 999_999_999.99, "hours": 168}] * 20} for number in range(50_000)]})
CREDIT = {"name": "A credit", "per": "adult", "amount": 1_000_000, "threshold": 0, "abatement_rate": 0.0001,
          "min_age": 0, "max_age": 130, "min_hours": 168}
SCHEMES = [post("/schemes", {"name": "A scheme", "credits": [CREDIT] * 20,
                             "bands": [{"from": 1000 * band, "rate": rate} for band in range(50)]})
           for rate in (0.3, 0.3001)]
COMPARISON = post("/comparisons", {"population_id": 1, "baseline_id": 1, "proposal_id": 2})
MIXED = [request._replace(key=f"key {at}") for at, request in enumerate([LOAD, COMPARISON] * 10)]

empty_the_database()
with serving("taskset", "-c", str(min(os.sched_getaffinity(0))), PROGRAM):
    assert statuses(map(send, [LOAD, *SCHEMES, COMPARISON])) == [201] * 4
    psql("analyze")
    for requests in [[COMPARISON] * 20, [LOAD] * 20, MIXED]:
        replies, _ = at_once(requests)
        assert statuses(replies) == [201] * 20, replies
    assert [len(get(path + "?limit=100")["items"]) for path in ["/populations", "/comparisons"]] == [31, 31]
empty_the_database()

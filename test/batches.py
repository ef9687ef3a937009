#!/usr/bin/env python3
"""Sends the built server up to twenty loads and comparisons of 50,000 households at once, after
Postgres has analyzed its tables while they hold little."""
import os, signal, time
from concurrent.futures import ThreadPoolExecutor
from contextlib import contextmanager
from harness import PROGRAM, Request, admin, at_once, empty_the_database, post, psql, send, serving, statuses

INCOMES = [30_000] * 25_000 + [60_000] * 15_000 + [40_000] * 10_000
LOAD = post("/populations", {"name": "Singles", "households": [
    {"reference": f"h{number}", "weight": 100, "region": "auckland", "family_type": "single",
     "people": [{"age": 40, "income": income}]} for number, income in enumerate(INCOMES)]})
BASELINE = post("/schemes", {"name": "Flat", "bands": [{"from": 0, "rate": 0.2}]})
PROPOSAL = post("/schemes", {"name": "Two rates",
                             "bands": [{"from": 0, "rate": 0.1}, {"from": 20_000, "rate": 0.3}]})
TOTAL = {"winners": 2_500_000, "losers": 1_500_000, "unchanged": 1_000_000, "cost": -500_000_000}


def comparison(proposal=2):
    return post("/comparisons", {"population_id": 1, "baseline_id": 1, "proposal_id": proposal})


def set_up(last_step):
    assert statuses(map(send, [LOAD, BASELINE, PROPOSAL, comparison()])) == [201] * 4
    psql(last_step)


@contextmanager
def new_database(last_step="analyze"):
    empty_the_database()
    with serving(PROGRAM) as server:
        set_up(last_step)
        yield server


def check_saved(requests, replies):
    """What's saved is what `set_up` and these replies say was added, and each of those is whole."""
    for path in ["/populations", "/comparisons"]:
        added = [reply.body["id"] for request, reply in zip(requests, replies)
                 if request.path == path and reply.status == 201]
        assert [item["id"] for item in admin.get(path + "?limit=100")["items"]] == [1] + sorted(added)
    populations = admin.get("/populations?limit=100")["items"]
    assert all((one["sample_households"], one["households"]) == (50_000, 5_000_000) for one in populations)
    assert psql("select count(*) from household group by population_id").split() == ["50000"] * len(populations)
    paths = [f"/comparisons/{one['id']}/tables" for one in admin.get("/comparisons?limit=100")["items"]]
    with ThreadPoolExecutor() as pool:
        assert all(TOTAL.items() <= tables["total"].items() for tables in pool.map(admin.get, paths))


def check_batch(requests, expected):
    """Returns how many seconds the batch took."""
    replies, seconds = at_once(requests)
    assert statuses(replies) == expected, replies
    check_saved(requests, replies)
    return seconds


def check_twenty(request, last_step):
    with new_database(last_step):
        return check_batch([request] * 20, [201] * 20)


def check_bad_among_good():
    weightless = LOAD._replace(body=LOAD.body.replace(b'"h49999","weight":100', b'"h49999","weight":0'))
    with new_database():
        check_batch([LOAD, comparison()] * 9 + [weightless, comparison(99)], [201] * 18 + [400] * 2)


def check_one_key():
    request = comparison()._replace(key="one key")
    with new_database():
        replies, _ = at_once([request] * 4)
        assert replies == [(201, {"id": 2})] * 4, replies
        check_saved([request], replies[:1])


def check_deleting_the_proposal():
    requests = [comparison(3)] * 12 + [Request("DELETE", "/schemes/3")]
    with new_database():
        assert send(PROPOSAL) == (201, {"id": 3})
        replies, _ = at_once(requests)
        assert statuses(replies) in ([400] * 12 + [204], [201] * 12 + [409]), replies
        check_saved(requests, replies)


def check_restart():
    """To try an upgrade, set OLD_PROGRAM to an older build."""
    empty_the_database()
    with serving(os.environ.get("OLD_PROGRAM", PROGRAM)):
        set_up("analyze")
        tables = admin.get("/comparisons/1/tables")
    with serving(PROGRAM):
        assert admin.get("/comparisons/1/tables") == tables
        check_batch([comparison()] * 20, [201] * 20)


def check_held_up():
    """A transaction waits while the requests that share its core compute. Pausing the server does the
    same, however fast the machine is."""
    requests = [LOAD, comparison(), Request("GET", "/comparisons/1/costing")] * 3
    writers = "select pid from pg_locks where relation = 'outcome'::regclass and mode = 'RowExclusiveLock'"
    in_this_database = " and database = (select oid from pg_database where datname = current_database())"
    with new_database() as server, ThreadPoolExecutor() as pool:
        batch = pool.submit(check_batch, requests, [201, 201, 200] * 3)
        while not psql(writers + in_this_database) and not batch.done():
            pass
        server.send_signal(signal.SIGSTOP)
        time.sleep(5)
        server.send_signal(signal.SIGCONT)
        batch.result()


TWENTIES = [(comparison(), "analyze"), (comparison(), "analyze comparison"), (LOAD, "analyze")]

if __name__ == "__main__":
    for case in TWENTIES:
        check_twenty(*case)
    check_bad_among_good()
    check_one_key()
    check_deleting_the_proposal()
    check_restart()
    check_held_up()

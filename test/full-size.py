#!/usr/bin/env python3
"""Runs the built server on a population of the largest size, and checks its tables against a plain
model that's written from README.md. Then several analysts work at once, and one sends the largest
requests that are allowed."""
import json, os, random, subprocess, time, urllib.error, urllib.request
from concurrent.futures import ThreadPoolExecutor
from decimal import Decimal as D
from fractions import Fraction as F
from math import floor

URL, ADMIN = os.environ["URL"], "a token for the full-size test"
REGIONS = """northland auckland waikato bay_of_plenty gisborne hawkes_bay taranaki
    manawatu_whanganui wellington tasman nelson marlborough west_coast canterbury otago
    southland""".split()
SHAPES = {"single": (1, 0), "couple": (2, 0), "sole_parent": (1, 2),
          "couple_with_children": (2, 3), "other": (3, 1)}
BREAKDOWNS = ["tenth", "family_type", "region"]
rng = random.Random(1)


def call(token, method, path, body=None):
    data = None if body is None else json.dumps(body, separators=(",", ":")).encode()
    headers = {"authorization": f"Bearer {token}", "content-type": "application/json"}
    began = time.monotonic()
    try:
        reply = urllib.request.urlopen(urllib.request.Request(URL + path, data, headers, method=method))
    except urllib.error.HTTPError as refusal:
        raise AssertionError(f"{method} {path}: {refusal.code} {refusal.read()}")
    text = reply.read()
    print(f"{time.monotonic() - began:6.2f} s  {method} {path}", flush=True)
    return json.loads(text, parse_float=D) if text else None


def sign_up(role):
    account = call(ADMIN, "POST", "/accounts", {"name": role, "role": role})["id"]
    return call(ADMIN, "POST", f"/accounts/{account}/token")["token"]


def invent(number):
    family_type = rng.choice(list(SHAPES))
    adults, children = SHAPES[family_type]
    incomes = [0, -2500.5, 25000, round(rng.lognormvariate(10.8, 0.8), 2)]
    return {
        "reference": f"h{number}",
        "weight": rng.randint(1, 8000) / 100,
        "region": "southland" if number < 3 else rng.choice(REGIONS[:-1]),
        "family_type": family_type,
        "people": [{"age": rng.randint(18, 90), "income": rng.choices(incomes, [3, 1, 3, 20])[0]}
                   for _ in range(adults)]
                  + [{"age": rng.randint(0, 17), "income": 0} for _ in range(children)],
    }


def scheme(bands, credits):
    fields = ["per", "amount", "threshold", "abatement_rate"]
    return {"name": "A scheme", "bands": [{"from": start, "rate": rate} for start, rate in bands],
            "credits": [{"name": "A credit", **dict(zip(fields, credit))} for credit in credits]}


# The model

def exact(number):
    return D(str(number))


def down_to_cent(dollars):
    return D(floor(dollars * 100)) / 100


def net_income(rules, household):
    people = [(person["age"], exact(person["income"])) for person in household["people"]]
    net = total = sum(income for _, income in people)
    for _, left in people:
        tax = 0
        for band in reversed(rules["bands"]):
            if left > band["from"]:
                tax, left = tax + (left - band["from"]) * exact(band["rate"]), band["from"]
        net -= down_to_cent(tax)
    for credit in rules["credits"]:
        claims = {"adult": [(1, income) for age, income in people if age >= 18],
                  "child": [(sum(age < 18 for age, _ in people), total)],
                  "household": [(1, total)]}[credit["per"]]
        for count, income in claims:
            abated = down_to_cent(max(income - credit["threshold"], 0) * exact(credit["abatement_rate"]))
            net += max(count * credit["amount"] - abated, 0)
    return net


def outcomes(households, baseline, proposal):
    found = []
    for household in households:
        before = net_income(baseline, household)
        others = sorted(person["age"] for person in household["people"])[:-1]
        scale = 1 + sum(F(5 if age >= 14 else 3, 10) for age in others)
        found.append({**household, "weight": exact(household["weight"]),
                      "adjusted": down_to_cent(F(before) / scale),
                      "change": net_income(proposal, household) - before})
    found.sort(key=lambda one: (one["adjusted"], one["reference"]))
    population, below = sum(one["weight"] for one in found), 0
    for one in found:
        one["tenth"] = str(1 + (below + one["weight"] / 2) * 10 // population)
        below += one["weight"]
    return found


def figures(group):
    return {"cost": sum(one["weight"] * one["change"] for one in group),
            "winners": sum(one["weight"] for one in group if one["change"] > 0),
            "losers": sum(one["weight"] for one in group if one["change"] < 0),
            "unchanged": sum(one["weight"] for one in group if one["change"] == 0)}


def sample_behind(figure, group):
    signs = {"cost": (1, -1), "winners": (1,), "losers": (-1,), "unchanged": (0,)}[figure]
    return sum(one["change"].compare(0) in signs for one in group)


# The checks

def check_tables(tables, expected):
    assert tables["total"]["households"] == sum(one["weight"] for one in expected)
    assert figures(expected).items() <= tables["total"].items()
    for breakdown in BREAKDOWNS:
        rows = tables["by_" + breakdown]
        assert sum(row["cost"] for row in rows) == tables["total"]["cost"]
        for row in rows:
            assert figures([one for one in expected if one[breakdown] == row["group"]]).items() <= row.items(), row


def check_published(tables, expected):
    assert figures(expected).items() <= tables["total"].items()
    assert tables["by_region"][-1]["cost"] is None
    for breakdown in BREAKDOWNS:
        for figure in ["cost", "winners", "losers", "unchanged"]:
            hidden = []
            for row in tables["by_" + breakdown]:
                group = [one for one in expected if one[breakdown] == row["group"]]
                if row[figure] is None:
                    hidden += group
                else:
                    assert row[figure] == figures(group)[figure], row
                    assert len(group) >= 10 and not 0 < sample_behind(figure, group) < 10, row
            assert len(hidden) < len(expected) and not 0 < sample_behind(figure, hidden) < 10


def check_largest_request(analyst):
    """Every list and text is as long as it may be."""
    add = lambda path, body: call(analyst, "POST", path, body)["id"]
    household = {"weight": 1.01, "region": "manawatu_whanganui", "family_type": "other",
                 "people": [{"age": 130, "income": 999_999_999.99}] * 20}
    households = [{**household, "reference": f"{number:064}"} for number in range(50_000)]
    baseline, proposal = [scheme([(1000 * band, rate) for band in range(50)],
                                 [("adult", 1_000_000, 0, 0.0001)] * 20) for rate in (0.3, 0.3001)]
    sources = {"population_id": add("/populations", {"name": "Largest", "households": households}),
               "baseline_id": add("/schemes", baseline), "proposal_id": add("/schemes", proposal)}
    path = f"/comparisons/{add('/comparisons', sources)}"
    change = net_income(proposal, household) - net_income(baseline, household)
    assert call(analyst, "GET", path + "/tables")["total"]["cost"] == change * 50_500
    call(analyst, "DELETE", path)
    call(analyst, "DELETE", f"/populations/{sources['population_id']}")


def check_top_rate_rise(analyst, adviser):
    """All of the top tenth lose but three, and nobody else's income changes."""
    add = lambda path, body: call(analyst, "POST", path, body)["id"]
    households = [{"reference": f"h{number}", "weight": 100, "region": "otago", "family_type": "single",
                   "people": [{"age": 40, "income": 10 * number}]} for number in range(1, 50_001)]
    population = {"name": "Singles", "households": households}
    try:
        add("/populations?region=otago", population)
    except AssertionError as refusal:
        assert " 400 " in str(refusal) and '"field":"region"' in str(refusal), refusal
    else:
        raise AssertionError("a population was loaded with its query ignored")

    sources = {"population_id": add("/populations", population),
               "baseline_id": add("/schemes", scheme([(0, 0.2)], [])),
               "proposal_id": add("/schemes", scheme([(0, 0.2), (450_030, 0.3)], []))}
    publication = add(f"/comparisons/{add('/comparisons', sources)}/publication", {"title": "A rise"})
    tables = call(adviser, "GET", f"/publications/{publication}")["tables"]
    assert tables["total"]["unchanged"] == 4_500_300
    shown = [(row["cost"], row["unchanged"]) for row in tables["by_tenth"]]
    assert shown == [(None, None)] + [(0, 500_000)] * 8 + [(None, None)], shown


def check_realistic_population(analyst, adviser):
    add = lambda path, body: call(analyst, "POST", path, body)["id"]
    households = [invent(number) for number in range(50_000)]
    baseline = scheme([(0, 0.105), (15600, 0.175), (53500, 0.3), (78100, 0.33), (180000, 0.39)],
                      [("child", 6000, 42700, 0.27), ("adult", 520, 66000, 0.13)])
    proposal = scheme([(0, 0.105), (30000, 0.2), (53500, 0.33), (150000, 0.45)],
                      [("child", 7000, 45000, 0.275), ("adult", 520, 66000, 0.13)])
    sources = {"population_id": add("/populations", {"name": "Large", "households": households}),
               "baseline_id": add("/schemes", baseline), "proposal_id": add("/schemes", proposal)}
    path = f"/comparisons/{add('/comparisons', sources)}"

    expected = outcomes(households, baseline, proposal)
    tables = call(analyst, "GET", path + "/tables")
    check_tables(tables, expected)
    group = [one for one in expected if one["region"] == "otago" and one["change"] < 0]
    check_tables(call(analyst, "GET", path + "/tables?region=otago&outcome=loser"), group)
    page = call(analyst, "GET", path + "/households?limit=100")["items"]
    assert [one["reference"] for one in page] == [one["reference"] for one in expected[:100]]
    publication = add(path + "/publication", {"title": "A proposal"})
    check_published(call(adviser, "GET", f"/publications/{publication}")["tables"], expected)

    def compare_again(_):
        again = f"/comparisons/{add('/comparisons', sources)}"
        assert call(analyst, "GET", again + "/tables") == tables
        call(analyst, "DELETE", again)

    with ThreadPoolExecutor(4) as pool:
        list(pool.map(compare_again, range(4)))


server = subprocess.Popen([os.environ["PROGRAM"]], env={**os.environ, "ADMIN_TOKEN": ADMIN})
try:
    for _ in range(600):
        try:
            urllib.request.urlopen(URL + "/healthz")
            break
        except OSError:
            time.sleep(0.1)
    analyst, adviser = sign_up("analyst"), sign_up("adviser")
    check_realistic_population(analyst, adviser)
    check_top_rate_rise(analyst, adviser)
    check_largest_request(analyst)
finally:
    server.terminate()
    server.wait()

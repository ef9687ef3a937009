#!/usr/bin/env python3
"""Runs the built server on a population of the largest size, and checks its tables and costings
against a plain model that's written from README.md. Then several analysts work at once, and one sends
the largest requests that are allowed."""
import random
from concurrent.futures import ThreadPoolExecutor
from decimal import Decimal as D
from fractions import Fraction as F
from math import floor
import largest
from harness import PROGRAM, empty_the_database, post, serving, sign_up

REGIONS = """northland auckland waikato bay_of_plenty gisborne hawkes_bay taranaki
    manawatu_whanganui wellington tasman nelson marlborough west_coast canterbury otago
    southland""".split()
ISLANDS = {"north_island": REGIONS[:9], "south_island": REGIONS[9:]}
SHAPES = {"single": (1, 0), "couple": (2, 0), "sole_parent": (1, 2),
          "couple_with_children": (2, 3), "other": (3, 1)}
BREAKDOWNS = ["tenth", "family_type", "region"]
rng = random.Random(1)


def invent(number):
    family_type = rng.choice(list(SHAPES))
    adults, children = SHAPES[family_type]
    incomes = [0, -2500.5, 25000, round(rng.lognormvariate(10.8, 0.8), 2)]
    return {
        "reference": f"h{number}",
        "weight": rng.randint(1, 8000) / 100,
        "region": "southland" if number < 3 else rng.choice(REGIONS[:-1]),
        "family_type": family_type,
        "people": [{"age": rng.randint(18, 90), "income": rng.choices(incomes, [3, 1, 3, 20])[0],
                    **rng.choice([{}, {"hours": rng.randint(0, 45)}])} for _ in range(adults)]
                  + [{"age": rng.randint(0, 17), "income": 0, "hours": rng.choice([0, 10])}
                     for _ in range(children)],
    }


def scheme(bands, credits):
    fields = ["per", "amount", "threshold", "abatement_rate"]
    return {"name": "A scheme", "bands": [{"from": start, "rate": rate} for start, rate in bands],
            "credits": [{"name": "A credit", **dict(zip(fields, credit))} for credit in credits]}


def with_family_credits(rules, threshold):
    """Adds two chains that are mixed together, and a credit for some adults."""
    parents = ["sole_parent", "couple_with_children"]
    return {**rules, "credits": rules["credits"] + [
        {"name": "Family", "per": "child", "amount": 6000, "first_amount": 7500,
         "threshold": threshold, "abatement_rate": 0.27},
        {"name": "Senior", "per": "household", "amount": 900, "min_age": 65,
         "threshold": 30000, "abatement_rate": 0.0333},
        {"name": "In-work", "per": "household", "amount": 5000, "max_age": 17, "min_hours": 20,
         "family_types": parents, "abates_after": "Family"},
        {"name": "Teen", "per": "child", "amount": 800, "min_age": 13, "min_hours": 10,
         "abates_after": "Senior"},
        {"name": "Infant", "per": "child", "amount": 4000, "max_age": 2, "abates_after": "In-work"},
        {"name": "Earner", "per": "adult", "amount": 520, "min_age": 25, "max_age": 64, "min_hours": 30,
         "family_types": ["single", "couple"], "threshold": 44000, "abatement_rate": 0.13}]}


# The model

def exact(number):
    return D(str(number))


def down_to_cent(dollars):
    return D(floor(dollars * 100)) / 100


def recipients(credit, household):
    people = household["people"]
    adults = [person for person in people if person["age"] >= 18]
    hours = credit.get("min_hours", 0)
    if household["family_type"] not in credit.get("family_types", SHAPES):
        return []
    aged = [person for person in people
            if credit.get("min_age", 0) <= person["age"] <= credit.get("max_age", 130)]
    if credit["per"] == "adult":
        return [person for person in aged if person["age"] >= 18 and person.get("hours", 0) >= hours]
    if sum(person.get("hours", 0) for person in adults) < hours:
        return []
    return [person for person in aged if person["age"] < 18] if credit["per"] == "child" else aged[:1]


def taken_back(credit, income):
    return down_to_cent(max(income - credit["threshold"], 0) * exact(credit["abatement_rate"]))


def assess(rules, household):
    """Returns the household's tax, and what each credit pays it."""
    incomes = [exact(person["income"]) for person in household["people"]]
    taxes = 0
    for left in incomes:
        tax = 0
        for band in reversed(rules["bands"]):
            if left > band["from"]:
                tax, left = tax + (left - band["from"]) * exact(band["rate"]), band["from"]
        taxes += down_to_cent(tax)

    credits = rules["credits"]
    follower = {credit["abates_after"]: at for at, credit in enumerate(credits) if "abates_after" in credit}
    paid = [None] * len(credits)
    for at, first in enumerate(credits):
        if first["per"] == "adult":
            paid[at] = sum(max(first["amount"] - taken_back(first, exact(person["income"])), 0)
                           for person in recipients(first, household))
        elif "threshold" in first:
            left = taken_back(first, sum(incomes))
            while at is not None:
                credit = credits[at]
                count = len(recipients(credit, household))
                full = count and credit.get("first_amount", credit["amount"]) + (count - 1) * credit["amount"]
                paid[at], left = max(full - left, 0), max(left - full, 0)
                at = follower.get(credit["name"])
    return taxes, paid


def net_income(household, taxes, paid):
    return sum(exact(person["income"]) for person in household["people"]) - taxes + sum(paid)


def outcomes(households, baseline, proposal):
    found = []
    for household in households:
        assessed = {"baseline": assess(baseline, household), "proposal": assess(proposal, household)}
        before, after = [net_income(household, *each) for each in assessed.values()]
        others = sorted(person["age"] for person in household["people"])[:-1]
        scale = 1 + sum(F(5 if age >= 14 else 3, 10) for age in others)
        found.append({**household, **assessed, "weight": exact(household["weight"]),
                      "adjusted": down_to_cent(F(before) / scale),
                      "change": after - before})
    found.sort(key=lambda one: (one["adjusted"], one["reference"]))
    population, below = sum(one["weight"] for one in found), 0
    for one in found:
        one["tenth"] = str(1 + (below + one["weight"] / 2) * 10 // population)
        below += one["weight"]
    return found


def figures(group):
    return {"cost": sum(one["weight"] * one["change"] for one in group),
            "winners": sum(one["weight"] for one in group if one["change"] > 0),
            "losers": sum(one["weight"] for one in group if one["change"] < 0),
            "unchanged": sum(one["weight"] for one in group if one["change"] == 0)}


def sample_behind(figure, group):
    signs = {"cost": (1, -1), "winners": (1,), "losers": (-1,), "unchanged": (0,)}[figure]
    return sum(one["change"].compare(0) in signs for one in group)


def living_in(regions, group):
    return [one for one in group if one["region"] in regions]


def singles_out(figure, group):
    sizes = ([len(group), sample_behind("cost", group)] if figure == "cost" else
             [sample_behind(count, group) for count in ["winners", "losers", "unchanged"]])
    return any(0 < size < 10 for size in sizes)


# The checks

def check_tables(tables, expected):
    assert tables["total"]["households"] == sum(one["weight"] for one in expected)
    assert figures(expected).items() <= tables["total"].items()
    for breakdown in BREAKDOWNS:
        rows = tables["by_" + breakdown]
        assert sum(row["cost"] for row in rows) == tables["total"]["cost"]
        for row in rows:
            assert figures([one for one in expected if one[breakdown] == row["group"]]).items() <= row.items(), row
    assert [row["group"] for row in tables["island_subtotals"]] == list(ISLANDS)
    for row in tables["island_subtotals"]:
        assert figures(living_in(ISLANDS[row["group"]], expected)).items() <= row.items(), row


def check_costing(costing, group, schemes):
    assert costing["cost"] == figures(group)["cost"]
    for side, rules in zip(["baseline", "proposal"], schemes):
        assert costing[side] == {
            "tax": sum(one["weight"] * one[side][0] for one in group),
            "credits": [{"name": credit["name"],
                         "paid": sum(one["weight"] * one[side][1][at] for one in group),
                         "households": sum(one["weight"] for one in group if one[side][1][at] > 0)}
                        for at, credit in enumerate(rules["credits"])]}, costing[side]


def check_published(tables, expected):
    assert figures(expected).items() <= tables["total"].items()
    assert tables["by_region"][-1]["cost"] is None
    for breakdown in BREAKDOWNS:
        for figure in ["cost", "winners", "losers", "unchanged"]:
            hidden = []
            for row in tables["by_" + breakdown]:
                group = [one for one in expected if one[breakdown] == row["group"]]
                if row[figure] is None:
                    hidden += group
                else:
                    assert row[figure] == figures(group)[figure], row
                    assert len(group) >= 10 and not 0 < sample_behind(figure, group) < 10, row
            assert len(hidden) < len(expected) and not 0 < sample_behind(figure, hidden) < 10


def check_published_islands(tables, expected):
    assert [row["group"] for row in tables["island_subtotals"]] == list(ISLANDS)
    for figure in ["cost", "winners", "losers", "unchanged"]:
        hidden = living_in([row["group"] for row in tables["by_region"] if row[figure] is None], expected)
        exposed = [name for name, regions in ISLANDS.items() if singles_out(figure, living_in(regions, hidden))]
        for row in tables["island_subtotals"]:
            group = living_in(ISLANDS[row["group"]], expected)
            is_withheld = (len(group) < 10 or singles_out(figure, group) or row["group"] in exposed
                           or exposed and tables["total"][figure] is not None)
            assert row[figure] == (None if is_withheld else figures(group)[figure]), row


# The requests

def add_sources(analyst, population, baseline, proposal):
    return {"population_id": analyst.add("/populations", population),
            "baseline_id": analyst.add("/schemes", baseline), "proposal_id": analyst.add("/schemes", proposal)}


def compare(analyst, sources):
    """Returns the new comparison's path."""
    return f"/comparisons/{analyst.add('/comparisons', sources)}"


def check_one_household_too_many(analyst):
    before = analyst.get("/populations")
    population = {"name": "Too large", "households": [invent(number) for number in range(50_001)]}
    assert analyst.expect(400, post("/populations", population))["field"] == "households"
    assert analyst.get("/populations") == before


def check_largest_request(analyst):
    households = largest.POPULATION["households"]
    baseline, proposal = largest.scheme(0.3, largest.ADULT_CREDITS), largest.scheme(0.3001, largest.CHAINED_CREDITS)
    sources = add_sources(analyst, largest.POPULATION, baseline, proposal)
    path = compare(analyst, sources)
    [one] = outcomes(households[:1], baseline, proposal)
    assert analyst.get(path + "/tables")["total"]["cost"] == one["change"] * 5_500
    check_costing(analyst.get(path + "/costing"), [{**one, "weight": 5_500}], [baseline, proposal])
    analyst.get(f"{path}/working?reference={one['reference']}")
    analyst.delete(path)
    analyst.delete(f"/populations/{sources['population_id']}")


def check_top_rate_rise(analyst, adviser):
    """All of the top tenth lose but three, and nobody else's income changes."""
    households = [{"reference": f"h{number}", "weight": 100, "region": "otago", "family_type": "single",
                   "people": [{"age": 40, "income": 10 * number}]} for number in range(1, 50_001)]
    population = {"name": "Singles", "households": households}
    assert analyst.expect(400, post("/populations?region=otago", population))["field"] == "region"

    sources = add_sources(analyst, population, scheme([(0, 0.2)], []), scheme([(0, 0.2), (450_030, 0.3)], []))
    publication = analyst.add(compare(analyst, sources) + "/publication", {"title": "A rise"})
    tables = adviser.get(f"/publications/{publication}")["tables"]
    assert tables["total"]["unchanged"] == 4_500_300
    shown = [(row["cost"], row["unchanged"]) for row in tables["by_tenth"]]
    assert shown == [(None, None)] + [(0, 500_000)] * 8 + [(None, None)], shown
    assert [row["unchanged"] for row in tables["island_subtotals"]] == [None, 4_500_300]


def check_realistic_population(analyst, adviser):
    households = [invent(number) for number in range(50_000)]
    baseline = scheme([(0, 0.105), (15600, 0.175), (53500, 0.3), (78100, 0.33), (180000, 0.39)],
                      [("child", 6000, 42700, 0.27), ("adult", 520, 66000, 0.13)])
    proposal = scheme([(0, 0.105), (30000, 0.2), (53500, 0.33), (150000, 0.45)],
                      [("child", 7000, 45000, 0.275), ("adult", 520, 66000, 0.13)])
    baseline, proposal = with_family_credits(baseline, 42700), with_family_credits(proposal, 44900)
    sources = add_sources(analyst, {"name": "Large", "households": households}, baseline, proposal)
    path = compare(analyst, sources)

    expected = outcomes(households, baseline, proposal)
    tables = analyst.get(path + "/tables")
    check_tables(tables, expected)
    group = [one for one in expected if one["region"] == "otago" and one["change"] < 0]
    check_tables(analyst.get(path + "/tables?region=otago&outcome=loser"), group)
    for query, members in [("", expected), ("?region=otago&outcome=loser", group),
                           ("?tenth=3", [one for one in expected if one["tenth"] == "3"])]:
        check_costing(analyst.get(path + "/costing" + query), members, [baseline, proposal])
    page = analyst.get(path + "/households?limit=100")["items"]
    assert [one["reference"] for one in page] == [one["reference"] for one in expected[:100]]
    publication = analyst.add(path + "/publication", {"title": "A proposal"})
    published = adviser.get(f"/publications/{publication}")["tables"]
    check_published(published, expected)
    check_published_islands(published, expected)

    def compare_again(_):
        again = compare(analyst, sources)
        assert analyst.get(again + "/tables") == tables
        assert analyst.get(again + "/costing")["cost"] == tables["total"]["cost"]
        analyst.delete(again)

    with ThreadPoolExecutor(4) as pool:
        list(pool.map(compare_again, range(4)))


empty_the_database()
with serving(PROGRAM):
    analyst, adviser = sign_up("analyst"), sign_up("adviser")
    check_realistic_population(analyst, adviser)
    check_top_rate_rise(analyst, adviser)
    check_largest_request(analyst)
    check_one_household_too_many(analyst)

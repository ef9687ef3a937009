"""A population and schemes that are as large as the limits allow."""

HOUSEHOLD = {"weight": 0.11, "region": "manawatu_whanganui", "family_type": "other",
             "people": [{"age": 130, "income": 999_999_999.99, "hours": 168}] * 20}
POPULATION = {"name": "Largest",
              "households": [{**HOUSEHOLD, "reference": f"{number:064}"} for number in range(50_000)]}
CREDIT = {"amount": 1_000_000, "min_age": 0, "max_age": 130, "min_hours": 168,
          "family_types": ["single", "couple", "sole_parent", "couple_with_children", "other"]}
ADULT_CREDITS = [{**CREDIT, "name": "A credit", "per": "adult", "threshold": 0, "abatement_rate": 0.0001}] * 20
CHAINED_CREDITS = [
    {**CREDIT, "name": f"{at:0100}", "per": "household",
     **({"abates_after": f"{at - 1:0100}"} if at else {"threshold": 0, "abatement_rate": 0.0009})}
    for at in range(20)]


def scheme(rate, credits):
    return {"name": "A scheme", "bands": [{"from": 1000 * band, "rate": rate} for band in range(50)],
            "credits": credits}

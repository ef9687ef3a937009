import json
import keys
import server/scenarios
import ./helpers {
  Rules, add_scheme, add_user, child_credit, compare, family_credits, flat_20, is_refused_for,
  no_tax, unweighted, with_server,
}

with scenarios
with Keys, keys.KeyChecks = helpers.test_keys()

// ## Schemes

test "a scheme reads back as it was defined, until it's deleted" {
  with_server(() => {
    ann = add_user("ann", :analyst)
    id = add_scheme(ann, flat_20, child_credit).int_at("id")
    scheme = ann.get("/schemes/{id}")
    expect scheme.json_at("bands") == `[{"from":0.00,"rate":0.2000}]`
    expect scheme.json_at("credits.0")
      == `{"name":"Child","per":"child","amount":5000.00,"threshold":40000.00,"abatement_rate":0.2500}`
    expect ann.get("/schemes").json_at("items") == `[{"id":1,"name":"A scheme"}]`
    expect ann.delete("/schemes/{id}").status() == 204
    expect ann.get("/schemes/{id}").status() == 404
  })
}

test "bands and credits that make no sense are refused" {
  with_server(() => {
    ann = add_user("ann", :analyst)
    for bands in [
      `[]`,
      `[{"from":100,"rate":0.1}]`,
      `[{"from":0,"rate":0.1},{"from":0,"rate":0.2}]`,
      `[{"from":0,"rate":0.1},{"from":900,"rate":0.2},{"from":500,"rate":0.3}]`,
      `[{"from":0,"rate":10.5}]`,
      `[{"from":0,"rate":-0.1}]`,
      `[{"from":0,"rate":0.00001}]`,
    ] {
      expect add_scheme(ann, bands).status() == 400
    }

    for (good, bad) in [("5000", "-1"), ("0.25", "-0.25"), ("40000", "-1"), ("child", "dog")] {
      expect add_scheme(ann, flat_20, child_credit.replace(good, bad)).status() == 400
    }

    expect ann.get("/schemes").int_at("items.size") == 0
  })
}

test "a scheme may have 50 bands, and no more" {
  bands = List.filled_by(51, at => json.object().int("from", at).int("rate", 0).finish())
  with_server(() => {
    ann = add_user("ann", :analyst)
    expect is_refused_for(add_scheme(ann, "[{bands.join(",")}]"), "bands")
    expect ann.get("/schemes").int_at("items.size") == 0
    expect add_scheme(ann, "[{bands[..50].join(",")}]").status() == 201
  })
}

// ## Conditions and chains

// A list of credits, each with a name, a threshold, a rate and these fields.
fn credits_with(fields: [Str]) -> Text {
  common = `"name":"A credit","amount":1,"threshold":0,"abatement_rate":0`
  "[{fields.map(more => "\{{common},{more}}").join(",")}]"
}

test "conditions that make no sense are refused, and those at their limits aren't" {
  with_server(() => {
    ann = add_user("ann", :analyst)
    for (fields, field) in [
      (`"per":"child","min_age":18`, "min_age"),
      (`"per":"adult","max_age":17`, "max_age"),
      (`"per":"household","min_age":41,"max_age":40`, "min_age"),
      (`"per":"household","min_age":-1`, "min_age"),
      (`"per":"household","max_age":131`, "max_age"),
      (`"per":"adult","min_hours":169`, "min_hours"),
      (`"per":"adult","family_types":[]`, "family_types"),
      (`"per":"adult","family_types":["flat"]`, "family_types[0]"),
      (`"per":"adult","first_amount":1`, "first_amount"),
      (`"per":"household","first_amount":1`, "first_amount"),
      (`"per":"child","first_amount":1000000.01`, "first_amount"),
    ] {
      expect is_refused_for(add_scheme(ann, flat_20, credits_with([fields])), "credits[0].{field}")
    }

    expect ann.get("/schemes").int_at("items.size") == 0
    at_limits = credits_with([
      `"per":"child","min_age":17,"max_age":130,"first_amount":1000000`,
      `"per":"adult","min_age":0,"max_age":18,"min_hours":168`,
      `"per":"household","min_age":130,"max_age":130,"min_hours":0`,
    ])

    expect add_scheme(ann, flat_20, at_limits).status() == 201
  })
}

test "the first faulty credit is named, whatever is wrong with it and with a later one" {
  good: Str = `"per":"child"`
  faults: List<Str> = [
    `"per":"child","min_age":18`,
    `"per":"child","min_hours":169`,
    `"per":"child","min_hours":"many"`,
    `"per":"child","min_agee":1`,
    `"min_age":1`,
  ]

  with_server(() => {
    ann = add_user("ann", :analyst)
    for first in faults {
      for later in faults {
        reply = add_scheme(ann, flat_20, credits_with([good, first, later]))
        expect reply.status() == 400 and reply.text_at("field").starts_with("credits[1]")
      }
    }

    expect add_scheme(ann, flat_20, credits_with(List.filled(20, good))).status() == 201
    expect is_refused_for(add_scheme(ann, flat_20, credits_with(List.filled(21, good))), "credits")
  })
}

test "a scheme shows back just the fields that it was given" {
  with_server(() => {
    ann = add_user("ann", :analyst)
    _ = add_scheme(ann, flat_20, family_credits)
    shown = ann.get("/schemes/1").json_at("credits")
    expect shown.replace(".00,", ",").replace("00}", "}") == family_credits
  })
}

test "a null is the same as a field that's left out, and a family type may repeat" {
  credits = `[{"name":"Grant","per":"household","amount":500,"threshold":0,"abatement_rate":0,`
    + `"family_types":["single","single"],"first_amount":null,"min_age":null,"max_age":null,`
    + `"min_hours":null,"abates_after":null}]`
  with_server(() => {
    ann = add_user("ann", :analyst)
    idle = unweighted("a", 0).replace(`"income":0`, `"income":0,"hours":null`)
    _ = compare(ann, [idle], Rules { bands: no_tax }, Rules { bands: no_tax, credits })
    expect ann.get("/populations/1/households").json_at("items.0.people")
      == `[{"age":40,"income":0.00}]`
    expect ann.get("/schemes/2").json_at("credits")
      == `[{"name":"Grant","per":"household","amount":500.00,"family_types":["single","single"],`
        + `"threshold":0.00,"abatement_rate":0.0000}]`
    expect ann.get("/comparisons/1/tables").json_at("total.cost") == "500.0000"
  })
}

test "a broken chain is refused at its first faulty credit" {
  with_server(() => {
    ann = add_user("ann", :analyst)
    for (good, bad, field) in [
      (`"amount":6000`, `"amount":6000,"min_age":18`, "[0].min_age"),
      (`"threshold":40000,`, "", "[0].threshold"),
      (`,"abatement_rate":0.25`, "", "[0].abatement_rate"),
      (`:"Family"}`, `:"Infant"}`, "[1].abates_after"),
      (`:"Family"}`, `:"In-work"}`, "[1].abates_after"),
      (`:"Family"}`, `:"family"}`, "[1].abates_after"),
      (`:"Family"}`, `:"Family","threshold":0}`, "[1].abates_after"),
      (`:"Family"}`, `:"Family","abatement_rate":0}`, "[1].abates_after"),
      (`:"Family"}`, `:"Family","first_amount":1}`, "[1].first_amount"),
      (`["sole_parent","couple_with_children"]`, `[]`, "[1].family_types"),
      (`"child","amount":6000,"first_amount":7500`, `"adult","amount":1`, "[1].abates_after"),
      (`"Earner"`, `"Family"`, "[1].abates_after"),
      (`"Earner","per":"adult"`, `"Family","per":"dog"`, "[1].abates_after"),
      (`:"In-work"}`, `:"Family"}`, "[2].abates_after"),
      (`"max_age":2`, `"max_age":2,"min_age":3`, "[2].min_age"),
      (`"threshold":44000,"abatement_rate":0.13`, `"abates_after":"Infant"`, "[3].abates_after"),
    ] {
      reply = add_scheme(ann, flat_20, family_credits.replace(good, bad))
      expect is_refused_for(reply, "credits{field}")
    }

    // A name that nothing follows may repeat.
    expect add_scheme(ann, flat_20, family_credits.replace("Earner", "Infant")).status() == 201
  })
}

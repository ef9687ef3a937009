import keys
import sql
import server/scenarios
import ./helpers {
  add_population, add_user, compare, four_households, publish, run_sql, with_server,
}

with scenarios
with Keys, keys.KeyChecks = helpers.test_keys()

// Saves a copy of the first population's households, under these totals.
fn copy_population(sample: Int, weight: Int) -> Int {
  run_sql([
    "insert into population values (9, 'Copy', {sample}, {weight}::bigint)",
    """
      insert into household select 9, reference, weight, region, family_type, members
      from household where population_id = 1
      """,
  ])
}

// Saves a copy of the first comparison, with this outcome in place of the rich household's.
fn copy_comparison(reference: Str, weight: Str, region: Str, family_type: Str) -> Int {
  run_sql([
    "insert into comparison values (9, 1, 1, 2)",
    """
      insert into outcome select 9, reference, weight, region, family_type, tenth, 0, 0, 0
      from outcome where comparison_id = 1 and reference <> 'rich'
      """,
    """
      insert into outcome
      select 9, {reference}, {weight}::text::numeric, {region}, {family_type}, 10, 0, 0, 0
      where {reference} <> ''
      """,
  ])
}

test "the database refuses to change anything that an analyst has added" {
  with_server(() => {
    ann = add_user("ann", :analyst)
    _ = publish(ann, compare(ann, four_households()))
    expect run_sql(["update scheme set name = 'other'"]) == 500
    expect run_sql(["update population set name = 'other'"]) == 500
    expect run_sql(["update comparison set proposal_id = 1"]) == 500
    expect run_sql(["update household set weight = 1"]) == 500
    expect run_sql(["update outcome set tenth = 1"]) == 500
    expect run_sql(["update publication set title = 'other'"]) == 500
  })
}

test "the database keeps a population's totals equal to its households" {
  with_server(() => {
    _ = add_population(add_user("ann", :analyst), four_households())
    expect copy_population(5, 1000) == 500 and copy_population(4, 1001) == 500
    expect run_sql(["insert into population values (9, 'Empty', 0, 0)"]) == 500
    expect run_sql(["delete from household where reference = 'rich'"]) == 500
    expect run_sql(["insert into household values (1, 'late', 1, 'otago', 'other', '[]')"]) == 500
    expect copy_population(4, 1000) == 200
  })
}

test "the database keeps one outcome for each of a comparison's households" {
  with_server(() => {
    _ = compare(add_user("ann", :analyst), four_households())
    for (reference, weight, region, family_type) in [
      ("", "100.25", "auckland", "single"),
      ("stranger", "100.25", "auckland", "single"),
      ("rich", "100.26", "auckland", "single"),
      ("rich", "100.25", "otago", "single"),
      ("rich", "100.25", "auckland", "other"),
    ] {
      expect copy_comparison(reference, weight, region, family_type) == 500
    }

    spare: sql.Statement =
      "insert into outcome values (1, 'spare', 1, 'otago', 'other', 1, 0, 0, 0)"
    expect run_sql([spare]) == 500
    expect run_sql(["insert into comparison values (9, 1, 1, 2)"]) == 500
    expect run_sql(["delete from outcome where reference = 'rich'"]) == 500
    expect copy_comparison("rich", "100.25", "auckland", "single") == 200
  })
}

// The tables.
import server/db
import server/db_rules
import server/idempotency_sql

pub type Migrations {}

// At startup the server runs any of these that it hasn't run before. To change a table, add a step
// at the end, and never edit one that has run.
pub Migrations is db.Schema {
  steps = [
    // Another app has another id, so neither starts on the other's database.
    db.app_id("0583f02ddc95a4ed"),
    idempotency_sql.create_table,
    db.step(
      "create_account",
      """
        create table account (
          id bigserial primary key,
          name text not null,
          role text not null,
          token_hash bytea unique);
        insert into account (name, role) values ('admin', 'admin')
        """,
    ),
    db.step(
      "create_scheme",
      "create table scheme (id bigserial primary key, name text not null, rules jsonb not null)",
    ),
    db_rules.on_update("scheme_is_final", "scheme", "false"),
    db.step(
      "create_population",
      """
        create table population (
          id bigserial primary key,
          name text not null,
          sample_households bigint not null,
          households numeric(18, 2) not null);
        create table household (
          population_id bigint not null references population on delete cascade,
          reference text collate "C" not null,
          weight numeric(18, 2) not null check (weight > 0),
          region text not null,
          family_type text not null,
          members jsonb not null,
          primary key (population_id, reference))
        """,
    ),
    db_rules.on_update("household_is_final", "household", "false"),
    db.step(
      "create_comparison",
      """
        create table comparison (
          id bigserial primary key,
          population_id bigint not null references population,
          baseline_id bigint not null references scheme,
          proposal_id bigint not null references scheme);
        create table outcome (
          comparison_id bigint not null references comparison on delete cascade,
          reference text collate "C" not null,
          weight numeric(18, 2) not null,
          region text not null,
          family_type text not null,
          tenth integer not null check (tenth between 1 and 10),
          adjusted_income numeric(18, 2) not null,
          baseline_income numeric(18, 2) not null,
          proposed_income numeric(18, 2) not null,
          primary key (comparison_id, reference))
        """,
    ),
    db_rules.on_update("outcome_is_final", "outcome", "false"),
    db.step(
      "create_publication",
      """
        create table publication (
          id bigserial primary key,
          comparison_id bigint not null unique references comparison,
          title text not null,
          published_at timestamptz not null default now(),
          tables jsonb not null)
        """,
    ),
    db_rules.on_update("publication_is_final", "publication", "false"),
    db_rules.on_update("population_is_final", "population", "false"),
    db_rules.on_update("comparison_is_final", "comparison", "false"),
  ]
}

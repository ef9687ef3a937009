// The tables.
import server/db
import server/db_rules
import server/idempotency_sql

pub type Migrations {}

// At startup the server runs any of these that it hasn't run before. To change a table, add a step
// at the end, and never edit one that has run.
pub Migrations is db.Schema {
  steps = [
    // Another app has another id, so neither starts on the other's database.
    db.app_id("0583f02ddc95a4ed"),
    idempotency_sql.create_table,
    db.step(
      "create_account",
      """
        create table account (
          id bigserial primary key,
          name text not null,
          role text not null,
          token_hash bytea unique);
        insert into account (name, role) values ('admin', 'admin')
        """,
    ),
    db.step(
      "create_scheme",
      "create table scheme (id bigserial primary key, name text not null, rules jsonb not null)",
    ),
    db_rules.on_update("scheme_is_final", "scheme", "false"),
    db.step(
      "create_population",
      """
        create table population (
          id bigserial primary key,
          name text not null,
          sample_households bigint not null,
          households numeric(18, 2) not null);
        create table household (
          population_id bigint not null references population on delete cascade,
          reference text collate "C" not null,
          weight numeric(18, 2) not null check (weight > 0),
          region text not null,
          family_type text not null,
          members jsonb not null,
          primary key (population_id, reference))
        """,
    ),
    db_rules.on_update("household_is_final", "household", "false"),
    db.step(
      "create_comparison",
      """
        create table comparison (
          id bigserial primary key,
          population_id bigint not null references population,
          baseline_id bigint not null references scheme,
          proposal_id bigint not null references scheme);
        create table outcome (
          comparison_id bigint not null references comparison on delete cascade,
          reference text collate "C" not null,
          weight numeric(18, 2) not null,
          region text not null,
          family_type text not null,
          tenth integer not null check (tenth between 1 and 10),
          adjusted_income numeric(18, 2) not null,
          baseline_income numeric(18, 2) not null,
          proposed_income numeric(18, 2) not null,
          primary key (comparison_id, reference))
        """,
    ),
    db_rules.on_update("outcome_is_final", "outcome", "false"),
    db.step(
      "create_publication",
      """
        create table publication (
          id bigserial primary key,
          comparison_id bigint not null unique references comparison,
          title text not null,
          published_at timestamptz not null default now(),
          tables jsonb not null)
        """,
    ),
    db_rules.on_update("publication_is_final", "publication", "false"),
    db_rules.on_update("population_is_final", "population", "false"),
    db_rules.on_update("comparison_is_final", "comparison", "false"),

    // The rules below are plain triggers, which check a whole population at a time. As db_rules
    // they doubled the time of a large write.
    //
    // A trigger passes this function a query, and the write is refused if that finds a row. In a
    // row's trigger, $1 is its id. It finds rows by index, whatever the statistics say.
    db.step(
      "create_refuse_if_any",
      """
        create function refuse_if_any() returns trigger
        language plpgsql set enable_seqscan = off set jit = off as $$
        declare is_broken boolean;
        begin
          execute 'select exists (' || tg_argv[0] || ')' into is_broken
            using (to_jsonb(new) ->> 'id')::bigint;
          if is_broken then raise exception 'this write breaks the rule %', tg_name; end if;
          return null;
        end $$
        """,
    ),

    // A population's totals are checked as it's committed, and no household comes or goes later.
    // Its xmin is the transaction that added it, so don't add one inside a savepoint.
    db.step(
      "population_adds_up",
      """
        create constraint trigger population_adds_up after insert on population
          initially deferred for each row execute function refuse_if_any($$
            select from population,
              (select count(*), sum(weight) from household where population_id = $1) as found
            where id = $1 and (sample_households, households) is distinct from (count, sum)
          $$);
        create trigger households_come_with_it after insert on household
          referencing new table as added execute function refuse_if_any($$
            select from population
            where id in (select population_id from added) and xmin <> pg_current_xact_id()::xid
          $$);
        create trigger households_go_with_it after delete on household
          referencing old table as deleted execute function refuse_if_any($$
            select from population where id in (select population_id from deleted)
          $$)
        """,
    ),

    // In the same way, a comparison's outcomes match its population's households, one for one.
    db.step(
      "comparison_has_each_household",
      """
        create constraint trigger comparison_has_each_household after insert on comparison
          initially deferred for each row execute function refuse_if_any($$
            select from (select * from outcome where comparison_id = $1) as outcome
            full join (
              select * from household
              where population_id = (select population_id from comparison where id = $1)
            ) as household using (reference, weight, region, family_type)
            where outcome.reference is null or household.reference is null
          $$);
        create trigger outcomes_come_with_it after insert on outcome
          referencing new table as added execute function refuse_if_any($$
            select from comparison
            where id in (select comparison_id from added) and xmin <> pg_current_xact_id()::xid
          $$);
        create trigger outcomes_go_with_it after delete on outcome
          referencing old table as deleted execute function refuse_if_any($$
            select from comparison where id in (select comparison_id from deleted)
          $$)
        """,
    ),

    // The first admin has only ADMIN_TOKEN, so changing that ends every way into the account.
    db.step(
      "first_admin_has_no_stored_token",
      """
        update account set token_hash = null where id = 1;
        alter table account add constraint first_admin_has_no_stored_token
          check (id <> 1 or token_hash is null)
        """,
    ),
  ]
}

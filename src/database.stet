// The tables, and how accounts are kept.
import server/api_keys_sql
import server/db
import server/db_group
import server/idempotency_sql
import server/members_sql
import server/session_sql

pub const accounts: members_sql.Accounts = members_sql.Accounts {}

pub type Migrations {}

// At startup the server runs any of these that it hasn't run before. To change a table, add a step
// at the end, and never edit one that has run.
pub Migrations is db.Schema {
  steps = [
    // Another app has another id, so neither starts on the other's database.
    db.app_id("8d02e5d572e0fffe"),
    members_sql.create_table,
    session_sql.create_table,
    idempotency_sql.create_table,
    db.step("create_model", "create table model (name text primary key)"),
    db.step(
      "create_model_owner",
      """
        create table model_owner (
          model text not null references model,
          member_id text not null references st_member on delete cascade,
          primary key (model, member_id));
        create index model_owner_by_member on model_owner (member_id)
        """,
    ),
    db.step(
      "create_site",
      """
        create table site (name text primary key);
        create table site_operator (
          site text not null references site,
          member_id text not null references st_member on delete cascade,
          primary key (site, member_id));
        create index site_operator_by_member on site_operator (member_id, site)
        """,
    ),
    db_group.create_table,
    // Trips strictly increase, so they give the steps' order.
    db.step(
      "create_base_table",
      """
        create table base_table (model text primary key references model, margin integer not null);
        create table base_step (
          model text not null references base_table,
          name text not null,
          trip integer not null,
          release integer not null,
          ceiling integer not null,
          primary key (model, name))
        """,
    ),
    // Only what a site changes is stored, so a merged table can't fall behind its base table.
    db.step(
      "create_override",
      """
        create table override (
          model text not null references base_table,
          site text not null references site,
          primary key (model, site));
        create index override_by_site on override (site, model);
        create table override_step (
          model text not null,
          site text not null,
          name text not null,
          trip integer,
          release integer,
          ceiling integer,
          primary key (model, site, name),
          foreign key (model, site) references override,
          foreign key (model, name) references base_step deferrable initially deferred);
        create index override_step_by_base_step on override_step (model, name)
        """,
    ),
    api_keys_sql.create_table,
    // A filter on a table's id uses this, and so does loading the overrides for a page of a search.
    db.step(
      "index_override_by_id",
      "create index override_by_id on override ((model || '@' || site))",
    ),
    db.step(
      "create_saved_search",
      """
        create table saved_search (
          member_id text not null references st_member on delete cascade,
          name text not null,
          subject text not null,
          filter text not null,
          sort text not null,
          primary key (member_id, name))
        """,
    ),
    // Postgres may use this to merge a step. Without the site, it then read every site's row.
    db.step(
      "add_site_to_index_of_override_steps",
      """
        drop index override_step_by_base_step;
        create index override_step_by_base_step on override_step (model, name, site)
        """,
    ),
    // A derating whose `models` is null covers them all.
    db.step(
      "create_derating",
      """
        create table derating (
          site text not null references site,
          name text not null,
          earlier integer check (earlier between 1 and 1000),
          percent integer check (percent between 1 and 99),
          at_most integer check (at_most between 1 and 1000000),
          models text[],
          primary key (site, name))
        """,
    ),
    // The strictest of each number, for each model that a site derates. Working that out in every
    // search took 3 to 20 s where sites had 100 deratings. Nothing here comes from a base table or
    // an override, and triggers keep the rows, so that no writer can leave them behind.
    db.step(
      "create_derated_model",
      """
        create table derated_model (
          site text not null,
          model text not null,
          earlier integer,
          percent integer,
          at_most integer,
          primary key (site, model));
        create index derated_model_by_id on derated_model ((model || '@' || site));

        create function derate_site() returns trigger language plpgsql as $$
        begin
          delete from derated_model where site in (old.site, new.site);
          insert into derated_model
          select site, model.name, max(earlier), min(percent), min(at_most)
          from derating join model on models is null or model.name = any(models)
          where site in (old.site, new.site) group by site, model.name;
          return null;
        end $$;
        create trigger derate_site after insert or update or delete on derating
        for each row execute function derate_site();

        create function derate_new_model() returns trigger language plpgsql as $$
        begin
          insert into derated_model
          select site, new.name, max(earlier), min(percent), min(at_most)
          from derating where models is null group by site;
          return null;
        end $$;
        create trigger derate_new_model after insert on model
        for each row execute function derate_new_model()
        """,
    ),
  ]
}

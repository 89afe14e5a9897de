// The tables and steps that a search goes through, merged and derated in SQL so that the database
// can filter and sort them. src/access.stet has left out hidden overrides and deratings, so no
// filter, order or count can reach one. src/shown.stet checks each page without using any of this.
import filters
import sql { Row }
import server/db_query { FieldOf, column }
import ./access { Overrides, Person, SiteStep }
import ./derating { Derating }
import ./names { Name, site_table_id_sql }
import ./shown { FoundStep }

// ## Rows

pub data TableRow { id: Text, model: Name, site: Name?, margin: Int, derated: Bool }
pub TableRow is Row

// The base tables, those that are only overridden, and those that are derated.
pub fn tables(person: Person) -> sql.Rows<TableRow> {
  """
    select model as id, model, null as site, margin, false as derated from {access.base_tables()}
    union all
    select {site_table_id_sql}, model, site, margin, false
    from {only_overridden(person)} join {access.base_tables()} using (model)
    union all
    select {site_table_id_sql}, model, site, margin, true
    from {access.visible_derated_models(person)} join {access.base_tables()} using (model)
    """
}

// The steps of those tables.
pub fn steps(person: Person) -> sql.Rows<FoundStep> {
  overridden = merge(access.steps_of_overrides(only_overridden(person)))
  derated = derate(merge(access.steps_of_derated_models(access.visible_derated_models(person))))
  """
    select model as table_id, model, null as site, margin, name, trip, release, ceiling,
      false as overridden, false as derated
    from {access.base_tables()} join {access.base_steps()} using (model)
    union all
    select {site_table_id_sql}, model, site, margin, name, trip, release, ceiling, overridden, false
    from {overridden}
    union all
    select {site_table_id_sql}, model, site, margin, name, trip, release, ceiling, overridden, true
    from {derated}
    """
}

// The overrides that no derating covers.
fn only_overridden(person: Person) -> sql.Rows<Overrides> {
  access.visible_overrides(person).where("""
    not exists (
      select 1 from {access.visible_derated_models(person)}
      where derated_model.site = override.site and derated_model.model = override.model)
    """)
}

// A step of a site's table, as far as it has been worked out.
data WorkedStep is Row {
  model: Name,
  site: Name,
  strictest: Derating,
  margin: Int,
  overridden: Bool,
  name: Name,
  trip: Int,
  release: Int,
  ceiling: Int,
}

// This has to agree with `throttle.merge`.
fn merge(site_steps: sql.Rows<SiteStep>) -> sql.Rows<WorkedStep> {
  """
    select model, site, earlier, percent, at_most, margin, overridden, name,
      coalesce(trip, base_trip) as trip,
      coalesce(release, base_release) as release,
      coalesce(ceiling, base_ceiling) as ceiling
    from {site_steps}
    """
}

// This has to agree with `derating.derate`. `least` skips a null.
fn derate(merged: sql.Rows<WorkedStep>) -> sql.Rows<WorkedStep> {
  """
    select model, site, earlier, percent, at_most, margin, overridden, name,
      trip - coalesce(earlier, 0) as trip,
      release - coalesce(earlier, 0) as release,
      least(at_most, greatest(1, ceiling::bigint * coalesce(percent, 100) / 100))::integer as ceiling
    from {merged}
    """
}

// ## The fields that a search may name

// T is a TableRow, or has one.
pub fn table_fields<T: sql.Named>() -> List<FieldOf<T>> {
  [
    column("id", :text),
    column("model", :text),
    column("site", :text),
    column("margin", :int),
    column("derated", :bool),
  ]
}

// The relation is there only to check a search by. src/mentions.stet runs any that uses it.
pub fn describe_tables(person: Person) -> db_query.Table {
  from constants

  db_query.table(
    tables(person),
    fields: table_fields<TableRow>(),
    rule: filters.everything(),
    relations: [db_query.relation("steps", "id", "steps", "table_id")],
  )
}

pub fn describe_steps(person: Person) -> db_query.Table {
  from constants

  db_query.table(
    steps(person),
    fields: [
      column("table_id", :text),
      column("model", :text),
      column("site", :text),
      column("margin", :int),
      column("name", :text),
      column("trip", :int),
      column("release", :int),
      column("ceiling", :int),
      column("overridden", :bool),
      column("derated", :bool),
    ],
    rule: filters.everything(),
    key: ["table_id", "name"],
  )
}

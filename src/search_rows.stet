// The tables and steps that a search goes through, merged and derated in SQL so that the database
// can filter and sort them. src/access.stet has left out hidden overrides and deratings, so no
// filter, order or count can reach one. src/shown.stet checks each page without using any of this.
import filters
import sql { Row, Sql }
import server/db_query { FieldOf, column }
import ./access { DeratedModels, Overrides, Person }
import ./names { Name, site_table_id_sql }
import ./shown { FoundStep }

// ## Rows

pub data TableRow { id: Text, model: Name, site: Name?, margin: Int, derated: Bool }
pub TableRow is Row

// The base tables, those that are only overridden, and those that are derated.
pub fn tables(person: Person) -> sql.Rows<TableRow> {
  """
    select model as id, model, null as site, margin, false as derated from {access.base_tables()}
    union all
    select {site_table_id_sql}, model, site, margin, false
    from {only_overridden(person)} join {access.base_tables()} using (model)
    union all
    select {site_table_id_sql}, model, site, margin, true
    from {access.visible_derated_models(person)} join {access.base_tables()} using (model)
    """
}

// The steps of those tables.
fn steps(person: Person) -> sql.Rows<FoundStep> {
  """
    select model as table_id, model, null as site, margin, name, trip, release, ceiling,
      false as overridden, false as derated
    from {access.base_tables()} join {access.base_steps()} using (model)
    union all
    select {site_table_id_sql}, model, site, margin, name, trip, release, ceiling, overridden, false
    from {access.steps_of_overrides(only_overridden(person), merged_values())}
    union all
    select {site_table_id_sql}, model, site, margin, name, trip, release, ceiling, overridden, true
    from {access.steps_of_derated_models(access.visible_derated_models(person), derated_values())}
    """
}

// The overrides that no derating covers.
fn only_overridden(person: Person) -> sql.Rows<Overrides> {
  access.visible_overrides(person).where("""
    not exists (
      select 1 from {access.visible_derated_models(person)}
      where derated_model.site = override.site and derated_model.model = override.model)
    """)
}

// ## A step's values
// These have to agree with `throttle.merge` and `derating.derate`. They're fragments because a
// subquery for each stage made small searches take up to twice as long.

const merged_trip: Sql = "coalesce(override_step.trip, base_step.trip)"
const merged_release: Sql = "coalesce(override_step.release, base_step.release)"
const merged_ceiling: Sql = "coalesce(override_step.ceiling, base_step.ceiling)"

fn merged_values() -> sql.Fragment<Overrides> {
  "{merged_trip} as trip, {merged_release} as release, {merged_ceiling} as ceiling"
}

// `least` skips a null.
fn derated_values() -> sql.Fragment<DeratedModels> {
  """
    {merged_trip} - coalesce(earlier, 0) as trip,
    {merged_release} - coalesce(earlier, 0) as release,
    least(at_most, greatest(1,
      {merged_ceiling}::bigint * coalesce(percent, 100) / 100
    ))::integer as ceiling
    """
}

// ## The fields that a search may name

// T is a TableRow, or has one.
pub fn table_fields<T: sql.Named>() -> List<FieldOf<T>> {
  [
    column("id", :text),
    column("model", :text),
    column("site", :text),
    column("margin", :int),
    column("derated", :bool),
  ]
}

// The relation is there only to check a search by. src/mentions.stet runs any that uses it.
pub fn describe_tables(person: Person) -> db_query.Table {
  from constants

  db_query.table(
    tables(person),
    fields: table_fields<TableRow>(),
    rule: filters.everything(),
    relations: [db_query.relation("steps", "id", "steps", "table_id")],
  )
}

pub fn describe_steps(person: Person) -> db_query.Table {
  from constants

  db_query.table(
    steps(person),
    fields: [
      column("table_id", :text),
      column("model", :text),
      column("site", :text),
      column("margin", :int),
      column("name", :text),
      column("trip", :int),
      column("release", :int),
      column("ceiling", :int),
      column("overridden", :bool),
      column("derated", :bool),
    ],
    rule: filters.everything(),
    key: ["table_id", "name"],
  )
}

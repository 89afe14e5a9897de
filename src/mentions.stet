// Runs a search for tables that mentions `steps`, without joining tables to their steps. Postgres
// can't estimate how many rows pass a filter here, and a join or a subquery that it expects to be
// small may read every step again for each table. So each mention becomes a search for steps, and
// one `group by` gathers what they find.
import error
import filters { Filter, Operand, Sort }
import sql { Row }
import server/db_query { Query, column }
import ./access { Person }
import ./names { Name }
import ./search_rows { TableRow }
import ./shown { FoundStep }

// Each mention may read every step. One `steps.any(…)` can hold many conditions. A Summary has a
// `has_` field for each.
const max_mentions = 6

// Returns the search's query, or none if it doesn't mention `steps`. Its names have to have been
// checked, and it may have up to `max_terms` terms. Fails with 400 if it mentions `steps` too
// often, or inside `steps`.
pub fn rewrite(person: Person, filter: Filter, order: [Sort], max_terms: Size) -> Query? {
  from constants

  parts = split(filter, order)
  if parts.of_steps.is_empty() { return none }
  passing = parts.of_steps.map(on_step => {
    db_query.build("steps", on_step, [], _ => search_rows.describe_steps(person)).rows<FoundStep>()
  })

  // Each mention is now a term.
  db_query.build(
    "tables",
    parts.filter,
    parts.order,
    _ => describe_summaries(search_rows.tables(person), passing),
    db_query.Limits { max_terms: max_terms + max_mentions },
  )
}

// ## Taking the mentions out

// `filter` and `order` use only the fields of a Summary.
data Split { of_steps: List<Filter>, filter: Filter, order: List<Sort> }

fn split(filter: Filter, order: [Sort]) -> Split {
  var of_steps = List<Filter>()
  of_tables = take_out(filter, edit of_steps)
  in_order = order.count(key => key.path.size > 1)
  if of_steps.size + in_order > max_mentions {
    fail error.bad_request("A search may mention steps {max_mentions} times.")
  }

  // A Summary's lowest and highest values are of the steps that pass, so an order needs them all.
  if in_order > 0 { of_steps.push(filters.everything()) }
  Split { of_steps, filter: of_tables, order: order.map(key => sort_key(key)) }
}

fn take_out(filter: Filter, edit of_steps: List<Filter>) -> Filter {
  match filter {
    :all_of(parts) => :all_of(parts.map(part => take_out(part, edit of_steps)))
    :any_of(parts) => :any_of(parts.map(part => take_out(part, edit of_steps)))
    :none_of(parts) => :none_of(parts.map(part => take_out(part, edit of_steps)))
    :compare(_, _, _) | :one_of(_, _) | :is_null(_) => filter
    :exists(_, inside) => {
      field = "has_{of_steps.size}"
      of_steps.push(on_step_alone(inside))
      filters.compare(field, :equal, :bool(true))
    }
  }
}

fn on_step_alone(filter: Filter) -> Filter {
  match filter {
    :all_of(parts) => :all_of(parts.map(part => on_step_alone(part)))
    :any_of(parts) => :any_of(parts.map(part => on_step_alone(part)))
    :none_of(parts) => :none_of(parts.map(part => on_step_alone(part)))
    :compare(left, how, right) => :compare(of_step(left), how, of_step(right))
    :one_of(operand, values) => :one_of(of_step(operand), values)
    :is_null(operand) => :is_null(of_step(operand))
    // Each level would multiply the work by the number of a table's steps.
    :exists(_, _) => fail error.bad_request("A filter can't mention steps inside steps.")
  }
}

// A step has all of its table's fields, so `^margin` is its own `margin`.
fn of_step(operand: Operand) -> Operand {
  :field(name) = operand else return operand
  :field(filters.Name { text: if name.text == "id" { "table_id" } else { name.text } })
}

fn sort_key(key: Sort) -> Sort {
  [_, field] = key.path else return key
  name: Text = match field {
    "table_id" => "id"
    "model" | "site" | "margin" | "derated" => field
    else => if key.descending { "highest_{field}" } else { "lowest_{field}" }
  }

  Sort { ..key, path: [name] }
}

// ## Gathering what they find

// What's known of a table's steps. `has_N` says whether any passes the Nth of `Split.of_steps`.
data Summary is Row {
  table: TableRow,
  has_0: Bool,
  has_1: Bool,
  has_2: Bool,
  has_3: Bool,
  has_4: Bool,
  has_5: Bool,
  lowest_name: Name?,
  highest_name: Name?,
  lowest_trip: Int?,
  highest_trip: Int?,
  lowest_release: Int?,
  highest_release: Int?,
  lowest_ceiling: Int?,
  highest_ceiling: Int?,
  lowest_overridden: Bool?,
  highest_overridden: Bool?,
}

// Describes the tables for a split search. `passing` has the steps that pass each of its
// `of_steps`.
fn describe_summaries(
  tables: sql.Rows<TableRow>,
  passing: [sql.Rows<FoundStep>],
) -> db_query.Table {
  from constants

  summaries: sql.Rows<Summary> = """
    select id, model, site, margin, derated,
      bool_or(mention = 0) as has_0, bool_or(mention = 1) as has_1, bool_or(mention = 2) as has_2,
      bool_or(mention = 3) as has_3, bool_or(mention = 4) as has_4, bool_or(mention = 5) as has_5,
      min(name) as lowest_name, max(name) as highest_name,
      min(trip) as lowest_trip, max(trip) as highest_trip,
      min(release) as lowest_release, max(release) as highest_release,
      min(ceiling) as lowest_ceiling, max(ceiling) as highest_ceiling,
      bool_and(overridden) as lowest_overridden, bool_or(overridden) as highest_overridden
    from {findings(tables, passing)}
    group by id, model, site, margin, derated
    """
  db_query.table(
    summaries,
    fields: search_rows.table_fields<Summary>() + [
      column("has_0", :bool),
      column("has_1", :bool),
      column("has_2", :bool),
      column("has_3", :bool),
      column("has_4", :bool),
      column("has_5", :bool),
      column("lowest_name", :text),
      column("highest_name", :text),
      column("lowest_trip", :int),
      column("highest_trip", :int),
      column("lowest_release", :int),
      column("highest_release", :int),
      column("lowest_ceiling", :int),
      column("highest_ceiling", :int),
      column("lowest_overridden", :bool),
      column("highest_overridden", :bool),
    ],
    rule: filters.everything(),
  )
}

// A step that passes the filter of the numbered mention, or a table by itself.
data Finding is Row {
  table: TableRow,
  mention: Int,
  name: Name?,
  trip: Int?,
  release: Int?,
  ceiling: Int?,
  overridden: Bool?,
}

fn findings(tables: sql.Rows<TableRow>, passing: [sql.Rows<FoundStep>]) -> sql.Rows<Finding> {
  from constants

  var rows: sql.Rows<Finding> = """
    select *, -1::bigint as mention, null::text as name, null::integer as trip,
      null::integer as release, null::integer as ceiling, null::boolean as overridden
    from {tables}
    """
  for mention, steps in passing {
    rows = """
      select * from {rows}
      union all
      select table_id, model, site, margin, derated, {mention}::bigint,
        name, trip, release, ceiling, overridden
      from {steps}
      """
  }

  rows
}

// Reads one model's base table, a site's override of it, or the table that the site's machines use.
import error
import sql
import server/db { Tx }
import ./access { Deratings, OverrideSteps }
import ./derating { DeratedStep, DeratedTable, Derating }
import ./names { Name }
import ./stored { ChangedStep, damaged }
import ./throttle { Margin, Override, Step, Table }

// Returns none if the model has none.
pub fn base_table(edit tx: Tx, model: Name) -> Table? {
  margin = try tx.one<Margin>("select margin from {access.base_tables()} where model = {model}")
  steps = tx.all<Step>("select * from {access.base_steps()} where model = {model} order by trip")
  stored.checked_table(model, margin, steps)
}

// `at_site` has one site's rows. Returns none if it has no override for the model.
pub fn override(edit tx: Tx, at_site: sql.Rows<OverrideSteps>, model: Name) -> Override? {
  rows = tx.all<ChangedStep>("select * from {at_site} where model = {model} order by name")
  if rows.is_empty() { return none }
  Map.of(rows, row => (row.name, row.change))
}

// Returns the site's table before any deratings. Fails with 404 if the model has no base table.
pub fn merged_table(edit tx: Tx, at_site: sql.Rows<OverrideSteps>, model: Name) -> Table {
  claim before base_table(_, asked) { asked == model }
  claim before override(_, _, asked) { asked == model }
  claim if succeeds {
    any base_table(_, _) returned found {
      found is some(base) and any override(_, _, _) returned filed {
        result.margin == base.margin and result.steps == throttle.overlaid(base, filed else Map())
      }
    }
  }

  base = error.found(base_table(edit tx, model))
  changes = override(edit tx, at_site, model) else Map()
  throttle.merge(base, changes) catch _ { fail damaged(model) }
}

// Returns the table that the site's machines use. `at_site` has that site's rows.
pub fn derated(
  edit tx: Tx,
  at_site: sql.Rows<Deratings>,
  model: Name,
  merged: Table,
) -> DeratedTable {
  claim if succeeds {
    is_derated_as_read(result.margin, result.steps, model, merged)
  }

  derating.derate(merged, deratings_of(edit tx, at_site, model))
}

// Whether this is `merged` after the deratings that were read for the model.
pub spec fn is_derated_as_read(
  margin: Int,
  steps: [DeratedStep],
  model: Name,
  merged: Table,
) -> Bool {
  margin == merged.margin and any deratings_of(_, _, asked) returned deratings {
    asked == model and derating.are_derated(steps, merged.steps, deratings)
  }
}

fn deratings_of(edit tx: Tx, at_site: sql.Rows<Deratings>, model: Name) -> List<Derating> {
  claim if succeeds { Tx.all<Derating> returned result }

  tx.all<Derating>("""
    select earlier, percent, at_most from {at_site} where models is null or {model} = any(models)
    """)
}

// Saves and loads tables. This is the only module that writes them.
import error
import sql { Row }
import server/db { Tx }
import server/db_group
import ./access { Owner }
import ./names { Name }
import ./throttle { Margin, Megahertz, Step, Table, Tenths }

// ## Base tables

data Header is Row { margin: Margin }
data StepRow is Row { trip: Tenths, release: Tenths, ceiling: Megahertz }

// A base table and its steps, which are locked, loaded and saved as one value.
data BaseRows { header: Header? = none, steps: Map<Text, StepRow> = Map() }

fn BaseRows.tables(edit self, edit tables: db_group.Tables) {
  tables.row("base_table (model)", edit @header)
  tables.rows_by_text("base_step (model, name)", edit @steps)
}

fn BaseRows.of(base: Table) -> BaseRows {
  BaseRows {
    header: Header { margin: base.margin },
    steps: Map.of(base.steps, step => {
      (step.name, StepRow { trip: step.trip, release: step.release, ceiling: step.ceiling })
    }),
  }
}

// Returns none if the rows don't make a table.
fn BaseRows.to_table(self) -> Table? {
  header = try @header
  var steps = List<Step>()
  for name, row in @steps {
    steps.push(Step {
      name: try Name.of(name),
      trip: row.trip,
      release: row.release,
      ceiling: row.ceiling,
    })
  }

  Table(header.margin, steps.sorted_by(step => step.trip)) catch _ { none }
}

fn BaseRows.is_valid(self) -> Bool { @to_table() is not none }

// Replaces the model's base table.
pub fn publish(edit tx: Tx, owner: Owner, base: Table) {
  key = db_group.key([owner.model])
  _ = db_group.update(edit tx, key, BaseRows {}, BaseRows.tables, BaseRows.is_valid, rows => {
    rows = BaseRows.of(base)
  })
}

// Fails with 404 if the model has none.
pub fn base_table(edit tx: Tx, model: Name) -> Table {
  margin =
    error.found(tx.one<Margin>("select margin from {access.base_tables()} where model = {model}"))
  steps = tx.all<Step>("select * from {access.base_steps()} where model = {model} order by trip")
  Table(margin, steps) catch _ { fail damaged(model) }
}

// Only another program's writes can cause this. A machine is better off with no answer than with a
// table that breaks the rules.
fn damaged(model: Name) -> error.Error {
  error.other("the stored rows of model {model} break the throttling rules")
}

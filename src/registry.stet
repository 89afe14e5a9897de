// Saves and loads tables. This is the only module that writes them.
import error
import sql { Row }
import server/db { Tx }
import server/db_group
import ./access { Operator, OverrideSteps, Owner, Person }
import ./names { Name }
import ./refusals
import ./throttle { Change, Margin, Megahertz, Misfit, Override, Step, Table, Tenths }

// ## Base tables

data Header is Row { margin: Margin }
data StepRow is Row { trip: Tenths, release: Tenths, ceiling: Megahertz }

// A base table and its steps, which are locked, loaded and saved as one value.
data BaseRows { header: Header? = none, steps: Map<Text, StepRow> = Map() }

fn BaseRows.tables(edit self, edit tables: db_group.Tables) {
  tables.row("base_table (model)", edit @header)
  tables.rows_by_text("base_step (model, name)", edit @steps)
}

fn BaseRows.of(base: Table) -> BaseRows {
  BaseRows {
    header: Header { margin: base.margin },
    steps: Map.of(base.steps, step => {
      (step.name, StepRow { trip: step.trip, release: step.release, ceiling: step.ceiling })
    }),
  }
}

// Returns none if the rows don't make a table.
fn BaseRows.to_table(self) -> Table? {
  header = try @header
  var steps = List<Step>()
  for name, row in @steps {
    steps.push(Step {
      name: try Name.of(name),
      trip: row.trip,
      release: row.release,
      ceiling: row.ceiling,
    })
  }

  Table(header.margin, steps.sorted_by(step => step.trip)) catch _ { none }
}

fn BaseRows.is_valid(self) -> Bool { @to_table() is not none }

// Replaces the model's base table. Fails with 409 if a site's override doesn't fit the new one, and
// the caller's transaction then has to be rolled back.
pub fn publish(edit tx: Tx, owner: Owner, base: Table) {
  claim if succeeds {
    every overrides_at(_, _, _) returned by_site {
      every _, override in by_site { throttle.fits(base, override) }
    }
  }

  // Saving comes first because it takes the model's lock. Otherwise a steady run of new overrides
  // could make a long check start again and again.
  key = db_group.key([owner.model])
  _ = db_group.update(edit tx, key, BaseRows {}, BaseRows.tables, BaseRows.is_valid, rows => {
    rows = BaseRows.of(base)
  })

  // The overrides are read a batch at a time, since a large fleet's wouldn't all fit in memory.
  sites = tx.all<Name>("select distinct site from {owner.steps_at_every_site()} order by site")
  var misfits = List<Misfit>()
  for batch in sites.chunks(100) {
    misfits.append(throttle.misfits(base, overrides_at(edit tx, owner, batch)))
  }

  if not misfits.is_empty() { fail refusal_for(edit tx, owner.person, misfits) }
}

data SiteChange is Row { site: Name, name: Name, change: Change }

fn overrides_at(edit tx: Tx, owner: Owner, sites: [Name]) -> Map<Name, Override> {
  steps = owner.steps_at_every_site().where("site = any({sites})")
  var by_site = Map<Name, Override>()
  for row in tx.all<SiteChange>("select * from {steps} order by site, name") {
    by_site.get_or_insert(row.site, Map()).put(row.name, row.change)
  }

  by_site
}

// Describes the first misfit that the person may see.
fn refusal_for(edit tx: Tx, person: Person, misfits: [Misfit]) -> error.Error {
  managed = Set.of(tx.all<Name>("select name from {access.managed_sites(person)}"))
  visible = misfits.first_where(misfit => managed.has(misfit.site))
  refusals.of_misfit(visible else return refusals.of_hidden_misfit())
}

// Fails with 404 if the model has none.
pub fn base_table(edit tx: Tx, model: Name) -> Table {
  margin =
    error.found(tx.one<Margin>("select margin from {access.base_tables()} where model = {model}"))
  steps = tx.all<Step>("select * from {access.base_steps()} where model = {model} order by trip")
  Table(margin, steps) catch _ { fail damaged(model) }
}

// ## Overrides

data Filed is Row {}

// One site's override of one model's table.
data OverrideRows { filed: Filed? = none, steps: Map<Text, Change> = Map() }

fn OverrideRows.tables(edit self, edit tables: db_group.Tables) {
  tables.row("override (model, site)", edit @filed)
  tables.rows_by_text("override_step (model, site, name)", edit @steps)

  // This is the base table's lock, so all the writes to one model take turns.
  tables.lock_by(["model"])
}

fn OverrideRows.of(changes: Override) -> OverrideRows {
  var rows = OverrideRows { filed: Filed {} }
  for name, change in changes { rows.steps[name] = change }
  rows
}

fn OverrideRows.is_valid(self) -> Bool { (@filed is none) == @steps.is_empty() }

data SiteRows { base: BaseRows = BaseRows {}, override: OverrideRows = OverrideRows {} }

// Replaces the site's override, and returns the merged table. Fails with 422 if it doesn't fit the
// base table, and with 404 if there's none.
pub fn file_override(edit tx: Tx, operator: Operator, model: Name, override: Override) -> Table {
  change_site(edit tx, operator, model, rows => {
    if rows.base.header is none { fail error.not_found() }
    base = rows.base.to_table() else fail damaged(model)
    merged = throttle.merge(base, override) catch fault { fail refusals.of_fault(fault) }
    rows.override = OverrideRows.of(override)
    merged
  })
}

// Puts the site back on the base table. Fails with 404 if it has no override.
pub fn withdraw_override(edit tx: Tx, operator: Operator, model: Name) {
  change_site(edit tx, operator, model, rows => {
    if rows.override.filed is none { fail error.not_found() }
    rows.override = OverrideRows {}
  })
}

fn change_site<T: Owned>(
  edit tx: Tx,
  operator: Operator,
  model: Name,
  change: pure fn(edit SiteRows) -> T fails error.Error,
) -> T {
  (base_key, override_key) = (db_group.key([model]), db_group.key([model, operator.site]))
  (outcome, _) = db_group.update_several(edit tx, SiteRows {}, (rows, groups) => {
    groups.add(base_key, edit rows.base, BaseRows.tables, BaseRows.is_valid)
    groups.add(override_key, edit rows.override, OverrideRows.tables, OverrideRows.is_valid)
  }, change)

  outcome
}

data NamedChange is Row { name: Name, change: Change }

// `at_site` has one site's rows. The result is empty if it has no override for the model.
pub fn override(edit tx: Tx, at_site: sql.Rows<OverrideSteps>, model: Name) -> Override {
  rows = tx.all<NamedChange>("select * from {at_site} where model = {model} order by name")
  Map.of(rows, row => (row.name, row.change))
}

// Returns the table that the site's machines use. Fails with 404 if the model has no base table.
pub fn merged_table(edit tx: Tx, at_site: sql.Rows<OverrideSteps>, model: Name) -> Table {
  base = base_table(edit tx, model)
  changes = override(edit tx, at_site, model)
  throttle.merge(base, changes) catch _ { fail damaged(model) }
}

// Only another program's writes can cause this. A machine is better off with no answer than with a
// table that breaks the rules.
fn damaged(model: Name) -> error.Error {
  error.other("the stored rows of model {model} break the throttling rules")
}

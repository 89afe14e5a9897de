// Tables and overrides as the rows that are stored. Nothing here reads or saves anything.
import error
import sql { Row }
import server/db_group
import ./names { Name }
import ./throttle { Change, Margin, Megahertz, Override, Step, Table, Tenths }

// ## Base tables

pub data Header is Row { margin: Margin }
pub data StepRow is Row { trip: Tenths, release: Tenths, ceiling: Megahertz }

// A base table and its steps, which are locked, loaded and saved as one value.
pub data BaseRows { header: Header? = none, steps: Map<Text, StepRow> = Map() }

pub fn BaseRows.tables(edit self, edit tables: db_group.Tables) {
  tables.row("base_table (model)", edit @header)
  tables.rows_by_text("base_step (model, name)", edit @steps)
}

pub fn BaseRows.of(base: Table) -> BaseRows {
  claim result.holds(base)

  BaseRows {
    header: Header { margin: base.margin },
    steps: Map.of(base.steps, step => {
      (step.name, StepRow { trip: step.trip, release: step.release, ceiling: step.ceiling })
    }),
  }
}

// Returns none if the rows don't make a table.
pub fn BaseRows.to_table(self) -> Table? {
  claim if result is some(base) { @holds(base) }
  claim if @make_a_table() { result is not none }

  header = try @header
  var steps = List<Step>()
  for name, row in @steps {
    steps.push(Step {
      name: try Name.of(name),
      trip: row.trip,
      release: row.release,
      ceiling: row.ceiling,
    })
  }

  if steps.is_empty() { return none }
  Table(header.margin, steps.sorted_by(step => step.trip)) catch _ { none }
}

// A table that has been saved is read back as it was, in whatever order its rows come.
pub proof fn reads_back(rows: BaseRows, base: Table) {
  require rows.holds(base)

  claim rows.to_table() is some(found) and found.margin == base.margin and found.steps == base.steps

  found = rows.to_table() else return
  same_members_sorted(found.steps, base.steps, (a, b) => a.trip < b.trip)
}

// A model has no rows until its first table is published.
pub fn BaseRows.is_valid(self) -> Bool { self == BaseRows {} or @to_table() is not none }

// Whether the rows have the table's margin, each of its steps and no others.
pub spec fn BaseRows.holds(self, base: Table) -> Bool {
  (@header is some(header) and header.margin == base.margin)
    and (every step in base.steps {
      @steps.get(step.name) is some(row)
        and row.trip == step.trip
        and row.release == step.release
        and row.ceiling == step.ceiling
    })
    and every name, _ in @steps {
      any step in base.steps { step.name == name }
    }
}

// Whether there are steps, and they keep the throttling rules once they're in the order of their
// trips.
pub spec fn BaseRows.make_a_table(self) -> Bool {
  @header is some(header)
    and not @steps.is_empty()
    and (every name, row in @steps {
      Name.of(name) is not none and row.release <= row.trip - header.margin
    })
    and every cool_name, cool in @steps {
      every hot_name, hot in @steps {
        if cool_name != hot_name and cool.trip <= hot.trip {
          cool.trip < hot.trip and cool.ceiling >= hot.ceiling
        }
      }
    }
}

// ## Overrides

pub data Filed is Row {}

// One site's override of one model's table.
pub data OverrideRows { filed: Filed? = none, steps: Map<Text, Change> = Map() }

pub fn OverrideRows.tables(edit self, edit tables: db_group.Tables) {
  tables.row("override (model, site)", edit @filed)
  tables.rows_by_text("override_step (model, site, name)", edit @steps)

  // This is the base table's lock, so all the writes to one model take turns.
  tables.lock_by(["model"])
}

pub fn OverrideRows.of(changes: Override) -> OverrideRows {
  claim result.holds(changes)

  var rows = OverrideRows { filed: Filed {} }
  for name, change in changes { rows.steps[name] = change }
  rows
}

// Returns none if a row's name isn't one that a step can have.
pub fn OverrideRows.to_override(self) -> Override? {
  claim (result is not none) == every name, _ in @steps { Name.of(name) is not none }
  claim if result is some(override) { @have_steps_of(override) }

  var override: Override = Map()
  for name, change in @steps { override[try Name.of(name)] = change }
  override
}

pub fn OverrideRows.is_valid(self) -> Bool { (@filed is none) == @steps.is_empty() }

// Whether the rows have each of the override's changes and no others.
pub spec fn OverrideRows.holds(self, override: Override) -> Bool {
  @filed is not none and @have_steps_of(override)
}

pub spec fn OverrideRows.have_steps_of(self, override: Override) -> Bool {
  (every name, change in override { @steps.get(name) == some(change) })
    and every stored_name, _ in @steps {
      any name, _ in override { name == stored_name }
    }
}

// One step of an override.
pub data ChangedStep is Row { model: Name, site: Name, name: Name, change: Change }

// The rows have to be of one model.
pub fn group_by_site(rows: [ChangedStep]) -> Map<Name, Override> {
  claim is_grouped(rows, result)

  var by_site = Map<Name, Override>()
  for at, row in rows {
    invariant is_grouped(rows[..at], by_site)

    by_site.get_or_insert(row.site, Map()).put(row.name, row.change)
  }

  by_site
}

// Whether no row is left out, and each change is a row's. A site has only one row for a step.
pub spec fn is_grouped(rows: [ChangedStep], by_site: Map<Name, Override>) -> Bool {
  (every row in rows {
    by_site.get(row.site) is some(override) and override.has(row.name)
  })
    and every site, override in by_site {
      every name, change in override {
        any row in rows {
          row.site == site and row.name == name and row.change == change
        }
      }
    }
}

// ## A site's table

pub data SiteRows { base: BaseRows = BaseRows {}, override: OverrideRows = OverrideRows {} }

// The throttling rules, said of the rows themselves and without `merge`. Rows have no order, so
// one step is hotter than another if its base trip is.
pub spec fn SiteRows.are_sound(self) -> Bool {
  @base.header is some(header)
    and (every name, _ in @override.steps { @base.steps.has(name) })
    and (every name, row in @base.steps {
      @release_at(name, row) <= @trip_at(name, row) - header.margin
    })
    and every cool_name, cool in @base.steps {
      every hot_name, hot in @base.steps {
        if cool.trip < hot.trip {
          @trip_at(cool_name, cool) < @trip_at(hot_name, hot)
            and @ceiling_at(cool_name, cool) >= @ceiling_at(hot_name, hot)
        }
      }
    }
}

pub spec fn SiteRows.trip_at(self, name: Str, row: StepRow) -> Int {
  @override.steps.get(name)?.trip else row.trip
}

pub spec fn SiteRows.release_at(self, name: Str, row: StepRow) -> Int {
  @override.steps.get(name)?.release else row.release
}

pub spec fn SiteRows.ceiling_at(self, name: Str, row: StepRow) -> Int {
  @override.steps.get(name)?.ceiling else row.ceiling
}

// ## Rows that break the rules

// Only another program's writes can cause this. A machine is better off with no answer than with a
// table that breaks the rules.
pub fn damaged(model: Name) -> error.Error {
  error.other("the stored rows of model {model} break the throttling rules")
}

// Fails with 500 if what was read doesn't make a table.
pub fn checked_table(model: Name, margin: Margin, take steps: List<Step>) -> Table {
  if steps.is_empty() { fail damaged(model) }
  Table(margin, steps) catch _ { fail damaged(model) }
}

// What a search may show. Its SQL picks the tables and steps and puts them in order, but each table
// is then built here by the proved `merge` and `derate`. Nothing here reads or saves anything.
import json { Json }
import sql { Row }
import ./derating { DeratedStep, DeratedTable, Derating }
import ./names { Name }
import ./throttle { Override, Step, Table }

// The stored rows behind one page of a search, and which of the page's sites the caller manages.
pub data Sources {
  managed: Set<Name>,
  bases: Map<Name, Table>,
  overrides: Map<(Name, Name), Override>,        // by model and site
  deratings: Map<(Name, Name), List<Derating>>,  // for each table that any covers
}

// Returns the model's base table if there's no site, and otherwise the site's table. Returns none
// if there's no such table that the caller may see.
pub fn Sources.table(self, model: Name, site: Name?) -> DeratedTable? {
  claim if result is some(found) { @may_show(model, site, found.margin, found.steps) }
  claim (result is not none) == @has_table(model, site)

  base = try @bases.get(model)
  name = site else return derating.derate(base, [])
  if not @managed.has(name) { return none }
  deratings = @deratings.get((model, name))
  override = @overrides.get((model, name)) else return derating.derate(base, try deratings)
  merged = throttle.merge(base, override) catch _ { return none }
  derating.derate(merged, deratings else [])
}

pub fn Sources.is_derated(self, model: Name, site: Name?) -> Bool {
  site is some(name) and @deratings.has((model, name))
}

// Whether it's a base table, or one that a managed site derates or has a fitting override for.
pub spec fn Sources.has_table(self, model: Name, site: Name?) -> Bool {
  @bases.get(model) is some(base) and match site {
    none => true
    some(name) => @managed.has(name) and match @overrides.get((model, name)) {
      none => @deratings.has((model, name))
      some(override) => throttle.fits(base, override)
    }
  }
}

// Whether this is the model's base table, or that after a managed site's override and deratings.
pub spec fn Sources.may_show(
  self,
  model: Name,
  site: Name?,
  margin: Int,
  steps: [DeratedStep],
) -> Bool {
  @has_table(model, site)
    and @bases.get(model) is some(base)
    and margin == base.margin
    and derating.are_derated(steps, @merged_steps(base, model, site), @covering(model, site))
}

pub spec fn Sources.merged_steps(self, base: Table, model: Name, site: Name?) -> [Step] {
  if site is some(name) and @overrides.get((model, name)) is some(override) {
    throttle.overlaid(base, override)
  } else {
    base.steps
  }
}

pub spec fn Sources.covering(self, model: Name, site: Name?) -> [Derating] {
  if site is some(name) and @deratings.get((model, name)) is some(found) { found } else { [] }
}

// ## Steps

// A step as the search's SQL merged and derated it.
pub data FoundStep {
  table_id: Text,
  model: Name,
  site: Name?,
  margin: Int,
  name: Name,
  trip: Int,
  release: Int,
  ceiling: Int,
  overridden: Bool,
  derated: Bool,
}

pub FoundStep is Row
pub FoundStep is Json { writes_null = true }

// Whether each of the steps is just as `table` has it, in a table that the caller may see.
pub fn Sources.confirm(self, steps: [FoundStep]) -> Bool {
  claim result == every found in steps { @may_show_step(found) }

  by_table = steps.group_by(found => (found.model, found.site))

  // Each step is in its own table's group, so none goes unchecked.
  prove every found in steps {
    by_table.get((found.model, found.site)) is some(same) and same.has(found)
  }

  by_table.all((key, of_table) => @confirm_in(key.0, key.1, of_table))
}

fn Sources.confirm_in(self, model: Name, site: Name?, steps: [FoundStep]) -> Bool {
  proved require not steps.is_empty()
  proved require every found in steps { found.model == model and found.site == site }
  claim result == every found in steps { @may_show_step(found) }

  merged = @table(model, site) else return false
  steps.all(found => {
    is_named = site is some(name)
      and @overrides.get((model, name)) is some(override)
      and override.has(found.name)
    found.margin == merged.margin
      and found.overridden == is_named
      and found.derated == @is_derated(model, site)
      and merged.steps.any(step => found.is_same_as(step))
  })
}

fn FoundStep.is_same_as(self, step: DeratedStep) -> Bool {
  @trip == step.trip
    and @release == step.release
    and @ceiling == step.ceiling
    and @name == step.name
}

pub spec fn Sources.may_show_step(self, found: FoundStep) -> Bool {
  (model, site) = (found.model, found.site)
  @has_table(model, site)
    and @bases.get(model) is some(base)
    and found.margin == base.margin
    and found.overridden
      == (site is some(name)
        and @overrides.get((model, name)) is some(override)
        and override.has(found.name))
    and found.derated == (site is some(at) and @deratings.has((model, at)))
    and found.is_among(@merged_steps(base, model, site), @covering(model, site))
}

// Whether it's one of the steps, after the deratings.
pub spec fn FoundStep.is_among(self, steps: [Step], deratings: [Derating]) -> Bool {
  any step in steps {
    step.name == @name
      and derating.is_derated_temperature(@trip, step.trip, deratings)
      and derating.is_derated_temperature(@release, step.release, deratings)
      and derating.is_derated_ceiling(@ceiling, step.ceiling, deratings)
  }
}

// What a search may show. Its SQL picks the tables and steps and puts them in order, but each table
// is then built here by the proved `merge`. Nothing here reads or saves anything.
import json { Json }
import sql { Row }
import ./names { Name }
import ./throttle { Override, Step, Table }

// The stored rows behind one page of a search, and which of the page's sites the caller manages.
pub data Sources {
  managed: Set<Name>,
  bases: Map<Name, Table>,
  overrides: Map<(Name, Name), Override>,  // by model and site
}

// Returns the model's base table if there's no site, and otherwise the site's merged table. Returns
// none if there's no such table that the caller may see.
pub fn Sources.table(self, model: Name, site: Name?) -> Table? {
  claim if result is some(found) { @may_show(model, site, found.margin, found.steps) }
  claim (result is not none)
    == (@bases.get(model) is some(base) and match site {
      none => true
      some(name) => @managed.has(name)
        and @overrides.get((model, name)) is some(override)
        and throttle.fits(base, override)
    })

  base = try @bases.get(model)
  name = site else return base
  if not @managed.has(name) { return none }
  throttle.merge(base, try @overrides.get((model, name))) catch _ { none }
}

// Whether this is the model's base table, or its merge with the override at a managed site.
pub spec fn Sources.may_show(self, model: Name, site: Name?, margin: Int, steps: [Step]) -> Bool {
  @bases.get(model) is some(base) and margin == base.margin and match site {
    none => steps == base.steps
    some(name) => @managed.has(name)
      and @overrides.get((model, name)) is some(override)
      and steps == throttle.overlaid(base, override)
  }
}

// ## Steps

// A step as the search's SQL merged it.
pub data FoundStep {
  table_id: Text,
  model: Name,
  site: Name?,
  margin: Int,
  name: Name,
  trip: Int,
  release: Int,
  ceiling: Int,
  overridden: Bool,
}

pub FoundStep is Row
pub FoundStep is Json { writes_null = true }

// Whether each of the steps is just as `merge` has it, in a table that the caller may see.
pub fn Sources.confirm(self, steps: [FoundStep]) -> Bool {
  claim result == every found in steps { @may_show_step(found) }

  by_table = steps.group_by(found => (found.model, found.site))

  // Each step is in its own table's group, so none goes unchecked.
  prove every found in steps {
    by_table.get((found.model, found.site)) is some(same) and same.has(found)
  }

  by_table.all((key, of_table) => @confirm_in(key.0, key.1, of_table))
}

fn Sources.confirm_in(self, model: Name, site: Name?, steps: [FoundStep]) -> Bool {
  proved require not steps.is_empty()
  proved require every found in steps { found.model == model and found.site == site }
  claim result == every found in steps { @may_show_step(found) }

  merged = @table(model, site) else return false
  steps.all(found => {
    is_named = site is some(name)
      and @overrides.get((model, name)) is some(override)
      and override.has(found.name)
    found.margin == merged.margin
      and found.overridden == is_named
      and merged.steps.any(step => found.is_same_as(step))
  })
}

fn FoundStep.is_same_as(self, step: Step) -> Bool {
  @trip == step.trip
    and @release == step.release
    and @ceiling == step.ceiling
    and @name == step.name
}

pub spec fn Sources.may_show_step(self, found: FoundStep) -> Bool {
  @bases.get(found.model) is some(base) and found.margin == base.margin and match found.site {
    none => not found.overridden and found.is_among(base.steps)
    some(site) => @managed.has(site)
      and @overrides.get((found.model, site)) is some(override)
      and throttle.fits(base, override)
      and found.overridden == override.has(found.name)
      and found.is_among(throttle.overlaid(base, override))
  }
}

pub spec fn FoundStep.is_among(self, steps: [Step]) -> Bool {
  any step in steps {
    step.name == @name
      and step.trip == @trip
      and step.release == @release
      and step.ceiling == @ceiling
  }
}

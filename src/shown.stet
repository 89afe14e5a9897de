// What a search may show. Its SQL picks the tables and puts them in order, but each is then built
// here by the proved `merge`. Nothing here reads or saves anything.
import ./names { Name }
import ./throttle { Override, Step, Table }

// The stored rows behind one page of a search, and which of the page's sites the caller manages.
pub data Sources {
  managed: Set<Name>,
  bases: Map<Name, Table>,
  overrides: Map<(Name, Name), Override>,  // by model and site
}

// Returns the model's base table if there's no site, and otherwise the site's merged table. Returns
// none if there's no such table that the caller may see.
pub fn Sources.table(self, model: Name, site: Name?) -> Table? {
  claim if result is some(found) { @may_show(model, site, found.margin, found.steps) }
  claim (result is not none)
    == (@bases.get(model) is some(base) and match site {
      none => true
      some(name) => @managed.has(name)
        and @overrides.get((model, name)) is some(override)
        and throttle.fits(base, override)
    })

  base = try @bases.get(model)
  name = site else return base
  if not @managed.has(name) { return none }
  throttle.merge(base, try @overrides.get((model, name))) catch _ { none }
}

// Whether this is the model's base table, or its merge with the override at a managed site.
pub spec fn Sources.may_show(self, model: Name, site: Name?, margin: Int, steps: [Step]) -> Bool {
  @bases.get(model) is some(base) and margin == base.margin and match site {
    none => steps == base.steps
    some(name) => @managed.has(name)
      and @overrides.get((model, name)) is some(override)
      and steps == throttle.overlaid(base, override)
  }
}
